// Pausing and fast-forwarding. tremors.tests has how a warning slows a fast-forward.
import ./player { at_site }

test "p stops the clock and f speeds it up, until the mole moves" {
  var player = at_site(["#", "m", "1"], 1000)
  (key, ticks) = each(("p", 0), ("f", 48))
  player.press("d{key}")
  player.wait(2)
  expect player.game().ticks == ticks

  player.press("d")
  player.wait(2)
  expect player.game().ticks == ticks + 2
}

test "f a second time goes back to normal speed" {
  var player = at_site(["#", "m", "1"], 1000)
  player.press("ff")
  player.wait(2)
  expect player.game().ticks == 2
}
