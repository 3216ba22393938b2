// Where q, r and n lead. questions.tests has the times when they ask first.
import ./muddle { new_dig }
import ./player { at_menu, at_site }

test "q quits from the menu, the diary, a dig and the report" {
  var player = at_menu()
  (keys, beats, sign) = each(
    ("", 0, "MOLE AHEAD OF THE TROWELS"),
    ("d", 0, "THE MOLE'S DIARY"),
    ("\r", 0, "Press an arrow to begin."),
    ("\rf", 200, "The Vicarage Garden, site 1: a history of the town"),
  )
  player.press(keys)
  player.wait(beats)
  expect player.screen().contains(sign) and not player.session.has_quit()
  player.press("q")
  expect player.session.has_quit()
}

test "r and n do nothing at the menu" {
  var player = at_menu()
  player.press("rn")
  expect player.state == at_menu().state
}

test "r lays the same site out again, and n goes on to a new one" {
  var player = at_menu()
  player.press("\rs")
  player.wait(20)
  player.press("ry")
  expect player.game().ground.cells == new_dig(:garden, 1).ground.cells

  player.press("n\r")
  expect player.game().ground.cells == new_dig(:garden, 2).ground.cells
}

test "r waits for the first move again, from a dig or from its report" {
  var player = at_menu()
  player.press("\x1b[B\rf")
  (beats, keys) = each((1, "ry"), (200, "r"))
  player.wait(beats)
  player.press(keys)
  player.wait(5)
  expect player.game().ticks == 0 and player.game().ground.cells == new_dig(:market, 1).ground.cells
}

test "q, r and n act at once when the mole is caught, or the last find is recorded" {
  var player = at_site(each(["m", "#1"], ["1", "#m"]), 1)
  player.press("p")
  player.wait(1)
  key = each("q", "r", "n")
  player.press(key)
  expect match key {
    "q" => player.session.has_quit()
    "r" => player.game().ticks == 0
    else => player.state.screen is :menu(_)
  }
}
