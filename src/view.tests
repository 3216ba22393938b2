import ./player { at_menu, at_site }

test "the report follows the last find, with the history and the penalty" {
  var player = at_site(["4##", "#1#"], 1)
  player.press("f")
  player.wait(35)
  text = player.screen()
  expect text.contains(`layer  1 \2/ Most recently, the Beaker folk raised a stone circle.`)
  expect text.contains("layer  2 (1) It all began when a superstore opened on the ring road.")
  expect text.contains("2009 That's where the Beaker folk got the idea of loyalty cards.")
  expect text.contains("Penalty: 1 pair with the older find above the newer")
}

test "the report waits a second and a half after the last find" {
  var player = at_site(["1"], 1)
  player.press("p")
  player.wait(30)
  expect player.game().is_over()
  player.wait(1)
  expect player.state.screen is :report(_, _)
}

test "the clock stops while the window is too small to show the dig" {
  var player = at_site(["#", "m", "1"], 100)
  player.press("d")
  player.session.resize(each((79, 24), (80, 23)))
  _ = player.screen()  // The real event loop redraws as soon as the size changes.
  player.wait(5)
  expect player.screen().contains("at least 80 by 24") and player.game().ticks == 0
}

test "every screen can be drawn at any size" (width: u8, height: u8) {
  var player = at_menu()
  player.session.resize((Int(width), Int(height)))
  _ = player.screen()
  player.press("\r")
  player.enter(player.visit().place, diary.Outcome.of(player.game()))
  _ = player.screen()
  player.state.screen = :report(player.visit().place, player.game())
  _ = player.screen()
  player.press("nd")
}
