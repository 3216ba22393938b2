// While a dig is being played, q, r and n ask first, so that no single key can lose it.
import ./player { Player, at_menu, at_site, every_key }

test "reaching for w and hitting q doesn't end the game" {
  var player = at_menu()
  player.press("\rs")
  player.wait(5)
  player.press("q")
  expect not player.session.has_quit()
}

// Only a dig that's given up loses the hole that the mole began in.
fn is_same_dig(player: Player) -> Bool {
  not player.session.has_quit()
    and player.state.screen is :digging(visit)
    and visit.game.ground.cells[0] is :tunnel
}

test "no single key but Ctrl-C ends a dig once its clock has run, even in a small window" {
  var player = at_site(["m", "#", "#1"], 1000)
  player.press(each("s", "p", "f", "sp", "pp"))
  player.wait(each(0, 1))
  player.session.resize(each((80, 24), (60, 20)))
  ending = every_key().filter(key => {
    var after = copy player
    after.press(key)
    not is_same_dig(after)
  })

  expect ending == []
}

test "q stops the clock and asks, Down withdraws the question, and Q then Y quits" {
  var player = at_menu()
  player.press("\rsq")
  asked = player.screen()
  expect player.news() == "Give up this dig and quit? Press y."
  player.wait(200)
  expect player.screen() == asked

  mole = player.game().ground.mole
  player.press("\x1b[B")
  player.wait(5)
  expect player.news() == "Paused." and player.game().ground.mole == mole

  player.press("QY")
  expect player.session.has_quit()
}

test "r twice keeps the dig, r then y starts it again, and n then acts at once" {
  var player = at_menu()
  player.press("\r")
  beginning = player.screen()
  player.press("s")
  moved = player.game()
  player.press("r")
  expect player.news() == "Give up this dig and retry this site? Press y."

  player.press("r")
  player.wait(5)
  expect player.news() == "Paused." and player.game().ground.cells == moved.ground.cells

  player.press("ry")
  expect player.screen() == beginning

  player.press("n")
  expect player.state.screen is :menu(_)
}

test "n asks too, and y then goes on to the next site" {
  var player = at_menu()
  player.press("\rsn")
  expect player.news() == "Give up this dig and go on to a new site? Press y."
  player.press("y\r")
  expect player.screen().contains("site 2\n") and player.screen().contains("to begin.")
}

test "any key but y only withdraws the question, and leaves the dig paused" {
  var player = at_site(["m", "#", "#1"], 1000)
  player.press(each("s", "sf"))
  var paused = copy player
  paused.press("p")
  player.press(each("q", "r", "n"))
  acting = (every_key() + ["\x1by"]).filter(key => {
    var after = copy player
    after.press(key)
    after.wait(1)
    not is_same_dig(after) or after.game().ticks > 0 or after.screen() != paused.screen()
  })

  expect acting == ["Y", "y"]
}

test "the question shows, and can be answered, in a window that's too small for the dig" {
  var player = at_site(["m", "#", "#1"], 1000)
  player.press("s")
  player.session.resize((40, 10))
  player.press("q")
  expect player.screen().starts_with("Give up this dig and quit? Press y.")
  player.press("y")
  expect player.session.has_quit()
}
