// Off the menu, a paste or Ctrl-H does nothing.
import ./player { at_garden_42, at_menu }

test "Ctrl-H and a paste do nothing in a dig, and a pasted y doesn't answer a question" {
  var player = at_garden_42()
  player.type_slowly("dd\x08")
  player.paste("12")
  player.wait(5)
  expect player.screen().contains("Moves: 2\n") and player.screen().contains("site 42\n")

  player.press("q")
  player.paste("y")
  expect player.news() == "Give up this dig and quit? Press y." and not player.session.has_quit()
}

// Keys that lead from the menu to a dig, a question, a record, the report, the diary and a replay.
const tour = [("\r", 0), ("sq", 0), ("xf", 35), ("q", 0), ("xf", 200), ("nd", 0), ("v", 5)]

test "anywhere but on the menu, a paste or Ctrl-H changes nothing" {
  var player = at_menu()
  for (keys, beats) in tour {
    player.press(keys)
    player.wait(beats)
    before = copy player.state
    for text in ["12", "y", "q", "u", "s", "\r"] { player.paste(text) }

    // At a question, it's a key like any other.
    if before.question() is none { player.press("\x08") }
    expect player.state == before and not player.session.has_quit()
  }

  expect player.state.screen is :replay(_, _)
}
