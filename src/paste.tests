// Pasting, and the menu's site number.
import ./player { Player, at_garden_42, at_menu }

fn paste(edit player: Player, text: Str) { player.press("\x1b[200~{text}\x1b[201~") }

// Returns the digits that the menu shows.
fn site_number(edit player: Player) -> Text {
  screen = player.screen()
  line = screen.lines().first_where(line => line.contains(" Site ")) else panic("it's not the menu")
  line.words().filter(word => word.to_int() is not none).join("")
}

test "a pasted number replaces the menu's, and typing and Ctrl-H go on from it" {
  var player = at_menu()
  player.press("7")
  paste(edit player, "012345{each("\n", "\r", "\r\n")}")
  expect site_number(edit player) == "12345"
  player.press("6")
  expect site_number(edit player) == "123456"
  player.press("\x08\x08")
  expect site_number(edit player) == "1234"

  for (text, number) in [
    ("4294967296", "1234"),
    ("12 34", "1234"),
    ("q", "1234"),
    ("4294967295", "4294967295"),
    ("000", "0"),
  ] {
    paste(edit player, text)
    expect site_number(edit player) == number and not player.session.has_quit()
  }
}

test "Ctrl-H and a paste do nothing in a dig, and a pasted y doesn't answer a question" {
  var player = at_garden_42()
  player.dig("dd\x08")
  paste(edit player, "12")
  player.wait(5)
  expect player.screen().contains("Moves: 2\n") and player.screen().contains("site 42\n")

  player.press("q")
  paste(edit player, "y")
  expect player.news() == "Give up this dig and quit? Press y." and not player.session.has_quit()
}
