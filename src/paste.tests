// Pasting, and the menu's site number.
import ./menu { Digit }
import ./player { at_garden_42, at_menu }
import ./reading { menu_digits }

test "a pasted number replaces the menu's, and typing and Ctrl-H go on from it" {
  var player = at_menu()
  player.press("7")
  player.paste("012345{each("\n", "\r", "\r\n")}")
  expect menu_digits(player.screen()) == "12345"
  player.press("6")
  expect menu_digits(player.screen()) == "123456"
  player.press("\x08\x08")
  expect menu_digits(player.screen()) == "1234"

  for (text, number) in [
    ("4294967296", "1234"),
    ("12 34", "1234"),
    ("q", "1234"),
    ("4294967295", "4294967295"),
    ("000", "0"),
  ] {
    player.paste(text)
    expect menu_digits(player.screen()) == number and not player.session.has_quit()
  }
}

test "Ctrl-H and a paste do nothing in a dig, and a pasted y doesn't answer a question" {
  var player = at_garden_42()
  player.type_slowly("dd\x08")
  player.paste("12")
  player.wait(5)
  expect player.screen().contains("Moves: 2\n") and player.screen().contains("site 42\n")

  player.press("q")
  player.paste("y")
  expect player.news() == "Give up this dig and quit? Press y." and not player.session.has_quit()
}

table Piece    | text: Str {
  zero         | "0"
  many_zeros   | "000000000000000000000000"
  seven        | "7"
  almost_most  | "429496729"
  five         | "5"
  space        | " "
  line_feed    | "\n"
  line_return  | "\r"
  tab          | "\t"
  plus         | "+"
  minus        | "-"
  underscore   | "_"
  diary_key    | "d"
  arabic_digit | "٣"
}

type Pieces = List<Piece> where it.size <= 4
type Input = digit(Digit) | backspace | control_h | paste(Pieces)

fn joined(pieces: [Piece]) -> Text { pieces.map(piece => piece.text).join("") }

// The ticket's rules, worked on the text that the menu shows. Returns none for what it ignores.
fn as_number(text: Str) -> Text? {
  if text.is_empty() or not text.bytes.all(byte => byte.is_digit()) { return none }
  var digits = text
  while digits.size > 1 and digits.starts_with("0") { digits = digits[1..] }
  if (digits.size, digits) <= (10, "4294967295") { digits } else { none }
}

test "the menu's number follows any digits, pastes and either Backspace" (inputs: List<Input>) {
  var player = at_menu(), shown: Text = "1", is_touched = false
  for input in inputs {
    next: Text? = match input {
      :digit(digit) => {
        player.press("{digit}")
        as_number(if is_touched { "{shown}{digit}" } else { "{digit}" })
      }
      :backspace | :control_h => {
        player.press(if input is :backspace { "\x7f" } else { "\x08" })
        shown.first_bytes(max(shown.size - 1, 0))
      }
      :paste(pieces) => {
        text = joined(pieces)
        player.paste(text)
        words = text.replace("\r", " ").replace("\n", " ")
        if words.split(' ').filter(word => word != "") is [word] { as_number(word) } else { none }
      }
    }

    if next is some(number) { (shown, is_touched) = (number, true) }
    expect menu_digits(player.screen()) == shown
  }
}

// Keys that lead from the menu to a dig, a question, a record, the report, the diary and a replay.
const tour = [("\r", 0), ("sq", 0), ("xf", 35), ("q", 0), ("xf", 200), ("nd", 0), ("v", 5)]

test "anywhere but on the menu, a paste or Ctrl-H changes nothing" {
  var player = at_menu()
  for (keys, beats) in tour {
    player.press(keys)
    player.wait(beats)
    before = copy player.state
    for text in ["12", "y", "q", "u", "s", "\r"] { player.paste(text) }

    // At a question, it's a key like any other.
    if before.question() is none { player.press("\x08") }
    expect player.state == before and not player.session.has_quit()
  }

  expect player.state.screen is :replay(_, _)
}

test "the number outlasts a look at the diary, and after a dig the first digit replaces it" {
  var player = at_menu()
  player.paste("123")
  for keys in ["d", "\x1b", "\x1b[B", "4"] { player.press(keys) }
  expect menu_digits(player.screen()) == "1234"
  player.press("\r")
  expect player.screen().contains("The Market Square, site 1234\n")

  player.press("n")
  expect menu_digits(player.screen()) == "1235"
  player.press("9\r")
  expect player.screen().contains("The Market Square, site 9\n")
}

test "an erased number stays erased, and Enter does nothing until there's another" {
  var player = at_menu(42)
  player.press("\x7f\x7f\x7fd\x1b")
  player.paste("x")
  player.press("\r")
  expect menu_digits(player.screen()) == "" and not player.help().contains("enter dig")

  player.paste("7")
  expect player.help().contains("enter dig")
  player.press("\r")
  expect player.screen().contains("The Vicarage Garden, site 7\n")
}
