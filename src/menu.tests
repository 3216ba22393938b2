// The menu: its levels, and typing or pasting a site's number.
import ./muddle { new_dig }
import ./player { at_garden_42, at_menu, perfect_keys }
import ./reading { menu_digits, words_of }

test "the menu chooses a level, and the dig waits for the first move" {
  var player = at_menu()
  expect player.screen().contains("MOLE AHEAD OF THE TROWELS")
  player.press("\x1b[B\r")
  player.wait(5)
  expect player.screen().contains("The Market Square, site 1")
  expect player.game().ground.cells == new_dig(:market, 1).ground.cells and player.game().ticks == 0

  player.press("s")
  player.wait(5)
  expect player.game().ticks == 5
}

test "the menu lists each level with its number of finds, and explains what's drawn" {
  var player = at_menu()
  page = words_of(player.screen())
  expect page.contains(
    "The Vicarage Garden 5 finds 0 perfect The Market Square 7 finds 0 perfect "
      + "The New Bypass 9 finds 0 perfect"
  )
  expect page.contains("(1) A coin.") and page.contains(`\2/ A pot.`)
  expect page.contains("≈~≈ A roof that's over 4 wide") and page.contains(".:. Loose soil")
}

test "the menu says what the best verdict needs" {
  var player = at_menu()
  expect player.screen().contains("The best verdict needs every find in a layer of its own")
}

test "the menu counts a site that has earned the best verdict, at its own level" {
  var player = at_garden_42()
  player.type_slowly(perfect_keys)
  player.finish()
  player.press("n")
  menu = player.screen()
  expect menu.contains("5 finds   1 perfect") and menu.count(" 0 perfect") == 2
}

// Types the keys on a menu that offers site 42, and returns the digits that it then shows.
fn number_after(keys: Str) -> Text {
  var player = at_menu(42)
  player.press(keys.replace("<", "\x7f"))
  menu_digits(player.screen())
}

// A < stands for Backspace.
test number_after {
  ""            => "42"
  "7"           => "7"
  "789"         => "789"
  "<"           => "4"
  "<7"          => "47"
  "7<"          => ""
  "7<\r"        => ""
  "<<<5"        => "5"
  "0"           => "0"
  "007"         => "7"
  "4294967295"  => "4294967295"
  "4294967296"  => "429496729"
  "42949672950" => "4294967295"
  "7\rn"        => "8"
  "7\rn3"       => "3"
}

test "a number that's typed gives the same dig as --seed does" {
  var player = at_menu(), seeded = at_menu(u32.max_value())
  player.press("7\x7f\r42949672965\r")
  seeded.press("\r")
  expect player.screen() == seeded.screen() and player.screen().contains("site 4294967295")
}

test "the site after the last number is site 0" {
  var player = at_menu(u32.max_value())
  player.press("\rn\r")
  expect player.screen().contains("The Vicarage Garden, site 0\n")
}

test "a pasted number replaces the menu's, and typing and Ctrl-H go on from it" {
  var player = at_menu()
  player.press("7")
  player.paste("012345{each("\n", "\r", "\r\n")}")
  expect menu_digits(player.screen()) == "12345"
  player.press("6")
  expect menu_digits(player.screen()) == "123456"
  player.press("\x08\x08")
  expect menu_digits(player.screen()) == "1234"

  for (text, number) in [
    ("4294967296", "1234"),
    ("12 34", "1234"),
    ("q", "1234"),
    ("4294967295", "4294967295"),
    ("000", "0"),
  ] {
    player.paste(text)
    expect menu_digits(player.screen()) == number and not player.session.has_quit()
  }
}

test "the number outlasts a look at the diary, and after a dig the first digit replaces it" {
  var player = at_menu()
  player.paste("123")
  for keys in ["d", "\x1b", "\x1b[B", "4"] { player.press(keys) }
  expect menu_digits(player.screen()) == "1234"
  player.press("\r")
  expect player.screen().contains("The Market Square, site 1234\n")

  player.press("n")
  expect menu_digits(player.screen()) == "1235"
  player.press("9\r")
  expect player.screen().contains("The Market Square, site 9\n")
}

test "an erased number stays erased, and Enter does nothing until there's another" {
  var player = at_menu(42)
  player.press("\x7f\x7f\x7fd\x1b")
  player.paste("x")
  player.press("\r")
  expect menu_digits(player.screen()) == "" and not player.help().contains("enter dig")

  player.paste("7")
  expect player.help().contains("enter dig")
  player.press("\r")
  expect player.screen().contains("The Vicarage Garden, site 7\n")
}

table Piece    | text: Str {
  zero         | "0"
  many_zeros   | "000000000000000000000000"
  seven        | "7"
  almost_most  | "429496729"
  five         | "5"
  space        | " "
  line_feed    | "\n"
  line_return  | "\r"
  tab          | "\t"
  plus         | "+"
  minus        | "-"
  underscore   | "_"
  diary_key    | "d"
  arabic_digit | "٣"
}

type Pieces = List<Piece> where it.size <= 4
type Input = digit(Digit) | backspace | control_h | paste(Pieces)

fn joined(pieces: [Piece]) -> Text { pieces.map(piece => piece.text).join("") }

// A model of which numbers the menu takes, worked on text alone. Returns none for what it ignores.
fn as_number(text: Str) -> Text? {
  if text.is_empty() or not text.bytes.all(byte => byte.is_digit()) { return none }
  var digits = text
  while digits.size > 1 and digits.starts_with("0") { digits = digits[1..] }
  if (digits.size, digits) <= (10, "4294967295") { digits } else { none }
}

test "the menu's number follows any digits, pastes and either Backspace" (inputs: List<Input>) {
  var player = at_menu(), shown: Text = "1", is_touched = false
  for input in inputs {
    next: Text? = match input {
      :digit(digit) => {
        player.press("{digit}")
        as_number(if is_touched { "{shown}{digit}" } else { "{digit}" })
      }
      :backspace | :control_h => {
        player.press(if input is :backspace { "\x7f" } else { "\x08" })
        shown.first_bytes(max(shown.size - 1, 0))
      }
      :paste(pieces) => {
        text = joined(pieces)
        player.paste(text)
        words = text.replace("\r", " ").replace("\n", " ")
        if words.split(' ').filter(word => word != "") is [word] { as_number(word) } else { none }
      }
    }

    if next is some(number) { (shown, is_touched) = (number, true) }
    expect menu_digits(player.screen()) == shown
  }
}
