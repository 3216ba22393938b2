// The page that lists the sites in the diary.
import extra/term_ui as ui
import ./diary { Site, outcome_of }
import ./muddle
import ./player { at_garden_42, at_menu }
import ./reading { diary_lines }

test "an empty diary says so, Enter does nothing there, and Esc goes back" {
  var player = at_menu()
  menu = player.screen()
  player.press(each("d", "D"))
  player.press("\rvrn")
  expect player.screen().contains("The diary is empty.")
  player.press("\x1b")
  expect player.screen() == menu
}

test "the diary has a line for each site, last entered first, with a mark if it's perfect" {
  var player = at_menu()
  player.enter(Site { level: :garden, number: 42 }, outcome_of([1, 2, 3], 56))
  player.enter(Site { level: :market, number: 42 }, outcome_of([2, 2, 1], 7))
  player.enter(Site { level: :bypass, number: 0 }, outcome_of([1, 1, 2], 1))
  player.enter(Site { level: :garden, number: 42 }, outcome_of([3, 2, 1], 0))
  player.press("d")
  expect diary_lines(player.screen()) == [
    "The Vicarage Garden 42 penalty 0, 0 sharing, 56 moves 2 digs *",
    "The New Bypass 0 penalty 0, 2 sharing, 1 move 1 dig",
    "The Market Square 42 penalty 2, 2 sharing, 7 moves 1 dig",
  ]
}

test "the arrows select and scroll the diary, and Enter digs that site afresh" {
  var player = at_menu()
  for number in reverse 0..40 {
    player.enter(Site { level: :market, number: u32(number) }, outcome_of([1, 2, 3], 5))
  }

  player.press("7\x7fd")
  expect not player.screen().contains(" 39 ")
  player.press("\x1b[B".repeat(50) + "\x1b[A")
  expect player.screen().contains(" 39 ") and ui.highlighted_text(player.frame()).contains(" 38 ")

  player.press("\r")
  expect player.screen().contains("The Market Square, site 38 ") and player.game().ticks == 0
  expect player.game().ground.cells == muddle.new_dig(:market, 38).ground.cells

  player.press("n")
  expect player.screen().contains("Site 39 ")
  player.press("d")
  expect ui.highlighted_text(player.frame()).contains(" 0  ")
}

test "the diary keeps its line through a replay, and is opened afresh at the top" {
  var player = at_garden_42()
  player.finish()
  player.press("n\r")
  player.finish()
  player.press("nd\x1b[B")
  for _ in 0..2 {
    player.press("v")
    expect player.screen().contains("Replay: The Vicarage Garden, site 42\n")
    player.press("\x1b")
  }

  player.press("\x1b")
  expect player.screen().contains("Site 44 ")
  player.press("dv")
  expect player.screen().contains("Replay: The Vicarage Garden, site 43\n")
}
