// What gets into the diary, and what the screens say of it.
import ./player { Player, at_menu, at_site }

const perfect_keys = "ddwwwdddwddsdddssssdwaasdaaaadwaasdassddwsssawwdddddwssd"

fn at_garden_42() -> Player {
  var player = at_menu()
  player.press("42\r")
  player
}

fn digs_of(player: Player) -> List<Int> { player.state.diary.entries.map(entry => Int(entry.digs)) }

test "the report says how each dig compares, and the next dig shows the best to beat" {
  var player = at_garden_42()
  expect not player.screen().contains("Best:")
  for (keys, report, best) in [
    ("ssdddd", "Moves: 6 ── Your first dig here.", "penalty 6, 2 sharing, 6 moves"),
    ("swswswsw", "Moves: 8 ── A new best!", "penalty 6, 0 sharing, 8 moves"),
    ("asw", "Moves: 2 ── A new best!", "penalty 6, 0 sharing, 2 moves"),
    (
      "ws",
      "Moves: 2 ── Your best: penalty 6, 0 sharing, 2 moves.",
      "penalty 6, 0 sharing, 2 moves",
    ),
  ] {
    player.dig(keys)
    player.finish()
    expect player.screen().contains(report) and player.screen().contains("Penalty: 6 pairs")
    player.press("r")
    expect player.screen().contains("Best: {best}\n")
  }

  player.press("n\r")
  expect digs_of(player) == [4] and not player.screen().contains("Best:")
}

test "the menu counts a site that has earned the best verdict, at its own level" {
  var player = at_garden_42()
  player.dig(perfect_keys)
  player.finish()
  player.press("n")
  menu = player.screen()
  expect menu.contains("5 finds   1 perfect") and menu.count(" 0 perfect") == 2
}

test "a dig is entered once, when its last find is recorded, however it's left" {
  var player = at_site(each(["#1", "m"], ["m1"]), 2)
  player.press("p")
  while not player.game().is_over() {
    expect digs_of(player) == []
    player.wait(1)
  }

  expect digs_of(player) == [1]
  player.wait(each(0, 5, 40))
  player.press(each("", "q", "r", "n"))
  expect digs_of(player) == [1]
}

test "a dig that's left after the mole is caught is entered as it would have ended" {
  // The pot is still falling when the mole is caught.
  var player = at_site(["m#1", "#2", "# ", "# ", "# "], 1)
  player.press("p")
  player.wait(1)
  var patient = copy player
  patient.wait(40)
  player.press(each("q", "r", "n"))
  expect digs_of(player) == [1] and player.state.diary == patient.state.diary
  expect player.state.diary.entries[0].place == Place { level: :garden, seed: 1 }
}

test "a dig that's given up with the mole still free isn't entered" {
  var player = at_garden_42()
  player.dig(each("", "s"))
  player.press(each("qy", "ry", "ny"))
  expect digs_of(player) == []
}
