// Which digs are entered in the diary, and how the screens compare one with the best.
import ./diary { Site }
import ./player { at_garden_42, at_site, digs_of }

test "a dig is entered once, when its last find is recorded, however it's left" {
  var player = at_site(each(["#1", "m"], ["m1"]), 2)
  player.press("p")
  while not player.game().is_over() {
    expect digs_of(player) == []
    player.wait(1)
  }

  expect digs_of(player) == [1]
  player.wait(each(0, 5, 40))
  player.press(each("", "q", "r", "n"))
  expect digs_of(player) == [1]
}

test "a dig that's left after the mole is caught is entered as it would have ended" {
  // The pot is still falling when the mole is caught.
  var player = at_site(["m#1", "#2", "# ", "# ", "# "], 1)
  player.press("p")
  player.wait(1)
  var patient = copy player
  patient.wait(40)
  player.press(each("q", "r", "n"))
  expect digs_of(player) == [1] and player.state.keeper.diary == patient.state.keeper.diary
  expect player.state.keeper.diary.entries[0].site == Site { level: :garden, number: 1 }
}

test "a dig that's given up with the mole still free isn't entered" {
  var player = at_garden_42()
  player.type_slowly(each("", "s"))
  player.press(each("qy", "ry", "ny"))
  expect digs_of(player) == []
}

test "the report says how each dig compares, and the next dig shows the best to beat" {
  var player = at_garden_42()
  expect not player.screen().contains("Best:")
  for (keys, report, best) in [
    ("ssdddd", "Moves: 6 ── Your first dig here.", "penalty 6, 2 sharing, 6 moves"),
    ("swswswsw", "Moves: 8 ── A new best!", "penalty 6, 0 sharing, 8 moves"),
    ("asw", "Moves: 2 ── A new best!", "penalty 6, 0 sharing, 2 moves"),
    (
      "ws",
      "Moves: 2 ── Your best: penalty 6, 0 sharing, 2 moves.",
      "penalty 6, 0 sharing, 2 moves",
    ),
  ] {
    player.type_slowly(keys)
    player.finish()
    expect player.screen().contains(report) and player.screen().contains("Penalty: 6 pairs")
    player.press("r")
    expect player.screen().contains("Best: {best}\n")
  }

  player.press("n\r")
  expect digs_of(player) == [4] and not player.screen().contains("Best:")
}

test "a retry shows the caught dig as the best, and a replay is compared with nothing" {
  var player = at_garden_42()
  player.type_slowly("wwwwww")
  player.press("f")
  while not player.screen().contains("Caught!") { player.wait(1) }
  player.press("pr")
  player.wait(5)
  expect player.game().ticks == 0
  expect player.screen().contains("Best: penalty 6, 0 sharing, 6 moves\n")
  player.finish()
  expect player.screen().contains("Moves: 0 ── A new best!")

  player.press("nd")
  expect player.screen().contains("0 moves") and player.screen().contains("2 digs")
  player.press("v")
  expect not player.screen().contains("Best:")
  player.finish()
  expect player.screen().contains("Moves: 0 ───")
}
