// Taking moves back, at the keyboard.
import random
import ./dig { Dig }
import ./grid { spot_at }
import ./ground { firm_soil }
import ./player { Player, at_dig, at_garden_42, at_site }
import ./sketch { riddled_ground }

const taken_back = "Move taken back. Paused."
const nothing_taken = "Nothing to take back. Paused."
const move_stays = "A find was recorded after your last move, so it stays. Paused."

fn after_digging(keys: Str) -> Player {
  var player = at_garden_42()
  player.type_slowly(keys)
  player
}

fn shows(edit player: Player, texts: [Str]) -> Bool {
  screen = player.screen()
  texts.all(text => screen.contains(text))
}

// Returns the screen without the news and the help.
fn site_and_list(edit player: Player) -> Text {
  screen = player.screen()
  screen.lines()[..22].join("\n")
}

test "u lifts a find that sank too far back onto the mole, and the screen then stands still" {
  var player = after_digging("ssdddd")
  expect shows(edit player, ["Finds sharing a layer: 2", "Moves: 6\n"])
  :find(newest) = player.game().ground.cells[spot_at(3, 9)] else panic("it isn't in layer 10")
  expect newest.number_among(player.game().finds()) == 1

  player.press("u")
  ground = player.game().ground
  expect ground.cells[spot_at(3, 8)] == :find(newest) and ground.mole == spot_at(3, 9)
  expect ground.cells[spot_at(4, 9)] == firm_soil
  expect shows(edit player, ["Moves: 5\n", "Finds sharing a layer: 0", taken_back])

  paused = player.screen()
  player.wait(40)
  expect player.screen() == paused
}

test "u takes the diggers back too, and the dig is still being played with no moves left" {
  var player = at_garden_42()
  beginning = site_and_list(edit player)
  player.type_slowly("s")
  player.wait(100)
  expect player.game().ground.scraped == 8

  player.press("u")
  expect site_and_list(edit player) == beginning and player.news() == taken_back
  player.press("u")
  expect site_and_list(edit player) == beginning and player.news() == nothing_taken
  player.press("q")
  expect player.news() == "Give up this dig and quit? Press y."
  player.press("u")
  expect player.news() == "Paused." and not player.session.has_quit()
}

test "u passes over a blocked key" {
  var player = after_digging("sddd")
  expect shows(edit player, ["Moves: 3\n"])
  player.press("u")
  expect shows(edit player, ["Moves: 2\n"]) and player.game().ground.mole == spot_at(1, 8)
}

test "U takes back a shove, and puts back the soil that the coin cut through" {
  var player = after_digging("wdddsddd")
  :find(coin) = player.game().ground.cells[spot_at(7, 7)] else panic("it isn't in the eighth cell")
  expect coin.number_among(player.game().finds()) == 5

  player.press("U")
  cells = player.game().ground.cells
  expect cells[spot_at(6, 7)] == :find(coin) and cells[spot_at(7, 7)] == firm_soil
  expect shows(edit player, ["Moves: 7\n"])
}

fn is_all_firm_and_still(edit player: Player) -> Bool {
  screen = player.screen()
  not ["≈", ":::", ".:.", "x_x"].any(tile => screen.contains(tile))
}

test "u works while the mole is dazed, and puts the roof back for good" {
  var player = after_digging("dddd")
  while not player.screen().contains("x_x") { player.wait(1) }
  player.press("u")
  expect is_all_firm_and_still(edit player) and shows(edit player, ["Moves: 3\n"])
  expect player.game().ground.cells == after_digging("ddd").game().ground.cells

  player.press("p")
  for _ in 0..60 {
    player.wait(1)
    expect is_all_firm_and_still(edit player)
  }
}

test "a roof that was trembling before the move trembles for the rest of its warning" {
  var player = at_site(["#####", "  m  ", "1####"], 1000)
  player.press("p")
  player.wait(20)
  player.press("s")
  player.wait(40)
  player.press("uf")
  for _ in 20..=30 {
    expect player.screen().contains("≈")
    player.wait(1)
  }

  expect not player.screen().contains("≈")
}

test "u goes back no further than the uncovering of a find" {
  var player = after_digging("sssssssssd")
  player.press("f")
  while player.game().records.is_empty() { player.wait(1) }
  recorded = site_and_list(edit player)
  player.press("u")
  player.wait(5)
  expect site_and_list(edit player) == recorded and player.news() == move_stays

  player.type_slowly("w")
  player.press("u")
  expect site_and_list(edit player) == recorded and player.news() == taken_back
  player.press("u")
  expect site_and_list(edit player) == recorded and player.news() == move_stays
}

// Digs, and fast-forwards until the first find is recorded.
fn at_leech_jar(keys: Str) -> Player {
  var player = after_digging(keys)
  player.press("f")
  while player.news() != "Uncovered in layer 4: leech jar, 1349." { player.wait(1) }
  player
}

test "u says why a move that came before a record stays" {
  var player = at_leech_jar("s")
  player.press("p")
  for (keys, news) in [("", move_stays), ("s", taken_back), ("", move_stays)] {
    player.type_slowly(keys)
    player.press("u")
    expect player.news() == news and shows(edit player, ["Moves: 1\n", "leech jar      1349  =4"])
  }
}

test "with no moves, there's nothing to take back even after a record" {
  var player = at_leech_jar("")
  player.press("u")
  expect player.news() == nothing_taken
}

test "u pauses from any speed, and its news lasts until the clock runs or a question is asked" {
  (keys, news) = each(("s", taken_back), ("a", nothing_taken), ("s", move_stays))
  var player = after_digging(keys)
  if news == move_stays {
    player = at_leech_jar(keys)
    player.press("f")
  }

  player.type_slowly(each("", "p", "f"))
  player.press("u")
  ticks = player.game().ticks
  player.wait(40)
  expect player.news() == news and player.game().ticks == ticks
  expect player.help() == "p play  f fast-forward  u undo  r retry  n new site  q quit"

  player.press(each("pp", "fp", "sp", "ap", "qx"))
  expect player.news() == "Paused."
}

test "at a question, u takes nothing back" {
  var player = after_digging("s")
  player.press("{each("q", "r", "n")}u")
  expect player.news() == "Paused." and player.game().moves.size == 1
}

test "a retry has none of the last dig's moves to take back" {
  var player = after_digging("ss")
  player.press("rypu")
  expect player.news() == nothing_taken
}

fn expect_no_undo(edit player: Player) {
  var untouched = copy player
  expect not player.screen().contains("u undo")
  player.press("u")
  for _ in 0..2 {
    expect player.state == untouched.state and player.screen() == untouched.screen()
    player.wait(1)
    untouched.wait(1)
  }
}

test "u does nothing once the mole is caught, and the report has all of its moves" {
  var player = after_digging("wwwwww")
  while not player.screen().contains("Caught!") { player.wait(1) }
  expect_no_undo(edit player)
  player.finish()
  expect shows(edit player, ["Penalty: 6 ", "Moves: 6 "])
}

test "u does nothing before the clock runs, or in a small window" {
  var player = at_garden_42()
  expect_no_undo(edit player)
  player.type_slowly("s")
  player.session.resize(each((79, 24), (80, 23)))
  expect_no_undo(edit player)
}

test "u does nothing after the last find, on a report, or in a replay" {
  var player = after_digging("ssssssssss")
  player.press("f")
  while not player.game().is_over() { player.wait(1) }
  expect player.game().ground.mole is not none
  expect_no_undo(edit player)
  player.finish()
  expect_no_undo(edit player)

  player.press("ndv")
  player.wait(10)
  expect_no_undo(edit player)
}

// The diggers are too slow to uncover anything, so every move can be taken back.
test "after a detour is taken back, every beat is as it is for a player who made none" (seed: u32) {
  set_time_limit(120s)
  var rng = random.new(seed), direct = at_dig(Dig.new(riddled_ground(seed), 100_000))
  direct.press("p")
  var erring = copy direct
  for _ in 0..12 {
    kept = direct.game().moves.size
    key = ["w", "a", "s", "d"][rng.below(4)]
    var trial = copy direct
    trial.press(key)
    if trial.game().moves.size > kept {
      erring.press(key)
      for _ in 0..rng.below(8) {
        erring.press(["w", "a", "s", "d", "p", "f"][rng.below(6)])
        erring.wait(rng.below(4))
      }

      while erring.game().moves.size > kept { erring.press("u") }
      erring.press("p")
    }

    next = ["w", "a", "s", "d"][rng.below(4)]
    direct.press(next)
    erring.press(next)
    for _ in 0..rng.between(1, 8) {
      direct.wait(1)
      erring.wait(1)
      expect erring.screen() == direct.screen() and erring.game() == direct.game()
    }
  }
}
