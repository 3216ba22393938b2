// Watching a site's best dig again.
import random
import server/scenarios { read_file_bytes, wait }
import ./diary { Entry, Site }
import ./dig { TimedMove }
import ./grid
import ./machine { on_machine, save_digs, saved_lines, start_game }
import ./muddle
import ./player { Player, at_garden_42, at_menu, digs_of, perfect_keys }
import ./reading { diary_lines }

// Digs the Garden's site 42 with these keys, and then starts to watch that dig.
fn watching(keys: Str) -> Player {
  var player = at_garden_42()
  player.type_slowly(keys)
  player.finish()
  player.press("ndv")
  player
}

test "a replay starts at once, and makes each move when I did, less my pauses" {
  var player = at_garden_42()
  player.type_slowly("asp")
  player.wait(100)
  player.type_slowly("pw")
  player.finish()
  player.press("ndv")
  expect player.screen().starts_with("   Replay: The Vicarage Garden, site 42\n")
  for beat in 1..30 {
    player.wait(1)
    expect player.game().ground.mole == grid.spot_at(0, if 5 < beat <= 15 { 8 } else { 7 })
  }
}

test "in a replay, p and f work, and the movement keys do nothing" {
  var player = watching("sw")
  (key, ticks) = each(("", 2), ("p", 0), ("f", 48), ("ff", 2), ("pp", 2))
  player.press(key)
  var untouched = copy player
  player.press("wasdhjkl\x1b[A\x1b[B\x1b[C\x1b[D")
  player.wait(2)
  untouched.wait(2)
  expect player.game().ticks == ticks and player.screen() == untouched.screen()
}

test "a fast-forwarded replay shows a roof tremble for a second and a half" {
  var player = watching("wwwwwddddds")
  player.press("f")
  while not player.screen().contains("≈") { player.wait(1) }
  for _ in 0..30 {
    expect player.screen().contains("≈")
    player.wait(1)
  }
}

test "nothing asks first in a replay or on its report, and the diary never changes" {
  var player = watching("sw")
  diary = copy player.state.keeper.diary
  match each("at once", "caught", "over", "report") {
    "at once" => player.wait(1)
    stage => {
      player.press("f")
      while player.game().ground.mole is not none { player.wait(1) }
      if stage != "caught" {
        player.wait(if stage == "over" { 25 } else { 100 })
      }

      expect (player.state.screen is :replay_report(_, _, _)) == (stage == "report")
    }
  }

  expect player.screen().contains("Replay")
  key = each("q", "r", "n", "\x1b")
  player.press(key)
  expect player.state.keeper.diary == diary and match key {
    "q" => player.session.has_quit()
    "r" => player.screen().starts_with("   The Vicarage Garden, site 42 ")
      and player.game().ticks == 0
    else => player.screen().contains("2 moves") and player.state.screen is :diary(_)
  }
}

test "a dig that's begun from a replay is mine to play, and is entered" {
  var player = watching("sw")
  player.press("r")
  player.type_slowly("s")
  player.finish()
  expect player.screen().contains("Moves: 1 ── A new best!") and digs_of(player) == [2]
}

test "watching leaves the menu's site alone" {
  var player = watching("sw")
  player.press("n")
  player.press("\x1b")
  expect player.screen().contains("Site 43")
}

test "an entry whose moves don't give its result can't be replayed" {
  var honest = watching("sw"), player = at_menu()
  var Entry { site, best, .. } = copy honest.state.keeper.diary.entries[0]
  match each("layer", "blocked", "too soon", "too late", "site") {
    "layer" => best.records[4].layer += 1
    "blocked" => best.moves[0].direction = :left
    "too soon" => best.moves[1].tick = 1
    "too late" => best.moves.push(TimedMove { tick: 1_000_000, direction: :down })
    else => site.number = 43
  }

  player.enter(Site { level: :market, number: 1 }, best)
  player.enter(site, best)
  player.press("dv")
  expect player.screen().contains("can't be replayed") and player.state.screen is :diary(_)
  player.press("\x1b[B")
  expect not player.screen().contains("can't be replayed")
}

// The keys come in bursts, so that some are remembered, forgotten or blocked, and roofs cave in.
fn play_wildly(edit player: Player, keys: [Str], edit rng: random.Rng) {
  for _ in 0..60 {
    key = keys[rng.below(keys.size)]
    for _ in 0..rng.between(1, 8) {
      player.press(key)
      player.wait(rng.below(4))
    }
  }

  if player.is_on_site() and player.visit().speed is :hurried { player.press("f") }
  player.finish()
}

fn expect_replay_to_match(seed: u32, keys: [Str]) {
  var rng = random.new(seed), player = at_menu(level: muddle.Level.all[rng.below(3)])
  player.press("{seed}\r")
  play_wildly(edit player, keys, edit rng)
  :report(_, dug) = copy player.state.screen else panic("there's no report")

  player.press("ndv")
  play_wildly(edit player, keys, edit rng)
  :replay_report(_, replayed, _) = player.state.screen else panic("it wasn't replayed")
  expect replayed.records == dug.records and replayed.moves == dug.moves
}

test "a replay ends just as the dig did, whatever keys were pressed in either" (seed: u32) {
  set_time_limit(120s)
  expect_replay_to_match(seed, ["w", "a", "s", "d", "d", "p", "f"])
}

test "a replay ends just as the dig did, whatever moves were taken back" (seed: u32) {
  set_time_limit(120s)
  expect_replay_to_match(seed, ["w", "a", "s", "d", "d", "p", "f", "u", "su", "dup"])
}

test "a replay waits while the window is too small, and Esc still leaves it" {
  var player = watching("ssssssss")
  while not player.screen().contains("Moves: 2\n") { player.wait(1) }
  player.session.resize((60, 20))
  expect player.screen().contains("at least 80 by 24")
  player.wait(60)
  player.session.resize((80, 24))
  expect player.screen().contains("Moves: 2\n")

  player.session.resize((60, 20))
  player.press("\x1b")
  expect player.screen().contains("THE MOLE'S DIARY")
}

test "a later game replays the earlier of two digs that tie, and watching saves nothing"
    with scenarios {
  on_machine(() => {
    save_digs(["asw", "ws"])
    two_digs: List<Text> = ["The Vicarage Garden 42 penalty 6, 0 sharing, 2 moves 2 digs"]
    saved = read_file_bytes("home/.mole-diary")
    var game = start_game()
    game.type_slowly("d")
    expect diary_lines(game.screen()) == two_digs
    game.type_slowly("v")
    wait(125ms)
    for mole in [" 9 =:>", " 8 =:>"] {
      expect game.shows(mole)
      wait(250ms)
    }

    game.type_slowly("dd")
    expect game.shows(" 8 =:>")
    game.finish()
    expect game.layers() == [9, 10, 11, 4, 8]
    game.type_slowly("\x1b")
    expect diary_lines(game.screen()) == two_digs and read_file_bytes("home/.mole-diary") == saved

    // Nor does giving up a dig that's begun from there.
    game.type_slowly("\rsq")
    expect game.shows("y yes  any other key no")
    game.type_slowly("y")
    expect game.process.exit_code() == 0 and saved_lines() == two_digs
  })
}

test "a perfect dig beats an earlier game's best, and its replay ends the same at any speed"
    with scenarios {
  set_time_limit(120s)
  on_machine(() => {
    save_digs([""])
    ending: [Str] = ["Penalty: 0 ", "A textbook dig.", "Moves: 56 "]
    var game = start_game()
    game.dig_to_report("\r{perfect_keys}", ending + ["A new best!"])
    expect game.layers() == [9, 10, 11, 12, 13]
    game.type_slowly("n")
    expect game.shows("5 finds   1 perfect") and game.screen().count(" 0 perfect") == 2

    game.type_slowly("dv")
    match each("left alone", "paused halfway", "fast-forwarded") {
      "fast-forwarded" => game.type_slowly("f")
      "paused halfway" => {
        wait(7s)
        game.type_slowly("p")
        wait(3s)
        game.type_slowly("pf")
      }
      else => {}
    }

    game.wait_for("a history of the town")
    expect game.layers() == [9, 10, 11, 12, 13] and ending.all(text => game.shows(text))
    game.quit()
    expect saved_lines() == ["The Vicarage Garden 42 penalty 0, 0 sharing, 56 moves 2 digs *"]
  })
}

test "a dig is entered and replayed with only the moves that were kept" with scenarios {
  set_time_limit(120s)
  on_machine(() => {
    ending: [Str] = ["Penalty: 0 ", "A textbook dig.", "Moves: 56 "]
    var game = start_game()
    game.type_slowly("\rssdddduuuuuu")
    game.dig_to_report(perfect_keys, ending + ["Your first dig here."])
    expect game.layers() == [9, 10, 11, 12, 13]
    game.quit()

    game = start_game()
    game.type_slowly("d")
    expect diary_lines(game.screen())
      == ["The Vicarage Garden 42 penalty 0, 0 sharing, 56 moves 1 dig *"]
    game.process.type_text("v")
    game.wait_for("Moves: 1\n")
    expect game.shows(" 8    =:>")
    game.type_slowly("u")
    game.wait_for("a history of the town")
    expect game.layers() == [9, 10, 11, 12, 13] and ending.all(text => game.shows(text))
    game.quit()
  })
}
