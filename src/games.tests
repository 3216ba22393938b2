// These tests run whole games on a simulated machine, each on a terminal of its own.
import sim
import unix
import extra/tui
import server/scenarios {
  HostProcess, becomes_true, main_host, read_file, read_file_bytes, set_disk_fault, start_command,
  wait, write_file,
}
import ./main
import ./player { key_time, perfect_keys }
import ./reading { diary_lines }

fn on_machine(scene: fn()) {
  scenarios.run(
    main.main,
    autostart: false,
    settings: ["HOME=home"],
    files: [("home/list", "shopping list")],
    scene,
  )
}

data Game { process: HostProcess, terminal: tui.Pane, bytes_shown: Size = 0 }

fn start_game(options: Str = "") -> Game {
  process = start_command("--seed 42 {options}", has_terminal: true)
  var game = Game { process, terminal: tui.Pane.new(80, 24, 0) }
  expect becomes_true(1s, () => game.shows("MOLE AHEAD OF THE TROWELS"))
  game
}

fn Game.screen(edit self) -> Text {
  output = @process.terminal_output()
  _ = @terminal.push(output.bytes[@bytes_shown..])
  @bytes_shown = output.size
  @terminal.frame(0).text()
}

fn Game.shows(edit self, text: Str) -> Bool { @screen().contains(text) }

fn Game.type_slowly(self, keys: Str) {
  for key in keys.chars {
    @process.type_text("{key}")
    wait(key_time)
  }
}

fn Game.wait_for(edit self, text: Str) {
  for _ in 0..4000 {
    if @shows(text) { return }
    wait(50ms)
  }

  expect @screen().contains(text)
}

fn Game.finish(edit self) {
  @type_slowly("f")
  @wait_for("a history of the town")
}

fn Game.quit(self) {
  @process.type_text("q")
  expect @process.wait_for_exit(1s) == 0
}

// Returns the diary page's lines, as a new game shows them.
fn saved_lines(options: Str = "") -> List<Text> {
  var game = start_game(options)
  expect not game.shows("isn't being saved")
  game.type_slowly("d")
  lines = diary_lines(game.screen())
  game.quit()
  lines
}

const untouched_dig = "The Vicarage Garden 42 penalty 6, 0 sharing, 0 moves 1 dig"

test "a dig is saved when its last find is recorded, at home or where --diary says" with scenarios {
  on_machine(() => {
    (options, path, other) =
      each(("", "home/.mole-diary", "mine"), ("--diary mine", "mine", "home/.mole-diary"))
    var game = start_game(options)
    game.type_slowly("\rf")
    expect read_file_bytes(path) is none
    game.wait_for("That's the last find.")
    game.process.signal(:kill)
    expect read_file_bytes(path) is not none and read_file_bytes(other) is none
    expect saved_lines(options) == [untouched_dig]
  })
}

test "a dig that's left after the mole is caught is saved once, however it's left" with scenarios {
  on_machine(() => {
    var game = start_game()
    game.type_slowly("\rf")
    game.wait_for("Caught!")
    match each("q", "rq", "nq", "\x03", "term", "hup") {
      "term" => game.process.signal(:term)
      "hup" => game.process.signal(:hup)
      keys => game.process.type_text(keys)
    }

    expect game.process.wait_for_exit(1s) is not none and not game.shows("the last find")
    expect saved_lines() == [untouched_dig]
  })
}

test "Ctrl-C saves nothing while the mole is free" with scenarios {
  on_machine(() => {
    game = start_game()
    game.type_slowly("\rs\x03")
    expect game.process.exit_code() == 130 and read_file_bytes("home/.mole-diary") is none
  })
}

test "a file that isn't a diary is left alone, and the game plays on" with scenarios {
  on_machine(() => {
    warning = "The diary isn't being saved: its file is damaged, or isn't a diary."
    var game = start_game("--diary home/list")
    expect game.shows(warning)
    game.type_slowly("\r")
    game.finish()
    expect game.shows(warning) and game.shows("Your first dig here.")
    game.type_slowly("nd")
    expect diary_lines(game.screen()) == [untouched_dig]
    game.quit()
    expect read_file("home/list") == "shopping list"
  })
}

test "a file with no bytes is an empty diary, and a dig is saved in it" with scenarios {
  on_machine(() => {
    write_file("home/blank", "")
    var game = start_game("--diary home/blank")
    expect not game.shows("isn't being saved")
    game.dig_to_report("\rs", ["Your first dig here."])
    game.quit()
    expect saved_lines("--diary home/blank")
      == ["The Vicarage Garden 42 penalty 6, 0 sharing, 1 move 1 dig"]
  })
}

test "the menu says at once if the diary can't be read or written" with scenarios {
  on_machine(() => {
    (path, why) = each(("home", "it's a folder"), ("away/diary", "its folder doesn't exist"))
    var game = start_game("--diary {path}")
    expect game.shows("The diary isn't being saved: {why}.")
    game.quit()
  })
}

// Returns the layer that the report gives for each find, from find 1.
fn Game.layers(edit self) -> List<Int> {
  screen = @screen()
  List.filled_by(5, i => {
    line = screen.lines()
        .first_where(line => line.contains("({i + 1})") or line.contains("\\{i + 1}/"))
      else panic("a find is missing")
    line.words().filter_map(word => word.to_int())[0]
  })
}

fn Game.dig_to_report(edit self, keys: Str, expected: [Str]) {
  @type_slowly(keys)
  @finish()
  for text in expected { expect @screen().contains(text) }
}

// Has an earlier game dig the Garden's site 42 once with each of these keys.
fn save_digs(digs: [Str]) {
  var game = start_game()
  game.type_slowly("\r")
  for keys in digs {
    game.dig_to_report(keys, [])
    game.type_slowly("r")
  }

  game.quit()
}

test "each dig is counted in the file, and the best of them is kept" with scenarios {
  on_machine(() => {
    var game = start_game()
    expect game.shows("Site 42 ") and game.screen().count(" 0 perfect") == 3
    game.type_slowly("d")
    expect game.shows("The diary is empty.")
    game.dig_to_report("\x1b\rssdddd", ["Penalty: 6 ", "Moves: 6 ", "Your first dig here."])
    expect game.layers()[..2] == [10, 10]

    game.dig_to_report("rswswswsw", ["Penalty: 6 ", "Moves: 8 ", "A new best!"])
    game.dig_to_report("rasw", ["Moves: 2 ", "A new best!"])
    game.dig_to_report("rws", ["Your best: penalty 6, 0 sharing, 2 moves."])
    game.quit()
    expect saved_lines() == ["The Vicarage Garden 42 penalty 6, 0 sharing, 2 moves 4 digs"]
  })
}

test "a later game replays the earlier of two digs that tie, and watching saves nothing"
    with scenarios {
  on_machine(() => {
    save_digs(["asw", "ws"])
    two_digs: List<Text> = ["The Vicarage Garden 42 penalty 6, 0 sharing, 2 moves 2 digs"]
    saved = read_file_bytes("home/.mole-diary")
    var game = start_game()
    game.type_slowly("d")
    expect diary_lines(game.screen()) == two_digs
    game.type_slowly("v")
    wait(125ms)
    for mole in [" 9 =:>", " 8 =:>"] {
      expect game.shows(mole)
      wait(250ms)
    }

    game.type_slowly("dd")
    expect game.shows(" 8 =:>")
    game.finish()
    expect game.layers() == [9, 10, 11, 4, 8]
    game.type_slowly("\x1b")
    expect diary_lines(game.screen()) == two_digs and read_file_bytes("home/.mole-diary") == saved

    // Nor does giving up a dig that's begun from there.
    game.type_slowly("\rsq")
    expect game.shows("y yes  any other key no")
    game.type_slowly("y")
    expect game.process.exit_code() == 0 and saved_lines() == two_digs
  })
}

test "a caught dig that's left by Ctrl-C can beat an earlier game's best" with scenarios {
  on_machine(() => {
    save_digs(["sw"])
    var game = start_game()
    game.type_slowly("\rf")
    game.wait_for("Caught!")
    game.type_slowly("\x03")
    expect game.process.exit_code() == 130
    expect saved_lines() == ["The Vicarage Garden 42 penalty 6, 0 sharing, 0 moves 2 digs"]
  })
}

test "a perfect dig beats an earlier game's best, and its replay ends the same at any speed"
    with scenarios {
  set_time_limit(120s)
  on_machine(() => {
    save_digs([""])
    ending: [Str] = ["Penalty: 0 ", "A textbook dig.", "Moves: 56 "]
    var game = start_game()
    game.dig_to_report("\r{perfect_keys}", ending + ["A new best!"])
    expect game.layers() == [9, 10, 11, 12, 13]
    game.type_slowly("n")
    expect game.shows("5 finds   1 perfect") and game.screen().count(" 0 perfect") == 2

    game.type_slowly("dv")
    match each("left alone", "paused halfway", "fast-forwarded") {
      "fast-forwarded" => game.type_slowly("f")
      "paused halfway" => {
        wait(7s)
        game.type_slowly("p")
        wait(3s)
        game.type_slowly("pf")
      }
      else => {}
    }

    game.wait_for("a history of the town")
    expect game.layers() == [9, 10, 11, 12, 13] and ending.all(text => game.shows(text))
    game.quit()
    expect saved_lines() == ["The Vicarage Garden 42 penalty 0, 0 sharing, 56 moves 2 digs *"]
  })
}

test "two games that are open together each add to the diary, and keep its best" with scenarios {
  on_machine(() => {
    save_digs([perfect_keys])
    var first = start_game(), second = start_game()
    first.process.type_text("\x1b[B")
    first.dig_to_report("\r", ["The Market Square"])
    second.dig_to_report("\rsw", ["The Vicarage Garden"])
    first.quit()
    second.quit()
    [garden, market] = saved_lines() else panic("there aren't two lines")
    expect garden == "The Vicarage Garden 42 penalty 0, 0 sharing, 56 moves 2 digs *"
    expect market.starts_with("The Market Square 42 ") and market.ends_with(" 1 dig")
  })
}

test "a dig is entered and replayed with only the moves that were kept" with scenarios {
  set_time_limit(120s)
  on_machine(() => {
    ending: [Str] = ["Penalty: 0 ", "A textbook dig.", "Moves: 56 "]
    var game = start_game()
    game.type_slowly("\rssdddduuuuuu")
    game.dig_to_report(perfect_keys, ending + ["Your first dig here."])
    expect game.layers() == [9, 10, 11, 12, 13]
    game.quit()

    game = start_game()
    game.type_slowly("d")
    expect diary_lines(game.screen())
      == ["The Vicarage Garden 42 penalty 0, 0 sharing, 56 moves 1 dig *"]
    game.process.type_text("v")
    game.wait_for("Moves: 1\n")
    expect game.shows(" 8    =:>")
    game.type_slowly("u")
    game.wait_for("a history of the town")
    expect game.layers() == [9, 10, 11, 12, 13] and ending.all(text => game.shows(text))
    game.quit()
  })
}

test "the report compares a dig with a best that another game has saved meanwhile" with scenarios {
  on_machine(() => {
    var first = start_game(), second = start_game()
    first.dig_to_report("\r", ["Your first dig here."])
    second.dig_to_report("\rsw", ["Your best: penalty 6, 0 sharing, 0 moves."])
  })
}

test "after a save fails, the game keeps its results and leaves the file alone" with scenarios {
  on_machine(() => {
    var game = start_game()
    game.dig_to_report("\rsw", ["Your first dig here."])
    is_full = each(true, false)
    if is_full { set_disk_fault(:full) } else { write_file("home/.mole-diary", "shopping list") }
    before = read_file_bytes("home/.mole-diary")
    game.dig_to_report("rs", ["A new best!", "The diary isn't being saved: "])

    if is_full { set_disk_fault(:ok) }
    game.dig_to_report("r", ["A new best!", "The diary isn't being saved: "])
    game.type_slowly("n")
    expect game.shows("The diary isn't being saved: ")
    game.type_slowly("d")
    expect diary_lines(game.screen())
      == ["The Vicarage Garden 42 penalty 6, 0 sharing, 0 moves 3 digs"]
    game.quit()
    expect read_file_bytes("home/.mole-diary") == before
  })
}

// The dig is paused, and will be saved as soon as the player leaves it.
fn caught_game(keys: Str, options: Str = "") -> Game {
  var game = start_game(options)
  game.type_slowly("\r{keys}f")
  game.wait_for("Caught!")
  game.type_slowly("p")
  game
}

const slower_dig = "The Vicarage Garden 42 penalty 6, 0 sharing, 2 moves 1 dig"
const both_digs = "The Vicarage Garden 42 penalty 6, 0 sharing, 0 moves 2 digs"

// No save takes this many file operations.
const most_operations = 24

test "two games that save at the same time both keep their digs" with scenarios {
  set_time_limit(120s)
  on_machine(() => {
    (first, second) = (caught_game(""), caught_game("sw"))
    operation = each(1..=most_operations)
    (_, interrupted) =
      sim.pause_at_file_operation(operation, 500ms, () => first.quit(), _ => second.quit())
    if interrupted is none { second.quit() }
    expect operation < most_operations or interrupted is none
    expect saved_lines() == [both_digs]
  })
}

test "a game that's stopped at any point of a save loses no entry, and doubles none"
    with scenarios {
  set_time_limit(120s)
  on_machine(() => {
    caught_game("sw").quit()
    game = caught_game("")
    (operation, signal) = (each(1..=most_operations), each(unix.SignalKind.kill, :term))
    _ = sim.pause_at_file_operation(
      operation,
      500ms,
      () => game.type_slowly("n"),
      _ => game.process.signal(signal),
    )
    if game.process.wait_for_exit(1s) is none { game.quit() }
    lines = saved_lines()
    expect lines == [both_digs] or (signal is :kill and lines == [slower_dig])

    // Nothing that it left behind stops the next save.
    caught_game("").quit()
    expect saved_lines()[0].ends_with(if lines == [both_digs] { " 3 digs" } else { " 2 digs" })
  })
}

test "if a caught dig's save fails as I quit, standard error says so" with scenarios {
  on_machine(() => {
    _ = main_host().edit_disk((edit disk) => disk.folders.put("gone", true))
    game = caught_game("wwwwww", "--diary gone/d")
    is_removed = each(true, false)
    if is_removed {
      _ = main_host().edit_disk((edit disk) => disk.folders.swap_remove("gone"))
    }

    (key, code) = each(("q", 0), ("\x03", 130))
    game.type_slowly(key)
    expect game.process.exit_code() == code
    if is_removed {
      expect game.process.stderr() == "The diary isn't being saved: its folder doesn't exist.\n"
    } else {
      expect game.process.stderr() == "" and saved_lines("--diary gone/d").size == 1
    }
  })
}

test "quitting before the report warns of a failed save, but only after a dig" with scenarios {
  on_machine(() => {
    var game = start_game("--diary d")
    game.type_slowly("\rssssssss")
    write_file("d/other", "")
    game.type_slowly("f")
    game.wait_for("That's the last find.")
    game.quit()
    expect game.process.stderr() == "The diary isn't being saved: it's a folder.\n"

    game = start_game("--diary d")
    game.quit()
    expect game.process.stderr() == ""
  })
}

// How far the player gets before the game ends.
table Progress     | keys: Str | sign: Str               | digs: Int {
  still_digging    | "s"       | "Moves: 1"              | 0
  caught           | "f"       | "Caught!"               | 1
  at_the_last_find | "f"       | "the last find"         | 1
  at_the_report    | "f"       | "a history of the town" | 1
}

type Spoiling = never_spoiled | before_the_game | during_the_dig

test "however a game ends, it warns once if a dig that it entered isn't saved, and else is silent"
    with scenarios {
  set_time_limit(120s)
  on_machine(() => {
    (spoiling, progress) = (each(Spoiling.all), each(Progress.all))
    if spoiling is :before_the_game { write_file("home/.mole-diary", "shopping list") }
    var game = start_game()
    game.type_slowly("\r")
    if spoiling is :during_the_dig { write_file("home/.mole-diary", "shopping list") }
    game.type_slowly(progress.keys)
    game.wait_for(progress.sign)

    // The last two go on to the menu, and to another dig.
    (ending, code) = each(("qy", 0), ("\x03", 130), ("term", 143), ("nyq", 0), ("ry\x03", 130))
    if ending == "term" { game.process.signal(:term) } else { game.process.type_text(ending) }
    expect game.process.wait_for_exit(1s) == code

    saved = if spoiling is :never_spoiled { saved_lines().size } else { 0 }
    warning = "The diary isn't being saved: its file is damaged, or isn't a diary.\n"
    expect game.process.stderr() == if saved == progress.digs { "" } else { warning }
  })
}

test "with no home folder, digs are still compared, and there's one warning at the end"
    with scenarios {
  scenarios.run(main.main, autostart: false, () => {
    var game = start_game()
    game.dig_to_report("\r", ["Your first dig here."])
    game.dig_to_report("r", ["Your best: penalty 6, 0 sharing, 0 moves."])
    game.quit()
    expect game.process.stderr()
      == "The diary isn't being saved: HOME isn't set, and there's no --diary.\n"
  })
}
