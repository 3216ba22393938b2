// These tests run whole games on a simulated machine, each on a terminal of its own.
import extra/tui
import server/scenarios {
  HostProcess, becomes_true, read_file, read_file_bytes, start_command, wait,
}
import ./main

fn on_machine(scene: fn()) {
  scenarios.run(
    main.main,
    autostart: false,
    settings: ["HOME=home"],
    files: [("home/list", "shopping list")],
    scene,
  )
}

data Game { process: HostProcess, terminal: tui.Pane, bytes_shown: Size = 0 }

fn start_game(options: Str = "") -> Game {
  process = start_command("--seed 42 {options}", has_terminal: true)
  var game = Game { process, terminal: tui.Pane.new(80, 24, 0) }
  expect becomes_true(1s, () => game.shows("MOLE AHEAD OF THE TROWELS"))
  game
}

fn Game.screen(edit self) -> Text {
  output = @process.terminal_output()
  _ = @terminal.push(output.bytes[@bytes_shown..])
  @bytes_shown = output.size
  @terminal.frame(0).text()
}

fn Game.shows(edit self, text: Str) -> Bool { @screen().contains(text) }

// Types at four keys a second.
fn Game.press(self, keys: Str) {
  for key in keys.chars {
    @process.type_text("{key}")
    wait(250ms)
  }
}

fn Game.wait_for(edit self, text: Str) {
  for _ in 0..4000 {
    if @shows(text) { return }
    wait(50ms)
  }

  expect @screen().contains(text)
}

fn Game.finish(edit self) {
  @press("f")
  @wait_for("a history of the town")
}

fn Game.quit(self) {
  @process.type_text("q")
  expect @process.wait_for_exit(1s) == 0
}

fn Game.diary_lines(edit self) -> List<Text> {
  screen = @screen()
  screen.lines().filter(line => line.contains("penalty")).map(line => line.words().list().join(" "))
}

// Returns the diary page's lines, as a new game shows them.
fn saved_lines(options: Str = "") -> List<Text> {
  var game = start_game(options)
  expect not game.shows("isn't being saved")
  game.press("d")
  lines = game.diary_lines()
  game.quit()
  lines
}

const untouched_dig = "The Vicarage Garden 42 penalty 6, 0 sharing, 0 moves 1 dig"

test "a dig is saved when its last find is recorded, at home or where --diary says" with scenarios {
  on_machine(() => {
    (options, path, other) =
      each(("", "home/.mole-diary", "mine"), ("--diary mine", "mine", "home/.mole-diary"))
    var game = start_game(options)
    game.press("\rf")
    expect read_file_bytes(path) is none
    game.wait_for("That's the last find.")
    game.process.signal(:kill)
    expect read_file_bytes(path) is not none and read_file_bytes(other) is none
    expect saved_lines(options) == [untouched_dig]
  })
}

test "a dig that's left after the mole is caught is saved once, however it's left" with scenarios {
  on_machine(() => {
    var game = start_game()
    game.press("\rf")
    game.wait_for("Caught!")
    match each("q", "rq", "nq", "\x03", "term", "hup") {
      "term" => game.process.signal(:term)
      "hup" => game.process.signal(:hup)
      keys => game.process.type_text(keys)
    }

    expect game.process.wait_for_exit(1s) is not none and not game.shows("the last find")
    expect saved_lines() == [untouched_dig]
  })
}

test "Ctrl-C saves nothing while the mole is free" with scenarios {
  on_machine(() => {
    game = start_game()
    game.press("\rs\x03")
    expect game.process.exit_code() == 130 and read_file_bytes("home/.mole-diary") is none
  })
}

test "a file that isn't a diary is left alone, and the game plays on" with scenarios {
  on_machine(() => {
    warning = "The diary isn't being saved: its file is damaged, or isn't a diary."
    var game = start_game("--diary home/list")
    expect game.shows(warning)
    game.press("\r")
    game.finish()
    expect game.shows(warning) and game.shows("Your first dig here.")
    game.press("nd")
    expect game.diary_lines() == [untouched_dig]
    game.quit()
    expect read_file("home/list") == "shopping list"
  })
}

test "the menu says at once if the diary can't be read or written" with scenarios {
  on_machine(() => {
    (path, why) = each(("home", "it's a folder"), ("away/diary", "its folder doesn't exist"))
    var game = start_game("--diary {path}")
    expect game.shows("The diary isn't being saved: {why}.")
    game.quit()
  })
}
