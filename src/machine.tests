// Lets a test run whole games on a simulated machine, each on a terminal of its own.
import extra/tui
import server/scenarios { HostProcess, becomes_true, start_command, wait }
import ./main
import ./player { key_time }
import ./reading { diary_lines }

pub fn on_machine(scene: fn()) {
  scenarios.run(
    main.main,
    autostart: false,
    settings: ["HOME=home"],
    files: [("home/list", "shopping list")],
    scene,
  )
}

pub data Game { process: HostProcess, terminal: tui.Pane, bytes_shown: Size = 0 }

pub fn start_game(options: Str = "") -> Game {
  process = start_command("--seed 42 {options}", has_terminal: true)
  var game = Game { process, terminal: tui.Pane.new(80, 24, 0) }
  expect becomes_true(1s, () => game.shows("MOLE AHEAD OF THE TROWELS"))
  game
}

pub fn Game.screen(edit self) -> Text {
  output = @process.terminal_output()
  _ = @terminal.push(output.bytes[@bytes_shown..])
  @bytes_shown = output.size
  @terminal.frame(0).text()
}

pub fn Game.shows(edit self, text: Str) -> Bool { @screen().contains(text) }

pub fn Game.type_slowly(self, keys: Str) {
  for key in keys.chars {
    @process.type_text("{key}")
    wait(key_time)
  }
}

pub fn Game.wait_for(edit self, text: Str) {
  for _ in 0..4000 {
    if @shows(text) { return }
    wait(50ms)
  }

  expect @screen().contains(text)
}

pub fn Game.finish(edit self) {
  @type_slowly("f")
  @wait_for("a history of the town")
}

pub fn Game.quit(self) {
  @process.type_text("q")
  expect @process.wait_for_exit(1s) == 0
}

// Returns the diary page's lines, as a new game shows them.
pub fn saved_lines(options: Str = "") -> List<Text> {
  var game = start_game(options)
  expect not game.shows("isn't being saved")
  game.type_slowly("d")
  lines = diary_lines(game.screen())
  game.quit()
  lines
}

// The diary's line for one dig with no moves.
pub const untouched_dig = "The Vicarage Garden 42 penalty 6, 0 sharing, 0 moves 1 dig"

// Returns the layer that the report gives for each find, from find 1.
pub fn Game.layers(edit self) -> List<Int> {
  screen = @screen()
  List.filled_by(5, i => {
    line = screen.lines()
        .first_where(line => line.contains("({i + 1})") or line.contains("\\{i + 1}/"))
      else panic("a find is missing")
    line.words().filter_map(word => word.to_int())[0]
  })
}

// Types the keys, fast-forwards, and expects each of these texts on the report.
pub fn Game.dig_to_report(edit self, keys: Str, expected: [Str]) {
  @type_slowly(keys)
  @finish()
  for text in expected { expect @screen().contains(text) }
}

// Has an earlier game dig the Garden's site 42 once with each of these keys.
pub fn save_digs(digs: [Str]) {
  var game = start_game()
  game.type_slowly("\r")
  for keys in digs {
    game.dig_to_report(keys, [])
    game.type_slowly("r")
  }

  game.quit()
}

// The dig is paused, and will be saved as soon as the player leaves it.
pub fn caught_game(keys: Str, options: Str = "") -> Game {
  var game = start_game(options)
  game.type_slowly("\r{keys}f")
  game.wait_for("Caught!")
  game.type_slowly("p")
  game
}
