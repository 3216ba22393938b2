// Times the built program, PROGRAM, on a terminal of its own, with a diary of 1,000 sites. The
// menu, the diary page and a site of the hardest level each have to open in time, and a dig is then
// saved.
import exec
import io
import net
import settings
import tasks
import extra/tui
import /src/diary { Diary, Outcome, Site }
import /src/diary_file
import /src/dig { TimedMove }
import /src/finds { Find }
import /src/records { Record }

// Plays the program's output on `screen`, which is a terminal emulator, until that shows `text`.
fn wait_for(terminal: net.Conn, edit screen: tui.Pane, text: Str) {
  while not screen.frame(0).text().contains(text) {
    output = tasks.limit_waits(10s, () => terminal.next()) catch _ { none }
    _ = screen.push(output else panic("it didn't show {text}, but {screen.frame(0).text()}"))
  }
}

// Each site has as many finds and moves as a dig can.
fn thousand_sites() -> Diary {
  outcome = Outcome {
    records: List.filled_by(9, i => Record { find: Find.all[i], layer: i + 1 }),
    moves: List.filled_by(1440, i => TimedMove { tick: i * 2, direction: :down }),
  }

  var diary = Diary.new()
  for n in 0..1000 {
    _ = diary.enter(Site { level: :bypass, number: u32.max_value() - u32(n) }, outcome)
  }

  diary
}

fn main() {
  io.save(".mole-diary", diary_file.encode(thousand_sites()))
  program = settings.program("PROGRAM") else panic("PROGRAM isn't set")
  options = exec.Start {
    input: :terminal,
    output: :terminal,
    rows: 24,
    columns: 80,
    input_permit: exec.any_input(),
    settings: [exec.EnvVar { name: "HOME", value: "." }],  // so that the real diary is left alone
  }

  started_at = Clock.monotonic()
  :started(child) = exec.start(program, options) else panic("it didn't start")
  terminal = Exec.stream(child, :input) else panic("it has no terminal")
  var screen = tui.Pane.new(80, 24, 0)
  wait_for(terminal, edit screen, "1000 perfect")
  if Clock.monotonic() - started_at > 1s { panic("the menu took over a second to open") }

  opened_at = Clock.monotonic()
  terminal.add("d".bytes)
  wait_for(terminal, edit screen, "1,440 moves")
  if Clock.monotonic() - opened_at > 1s { panic("the diary took over a second to open") }

  terminal.add("\x1b".bytes)
  wait_for(terminal, edit screen, "MOLE AHEAD OF THE TROWELS")

  // The hardest level's sites take the longest to find.
  asked_at = Clock.monotonic()
  terminal.add("\x1b[B\x1b[B\r".bytes)
  wait_for(terminal, edit screen, "The New Bypass, site")
  if Clock.monotonic() - asked_at > 2s { panic("the site took over two seconds to open") }

  wait_for(terminal, edit screen, " 8 =:>")
  terminal.add("s".bytes)
  wait_for(terminal, edit screen, " 9 =:>")
  terminal.add("f".bytes)
  wait_for(terminal, edit screen, "with the older find above the newer")
  terminal.add("q".bytes)

  // Read to the end, since it can't end while the terminal's buffer is full.
  while tasks.limit_waits(10s, () => terminal.next()) is not none {}
  if not exec.wait_for_end(child) is :exited(0) { panic("it didn't end cleanly") }
  if diary_file.load(".mole-diary").entries.size != 1001 { panic("it didn't save the dig") }
}
