// These tests run the real main on a fake terminal that can stop taking output.
import sim
import sockets { FakeSignals }
import system { FakeDisk, FakeEnv, FakeLog, FakeStdin, FakeStdout }
import tasks
import unix { FakeTerminal, InputMode }
import extra/tui
import ./diary_file
import ./dig
import ./main
import ./player { key_time }

// How a terminal stops: between two frames, as with tcflow, or in one, as when its buffer fills.
type Stall = between_frames | in_a_frame

const thawed = tasks.Notify.new()

shared port Glass = GlassState {
  freeze,
  thaw,
  is_frozen,
  take_some,
  note_hang,
  has_hung,
  text,
  note_picture,
  pictures,
}

data Picture { text: Text, shown_at: MonotonicTime }

type GlassState {
  pane: tui.Pane = tui.Pane.new(80, 24, 0),
  stall: Stall? = none,
  is_hung: Bool = false,
  shown: List<Picture> = [],
}

fn GlassState.freeze(edit self, stall: Stall) { @stall = stall }
fn GlassState.is_frozen(self) -> Bool { @stall is not none }
fn GlassState.note_hang(edit self) { @is_hung = true }
fn GlassState.has_hung(self) -> Bool { @is_hung }
fn GlassState.text(self) -> Text { @pane.frame(0).text() }
fn GlassState.pictures(self) -> List<Picture> { @shown }

fn GlassState.note_picture(edit self, now: MonotonicTime) {
  @shown.push(Picture { text: @text(), shown_at: now })
}

fn GlassState.thaw(edit self) {
  @stall = none
  thawed.wake_all()
}

// Shows as much of the output as there's room for, and returns how much that was.
fn GlassState.take_some(edit self, output: [u8]) -> Size {
  size = match @stall {
    none => output.size
    some(:in_a_frame) => output.size / 2
    some(:between_frames) => 0
  }

  if @stall is not none { @stall = :between_frames }
  _ = @pane.push(output[..size])
  size
}

// Sends what's left of the output as the terminal takes it, until the wait is interrupted. Returns
// how much has been sent in all.
fn send_from(sent: Size, output: [u8]) -> Size {
  var total = sent + Glass.take_some(output[sent..])
  while total < output.size and thawed.wait_until(forever, () => not Glass.is_frozen()) {
    total += Glass.take_some(output[total..])
  }

  if total == output.size { Glass.note_picture(Clock.monotonic()) }
  total
}

data GlassStdout {}

GlassStdout is Stdout {
  // A real one would block the whole program, and no signal would get it going again.
  fn write(self, data: [u8]) {
    if Glass.take_some(data) < data.size { Glass.note_hang() }
  }

  fn flush(self) -> Stdout.flush { :done }

  fn write_unbuffered(self, data: [u8], more_ms: Int) -> Stdout.write_unbuffered {
    begun = send_from(0, data)
    if begun == data.size { return :done }
    if begun == 0 { return :canceled }
    sent = tasks.uncanceled(Duration.from_ms(more_ms), () => send_from(begun, data))
    if sent == data.size { :done } else { :torn(sent) }
  }
}

with Env = FakeEnv.new(),
  Fs, Disk, FileInfo, FileControl = FakeDisk.new(),
  Log = FakeLog.new(),
  Signals = FakeSignals.new(),
  Stdin = FakeStdin { input: [], stays_open: true },
  Console = FakeStdout.new(),
  Glass = GlassState {},
  Stdout = GlassStdout {},
  Terminal = FakeTerminal.new()

// Runs the game beside `scene`, which has to end it.
fn play(scene: concurrent fn()) {
  run_as_written()
  sim.set_max_delay(0ms)
  Env.arguments = ["--seed", "42", "--diary", "diary"]
  _ = tasks.all(() => main.main(), scene)
}

fn wait(time: Duration) { _ = tasks.sleep(time) }

fn wait_for(text: Str) {
  while not Glass.text().contains(text) { wait(50ms) }
}

fn type_slowly(keys: Str) {
  for key in keys.bytes {
    Stdin.after(0s, [key])
    wait(key_time)
  }
}

// Everything that makes the game write to its terminal.
type Disturbance = key(WritingKey) | resize | resume

table WritingKey | text: Str {
  redraw         | "\x0c"
  interrupt      | "\x03"
  suspend        | "\x1a"
  quit           | "q"
  retry          | "r"
  new_site       | "n"
  play           | "p"
}

type Disturbances = List<Disturbance> where it.size <= 3

fn disturb(disturbance: Disturbance) {
  match disturbance {
    :key(key) => Stdin.after(0s, key.text)
    :resize => {
      Terminal.columns += 1
      Signals.after(0s, :winch)
    }
    :resume => Signals.after(0s, :cont)
  }

  wait(250ms)
}

test "whatever a frozen terminal is sent, a signal saves a caught dig once, and nothing hangs" (
  stall: Stall,
  disturbances: Disturbances,
  is_hangup: Bool,
) {
  // FakeSignals only wakes a waiting task for a signal that was scheduled before the wait began.
  Signals.after(6s, if is_hangup { :hup } else { :term })
  deadline = Clock.monotonic() + 6s + 5s
  play(() => {
    type_slowly("\rf")
    wait_for("Caught!")
    type_slowly("p")
    Glass.freeze(stall)
    for disturbance in disturbances { disturb(disturbance) }
    wait(deadline - Clock.monotonic())
    expect not Glass.has_hung()
    expect diary_file.load("diary").entries.map(entry => entry.digs) == [1]
  })

  expect not Glass.has_hung() and Log.lines == []
}

// Freezes while the game is stopped, if the shell's screen is back by then.
data FreezingWhenStopped {}

FreezingWhenStopped is Terminal {
  forward is_terminal, size, set_exit_sequence, redirect_output, restore_output

  fn set_input_mode(self, mode: InputMode) -> Terminal.set_input_mode {
    if mode is :stopped and Glass.text().is_blank() { Glass.freeze(:between_frames) }
    Terminal.set_input_mode(mode)
  }
}

test "Ctrl-Z puts the terminal back before it stops, and resuming on a frozen one doesn't hang" {
  with Terminal = FreezingWhenStopped {} {
    play(() => {
      type_slowly("\r\x1a")
      expect Glass.is_frozen() and not Glass.has_hung()
      Glass.thaw()
      wait_for("Press an arrow to begin.")
      type_slowly("q")
    })
  }
}

type Milliseconds = Int where 0 <= it <= 1500
data Freeze { stall: Stall, after: Milliseconds, length: Milliseconds }
type Freezes = List<Freeze> where 1 <= it.size <= 3

// Long enough for a roof to tremble and fall, and for the dig to go on.
const pictures_watched = 35

// Digs out from under a roof, and returns the pictures from then on.
fn watch_cave_in(last_keys: Str, freezes: [Freeze]) -> List<Picture> {
  with Glass = GlassState {}, Stdout = GlassStdout {} {
    play(() => {
      type_slowly("\rddd")
      Stdin.after(0s, last_keys)
      wait(10ms)  // The keys are read before any freeze, so that both digs have the same moves.
      for freeze in freezes {
        wait(Duration.from_ms(freeze.after))
        Glass.freeze(freeze.stall)
        wait(Duration.from_ms(freeze.length))
        Glass.thaw()
      }

      while since_last_move().size < pictures_watched { wait(250ms) }
      type_slowly("\x03")
    })

    since_last_move()[..pictures_watched]
  }
}

fn since_last_move() -> List<Picture> {
  Glass.pictures().filter(picture => picture.text.contains("Moves: 4"))
}

// A wait for the terminal that's shorter than this can't be told from a busy machine.
const too_short_to_notice = 25ms

test "whenever the terminal freezes, I see each picture of the dig, and for as long, at any speed" (
  freezes: Freezes,
  is_hurried: Bool,
) {
  set_time_limit(120s)
  keys = if is_hurried { "df" } else { "d" }
  (usual, seen) = (watch_cave_in(keys, []), watch_cave_in(keys, freezes))
  expect usual.any(picture => picture.text.contains("≈"))
  expect seen.map(picture => picture.text) == usual.map(picture => picture.text)
  for i in 1..pictures_watched {
    usual_time = usual[i].shown_at - usual[i - 1].shown_at
    expect seen[i].shown_at - seen[i - 1].shown_at >= usual_time - too_short_to_notice
  }

  // Afterwards it goes on at the speed that it had.
  frozen = Duration.from_ms(freezes.sum(freeze => freeze.length)) + 2 * dig.tick_time * freezes.size
  expect seen[pictures_watched - 1].shown_at - seen[0].shown_at
    <= usual[pictures_watched - 1].shown_at - usual[0].shown_at + frozen
}

test "a replay waits for a frozen terminal, and still ends as the dig did" {
  // FakeStdin's keys don't wake a game whose screen has no timer, as a report or the menu hasn't.
  Signals.after(60s, :term)
  play(() => {
    type_slowly("\rssssssssf")
    wait_for("That's the last find.")
    Stdin.after(0s, "ndv")
    wait_for("Moves: 2\n")
    Glass.freeze(each(:between_frames, :in_a_frame))
    wait(3s)
    Glass.thaw()
    wait(50ms)
    expect Glass.text().contains("Moves: 2\n") or Glass.text().contains("Moves: 3\n")

    type_slowly("f")
    wait_for("a history of the town")
    expect Glass.text().contains("Penalty: 6 ") and Glass.text().contains("Moves: 8 ")
  })
}
