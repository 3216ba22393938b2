// These tests run the real main on a fake terminal. Time is simulated, so waiting takes no time.
import sockets { FakeSignals }
import system { FakeDisk, FakeEnv, FakeLog, FakeStdin, FakeStdout }
import unix { FakeTerminal }

with Env = FakeEnv.new(),
  Fs, Disk, FileInfo, FileControl = FakeDisk.new(),
  Log = FakeLog.new(),
  Signals = FakeSignals.new(),
  Stdin = FakeStdin { input: [], stays_open: true },
  Stdout, Console = FakeStdout.new(),
  Terminal = FakeTerminal.new()

test "q quits, and the terminal is put back" {
  // If the q were lost, the program would rightly keep running.
  run_as_written()
  Stdin.after(1s, "\r")
  Stdin.after(2s, "q")
  expect main() == 0 and Terminal.mode is :normal
  expect Stdout.out.contains("The Vicarage Garden, site ")
}

test "in the middle of a dig, Q and then Y quits" {
  run_as_written()
  Stdin.after(1s, "\rs")
  Stdin.after(2s, "Q")
  Stdin.after(3s, "Y")
  expect main() == 0 and Stdout.out.contains("quit?")
}

test "Ctrl-C isn't a success, and acts at once at the menu, in a dig or at a question" {
  run_as_written()
  Stdin.after(1s, each("\x03", "\rs\x03", "\rsq\x03"))
  expect main() == 130
}

test "the terminal is put back after SIGTERM" {
  run_as_written()  // If the signal were lost, the program would rightly keep running.
  Signals.after(1s, :term)
  _ = main()
  expect Terminal.mode is :normal and Signals.exit_signal == :term
}

test "it says so if there's no terminal" {
  Terminal.attached = false
  expect main() == 1 and Log.lines.any(line => line.contains("can't use the terminal"))
}

test "--seed chooses the site, and has to be a number" {
  run_as_written()
  Env.arguments = ["--seed", "42"]
  Stdin.after(1s, "\r")
  Stdin.after(2s, "q")
  expect main() == 0 and Stdout.out.contains("site 42")

  Env.arguments = ["--seed", "-1"]
  expect main() == 2
}

test "with no --seed, the site is chosen at random" {
  run_as_written()
  Random.below.answer_next(4321)
  Stdin.after(1s, "\r")
  Stdin.after(2s, "q")
  expect main() == 0 and Stdout.out.contains("site 4321")
}

test "with no home folder, the menu says that the diary isn't being saved" {
  run_as_written()
  Stdin.after(1s, "q")
  expect main() == 0 and Stdout.out.contains("HOME isn't set")
}
