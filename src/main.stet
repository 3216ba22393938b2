// mole
//
// Mole Ahead of the Trowels, a game for the terminal.
import cli
import io
import screen_io { ScreenIo }
import settings
import system
import terminal
import extra/term_ui as ui
import ./app { App }
import ./diary { Site }
import ./diary_file
import ./dig
import ./keeper { Keeper }
import ./menu { Menu }
import ./output { Backlog, BacklogSender }
import ./view

// Tunnel under a dig, and put the finds in date order before the trench reaches them.
data Options {
  site_number: u32?,  // play the site that has this number
  diary: cli.File?,   // keep the diary in this file, and not in ~/.mole-diary
}

Options is cli.Cli { site_number as "--seed N", diary as "--diary FILE" }

// How long a frozen terminal is waited for after a signal such as SIGTERM. Then it's left as it is.
const time_to_thaw = 8s

// How long the program has to finish after a signal: enough for a slow save, and then that wait.
const time_to_stop = 12s

// A number that's chosen for the player is short enough to pass on to a friend.
const random_site_numbers = 100_000

// There's no other way to change a file.
claim never uses files except [files.read, diary_file.check_writable, diary_file.save]

fn diary_path(options: Options) -> Path? {
  if options.diary is some(file) { return file.path() }
  settings.path("HOME/.mole-diary") catch _ { none }
}

// Returns at `q`, Ctrl-C or a signal.
fn run_view(edit state: App, path: Path?, screen: terminal.Screen) -> ui.Ending {
  // A paste has to arrive whole, or a piece of it could pass for a site number.
  options = ui.Options { max_paste_bytes: system.no_limit }
  with ScreenIo = screen.io(), ScreenIo = output.BacklogScreen {} {
    ui.run(edit state, options, (edit draft, edit provider) => with ui.View = edit provider {
      view.show(edit draft, is_held_up: output.was_refused_within(dig.tick_time))
      draft.keeper.save(path)
    })
  }
}

table exit_code(ending: ui.Ending) -> u8 {
  :quit        => 0
  :interrupted => 130  // as a shell reports Ctrl-C
}

// Takes over the terminal, runs the view, and then ends the game in four steps.
fn play(edit state: App, path: Path?) -> u8 {
  code = {
    (ending, received) = terminal.full_screen(time_to_stop, screen => {
      view_ending = run_view(edit state, path, screen)

      // 1. Save a caught dig, since Ctrl-C and signals never reach the view. This comes first
      // because the terminal may be frozen.
      state.finish_if_caught()
      state.keeper.save(path)

      // 2. Wait for the terminal to take the view's last output.
      is_thawed = output.wait_for_terminal(time_to_thaw)

      // 3. Let `full_screen` put the terminal back as it returns. That would hang on a frozen one.
      if is_thawed { Backlog.allow_one_flush() }
      view_ending
    })

    // If a signal stopped the program, it exits by that signal once main has returned.
    if received is some(signal) { Signals.exit_with_signal(signal) }
    exit_code(ending)
  } catch e {
    io.report(1, "mole: can't use the terminal: {e}")
  }

  // 4. Warn of a dig that wasn't saved. This comes last so that it stays on the shell's screen.
  if state.keeper.cause_of_loss() is some(trouble) {
    Log.line(system.unquoted_line(trouble.warning()))
  }

  code
}

fn main() -> u8 {
  options = cli.read<Options>("mole") catch e { return cli.report(e) }
  first = Site {
    level: :garden,
    number: options.site_number else u32(Random.below(random_site_numbers)),
  }

  path = diary_path(options)
  var state = App { screen: :menu(Menu.offering(first)), keeper: Keeper.open(path) }
  with Backlog = output.BacklogState.new(), BacklogSender = output.StdoutSender {} {
    // allow(unused-provider): the sender is meant to write to the real Stdout.
    with Stdout = output.BacklogStdout {} { play(edit state, path) }
  }
}
