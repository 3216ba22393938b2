// mole
//
// Mole Ahead of the Trowels, a game for the terminal.
import cli
import io
import screen_io { ScreenIo }
import settings
import system
import tasks
import terminal
import extra/term_ui as ui
import ./app { App }
import ./diary { Place }
import ./diary_file
import ./dig
import ./keeper { Keeper }
import ./menu { Menu }
import ./output { Backlog }
import ./view

// Tunnel under a dig, and put the finds in date order before the trench reaches them.
data Options {
  seed: u32?,        // play the site that has this number
  diary: cli.File?,  // keep the diary in this file, and not in ~/.mole-diary
}

Options is cli.Cli { seed as "--seed N", diary as "--diary FILE" }

// How long a frozen terminal is waited for after a signal such as SIGTERM. Then it's left as it is.
const time_to_thaw = 8s

// How long the program has to finish after a signal: enough for a slow save, and then that wait.
const time_to_stop = 12s

// A seed that's chosen for the player is short enough to pass on to a friend.
const random_seeds = 100_000

// There's no other way to change a file.
claim never uses files except [files.read, diary_file.check_writable, diary_file.save]

fn diary_path(options: Options) -> Path? {
  if options.diary is some(file) { return file.path() }
  settings.path("HOME/.mole-diary") catch _ { none }
}

fn run_view(edit state: App, path: Path?) -> ui.Ending {
  // A paste has to arrive whole, or a piece of it could pass for a site number.
  options = ui.Options { max_paste_bytes: system.no_limit }
  ending = ui.run(edit state, options, (edit draft, edit provider) => with ui.View = edit provider {
    view.show(edit draft, is_held_up: output.was_refused_within(dig.tick_time))
    draft.keeper.save(path)
  })

  // Ctrl-C and signals never reach the view. Save first, since the terminal may be frozen.
  state.finish_if_caught()
  state.keeper.save(path)
  _ = output.get_ready_to_leave() or tasks.uncanceled(time_to_thaw, output.get_ready_to_leave)
  ending
}

// Takes over the terminal, runs the view until it ends, and then puts the terminal back.
fn run_on_screen(edit state: App, path: Path?) -> ui.Ending {
  (ending, received) = with Backlog = output.Unsent.new(), Stdout = output.QueuedStdout {} {
    terminal.full_screen(time_to_stop, screen => {
      with ScreenIo = screen.io(), ScreenIo = output.QueuedScreen {} { run_view(edit state, path) }
    })
  }

  // If a signal stopped the program, it exits by that signal once main has returned.
  if received is some(signal) { Signals.exit_with_signal(signal) }
  ending
}

table exit_code(ending: ui.Ending) -> u8 {
  :quit        => 0
  :interrupted => 130  // as a shell reports Ctrl-C
}

fn main() -> u8 {
  options = cli.read<Options>("mole") catch e { return cli.report(e) }
  seed = options.seed else u32(Random.below(random_seeds))
  path = diary_path(options)
  var state = App {
    screen: :menu(Menu.offering(Place { level: :garden, seed })),
    keeper: Keeper.open(path),
  }

  code = exit_code(run_on_screen(edit state, path)) catch e {
    io.report(1, "mole: can't use the terminal: {e}")
  }

  if state.keeper.cause_of_loss() is some(trouble) {
    Log.line(system.unquoted_line(trouble.warning()))
  }

  code
}
