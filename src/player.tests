// Lets a test press keys and read the screen. A Session runs the real view with no terminal.
import colors { ColorSupport }
import extra/term_ui as ui
import extra/tui { Frame }
import ./app { App, Replay }
import ./diary { Outcome, Site }
import ./dig { Dig, Pace }
import ./keeper { Keeper }
import ./menu { Menu }
import ./muddle { Level }
import ./sketch { ground_of }
import ./view
import ./visit { Visit }

pub data Player { state: App, session: ui.Session }

pub fn at_menu(number: u32 = 1, level: Level = :garden) -> Player {
  menu = Menu.offering(Site { level, number })
  Player {
    state: App { screen: :menu(menu), keeper: Keeper.new() },
    session: ui.Session.new((80, 24)),
  }
}

// Wherever a test has `type_slowly`, it types four keys a second.
pub const key_time = 250ms

// These earn the best verdict at the Garden's site 42.
pub const perfect_keys = "ddwwwdddwddsdddssssdwaasdaaaadwaasdassddwsssawwdddddwssd"

pub fn at_garden_42() -> Player {
  var player = at_menu()
  player.press("42\r")
  player
}

pub fn at_dig(take game: Dig, site: Site = Site { level: :garden, number: 1 }) -> Player {
  var player = at_menu()
  player.state.screen = :digging(Visit { site, game })
  player
}

pub fn at_site(sketch: [Str], pace: Pace) -> Player { at_dig(Dig.new(ground_of(sketch), pace)) }

pub fn Player.frame(edit self) -> Frame {
  edit state = @state
  @session.render((edit provider) => with ui.View = edit provider { view.show(edit state) })
}

// Returns what's shown by a terminal that has only these colors.
pub fn Player.frame_in(edit self, palette: ColorSupport) -> Frame {
  var display = tui.Display.new(tui.Modes { palette }), terminal = tui.Pane.new(80, 24, 0)
  _ = terminal.push(display.draw(@frame()))
  terminal.frame(0)
}

pub fn Player.screen(edit self) -> Text { @frame().text() }

pub fn Player.news(edit self) -> Text {
  screen = @screen()
  screen.lines()[22]
}

pub fn Player.help(edit self) -> Text {
  screen = @screen()
  screen.lines()[23]
}

// Sends the keys all at once. No time passes.
pub fn Player.press(edit self, keys: Str) {
  @session.send_keys(keys)
  _ = @frame()
}

pub fn Player.paste(edit self, text: Str) { @press(pasted(text)) }

// Returns what a terminal sends for a paste.
pub fn pasted(text: Str) -> Text { "\x1b[200~{text}\x1b[201~" }

// All of ASCII but Ctrl-C, then the arrows, Home, End, Delete, Page Up, Shift-Tab, F1 and Alt-Q.
pub fn every_key() -> List<Text> {
  ascii = List.filled_by(128, code => "{Char(u8(code))}").filter(key => key != "\x03")
  ascii + "[A [B [C [D [H [F [3~ [5~ [Z OP q".words().map(rest => "\x1b{rest}")
}

pub fn Player.wait(edit self, beats: Int) {
  for _ in 0..beats {
    @session.advance(dig.tick_time)
    _ = @frame()
  }
}

pub fn Player.type_slowly(edit self, keys: Str) {
  for key in keys.chars {
    @press("{key}")
    @wait(key_time.ms() / dig.tick_time.ms())
  }
}

// Fast-forwards to the report.
pub fn Player.finish(edit self) {
  @press("f")
  while @is_on_site() { @wait(1) }
}

pub fn Player.enter(edit self, site: Site, outcome: Outcome) { @state.keeper.enter(site, outcome) }

pub fn Player.is_on_site(self) -> Bool { @state.screen is :digging(_) | :replay(_, _) }

// Returns the dig or the replay that's under way.
pub fn Player.visit(self) -> read Visit {
  match @state.screen {
    :digging(visit) | :replay(Replay { visit, .. }, _) => visit
    else => panic("no dig is under way")
  }
}

pub fn Player.game(self) -> Dig { @visit().game }

// Returns how many digs the diary has at each site.
pub fn digs_of(player: Player) -> List<Int> {
  player.state.keeper.diary.entries.map(entry => Int(entry.digs))
}
