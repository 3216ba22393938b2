// What the screen shows, and what each key does.
import extra/term_ui as ui
import extra/tui { Key, Style }
import ./app { App }
import ./board
import ./diary { Diary, Score }
import ./dig { Dig }
import ./grid { Direction }
import ./keeper { Keeper }
import ./menu { Menu }
import ./news
import ./pages
import ./panel
import ./visit { Exit, Visit }

// The board, with the list beside it, a heading above it and the news below.
const dig_width = board.width + 1 + panel.width
const dig_height = 1 + board.height + 1

// The help has the window's last row, and a screen is given the rest.
const help_height = 1

// Long enough to see the last find come up.
const wait_for_report = 1500ms

const news_style = Style { color: :yellow }

table keys_for(direction: Direction) -> [Key; 3] {
  :up    => [:up, :char('w'), :char('k')]
  :down  => [:down, :char('s'), :char('j')]
  :left  => [:left, :char('a'), :char('h')]
  :right => [:right, :char('d'), :char('l')]
}

// A letter counts in either case, since Caps Lock may be on.
fn is_pressed(key: Key, help: Str = "") -> Bool {
  ui.is_pressed(key, help: help)
    or (key is :char(letter) and ui.is_pressed(:char(letter.upper_ascii())))
}

// This runs again after every key or timer, so the state only changes inside a handler.
// `is_held_up` says that the terminal froze, and hasn't yet shown the last picture for a beat.
pub fn show(edit state: App, is_held_up: Bool = false) {
  if state.question() is some(exit) { take_answer(edit state, exit) }
  ui.with_size((columns, rows) => {
    has_room = columns >= dig_width and rows >= dig_height
    match edit state.screen {
      :menu(menu) => run_menu(edit menu, state.keeper)
      :diary(page) => page.selected = pages.show_diary(page, state.keeper.diary)
      :digging(visit) if has_room => {
        run_dig(edit visit, state.keeper.diary)
        run_clock(edit state, visit.game.is_over(), is_held_up)
      }
      :replay(replay, _) if has_room => {
        run_replay(edit replay.visit)
        run_clock(edit state, replay.visit.game.is_over(), is_held_up)
      }
      :digging(_) | :replay(_, _) => ask_for_room(state.question())
      :report(site, game) => pages.show_report(site, game, state.keeper)
      :replay_report(site, game, _) => pages.show_replay_report(site, game, state.keeper)
    }
  })

  take_leaving_keys(edit state)
  if state.question() is none { ui.key_help() } else { ui.label("y yes  any other key no") }
}

// These lead to another screen or end the game, and work in a window of any size.
fn take_leaving_keys(edit state: App) {
  match state.screen {
    :menu(menu) => {
      if menu.site() is some(site) and is_pressed(:enter, help: "dig") { state.start_dig(site) }
      if is_pressed(:char('d'), help: "diary") { state.open_diary(menu) }
    }
    :diary(page) => {
      diary = copy state.keeper.diary
      if diary.entries.get(page.selected) is some(entry) {
        if is_pressed(:enter, help: "dig") { state.start_dig(entry.site) }
        if is_pressed(:char('v'), help: "watch") { state.start_replay(entry, page) }
      }

      if is_pressed(:escape, help: "back") { state.go_back() }
    }
    :digging(_) | :report(_, _) => {
      if is_pressed(:char('r'), help: "retry") { ask_or_leave(edit state, :retry) }
      if is_pressed(:char('n'), help: "new site") { ask_or_leave(edit state, :new_site) }
    }
    :replay(_, _) | :replay_report(_, _, _) => {
      if is_pressed(:char('r'), help: "dig it") { state.dig_again() }
      if is_pressed(:escape, help: "diary") or is_pressed(:char('n')) { state.go_back() }
    }
  }

  if is_pressed(:char('q'), help: "quit") { ask_or_leave(edit state, :quit) }
}

// The keys that leave are beside those that move, so one of them alone mustn't lose a dig.
fn ask_or_leave(edit state: App, exit: Exit) {
  if not state.ask(exit) { leave(edit state, exit) }
}

// Takes the next key ahead of every other handler, unless it's Ctrl-C.
fn take_answer(edit state: App, exit: Exit) {
  ui.intercept_keys(event => {
    if event is not :key(_, _) or event is :key(:char('c'), :ctrl) { return false }
    state.withdraw_question()
    if event is :key(:char('y' | 'Y'), :plain) { leave(edit state, exit) }
    true
  })
}

fn leave(edit state: App, exit: Exit) {
  state.finish_if_caught()
  match exit {
    :retry => state.dig_again()
    :new_site => state.go_back()
    :quit => ui.quit()
  }
}

fn run_menu(edit menu: Menu, keeper: Keeper) {
  menu.level = pages.show_menu(menu, keeper)
  for digit in 0..=9 {
    if is_pressed(:char(Char(u8('0' + digit)))) { menu.type_digit(digit) }
  }

  ui.on_event(event => {
    if event is :paste(text) { menu.paste_number(text) }
    event is :paste(_)
  })

  // Some terminals send Backspace as Ctrl-H.
  if is_pressed(:backspace) or ui.is_pressed(:char('h'), mods: :ctrl) { menu.erase_digit() }
}

fn run_dig(edit visit: Visit, diary: Diary) {
  best = diary.entry_at(visit.site)?.best.score()
  show_site(visit.game, pages.heading(visit.site), best, news.of_dig(visit))
  for direction in Direction.all {
    for key in keys_for(direction) {
      if is_pressed(key) { visit.steer(direction) }
    }
  }

  take_speed_keys(edit visit)
  if visit.is_in_play() and is_pressed(:char('u'), help: "undo") { visit.undo() }
}

fn run_replay(edit visit: Visit) {
  show_site(
    visit.game,
    pages.replay_heading(visit.site),
    best: none,
    news_line: news.of_replay(visit),
  )
  take_speed_keys(edit visit)
}

fn show_site(game: Dig, heading: Str, best: Score?, news_line: Str) {
  ui.row(width: :fixed(dig_width), () => {
    ui.label("   {heading}", style: Style { bold: true }, width: :fill)
    if best is some(score) { ui.label("Best: {score.text()}") }
  })

  ui.row(gap: 1, () => {
    ui.canvas(
      :fixed(board.width),
      :fixed(board.height),
      (edit frame) => board.draw(edit frame, game),
    )
    panel.show(game)
  })

  ui.label(news_line, style: news_style)
}

fn ask_for_room(question: Exit?) {
  if question is some(exit) { ui.text(exit.question, style: news_style) }
  window_height = dig_height + help_height
  ui.text("The dig is paused until the window is at least {dig_width} by {window_height}.")
}

fn take_speed_keys(edit visit: Visit) {
  if is_pressed(:char('p'), help: if visit.is_paused() { "play" } else { "pause" }) {
    visit.toggle_pause()
  }

  if is_pressed(:char('f'), help: "fast-forward") { visit.toggle_hurry() }
}

// Time only passes for a dig or a replay while the view calls this.
fn run_clock(edit state: App, is_over: Bool, is_held_up: Bool) {
  if ui.every("beat", dig.tick_time) and not is_held_up { state.beat() }
  if is_over and ui.after("report", wait_for_report) { state.open_report() }
}
