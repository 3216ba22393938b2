// What the screen shows, and what each key does.
import extra/term_ui as ui
import extra/tui { Key, Style }
import ./app { App, Exit }
import ./board
import ./dig { Dig }
import ./grid { Direction, neighbor }
import ./pages
import ./panel

// The board, with a heading above it, and the news and the keys below.
const dig_width = board.width + 1 + panel.width
const dig_height = board.height + 3

// Long enough to see the last find come up.
const wait_for_report = 1500ms

const news_style = Style { color: :yellow }

table keys_for(direction: Direction) -> [Key; 3] {
  :up    => [:up, :char('w'), :char('k')]
  :down  => [:down, :char('s'), :char('j')]
  :left  => [:left, :char('a'), :char('h')]
  :right => [:right, :char('d'), :char('l')]
}

// A letter counts in either case, since Caps Lock may be on.
fn is_pressed(key: Key, help: Str = "") -> Bool {
  ui.is_pressed(key, help: help)
    or (key is :char(letter) and ui.is_pressed(:char(letter.upper_ascii())))
}

// This runs again after every key or timer, so the state only changes inside a handler.
// `is_held_up` says that the terminal froze, and hasn't yet shown the last picture for a beat.
pub fn show(edit state: App, is_held_up: Bool = false) {
  if state.question is some(exit) { take_answer(edit state, exit) }
  ui.with_size((columns, rows) => match state.screen {
    :menu => {
      state.level = pages.show_menu(state)
      run_menu(edit state)
    }
    :diary => {
      state.selected = pages.show_diary(state)
      run_diary(edit state)
    }
    :digging(game) => if columns >= dig_width and rows >= dig_height - 1 {
      show_dig(game, state)
      run_dig(edit state, game.is_over(), is_held_up)
    } else {
      if state.question is some(exit) { ui.text(question_for(exit), style: news_style) }
      ui.text("The dig is paused until the window is at least {dig_width} by {dig_height}.")
    }
    :report(game) => pages.show_report(game, state)
  })

  if state.watched is not none {
    if is_pressed(:char('r'), help: "dig it") { state.start_dig_at(state.place()) }
    if is_pressed(:escape, help: "diary") or is_pressed(:char('n')) { state.leave_replay() }
  } else if state.screen is :digging(_) | :report(_) {
    if is_pressed(:char('r'), help: "retry") { ask_or_leave(edit state, :retry) }
    if is_pressed(:char('n'), help: "new site") { ask_or_leave(edit state, :new_site) }
  }

  if is_pressed(:char('q'), help: "quit") { ask_or_leave(edit state, :quit) }
  if state.question is none { ui.key_help() } else { ui.label("y yes  any other key no") }
}

// The keys that leave are beside those that move, so one of them alone mustn't lose a dig.
fn ask_or_leave(edit state: App, exit: Exit) {
  if state.is_playing() { state.ask(exit) } else { leave(edit state, exit) }
}

// Takes the next key ahead of every other handler, unless it's Ctrl-C.
fn take_answer(edit state: App, exit: Exit) {
  ui.intercept_keys(event => {
    if event is not :key(_, _) or event is :key(:char('c'), :ctrl) { return false }
    state.question = none
    if event is :key(:char('y' | 'Y'), :plain) { leave(edit state, exit) }
    true
  })
}

fn leave(edit state: App, exit: Exit) {
  state.finish_if_caught()
  match exit {
    :retry => state.start_dig()
    :new_site => state.leave_site()
    :quit => ui.quit()
  }
}

table question_for(exit: Exit) -> Str {
  :retry    => "Give up this dig and retry this site? Press y."
  :new_site => "Give up this dig and go on to a new site? Press y."
  :quit     => "Give up this dig and quit? Press y."
}

fn run_menu(edit state: App) {
  for digit in 0..=9 {
    if is_pressed(:char(Char(u8('0' + digit)))) { state.type_digit(digit) }
  }

  ui.on_event(event => {
    if event is :paste(text) { state.paste_number(text) }
    event is :paste(_)
  })

  // Some terminals send Backspace as Ctrl-H.
  if is_pressed(:backspace) or ui.is_pressed(:char('h'), mods: :ctrl) { state.erase_digit() }
  if state.site_number() is not none and is_pressed(:enter, help: "dig") { state.start_dig() }
  if is_pressed(:char('d'), help: "diary") { state.open_diary() }
}

fn run_diary(edit state: App) {
  diary = copy state.keeper.diary
  if diary.entries.get(state.selected) is some(entry) {
    if is_pressed(:enter, help: "dig") { state.start_dig_at(entry.place) }
    if is_pressed(:char('v'), help: "watch") { state.start_replay(entry) }
  }

  if is_pressed(:escape, help: "back") { state.screen = :menu }
}

fn show_dig(game: Dig, state: App) {
  ui.row(width: :fixed(dig_width), () => {
    ui.label("   {pages.heading(state)}", style: Style { bold: true }, width: :fill)
    if state.watched is none and state.keeper.diary.entry_at(state.place()) is some(entry) {
      ui.label("Best: {entry.best.score().text()}")
    }
  })

  ui.row(gap: 1, () => {
    ui.canvas(
      :fixed(board.width),
      :fixed(board.height),
      (edit frame) => board.draw(edit frame, game),
    )
    panel.show(game)
  })

  ui.label(news(game, state), style: news_style)
}

fn run_dig(edit state: App, is_over: Bool, is_held_up: Bool) {
  for direction in Direction.all {
    for key in keys_for(direction) {
      if is_pressed(key) { state.steer(direction) }
    }
  }

  if is_pressed(:char('p'), help: if state.is_paused() { "play" } else { "pause" }) {
    state.toggle_pause()
  }

  if is_pressed(:char('f'), help: "fast-forward") { state.toggle_hurry() }
  if state.is_playing() and is_pressed(:char('u'), help: "undo") { state.undo() }
  if ui.every("beat", dig.tick_time) and not is_held_up { state.beat() }
  if is_over and ui.after("report", wait_for_report) { state.open_report() }
}

fn news(game: Dig, state: App) -> Text {
  if state.question is some(exit) { return question_for(exit) }
  if game.is_over() {
    return "That's the last find. The professor is writing it all up."
  }

  if state.speed is :unstarted {
    return "You're the mole, =:>. Get 1 highest and {game.finds().size} lowest. Press an arrow to begin."
  }

  if state.speed is :paused(pause) { return pause.news }
  if game.site.mole is none {
    return "Caught! You're carried off in a bucket, and the dig goes on without you."
  }

  if game.activity is :dazed(_) { return "Oof! The roof came down on you." }

  // Advice is no use to someone who's only watching.
  if game.is_mole_in_danger() and state.watched is none {
    if game.site.mole is some(spot) and neighbor(spot, :down) is none {
      return "The trowels are in your layer, and there's only bedrock below."
    }

    return "The trowels are in your layer. Dig down!"
  }

  if game.records.last() is some(latest) {
    return "Uncovered in layer {latest.layer}: {latest.find.title}, {latest.find.date()}."
  }

  if state.watched is not none { return "You're watching your best dig at this site." }
  "Dig under a find to sink it. Walk into one to shove it."
}
