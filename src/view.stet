// What the screen shows, and what each key does.
import extra/term_ui as ui
import extra/tui { Key }
import ./board
import ./dig { Dig }
import ./grid { Direction }
import ./pages
import ./panel

table keys_for(direction: Direction) -> [Key; 3] {
  :up    => [:up, :char('w'), :char('k')]
  :down  => [:down, :char('s'), :char('j')]
  :left  => [:left, :char('a'), :char('h')]
  :right => [:right, :char('d'), :char('l')]
}

// This runs again after every key or timer, so the state only changes inside a handler.
pub fn show(edit game: Dig) {
  if game.is_over() { pages.show_report(game, "The dig") } else { show_dig(edit game) }
  if ui.is_pressed(:char('q'), help: "quit") { ui.quit() }
  ui.key_help()
}

fn show_dig(edit game: Dig) {
  ui.row(gap: 1, () => {
    ui.canvas(
      :fixed(board.width),
      :fixed(board.height),
      (edit frame) => board.draw(edit frame, game),
    )
    panel.show(game)
  })

  for direction in Direction.all {
    for key in keys_for(direction) {
      if ui.is_pressed(key) { game.steer(direction) }
    }
  }

  if ui.every("tick", dig.tick_time) { game.tick() }
}
