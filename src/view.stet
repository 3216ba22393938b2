// What the screen shows, and what each key does.
import extra/term_ui as ui
import extra/tui { Key }
import ./board
import ./grid { Direction }
import ./ground { Ground }

table keys_for(direction: Direction) -> [Key; 3] {
  :up    => [:up, :char('w'), :char('k')]
  :down  => [:down, :char('s'), :char('j')]
  :left  => [:left, :char('a'), :char('h')]
  :right => [:right, :char('d'), :char('l')]
}

// This runs again after every key or timer, so the state only changes inside a handler.
pub fn show(edit site: Ground) {
  ui.canvas(:fixed(board.width), :fixed(board.height), (edit frame) => board.draw(edit frame, site))
  for direction in Direction.all {
    for key in keys_for(direction) {
      if ui.is_pressed(key) { _ = site.burrow(direction) }
    }
  }

  if ui.every("sink", 100ms) { _ = site.sink() }
  if ui.every("strain", 50ms) { site.strain() }
  if ui.is_pressed(:char('q'), help: "quit") { ui.quit() }
  ui.key_help()
}
