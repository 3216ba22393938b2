// A Session runs the view with no terminal.
import extra/tui { Frame }
import ./sketch { ground_of, looks_like }

fn render(edit session: ui.Session, edit game: Dig) -> Frame {
  session.render((edit provider) => with ui.View = edit provider { show(edit game) })
}

test "the arrows, WASD and HJKL all steer the mole" {
  var game = Dig.new(ground_of(["m", "#", "1"]), 100), session = ui.Session.new((80, 24))
  for key in each("\x1b[B \x1b[C \x1b[C \x1b[A \x1b[D", "s d d w a", "j l l k h").words() {
    session.send_keys(key)
    _ = render(edit session, edit game)
    for _ in 0..3 { game.tick() }
  }

  frame = render(edit session, edit game)
  expect looks_like(game.site, [" m #", "   #"])
  expect frame.text().contains(" 1    =:>   ░░░")
}

test "the list shows each find's date and layer, and the penalty so far" {
  var game = Dig.new(ground_of(["4##", "#1#", "##3"]), 1), session = ui.Session.new((80, 24))
  game.tick()
  frame = render(edit session, edit game)
  expect frame.text().contains("(1) trolley token   2009  2!")
  expect frame.text().contains(`\3/ beaker       2300 BC =1!`)
  expect frame.text().contains("Penalty as things lie: 2")
}

test "the report follows the last find, with the history and the penalty" {
  var game = Dig.new(ground_of(["4##", "#1#"]), 1), session = ui.Session.new((80, 24))
  while not game.is_over() { game.tick() }
  text = render(edit session, edit game).text()
  expect text.contains(`layer  1 \2/ Most recently, the Beaker folk raised a stone circle.`)
  expect text.contains("layer  2 (1) It all began when a superstore opened on the ring road.")
  expect text.contains("That's where the Beaker folk got the idea of loyalty cards.")
  expect text.contains("Penalty: 1 pair with the older find above the newer")
}
