// A Session runs the view with no terminal.
import ./sketch { ground_of, looks_like }

test "the arrows, WASD and HJKL all steer the mole" {
  var game = Dig.new(ground_of(["m"]), 8), session = ui.Session.new((80, 24))
  session.send_keys(each("\x1b[B\x1b[C\x1b[C\x1b[A\x1b[D", "sddwa", "jllkh"))
  frame = session.render((edit provider) => with ui.View = edit provider { show(edit game) })
  expect looks_like(game.site, [" m #", "   #"])
  expect frame.text().contains(" 1    =:>   ░░░")
}
