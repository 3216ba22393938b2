// The keys that steer the mole, and letters in either case.
import ./app
import ./player { at_menu, at_site }
import ./sketch { looks_like }

test "the arrows, WASD and HJKL all steer the mole" {
  var player = at_site(["m", "#", "1"], 100)
  for key in each("\x1b[B \x1b[C \x1b[C \x1b[A \x1b[D", "s d d w a", "j l l k h").words() {
    player.press(key)
    player.wait(3)
  }

  expect looks_like(player.game().ground, [" m #", "   #"])
  expect player.screen().contains(" 1    <:=   ░░░")
}

test "once the mole is caught, moving does nothing, but p still pauses" {
  var player = at_site(["m", "#", "#", "#", "#", "1"], 1)
  player.press("p")
  player.wait(1)
  player.press("ps")
  player.wait(3)
  expect player.game().ground.mole is none and player.game().ticks == 1
}

test "with Caps Lock on, S still digs and P still pauses" {
  var player = at_site(["m", "#", "#1"], 100)
  player.press("S")
  expect looks_like(player.game().ground, [" ", "m"])

  player.press("P")
  player.wait(5)
  expect player.game().ticks == 0
}

// Returns the screen a moment later, and whether the program has quit.
fn after_typing(screen: app.Screen, keys: Str) -> (Text, Bool) {
  var player = at_menu()
  player.state.screen = screen
  player.press(keys)
  player.wait(1)
  (player.screen(), player.session.has_quit())
}

test "every letter does the same in capitals, at the menu, in a dig and at the report" {
  player = at_site(["###", "#m#", "###", "1##"], 1)
  visit = player.visit()
  screen: app.Screen =
    each(at_menu().state.screen, :digging(visit), :report(visit.site, visit.game))
  differing = "abcdefghijklmnopqrstuvwxyz".char_list().filter(letter => {
    after_typing(screen, "{letter}") != after_typing(screen, "{letter}".upper_ascii())
  })

  expect differing == []
}
