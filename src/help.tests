// The line of keys at the foot of the screen.
import ./player { at_menu, at_site }

test "the help begins with p play in a new dig, p pause after a move, and p play after p" {
  var player = at_menu()
  for (key, help) in [("\r", "p play"), ("s", "p pause"), ("p", "p play")] {
    player.press(key)
    expect player.help().starts_with(help)
  }
}

test "whatever keys came before, the help says whether the clock is stopped, and p changes that" {
  var player = at_site(["m", "#", "#1"], 1000)
  player.press(each("", "s"))
  if player.visit().is_in_play() { player.press(each("", "q")) }
  for _ in 0..2 { player.press(each("", "s", "p", "f")) }
  for _ in 0..2 {
    (help, ticks) = (player.help(), player.game().ticks)
    player.wait(1)
    if player.state.question() is none {
      expect help.starts_with(if player.game().ticks == ticks { "p play" } else { "p pause" })
    } else {
      expect help == "y yes  any other key no" and player.game().ticks == ticks
    }

    player.press("p")
    expect player.help() != help
  }
}

test "at a question, the help only says how to answer, even in a small window" {
  var player = at_site(["m", "#", "#1"], 1000)
  player.press("s")
  player.session.resize(each((80, 24), (40, 10)))
  player.press(each("q", "r", "n"))
  screen = player.screen()
  expect screen.lines().has("y yes  any other key no") and not screen.contains("n new site")
}
