import random
import ./diary
import ./grid { cell_count, columns, rows }
import ./muddle { new_dig }
import ./player { Player, at_dig, at_menu, at_site, pasted }
import ./reading { menu_digits }
import ./sketch { ground_of, looks_like, riddled_ground }

test "the arrows, WASD and HJKL all steer the mole" {
  var player = at_site(["m", "#", "1"], 100)
  for key in each("\x1b[B \x1b[C \x1b[C \x1b[A \x1b[D", "s d d w a", "j l l k h").words() {
    player.press(key)
    player.wait(3)
  }

  expect looks_like(player.game().site, [" m #", "   #"])
  expect player.screen().contains(" 1    <:=   ░░░")
}

test "the list shows each find's date and layer, and the penalty so far" {
  var player = at_site(["4##", "#1#", "##3"], 1)
  player.press("p")
  player.wait(1)
  text = player.screen()
  expect text.contains("(1) trolley token  2009   2!")
  expect text.contains(`\3/ beaker      2300 BC  =1!`)
  expect text.contains("Penalty as things lie: 2")
  expect text.contains("Uncovered in layer 1: beaker, 2300 BC.")
}

test "the report follows the last find, with the history and the penalty" {
  var player = at_site(["4##", "#1#"], 1)
  player.press("f")
  player.wait(35)
  text = player.screen()
  expect text.contains(`layer  1 \2/ Most recently, the Beaker folk raised a stone circle.`)
  expect text.contains("layer  2 (1) It all began when a superstore opened on the ring road.")
  expect text.contains("2009 That's where the Beaker folk got the idea of loyalty cards.")
  expect text.contains("Penalty: 1 pair with the older find above the newer")
}

test "the menu chooses a level, and the dig waits for the first move" {
  var player = at_menu()
  expect player.screen().contains("MOLE AHEAD OF THE TROWELS")
  player.press("\x1b[B\r")
  player.wait(5)
  expect player.screen().contains("The Market Square, site 1")
  expect player.game().site.cells == new_dig(:market, 1).site.cells and player.game().ticks == 0

  player.press("s")
  player.wait(5)
  expect player.game().ticks == 5
}

test "p stops the clock and f speeds it up, until the mole moves" {
  var player = at_site(["#", "m", "1"], 1000)
  (key, ticks) = each(("p", 0), ("f", 48))
  player.press("d{key}")
  player.wait(2)
  expect player.game().ticks == ticks

  player.press("d")
  player.wait(2)
  expect player.game().ticks == ticks + 2
}

test "the mole is warned of the trowels, and once it's caught the dig hurries on" {
  var player = at_site(["##m", "###", "###", "1##"], 5)
  player.press("p")
  expect player.screen().contains("The trowels are in your layer.")
  player.wait(16)
  expect player.screen().contains("Caught!") and player.game().ticks == 15 + 24
}

test "a roof is seen to tremble for a second and a half before it comes down on the mole" {
  var player = at_site(["#####", "  m  ", "1####"], 1000)
  player.press("p")
  for _ in 0..30 {
    player.wait(1)
    expect player.screen().contains(" 1 ≈~≈≈~≈≈~≈≈~≈≈~≈░")
      or player.screen().contains(" 1 ~≈~~≈~~≈~~≈~~≈~░")
  }

  player.wait(4)
  expect player.screen().contains(" 2 .:..:.x_x.:..:.░") and player.screen().contains("Oof!")
}

test "a roof is seen to tremble even in fast-forward, whenever its warning begins" {
  // The top layer's warning begins when the one under it has fallen, partway through a beat.
  var player = at_site(["#####", "#####", "     ", "1####"], 1000)
  player.press("p")
  player.wait(each(0..24))
  player.press("f")
  var last_standing = ""
  while player.game().site.cells[0] is :soil(_) {
    last_standing = player.screen()
    player.wait(1)
  }

  expect last_standing.contains(" 1 ≈~≈") or last_standing.contains(" 1 ~≈~")
}

test "in fast-forward, each roof of a cave-in trembles for a second and a half, then it races on" {
  var player = at_site(["#", "##O##", "#####", "#####", "m####", "#", "1"], 12)
  for _ in 0..3 {
    player.press("d")
    player.wait(5)
  }

  player.press("dsf")  // The mole ducks, or the soil that lands on it would prop up the next roof.
  for layer in [4, 3] {
    for beat in 0..30 {
      ticks = player.game().ticks
      player.wait(1)
      expect player.screen().contains(" {layer} ≈~≈") or player.screen().contains(" {layer} ~≈~")
      expect beat == 0 or player.game().ticks == ticks + 1
    }
  }

  player.wait(1)
  calm = player.game().ticks
  player.wait(2)
  expect not player.screen().contains("≈") and player.game().ticks == calm + 48
}

test "a fast-forward that's ended during a tremor doesn't resume after it" {
  var player = at_site(["#####", "     ", "1###m"], 1000)
  player.press("f")
  player.wait(10)
  player.press(each("f", "s", "pp"))
  player.wait(50)
  expect player.game().ticks == 60
}

test "once the mole is caught, a tremor doesn't slow the dig" {
  var player = at_site(["m", "#", "#####", "     ", "1####"], 2)
  player.press("p")
  player.wait(3)
  expect player.screen().contains("Caught!") and player.screen().contains("≈")
  expect player.game().ticks == 2 + 24
}

// Presses a key now and then, most often f, and watches each cell of soil that comes down.
test "soil is on screen trembling for 30 beats before it falls, at any speed" (seed: u32) {
  var player = at_dig(Dig.new(riddled_ground(seed), 3)), rng = random.new(seed)
  var beats_shown = List.filled(cell_count, 0)
  player.press("f")
  for _ in 0..120 {
    if rng.chance(0.1) {
      player.press(["f", "f", "f", "p", "w", "a", "s", "d"][rng.below(8)])
    }

    was = player.game()
    player.wait(1)
    now = player.game()
    if now.site.mole is none or now.is_over() { break }
    for spot, cell in now.site.cells {
      is_gone = was.site.cells[spot] is :soil(_) and cell is not :soil(_) | :trench
      if is_gone and cell is not :find(_) and now.site.mole != spot {
        expect beats_shown[spot] >= 30
      }

      is_trembling = cell is :soil(soil) and soil.trembled > 0
      beats_shown[spot] = if is_trembling { beats_shown[spot] + 1 } else { 0 }
    }
  }
}

test "a stall doesn't use up a roof's warning" {
  var player = at_site(["#####", "  m  ", "1####"], 1000)
  player.press("p")
  player.session.advance(10s)
  expect player.screen().contains("≈~≈") and player.game().ticks == 1
}

test "the news follows the dig, from the first prompt to the last find" {
  var player = at_site(["4##", "1#2", "###", "#m#"], 1)
  expect player.news()
    == "You're the mole, =:>. Get 1 highest and 3 lowest. Press an arrow to begin."

  player.press("s")
  expect player.news() == "Dig under a find to sink it. Walk into one to shove it."

  player.wait(30)
  expect player.news() == "Uncovered in layer 2: fondue pot, 1974."

  player.press("p")
  expect player.news() == "Paused."

  player.press("p")
  player.wait(2)
  expect player.news() == "That's the last find. The professor is writing it all up."
}

test "the report waits a second and a half after the last find" {
  var player = at_site(["1"], 1)
  player.press("p")
  player.wait(30)
  expect player.game().is_over()
  player.wait(1)
  expect player.state.screen is :report(_, _)
}

test "once the mole is caught, moving does nothing, but p still pauses" {
  var player = at_site(["m", "#", "#", "#", "#", "1"], 1)
  player.press("p")
  player.wait(1)
  player.press("ps")
  player.wait(3)
  expect player.game().site.mole is none and player.game().ticks == 1
}

test "r waits for the first move again, from a dig or from its report" {
  var player = at_menu()
  player.press("\x1b[B\rf")
  (beats, keys) = each((1, "ry"), (200, "r"))
  player.wait(beats)
  player.press(keys)
  player.wait(5)
  expect player.game().ticks == 0 and player.game().site.cells == new_dig(:market, 1).site.cells
}

test "f a second time goes back to normal speed" {
  var player = at_site(["#", "m", "1"], 1000)
  player.press("ff")
  player.wait(2)
  expect player.game().ticks == 2
}

test "q quits from the menu, the diary, a dig and the report" {
  var player = at_menu()
  (keys, beats, sign) = each(
    ("", 0, "MOLE AHEAD OF THE TROWELS"),
    ("d", 0, "THE MOLE'S DIARY"),
    ("\r", 0, "Press an arrow to begin."),
    ("\rf", 200, "The Vicarage Garden, site 1: a history of the town"),
  )
  player.press(keys)
  player.wait(beats)
  expect player.screen().contains(sign) and not player.session.has_quit()
  player.press("q")
  expect player.session.has_quit()
}

test "r and n do nothing at the menu" {
  var player = at_menu()
  player.press("rn")
  expect player.state == at_menu().state
}

test "the site after the last number is site 0" {
  var player = at_menu(u32.max_value())
  player.press("\rn\r")
  expect player.screen().contains("The Vicarage Garden, site 0\n")
}

test "r lays the same site out again, and n goes on to a new one" {
  var player = at_menu()
  player.press("\rs")
  player.wait(20)
  player.press("ry")
  expect player.game().site.cells == new_dig(:garden, 1).site.cells

  player.press("n\r")
  expect player.game().site.cells == new_dig(:garden, 2).site.cells
}

test "the clock stops while the window is too small to show the dig" {
  var player = at_site(["#", "m", "1"], 100)
  player.press("d")
  player.session.resize(each((79, 24), (80, 23)))
  _ = player.screen()  // The real event loop redraws as soon as the size changes.
  player.wait(5)
  expect player.screen().contains("at least 80 by 24") and player.game().ticks == 0
}

test "every screen can be drawn at any size" (width: u8, height: u8) {
  var player = at_menu()
  player.session.resize((Int(width), Int(height)))
  _ = player.screen()
  player.press("\r")
  player.enter(player.visit().place, diary.Outcome.of(player.game()))
  _ = player.screen()
  player.state.screen = :report(player.visit().place, player.game())
  _ = player.screen()
  player.press("nd")
}

test "with Caps Lock on, S still digs and P still pauses" {
  var player = at_site(["m", "#", "#1"], 100)
  player.press("S")
  expect looks_like(player.game().site, [" ", "m"])

  player.press("P")
  player.wait(5)
  expect player.game().ticks == 0
}

// Returns the screen a moment later, and whether the program has quit.
fn after_typing(screen: app.Screen, keys: Str) -> (Text, Bool) {
  var player = at_menu()
  player.state.screen = screen
  player.press(keys)
  player.wait(1)
  (player.screen(), player.session.has_quit())
}

test "every letter does the same in capitals, at the menu, in a dig and at the report" {
  player = at_site(["###", "#m#", "###", "1##"], 1)
  visit = player.visit()
  screen: app.Screen =
    each(at_menu().state.screen, :digging(visit), :report(visit.place, visit.game))
  differing = "abcdefghijklmnopqrstuvwxyz".char_list().filter(letter => {
    after_typing(screen, "{letter}") != after_typing(screen, "{letter}".upper_ascii())
  })

  expect differing == []
}

test "reaching for w and hitting q doesn't end the game" {
  var player = at_menu()
  player.press("\rs")
  player.wait(5)
  player.press("q")
  expect not player.session.has_quit()
}

// All of ASCII but Ctrl-C, then the arrows, Home, End, Delete, Page Up, Shift-Tab, F1 and Alt-Q.
fn every_key() -> List<Text> {
  ascii = List.filled_by(128, code => "{Char(u8(code))}").filter(key => key != "\x03")
  ascii + "[A [B [C [D [H [F [3~ [5~ [Z OP q".words().map(rest => "\x1b{rest}")
}

// Only a dig that's given up loses the hole that the mole began in.
fn is_same_dig(player: Player) -> Bool {
  not player.session.has_quit()
    and player.state.screen is :digging(visit)
    and visit.game.site.cells[0] is :tunnel
}

test "no single key but Ctrl-C ends a dig once its clock has run, even in a small window" {
  var player = at_site(["m", "#", "#1"], 1000)
  player.press(each("s", "p", "f", "sp", "pp"))
  player.wait(each(0, 1))
  player.session.resize(each((80, 24), (60, 20)))
  ending = every_key().filter(key => {
    var after = copy player
    after.press(key)
    not is_same_dig(after)
  })

  expect ending == []
}

test "no key or paste changes a record" {
  var player = at_site(["4##", "###", "#m#", "###", "1##"], 5)
  player.press("d")
  player.wait(5)
  player.press(each("", "a", "aq"))
  records = player.game().records
  expect records.size == 1
  for key in every_key() + [pasted("u")] {
    var after = copy player
    after.press(key)
    expect after.game().records == records
  }
}

test "q stops the clock and asks, Down withdraws the question, and Q then Y quits" {
  var player = at_menu()
  player.press("\rsq")
  asked = player.screen()
  expect player.news() == "Give up this dig and quit? Press y."
  player.wait(200)
  expect player.screen() == asked

  mole = player.game().site.mole
  player.press("\x1b[B")
  player.wait(5)
  expect player.news() == "Paused." and player.game().site.mole == mole

  player.press("QY")
  expect player.session.has_quit()
}

test "r twice keeps the dig, r then y starts it again, and n then acts at once" {
  var player = at_menu()
  player.press("\r")
  beginning = player.screen()
  player.press("s")
  moved = player.game()
  player.press("r")
  expect player.news() == "Give up this dig and retry this site? Press y."

  player.press("r")
  player.wait(5)
  expect player.news() == "Paused." and player.game().site.cells == moved.site.cells

  player.press("ry")
  expect player.screen() == beginning

  player.press("n")
  expect player.state.screen is :menu(_)
}

test "n asks too, and y then goes on to the next site" {
  var player = at_menu()
  player.press("\rsn")
  expect player.news() == "Give up this dig and go on to a new site? Press y."
  player.press("y\r")
  expect player.screen().contains("site 2\n") and player.screen().contains("to begin.")
}

test "any key but y only withdraws the question, and leaves the dig paused" {
  var player = at_site(["m", "#", "#1"], 1000)
  player.press(each("s", "sf"))
  var paused = copy player
  paused.press("p")
  player.press(each("q", "r", "n"))
  acting = (every_key() + ["\x1by"]).filter(key => {
    var after = copy player
    after.press(key)
    after.wait(1)
    not is_same_dig(after) or after.game().ticks > 0 or after.screen() != paused.screen()
  })

  expect acting == ["Y", "y"]
}

test "the question shows, and can be answered, in a window that's too small for the dig" {
  var player = at_site(["m", "#", "#1"], 1000)
  player.press("s")
  player.session.resize((40, 10))
  player.press("q")
  expect player.screen().starts_with("Give up this dig and quit? Press y.")
  player.press("y")
  expect player.session.has_quit()
}

test "q, r and n act at once when the mole is caught, or the last find is recorded" {
  var player = at_site(each(["m", "#1"], ["1", "#m"]), 1)
  player.press("p")
  player.wait(1)
  key = each("q", "r", "n")
  player.press(key)
  expect match key {
    "q" => player.session.has_quit()
    "r" => player.game().ticks == 0
    else => player.state.screen is :menu(_)
  }
}

// The trowels have just reached the mole's layer, and a find is still buried in the last one.
fn in_danger(layer: Int) -> Player {
  var sketch = List<Str>()
  for row in 0..rows {
    sketch.push(if row == layer - 1 { "###m" } else { "#" })
  }

  sketch[rows - 1] = if layer == rows { "1##m" } else { "1" }
  var game = Dig.new(ground_of(sketch), 1)
  while game.site.scraped < (layer - 1) * columns { game.tick() }
  var player = at_dig(game)
  player.press("p")
  player
}

test "the news says to dig down in layer 17, and that there's only bedrock below layer 18" {
  (layer, expected) = each(
    (17, "The trowels are in your layer. Dig down!"),
    (18, "The trowels are in your layer, and there's only bedrock below."),
  )
  var player = in_danger(layer)
  expect player.news() == expected
}

test "the mole is warned in every layer, and told to dig down just where that gets it away" {
  var player = in_danger(each(1..=rows))
  advice = player.news()
  player.press("s")
  expect advice.starts_with("The trowels are in your layer")
  expect advice.contains("Dig down!") == not player.game().is_mole_in_danger()
}

test "the help begins with p play in a new dig, p pause after a move, and p play after p" {
  var player = at_menu()
  for (key, help) in [("\r", "p play"), ("s", "p pause"), ("p", "p play")] {
    player.press(key)
    expect player.help().starts_with(help)
  }
}

test "whatever keys came before, the help says whether the clock is stopped, and p changes that" {
  var player = at_site(["m", "#", "#1"], 1000)
  player.press(each("", "s"))
  if player.visit().is_in_play() { player.press(each("", "q")) }
  for _ in 0..2 { player.press(each("", "s", "p", "f")) }
  for _ in 0..2 {
    (help, ticks) = (player.help(), player.game().ticks)
    player.wait(1)
    if player.state.question() is none {
      expect help.starts_with(if player.game().ticks == ticks { "p play" } else { "p pause" })
    } else {
      expect help == "y yes  any other key no" and player.game().ticks == ticks
    }

    player.press("p")
    expect player.help() != help
  }
}

test "at a question, the help only says how to answer, even in a small window" {
  var player = at_site(["m", "#", "#1"], 1000)
  player.press("s")
  player.session.resize(each((80, 24), (40, 10)))
  player.press(each("q", "r", "n"))
  screen = player.screen()
  expect screen.lines().has("y yes  any other key no") and not screen.contains("n new site")
}

// Types the keys on a menu that offers site 42, and returns the digits that it then shows.
fn number_after(keys: Str) -> Text {
  var player = at_menu(42)
  player.press(keys.replace("<", "\x7f"))
  menu_digits(player.screen())
}

// A < stands for Backspace.
test number_after {
  ""            => "42"
  "7"           => "7"
  "789"         => "789"
  "<"           => "4"
  "<7"          => "47"
  "7<"          => ""
  "7<\r"        => ""
  "<<<5"        => "5"
  "0"           => "0"
  "007"         => "7"
  "4294967295"  => "4294967295"
  "4294967296"  => "429496729"
  "42949672950" => "4294967295"
  "7\rn"        => "8"
  "7\rn3"       => "3"
}

test "a number that's typed gives the same dig as --seed does" {
  var player = at_menu(), seeded = at_menu(u32.max_value())
  player.press("7\x7f\r42949672965\r")
  seeded.press("\r")
  expect player.screen() == seeded.screen() and player.screen().contains("site 4294967295")
}
