import ./grid { columns, rows }
import ./player { Player, at_dig, at_site }
import ./sketch { ground_of }

test "the news follows the dig, from the first prompt to the last find" {
  var player = at_site(["4##", "1#2", "###", "#m#"], 1)
  expect player.news()
    == "You're the mole, =:>. Get 1 highest and 3 lowest. Press an arrow to begin."

  player.press("s")
  expect player.news() == "Dig under a find to sink it. Walk into one to shove it."

  player.wait(30)
  expect player.news() == "Uncovered in layer 2: fondue pot, 1974."

  player.press("p")
  expect player.news() == "Paused."

  player.press("p")
  player.wait(2)
  expect player.news() == "That's the last find. The professor is writing it all up."
}

test "the mole is warned of the trowels, and once it's caught the dig hurries on" {
  var player = at_site(["##m", "###", "###", "1##"], 5)
  player.press("p")
  expect player.screen().contains("The trowels are in your layer.")
  player.wait(16)
  expect player.screen().contains("Caught!") and player.game().ticks == 15 + 24
}

// The trowels have just reached the mole's layer, and a find is still buried in the last one.
fn in_danger(layer: Int) -> Player {
  var sketch = List<Str>()
  for row in 0..rows {
    sketch.push(if row == layer - 1 { "###m" } else { "#" })
  }

  sketch[rows - 1] = if layer == rows { "1##m" } else { "1" }
  var game = Dig.new(ground_of(sketch), 1)
  while game.ground.scraped < (layer - 1) * columns { game.tick() }
  var player = at_dig(game)
  player.press("p")
  player
}

test "the news says to dig down in layer 17, and that there's only bedrock below layer 18" {
  (layer, expected) = each(
    (17, "The trowels are in your layer. Dig down!"),
    (18, "The trowels are in your layer, and there's only bedrock below."),
  )
  var player = in_danger(layer)
  expect player.news() == expected
}

test "the mole is warned in every layer, and told to dig down just where that gets it away" {
  var player = in_danger(each(1..=rows))
  advice = player.news()
  player.press("s")
  expect advice.starts_with("The trowels are in your layer")
  expect advice.contains("Dig down!") == not player.game().is_mole_in_danger()
}
