import random
import ./grid { Direction, row_of }
import ./player { at_dig, at_site }
import ./sketch { ground_holding, riddled_ground }

// Returns what's to the right of the board, with single spaces between its words.
fn panel_lines(game: Dig) -> List<Text> {
  var player = at_dig(game)
  screen = player.screen()
  screen.lines()[1..22].map(line => {
    var text = ""
    for i, char in line.char_list() {
      if i > board.width { text.push_char(char) }
    }

    text.words().list().join(" ")
  })
}

fn layer_of(game: Dig, find: Find) -> Int {
  if game.ground.cells.find(:find(find)) is some(spot) { return row_of(spot) + 1 }
  (game.records.first_where(record => record.find == find) else panic("a find is lost")).layer
}

// This doesn't use the forecast or the penalty's own code. An older find comes later in the list,
// so a pair is muddled if the later one has the smaller layer.
fn expected_lines(game: Dig, newest_first: [Find]) -> List<Text> {
  layers = newest_first.map(find => layer_of(game, find))
  var lines: List<Text> = ["Newest, for the top layer"], pairs = 0
  for i, find in newest_first {
    older_above = layers[i..].count(layer => layer < layers[i])
    newer_below = layers[..i].count(layer => layer > layers[i])
    pairs += older_above
    marker = if find.shape is :coin { "({i + 1})" } else { "\\{i + 1}/" }
    recorded = if game.ground.cells.has(:find(find)) { "" } else { "=" }
    warning = if older_above + newer_below > 0 { "!" } else { "" }
    lines.push("{marker} {find.title} {find.date()} {recorded}{layers[i]}{warning}")
  }

  alone =
    layers.count(layer => layers.find(layer) == layers.find_last_where(other => other == layer))
  lines.append([
    "Oldest, for the bottom",
    "",
    "Penalty as things lie: {pairs}",
    "Finds sharing a layer: {layers.size - alone}",
    "Recorded for good: {game.records.size} of {newest_first.size}",
    "Moves: {game.moves.size}",
    "! out of order = recorded",
  ])
  lines.grow_to(21, "")
  lines
}

test "the list has every find, its layer and the exact penalty, all through a dig" (seed: u32) {
  var game = Dig.new(riddled_ground(seed), 1), rng = random.new(seed)
  newest_first = Find.all.filter(find => game.ground.cells.has(:find(find)))
  while not game.is_over() {
    for _ in 0..rng.between(1, 60) {
      game.steer(Direction.all[rng.below(4)])
      game.tick()
    }

    expect panel_lines(game) == expected_lines(game, newest_first)
  }
}

test "muddled finds, a penalty and shared layers are red, and the rest are green" {
  (sketch, green, red) = each(
    (["1", "2", "3"], "1 2 3 Penalty as things lie: 0 Finds sharing a layer: 0", ""),
    (["1", "3", "2"], "1 Finds sharing a layer: 0", "3! 2! Penalty as things lie: 1"),
    (["1", "23"], "1 2 2 Penalty as things lie: 0", "Finds sharing a layer: 2"),
  )
  var player = at_site(sketch, 1)
  runs = player.frame().runs().flat_map(row => row)
  for (color, expected) in [(tui.Color.green, green), (tui.Color.red, red)] {
    texts = runs.filter(run => run.style.color == color).map(run => copy run.text.trim())
    expect texts.join(" ") == expected
  }
}

// Finds 1 to 5 lie in these layers, from left to right.
fn dig_with(layers: [Int; 5]) -> Dig {
  Dig.new(ground_holding(List.filled_by(5, i => Record { find: Find.all[i], layer: layers[i] })), 1)
}

test "the list counts each find that shares a layer, under the penalty" {
  (layers, pairs, sharing) = each(([5, 5, 5, 9, 12], 0, 3), ([9, 5, 5, 9, 12], 2, 4))
  expect panel_lines(dig_with(layers))[8..10]
    == ["Penalty as things lie: {pairs}", "Finds sharing a layer: {sharing}"]
}

test "a find that's recorded still shares its layer with one that's buried" {
  var game = dig_with([9, 5, 5, 9, 12])
  while game.records.is_empty() { game.tick() }
  expect game.records == [Record { find: Find.all[1], layer: 5 }]
  expect panel_lines(game).has("Finds sharing a layer: 4")
}

test "the list shows each find's date and layer, and the penalty so far" {
  var player = at_site(["4##", "#1#", "##3"], 1)
  player.press("p")
  player.wait(1)
  text = player.screen()
  expect text.contains("(1) trolley token  2009   2!")
  expect text.contains(`\3/ beaker      2300 BC  =1!`)
  expect text.contains("Penalty as things lie: 2")
  expect text.contains("Uncovered in layer 1: beaker, 2300 BC.")
}
