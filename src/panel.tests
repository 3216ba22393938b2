import random
import ./grid { Direction, row_of }
import ./player { at_dig, at_site }
import ./sketch { riddled_ground }

// Returns what's to the right of the board, with single spaces between its words.
fn panel_lines(game: Dig) -> List<Text> {
  var player = at_dig(game)
  screen = player.screen()
  screen.lines()[1..22].map(line => {
    var text = ""
    for i, char in line.char_list() {
      if i > board.width { text.push_char(char) }
    }

    text.words().list().join(" ")
  })
}

fn layer_of(game: Dig, find: Find) -> Int {
  if game.site.cells.find(:find(find)) is some(spot) { return row_of(spot) + 1 }
  (game.records.first_where(record => record.find == find) else panic("a find is lost")).layer
}

// This doesn't use the forecast or the penalty's own code. An older find comes later in the list,
// so a pair is muddled if the later one has the smaller layer.
fn expected_lines(game: Dig, newest_first: [Find]) -> List<Text> {
  layers = newest_first.map(find => layer_of(game, find))
  var lines: List<Text> = ["Newest, for the top layer"], pairs = 0
  for i, find in newest_first {
    older_above = layers[i..].count(layer => layer < layers[i])
    newer_below = layers[..i].count(layer => layer > layers[i])
    pairs += older_above
    marker = if find.shape is :coin { "({i + 1})" } else { "\\{i + 1}/" }
    recorded = if game.site.cells.has(:find(find)) { "" } else { "=" }
    warning = if older_above + newer_below > 0 { "!" } else { "" }
    lines.push("{marker} {find.title} {find.date()} {recorded}{layers[i]}{warning}")
  }

  lines.append([
    "Oldest, for the bottom",
    "",
    "Penalty as things lie: {pairs}",
    "Recorded for good: {game.records.size} of {newest_first.size}",
    "! out of order = recorded",
  ])
  lines.grow_to(21, "")
  lines
}

test "the list has every find, its layer and the exact penalty, all through a dig" (seed: u32) {
  var game = Dig.new(riddled_ground(seed), 1), rng = random.new(seed)
  newest_first = Find.all.filter(find => game.site.cells.has(:find(find)))
  while not game.is_over() {
    for _ in 0..rng.between(1, 60) {
      game.steer(Direction.all[rng.below(4)])
      game.tick()
    }

    expect panel_lines(game) == expected_lines(game, newest_first)
  }
}

test "muddled finds and a penalty are red, and the rest are green" {
  (sketch, green, red) = each(
    (["1", "2", "3"], "1 2 3 Penalty as things lie: 0", ""),
    (["1", "3", "2"], "1", "3! 2! Penalty as things lie: 1"),
  )
  var player = at_site(sketch, 1)
  runs = player.frame().runs().flat_map(row => row)
  for (color, expected) in [(tui.Color.green, green), (tui.Color.red, red)] {
    texts = runs.filter(run => run.style.color == color).map(run => copy run.text.trim())
    expect texts.join(" ") == expected
  }
}
