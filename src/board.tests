// These tests read the board back from the whole screen, as a player sees it.
import colors { ColorSupport }
import random
import ./grid { Direction, spot_at }
import ./player { at_dig, at_site }
import ./sketch { riddled_ground }

// The three characters on the screen for a cell. Rows -1 and -2 are the sky.
fn shown_at(lines: [Str], column: Int, row: Int) -> Text {
  chars = lines[3 + row].char_list()
  var text = ""
  for i in 0..3 { text.push_char(chars.get(3 + 3 * column + i) else ' ') }
  text
}

// What a cell should look like, worked out with none of the board's own code.
fn look_of(game: Dig, spot: Spot, newest_first: [Find]) -> Text {
  if game.ground.mole == spot {
    if game.activity is :dazed(_) { return "x_x" }
    return if game.is_facing_left { "<:=" } else { "=:>" }
  }

  match game.ground.cells[spot] {
    :tunnel | :trench => "   "
    :soil(soil) if soil.trembled > 0 => if soil.trembled % 4 < 2 { "≈~≈" } else { "~≈~" }
    :soil(soil) => if soil.is_loose { ".:." } else { "░░░" }
    :falling_soil => ":::"
    :stone => "▟█▙"
    :find(find) => {
      number = 1 + (newest_first.find(find) else panic("it isn't one of the site's finds"))
      if find.shape is :coin { "({number})" } else { "\\{number}/" }
    }
  }
}

fn expect_true_picture(game: Dig, newest_first: [Find]) {
  var player = at_dig(game)
  screen = player.screen()
  lines = screen.lines()
  for row in 0..rows {
    expect lines[3 + row].starts_with("{row + 1}".pad_start(2))
    for column in 0..columns {
      spot = spot_at(column, row)
      shown = shown_at(lines, column, row)
      is_digger = shown == "_n_" or shown.contains("Ω")
      if is_digger and game.ground.cells[spot] is :trench { continue }
      expect shown == look_of(game, spot, newest_first)
    }
  }
}

test "the board shows every cell as it is, and a find keeps its number to the end" (seed: u32) {
  var game = Dig.new(riddled_ground(seed), 1), rng = random.new(seed)
  newest_first = Find.all.filter(find => game.ground.cells.has(:find(find)))
  while not game.is_over() {
    expect_true_picture(game, newest_first)
    for _ in 0..rng.between(1, 40) {
      game.steer(Direction.all[rng.below(4)])
      game.tick()
    }
  }
}

test "finds have the same numbers on the board as in the list, even after one is recorded" {
  var player = at_site(["2###", "#4#1", "#3##"], 1)
  player.press("p")
  player.wait(1)
  screen = player.screen()
  expect screen.contains(` 2 ░░░\4/░░░(1)`) and screen.contains(" 3 ░░░(3)░░░")
  expect screen.contains(`\4/ beaker`) and screen.contains("(1) trolley token")
  expect screen.contains("(3) Viking penny")
}

test "firm and loose soil both shake in red for the whole warning" {
  var player = at_site([each("#####", ".....", "#.#.#"), "     ", "1####"], 1000)
  player.press("p")
  var looks = Set<Text>()
  for _ in 0..30 {
    player.wait(1)
    red = player.frame().runs()[3].filter(run => run.style.background == :rgb(186, 48, 36))
    looks.add(red.map(run => copy run.text).join(""))
  }

  expect looks == Set.of(["≈~≈".repeat(5), "~≈~".repeat(5)])
}

test "a digger kneels on the cell that goes next, and faces the way that the trench is going" {
  (ticks, column, row, body) =
    each((2, 2, 0, " Ω/"), (3, 3, 0, ` Ω\`), (18, 13, 1, `\Ω `), (21, 10, 1, "/Ω "))
  var player = at_site(["#", "#", "1"], 1)
  player.press("p")
  player.wait(ticks)
  screen = player.screen()
  expect shown_at(screen.lines(), column, row - 2) == "_n_"
  expect shown_at(screen.lines(), column, row - 1) == body
}

// The first 16 colors are eight plain ones, and then their bright forms.
const plain_colors: [Color; 8] = [:black, :red, :green, :yellow, :blue, :magenta, :cyan, :white]

// Many terminals brighten bold text, and some can't brighten a background.
fn could_vanish(style: Style) -> Bool {
  var texts: List<Color> = [style.color], backgrounds: List<Color> = [style.background]
  for i, plain in plain_colors {
    bright: Color = :numbered(u8(i + 8))
    if style.bold and style.color == plain { texts.push(bright) }
    if style.background == bright { backgrounds.push(plain) }
  }

  style.color is not :usual and texts.any(color => backgrounds.has(color))
}

// The board with every kind of cell, and with soil in every layer, as a terminal shows it.
fn board_runs(palette: ColorSupport, beats: Int) -> List<tui.Run> {
  var player = at_site(["1#####", "2     ", "O.m###"], 1000)
  player.press("p")
  player.wait(beats)
  player.frame_in(palette).runs().flat_map(row => row)
}

test "nothing is drawn in the color of its own background, however few colors there are" {
  runs = board_runs(each(:true_color, :ansi256, :ansi16), each(1, 31))
  expect Set.of(runs.filter(run => could_vanish(run.style)).map(run => copy run.text)).is_empty()
}

test "nothing else has the background of trembling soil, however few colors there are" {
  runs = board_runs(each(:true_color, :ansi256, :ansi16), 1)
  warning = runs.first_where(run => run.text.contains("≈")) else panic("nothing is trembling")
  expect runs.count(run => run.style.background == warning.style.background) == 1
}

test "with 16 colors, soil and stones can be seen, and only trembling soil is on red" {
  var player = at_site(["#####.O", "     #1"], 1000)
  player.press("p")
  player.wait(1)
  runs = player.frame_in(:ansi16).runs()[3]
  expect runs.filter(run => run.style.background is :red).map(run => copy run.text)
    == ["≈~≈".repeat(5)]
  for run in runs.filter(run => run.text.contains("░") or run.text.contains("█")) {
    expect run.style.color != run.style.background
  }
}
