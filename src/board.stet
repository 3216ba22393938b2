// Draws the site in cross-section. Whatever is in the ground has its own characters as well as its
// own colors, so that the game can be played without color. Tunnel and trench are both blank.
import extra/tui { Color, Frame, Style }
import ./dig { Dig }
import ./finds { Find }
import ./grid { Row, Spot, cell_count, column_of, columns, row_of, rows }
import ./ground { Cell, Soil, loose_soil, max_span, trowel_spot }

const cell_width = 3
const margin_width = 3  // for the layers' numbers
const sky_height = 2

pub const width = margin_width + columns * cell_width
pub const height = sky_height + rows + 1

// A terminal with 16 colors goes by hue, so it turns two shades of one brown into the same red or
// yellow. These two are dull enough to become black.
const dark: Color = :rgb(24, 17, 12)
const shadow: Color = :rgb(60, 48, 40)

const sky: Color = :rgb(150, 196, 226)
const dust: Color = :rgb(206, 164, 112)

const trembling_style = Style {
  color: :rgb(255, 226, 150),
  background: :rgb(186, 48, 36),
  bold: true,
}

const hat_style = Style { color: :rgb(110, 60, 10), background: sky, bold: true }
const digger_style = Style { color: :rgb(20, 30, 70), background: sky, bold: true }
const mole_style = Style { color: :rgb(255, 225, 235), background: :rgb(112, 72, 168), bold: true }

// A find's number isn't bold, since many terminals show bold black as gray.
const coin_style = Style { color: dark, background: :rgb(250, 205, 70) }
const pot_style = Style { color: dark, background: :rgb(240, 140, 90) }

const stone_style = Style { color: :rgb(170, 170, 176), background: :rgb(96, 96, 104) }
const bedrock_style = Style { color: :rgb(96, 96, 104), background: :rgb(52, 52, 60) }

// A cell's three characters.
pub data Tile { text: Text, style: Style }

pub fn legend() -> List<(Tile, Text)> {
  examples: List<Find> = [:sixpence, :beaker]
  [
    (
      Tile { text: "=:>", style: mole_style },
      "You. Dig with the arrows. Finds sink when you dig under them.",
    ),
    (marker(:sixpence, examples), "A coin. You can shove it sideways, even through firm soil."),
    (marker(:beaker, examples), "A pot. You can only shove it into a tunnel or loose soil."),
    (tile_of(:stone, 0, []), "A stone. It won't budge, so shove things off it."),
    (
      soil_tile(Soil { trembled: 1 }, 0),
      "A roof that's over {max_span} wide, and about to cave in.",
    ),
    (tile_of(loose_soil, 0, []), "Loose soil, where it fell."),
  ]
}

pub fn draw(edit frame: Frame, game: Dig) {
  for row in 0..sky_height {
    frame.put(margin_width, row, " ".repeat(columns * cell_width), Style { background: sky })
  }

  for row in 0..rows {
    frame.put(0, sky_height + row, "{row + 1}".pad_start(2), Style { dim: true })
  }

  finds = game.finds()
  for spot in 0..cell_count {
    put_tile(edit frame, spot, tile_of(game.ground.cells[spot], spot, finds))
  }

  if game.ground.mole is some(spot) {
    put_tile(edit frame, spot, Tile { text: mole_face(game), style: mole_style })
  }

  if Spot.of(game.ground.scraped) is some(scraped) {
    draw_digger(edit frame, trowel_spot(scraped), game.ticks)
  }

  frame.put(margin_width, sky_height + rows, "▓".repeat(columns * cell_width), bedrock_style)
}

fn mole_face(game: Dig) -> Str {
  if game.activity is :dazed(_) { "x_x" } else if game.is_facing_left { "<:=" } else { "=:>" }
}

// The digger kneels on the cell that's about to go.
fn draw_digger(edit frame: Frame, spot: Spot, ticks: Size) {
  is_raised = ticks / 3 % 2 == 0
  is_facing_right = row_of(spot) % 2 == 0
  (column, row) = screen_position(spot)
  frame.put(column, row - 2, "_n_", hat_style)
  frame.put(column, row - 1, digger_body(is_facing_right, is_raised), digger_style)
}

table digger_body(is_facing_right: Bool, is_raised: Bool) -> Str {
  true  | true  => " Ω/"
  true  | false => " Ω\\"
  false | true  => "\\Ω "
  false | false => "/Ω "
}

fn screen_position(spot: Spot) -> (Int, Int) {
  (margin_width + column_of(spot) * cell_width, sky_height + row_of(spot))
}

fn put_tile(edit frame: Frame, spot: Spot, tile: Tile) {
  (column, row) = screen_position(spot)
  frame.put(column, row, tile.text, tile.style)
}

fn tile_of(cell: Cell, spot: Spot, finds: [Find]) -> Tile {
  // Trembling is the only warning of a cave-in, so it always shows, with or without color.
  claim (result.style == trembling_style) == is_trembling(cell)
  claim if is_trembling(cell) { result.text == "≈~≈" or result.text == "~≈~" }

  match cell {
    :tunnel => Tile { text: "   ", style: Style { background: dark } }
    :soil(soil) => soil_tile(soil, row_of(spot))
    :falling_soil => Tile {
      text: ":::",
      style: Style { color: dust, background: dark, bold: true },
    }
    :stone => Tile { text: "▟█▙", style: stone_style }
    :trench => Tile { text: "   ", style: Style { background: sky } }
    :find(find) => marker(find, finds)
  }
}

spec fn is_trembling(cell: Cell) -> Bool { cell is :soil(soil) and soil.trembled > 0 }

// How a find is shown, given all of its site's finds.
pub fn marker(find: Find, finds: [Find]) -> Tile {
  number = find.number_among(finds)
  match find.shape {
    :coin => Tile { text: "({number})", style: coin_style }
    :pot => Tile { text: "\\{number}/", style: pot_style }
  }
}

fn soil_tile(soil: Soil, row: Row) -> Tile {
  if soil.trembled > 0 {
    Tile { text: if soil.trembled / 2 % 2 == 0 { "≈~≈" } else { "~≈~" }, style: trembling_style }
  } else if soil.is_loose {
    Tile { text: ".:.", style: Style { color: dust, background: shadow } }
  } else {
    Tile { text: "░░░", style: soil_style(row) }
  }
}

// The layers are striped, so that the eye can follow one across the site, and turn to clay with
// depth.
fn soil_style(row: Row) -> Style {
  red = 104 + row + row % 2 * 10
  green = 78 + row / 2 + row % 2 * 8
  Style { color: shadow, background: :rgb(u8(red), u8(green), 44) }
}
