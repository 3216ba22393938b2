// Lays out a new site, as the mole left it: in a muddle.
import random { Rng }
import ./bot
import ./dig { Dig, Pace }
import ./finds { Find }
import ./grid { Spot, cell_count, column_of, columns, row_of, rows, spot_at }
import ./ground { Cells, Ground, firm_soil }
import ./records { Record, penalty }
import ./report

// `snags` is how many finds have a stone put in their way, so that they have to be shoved.
pub table Level | title: Str            | find_count: Size | snags: Size | stones: Size | pace: Pace {
  garden        | "The Vicarage Garden" | 5                | 1           | 6            | 12
  market        | "The Market Square"   | 7                | 3           | 9            | 11
  bypass        | "The New Bypass"      | 9                | 4           | 12           | 10
}

// Finds start far enough down to be reached in time, and leave room underneath for sorting them.
const first_find_row = 3
const find_rows = 9

const mole_start = spot_at(0, 7)

const bot_tries = 3

// Returns a site on which the bot has earned the best verdict, so the player is never set one that
// can't be done. The same level and number always give the same site.
pub fn new_dig(level: Level, site_number: u32) -> Dig {
  claim bot.winning_keys(result, bot_tries) is some(keys)
    and report.verdict(bot.played_out(result, keys).records) is :flawless

  var rng = random.new(site_number)
  loop {
    proposed = lay_out(level, edit rng)
    if bot.can_win(proposed, bot_tries) { return proposed }
  }
}

fn lay_out(level: Level, edit rng: Rng) -> Dig {
  var cells: Cells = List.filled(cell_count, firm_soil)
  cells[mole_start] = :tunnel
  placed = muddled_records(level.find_count, edit rng)

  // A find against the edge couldn't be shoved away from it.
  find_columns = rng.sample(List.filled_by(columns - 2, i => i + 1), placed.size)
  spots = List.filled_by(placed.size, i => spot_at(find_columns[i], placed[i].layer - 1))
  for i, record in placed { cells[spots[i]] = :find(record.find) }

  // The oldest finds have the farthest to sink, so they're the ones to snag.
  for spot in spots.first_items(level.snags) {
    try_stone(edit cells, spot + columns * rng.between(1, 2))
  }

  for _ in 0..level.stones { try_stone(edit cells, rng.below(cell_count)) }
  Dig.new(Ground.new(cells, mole_start), level.pace)
}

// Chooses finds, oldest first, and a different layer for each.
fn muddled_records(count: Size, edit rng: Rng) -> List<Record> {
  loop {
    finds = rng.sample(Find.all, count).sorted_by(find => find.year)
    layers = rng.sample(List.filled_by(find_rows, i => first_find_row + i + 1), count)
    placed = List.filled_by(count, i => Record { find: finds[i], layer: layers[i] })
    pairs = count * (count - 1) / 2
    if penalty(placed) * 2 >= pairs and has_room_to_sort(placed) { return placed }
  }
}

// Nothing can be lifted, so each find needs a layer below it for every find that's older.
fn has_room_to_sort(placed: [Record]) -> Bool {
  placed.all(record => {
    record.layer + placed.count(other => other.find.is_older_than(record.find)) <= rows
  })
}

// Leaves the stone out if it would touch the mole's burrow or another stone, since that could wall
// something in, or if it would stop a find from being shoved.
fn try_stone(edit cells: Cells, spot: Spot) {
  for other, cell in cells {
    across = (column_of(other) - column_of(spot)).abs()
    down = (row_of(other) - row_of(spot)).abs()
    if cell is :stone | :tunnel and across <= 1 and down <= 1 { return }
    if cell is :find(_) and across <= 1 and down == 0 { return }
  }

  cells[spot] = :stone
}
