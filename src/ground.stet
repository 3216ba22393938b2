// What's under the turf, and how it moves. There's no clock here: each method is one step.
import ./finds { Find, Shape }
import ./grid { Direction, Spot, cell_count, column_of, columns, neighbor, row_of, spot_at }
import ./records { Record }
import ./sinking { is_empty_tunnel, is_floor, left_behind, sunk }

// The most cells of soil, side by side, that can stay up with only tunnel under them.
pub const max_span = 4

// How many ticks soil trembles for before it collapses.
pub const warning_ticks = 30

// The claims below are in terms of those two, and README.md promises these values.
claim max_span == 4 and warning_ticks == 30

pub type Tremor = Int where 0 <= it <= warning_ticks

// Soil is loose once it has fallen. `trembled` is how many ticks in a row it has trembled for.
pub data Soil { is_loose: Bool = false, trembled: Tremor = 0 }

pub type Cell = tunnel | soil(Soil) | falling_soil | stone | find(Find) | trench

pub const firm_soil: Cell = :soil(Soil {})
pub const loose_soil: Cell = :soil(Soil { is_loose: true })

pub type Cells = List<Cell> where it.size == cell_count

pub type Scraped = Int where 0 <= it <= cell_count

pub type Ground {
  pub readonly cells: Cells,
  // This is none once the diggers have caught the mole.
  pub readonly mole: Spot?,
  // How many cells the diggers have cleared.
  pub readonly scraped: Scraped = 0,
}
  // The mole is never buried.
  claim if @mole is some(spot) { @cells[spot] is :tunnel }

  // The trench is just the cells that the trowel has passed, and nothing gets into it.
  claim every spot in 0..cell_count { (@cells[spot] is :trench) == (turn_of(spot) < @scraped) }

  // So the layers above the diggers' one are gone, and they haven't touched those below it.
  claim every spot in 0..cell_count {
    if spot / columns != @scraped / columns {
      (@cells[spot] is :trench) == (spot / columns < @scraped / columns)
    }
  }

  // The trench only grows, and by a cell at a time.
  claim every method { 0 <= @scraped - old @scraped <= 1 }

  // Only the trowel takes a find out of the ground, and nothing doubles one.
  claim every method except [scrape] {
    every find: Find { copies_of(find, @cells) == copies_of(find, old @cells) }
  }

  // Nothing can be lifted: a find is where it was, or came from beside it or from just above.
  claim every method {
    every spot in 0..cell_count { has_not_risen(old @cells, @cells, spot) }
  }

  // The mole never falls, and nothing but the trowel catches it.
  claim every method except [burrow, scrape] { @mole == old @mole }

  // Stones never move, and only the trowel gets rid of one.
  claim every method {
    every spot in 0..cell_count {
      @cells[spot] is :trench or (@cells[spot] is :stone) == ((old @cells)[spot] is :stone)
    }
  }

  // Only `strain` can bring soil down, or any nearer to coming down.
  claim every method except [strain] {
    @cells.count(cell => cell is :falling_soil) <= (old @cells).count(cell => cell is :falling_soil)
      and every spot in 0..cell_count {
        if @cells[spot] is :soil(soil) and soil.trembled > 0 { @cells[spot] == (old @cells)[spot] }
      }
  }

pub spec fn copies_of(find: Find, cells: [Cell]) -> Int { cells.count(cell => cell == :find(find)) }

pub spec fn has_not_risen(before: Cells, after: Cells, spot: Spot) -> Bool {
  cell = after[spot]
  cell is not :find(_)
    or before[spot] == cell
    or (spot % columns > 0 and before[spot - 1] == cell)
    or (spot % columns < columns - 1 and before[spot + 1] == cell)
    or (spot >= columns and before[spot - columns] == cell)
}

// How many cells the trowel clears before this one.
spec fn turn_of(spot: Int) -> Int {
  if spot / columns % 2 == 0 {
    spot
  } else {
    spot / columns * columns + columns - 1 - spot % columns
  }
}

// A site begins at rest. The mole clears the cell that it starts in.
pub fn Ground.new(take cells: Cells, mole: Spot) -> Ground {
  require cells.all(cell => cell is not :trench | :falling_soil)
  require cells.all(cell => not (cell is :soil(soil) and soil.trembled > 0))

  cells[mole] = :tunnel
  Ground { cells, mole }
}

// Returns the records that the buried finds would get if they stayed where they are.
pub fn Ground.survey(self) -> List<Record> {
  claim result == range_list(0, cell_count).filter_map(spot => {
    if @cells[spot] is :find(find) { Record { find, layer: spot / columns + 1 } } else { none }
  })

  var buried = List<Record>()
  for spot, cell in @cells {
    if cell is :find(find) { buried.push(record_at(spot, find)) }
  }

  buried
}

fn record_at(spot: Spot, find: Find) -> Record { Record { find, layer: row_of(spot) + 1 } }

// What comes of trying to go one way. Loose soil is no harder to get through than a tunnel, so that
// counts as walking.
pub type KeyEffect = blocked | walked | dug | shoved

pub fn Ground.burrow(edit self, direction: Direction) -> KeyEffect {
  // Only the cell that the mole enters can change, and the one that it shoves a find into.
  claim every spot in 0..cell_count {
    @cells[spot] == (old @cells)[spot]
      or @mole is some(now)
        and (spot == now
          or (old @cells)[now] is :find(_)
            and @cells[spot] == (old @cells)[now]
            and spot / columns == now / columns
            and spot == now + direction.across)
  }

  claim result == effect_of_key(old @cells, old @mole, direction)
  claim if result is :blocked { identical(self, old self) }
  claim if result is not :blocked {
    old @mole is some(from)
      and @mole is some(now)
      and now == from + stride(direction)
      and if result is :shoved { @cells[now + stride(direction)] == (old @cells)[now] }
  }

  ahead = neighbor(@mole else return :blocked, direction) else return :blocked
  effect: KeyEffect = match @cells[ahead] {
    :tunnel | :falling_soil => :walked
    :soil(soil) => if soil.is_loose { :walked } else { :dug }
    :stone | :trench => return :blocked
    :find(find) => {
      if direction is :up | :down { return :blocked }
      beyond = neighbor(ahead, direction) else return :blocked
      if not gives_way(@cells[beyond], find.shape) { return :blocked }
      @cells[beyond] = :find(find)
      :shoved
    }
  }

  @cells[ahead] = :tunnel
  @mole = ahead
  effect
}

pub spec fn effect_of_key(cells: Cells, mole: Spot?, direction: Direction) -> KeyEffect {
  from = mole else return :blocked
  ahead = look(cells, from, direction, 1)
  if ahead is :soil(soil) and not soil.is_loose { return :dug }
  if ahead is :tunnel | :falling_soil | :soil(_) { return :walked }
  :find(find) = ahead else return :blocked

  beyond = look(cells, from, direction, 2)
  is_open = beyond is :tunnel | :falling_soil or (beyond is :soil(soil) and soil.is_loose)
  can_cut = find.shape is :coin and beyond is :soil(_)
  if direction is :left | :right and (is_open or can_cut) { :shoved } else { :blocked }
}

// Returns the cell that's this many steps away. The edge of the site is as good as a stone.
spec fn look(cells: Cells, from: Spot, direction: Direction, steps: Int) -> Cell {
  spot = from + steps * stride(direction)
  if direction is :left | :right and spot.floor_div(columns) != from / columns { return :stone }
  cells.get(spot) else :stone
}

spec fn stride(direction: Direction) -> Int {
  match direction {
    :up => -columns
    :down => columns
    :left => -1
    :right => 1
  }
}

// A coin is thin enough to cut through firm soil, but a pot isn't.
fn gives_way(cell: Cell, shape: Shape) -> Bool {
  match cell {
    :tunnel | :falling_soil => true
    :soil(soil) => soil.is_loose or shape is :coin
    :stone | :find(_) | :trench => false
  }
}

// Finds and falling soil drop one row into any tunnel that's under them, unless the mole is there
// to hold them up. Returns true if soil landed on the mole.
pub fn Ground.sink(edit self) -> Bool {
  // Soil that hasn't collapsed stays where it is.
  claim every spot in 0..cell_count {
    if (old @cells)[spot] is :soil(_) { @cells[spot] == (old @cells)[spot] }
  }

  // Nothing hangs in the air, and no find goes through what it's resting on.
  claim every spot in columns..cell_count {
    above = (old @cells)[spot - columns]
    if is_empty_tunnel(old @cells, @mole, spot) and above is :find(_) | :falling_soil {
      @cells[spot] == above
    }
  }

  claim every spot in 0..cell_count {
    if (old @cells)[spot] is :find(_) and is_floor(old @cells, @mole, spot + columns) {
      @cells[spot] == (old @cells)[spot]
    }
  }

  claim every spot in 0..cell_count { @cells[spot] == sunk(old @cells, old @mole, spot) }
  claim @mole == old @mole and @scraped == old @scraped
  claim result
    == (@mole is some(spot) and spot >= columns and (old @cells)[spot - columns] is :falling_soil)

  var is_mole_hit = false

  // Working upward lets a stack drop together, and moves nothing twice.
  for spot in reverse 0..cell_count {
    invariant every done in spot..cell_count {
      @cells[done]
        == if done < spot + columns {
          left_behind(old @cells, @mole, done)
        } else {
          sunk(old @cells, @mole, done)
        }
    }

    invariant every waiting in 0..spot { @cells[waiting] == (old @cells)[waiting] }
    invariant is_mole_hit
      == (@mole is some(under)
        and under - columns >= spot
        and (old @cells)[under - columns] is :falling_soil)

    below = spot + columns
    has_room = below < cell_count and @cells[below] is :tunnel and @mole != some(below)
    if has_room and @cells[spot] is :find(_) | :falling_soil {
      @cells.swap(spot, below)
    } else if @cells[spot] is :falling_soil {
      @cells[spot] = loose_soil
      if @mole == some(below) { is_mole_hit = true }
    }
  }

  is_mole_hit
}

// Returns the cell that the diggers clear after this many others. They go along each layer in turn,
// and back along the next.
pub fn trowel_spot(scraped: Spot) -> Spot {
  row = row_of(scraped)
  along = column_of(scraped)
  spot_at(if row % 2 == 0 { along } else { columns - 1 - along }, row)
}

// Clears the diggers' next cell, whatever is in it, and returns the record if that was a find.
pub fn Ground.scrape(edit self) -> Record? {
  claim @scraped == min(old @scraped + 1, cell_count)
  claim every spot in 0..cell_count {
    @cells[spot] == (old @cells)[spot] or turn_of(spot) == old @scraped
  }

  // The mole is caught if it's in that cell, and not otherwise.
  claim @mole
    == if old @mole is some(spot) and turn_of(spot) == old @scraped { none } else { old @mole }

  spot = trowel_spot(try Spot.of(@scraped))
  removed = replace(edit @cells[spot], :trench)
  @scraped += 1
  if @mole == spot { @mole = none }
  :find(find) = removed else return none
  record_at(spot, find)
}

// Lets one tick pass for the tunnels' roofs.
pub fn Ground.strain(edit self) {
  claim every spot in 0..cell_count {
    @cells[spot] == strained((old @cells)[spot], is_in_wide_span(old @cells, spot))
  }

  // Nothing collapses without a wide span and the whole warning.
  claim every spot in 0..cell_count {
    if (old @cells)[spot] is :soil(soil) and @cells[spot] is not :soil(_) {
      is_in_wide_span(old @cells, spot) and soil.trembled == warning_ticks
    }
  }

  // Every span is measured before anything falls, so that one comes down whole.
  before = copy @cells
  for spot in 0..cell_count {
    :soil(soil) = before[spot] else continue
    @cells[spot] = if span_at(before, spot) <= max_span {
      :soil(Soil { ..soil, trembled: 0 })
    } else if soil.trembled < warning_ticks {
      :soil(Soil { ..soil, trembled: soil.trembled + 1 })
    } else {
      :falling_soil
    }
  }
}

spec fn strained(cell: Cell, is_too_wide: Bool) -> Cell {
  :soil(soil) = cell else return cell
  if not is_too_wide { return :soil(Soil { ..soil, trembled: 0 }) }
  if soil.trembled == warning_ticks { return :falling_soil }
  :soil(Soil { ..soil, trembled: soil.trembled + 1 })
}

// Says whether the spot is one of `max_span + 1` cells in a row that are all soil over tunnel.
spec fn is_in_wide_span(cells: [Cell], spot: Int) -> Bool {
  any first in spot - max_span..=spot { begins_wide_span(cells, first) }
}

spec fn begins_wide_span(cells: [Cell], first: Int) -> Bool {
  first >= 0 and first % columns + max_span < columns and every spot in first..=first + max_span {
    spot + columns < cells.size and cells[spot] is :soil(_) and cells[spot + columns] is :tunnel
  }
}

// Returns the width of the unsupported span that this spot is part of, or 0 if it's supported.
fn span_at(cells: Cells, spot: Spot) -> Int {
  claim (result > max_span) == is_in_wide_span(cells, spot)

  if not is_unsupported(cells, spot) { return 0 }
  var first = spot, last = spot
  while column_of(first) > 0 and is_unsupported(cells, first - 1) { first -= 1 }
  while column_of(last) < columns - 1 and is_unsupported(cells, last + 1) { last += 1 }
  prove if last - first >= max_span { begins_wide_span(cells, max(first, spot - max_span)) }
  last - first + 1
}

// A mole is no pit prop, so the tunnel that it's in counts like any other.
fn is_unsupported(cells: Cells, spot: Spot) -> Bool {
  below = neighbor(spot, :down) else return false
  cells[spot] is :soil(_) and cells[below] is :tunnel
}
