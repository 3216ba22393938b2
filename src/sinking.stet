// Where a sinking find or falling soil ends up. None of this is built: `Ground.sink` is proved to
// do what `sunk` says.
import ./grid { Spot, cell_count, columns }
import ./ground { Cell, loose_soil }

pub spec fn is_empty_tunnel(cells: [Cell], mole: Spot?, spot: Int) -> Bool {
  0 <= spot < cells.size and cells[spot] is :tunnel and not (mole is some(at) and at == spot)
}

// Says whether the spot is bedrock, soil, a stone or the mole's back.
pub spec fn is_floor(cells: [Cell], mole: Spot?, spot: Int) -> Bool {
  cell = cells.get(spot) else return true
  cell is :soil(_) | :stone or (cell is :tunnel and mole is some(at) and at == spot)
}

// A find or falling soil drops if it's over empty tunnel, or over something else that drops.
spec fn drops(cells: [Cell], mole: Spot?, spot: Int) -> Bool {
  decreases max(cells.size - spot, 0)

  if not (0 <= spot < cells.size and cells[spot] is :find(_) | :falling_soil) { return false }
  is_empty_tunnel(cells, mole, spot + columns) or drops(cells, mole, spot + columns)
}

// What a cell holds after one step of sinking.
pub spec fn sunk(cells: [Cell], mole: Spot?, spot: Int) -> Cell {
  if cells.get(spot - columns) is some(above) and drops(cells, mole, spot - columns) {
    return above
  }

  left_behind(cells, mole, spot)
}

// The same, if nothing drops into it.
pub spec fn left_behind(cells: [Cell], mole: Spot?, spot: Int) -> Cell {
  if drops(cells, mole, spot) { :tunnel } else { at_rest(cells.get(spot) else :tunnel) }
}

spec fn at_rest(cell: Cell) -> Cell {
  if cell is :falling_soil { loose_soil } else { cell }
}

spec fn after_sinking(cells: [Cell], mole: Spot?, steps: Int) -> [Cell] {
  decreases max(steps, 0)
  claim result.size == cells.size

  if steps <= 0 { return cells }
  after_sinking(range_list(0, cells.size).map(spot => sunk(cells, mole, spot)), mole, steps - 1)
}

// A find or falling soil goes straight down an empty shaft, lands on its floor and stays there,
// whatever else is falling. Soil lies loose once it has landed.
pub proof fn lands_on_the_floor(cells: [Cell], mole: Spot?, top: Spot, bottom: Spot, steps: Int) {
  require cells.size == cell_count and top <= bottom and top % columns == bottom % columns
  require cells[top] is :find(_) | :falling_soil or (top == bottom and cells[top] == loose_soil)
  require every spot in top + 1..=bottom {
    if spot % columns == top % columns { is_empty_tunnel(cells, mole, spot) }
  }

  require is_floor(cells, mole, bottom + columns)
  require steps > (bottom - top) / columns
  decreases steps

  claim after_sinking(cells, mole, steps)[bottom] == at_rest(cells[top])

  next = range_list(0, cells.size).map(spot => sunk(cells, mole, spot))
  if steps > 1 {
    lands_on_the_floor(next, mole, min(top + columns, bottom), bottom, steps - 1)
  }
}
