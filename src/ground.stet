// What's under the turf, and how it moves. There's no clock here: each method is one step.
import ./grid { Direction, Spot, cell_count, neighbor }

pub type Cell = tunnel | soil | stone

pub type Cells = List<Cell> where it.size == cell_count

pub type Ground { pub readonly cells: Cells, pub readonly mole: Spot }
  // The mole is never buried.
  claim @cells[@mole] is :tunnel

// The mole clears the cell that it starts in.
pub fn Ground.new(take cells: Cells, mole: Spot) -> Ground {
  cells[mole] = :tunnel
  Ground { cells, mole }
}

pub type Move = blocked | walked | dug

pub fn Ground.burrow(edit self, direction: Direction) -> Move {
  ahead = neighbor(@mole, direction) else return :blocked
  move: Move = match @cells[ahead] {
    :tunnel => :walked
    :soil => :dug
    :stone => return :blocked
  }

  @cells[ahead] = :tunnel
  @mole = ahead
  move
}
