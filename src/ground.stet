// What's under the turf, and how it moves. There's no clock here: each method is one step.
import ./finds { Find, Shape }
import ./grid { Direction, Spot, cell_count, columns, neighbor }

pub type Cell = tunnel | soil | stone | find(Find)

pub type Cells = List<Cell> where it.size == cell_count

pub type Ground { pub readonly cells: Cells, pub readonly mole: Spot }
  // The mole is never buried.
  claim @cells[@mole] is :tunnel

  // No find is lost or doubled.
  claim every method {
    every find: Find { copies_of(find, @cells) == copies_of(find, old @cells) }
  }

pub spec fn copies_of(find: Find, cells: [Cell]) -> Int { cells.count(cell => cell == :find(find)) }

// The mole clears the cell that it starts in.
pub fn Ground.new(take cells: Cells, mole: Spot) -> Ground {
  cells[mole] = :tunnel
  Ground { cells, mole }
}

pub fn Ground.finds(self) -> List<Find> {
  @cells.filter_map(cell => if cell is :find(find) { some(find) } else { none })
}

pub type Move = blocked | walked | dug | shoved

pub fn Ground.burrow(edit self, direction: Direction) -> Move {
  ahead = neighbor(@mole, direction) else return :blocked
  move: Move = match @cells[ahead] {
    :tunnel => :walked
    :soil => :dug
    :stone => return :blocked
    :find(find) => {
      if direction is :up | :down { return :blocked }
      beyond = neighbor(ahead, direction) else return :blocked
      if not gives_way(@cells[beyond], find.shape) { return :blocked }
      @cells[beyond] = :find(find)
      :shoved
    }
  }

  @cells[ahead] = :tunnel
  @mole = ahead
  move
}

// A coin is thin enough to cut through soil, but a pot needs room.
table gives_way(cell: Cell, shape: Shape) -> Bool {
  :tunnel | _     => true
  :soil   | :coin => true
  _       | _     => false
}

// Every find with a tunnel under it drops one row, unless the mole is there to hold it up.
pub fn Ground.sink(edit self) {
  // Working upward lets a stack drop together, and moves nothing twice.
  for spot in reverse 0..cell_count - columns {
    below = spot + columns
    if @cells[spot] is :find(_) and @cells[below] is :tunnel and below != @mole {
      @cells.swap(spot, below)
    }
  }
}
