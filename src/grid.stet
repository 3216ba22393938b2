// The shape of a site, seen from the side: a grid of cells, in rows from the turf to the bedrock.

pub const columns = 16
pub const rows = 18
pub const cell_count = columns * rows

pub type Column = Int where 0 <= it < columns
pub type Row = Int where 0 <= it < rows

// A cell's place. They're numbered as a page is read, so `spot + columns` is the one underneath.
pub type Spot = Int where 0 <= it < cell_count

pub table Direction | across: Int | downward: Int {
  up                | 0           | -1
  down              | 0           | 1
  left              | -1          | 0
  right             | 1           | 0
}

pub fn spot_at(column: Column, row: Row) -> Spot { row * columns + column }

pub fn column_of(spot: Spot) -> Column { spot % columns }

pub fn row_of(spot: Spot) -> Row { spot / columns }

// Returns none at the edge of the site.
pub fn neighbor(spot: Spot, direction: Direction) -> Spot? {
  column = try Column.of(column_of(spot) + direction.across)
  row = try Row.of(row_of(spot) + direction.downward)
  spot_at(column, row)
}

test neighbor {
  spot_at(3, 4), :up          => spot_at(3, 3)
  spot_at(3, 4), :right       => spot_at(4, 4)
  spot_at(0, 4), :left        => none
  spot_at(15, 4), :right      => none
  spot_at(3, 0), :up          => none
  spot_at(3, rows - 1), :down => none
}
