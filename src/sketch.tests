// Lets a test draw the top left corner of a site, with a character for each cell. Whatever it
// leaves out is soil. The digits are finds, from the newest: odd ones are coins, and even ones
// pots.
import random
import ./finds { Find }
import ./grid { Column, Row, cell_count, spot_at }
import ./ground { Cell, Ground, firm_soil, loose_soil }
import ./records { Record }

const numbered: List<Find> = [:trolley_token, :fondue_pot, :viking_penny, :beaker]

pub fn ground_of(lines: [Str]) -> Ground {
  var cells = List.filled(cell_count, firm_soil), mole = cell_count - 1
  for row, line in lines {
    for column, char in line.char_list() {
      cells[spot_at(column, row)] = cell_of(char)
      if char == 'm' { mole = spot_at(column, row) }
    }
  }

  Ground.new(cells, mole)
}

// Buries each find at its record's layer, in a column of its own.
pub fn ground_holding(records: [Record]) -> Ground {
  var cells = List.filled(cell_count, firm_soil)
  for column, record in records {
    cells[spot_at(column, record.layer - 1)] = :find(record.find)
  }

  Ground.new(cells, cell_count - 1)
}

// A site that's far less stable than a real one: nine finds among stones, loose soil and tunnels,
// many of them wide enough to cave in.
pub fn riddled_ground(seed: u32) -> Ground {
  var rng = random.new(seed), cells = List.filled(cell_count, firm_soil)
  for i in 0..36 {
    first = rng.below(cell_count)
    for spot in first..min(first + rng.between(1, 9), cell_count) {
      cells[spot] = if i < 12 { loose_soil } else { :tunnel }
    }
  }

  finds = rng.sample(Find.all, 9)
  spots = rng.sample(List.filled_by(cell_count, spot => spot), 20)
  for i, spot in spots[1..] {
    cells[spot] = if i < finds.size { :find(finds[i]) } else { :stone }
  }

  Ground.new(cells, spots[0])
}

// Draws the given number of columns and rows.
pub fn sketch_of(ground: Ground, width: Int, height: Int) -> List<Text> {
  List.filled_by(height, row => {
    var line = ""
    for column in 0..width {
      spot = spot_at(column, row)
      line.push_char(if ground.mole == spot { 'm' } else { char_of(ground.cells[spot]) })
    }

    line
  })
}

// Says whether the corner of the site looks like these lines.
pub fn looks_like(ground: Ground, lines: [Str]) -> Bool {
  sketch_of(ground, lines[0].size, lines.size).join("\n") == lines.join("\n")
}

fn cell_of(char: Char) -> Cell {
  match char {
    ' ' | 'm' => :tunnel
    '#' => firm_soil
    '.' => loose_soil
    'O' => :stone
    '1'..='4' => :find(numbered[Int(char) - Int('1')])
    else => panic("a sketch has an unknown character")
  }
}

fn char_of(cell: Cell) -> Char {
  match cell {
    :tunnel => ' '
    :soil(soil) => if soil.trembled > 0 { '~' } else if soil.is_loose { '.' } else { '#' }
    :falling_soil => 'v'
    :stone => 'O'
    :trench => '_'
    :find(find) => "{find.number_among(numbered)}".char_list()[0]
  }
}
