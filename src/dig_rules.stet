// The terms that dig.stet's claims are written in. None of this is built. It's kept apart from the
// code that it checks, however alike they look, so that one slip can't change both.
import ./dig { Dig, Pace }
import ./finds { Find }
import ./grid { Direction }
import ./ground { Cell, Ground, KeyEffect, copies_of, warning_ticks }
import ./records { Record }

// Finds and roofs

pub spec fn total_of(find: Find, ground: Ground, records: [Record]) -> Int {
  copies_of(find, ground.cells) + records.count(record => record.find == find)
}

// How far a cell has got through its warning, where falling is the step after the last.
pub spec fn progress_of(cell: Cell) -> Int {
  match cell {
    :soil(soil) => soil.trembled
    :falling_soil => warning_ticks + 1
    else => 0
  }
}

// The mole's speed, and the key that it remembers

// README.md's times for each kind of move.
pub spec fn promised_ticks(effect: KeyEffect) -> Int {
  match effect {
    :blocked => 0
    :walked => 2
    :dug => 3
    :shoved => 4
  }
}

// The tick at which the mole can next move.
pub spec fn free_at(game: Dig) -> Int {
  match game.activity {
    :idle => game.ticks
    :busy(until, _) | :dazed(until) => until
  }
}

pub spec fn remembered_key(game: Dig) -> Direction? {
  if game.activity is :busy(_, next) { next } else { none }
}

pub spec fn is_key_due(game: Dig, tick: Size) -> Bool {
  remembered_key(game) is not none and not game.is_over() and tick >= free_at(game)
}

// The ground after the mole has tried to go this way.
pub spec fn burrowed(ground: Ground, direction: Direction) -> Ground {
  var after = copy ground
  _ = after.burrow(direction)
  after
}

// Taking a move back

// The ground after this tick, if the mole stays still.
pub spec fn ticked(ground: Ground, tick: Size, pace: Pace) -> Ground {
  var after = copy ground
  if tick % pace == 0 { _ = after.scrape() }
  if tick % 2 == 0 { _ = after.sink() }
  after.strain()
  after
}

// Says whether `game` can go back to the dig that a tick would have made of `was` with no key.
pub spec fn goes_back_to_keyless_tick(was: Dig, game: Dig) -> Bool {
  game.before_last_move is some(before)
    and identical(before.ground, ticked(was.ground, game.ticks, game.pace))
    and before.ticks == game.ticks
    and before.moves == was.moves
    and before.is_facing_left == was.is_facing_left
    and identical(
      before.before_last_move,
      if game.records == was.records { was.before_last_move } else { none },
    )
}
