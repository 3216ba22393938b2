// One dig from start to finish: the ground, the clock that moves it, and the diggers' records.
import ./dig_rules {
  burrowed, free_at, goes_back_to_keyless_tick, is_key_due, progress_of, promised_ticks,
  remembered_key, ticked, total_of,
}
import ./finds { Find }
import ./grid { Direction, cell_count, columns, row_of }
import ./ground { Ground, KeyEffect, copies_of, effect_of_key, trowel_spot }
import ./records { Record }

pub const tick_time = 50ms

const ticks_per_sink = 2
const dazed_ticks = 20

// Moves take time, so that the mole's speed doesn't depend on how fast a keyboard repeats.
table ticks_for(effect: KeyEffect) -> Size {
  :blocked => 0
  :walked  => 2
  :dug     => 3
  :shoved  => 4
}

// A busy mole remembers the latest key, so quick typing isn't lost, and a held key doesn't pile up.
pub type Activity = idle | busy(until: Size, next: Direction?) | dazed(until: Size)

// How many ticks the diggers spend on each cell.
pub type Pace = Int where it >= 1

// The mole went one cell this way, when the clock had run for this many ticks.
pub data TimedMove { tick: Size, direction: Direction }

pub type Dig {
  pub readonly ground: Ground,
  // In the order found.
  pub readonly records: List<Record> = [],
  // Those made before the last find was recorded, in order.
  pub readonly moves: List<TimedMove> = [],
  pub readonly pace: Pace,
  pub readonly ticks: Size = 0,
  pub readonly activity: Activity = :idle,
  pub readonly is_facing_left: Bool = false,
  // The dig just before the last move, unless a find has been recorded since: a record is for good.
  // Frozen, so that copying a dig doesn't copy all the earlier ones that this leads back to.
  pub readonly before_last_move: Frozen<Dig>? = none,
}
  // The clock. The diggers are always just as far along as the clock says.
  claim @ground.scraped == @ticks / @pace

  // Only a tick moves the clock on, and by one.
  claim every method except [tick, take_back] { @ticks == old @ticks }

  // Soil can't get nearer to falling any faster than the clock runs, or fall before its time.
  claim every method except [take_back] {
    every spot in 0..cell_count {
      progress_of(@ground.cells[spot])
          <= progress_of((old @ground).cells[spot]) + @ticks - old @ticks
        or (old @ground).cells[spot] is not :soil(_)
    }
  }

  // Records. They run from the top down, and none is from a layer that the diggers haven't reached.
  claim every i in 1..@records.size { @records[i - 1].layer <= @records[i].layer }
  claim every record in @records { 1 <= record.layer <= @ground.scraped.ceil_div(columns) }

  // A record never changes once it's made.
  claim every method {
    @records.size >= old @records.size
      and every i in 0..(old @records).size { @records[i] == (old @records)[i] }
  }

  // A new record is of the find that lay under the trowel, and gives the layer that it lay in.
  claim every method {
    every i in (old @records).size..@records.size {
      (old @ground).scraped < cell_count
        and (old @ground).cells[trowel_spot((old @ground).scraped)] == :find(@records[i].find)
        and @records[i].layer == trowel_spot((old @ground).scraped) / columns + 1
    }
  }

  // A find is either in the ground or in the records, and is never lost or doubled.
  claim every method {
    every find: Find {
      total_of(find, @ground, @records) == total_of(find, old @ground, old @records)
    }
  }

  // Moves. One is counted just when the mole gets to another cell with a find still to be recorded.
  claim every method except [take_back] {
    @moves.size
      == (old @moves).size
        + if @ground.mole is some(now) and (old @ground).mole != now and not @is_over() {
          1
        } else {
          0
        }
  }

  // Taking back. The dig to go back to lacks just the last move, which its mole is free to make.
  claim if @before_last_move is some(before) {
    @moves.last() is some(last)
      and before.pace == @pace
      and before.moves == @moves[..@moves.size - 1]
      and before.ticks == last.tick
      and before.activity is :idle
      and before.ground.mole is not none
      and not before.is_over()
  }

  // It has the same records, and the same finds still to come.
  claim if @before_last_move is some(before) {
    before.records == @records and every find: Find {
      copies_of(find, before.ground.cells) == copies_of(find, @ground.cells)
    }
  }

  // The last move can be taken back until the next is made or a find is recorded, and no longer.
  claim every method except [take_back] {
    if @moves.size > (old @moves).size {
      @before_last_move is not none
    } else if @records.size > (old @records).size {
      @before_last_move is none
    } else {
      identical(@before_last_move, old @before_last_move)
    }
  }

pub fn Dig.new(take ground: Ground, pace: Pace) -> Dig {
  require ground.scraped == 0
  claim result.records.is_empty()
    and result.moves.is_empty()
    and result.ground.cells == ground.cells

  Dig { ground: ground, pace }
}

// Lets the clock run, with no more keys, until the last find is recorded. It isn't a method, since
// what's claimed of those allows one tick at most.
pub fn run_to_end(edit game: Dig) {
  claim game.is_over()

  while not game.is_over() { game.tick() }
}

// The mole can't hold a dig up, so every find is recorded in the end.
pub proof fn ends_in_time(game: Dig) {
  require game.ticks >= cell_count * game.pace
  claim game.is_over()
}

// Returns what the records will be if nothing more moves.
pub fn Dig.forecast(self) -> List<Record> {
  claim every find: Find {
    result.count(record => record.find == find) == total_of(find, @ground, @records)
  }

  // Each is at the layer where it was recorded, or else where it lies now.
  claim every record in result {
    @records.has(record) or any spot in 0..cell_count {
      @ground.cells[spot] == :find(record.find) and record.layer == spot / columns + 1
    }
  }

  claim if @is_over() { result == @records }

  @records + @ground.survey()
}

// All of the site's finds, whether they've been uncovered or not.
pub fn Dig.finds(self) -> List<Find> { @forecast().map(record => record.find) }

pub fn Dig.is_over(self) -> Bool {
  claim result == every spot in 0..cell_count { @ground.cells[spot] is not :find(_) }

  not @ground.cells.any(cell => cell is :find(_))
}

// Says whether the mole is in the layer that's being cleared.
pub fn Dig.is_mole_in_danger(self) -> Bool {
  @ground.mole is some(spot) and row_of(spot) == @ground.scraped / columns
}

// Says whether any soil is trembling while there's still a mole to warn.
pub fn Dig.has_warning(self) -> Bool {
  @ground.mole is not none and @ground.cells.any(cell => cell is :soil(soil) and soil.trembled > 0)
}

pub fn Dig.steer(edit self, direction: Direction) {
  // The mole's speed. No amount of typing moves one that's busy or dazed, or frees it any sooner.
  claim if old @activity is not :idle {
    identical(@ground, old @ground) and free_at(self) == free_at(old self)
  }

  claim (@activity is :dazed(_)) == (old @activity is :dazed(_))

  // Moving. An idle mole moves at once if it can, and the move takes its time. A key is one move,
  // the way that it points, and does nothing else to the ground.
  claim if old @activity is :idle {
    effect = effect_of_key((old @ground).cells, (old @ground).mole, direction)
    (@ground.mole == (old @ground).mole) == (effect is :blocked)
      and free_at(self) == @ticks + promised_ticks(effect)
  }

  claim if old @activity is :idle { identical(@ground, burrowed(old @ground, direction)) }

  // The remembered key. Only a busy mole keeps one, and then it's the latest.
  claim remembered_key(self) == if old @activity is :busy(_, _) { some(direction) } else { none }

  // Taking back. That will give this very dig, with its own moves to take back.
  claim if @moves.size > (old @moves).size {
    @before_last_move is some(before) and identical(before.value, old self)
  }

  match @activity {
    :idle => {
      before = Frozen.of(self)
      if direction is :left | :right { @is_facing_left = direction is :left }
      effect = @ground.burrow(direction)
      if effect is :blocked { return }
      @activity = :busy(@ticks + ticks_for(effect), none)
      if @is_over() { return }
      @moves.push(TimedMove { tick: @ticks, direction })
      @before_last_move = before
    }
    :busy(until, _) => @activity = :busy(until, direction)
    :dazed(_) => {}
  }
}

// Goes back to the moment just before the last move. Returns false if there's none to take back.
pub fn Dig.take_back(edit self) -> Bool {
  claim result == (old @before_last_move is not none)
  claim identical(self, if old @before_last_move is some(was) { was.value } else { old self })

  before = @before_last_move else return false
  self = copy before.value
  true
}

// Makes the next of an earlier dig's moves, if it's due. Call this before each tick of a replay.
pub fn Dig.follow(edit self, moves: [TimedMove]) {
  claim @is_over() == (old self).is_over()

  if moves.get(@moves.size) is some(next) and next.tick == @ticks { @steer(next.direction) }
}

pub fn Dig.tick(edit self) {
  // The clock. Until the dig is over, the diggers keep to their pace, whatever the mole does, and
  // things sink at every second tick. The roofs are strained once, since twice would cut a warning
  // short.
  claim if not (old self).is_over() {
    @ticks == old @ticks + 1
      and @ground.scraped == old @ground.scraped + if @ticks % @pace == 0 { 1 } else { 0 }
  }

  claim Ground.sink.calls.size == if (old self).is_over() or @ticks % 2 == 1 { 0 } else { 1 }
  claim Ground.strain.calls.size == if (old self).is_over() { 0 } else { 1 }

  // The mole's speed. It stays where it is until it's free, unless it's caught. It's freed neither
  // early nor late, and a key that it remembered takes time like any other.
  claim if @ticks < free_at(old self) { @ground.mole == (old @ground).mole or @ground.mole is none }
  claim if @ticks < free_at(old self) { @activity == old @activity or Ground.sink returned true }
  claim (old self).is_over() or @activity is :idle or @ticks < free_at(self)
  claim if @ground.mole is not none and @ground.mole != (old @ground).mole {
    free_at(self) >= @ticks + 2
  }

  claim every Ground.burrow(_, _) returned effect {
    free_at(self) == @ticks + promised_ticks(effect)
  }

  // Dazing. Soil that lands on the mole dazes it for a second, and nothing else does.
  claim if Ground.sink returned true {
    @activity is :dazed(until) and until == @ticks + 20
  } else {
    @activity is not :dazed(_) or @activity == old @activity
  }

  // The remembered key. The mole only moves by itself for that key, once, as soon as it's free.
  claim before Ground.burrow(_, direction) { remembered_key(old self) == direction }
  claim Ground.burrow.calls.size
    == if is_key_due(old self, @ticks) and not (Ground.sink returned true) { 1 } else { 0 }
  claim remembered_key(self) is none or @activity == old @activity

  // Taking back. A remembered key's move goes back to what this tick leaves when there's no key.
  claim if not (old self).is_over() and remembered_key(old self) is none {
    identical(@ground, ticked(old @ground, @ticks, @pace))
  }

  claim if @moves.size > (old @moves).size { goes_back_to_keyless_tick(old self, self) }

  if @is_over() { return }
  @ticks += 1
  if @ticks % @pace == 0 and @ground.scrape() is some(record) {
    @records.push(record)
    @before_last_move = none
  }

  if @ticks % ticks_per_sink == 0 and @ground.sink() { @activity = :dazed(@ticks + dazed_ticks) }
  @ground.strain()

  match @activity {
    :busy(until, next) if @ticks >= until => {
      @activity = :idle
      if next is some(direction) { @steer(direction) }
    }
    :dazed(until) if @ticks >= until => @activity = :idle
    else => {}
  }
}
