// A dig that's on the screen, and how fast it's going. The player's own dig and a replay both run
// this way.
import ./diary { Site }
import ./dig { Dig, TimedMove }
import ./grid { Direction, cell_count }
import ./ground { Cell }

pub type Speed =
  | unstarted  // The clock has yet to run, so that the player can study the site.
  | paused(Pause)
  | asking(Exit)  // The clock is stopped until the player says whether to leave.
  | normal
  | hurried

table Speed.ticks_per_beat(self) -> Size {
  :unstarted or :paused(_) or :asking(_) => 0
  :normal                                => 1
  :hurried                               => 24
}

// What the news says of a pause. It's part of the speed, so it can't outlast that pause.
pub table Pause        | news: Str {
  plain                | "Paused."
  move_taken_back      | "Move taken back. Paused."
  move_stays           | "A find was recorded after your last move, so it stays. Paused."
  nothing_to_take_back | "Nothing to take back. Paused."
}

// The ways to leave a dig or its report.
pub table Exit | question: Str {
  retry        | "Give up this dig and retry this site? Press y."
  new_site     | "Give up this dig and go on to a new site? Press y."
  quit         | "Give up this dig and quit? Press y."
}

pub data Visit { site: Site, game: Dig, speed: Speed = :unstarted }

pub fn Visit.is_paused(self) -> Bool { @speed is :unstarted | :paused(_) | :asking(_) }

pub fn Visit.toggle_pause(edit self) {
  @speed = if @is_paused() { :normal } else { :paused(:plain) }
}

pub fn Visit.toggle_hurry(edit self) {
  @speed = if @speed is :hurried { :normal } else { :hurried }
}

// Says whether the clock has run, and the mole can still change how the dig ends.
pub fn Visit.is_in_play(self) -> Bool {
  @speed is not :unstarted and @game.ground.mole is not none and not @game.is_over()
}

// Moving ends a pause or a hurry, so the mole only ever moves against the ordinary clock.
pub fn Visit.steer(edit self, direction: Direction) {
  if @game.ground.mole is none { return }
  @speed = :normal
  @game.steer(direction)
}

pub fn Visit.undo(edit self) {
  // It changes only a dig that's in play, and its speed.
  claim if not (old self).is_in_play() { identical(self, old self) }
  claim @site == old @site

  claim if (old self).is_in_play() {
    if (old self).game.before_last_move is some(before) {
      identical(@game, before.value) and @speed == :paused(:move_taken_back)
    } else {
      identical(@game, old @game)
        and @speed
          == :paused(if @game.moves.is_empty() { :nothing_to_take_back } else { :move_stays })
    }
  }

  // The news never denies a move that's counted beside it.
  claim if (old self).is_in_play() and not @game.moves.is_empty() {
    @speed != :paused(:nothing_to_take_back)
  }

  // It can't wipe a record, or end the dig.
  claim @game.records == (old self).game.records
  claim @is_in_play() == (old self).is_in_play()

  if not @is_in_play() { return }
  @speed = :paused(
    if @game.take_back() {
      :move_taken_back
    } else if @game.moves.is_empty() {
      :nothing_to_take_back
    } else {
      :move_stays
    }
  )
}

// Lets one beat of real time pass, and makes any of `moves` that fall due. Returns true if the last
// find was recorded in it.
//
// A beat ends early at a warning, so that a fast-forward goes at normal speed while soil trembles.
// Once the mole is caught there's nothing to wait for.
pub fn Visit.beat(edit self, moves: [TimedMove]) -> Bool {
  claim result == (@game.is_over() and not (old self).game.is_over())

  // The screen is drawn after each beat. So while the mole is free, it shows every tick of a
  // tremor, from the first to the last.
  claim @game.ground.mole is none or every spot in 0..cell_count {
    tremor_of(@game.ground.cells[spot]) <= tremor_of((old self).game.ground.cells[spot]) + 1
  }

  claim before Dig.tick(game) {
    not is_mole_warned(game) or game.ticks == (old self).game.ticks
  }

  // Nothing else slows it, and a tremor doesn't end a fast-forward.
  claim @game.ticks == (old self).game.ticks + @speed.ticks_per_beat()
    or @game.is_over()
    or is_mole_warned(@game)
  claim @speed
    == if (old self).game.ground.mole is none and old @speed is :normal {
      :hurried
    } else {
      old @speed
    }

  if @game.ground.mole is none and @speed is :normal { @speed = :hurried }
  if @game.is_over() { return false }
  spec first = @game
  for done in 0..@speed.ticks_per_beat() {
    invariant if done == 0 { identical(@game, first) } else { not is_mole_warned(@game) }
    invariant @game.is_over() or @game.ticks == first.ticks + done

    @game.follow(moves)
    @game.tick()
    if @game.has_warning() { break }
  }

  @game.is_over()
}

spec fn tremor_of(cell: Cell) -> Int {
  if cell is :soil(soil) { soil.trembled } else { 0 }
}

spec fn is_mole_warned(game: Dig) -> Bool {
  game.ground.mole is not none
    and any spot in 0..cell_count { tremor_of(game.ground.cells[spot]) > 0 }
}
