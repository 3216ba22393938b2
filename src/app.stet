// Which screen the player is on, and how fast the dig is going. There are no ports here.
import ./diary { Entry, Outcome, Place }
import ./dig { Dig }
import ./grid { Direction, cell_count }
import ./ground { Cell }
import ./keeper { Keeper }
import ./muddle { Level, new_dig }

// A dig is `unstarted` until its clock first runs.
pub type Speed = unstarted | paused(Pause) | normal | hurried

table Speed.ticks_per_beat(self) -> Size {
  :unstarted or :paused(_) => 0
  :normal                  => 1
  :hurried                 => 24
}

// What the news says of a pause. It's part of the speed, so it can't outlast that pause.
pub table Pause        | news: Str {
  plain                | "Paused."
  move_taken_back      | "Move taken back. Paused."
  move_stays           | "A find was recorded after your last move, so it stays. Paused."
  nothing_to_take_back | "Nothing to take back. Paused."
}

pub type Screen = menu | diary | digging(Dig) | report(Dig)

// The ways to leave a dig or its report.
pub type Exit = retry | new_site | quit

// What the player has done to the site number on the menu. While it's erased, `seed` means nothing.
pub type Typing = untouched | typed | erased

pub type Digit = Int where 0 <= it <= 9

pub data App {
  seed: u32,
  typing: Typing = :untouched,
  level: Level = :garden,
  screen: Screen = :menu,
  speed: Speed = :unstarted,
  // The exit that the player is being asked to confirm.
  question: Exit? = none,
  keeper: Keeper = Keeper.new(),
  // The line that's selected on the diary page.
  selected: Size = 0,
  // The entry whose best is on the screen, if that's a replay or its report.
  watched: Entry? = none,
  // The last site whose best couldn't be replayed.
  unplayable: Place? = none,
}

// Returns the site of the dig or the replay.
pub fn App.place(self) -> Place { @watched?.place else Place { level: @level, seed: @seed } }

pub fn App.is_paused(self) -> Bool { @speed is :unstarted | :paused(_) }

// Says whether there's a dig that the player would lose by leaving.
pub fn App.is_playing(self) -> Bool {
  @screen is :digging(game)
    and @watched is none
    and @speed is not :unstarted
    and game.site.mole is not none
    and not game.is_over()
}

// The dig stays paused if the question is withdrawn.
pub fn App.ask(edit self, exit: Exit) {
  @question = exit
  @speed = :paused(:plain)
}

// Returns the site number that the menu shows, or none if it has no digits.
pub fn App.site_number(self) -> u32? {
  if @typing is :erased { none } else { @seed }
}

pub fn App.type_digit(edit self, digit: Digit) {
  kept = if @typing is :typed { Int(@seed) } else { 0 }
  @seed = u32.of(kept * 10 + digit) else return
  @typing = :typed
}

const around_pasted_number = ascii_set(" \r\n")

pub fn App.paste_number(edit self, text: Str) {
  // It never starts a dig, or touches one or the diary.
  claim identical(self, App { ..old self, seed: @seed, typing: @typing })

  number = text.trim_chars(around_pasted_number).parse_digits(10) else return
  @seed = u32.of(number) else return
  @typing = :typed
}

pub fn App.erase_digit(edit self) {
  @typing = if @seed < 10 { :erased } else { :typed }
  @seed /= 10
}

// A dig begins paused, so that the player can study it.
pub fn App.start_dig(edit self) {
  @screen = :digging(new_dig(@level, @seed))
  @speed = :unstarted
  @watched = none
}

pub fn App.open_diary(edit self) {
  @screen = :diary
  @selected = 0
  @unplayable = none
}

pub fn App.start_dig_at(edit self, place: Place) {
  (@level, @seed) = (place.level, place.seed)
  @start_dig()
}

// The replay is tried out of sight first, so that one that would end differently is never shown.
pub fn App.start_replay(edit self, entry: Entry) {
  claim if entry.best.follows_from(new_dig(entry.place.level, entry.place.seed)) {
    @watched == entry
      and @screen is :digging(game)
      and identical(game, new_dig(entry.place.level, entry.place.seed))
  } else {
    identical(self, App { ..old self, unplayable: entry.place })
  }

  start = new_dig(entry.place.level, entry.place.seed)
  if not entry.best.follows_from(start) {
    @unplayable = entry.place
    return
  }

  @screen = :digging(start)
  @speed = :normal
  @watched = entry
}

pub fn App.leave_replay(edit self) {
  @screen = :diary
  @watched = none
}

// Call this before leaving a dig. Once the mole is caught nothing can change how it ends, so it's
// played out and entered.
pub fn App.finish_if_caught(edit self) {
  claim if (old self).screen is :digging(was)
      and was.site.mole is none
      and not was.is_over()
      and old @watched is none {
    Keeper.enter.calls.size == 1 and @screen is :digging(now) and now.is_over()
  } else {
    identical(self, old self)
  }

  if @watched is not none { return }
  if edit @screen is :digging(game) and game.site.mole is none and not game.is_over() {
    while not game.is_over() { game.tick() }
    @enter(Outcome.of(game))
  }
}

fn App.enter(edit self, outcome: Outcome) { @keeper.enter(@place(), outcome) }

// The next dig will be on a new site.
pub fn App.leave_site(edit self) {
  @screen = :menu
  @seed = @seed +% 1
  @typing = :untouched
}

// Moving ends a pause or a hurry, so the mole only ever moves against the ordinary clock.
pub fn App.steer(edit self, direction: Direction) {
  if @watched is none and edit @screen is :digging(game) and game.site.mole is not none {
    @speed = :normal
    game.steer(direction)
  }
}

pub fn App.undo(edit self) {
  // It changes only a dig that's being played, and its speed. So it never touches the diary.
  claim if not (old self).is_playing() { identical(self, old self) }
  claim identical(self, App { ..old self, screen: @screen, speed: @speed })

  claim if (old self).is_playing() and (old self).screen is :digging(was) {
    @screen is :digging(now)
      and if was.before_last_move is some(before) {
        identical(now, before.value) and @speed == :paused(:move_taken_back)
      } else {
        identical(now, was)
          and @speed
            == :paused(if was.moves.is_empty() { :nothing_to_take_back } else { :move_stays })
      }
  }

  // The news never denies a move that's counted beside it.
  claim if (old self).is_playing() and @screen is :digging(now) and not now.moves.is_empty() {
    @speed != :paused(:nothing_to_take_back)
  }

  // It can't wipe a record, or end the dig.
  claim if (old self).screen is :digging(was) {
    @screen is :digging(now) and now.records == was.records
  }

  claim @is_playing() == (old self).is_playing()

  if @is_playing() and edit @screen is :digging(game) {
    @speed = :paused(
      if game.take_back() {
        :move_taken_back
      } else if game.moves.is_empty() {
        :nothing_to_take_back
      } else {
        :move_stays
      }
    )
  }
}

pub fn App.toggle_pause(edit self) {
  @speed = if @is_paused() { :normal } else { :paused(:plain) }
}

pub fn App.toggle_hurry(edit self) {
  @speed = if @speed is :hurried { :normal } else { :hurried }
}

// Lets one beat of real time pass. It ends early at a warning, so that a fast-forward goes at
// normal speed while soil trembles. Once the mole is caught there's nothing to wait for.
pub fn App.beat(edit self) {
  // The screen is drawn after each beat. So while the mole is free, it shows every tick of a
  // tremor, from the first to the last.
  claim if (old self).screen is :digging(was) {
    @screen is :digging(now)
      and (now.site.mole is none or every spot in 0..cell_count {
        tremor_of(now.site.cells[spot]) <= tremor_of(was.site.cells[spot]) + 1
      })
  }

  claim before Dig.tick(game) {
    not is_mole_warned(game) or ((old self).screen is :digging(was) and game.ticks == was.ticks)
  }

  // Nothing else slows it, and a tremor doesn't end a fast-forward.
  claim if (old self).screen is :digging(was) {
    @screen is :digging(now)
      and (now.ticks == was.ticks + @speed.ticks_per_beat() or now.is_over() or is_mole_warned(now))
      and @speed
        == if was.site.mole is none and old @speed is :normal { :hurried } else { old @speed }
  }

  // A dig is entered just once, when its last find is recorded, and a replay never is.
  claim Keeper.enter.calls.size
    == if (old self).screen is :digging(was)
        and @screen is :digging(now)
        and not was.is_over()
        and now.is_over()
        and @watched is none {
          1
        } else {
          0
        }

  if edit @screen is :digging(game) {
    if game.site.mole is none and @speed is :normal { @speed = :hurried }
    if game.is_over() { return }
    spec first = game
    for done in 0..@speed.ticks_per_beat() {
      invariant if done == 0 { identical(game, first) } else { not is_mole_warned(game) }
      invariant game.is_over() or game.ticks == first.ticks + done

      if @watched is some(entry) { game.follow(entry.best.moves) }
      game.tick()
      if game.has_warning() { break }
    }

    if game.is_over() and @watched is none { @enter(Outcome.of(game)) }
  }
}

spec fn tremor_of(cell: Cell) -> Int {
  if cell is :soil(soil) { soil.trembled } else { 0 }
}

spec fn is_mole_warned(game: Dig) -> Bool {
  game.site.mole is not none and any spot in 0..cell_count { tremor_of(game.site.cells[spot]) > 0 }
}

pub fn App.open_report(edit self) {
  if @screen is :digging(game) and game.is_over() { @screen = :report(game) }
}
