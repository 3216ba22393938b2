// Which screen the player is on, and how one leads to another. Nothing here uses a port.
import ./diary { Entry, Outcome, Place }
import ./dig { Dig, TimedMove }
import ./keeper { Keeper }
import ./muddle { Level, new_dig }
import ./visit { Exit, Visit }

pub type Screen =
  | menu
  | diary
  | digging(Visit)
  | report(Place, Dig)
  | replay(Replay)
  | replay_report(Place, Dig)

// The mole is steered by `moves`, and the player can only pause it or fast-forward. So a replay's
// speed is `normal`, `hurried` or a `plain` pause.
pub data Replay { visit: Visit, moves: List<TimedMove> }

// What the player has done to the site number on the menu. While it's erased, `seed` means nothing.
pub type Typing = untouched | typed | erased

pub type Digit = Int where 0 <= it <= 9

pub data App {
  seed: u32,
  typing: Typing = :untouched,
  level: Level = :garden,
  screen: Screen = :menu,
  keeper: Keeper = Keeper.new(),
  // The line that's selected on the diary page.
  selected: Size = 0,
  // The last site whose best couldn't be replayed.
  unplayable: Place? = none,
}

// Returns the site number that the menu shows, or none if it has no digits.
pub fn App.site_number(self) -> u32? {
  if @typing is :erased { none } else { @seed }
}

pub fn App.type_digit(edit self, digit: Digit) {
  kept = if @typing is :typed { Int(@seed) } else { 0 }
  @seed = u32.of(kept * 10 + digit) else return
  @typing = :typed
}

const around_pasted_number = ascii_set(" \r\n")

pub fn App.paste_number(edit self, text: Str) {
  // It never starts a dig, or touches one or the diary.
  claim identical(self, App { ..old self, seed: @seed, typing: @typing })

  number = text.trim_chars(around_pasted_number).parse_digits(10) else return
  @seed = u32.of(number) else return
  @typing = :typed
}

pub fn App.erase_digit(edit self) {
  @typing = if @seed < 10 { :erased } else { :typed }
  @seed /= 10
}

pub fn App.open_diary(edit self) {
  @screen = :diary
  @selected = 0
  @unplayable = none
}

pub fn App.start_dig(edit self, place: Place) {
  @screen = :digging(Visit { place, game: new_dig(place.level, place.seed) })
}

// The replay is tried out of sight first, so that one that would end differently is never shown.
pub fn App.start_replay(edit self, entry: Entry) {
  claim if entry.best.follows_from(new_dig(entry.place.level, entry.place.seed)) {
    @screen is :replay(replay)
      and replay.visit.place == entry.place
      and replay.moves == entry.best.moves
      and identical(replay.visit.game, new_dig(entry.place.level, entry.place.seed))
  } else {
    identical(self, App { ..old self, unplayable: entry.place })
  }

  game = new_dig(entry.place.level, entry.place.seed)
  if not entry.best.follows_from(game) {
    @unplayable = entry.place
    return
  }

  @screen = :replay(Replay {
    visit: Visit { place: entry.place, game, speed: :normal },
    moves: entry.best.moves,
  })
}

// Starts a new dig at the site that's on the screen.
pub fn App.dig_again(edit self) {
  place = match @screen {
    :menu | :diary => return
    :digging(visit) | :replay(Replay { visit, .. }) => visit.place
    :report(place, _) | :replay_report(place, _) => place
  }

  @start_dig(place)
}

// Goes back to the screen that this one is reached from. After a dig, the menu has the next site.
pub fn App.go_back(edit self) {
  match @screen {
    :menu | :diary => @screen = :menu
    :digging(Visit { place, .. }) | :report(place, _) => {
      (@level, @seed, @typing) = (place.level, place.seed +% 1, :untouched)
      @screen = :menu
    }
    :replay(_) | :replay_report(_, _) => @screen = :diary
  }
}

pub fn App.open_report(edit self) {
  match @screen {
    :digging(visit) if visit.game.is_over() => @screen = :report(visit.place, visit.game)
    :replay(Replay { visit, .. }) if visit.game.is_over() =>
      @screen = :replay_report(visit.place, visit.game)
    else => {}
  }
}

// Asks the player to confirm, if leaving would lose a dig. Returns false if there's no need.
pub fn App.ask(edit self, exit: Exit) -> Bool {
  if edit @screen is :digging(visit) and visit.is_in_play() {
    visit.speed = :asking(exit)
    return true
  }

  false
}

// Returns the exit that the player is being asked to confirm.
pub fn App.question(self) -> Exit? {
  if @screen is :digging(visit) and visit.speed is :asking(exit) { exit } else { none }
}

pub fn App.withdraw_question(edit self) {
  if edit @screen is :digging(visit) { visit.speed = :paused(:plain) }
}

// Call this before leaving a dig. Once the mole is caught nothing can change how it ends, so it's
// played out and entered.
pub fn App.finish_if_caught(edit self) {
  claim if (old self).screen is :digging(was)
      and was.game.site.mole is none
      and not was.game.is_over() {
    Keeper.enter.calls.size == 1 and @screen is :digging(now) and now.game.is_over()
  } else {
    identical(self, old self)
  }

  if edit @screen is :digging(visit) and visit.game.site.mole is none and not visit.game.is_over() {
    while not visit.game.is_over() { visit.game.tick() }
    @keeper.enter(visit.place, Outcome.of(visit.game))
  }
}

pub fn App.beat(edit self) {
  // The dig or the replay gets just one beat, so what's claimed of that holds for the screen.
  claim if (old self).screen is :digging(was) {
    @screen is :digging(now) and identical(now, after_beat(was, []))
  }

  claim if (old self).screen is :replay(was) {
    @screen is :replay(now) and identical(now.visit, after_beat(was.visit, was.moves))
  }

  // A dig is entered just once, when its last find is recorded, and a replay never is.
  claim Keeper.enter.calls.size
    == if (old self).screen is :digging(was)
        and @screen is :digging(now)
        and not was.game.is_over()
        and now.game.is_over() {
          1
        } else {
          0
        }

  match edit @screen {
    :digging(visit) => if visit.beat([]) { @keeper.enter(visit.place, Outcome.of(visit.game)) }
    :replay(replay) => _ = replay.visit.beat(replay.moves)
    else => {}
  }
}

spec fn after_beat(visit: Visit, moves: [TimedMove]) -> Visit {
  var after = copy visit
  _ = after.beat(moves)
  after
}
