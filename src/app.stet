// Which screen the player is on, and how one leads to another. Nothing here uses a port.
import ./diary { Entry, Outcome, Site }
import ./dig { Dig, TimedMove, run_to_end }
import ./keeper { Keeper }
import ./menu { Menu }
import ./muddle { new_dig }
import ./visit { Exit, Visit }

pub data App { screen: Screen, keeper: Keeper }

// Each screen holds all that it needs, including any screen that Esc leads back to.
pub type Screen =
  | menu(Menu)
  | diary(DiaryPage)
  | digging(Visit)
  | report(Site, Dig)
  | replay(Replay, back_to: DiaryPage)
  | replay_report(Site, Dig, back_to: DiaryPage)

pub data DiaryPage {
  selected: Size = 0,
  // The last site whose best couldn't be replayed.
  unplayable: Site? = none,
  back_to: Menu,
}

// The mole is steered by `moves`, and the player can only pause it or fast-forward. So a replay's
// speed is `normal`, `hurried` or a `plain` pause.
pub data Replay { visit: Visit, moves: List<TimedMove> }

pub fn App.open_diary(edit self, menu: Menu) { @screen = :diary(DiaryPage { back_to: menu }) }

pub fn App.start_dig(edit self, site: Site) {
  @screen = :digging(Visit { site, game: new_dig(site.level, site.number) })
}

// The replay is tried out of sight first, so that one that would end differently is never shown.
pub fn App.start_replay(edit self, entry: Entry, page: DiaryPage) {
  claim if entry.best.follows_from(new_dig(entry.site.level, entry.site.number)) {
    @screen is :replay(replay, _)
      and replay.visit.site == entry.site
      and replay.moves == entry.best.moves
      and identical(replay.visit.game, new_dig(entry.site.level, entry.site.number))
  } else {
    identical(self, App {
      ..old self,
      screen: :diary(DiaryPage { ..page, unplayable: entry.site }),
    })
  }

  game = new_dig(entry.site.level, entry.site.number)
  if not entry.best.follows_from(game) {
    @screen = :diary(DiaryPage { ..page, unplayable: entry.site })
    return
  }

  visit = Visit { site: entry.site, game, speed: :normal }
  @screen = :replay(Replay { visit, moves: entry.best.moves }, page)
}

// Starts a new dig at the site that's on the screen.
pub fn App.dig_again(edit self) {
  site = match @screen {
    :menu(_) | :diary(_) => return
    :digging(visit) | :replay(Replay { visit, .. }, _) => visit.site
    :report(site, _) | :replay_report(site, _, _) => site
  }

  @start_dig(site)
}

// Goes back to the screen that this one is reached from. After a dig, the menu has the next site.
pub fn App.go_back(edit self) {
  @screen = match @screen {
    :menu(_) => return
    :diary(page) => :menu(page.back_to)
    :digging(Visit { site, .. }) | :report(site, _) => :menu(Menu.after(site))
    :replay(_, page) | :replay_report(_, _, page) => :diary(page)
  }
}

pub fn App.open_report(edit self) {
  @screen = match @screen {
    :digging(visit) if visit.game.is_over() => :report(visit.site, visit.game)
    :replay(Replay { visit, .. }, page) if visit.game.is_over() =>
      :replay_report(visit.site, visit.game, page)
    else => return
  }
}

// Asks the player to confirm, if leaving would lose a dig. Returns false if there's no need.
pub fn App.ask(edit self, exit: Exit) -> Bool {
  if edit @screen is :digging(visit) and visit.is_in_play() {
    visit.speed = :asking(exit)
    return true
  }

  false
}

// Returns the exit that the player is being asked to confirm.
pub fn App.question(self) -> Exit? {
  if @screen is :digging(visit) and visit.speed is :asking(exit) { exit } else { none }
}

pub fn App.withdraw_question(edit self) {
  if edit @screen is :digging(visit) { visit.speed = :paused(:plain) }
}

// Call this before leaving a dig. Once the mole is caught nothing can change how it ends, so it's
// played out and entered.
pub fn App.finish_if_caught(edit self) {
  claim if (old self).screen is :digging(was)
      and was.game.ground.mole is none
      and not was.game.is_over() {
    Keeper.enter.calls.size == 1 and @screen is :digging(now) and now.game.is_over()
  } else {
    identical(self, old self)
  }

  if edit @screen is :digging(visit)
      and visit.game.ground.mole is none
      and not visit.game.is_over() {
    run_to_end(edit visit.game)
    @keeper.enter(visit.site, Outcome.of(visit.game))
  }
}

pub fn App.beat(edit self) {
  // The dig or the replay gets just one beat, so what's claimed of that holds for the screen.
  claim if (old self).screen is :digging(was) {
    @screen is :digging(now) and identical(now, after_beat(was, []))
  }

  claim if (old self).screen is :replay(was, _) {
    @screen is :replay(now, _) and identical(now.visit, after_beat(was.visit, was.moves))
  }

  // A dig is entered just once, when its last find is recorded, and a replay never is.
  claim Keeper.enter.calls.size
    == if (old self).screen is :digging(was)
        and @screen is :digging(now)
        and not was.game.is_over()
        and now.game.is_over() {
          1
        } else {
          0
        }

  match edit @screen {
    :digging(visit) => if visit.beat([]) { @keeper.enter(visit.site, Outcome.of(visit.game)) }
    :replay(replay, _) => _ = replay.visit.beat(replay.moves)
    else => {}
  }
}

spec fn after_beat(visit: Visit, moves: [TimedMove]) -> Visit {
  var after = copy visit
  _ = after.beat(moves)
  after
}
