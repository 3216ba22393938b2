// The mole's diary: how often it has dug each site, and its best dig there.
import bytes { Bytes }
import ./dig { Dig, TimedMove }
import ./muddle { Level }
import ./records { Record, penalty, sharing_count }
import ./report

// Names a site. A number gives a different one at each level.
pub data Site { level: Level, number: u32 }

// How a finished dig ended, and the moves that led there.
pub data Outcome { records: List<Record>, moves: List<TimedMove> }

pub data Score { penalty: Int, sharing: Int, moves: Int }

pub type Digs = Int where it >= 1

pub data Entry { site: Site, digs: Digs, best: Outcome }

// How a dig compares with the earlier ones at its site.
pub type Standing = first | new_best | no_better(best: Score)

pub type Diary {
  // The last entered comes first.
  pub readonly entries: List<Entry> = [],
}
  // No site has two entries.
  // allow(slow-guard): each entry takes a whole dig to make, so there are thousands at most.
  claim every i in 0..@entries.size {
    every j in 0..i { @entries[i].site != @entries[j].site }
  }

  claim every method { keeps_entries(old self, self) }

pub Diary is Bytes { is_saved = true }

// The file knows these two fields by the names that they had when it was first written.
pub Entry is Bytes { site as "place" }
pub Site is Bytes { number as "seed" }

// No entry is lost, no dig goes uncounted, and a best only gives way to a strictly better one.
pub spec fn keeps_entries(before: Diary, after: Diary) -> Bool {
  every was in before.entries {
    any now in after.entries {
      now.site == was.site
        and now.digs >= was.digs
        and (now.best == was.best or is_strictly_better(now.best, was.best))
    }
  }
}

// README.md's order, kept apart from `Score.beats` so that a slip there can't change both.
spec fn is_strictly_better(a: Outcome, b: Outcome) -> Bool {
  if penalty(a.records) != penalty(b.records) {
    penalty(a.records) < penalty(b.records)
  } else if sharing_count(a.records) != sharing_count(b.records) {
    sharing_count(a.records) < sharing_count(b.records)
  } else {
    a.moves.size < b.moves.size
  }
}

pub fn Diary.new() -> Diary { Diary {} }

pub fn Diary.enter(edit self, site: Site, take outcome: Outcome) -> Standing {
  // The site comes first, and the others keep their entries and their order.
  claim @entries.size > 0 and @entries[0].site == site
  claim @entries[1..] == (old @entries).filter(entry => entry.site != site)

  claim if (old @entries).all(entry => entry.site != site) {
    result is :first and @entries[0].digs == 1 and @entries[0].best == old outcome
  }

  claim every was in old @entries {
    if was.site == site {
      @entries[0].digs == was.digs + 1
        and if is_strictly_better(old outcome, was.best) {
          result is :new_best and @entries[0].best == old outcome
        } else {
          result == :no_better(was.best.score()) and @entries[0].best == was.best
        }
    }
  }

  (standing, entry) = match @entry_at(site) {
    none => (Standing.first, Entry { site, digs: 1, best: outcome })
    some(was) if outcome.score().beats(was.best.score()) =>
      (Standing.new_best, Entry { site, digs: was.digs + 1, best: outcome })
    some(was) => (Standing.no_better(was.best.score()), Entry { ..was, digs: was.digs + 1 })
  }

  @entries.retain(other => other.site != site)
  @entries.insert(0, entry)
  standing
}

pub fn Diary.entry_at(self, site: Site) -> read Entry? {
  @entries.first_where(entry => entry.site == site)
}

// Returns how many of the level's sites have earned the best verdict.
pub fn Diary.perfect_count(self, level: Level) -> Int {
  @entries.count(entry => entry.site.level == level and entry.best.is_perfect())
}

pub fn Outcome.of(game: Dig) -> Outcome { Outcome { records: game.records, moves: game.moves } }

// Says whether replaying these moves makes every one of them on time, and gives these records.
pub fn Outcome.follows_from(self, start: Dig) -> Bool {
  var game = copy start
  while not game.is_over() {
    game.follow(@moves)
    game.tick()
  }

  Outcome.of(game) == self
}

pub fn Outcome.is_perfect(self) -> Bool { report.verdict(@records) is :flawless }

pub fn Outcome.score(self) -> Score {
  Score { penalty: penalty(@records), sharing: sharing_count(@records), moves: @moves.size }
}

fn Score.beats(self, other: Score) -> Bool {
  (@penalty, @sharing, @moves) < (other.penalty, other.sharing, other.moves)
}

pub fn Score.text(self) -> Text {
  "penalty {@penalty}, {@sharing} sharing, {@moves.with_noun("move")}"
}
