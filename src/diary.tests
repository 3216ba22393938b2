import ./finds { Find }
import ./grid

// The three newest finds lie in these layers. The moves all go one way, which tells ties apart.
pub fn outcome_of(layers: [Int; 3], moves: Size, direction: grid.Direction = :down) -> Outcome {
  Outcome {
    records: List.filled_by(3, i => Record { find: Find.all[i], layer: layers[i] }),
    moves: List.filled_by(moves, i => TimedMove { tick: i * 5, direction }),
  }
}

const garden = Site { level: :garden, number: 42 }
const market = Site { level: :market, number: 42 }

test "the penalty counts first, then the sharing, and then the moves" {
  worst_first = [
    outcome_of([3, 2, 1], 0),
    outcome_of([2, 2, 1], 1),
    outcome_of([2, 1, 3], 2),
    outcome_of([1, 1, 1], 3),
    outcome_of([1, 1, 2], 4),
    outcome_of([1, 2, 3], 9),
    outcome_of([1, 2, 3], 8),
  ]

  (earlier, later) = (each(0..7), each(0..7))
  var diary = Diary.new()
  expect diary.enter(garden, worst_first[earlier]) == :first
  expect (diary.enter(garden, worst_first[later]) is :new_best) == (later > earlier)
  expect diary.entries == [Entry { site: garden, digs: 2, best: worst_first[max(earlier, later)] }]
}

test "a tie keeps the earlier dig, but is counted and brings its site to the top" {
  var diary = Diary.new()
  _ = diary.enter(garden, outcome_of([2, 1, 3], 2, :down))
  _ = diary.enter(market, outcome_of([1, 2, 3], 1))
  expect diary.enter(garden, outcome_of([1, 3, 2], 2, :up))
    == :no_better(Score { penalty: 1, sharing: 0, moves: 2 })
  expect diary.entries.map(entry => (entry.site, entry.digs)) == [(garden, 2), (market, 1)]
  expect diary.entries[0].best == outcome_of([2, 1, 3], 2, :down)
}

test "a level's perfect sites are counted once each, and a worse dig doesn't take one away" {
  var diary = Diary.new()
  for layers in [[1, 2, 3], [1, 2, 4], [3, 2, 1]] { _ = diary.enter(garden, outcome_of(layers, 5)) }
  _ = diary.enter(Site { level: :garden, number: 7 }, outcome_of([1, 2, 3], 5))
  _ = diary.enter(market, outcome_of([1, 1, 2], 5))
  expect Level.all.map(level => diary.perfect_count(level)) == [2, 0, 0]
}

test "a score is put in words" {
  expect outcome_of([2, 2, 1], 2).score().text() == "penalty 2, 2 sharing, 2 moves"
  expect outcome_of([1, 2, 3], 1).score().text() == "penalty 0, 0 sharing, 1 move"
}
