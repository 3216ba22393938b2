import ./player { at_site, every_key, pasted }

fn penalty_of(found: [(Find, Int)]) -> Int {
  penalty(found.map(((find, layer)) => Record { find, layer }))
}

test "finds that get older with depth cost nothing" {
  expect penalty_of([]) == 0
  expect penalty_of([(:beaker, 1)]) == 0
  expect penalty_of([(:teapot, 2), (:denarius, 3), (:stater, 4), (:beaker, 18)]) == 0
}

test "every muddled pair costs one, however far apart they are" {
  expect penalty_of([(:beaker, 1), (:teapot, 18)]) == 1
  expect penalty_of([(:beaker, 1), (:teapot, 2), (:denarius, 3)]) == 2
  expect penalty_of([(:beaker, 1), (:stater, 2), (:denarius, 3), (:teapot, 4)]) == 6
}

test "finds in the same layer aren't above each other" {
  expect penalty_of([(:beaker, 5), (:teapot, 5), (:denarius, 5)]) == 0
  expect penalty_of([(:beaker, 5), (:denarius, 5), (:teapot, 6)]) == 2
}

test "the penalty is what a count of each pair gives, in any order" (records: List<Record>) {
  var pairs = 0
  for i, a in records {
    for b in records[..i] {
      if a.layer != b.layer and a.find != b.find {
        if (a.layer < b.layer) == (a.find.year < b.find.year) { pairs += 1 }
      }
    }
  }

  expect penalty(records) == pairs and penalty(records.reversed()) == pairs
}

test "both finds of a muddled pair are out of order, and no others" {
  records = [
    Record { find: :teapot, layer: 1 },
    Record { find: :beaker, layer: 2 },
    Record { find: :denarius, layer: 3 },
  ]
  expect records.filter(record => record.is_out_of_order(records)) == records[1..]
}

test "no key or paste changes a record" {
  var player = at_site(["4##", "###", "#m#", "###", "1##"], 5)
  player.press("d")
  player.wait(5)
  player.press(each("", "a", "aq"))
  records = player.game().records
  expect records.size == 1
  for key in every_key() + [pasted("u")] {
    var after = copy player
    after.press(key)
    expect after.game().records == records
  }
}
