fn records_of(found: [(Find, Int)]) -> List<Record> {
  found.map(((find, layer)) => Record { find, layer })
}

fn told(found: [(Find, Int)]) -> List<Text> {
  history(records_of(found)).map(paragraph => {
    if paragraph.aside is some(remark) { "{paragraph.story} {remark}" } else { paragraph.story }
  })
}

test "a site that's in order gives a sensible history" {
  expect told([(:fondue_pot, 2), (:groat, 5), (:denarius, 9)]) == [
    "Most recently, the whole town went mad for fondue.",
    "Before that, Henry VIII closed the abbey.",
    "It all began when the Romans built the baths.",
  ]
}

test "a muddled site is told as it was found, and explained away" {
  expect told([(:denarius, 2), (:trolley_token, 5), (:viking_penny, 5)]) == [
    "Most recently, the Romans built the baths.",
    "Before that, a superstore opened on the ring road. That's where the Romans got the idea of loyalty cards.",
    "That same afternoon, the Vikings burned the place down. To the Romans, pillage must have seemed quaint.",
  ]
}

test "the openings and asides take turns, and the nearest older find above gets the credit" {
  found: List<(Find, Int)> = [
    (:beaker, 1),
    (:denarius, 2),
    (:groat, 3),
    (:mead_jug, 4),
    (:teapot, 5),
    (:sixpence, 6),
  ]
  expect told(found)[2..] == [
    "Earlier still, Henry VIII closed the abbey. To the Romans, divorce must have seemed quaint.",
    "Further back, the Saxons threw a very long feast. Sadly, the Romans lost the secret of mead.",
    "Long before, the Georgians took up tea and gossip. No wonder the Saxons grew up tired of enormous wigs.",
    "It all began when the Home Guard dug up the green. That's where the Georgians got the idea of powdered egg.",
  ]
}

test "there's an aside somewhere exactly when there's a penalty" (records: List<Record>) {
  expect history(records).any(paragraph => paragraph.aside is not none) == (penalty(records) > 0)
}

test "every find has a story of its own" {
  expect Set.of(Find.all.map(find => told([(find, 1)])[0])).size == Find.all.size
}

test "the best verdict needs no penalty, and a layer for each find" {
  expect verdict(records_of([(:teapot, 1), (:beaker, 2)])) == :flawless
  expect verdict(records_of([(:teapot, 2), (:beaker, 2)])) == :crowded
}

test "the verdict worsens with the penalty" {
  // The oldest find is on top of this many others, which are in order.
  (pairs, expected) =
    each((1, Verdict.doubtful), (2, :doubtful), (3, :muddled), (6, :muddled), (7, :absurd))
  below = List.filled_by(pairs, i => (Find.all[i], i + 2))
  expect verdict(records_of([(Find.gruel_pot, 1)] + below)) == expected
}
