import random
import ./sketch { ground_of, looks_like, riddled_ground }

fn tick_for(edit game: Dig, ticks: Int) {
  for _ in 0..ticks { game.tick() }
}

test "the diggers clear a cell at a time at their pace, and turn around at the end of a layer" {
  var game = Dig.new(ground_of(["#O", "##", "1#"]), 5)
  tick_for(edit game, 14)
  expect looks_like(game.ground, ["__#", "###"])

  tick_for(edit game, 1 + 5 * 15)
  expect looks_like(game.ground, ["________________", "##############__"])
}

test "finds are recorded in the order found, and the dig ends at the last one" {
  var game = Dig.new(ground_of(["#4#", "1#3", "###", "#2#"]), 1)
  run_to_end(edit game)
  expect game.records.map(record => (record.find, record.layer))
    == [(:beaker, 1), (:viking_penny, 2), (:trolley_token, 2), (:fondue_pot, 4)]

  scraped = game.ground.scraped
  tick_for(edit game, 10)
  expect game.ground.scraped == scraped
}

test "a find that's undermined in time is recorded where it sank to" {
  var game = Dig.new(ground_of(["##4", "##m", "## "]), 5)
  game.steer(:left)
  run_to_end(edit game)
  expect game.records == [Record { find: :beaker, layer: 3 }]
}

test "a falling find only gets away if it drops before the trowel comes" {
  var game = Dig.new(ground_of(["##4", "## ", "## "]), 1)
  tick_for(edit game, 3)
  expect game.records.is_empty()

  game = Dig.new(ground_of(["#4", "# ", "# "]), 1)
  run_to_end(edit game)
  expect game.records == [Record { find: :beaker, layer: 1 }]
}

const slow = 1000

test "the first key moves the mole at once, and a held key digs a cell every three ticks" {
  var game = Dig.new(ground_of(["m", "#", "1"]), slow)
  game.steer(:right)
  expect looks_like(game.ground, [" m#"])

  for _ in 0..9 {
    for _ in 0..5 { game.steer(:right) }
    game.tick()
  }

  tick_for(edit game, 10)
  expect looks_like(game.ground, ["    m#"])
}

test "a step takes 0.1 s in a tunnel or loose soil, 0.15 s in firm soil and 0.2 s with a shove" {
  (line, time) = each(("m ", 100ms), ("m.", 100ms), ("m#", 150ms), ("m3", 200ms), ("mO", 0ms))
  var game = Dig.new(ground_of([line, "#", "1"]), slow)
  game.steer(:right)
  while game.activity is not :idle { game.tick() }
  expect tick_time * game.ticks == time
}

test "a find sinks a row every tenth of a second" {
  var game = Dig.new(ground_of(["1", " ", " ", " "]), slow)
  for layer in [1, 2, 2, 3, 3, 4, 4, 4, 4] {
    game.tick()
    expect game.forecast() == [Record { find: :trolley_token, layer }]
  }
}

test "the mole faces the way that it last tried to go, left or right" {
  var game = Dig.new(ground_of(["#m", "#", "1"]), slow)
  for (direction, is_left) in [
    (Direction.left, true),
    (Direction.down, true),
    (Direction.right, false),
    (Direction.up, false),
  ] {
    game.steer(direction)
    tick_for(edit game, 4)
    expect game.is_facing_left == is_left
  }
}

test "a busy mole takes the latest key next" {
  var game = Dig.new(ground_of(["m", "#", "1"]), slow)
  for direction in [Direction.right, :right, :down] { game.steer(direction) }
  tick_for(edit game, 10)
  expect looks_like(game.ground, ["  #", "#m#"])
}

test "a cave-in dazes a mole that's under it for a second" {
  var game = Dig.new(ground_of(["#####", "  m  ", "1####"]), slow)
  tick_for(edit game, 31)
  expect game.activity is :idle

  tick_for(edit game, 20)
  game.steer(:down)
  game.tick()
  expect looks_like(game.ground, ["  .  ", "..m..", "1####"])

  game.steer(:down)
  expect looks_like(game.ground, ["  .  ", ".. ..", "1#m##"])
}

test "a cave-in dazes a busy mole too, and it forgets its next key" {
  var game = Dig.new(ground_of(["#####", " m   ", "1####"]), slow)
  tick_for(edit game, 31)
  for direction in [Direction.right, :down] { game.steer(direction) }
  game.tick()
  expect game.activity is :dazed(_)

  game.steer(:down)
  tick_for(edit game, 25)
  expect game.activity is :idle and looks_like(game.ground, ["  .  ", "..m..", "1####"])
}

test "the mole is in danger only once the diggers reach its layer" {
  var game = Dig.new(ground_of(["#", "m", "1"]), 1)
  for ticks in 0..40 {
    expect game.is_mole_in_danger() == (16 <= ticks < 32)
    game.tick()
    if game.is_over() { break }
  }
}

test "a find that's open to the sky can still be sunk, until the trowel takes its own cell" {
  var game = Dig.new(ground_of(["##", "1#", "#m"]), 5)
  tick_for(edit game, 5 * columns)
  expect looks_like(game.ground, ["__", "1#", "#m"])

  game.steer(:left)
  game.steer(:right)
  run_to_end(edit game)
  expect game.records == [Record { find: :trolley_token, layer: 3 }]
}

test "walking, digging and shoving are moves, each at the tick when it's made" {
  var game = Dig.new(ground_of(["m #3", "#", "1"]), slow)
  for _ in 0..3 {
    game.steer(:right)
    tick_for(edit game, 5)
  }

  expect looks_like(game.ground, ["   m3"])
  expect game.moves.map(move => (move.tick, move.direction))
    == [(0, :right), (5, :right), (10, :right)]
}

test "a blocked or forgotten key isn't a move, and a remembered one is, once it's followed" {
  var game = Dig.new(ground_of(["m", "#", "1"]), slow)
  for direction in [Direction.left, :right, :right, :down] { game.steer(direction) }
  tick_for(edit game, 10)
  expect game.moves.map(move => (move.tick, move.direction)) == [(0, :right), (3, :down)]
}

test "moves stop counting when the last find is recorded, even in the same tick" {
  var game = Dig.new(ground_of(["1", "#m"]), 3)
  is_remembered = each(false, true)
  game.steer(:right)
  if is_remembered { game.steer(:right) }
  run_to_end(edit game)
  game.steer(:right)
  expect looks_like(game.ground, ["_###", "#  m"]) and game.moves.size == 1
}

test "moves are taken back one at a time, each to the moment before it, as far as the first" {
  var game = Dig.new(ground_of(["###", "#3#", "m##", "#", "1"]), 4), earlier = List<Dig>()
  for direction in [Direction.right, :down, :left] {
    tick_for(edit game, 5)
    earlier.push(game)
    game.steer(direction)
  }

  tick_for(edit game, 7)
  for was in reverse earlier { expect game.take_back() and game == was }
  expect not game.take_back() and game == earlier[0]
}

test "a blocked key isn't taken back, and the mole faces as it did before its move" {
  var game = Dig.new(ground_of(["mO", "#O", "#", "1"]), slow)
  for direction in [Direction.left, :down, :right] {
    game.steer(direction)
    tick_for(edit game, 5)
  }

  expect game.take_back() and game.ticks == 5 and game.moves.is_empty() and game.is_facing_left
}

test "taking back forgets a remembered key, whether or not it has been followed" {
  var game = Dig.new(ground_of(["m", "#", "1"]), slow)
  for direction in [Direction.right, :down] { game.steer(direction) }
  (ticks, back_to, line) = each((2, 0, "m#"), (3, 3, " m"), (9, 3, " m"))
  tick_for(edit game, ticks)
  expect game.take_back() and game.ticks == back_to and game.activity is :idle

  tick_for(edit game, 10)
  expect looks_like(game.ground, [line, "##"])
}

test "a move from before a find was recorded can't be taken back, but a later one can" {
  var game = Dig.new(ground_of(["3", "#", "m", "#1"]), 3)
  game.steer(:right)
  var with_no_key = copy game
  game.steer(:right)  // This is followed in the tick that records the find, just after it.
  tick_for(edit with_no_key, 3)
  tick_for(edit game, 5)
  expect game.moves.size == 2 and game.take_back() and game == with_no_key
  expect not game.take_back() and game == with_no_key and game.records.size == 1
}

test "every move of a whole dig at full speed can be taken back" {
  var sketch = List.filled(17, "#"[..])
  sketch.push("1m ")
  start = Dig.new(ground_of(sketch), 12)
  var game = copy start
  for move in 0..1720 {
    game.steer(if move % 2 == 0 { :right } else { :left })
    tick_for(edit game, 2)
  }

  expect game.moves.size == 1716  // The trench blocked the last few keys.
  for _ in 0..1716 { expect game.take_back() }
  expect game == start
}

// The slow way to the moment before the last move: dig afresh, and stop when that's due.
fn dug_until_last(start: Dig, moves: [TimedMove]) -> Dig {
  var game = copy start
  while game.ticks < moves[moves.size - 1].tick {
    game.follow(moves)
    game.tick()
  }

  game
}

test "taking back gives the dig that never had that move, unless a record would go" (seed: u32) {
  start = Dig.new(riddled_ground(seed), 3)
  var game = copy start, rng = random.new(seed)
  for _ in 0..60 {
    for _ in 0..rng.below(3) { game.steer(Direction.all[rng.below(4)]) }
    tick_for(edit game, rng.below(8))
    while rng.chance(0.25) {
      was = copy game
      expected = if was.moves.is_empty() { was } else { dug_until_last(start, was.moves) }
      if was.moves.is_empty() or expected.records != was.records {
        expect not game.take_back() and game.ground == was.ground and game.ticks == was.ticks
      } else {
        expect game.take_back() and game.ground == expected.ground and game.moves == expected.moves
        expect game.ticks == expected.ticks and game.activity == expected.activity
      }

      expect game.records == was.records
    }
  }
}
