import ./sketch { ground_of, looks_like, riddled_ground }

test "the mole digs through soil, and leaves a tunnel that it can walk back along" {
  var ground = ground_of(["m##"])
  expect ground.burrow(:right) == :dug and ground.burrow(:down) == :dug
  expect looks_like(ground, ["  #", "#m#"])
  expect ground.burrow(:up) == :walked
}

test "stones and the edges of the site stop the mole" {
  var ground = ground_of(["mO", "O#"])
  expect ground.burrow(each(Direction.all)) == :blocked
  expect looks_like(ground, ["mO", "O#"])
}

test "a coin can be shoved through soil, but a pot needs a tunnel" {
  var ground = ground_of(["#2m1#"])
  expect ground.burrow(:left) == :blocked
  expect ground.burrow(:right) == :shoved and looks_like(ground, ["#2 m1"])

  ground = ground_of([" 2m"])
  expect ground.burrow(:left) == :shoved and looks_like(ground, ["2m "])
}

test "nothing can be shoved into a stone, another find or the edge" {
  line = each("O1m", "31m", "1m")
  var ground = ground_of([line])
  expect ground.burrow(:left) == :blocked and looks_like(ground, [line])
}

test "nothing can be shoved up or down" {
  var ground = ground_of([" ", "1", "m", "3", " "])
  expect ground.burrow(each(:up, :down)) == :blocked
}

test "a find rides on the mole's back, and sinks one row at a time once the mole has gone" {
  var ground = ground_of(["2#", "m#", " #"])
  _ = ground.sink()
  expect looks_like(ground, ["2#", "m#", " #"])

  _ = ground.burrow(:right)
  _ = ground.sink()
  expect looks_like(ground, [" #", "2m", " #"])

  for _ in 0..5 { _ = ground.sink() }
  expect looks_like(ground, [" #", " m", "2#", "##"])
}

test "a stack of finds sinks together, and stones stay where they are" {
  var ground = ground_of(["1O", "2 ", "  "])
  _ = ground.sink()
  expect looks_like(ground, [" O", "1 ", "2 "])
}

test "a pot can be shoved through loose soil, and the mole walks through it" {
  var ground = ground_of([".2.m"])
  expect ground.burrow(:left) == :walked and ground.burrow(:left) == :shoved
}

test "falling soil is no obstacle to the mole, or to a pot" {
  var ground = ground_of(["m#####", "#     "])
  strain_for(edit ground, 31)
  expect ground.burrow(:right) == :walked

  ground = ground_of(["m2#####", "##     "])
  strain_for(edit ground, 31)
  expect ground.burrow(:right) == :shoved and looks_like(ground, [" m2vvvv"])
}

fn strain_for(edit ground: Ground, ticks: Int) {
  for _ in 0..ticks { ground.strain() }
}

test "a span of four stays up for good, however its neighbors are held" {
  sketch = each(["#########", "    #    "], ["####O####", "         "], ["####1####", "         "])
  var ground = ground_of(sketch)
  strain_for(edit ground, 100)
  expect looks_like(ground, sketch)
}

test "a span doesn't carry on from the end of one row to the start of the next" {
  sketch = ["################", "#############   ", "   #############"]
  var ground = ground_of(sketch)
  strain_for(edit ground, 100)
  expect looks_like(ground, sketch)
}

test "a span of five trembles for thirty ticks, and then falls and lies loose" {
  var ground = ground_of(["#######", "#     #", "# #####"])
  for _ in 0..30 {
    ground.strain()
    expect looks_like(ground, ["#~~~~~#", "#     #", "# #####"])
  }

  ground.strain()
  expect looks_like(ground, ["#vvvvv#", "#     #", "# #####"])

  for _ in 0..3 { expect not ground.sink() }
  expect looks_like(ground, ["#     #", "# ....#", "#.#####"])
}

test "a span that's propped in time stops trembling" {
  var ground = ground_of(["######", "     1m"])
  strain_for(edit ground, 29)
  _ = ground.burrow(:left)
  ground.strain()
  expect looks_like(ground, ["#######", "    1m "])
}

test "soil that falls on the mole lands on its back" {
  var ground = ground_of(["#####", "  m  "])
  strain_for(edit ground, 31)
  expect ground.sink() and not ground.sink()
  expect looks_like(ground, ["  .  ", "..m.."])
}

test "a cave-in works its way up, and undermines a find that it reaches" {
  var ground = ground_of(["##2##", "#####", "#####", "     "])
  for _ in 0..100 {
    ground.strain()
    _ = ground.sink()
  }

  expect looks_like(ground, ["## ##", "  2  ", ".....", "....."])
}

test "neither the mole nor a find can get into the trench" {
  var ground = ground_of(["#1m", "###"])
  _ = ground.scrape()
  expect ground.burrow(:left) == :blocked

  ground = ground_of(["#", "m"])
  _ = ground.scrape()
  expect ground.burrow(:up) == :blocked
}

test "the trowel catches a mole that's in its way" {
  var ground = ground_of(["m#"])
  expect ground.scrape() is none and ground.mole is none
  expect ground.burrow(:right) == :blocked and looks_like(ground, ["_#"])
}

test "finds and falling soil end up packed on the floor of their shafts, in the same order" (
  seed: u32,
) {
  var ground = riddled_ground(seed)
  strain_for(edit ground, 31)

  // Going up each column, whatever can fall takes the lowest place that's free above a floor.
  var expected = copy ground.cells
  for column in 0..16 {
    var free = 17
    for row in reverse 0..18 {
      cell = ground.cells[spot_at(column, row)]
      if cell is :soil(_) | :stone or ground.mole == spot_at(column, row) {
        free = row - 1
      } else if cell is not :tunnel {
        expected[spot_at(column, row)] = :tunnel
        expected[spot_at(column, free)] = if cell is :falling_soil { loose_soil } else { cell }
        free -= 1
      }
    }
  }

  for _ in 0..18 { _ = ground.sink() }
  expect ground.cells == expected
}
