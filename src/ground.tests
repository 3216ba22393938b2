import ./sketch { ground_of, looks_like, riddled_ground }

test "the mole digs through soil, and leaves a tunnel that it can walk back along" {
  var site = ground_of(["m##"])
  expect site.burrow(:right) == :dug and site.burrow(:down) == :dug
  expect looks_like(site, ["  #", "#m#"])
  expect site.burrow(:up) == :walked
}

test "stones and the edges of the site stop the mole" {
  var site = ground_of(["mO", "O#"])
  expect site.burrow(each(Direction.all)) == :blocked
  expect looks_like(site, ["mO", "O#"])
}

test "a coin can be shoved through soil, but a pot needs a tunnel" {
  var site = ground_of(["#2m1#"])
  expect site.burrow(:left) == :blocked
  expect site.burrow(:right) == :shoved and looks_like(site, ["#2 m1"])

  site = ground_of([" 2m"])
  expect site.burrow(:left) == :shoved and looks_like(site, ["2m "])
}

test "nothing can be shoved into a stone, another find or the edge" {
  line = each("O1m", "31m", "1m")
  var site = ground_of([line])
  expect site.burrow(:left) == :blocked and looks_like(site, [line])
}

test "nothing can be shoved up or down" {
  var site = ground_of([" ", "1", "m", "3", " "])
  expect site.burrow(each(:up, :down)) == :blocked
}

test "a find rides on the mole's back, and sinks one row at a time once the mole has gone" {
  var site = ground_of(["2#", "m#", " #"])
  _ = site.sink()
  expect looks_like(site, ["2#", "m#", " #"])

  _ = site.burrow(:right)
  _ = site.sink()
  expect looks_like(site, [" #", "2m", " #"])

  for _ in 0..5 { _ = site.sink() }
  expect looks_like(site, [" #", " m", "2#", "##"])
}

test "a stack of finds sinks together, and stones stay where they are" {
  var site = ground_of(["1O", "2 ", "  "])
  _ = site.sink()
  expect looks_like(site, [" O", "1 ", "2 "])
}

test "a pot can be shoved through loose soil, and the mole walks through it" {
  var site = ground_of([".2.m"])
  expect site.burrow(:left) == :walked and site.burrow(:left) == :shoved
}

test "falling soil is no obstacle to the mole, or to a pot" {
  var site = ground_of(["m#####", "#     "])
  strain_for(edit site, 31)
  expect site.burrow(:right) == :walked

  site = ground_of(["m2#####", "##     "])
  strain_for(edit site, 31)
  expect site.burrow(:right) == :shoved and looks_like(site, [" m2vvvv"])
}

fn strain_for(edit site: Ground, ticks: Int) {
  for _ in 0..ticks { site.strain() }
}

test "a span of four stays up for good, however its neighbors are held" {
  sketch = each(["#########", "    #    "], ["####O####", "         "], ["####1####", "         "])
  var site = ground_of(sketch)
  strain_for(edit site, 100)
  expect looks_like(site, sketch)
}

test "a span doesn't carry on from the end of one row to the start of the next" {
  sketch = ["################", "#############   ", "   #############"]
  var site = ground_of(sketch)
  strain_for(edit site, 100)
  expect looks_like(site, sketch)
}

test "a span of five trembles for thirty ticks, and then falls and lies loose" {
  var site = ground_of(["#######", "#     #", "# #####"])
  for _ in 0..30 {
    site.strain()
    expect looks_like(site, ["#~~~~~#", "#     #", "# #####"])
  }

  site.strain()
  expect looks_like(site, ["#vvvvv#", "#     #", "# #####"])

  for _ in 0..3 { expect not site.sink() }
  expect looks_like(site, ["#     #", "# ....#", "#.#####"])
}

test "a span that's propped in time stops trembling" {
  var site = ground_of(["######", "     1m"])
  strain_for(edit site, 29)
  _ = site.burrow(:left)
  site.strain()
  expect looks_like(site, ["#######", "    1m "])
}

test "soil that falls on the mole lands on its back" {
  var site = ground_of(["#####", "  m  "])
  strain_for(edit site, 31)
  expect site.sink() and not site.sink()
  expect looks_like(site, ["  .  ", "..m.."])
}

test "a cave-in works its way up, and undermines a find that it reaches" {
  var site = ground_of(["##2##", "#####", "#####", "     "])
  for _ in 0..100 {
    site.strain()
    _ = site.sink()
  }

  expect looks_like(site, ["## ##", "  2  ", ".....", "....."])
}

test "neither the mole nor a find can get into the trench" {
  var site = ground_of(["#1m", "###"])
  _ = site.scrape()
  expect site.burrow(:left) == :blocked

  site = ground_of(["#", "m"])
  _ = site.scrape()
  expect site.burrow(:up) == :blocked
}

test "the trowel catches a mole that's in its way" {
  var site = ground_of(["m#"])
  expect site.scrape() is none and site.mole is none
  expect site.burrow(:right) == :blocked and looks_like(site, ["_#"])
}

test "finds and falling soil end up packed on the floor of their shafts, in the same order" (
  seed: u32,
) {
  var site = riddled_ground(seed)
  strain_for(edit site, 31)

  // Going up each column, whatever can fall takes the lowest place that's free above a floor.
  var expected = copy site.cells
  for column in 0..16 {
    var free = 17
    for row in reverse 0..18 {
      cell = site.cells[spot_at(column, row)]
      if cell is :soil(_) | :stone or site.mole == spot_at(column, row) {
        free = row - 1
      } else if cell is not :tunnel {
        expected[spot_at(column, row)] = :tunnel
        expected[spot_at(column, free)] = if cell is :falling_soil { loose_soil } else { cell }
        free -= 1
      }
    }
  }

  for _ in 0..18 { _ = site.sink() }
  expect site.cells == expected
}
