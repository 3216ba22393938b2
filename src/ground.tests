import ./sketch { ground_of, looks_like }

test "the mole digs through soil, and leaves a tunnel that it can walk back along" {
  var site = ground_of(["m##"])
  expect site.burrow(:right) == :dug and site.burrow(:down) == :dug
  expect looks_like(site, ["  #", "#m#"])
  expect site.burrow(:up) == :walked
}

test "stones and the edges of the site stop the mole" {
  var site = ground_of(["mO", "O#"])
  expect site.burrow(each(Direction.all)) == :blocked
  expect looks_like(site, ["mO", "O#"])
}

test "a coin can be shoved through soil, but a pot needs a tunnel" {
  var site = ground_of(["#2m1#"])
  expect site.burrow(:left) == :blocked
  expect site.burrow(:right) == :shoved and looks_like(site, ["#2 m1"])

  site = ground_of([" 2m"])
  expect site.burrow(:left) == :shoved and looks_like(site, ["2m "])
}

test "nothing can be shoved into a stone, another find or the edge" {
  line = each("O1m", "31m", "1m")
  var site = ground_of([line])
  expect site.burrow(:left) == :blocked and looks_like(site, [line])
}

test "nothing can be shoved up or down" {
  var site = ground_of([" ", "1", "m", "3", " "])
  expect site.burrow(each(:up, :down)) == :blocked
}

test "a find rides on the mole's back, and sinks one row at a time once the mole has gone" {
  var site = ground_of(["2#", "m#", " #"])
  site.sink()
  expect looks_like(site, ["2#", "m#", " #"])

  _ = site.burrow(:right)
  site.sink()
  expect looks_like(site, [" #", "2m", " #"])

  for _ in 0..5 { site.sink() }
  expect looks_like(site, [" #", " m", "2#", "##"])
}

test "a stack of finds sinks together, and stones stay where they are" {
  var site = ground_of(["1O", "2 ", "  "])
  site.sink()
  expect looks_like(site, [" O", "1 ", "2 "])
}
