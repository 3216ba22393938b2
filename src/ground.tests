import ./sketch { ground_of, looks_like }

test "the mole digs through soil, and leaves a tunnel that it can walk back along" {
  var site = ground_of(["m##"])
  expect site.burrow(:right) == :dug and site.burrow(:down) == :dug
  expect looks_like(site, ["  #", "#m#"])
  expect site.burrow(:up) == :walked
}

test "stones and the edges of the site stop the mole" {
  var site = ground_of(["mO", "O#"])
  expect site.burrow(each(Direction.all)) == :blocked
  expect looks_like(site, ["mO", "O#"])
}
