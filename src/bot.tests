import ./sketch { ground_of }

fn wins(sketch: [Str], pace: dig.Pace) -> Bool { can_win(Dig.new(ground_of(sketch), pace), 3) }

test "the bot sinks an old find past a newer one" {
  expect wins(["####", "#3##", "####", "m##1"], 10)
}

test "the bot makes room for a pot, and shoves it off a stone" {
  expect wins(["######", "##4###", "##O###", "m####1"], 10)
}

test "the bot can't win if a find is wedged, or if there's no time" {
  expect not wins(["#####", "O4O##", "#O###", "m###1"], 10)
  expect not wins(["#3##", "####", "####", "m##1"], 1)
}

test "the bot parts two finds that share a layer" {
  expect wins(["####", "#1#3", "####", "m###"], 10)
}

test "the bot can't win if two finds are stuck in one layer, though the penalty is 0" {
  expect not wins(["#####", "O1O3O", "#O#O#", "m####"], 10)
}

test "a dig is played out with a key in each quarter of a second, and then to its end" {
  // The trowel takes the coin at tick 15, and the third key comes at tick 10.
  start = Dig.new(ground_of(["##1", "#m#"]), 5)
  (keys, layer): (Keys, Int) = each(([:right, none, :right], 2), ([:right, none, none, :right], 1))
  expect played_out(start, keys).records.map(record => record.layer) == [layer]
}
