import ./sketch { ground_of }

fn wins(sketch: [Str], pace: dig.Pace) -> Bool { can_win(Dig.new(ground_of(sketch), pace), 3) }

test "the bot sinks an old find past a newer one" {
  expect wins(["####", "#3##", "####", "m##1"], 10)
}

test "the bot makes room for a pot, and shoves it off a stone" {
  expect wins(["######", "##4###", "##O###", "m####1"], 10)
}

test "the bot can't win if a find is wedged, or if there's no time" {
  expect not wins(["#####", "O4O##", "#O###", "m###1"], 10)
  expect not wins(["#3##", "####", "####", "m##1"], 1)
}
