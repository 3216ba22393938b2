import ./dig { run_to_end }
import ./grid { Direction, neighbor }
import ./player { at_menu }

// This skips the bot, which takes much longer than the rest.
fn proposal(level: Level, site_number: u32) -> Dig {
  var rng = random.new(site_number)
  lay_out(level, edit rng)
}

test "a new site has different finds in different layers, and half its pairs or more are muddled" (
  level: Level,
  site_number: u32,
) {
  lying = proposal(level, site_number).forecast()
  count = level.find_count
  expect lying.size == count
  expect Set.of(lying.map(record => record.find)).size == count
  expect Set.of(lying.map(record => record.layer)).size == count
  expect penalty(lying) * 4 >= count * (count - 1)
}

test "there's room to sink every find to a layer of its own, in order" (
  level: Level,
  site_number: u32,
) {
  var layer = 0
  for record in proposal(level, site_number).forecast().sorted_by(record => -record.find.year) {
    layer = max(layer + 1, record.layer)
  }

  expect layer <= rows
}

test "every find starts with soil on both sides" (level: Level, site_number: u32) {
  ground = proposal(level, site_number).ground
  for spot, cell in ground.cells {
    if cell is not :find(_) { continue }
    for side in [Direction.left, :right] {
      expect neighbor(spot, side) is some(beside) and ground.cells[beside] is :soil(_) | :tunnel
    }
  }
}

test "a layer takes 9.6, 8.8 or 8 seconds, by level" {
  (level, time) = each((Level.garden, 9.6s), (Level.market, 8.8s), (Level.bypass, 8s))
  var game = new_dig(level, 1)
  while game.ground.scraped < columns { game.tick() }
  expect dig.tick_time * game.ticks == time
}

test "no stone touches another, or the mole's burrow" (level: Level, site_number: u32) {
  ground = proposal(level, site_number).ground
  spots =
    List.filled_by(cell_count, spot => spot).filter(spot => ground.cells[spot] is :stone | :tunnel)
  for i, a in spots {
    for b in spots[..i] {
      expect (row_of(a) - row_of(b)).abs() > 1 or (column_of(a) - column_of(b)).abs() > 1
    }
  }
}

test "finds start below the top three layers" (level: Level, site_number: u32) {
  expect proposal(level, site_number).forecast().all(record => record.layer > 3)
}

// A stone is left out where it would get in the way, so a single site may have fewer.
test "most sites have their level's stones, and a stone under the oldest find" {
  level = each(Level.all)
  var stones = 0, snagged = 0
  for site_number in 0..100 {
    game = proposal(level, u32(site_number))
    cells = game.ground.cells
    oldest = game.finds().min_by(find => find.year) else panic("it has no finds")
    spot = cells.find(:find(oldest)) else panic("it isn't buried")
    stones += cells.count(cell => cell is :stone)
    if [1, 2].any(down => cells[spot + down * columns] is :stone) { snagged += 1 }
  }

  expect stones * 2 > 100 * (level.stones + level.snags) and snagged > 50
}

test "every bit and every digit of a site's number matters" {
  site_number = if each(true, false) {
    u32(1) << each(0..32)
  } else {
    u32(Int(10).pow(each(1..10)))
  }

  expect new_dig(:garden, site_number).ground.cells != new_dig(:garden, 0).ground.cells
}

test "a new site is at rest until the mole moves" (level: Level, site_number: u32) {
  var game = proposal(level, site_number)
  lying = game.forecast()
  run_to_end(edit game)
  expect game.records.sorted_by(record => record.layer) == lying
}

test "a number repeats its site, and another gives a new one" (level: Level) {
  expect new_dig(level, 7).ground.cells == new_dig(level, 7).ground.cells
  expect new_dig(level, 7).ground.cells != new_dig(level, 8).ground.cells
}

test "a site that's left alone is found just as it was laid out" {
  var game = new_dig(each(Level.all), 1)
  lying = game.forecast()
  run_to_end(edit game)
  expect game.records == lying
}

test "the mole can start by digging up or down" (level: Level, site_number: u32) {
  var ground = proposal(level, site_number).ground
  expect ground.burrow(each(:up, :down)) == :dug
}

test "a site that the bot can't win isn't offered" {
  site_number = List
      .filled_by(100, n => n)
      .first_where(n => not bot.can_win(proposal(:market, u32(n)), bot_tries))
    else panic("it won them all")
  offered = new_dig(:market, u32(site_number))
  expect offered.ground.cells != proposal(:market, u32(site_number)).ground.cells
  expect bot.can_win(offered, bot_tries)
}

// That's what keeps a site quick to open. At this rate, no number is likely to need 150 layouts.
test "the bot wins at least one layout in five, even at the hardest level" {
  set_time_limit(120s)
  wins = List.filled_by(100, n => u32(n)).count(n => bot.can_win(proposal(:bypass, n), bot_tries))
  expect wins >= 20
}

fn bots_keys(start: Dig) -> bot.Keys {
  bot.winning_keys(start, bot_tries) else panic("the bot can't win a site that it vouched for")
}

test "the bot's keys, at four a second, give each find a layer of its own, in order" (
  level: Level,
  site_number: u32,
) {
  set_time_limit(120s)
  var game = new_dig(level, site_number)
  for quarter, key in bots_keys(game) {
    if key is some(direction) { game.steer(direction) }
    while not game.is_over() and dig.tick_time * game.ticks < 250ms * (quarter + 1) { game.tick() }
  }

  run_to_end(edit game)
  expect game.records.size == level.find_count and penalty(game.records) == 0
  for i in 1..game.records.size {
    (upper, lower) = (game.records[i - 1], game.records[i])
    expect upper.layer < lower.layer and upper.find.year > lower.find.year
  }
}

test "a player who types the bot's keys at four a second gets the best verdict" {
  set_time_limit(120s)
  var player = at_menu(each(0, 42, u32.max_value()), each(Level.all))

  // Starting the clock takes a key, so it gets a quarter of a second to itself.
  player.press("\rp")
  keys = bots_keys(player.game())
  expect keys[0] is none and player.screen().contains("Finds sharing a layer: 0")
  last = keys.find_last_where(key => key is not none) else panic("it pressed no keys")
  for key in keys[..=last] {
    if key is some(direction) { player.press(["w", "s", "a", "d"][Int(direction)]) }
    player.wait(5)
  }

  player.finish()
  expect player.screen().contains("Penalty: 0 pairs")
  expect player.screen().contains("A textbook dig. Nobody will ever suspect the mole.")
}

// The mole holds a key down for some ticks, so that it digs tunnels wide enough to cave in.
data Stroke { direction: Direction, ticks: StrokeTicks }
type StrokeTicks = Int where 1 <= it <= 40

test "whatever the mole does, no find rises, and each is recorded once, from the top down" (
  level: Level,
  site_number: u32,
  strokes: List<Stroke>,
) {
  var game = Dig.new(proposal(level, site_number).ground, 3)
  for stroke in strokes {
    before = game.forecast()
    for _ in 0..stroke.ticks {
      game.steer(stroke.direction)
      game.tick()
    }

    after = game.forecast()
    expect before.all(was => after.any(now => now.find == was.find and now.layer >= was.layer))
  }

  run_to_end(edit game)
  expect game.records.size == level.find_count
  expect Set.of(game.finds()) == Set.of(proposal(level, site_number).finds())
  expect game.records.map(record => record.layer).is_sorted()
}
