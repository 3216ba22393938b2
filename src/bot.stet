// A greedy player, which tries each new site to make sure that the best verdict can be earned on
// it. It plays by the same rules as a person, at four keys a second.
import random { Rng }
import ./dig { Dig, run_to_end }
import ./finds { Find }
import ./grid { Direction, Row, Spot, cell_count, column_of, neighbor, rows, spot_at }
import ./ground { Ground, max_span }
import ./records { Record }
import ./report

const ticks_per_key = 5

claim dig.tick_time * ticks_per_key == 250ms

// The bot gives up on a task after this long, and chooses again, perhaps to shove from the other
// side. Changing it would change which sites are offered, so that old diaries wouldn't replay.
const ticks_per_task = 20 * ticks_per_key

// Sink this find to this layer, shoving it this way if need be, or give up at this tick.
data Task { find: Find, layer: Int, side: Direction, deadline: Int }

// The key that's pressed in each quarter of a second, if any.
pub type Keys = List<Direction?>

// Says whether any of this many tries at the site earns the best verdict.
pub fn can_win(start: Dig, tries: Int) -> Bool { winning_keys(start, tries) is not none }

pub fn winning_keys(start: Dig, tries: Int) -> Keys? {
  claim if result is some(keys) { report.verdict(played_out(start, keys).records) is :flawless }

  var rng = random.new(0)
  for _ in 0..tries {
    keys = play(start, edit rng) else continue

    // Something may still be about to fall, so only the end of the dig can tell.
    if report.verdict(played_out(start, keys).records) is :flawless { return keys }
  }

  none
}

// Returns the dig as it ends if these keys are pressed, and then no more.
pub fn played_out(start: Dig, keys: Keys) -> Dig {
  // A verdict would mean nothing with finds still to come.
  claim result.is_over()

  var game = copy start
  for key in keys { press(edit game, key) }
  run_to_end(edit game)
  game
}

// Lets a quarter of a second pass, with this key at the start of it.
fn press(edit game: Dig, key: Direction?) {
  claim game.is_over() or game.ticks == old game.ticks + ticks_per_key

  if key is some(direction) { game.steer(direction) }
  for done in 0..ticks_per_key {
    invariant game.is_over() or game.ticks == old game.ticks + done

    game.tick()
  }
}

// Returns the keys that left no find too high, or none if it's too late or too deep for that.
fn play(start: Dig, edit rng: Rng) -> Keys? {
  var game = copy start, task: Task? = none, keys = Keys()
  loop {
    plan = plan_for(game)
    if plan.any(aim => aim.layer > rows) { return none }

    var key: Direction? = none
    if task is some(current) and game.ticks < current.deadline and rows_left(game, current) > 0 {
      key = next_key(game.ground, plan, current, rows_left(game, current))
    } else {
      // The highest find that has to move is the next that the trowels will reach.
      highest = game.forecast().first_where(record => not plan.has(record)) else return keys
      if game.records.has(highest) { return none }
      task = Task {
        find: highest.find,
        layer: layer_in(plan, highest.find),
        side: if rng.chance(0.5) { :left } else { :right },
        deadline: game.ticks + ticks_per_task,
      }
    }

    keys.push(key)
    press(edit game, key)
  }
}

// Gives each find the highest layer that it can have, below all the newer ones. Nothing can be
// lifted, so that leaves the most room for the rest.
fn plan_for(game: Dig) -> List<Record> {
  var plan = game.forecast().sorted_by(record => -record.find.year)
  for i in 1..plan.size { plan[i].layer = max(plan[i].layer, plan[i - 1].layer + 1) }
  plan
}

fn layer_in(plan: [Record], find: Find) -> Int {
  (plan.first_where(aim => aim.find == find) else panic("a plan has every find")).layer
}

fn rows_left(game: Dig, task: Task) -> Int {
  record = game.ground.survey().first_where(buried => buried.find == task.find) else return 0
  task.layer - record.layer
}

fn next_key(ground: Ground, plan: [Record], task: Task, rows_to_go: Int) -> Direction? {
  mole = try ground.mole
  spot = try ground.cells.find(:find(task.find))
  below = try neighbor(spot, :down)
  is_risky = risky_spots(ground, plan)
  if mole == below {
    if rows_to_go > 1 and free_neighbor(ground, mole, :down) is not none { return :down }
    return step_aside(ground, mole, is_risky)
  }

  if ground.cells[below] is :tunnel { return none }
  if is_free(ground, below) { return key_toward(ground, below, is_risky) }

  // It's resting on something, so it has to be shoved off.
  to = try free_neighbor(ground, spot, task.side)
  from = try free_neighbor(ground, spot, if task.side is :left { :right } else { :left })
  if task.find.shape is :pot and ground.cells[to] is :soil(soil) and not soil.is_loose {
    return key_toward(ground, to, is_risky)
  }

  if mole == from { task.side } else { key_toward(ground, from, is_risky) }
}

// Marks the spots where the mole would drop a find, take away the floor that one is meant to end
// up on, or start a cave-in.
fn risky_spots(ground: Ground, plan: [Record]) -> List<Bool> {
  var is_risky = List.filled(cell_count, false)
  for spot, cell in ground.cells {
    if cell is :soil(_)
        and roof_beside(ground, spot, :left) + roof_beside(ground, spot, :right) >= max_span {
      is_risky[spot] = true
    }

    :find(find) = cell else continue
    if neighbor(spot, :down) is some(below) { is_risky[below] = true }

    // Layers count from 1 and rows from 0, so this is the row under that layer.
    if Row.of(layer_in(plan, find)) is some(row) { is_risky[spot_at(column_of(spot), row)] = true }
  }

  is_risky
}

// Returns how many cells of tunnel with soil over them run on from this side of the spot.
fn roof_beside(ground: Ground, spot: Spot, side: Direction) -> Int {
  next = neighbor(spot, side) else return 0
  above = neighbor(next, :up) else return 0
  if ground.cells[next] is not :tunnel or ground.cells[above] is not :soil(_) { return 0 }
  1 + roof_beside(ground, next, side)
}

// Gets out from under a find, by a safe way if there is one.
fn step_aside(ground: Ground, mole: Spot, is_risky: [Bool]) -> Direction? {
  keys = [Direction.left, :right, :down].filter(key => free_neighbor(ground, mole, key) is not none)
  keys.first_where(key => neighbor(mole, key) is some(next) and not is_risky[next])
    else keys.first()
}

// Takes a shortest way, and keeps to safe spots if it can.
fn key_toward(ground: Ground, goal: Spot, is_risky: [Bool]) -> Direction? {
  search(ground, goal, is_risky) else search(ground, goal, List.filled(cell_count, false))
}

fn search(ground: Ground, goal: Spot, is_avoided: [Bool]) -> Direction? {
  var is_seen = List.filled(cell_count, false), queue = Deque<Spot>()
  queue.push_back(goal)
  while queue.pop_front() is some(spot) {
    for direction in Direction.all {
      next = free_neighbor(ground, spot, direction) else continue
      if ground.mole == next {
        return Direction.all.first_where(key => neighbor(next, key) == spot)
      }

      if is_seen[next] or is_avoided[next] { continue }
      is_seen[next] = true
      queue.push_back(next)
    }
  }

  none
}

fn free_neighbor(ground: Ground, spot: Spot, direction: Direction) -> Spot? {
  next = try neighbor(spot, direction)
  if is_free(ground, next) { next } else { none }
}

fn is_free(ground: Ground, spot: Spot) -> Bool {
  ground.cells[spot] is :tunnel | :soil(_) | :falling_soil
}
