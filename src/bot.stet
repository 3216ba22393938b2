// A greedy player, which tries each new site to make sure that it can be put right in time. It
// plays by the same rules as a person, at four keys a second, and pays no attention to cave-ins.
import random { Rng }
import ./dig { Dig }
import ./finds { Find }
import ./grid { Direction, Spot, cell_count, neighbor, row_of }
import ./ground { Ground }
import ./records { penalty }

const ticks_per_key = 5

claim dig.tick_time * ticks_per_key == 250ms

// Sink this find to this layer, shoving it this way if need be, or give up at this tick.
data Task { find: Find, layer: Int, side: Direction, deadline: Int }

// The key that's pressed in each quarter of a second, if any.
pub type Keys = List<Direction?>

// Says whether any of this many tries at the site ends with no penalty.
pub fn can_win(start: Dig, tries: Int) -> Bool { winning_keys(start, tries) is not none }

pub fn winning_keys(start: Dig, tries: Int) -> Keys? {
  var rng = random.new(0)
  for _ in 0..tries {
    var game = copy start
    keys = play(edit game, edit rng)
    if penalty(game.records) == 0 { return keys }
  }

  none
}

// Returns the dig as it ends if these keys are pressed, and then no more.
pub fn played_out(start: Dig, keys: Keys) -> Dig {
  // A verdict would mean nothing with finds still to come.
  claim result.is_over()

  var game = copy start
  for key in keys { press(edit game, key) }
  while not game.is_over() { game.tick() }
  game
}

// Lets a quarter of a second pass, with this key at the start of it.
fn press(edit game: Dig, key: Direction?) {
  claim game.is_over() or game.ticks == old game.ticks + ticks_per_key

  if key is some(direction) { game.steer(direction) }
  for _ in 0..ticks_per_key { game.tick() }
}

fn play(edit game: Dig, edit rng: Rng) -> Keys {
  // A penalty of 0 would mean nothing with finds still to come.
  claim game.is_over()

  var task: Task? = none, keys = Keys()
  while not game.is_over() {
    var key: Direction? = none
    if task is some(current) and game.ticks < current.deadline and rows_left(game, current) > 0 {
      key = next_key(game.site, current, rows_left(game, current))
    } else {
      task = choose_task(game, edit rng)
    }

    keys.push(key)
    press(edit game, key)
  }

  keys
}

// It mostly goes for the highest find that's out of order. Now and then it nudges some other find
// down, which may have been in the way.
fn choose_task(game: Dig, edit rng: Rng) -> Task? {
  buried = game.site.survey()
  highest = try buried.first_where(upper => buried.any(lower => upper.contradicts(lower)))
  (find, layer) = if rng.chance(0.85) {
    newer = buried.filter(record => highest.find.is_older_than(record.find))
    (highest.find, try newer.map(record => record.layer).max())
  } else {
    other = try rng.choice(buried)
    (other.find, other.layer + 1)
  }

  Task {
    find,
    layer,
    side: if rng.chance(0.5) { :left } else { :right },
    deadline: game.ticks + 100,
  }
}

fn rows_left(game: Dig, task: Task) -> Int {
  record = game.site.survey().first_where(buried => buried.find == task.find) else return 0
  task.layer - record.layer
}

fn next_key(site: Ground, task: Task, rows: Int) -> Direction? {
  mole = try site.mole
  spot = try site.cells.find(:find(task.find))
  below = try neighbor(spot, :down)
  if mole == below {
    keys: [Direction; 3] = if rows > 1 { [:down, :left, :right] } else { [:left, :right, :down] }
    return keys.first_where(key => free_neighbor(site, mole, key) is not none)
  }

  if site.cells[below] is :tunnel { return none }
  if is_free(site, below) { return key_toward(site, below) }

  // It's resting on something, so it has to be shoved off.
  to = try free_neighbor(site, spot, task.side)
  from = try free_neighbor(site, spot, if task.side is :left { :right } else { :left })
  if task.find.shape is :pot and site.cells[to] is :soil(soil) and not soil.is_loose {
    return key_toward(site, to)
  }

  if mole == from { task.side } else { key_toward(site, from) }
}

// Takes a shortest way, and keeps from under other finds if it can.
fn key_toward(site: Ground, goal: Spot) -> Direction? {
  search(site, goal, is_careful: true) else search(site, goal, is_careful: false)
}

fn search(site: Ground, goal: Spot, is_careful: Bool) -> Direction? {
  var is_seen = List.filled(cell_count, false), queue = Deque<Spot>()
  queue.push_back(goal)
  while queue.pop_front() is some(spot) {
    for direction in Direction.all {
      next = free_neighbor(site, spot, direction) else continue
      if site.mole == next {
        return Direction.all.first_where(key => neighbor(next, key) == spot)
      }

      is_under_find = neighbor(next, :up) is some(above) and site.cells[above] is :find(_)
      if is_seen[next] or (is_careful and is_under_find) { continue }
      is_seen[next] = true
      queue.push_back(next)
    }
  }

  none
}

fn free_neighbor(site: Ground, spot: Spot, direction: Direction) -> Spot? {
  next = try neighbor(spot, direction)
  if is_free(site, next) { next } else { none }
}

fn is_free(site: Ground, spot: Spot) -> Bool {
  site.cells[spot] is :tunnel | :soil(_) | :falling_soil
}
