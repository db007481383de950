// Makes up a lap's file, and works out what it holds without the help of any of the program's code.
import random
import ./headers { lap_csv }
import ./models

// A made-up lap. Its times count from its start, though the file's don't.
pub data Logged {
  csv: Text,
  duration: Int = 0,
  gaps: List<(Int, Int)> = [],
  crossings: Map<Text, Int> = Map(),
  meters: Map<Text, F64> = Map(),   // at the start, each timing line and the finish
  progress: List<(Int, F64)> = [],  // each row's time and distance
}

// How often a lap loses readings, as random_lap says.
pub type Damage = Int where 0 <= it <= 4

// Writes a row every 100 ms or so, and changes direction at every sixth. The first dozen rows show
// the logger's rate. `damage` in 100 of the cells are empty, and as many of the later steps are
// long. `damage` times in 20, a sensor holds its reading until the next change of direction.
pub fn random_lap(edit rng: random.Rng, damage: Int) -> Logged {
  var times: List<Int> = [0], logged = Logged { csv: lap_csv("") }
  for row in 1..20 + rng.below(20) {
    is_dropped = row > 12 and rng.below(100) < damage
    step = if is_dropped {
      [151, 200, 90_000][rng.below(3)]
    } else if row > 12 {
      100 + rng.below(51)
    } else {
      100
    }

    times.push(times[row - 1] + step)
    if is_dropped { logged.gaps.push((times[row - 1], times[row])) }
  }

  var distance = 0, turn = 0, is_held = [false, false]
  var distances = List<Int?>(), steering = List<Int?>(), hundredths = List<Int?>()
  for row, time in times {
    if row % 6 == 0 {
      turn = rng.below(3) - 1
      is_held = [rng.below(20) < damage, rng.below(20) < damage]
    }

    noise = is_held.map(held => if held { 0 } else { row % 2 })
    distances.push(unless_damaged(edit rng, damage, distance))
    steering.push(unless_damaged(edit rng, damage, 60 * turn + noise[0]))
    hundredths.push(unless_damaged(edit rng, damage, 100 * turn + noise[1]))
    if row > 12 and row % 4 == 0 and row < times.size - 1 and rng.below(3) > 0 {
      logged.crossings["S{row}"] = time
    }

    logged.duration = time
    distance += rng.below(9)
  }

  live_steering = models.without_frozen(times, steering, hundredths, 50)
  forces =
    models.without_frozen(times, hundredths, steering, 20).map(g => g.map(n => (n / 50).sign()))
  start = rng.below(1_000_000)
  for row, time in times {
    cells = [distances[row], steering[row]].map(cell => cell.map(n => "{n}") else "")
    force = hundredths[row].map(n => "{F64(n) / 100.0}") else ""
    line = if logged.crossings.has("S{row}") { "S{row}" } else { "" }
    logged.csv.add("{start + time},{cells.join(",")},{force},{line}\n")
    if distances[row] is none or live_steering[row] is none or forces[row] is none {
      logged.gaps.push((times[max(row - 1, 0)], times[min(row + 1, times.size - 1)]))
    }
  }

  logged.gaps.append(stuck_stretches(times, distances, forces))
  known = models.usable_distances(times, distances, forces)
  logged.progress = times.map(time => (time, meters_at(known, time)))
  logged.meters["start"] = meters_at(known, 0)
  logged.meters["finish"] = meters_at(known, logged.duration)
  for name, time in logged.crossings { logged.meters[name] = meters_at(known, time) }
  logged
}

fn unless_damaged(edit rng: random.Rng, damage: Int, reading: Int) -> Int? {
  if rng.below(100) < damage { none } else { reading }
}

// A missing distance is on the line through its known neighbors, or else through the outermost two.
fn meters_at(known: [(Int, F64)], time: Int) -> F64 {
  (from, to) = if known.find_where(((at, _)) => at >= time) is some(next) and time > known[0].0 {
    (known[next - 1], known[next])
  } else {
    (known[0], known[known.size - 1])
  }

  from.1 + (to.1 - from.1) * F64(time - from.0) / F64(to.0 - from.0)
}

// Finds each stretch of over 100 ms in which the distance stands still while the car corners, or
// after which it shows that the car did 10 m/s.
fn stuck_stretches(times: [Int], distances: [Int?], forces: [Int?]) -> List<(Int, Int)> {
  var found = List<(Int, Int)>()
  for first in 0..times.size {
    meters = distances[first] else continue
    if first > 0 and distances[first - 1] == meters { continue }

    for last in first + 1..times.size {
      if distances[last] != meters { break }
      next = min(last + 1, times.size - 1)
      is_moving = forces[first..last + 1].any(g => g is some(1 | -1))
        or (distances[next] is some(after) and 100 * (after - meters) >= times[next] - times[first])
      if times[last] - times[first] > 100 and is_moving { found.push((times[first], times[next])) }
    }
  }

  found
}

pub fn Logged.has_gap(self, entry: Int, duration: Int) -> Bool {
  @gaps.any(((from, to)) => from <= entry + duration and entry <= to)
}

pub fn Logged.pin_time(self, name: Str) -> Int {
  if name == "start" { 0 } else if name == "finish" { @duration } else { @crossings[name] }
}

pub fn anchor_names(reference: Logged, other: Logged) -> List<Text> {
  ["start"] + reference.crossings.keys().filter(name => other.crossings.has(name)) + ["finish"]
}
