import random
import ./headers { map_csv }
import ./lap { Row }
import ./lap_file
import ./sketch { sketched }

fn lap_of(sketch: Str) -> Lap { lap_file.parse(sketched(sketch)) }

fn costs(map: Str, reference: Str, other: Str) -> List<Cost> {
  track = track_map.parse(map_csv("finish,,,,200\n{map}"))
  compare(track, lap_of(reference), lap_of(other)).costs
}

// Returns when the other lap braked, turned in and left the last corner.
fn last_marks(map: Str, reference: Str, other: Str) -> List<Int> {
  times = costs(map, reference, other).last()?.times else panic("a map has a corner")
  [times.brake.other, times.turn_in.other, times.exit.other]
}

// Two turns at 25 m/s, with `straight` from 70 m to 130 m. It adds `drift` meters.
fn two_turns(straight: Str, drift: Int = 0) -> Text {
  """
    0,0,0,0,
    10 to 800,20,0,0,
    5 to 1200,30,60,1.2,
    15 to 2400,60,60,1.2,
    5 to 2800,70,0,0,
    {straight}
    5 to 5600,{140 + drift},-60,-1.2,
    15 to 6800,{170 + drift},-60,-1.2,
    5 to 7200,{180 + drift},0,0,
    10 to 8000,{200 + drift},0,0,
    """
}

fn steady() -> Text { two_turns("30 to 5200,130,0,0,") }

fn with_line() -> Text { two_turns("15 to 4000,100,0,0,S1\n15 to 5200,130,0,0,") }

test "marks between two points of the grid are paired exactly" {
  spinning = two_turns("5 to 3200,90,0,0,\n25 to 5200,140,0,0,", drift: 10)
  expect last_marks("T2,100.1,140.2,169.9,", steady(), spinning) == [4004, 5608, 6796]
}

test "a braking point counts back from an anchor before turn-in, even one that the map lacks" {
  // The wheels spin for 10 m on each side of the line.
  straight = "5 to 3200,90,0,0,\n10 to 4000,110,0,0,S1\n15 to 5200,150,0,0,"
  map = "T2,90,140,170,{each("", "\nS1,,,,100")}"
  expect last_marks(map, with_line(), two_turns(straight, drift: 20)) == [3600, 5600, 6800]
}

test "a line that only one lap crossed doesn't stop the count back from turn-in" {
  spinning = two_turns("20 to 4400,110,0,0,\n10 to 5200,140,0,0,", drift: 10)
  expect last_marks("T2,90,140,170,\nS1,,,,100", with_line(), spinning)[0] == 4000
  expect last_marks("T2,100,140,170,\nS1,,,,100", with_line(), spinning)[0] == 4400
}

test "a braking point is never before the exit that precedes it" {
  locked = two_turns("30 to 5200,110,0,0,", drift: -20)
  expect last_marks("T1,10,30,60,\nT2,70,140,170,", steady(), locked)[0] == 2400
}

test "a braking point is never before the anchor that precedes it" {
  locked = two_turns("15 to 4000,100,0,0,S1\n15 to 5200,110,0,0,", drift: -20)
  expect last_marks("T2,105,140,170,", with_line(), locked)[0] == 4000
}

test "a braking point that the map puts on an exit, an anchor or the start is that same moment" {
  spinning = two_turns("15 to 4000,100,0,0,S1\n15 to 5200,140,0,0,", drift: 10)
  expect last_marks("T2,100,140,170,\nS1,,,,100", with_line(), spinning)[0] == 4000
  expect last_marks("T1,10,30,60,\nT2,60,140,170,", steady(), spinning)[0] == 2400
  expect last_marks("T2,0,140,170,", steady(), spinning)[0] == 0
}

// The first turn ends at 67.75 m. The weave after it shows the alignment that the spin comes later.
test "an exit is only counted back if it's over 20 m into a straight" {
  weave = "5 to 3200,80,40,0,\n5 to 3600,90,-40,0,\n5 to 4000,100,0,0,"
  reference = two_turns("{weave}\n15 to 5200,130,0,0,")
  spinning = two_turns("{weave}\n15 to 5200,140,0,0,", drift: 10)
  expect costs("T1,0,30,87.75,\nT2,120,140,170,", reference, spinning)[0].times.exit.other == 3510
  expect costs("T1,0,30,87.8,\nT2,120,140,170,", reference, spinning)[0].times.exit.other == 3912
}

test "the last corner's exit on a straight is counted back from the finish, or a sooner anchor" {
  weave = "5 to 3200,80,40,0,\n5 to 3600,90,-40,0,\n5 to 4000,100,0,0,"
  line = each("", "S1")
  reference = two_turns("{weave}\n15 to 5200,130,0,0,{line}")
  spinning =
    two_turns("{weave}\n15 to 5200,135,0,0,{line}", drift: 5).replace("8000,205,", "8000,210,")
  expect last_marks("T1,0,30,90,", reference, spinning)[2] == if line == "" { 4000 } else { 3800 }
}

test "an exit that's counted back is never before its turn-in, or the anchor that precedes it" {
  locked = two_turns("30 to 5200,100,0,0,", drift: -30)
  cost = costs("T1,0,65,88,\nT2,120,140,170,", steady(), locked)[0]
  expect cost.times.exit.other == 2600 and cost.times.turn_in.other == 2600

  locked_later = two_turns("15 to 4000,100,0,0,S1\n15 to 5200,110,0,0,", drift: -20)
  expect costs("T1,0,30,105,\nT2,120,140,170,", with_line(), locked_later)[0].times.exit.other
    == 4000
}

test "a mark on an anchor takes its time, though the cars stood there" {
  waiting = "15 to 4000,100,0,0,\n5 to 4400,100,0,0,S1\n5 to 4800,100,0,0,\n5 to 5200,130,0,0,"
  map = "{each("T2,100,140,170,", "T2,90,100,170,", "T2,10,20,100,")}\nS1,,,,100"
  expect last_marks(map, with_line(), two_turns(waiting)).has(4400)
  for cost in costs(map, two_turns(waiting), two_turns(waiting)) {
    expect cost.times.way_in().gain() == 0
      and cost.times.turn().gain() == 0
      and cost.times.way_out().gain() == 0
    expect cost.span().stretched_gain() == 0
  }
}

test "a row for the start covers any run to the first braking point" {
  expect costs("T1,0,30,200,", steady(), steady()).map(cost => cost.name) == ["T1"]
  [start, _] = costs("T1,0.1,30,200,", steady(), steady()) else panic("there are two rows")
  expect start.name == "start"
    and start.times.exit == start.times.brake
    and start.times.end.reference == 4
}

// The rest of this file checks the marks against a track whose corners can't be mistaken. It has a
// row every meter, and these corners, as (turn-in, exit).
const bends = [(40, 60), (100, 120), (160, 180)]

// Each meter takes its own time. On each straight, the wheels count some of its middle meters twice
// or miss half of each. `lines` has the meters at which there's a timing line.
fn square_lap(edit rng: random.Rng, drifts: Bool, lines: [Int]) -> Lap {
  slips = List.filled_by(4, _ => if drifts { [1.0, 0.0, -0.5][rng.below(3)] } else { 0.0 })
  var rows = List<Row>(), time = rng.below(1000), distance = 0.0
  for at in 0..=200 {
    turn = if bends.any(bend => bend.0 - 2 <= at <= bend.1 + 2) { 1.0 } else { 0.0 }
    side = if 80 < at < 140 { -turn } else { turn }
    line = if lines.has(at) { "S{at}" } else { none }
    rows.push(Row { time, distance, steering: 90.0 * side, sideways: 1.5 * side, line })
    time += 2 * (30 + rng.below(10))
    distance += 1.0 + if 14 <= at % 60 < 26 { slips[at / 60] } else { 0.0 }
  }

  Lap(rows)
}

fn meters(logged: Lap, row: Int) -> F64 {
  logged.rows[row].distance else panic("no distance is missing")
}

// When the other lap passed a mark that's counted back from `turn_in`, by README.md's rule.
// `previous` has the place and time of the mark before it. The reference doesn't drift.
fn counted_back(other: Lap, lines: [Int], previous: (Int, Int), mark: Int, turn_in: Int) -> Int {
  if mark == previous.0 { return previous.1 }

  after = lines.filter(line => line <= mark).max() else 0
  before = (lines.filter(line => line > mark) + [turn_in]).min() else turn_in
  target = meters(other, before) - F64(before - mark)
  if mark == after or target <= meters(other, after) {
    return max(previous.1, other.rows[after].time)
  }

  row = other.rows.count(row => row.distance is some(at) and at < target)
  (from, to) = (other.rows[row - 1].time, other.rows[row].time)
  share = (target - meters(other, row - 1)) / (meters(other, row) - meters(other, row - 1))
  max(previous.1, from + ((share * F64(to - from)).to_int() else panic("a step is short")))
}

test "each mark is where a plain model puts it, wherever the wheels spin or lock" (seed: u64) {
  set_time_limit(120s)
  var rng = random.new(seed)
  lines = [10 + rng.below(20), 130 + rng.below(20)].filter(_ => rng.below(2) == 0)
  reference = square_lap(edit rng, drifts: false, lines)
  other = square_lap(edit rng, drifts: true, lines)

  var map = map_csv("finish,,,,200\n")
  var previous = (0, Int(other.rows[0].time))
  var expected = List<List<Int>>()
  for line in lines {
    if rng.below(2) == 0 { map.add("S{line},,,,{line}\n") }
  }

  for k, (turn_in, end) in bends {
    brake = (turn_in + 4 - rng.below(49)).clamp(previous.0, turn_in)
    braked = counted_back(other, lines, previous, brake, turn_in)
    turned = Int(other.rows[turn_in].time)

    // A straight begins nearly 3 m after its bend's end, and the last bend has none.
    if bends.get(k + 1) is some(next) and rng.below(2) == 0 {
      exit = end + 23 + rng.below(13)
      previous = (exit, counted_back(other, lines, (turn_in, turned), exit, next.0))
    } else {
      previous = (end, Int(other.rows[end].time))
    }

    map.add("T{end},{brake},{turn_in},{previous.0},\n")
    expected.push([braked, turned, previous.1])
  }

  found = compare(track_map.parse(map), reference, other).costs.last_items(3)
  for k, cost in found {
    expect [Int(cost.times.brake.other), cost.times.turn_in.other, cost.times.exit.other]
      == expected[k]
  }
}
