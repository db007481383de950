import random

fn rows_at(times: [lap.Millis]) -> List<Row> {
  times.map(time => Row { time, distance: F64(time), steering: 0.0, sideways: 0.0 })
}

fn has_gap(rows: [Row], entry: Int, exit: Int) -> Bool {
  logged = Lap(rows)
  any_between(logged, longest_step(logged), entry, exit)
}

test "an empty cell is a gap from the row before to the row after" {
  var rows = rows_at([0, 10, 20, 30, 40])
  expect not has_gap(rows, 0, 40)

  rows[2] = each(
    Row { ..rows[2], distance: none },
    Row { ..rows[2], steering: none },
    Row { ..rows[2], sideways: none },
  )
  expect has_gap(rows, 0, 10) and has_gap(rows, 12, 13) and has_gap(rows, 30, 40)
  expect not has_gap(rows, 0, 9) and not has_gap(rows, 31, 40)
}

test "the first and last rows count" {
  var rows = rows_at([0, 10, 20, 30])
  rows[0].steering = none
  rows[3].sideways = none
  expect has_gap(rows, 0, 0) and has_gap(rows, 30, 30) and not has_gap(rows, 11, 19)
}

test "a dropped row is a gap, but jitter and an extra row aren't" {
  dropped = rows_at([0, 10, 20, 40, 50])
  expect has_gap(dropped, 25, 26) and not has_gap(dropped, 0, 19)
  expect not has_gap(rows_at([0, 10, 25, 30, 40, 43, 50, 60, 70]), 0, 70)
}

// Makes a lap with `quick` steps of 20 ms between two long runs of 100 ms.
fn mostly_thinned(quick: Size) -> List<Row> {
  var times: List<lap.Millis> = [0]
  for step in List.filled(30, 100) + List.filled(quick, 20) + List.filled(30, 100) {
    times.push(times[times.size - 1] + step)
  }

  rows_at(times)
}

test "ten steps show the logger's rate, however many rows were lost elsewhere" {
  expect has_gap(mostly_thinned(10), 0, 0) and not has_gap(mostly_thinned(10), 3001, 3199)
  expect longest_step(Lap(mostly_thinned(10))) == 30
  expect longest_step(Lap(mostly_thinned(9))) == 42
  expect not has_gap(mostly_thinned(each(0, 1, 4)), 0, 7000)
}

test "extra rows at timing lines don't make the logger seem faster" {
  var rows = rows_at(List.filled_by(40, i => lap.Millis(100 * i)))
  for i in reverse 1..8 {
    rows.insert(i + 1, Row { ..rows[i], time: 100 * i + 50, line: "S{i}" })
  }

  expect longest_step(Lap(rows)) == 150
}

type Period = Int where 1 <= it <= 1000
type Percent = Int where 0 <= it <= 100

test "just the rows that a logger dropped are gaps" (period: Period, loss: Percent, seed: u64) {
  // Each row is up to a fifth of the period late, and eleven in a row are sure to be kept.
  var rng = random.new(seed)
  intact = rng.below(190)
  ticks = List
    .filled_by(200, tick => Int(tick))
    .filter(tick => intact <= tick <= intact + 10 or tick % 5 == 0 or rng.below(100) >= loss)
  times = ticks.map(tick => lap.Millis(tick * period + rng.below(period / 5 + 1)))

  longest = longest_step(Lap(rows_at(times)))
  for i in 1..ticks.size {
    expect (times[i] - times[i - 1] > longest) == (ticks[i] - ticks[i - 1] > 1)
  }
}
