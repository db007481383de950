// How far a lap had got at each of its rows, and so when it reached any distance.
import ./cleaning
import ./lap { Lap, Millis }
import ./units { Micrometers, micrometers }

// A moment in one lap. Its position counts from the start line, and is exact so that rounding can't
// put a mark just beyond a car that's standing on it.
pub data Mark { time: Millis, position: Micrometers }

// Returns a mark for each row.
pub fn of(logged: Lap) -> List<Mark> {
  claim result.size == logged.rows.size
  claim every i in 0..result.size { result[i].time == logged.rows[i].time }

  meters = cleaning.distances(logged)
  List.filled_by(logged.rows.size, i => Mark {
    time: logged.rows[i].time,
    position: micrometers(meters[i]),
  })
}

pub spec fn is_in_time_order(rows: [Mark]) -> Bool {
  every i in 0..rows.size, j in i..rows.size { rows[i].time <= rows[j].time }
}

// Returns when these rows first got to a position, to the nearest millisecond. One that's outside
// them takes the time of the nearer end.
pub fn arrival(rows: [Mark], position: Micrometers) -> Millis {
  require rows.size >= 1
  claim if is_in_time_order(rows) { rows[0].time <= result <= rows[rows.size - 1].time }

  next = rows.partition_point(row => row.position < position)
  if next == 0 { return rows[0].time }
  if next == rows.size { return rows[next - 1].time }

  (before, after) = (rows[next - 1], rows[next])
  step = after.time - before.time
  elapsed = (position - before.position) * F64(step) / (after.position - before.position)
  Millis(before.time + (elapsed.round().to_int(0, step) else panic("a part is within the whole")))
}
