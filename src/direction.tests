import ./lap { Row }
import ./models

// Each row is a steering angle and a force. The lap ends with two rows that have neither.
fn lap_of(readings: [(F64?, F64?)]) -> Lap {
  Lap(List.filled_by(readings.size + 2, at => {
    (steering, sideways) = readings.get(at) else (none, none)
    Row { time: 100 * at, distance: F64(at), steering, sideways }
  }))
}

fn direction_of(readings: [(F64?, F64?)]) -> Direction? { direction(lap_of(readings)) }

test "a row counts from 0.5 g and 5 degrees, to either side" {
  side = each(1.0, -1.0)
  expect direction_of([(5.0 * side, 0.5 * side)]) == :with_force
  expect direction_of([(-5.0 * side, 0.5 * side)]) == :against_force
  expect direction_of([(each(4.999, -4.999), 0.5 * side)]) is none
  expect direction_of([(90.0, 0.499 * side)]) is none
}

test "it takes over three quarters of the cornering rows that have both readings" {
  (turning, expected) = each((90.0, Direction.with_force), (-90.0, Direction.against_force))
  three: List<(F64?, F64?)> = [(turning, 1.0), (turning, 1.0), (turning, 1.0)]
  expect direction_of(three + [(each(0.0, -turning), 1.0)]) is none
  expect direction_of(three + [(-turning, 1.0), (turning, 1.0)]) == expected
  expect direction_of(three + [(none, 1.0), (-turning, none), (-turning, 0.3)]) == expected
}

test "straight ahead is the median steering within 0.25 g" {
  expect direction_of([(30.0, each(0.25, -0.25)), (20.0, 1.0)]) == :against_force
  expect direction_of([(30.0, each(0.251, -0.251)), (20.0, 1.0)]) == :with_force
  expect direction_of([(900.0, 0.0), (0.0, 0.0), (3.2, 0.0), (8.2, 1.0)]) == :with_force
  expect direction_of([(0.0, 0.0), (20.0, 0.0), (15.0, 1.0), (5.0, -1.0)]) == :with_force
}

test "a lap that shows no direction isn't opposite to any" {
  unclear = lap_of([(0.0, each(0.0, 1.0))])
  clear = lap_of([(each(90.0, -90.0), 1.0)])
  expect not are_opposite(unclear, clear) and not are_opposite(clear, unclear)
}

type Pick = Int where 0 <= it <= 7
type Picks = List<(Pick, Pick)> where it.size <= 12

const angles: List<F64?> = [30.0, -30.0, 5.0, -5.0, 0.0, 4.5, 35.0, none]
const forces: List<F64?> = [1.0, -1.0, 0.5, -0.5, 0.0, -0.25, 0.3, none]

test "the directions agree with a plain model" (picks: Picks) {
  logged = lap_of(picks.map(((angle, g)) => (angles[angle], forces[g])))
  clear = lap_of([(each(90.0, -90.0), 1.0)])
  expect are_opposite(logged, clear) == models.steer_opposite_ways(logged, clear)
  expect not are_opposite(logged, logged)
}
