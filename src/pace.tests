// Makes a point every 10 m.
fn forces(readings: [F64?]) -> List<Sample> {
  List.filled_by(readings.size, i => {
    Sample { time: i, distance: 10.0 * F64(i), steering: 0.0, sideways: readings[i] }
  })
}

fn hundredths(points: [Sample]) -> List<Int?> {
  points.map(point => (100.0 * (try point.sideways)).round().to_int())
}

test "the readings are capped on both sides" {
  expect hundredths(capped(forces([2.0, 0.3, none, -2.0]), 0.0)) == [50, 30, none, -50]
  expect [-90.0, 10.0, 90.0].map(ahead => capped(forces([0.0]), ahead)[0].steering)
    == [50.0, -10.0, -50.0]
}

test "each corner is scaled by its own pace" {
  ours = forces([1.98, 1.98, 0.0, 0.0, -0.98, -0.98])
  theirs = forces([0.98, 0.98, 0.0, 0.0, -0.98, -0.98])
  expect hundredths(matched(ours, theirs)) == [99, 99, 0, 0, -98, -98]
}

test "a gap in either lap isn't taken for a slow corner" {
  whole = forces([1.0, 1.0, 1.0])
  patchy = forces([1.0, none, none])
  expect matched(whole, patchy) == whole and matched(patchy, whole) == patchy
}
