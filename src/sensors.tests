fn sample(steering: F64?, sideways: F64?) -> Sample {
  Sample { time: 0, distance: 0.0, steering, sideways }
}

test "steering is recentered by the straights alone, and only if both laps have one" {
  cornering = [sample(90.0, 1.0), sample(90.0, -1.0), sample(90.0, none), sample(none, 0.0)]
  points = cornering[..] + [sample(12.0, 0.25)]
  expect recentered(points, [sample(2.0, 0.0)]).map(point => point.steering)
    == [80.0, 80.0, 80.0, none, 2.0]
  expect recentered(points, cornering) == points and recentered(cornering, points) == cornering
}

test "the force is recentered by the straights too" {
  points = [sample(0.0, 0.25), sample(90.0, 1.0), sample(90.0, none)]
  expect recentered(points, [sample(0.0, -0.25)]).map(point => point.sideways) == [-0.25, 0.5, none]
}

test "steering against the turn is left out, whichever way the file counts it" {
  way = each(1.0, -1.0)
  points = [(90.0, 1.0), (-90.0, -1.0), (-30.0, 1.0), (-30.0, 0.25)].map(
    ((angle, g)) => sample(100.0 + way * angle, g)
  )
  kept = without_opposite_lock(points, Center { steering: 100.0, sideways: 0.0 })
  expect kept.map(point => point.steering is not none) == [true, true, false, true]
}
