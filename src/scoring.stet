// Has the old C module score how unlike two laps' points are.
import ./cleaning { Sample }
import ./grid { Grid }
import ./legacy { Legacy }

// Holds a lap's channels as the flat lists that C takes.
pub type Scorer { steering: List<F64>, sideways: List<F64> }

pub fn Scorer.new(points: [Sample]) -> Scorer {
  Scorer {
    steering: points.map(point => legacy.to_c(point.steering)),
    sideways: points.map(point => legacy.to_c(point.sideways)),
  }
}

// Scores `point` against each of this lap's in `from..to`, in hundredths of a mismatch point.
pub fn Scorer.against(self, point: Sample, from: Int, to: Int) -> List<u32> {
  steering = legacy.to_c(point.steering)
  sideways = legacy.to_c(point.sideways)
  Legacy.score(steering, sideways, @steering[from..to], @sideways[from..to])
}

// The mean mismatch that each method leaves, in points.
pub data Mismatch { warped: F64, stretched: F64 }

// So that neither method gains by pairing a point with a gap, this only counts the points at which
// both have every reading. Returns none if there are no such points.
pub fn mismatch_left(laps: Grid, warped: [Int], stretched: [Int]) -> Mismatch? {
  scorer = Scorer(laps.other)
  var warped_total = 0, stretched_total = 0, count = 0
  for at, point in laps.reference {
    if not [point, laps.other[warped[at]], laps.other[stretched[at]]].all(has_readings) { continue }
    warped_total += scorer.against(point, warped[at], warped[at] + 1)[0]
    stretched_total += scorer.against(point, stretched[at], stretched[at] + 1)[0]
    count += 1
  }

  if count == 0 { return none }
  Mismatch {
    warped: F64(warped_total) / F64(100 * count),
    stretched: F64(stretched_total) / F64(100 * count),
  }
}

fn has_readings(point: Sample) -> Bool { point.steering is not none and point.sideways is not none }
