// Has the old C module score how unlike two laps' points are.
import ./cleaning { Sample }
import ./grid { Grid }
import ./legacy { Legacy }

// Holds a lap's channels as the flat lists that C takes.
pub type Scorer { steering: List<F64>, sideways: List<F64> }

pub fn Scorer.new(points: [Sample]) -> Scorer {
  Scorer {
    steering: points.map(point => legacy.to_c(point.steering)),
    sideways: points.map(point => legacy.to_c(point.sideways)),
  }
}

// Scores `point` against each of this lap's in `from..to`, in hundredths of a mismatch point.
pub fn Scorer.against(self, point: Sample, from: Int, to: Int) -> List<u32> {
  steering = legacy.to_c(point.steering)
  sideways = legacy.to_c(point.sideways)
  Legacy.score(steering, sideways, @steering[from..to], @sideways[from..to])
}

// The mean mismatch that each method leaves, in points.
pub data Mismatch { warped: F64, stretched: F64 }

// Returns none if there's no point at which both methods can be scored.
pub fn mismatch_left(laps: Grid, warped: [Int], stretched: [Int]) -> Mismatch? {
  claim (result is none) == (scorable_points(laps, warped, stretched).size == 0)

  // Each figure is its own method's, and the two come from one function on the same points.
  claim before mean_mismatch(_, _, scored) { scored == scorable_points(laps, warped, stretched) }
  claim if result is some(found) {
    (any mean_mismatch(_, partners, _) returned mean {
      partners == warped and identical(mean, found.warped)
    })
      and any mean_mismatch(_, partners, _) returned mean {
        partners == stretched and identical(mean, found.stretched)
      }
  }

  points = scorable_points(laps, warped, stretched)
  if points.is_empty() { return none }
  Mismatch {
    warped: mean_mismatch(laps, warped, points),
    stretched: mean_mismatch(laps, stretched, points),
  }
}

// So that neither method gains by pairing a point with a gap, this only returns the reference lap's
// points at which both have every reading.
fn scorable_points(laps: Grid, warped: [Int], stretched: [Int]) -> List<Int> {
  var points = List<Int>()
  for at, point in laps.reference {
    if [point, laps.other[warped[at]], laps.other[stretched[at]]].all(has_readings) {
      points.push(at)
    }
  }

  points
}

fn mean_mismatch(laps: Grid, partners: [Int], points: [Int]) -> F64 {
  scorer = Scorer(laps.other)
  var total = 0
  for at in points {
    total += scorer.against(laps.reference[at], partners[at], partners[at] + 1)[0]
  }

  F64(total) / F64(100 * points.size)
}

fn has_readings(point: Sample) -> Bool { point.steering is not none and point.sideways is not none }
