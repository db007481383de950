// Ways to line up two laps. An alignment is a list of *partners*: for each point of the reference
// lap, the index of the other lap's point that's at the same place on the track.
import ./cleaning { Sample }
import ./grid { Grid }
import ./legacy { Legacy }
import ./pace
import ./scoring { Scorer }
import ./warp

// What it costs to repeat or skip a point, in hundredths of a mismatch point. If it's much lower,
// the alignment chases noise and differences in driving. If it's much higher, it ignores gentle
// bends.
const penalty = 1500

// How far the drift may wander and come back within a sector, in points. That's 100 m or more.
const slack = 400

// With no more sideways force than this, in g, the car is taken to be running straight.
const straight_g = 0.25

// Whether the partners go from the other lap's start to its finish without ever running backward.
pub spec fn runs_forward(partners: [Int], laps: Grid) -> Bool {
  partners.size == laps.reference.size
    and partners[0] == 0
    and partners[partners.size - 1] == laps.other.size - 1
    and every i in 0..partners.size, j in i..partners.size { partners[i] <= partners[j] }
}

// The new method. A rough warp shows which corner is which, and so how hard each lap took it. The
// second warp allows for that.
pub fn by_warping(laps: Grid) -> List<Int> {
  claim runs_forward(result, laps)
  claim every anchor in laps.anchors { result[anchor.reference] == anchor.other }

  zero = center(laps.reference) else Center { steering: 0.0, sideways: 0.0 }
  ours = without_opposite_lock(laps.reference, zero)
  theirs = without_opposite_lock(recentered(laps.other, laps.reference), zero)
  rough = warp_sectors(laps, pace.capped(ours, zero.steering), pace.capped(theirs, zero.steering))
  warp_sectors(laps, pace.matched(ours, rough.map(at => theirs[at])), theirs)
}

// `ours` and `theirs` are the readings to go by at the two laps' points. Each sector is warped by
// itself, so the timing lines can't come apart.
fn warp_sectors(laps: Grid, ours: [Sample], theirs: [Sample]) -> List<Int> {
  claim runs_forward(result, laps)
  claim every anchor in laps.anchors { result[anchor.reference] == anchor.other }

  scorer = Scorer(theirs)
  var partners: List<Int> = [0]
  for k in 1..laps.anchors.size {
    invariant partners.size == laps.anchors[k - 1].reference + 1
    invariant every i in 0..k { partners[laps.anchors[i].reference] == laps.anchors[i].other }

    start = laps.anchors[k - 1]
    end = laps.anchors[k]
    sector = warp.Table {
      rows: end.reference - start.reference + 1,
      columns: end.other - start.other + 1,
      penalty,
      slack,
    }

    path = sector.cheapest_path((row, from, to) => {
      scorer.against(ours[start.reference + row], start.other + from, start.other + to)
    })

    partners.append(path[1..].map(column => start.other + column))
  }

  partners
}

// Leaves out steering that's against the turn. It shows that the driver caught a slide, and not
// where the car was.
fn without_opposite_lock(points: [Sample], zero: Center) -> List<Sample> {
  // A file may count steering either way, so this goes by what's usual in the lap.
  usual = points.sum(point => agreement(point, zero) else 0.0)
  points.map(point => {
    is_opposite = agreement(point, zero) is some(here) and here * usual < 0.0
    if is_opposite { Sample { ..point, steering: none } } else { point }
  })
}

// Is positive if the steering has the sign of the force, and none if the car isn't turning.
fn agreement(point: Sample, zero: Center) -> F64? {
  g = (try point.sideways) - zero.sideways
  if g.abs() <= straight_g { none } else { g * ((try point.steering) - zero.steering) }
}

// Shifts a lap's steering and force so that they read as the reference's do on the straights. A
// sensor that's off center reaches each reading too early or too late, which the warp would take
// for drift.
fn recentered(points: [Sample], reference: [Sample]) -> List<Sample> {
  ours = center(reference) else return points
  theirs = center(points) else return points
  points.map(point => Sample {
    ..point,
    steering: point.steering.map(angle => angle + (ours.steering - theirs.steering)),
    sideways: point.sideways.map(g => g + (ours.sideways - theirs.sideways)),
  })
}

// What a lap's sensors read where the car runs straight.
pub data Center { steering: F64, sideways: F64 }

// Returns the median readings on the straights, or none if no point there has both.
pub fn center(points: [Sample]) -> Center? {
  straight = points
    .filter_map(point => Center { steering: try point.steering, sideways: try point.sideways })
    .filter(readings => readings.sideways.abs() <= straight_g)
  Center {
    steering: try median(straight.map(readings => readings.steering)),
    sideways: try median(straight.map(readings => readings.sideways)),
  }
}

fn median(readings: [F64]) -> F64? {
  readings.sorted_by(reading => reading).get(readings.size / 2)
}

// The old method, which ignores the readings and the timing lines.
pub fn by_stretching(laps: Grid) -> List<Int> {
  claim runs_forward(result, laps)

  partners = Legacy.stretch(
    laps.reference.map(point => point.distance),
    laps.other.map(point => point.distance),
  )
  if partners.size != laps.reference.size
      or partners.first() != 0
      or partners.last() != laps.other.size - 1
      or not partners.is_sorted() {
    panic("the C module's stretch doesn't run forward from start to finish")
  }

  partners
}
