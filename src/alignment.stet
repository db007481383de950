// Ways to line up two laps. An alignment is a list of *partners*: for each point of the reference
// lap, the index of the other lap's point that's at the same place on the track.
import ./cleaning { Sample }
import ./grid { Grid }
import ./legacy { Legacy }
import ./pace
import ./scoring { Scorer }
import ./sensors { Center }
import ./warp

// What it costs to repeat or skip a point, in hundredths of a mismatch point. If it's much lower,
// the alignment chases noise and differences in driving. If it's much higher, it ignores gentle
// bends.
const penalty = 1500

// How far the drift may wander and come back within a sector, in points. That's 100 m or more.
const slack = 400

// Whether the partners go from the other lap's start to its finish without ever running backward.
pub spec fn runs_forward(partners: [Int], laps: Grid) -> Bool {
  partners.size == laps.reference.size
    and partners[0] == 0
    and partners[partners.size - 1] == laps.other.size - 1
    and every i in 0..partners.size, j in i..partners.size { partners[i] <= partners[j] }
}

// The new method. A rough warp shows which corner is which, and so how hard each lap took it. The
// second warp allows for that.
pub fn by_warping(laps: Grid) -> List<Int> {
  claim runs_forward(result, laps)
  claim every anchor in laps.anchors { result[anchor.reference] == anchor.other }

  zero = sensors.center(laps.reference) else Center { steering: 0.0, sideways: 0.0 }
  ours = sensors.without_opposite_lock(laps.reference, zero)
  theirs = sensors.without_opposite_lock(sensors.recentered(laps.other, laps.reference), zero)
  rough = warp_sectors(laps, pace.capped(ours, zero.steering), pace.capped(theirs, zero.steering))
  warp_sectors(laps, pace.matched(ours, rough.map(at => theirs[at])), theirs)
}

// `ours` and `theirs` are the readings to go by at the two laps' points. Each sector is warped by
// itself, so the timing lines can't come apart.
fn warp_sectors(laps: Grid, ours: [Sample], theirs: [Sample]) -> List<Int> {
  claim runs_forward(result, laps)
  claim every anchor in laps.anchors { result[anchor.reference] == anchor.other }

  scorer = Scorer(theirs)
  var partners: List<Int> = [0]
  for k in 1..laps.anchors.size {
    invariant partners.size == laps.anchors[k - 1].reference + 1
    invariant every i in 0..k { partners[laps.anchors[i].reference] == laps.anchors[i].other }

    start = laps.anchors[k - 1]
    end = laps.anchors[k]
    sector = warp.Table {
      rows: end.reference - start.reference + 1,
      columns: end.other - start.other + 1,
      penalty,
      slack,
    }

    path = sector.cheapest_path((row, from, to) => {
      scorer.against(ours[start.reference + row], start.other + from, start.other + to)
    })

    partners.append(path[1..].map(column => start.other + column))
  }

  partners
}

// The old method, which ignores the readings and the timing lines.
pub fn by_stretching(laps: Grid) -> List<Int> {
  claim runs_forward(result, laps)

  partners = Legacy.stretch(
    laps.reference.map(point => point.distance),
    laps.other.map(point => point.distance),
  )
  if partners.size != laps.reference.size
      or partners.first() != 0
      or partners.last() != laps.other.size - 1
      or not partners.is_sorted() {
    panic("the C module's stretch doesn't run forward from start to finish")
  }

  partners
}
