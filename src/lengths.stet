// Refuses laps whose lengths differ by more than drift explains, as when a log stops early.
import ./cleaning { Sample }
import ./grid { Grid }
import ./units { Micrometers, micrometers }

// Two stretches may differ by this much, and by a meter more for every 20 m of the longer.
const leeway = micrometers(50.0)
const length_per_drift = 20.0

// A stretch between two neighboring anchors, and its length in each lap.
pub data Uneven { from: Text, to: Text, reference: Micrometers, other: Micrometers }

Uneven is Shown {
  fn text(self) -> Text {
    "from {@from} to {@to} the reference is {@reference.whole_meters()} m long, "
      + "but the lap is {@other.whole_meters()} m"
  }
}

// Whether the laps differ by more than 50 m plus 5% of the longer between two neighboring anchors.
pub spec fn differ(laps: Grid) -> Bool {
  any k in 1..laps.anchors.size {
    (start, end) = (laps.anchors[k - 1], laps.anchors[k])
    ours = length(laps.reference[start.reference], laps.reference[end.reference])
    theirs = length(laps.other[start.other], laps.other[end.other])
    (ours - theirs).abs() > micrometers(50.0) + max(ours, theirs) / 20.0
  }
}

// Fails at the first stretch that differs too much. `names` has a name for each anchor.
pub fn check(laps: Grid, names: [Text]) {
  require names.size == laps.anchors.size
  claim fails == differ(laps)

  for k in 1..laps.anchors.size {
    (start, end) = (laps.anchors[k - 1], laps.anchors[k])
    reference = length(laps.reference[start.reference], laps.reference[end.reference])
    other = length(laps.other[start.other], laps.other[end.other])
    if are_uneven(reference, other) {
      fail Uneven { from: names[k - 1], to: names[k], reference, other }
    }
  }
}

// Whether two lengths of one stretch differ by more than the limit.
pub fn are_uneven(one: Micrometers, another: Micrometers) -> Bool {
  (one - another).abs() > leeway + max(one, another) / length_per_drift
}

fn length(start: Sample, end: Sample) -> Micrometers { micrometers(end.distance - start.distance) }
