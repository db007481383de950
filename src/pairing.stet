// Finds when the other lap passed the places that the map marks in the reference.
import ./comparison { Comparison }
import ./grid { Grid }
import ./lap { Millis }
import ./progress { Mark }
import ./spans { Passing, Span }
import ./timing_lines { Anchor }
import ./units { Micrometers, micrometers }

// An exit that's further than this into a straight isn't left to the alignment.
const exit_reach_meters = 20.0

// `rows` is the other lap's progress.
pub data Pairing { whole: read Comparison, rows: [Mark] }

// A turn-in is where the alignment pairs it.
pub fn Pairing.aligned(self, mark: Mark, previous: Passing) -> Passing {
  @passing(mark, partner(@whole.laps, @whole.warped, mark.position), previous)
}

// So is an exit, unless it's out on a straight.
pub fn Pairing.exit(self, exit: Mark, next_turn_in: Mark, previous: Passing) -> Passing {
  splits = @whole.splits
  split = splits[splits.partition_point(split => micrometers(split.to) < exit.position)]
  if split.shape == :straight and exit.position > micrometers(split.from + exit_reach_meters) {
    @counted_back(exit, next_turn_in, previous)
  } else {
    @aligned(exit, previous)
  }
}

// A straight can't show where its drift happened, and wheels spin out of corners. So a mark there,
// such as a braking point, has the same drift as the next turn-in, or as an anchor that comes
// sooner.
pub fn Pairing.counted_back(self, mark: Mark, turn_in: Mark, previous: Passing) -> Passing {
  laps = @whole.laps
  drift = if anchor_counted_from(laps, mark.time, turn_in.time) is some(anchor) {
    laps.other[anchor.other].position() - laps.reference[anchor.reference].position()
  } else {
    partner(laps, @whole.warped, turn_in.position) - turn_in.position
  }

  @passing(mark, mark.position + drift, previous)
}

// Returns the stretch across which a braking point is counted back.
pub fn Pairing.counted_across(self, brake: Passing, turn_in: Passing) -> Span {
  laps = @whole.laps
  anchor = anchor_counted_from(laps, brake.reference, turn_in.reference)
    else return Span { start: brake, end: turn_in }
  end = Passing {
    reference: laps.reference[anchor.reference].time,
    other: laps.other[anchor.other].time,
    stretched: laps.other[@whole.stretched[anchor.reference]].time,
  }

  Span { start: brake, end }
}

// Returns the anchor that a mark is counted back from, or none if the next turn-in comes sooner.
// Both times are the reference's.
fn anchor_counted_from(laps: Grid, mark: Millis, turn_in: Millis) -> Anchor? {
  (_, next) = anchors_around(laps, mark)
  if laps.reference[next.reference].time <= turn_in { next } else { none }
}

// The other lap passes a mark when it first gets to `position`, but never before the previous mark,
// nor on the other side of an anchor.
fn Pairing.passing(self, mark: Mark, position: Micrometers, previous: Passing) -> Passing {
  require previous.reference <= mark.time
  claim result.reference == mark.time and previous.precedes(result)
  claim if previous.respects_anchors(@whole.laps) { result.respects_anchors(@whole.laps) }
  claim result.other <= max(previous.other, @whole.laps.other[@whole.laps.other.size - 1].time)
  claim if progress.is_in_time_order(@rows) {
    result.stretched <= max(
      previous.stretched,
      max(@rows[@rows.size - 1].time, @whole.laps.other[@whole.laps.other.size - 1].time),
    )
  }

  laps = @whole.laps
  (from, to) = anchors_around(laps, mark.time)
  arrival = progress.arrival(@rows, position)
  Passing {
    reference: mark.time,
    other: max(
      previous.other,
      arrival.clamp(laps.other[from.other].time, laps.other[to.other].time),
    ),
    stretched: max(previous.stretched, @by_stretching(mark)),
  }
}

// The old method ignores the anchors. But if it happens to pair one with itself, then that says
// which moment is meant, where the car stood still on the line.
fn Pairing.by_stretching(self, mark: Mark) -> Millis {
  laps = @whole.laps
  position = partner(laps, @whole.stretched, mark.position)
  (from, to) = anchors_around(laps, mark.time)
  if from == to and position == laps.other[to.other].position() { return laps.other[to.other].time }

  progress.arrival(@rows, position)
}

// Returns the anchors on each side of a time in the reference. At an anchor, that one is both.
fn anchors_around(laps: Grid, time: Int) -> (Anchor, Anchor) {
  next = laps.anchors.partition_point(anchor => laps.reference[anchor.reference].time < time)
  to = laps.anchors[next]
  (if laps.reference[to.reference].time == time { to } else { laps.anchors[next - 1] }, to)
}

// Returns the other lap's position that's paired with one of the reference's. A place between two
// points is as far between their partners.
fn partner(laps: Grid, partners: [Int], position: Micrometers) -> Micrometers {
  next = laps.reference.partition_point(point => point.position() < position)
  (to, their_to) = (laps.reference[next].position(), laps.other[partners[next]].position())
  if to == position { return their_to }

  from = laps.reference[next - 1].position()
  their_from = laps.other[partners[next - 1]].position()
  their_from + (position - from).scaled((their_to - their_from) / (to - from))
}
