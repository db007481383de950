// Gives each of a map's corners all the time that was gained or lost from its braking point to the
// next.
import ./comparison { Comparison }
import ./gaps { Gaps }
import ./grid { Grid, StepLimit }
import ./lap { Lap }
import ./pairing { Pairing }
import ./pins { Pinned }
import ./progress
import ./spans { Passing, Span }
import ./timing_lines
import ./track_map { Corner, TrackMap }

// When the laps passed one corner's marks.
pub data Times {
  brake: Passing,
  turn_in: Passing,
  exit: Passing,
  end: Passing,  // the next braking point, or the finish
}

pub fn Times.span(self) -> Span { Span { start: @brake, end: @end } }

// These three are the report's Entry, Turn and Exit.
pub fn Times.way_in(self) -> Span { Span { start: @brake, end: @turn_in } }

pub fn Times.turn(self) -> Span { Span { start: @turn_in, end: @exit } }

pub fn Times.way_out(self) -> Span { Span { start: @exit, end: @end } }

// How the laps did in one corner, or on the run to the first.
pub data Cost {
  name: Text,
  is_corner: Bool,  // false for the run to the first
  from: F64,        // in meters on the map
  to: F64,
  times: Times,
  is_uncertain: Bool,  // either lap has readings missing here, or where its end is counted back
}

pub fn Cost.span(self) -> Span { @times.span() }

// `whole` is the comparison that's made without a map, and `pins` has the pins' names.
pub data Breakdown { whole: Comparison, costs: List<Cost>, pins: List<Text> }

spec fn Times.runs_forward(self) -> Bool {
  @brake.precedes(@turn_in) and @turn_in.precedes(@exit) and @exit.precedes(@end)
}

spec fn Times.respects_line(self, ours: Int, theirs: Int) -> Bool {
  @brake.respects_line(ours, theirs)
    and @turn_in.respects_line(ours, theirs)
    and @exit.respects_line(ours, theirs)
    and @end.respects_line(ours, theirs)
}

spec fn Times.respects_anchors(self, laps: Grid) -> Bool {
  every anchor in laps.anchors {
    @respects_line(laps.reference[anchor.reference].time, laps.other[anchor.other].time)
  }
}

spec fn Times.touches_gap(self, reference: Lap, other: Lap) -> Bool {
  gaps.in_either(reference, other, Span { start: @brake, end: @end })
}

// Whether a gap touches the entry, as far as the first anchor that isn't before the braking point.
spec fn Times.entry_touches_gap(self, laps: Grid, reference: Lap, other: Lap) -> Bool {
  any k, anchor in laps.anchors {
    (ours, theirs) = (laps.reference[anchor.reference].time, laps.other[anchor.other].time)
    end = if ours <= @turn_in.reference {
      Passing { ..@turn_in, reference: ours, other: theirs }
    } else {
      @turn_in
    }

    @brake.reference <= ours
      and (k == 0 or laps.reference[laps.anchors[k - 1].reference].time < @brake.reference)
      and gaps.in_either(reference, other, Span { start: @brake, end })
  }
}

// Whether the costs take each lap from its start to its finish, with no hole, overlap or step back.
spec fn account_for(costs: [Cost], reference: Lap, other: Lap) -> Bool {
  costs.size >= 1
    and costs[0].times.brake == level(reference.rows[0], other.rows[0])
    and costs[costs.size - 1].times.end
      == level(reference.rows[reference.rows.size - 1], other.rows[other.rows.size - 1])
    and (every cost in costs { cost.times.runs_forward() })
    and every i in 1..costs.size { costs[i - 1].times.end == costs[i].times.brake }
}

pub fn compare(
  track: TrackMap,
  reference: Lap,
  other: Lap,
  most_steps: StepLimit = grid.usual_steps,
) -> Breakdown {
  claim if succeeds { account_for(result.costs, reference, other) }
  claim if succeeds {
    result.costs.sum(cost => cost.span().gain()) == reference.duration() - other.duration()
  }

  claim if succeeds {
    result.costs.sum(cost => cost.span().stretched_gain())
      == reference.duration() - other.duration()
  }

  // No time is moved across a timing line.
  claim if succeeds {
    every i in 1..reference.rows.size - 1, j in 1..other.rows.size - 1, cost in result.costs {
      if timing_lines.is_same_line(reference.rows[i], other.rows[j]) {
        cost.times.respects_line(reference.rows[i].time, other.rows[j].time)
      }
    }
  }

  // A row's end is counted back across the next corner's entry, so a gap there marks it too.
  claim if succeeds {
    every k, cost in result.costs {
      cost.is_uncertain
        == (cost.times.touches_gap(reference, other)
          or (k + 1 < result.costs.size
            and result.costs[k + 1].times.entry_touches_gap(result.whole.laps, reference, other)))
    }
  }

  // A log that has more than the lap in it is never laid on the map.
  claim if succeeds {
    not timing_lines.overruns(reference) and not timing_lines.overruns(other)
  }

  // The laps are compared as they are without a map, and are never let off a refusal.
  claim if succeeds {
    any comparison.compare(ours, theirs, _) returned compared {
      identical(ours, reference) and identical(theirs, other) and identical(compared, result.whole)
    }
  }

  whole = comparison.compare(reference, other, most_steps)
  pinned = Pinned(track, reference)
  rows = progress.of(other)
  paired = Pairing { whole, rows }
  missing = Gaps(reference, other)
  corners = from_start(track)
  whole_lap = Span {
    start: level(reference.rows[0], other.rows[0]),
    end: level(reference.rows[reference.rows.size - 1], other.rows[other.rows.size - 1]),
  }

  times = place_marks(corners, track.length, pinned, paired, whole_lap)
  costs = List.filled_by(corners.size, k => Cost {
    name: corners[k].name,
    is_corner: k > 0 or not has_run_up(track),
    from: corners[k].brake,
    to: corners.get(k + 1)?.brake else track.length,
    times: times[k],
    is_uncertain: rests_on_gap(times[k], times.get(k + 1), paired, missing),
  })

  proof gains_add_up(costs)
  Breakdown { whole, costs, pins: pinned.names() }
}

// Rows that follow on from each other gain as much as the span from the first to the last.
proof fn gains_add_up(costs: [Cost]) {
  require costs.size >= 1
  require every i in 1..costs.size { costs[i - 1].times.end == costs[i].times.brake }

  spec joined = Span { start: costs[0].times.brake, end: costs[costs.size - 1].times.end }
  claim costs.sum(cost => cost.span().gain()) == joined.gain()
  claim costs.sum(cost => cost.span().stretched_gain()) == joined.stretched_gain()

  if costs.size > 1 { gains_add_up(costs[..costs.size - 1]) }
}

// Whether all that the marks are placed by ends at the finish, so that none can be beyond it.
spec fn all_end_at(finish: Passing, pinned: Pinned, paired: Pairing) -> Bool {
  (points, rows) = (paired.whole.laps.other, paired.rows)
  pinned.rows[pinned.rows.size - 1].time == finish.reference
    and points[points.size - 1].time == finish.other
    and finish.stretched == finish.other
    and rows.size >= 1
    and rows[rows.size - 1].time == finish.stretched
    and progress.is_in_time_order(rows)
}

// Returns when the laps passed each corner's marks. `length` is the track's, in meters.
fn place_marks(
  corners: [Corner],
  length: F64,
  pinned: Pinned,
  paired: Pairing,
  whole_lap: Span,
) -> List<Times> {
  spec laps = paired.whole.laps
  spec start = whole_lap.start
  spec finish = whole_lap.end
  proved require corners.size >= 1 and start.precedes(finish)
  proved require start.respects_anchors(laps) and finish.respects_anchors(laps)
  proved require all_end_at(finish, pinned, paired)
  claim result.size == corners.size
  claim result[0].brake == start and result[result.size - 1].end == finish
  claim every i in 1..result.size { result[i - 1].end == result[i].brake }
  claim every times in result { times.runs_forward() and times.respects_anchors(laps) }

  var placed = List<Times>(), brake = whole_lap.start
  for k, corner in corners {
    invariant brake == if k == 0 { start } else { placed[k - 1].end }
    invariant brake.respects_anchors(laps) and brake.precedes(finish)
    invariant if k == corners.size { brake == finish }
    invariant if k > 0 { placed[0].brake == start }

    turn_in = paired.aligned(pinned.mark(corner.turn_in), brake)
    next_turn_in = pinned.mark(corners.get(k + 1)?.turn_in else length)
    exit = paired.exit(pinned.mark(corner.exit), next_turn_in, turn_in)
    end = match corners.get(k + 1) {
      none => whole_lap.end
      some(next) if next.brake == corner.exit => exit
      some(next) => paired.counted_back(pinned.mark(next.brake), next_turn_in, exit)
    }

    placed.push(Times { brake, turn_in, exit, end })
    brake = end
  }

  placed
}

// A row ends at the next corner's braking point, so it also rests on the readings that this is
// counted back across.
fn rests_on_gap(times: Times, next: read Times?, paired: Pairing, missing: Gaps) -> Bool {
  missing.touch(times.span())
    or (next is some(corner) and missing.touch(paired.counted_across(corner.brake, corner.turn_in)))
}

// Whether there's any track before the first braking point.
fn has_run_up(track: TrackMap) -> Bool { track.corners[0].brake != 0.0 }

// That run counts as the way out of a corner that ends at the start line.
fn from_start(track: TrackMap) -> List<Corner> {
  if not has_run_up(track) { return track.corners }
  [Corner { name: "start", brake: 0.0, turn_in: 0.0, exit: 0.0 }] + track.corners
}

fn level(ours: lap.Row, theirs: lap.Row) -> Passing {
  Passing { reference: ours.time, other: theirs.time, stretched: theirs.time }
}
