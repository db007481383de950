// Works out where one lap gained and lost time on another.
import ./alignment
import ./direction
import ./gaps { Gaps }
import ./grid { Grid, StepLimit }
import ./lap { Lap }
import ./lengths
import ./scoring { Mismatch }
import ./sections { Section, Shape, Spot }
import ./sensors
import ./spans { Passing, Span }
import ./timing_lines

// How the laps did in one corner or straight.
pub data Split {
  shape: Shape,
  from: F64,  // in meters along the reference lap
  to: F64,
  span: Span,
  is_uncertain: Bool,  // either lap has readings missing here
}

pub data Comparison {
  splits: List<Split>,
  mismatch: Mismatch?,
  laps: Grid,
  warped: List<Int>,     // the partners of the reference's points
  stretched: List<Int>,  // and those according to the old method
}

// Whether the splits take each lap from its start to its finish, with no hole, overlap or step
// back.
spec fn account_for(splits: [Split], reference: Lap, other: Lap) -> Bool {
  splits.size >= 1
    and splits[0].span.start.reference == reference.rows[0].time
    and splits[0].span.start.other == other.rows[0].time
    and splits[splits.size - 1].span.end.reference == reference.rows[reference.rows.size - 1].time
    and splits[splits.size - 1].span.end.other == other.rows[other.rows.size - 1].time
    and (every split in splits {
      split.span.start.reference <= split.span.end.reference
        and split.span.start.other <= split.span.end.other
    })
    and every i in 1..splits.size {
      splits[i - 1].span.end.reference == splits[i].span.start.reference
        and splits[i - 1].span.end.other == splits[i].span.start.other
    }
}

pub fn compare(reference: Lap, other: Lap, most_steps: StepLimit = grid.usual_steps) -> Comparison {
  // Laps are refused for these reasons and no others, and the first that applies is given.
  spec overrun = timing_lines.overruns(reference) or timing_lines.overruns(other)
  claim (fails timing_lines.Overrun) == overrun
  claim (fails timing_lines.Conflict)
    == (not overrun and timing_lines.cannot_coincide(reference, other))
  claim if not overrun and not timing_lines.cannot_coincide(reference, other) {
    any Grid.new(ours, theirs, _) returned laps {
      identical(ours, reference)
        and identical(theirs, other)
        and (fails lengths.Uneven) == lengths.differ(laps)
        and fails == (lengths.differ(laps) or direction.are_opposite(reference, other))
    }
  }

  claim if succeeds {
    result.splits.sum(split => split.span.gain()) == reference.duration() - other.duration()
  }

  claim if succeeds {
    result.splits.sum(split => split.span.stretched_gain())
      == reference.duration() - other.duration()
  }

  claim if succeeds { account_for(result.splits, reference, other) }

  // No time is moved across a timing line.
  claim if succeeds {
    every i in 1..reference.rows.size - 1, j in 1..other.rows.size - 1, split in result.splits {
      if timing_lines.is_same_line(reference.rows[i], other.rows[j]) {
        split.span.end.respects_line(reference.rows[i].time, other.rows[j].time)
      }
    }
  }

  claim if succeeds {
    every i in 1..reference.rows.size - 1, j in 1..other.rows.size - 1 {
      if timing_lines.is_same_line(reference.rows[i], other.rows[j]) {
        result.laps.is_anchored_at(reference.rows[i].time, other.rows[j].time)
      }
    }
  }

  claim if succeeds {
    grid.has_same_ends(result.laps.reference, reference)
      and grid.has_same_ends(result.laps.other, other)
  }

  // Empty cells and dropped rows mark a section, and nothing else does.
  claim if succeeds {
    every split in result.splits {
      split.is_uncertain == gaps.in_either(reference, other, split.span)
    }
  }

  timing_lines.refuse_overruns(reference, other)
  laps = Grid(reference, other, most_steps)
  lengths.check(laps, timing_lines.anchor_names(reference, other))
  if direction.are_opposite(reference, other) { fail direction.Opposite {} }

  warped = alignment.by_warping(laps)
  stretched = alignment.by_stretching(laps)

  missing = Gaps(reference, other)
  var splits = List<Split>()
  parts = sections.divide(track(laps, warped))
  for k, section in parts {
    invariant splits.size == k
    invariant every i in 0..k {
      splits[i].span.start.reference == laps.reference[parts[i].from].time
        and splits[i].span.end.reference == laps.reference[parts[i].to].time
        and splits[i].span.start.other == laps.other[warped[parts[i].from]].time
        and splits[i].span.end.other == laps.other[warped[parts[i].to]].time
    }

    invariant splits.sum(split => split.span.gain()) == gain_until(laps, warped, end_of(parts[..k]))
    invariant splits.sum(split => split.span.stretched_gain())
      == gain_until(laps, stretched, end_of(parts[..k]))

    span = Span {
      start: passing_at(laps, warped, stretched, section.from),
      end: passing_at(laps, warped, stretched, section.to),
    }

    splits.push(Split {
      shape: section.shape,
      from: laps.reference[section.from].distance,
      to: laps.reference[section.to].distance,
      span,
      is_uncertain: missing.touch(span),
    })
  }

  mismatch = scoring.mismatch_left(laps, warped, stretched)
  Comparison { splits, mismatch, laps, warped, stretched }
}

spec fn end_of(parts: [Section]) -> Int {
  if parts.size == 0 { 0 } else { parts[parts.size - 1].to }
}

// The time gained from the start line to the reference lap's point `at`.
spec fn gain_until(laps: Grid, partners: [Int], at: Int) -> Int {
  laps.reference[at].time
    - laps.reference[0].time
    - (laps.other[partners[at]].time - laps.other[0].time)
}

// The other lap fills the reference's gaps, so that a corner isn't lost with its readings. Each
// lap's force counts from what its sensor reads on the straights.
fn track(laps: Grid, partners: [Int]) -> List<Spot> {
  our_zero = sensors.center(laps.reference)?.sideways else 0.0
  their_zero = sensors.center(laps.other)?.sideways else 0.0
  List.filled_by(laps.reference.size, at => Spot {
    distance: laps.reference[at].distance,
    sideways: laps.reference[at].sideways.map(g => g - our_zero)
      else laps.other[partners[at]].sideways.map(g => g - their_zero),
  })
}

// Returns when each lap passed the reference's point `at`.
fn passing_at(laps: Grid, warped: [Int], stretched: [Int], at: Int) -> Passing {
  Passing {
    reference: laps.reference[at].time,
    other: laps.other[warped[at]].time,
    stretched: laps.other[stretched[at]].time,
  }
}
