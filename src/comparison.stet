// Works out where one lap gained and lost time on another.
import ./alignment
import ./direction
import ./gaps
import ./grid { Grid, StepLimit }
import ./lap { Lap, Millis }
import ./lengths
import ./scoring { Mismatch }
import ./sections { Section, Shape, Spot }
import ./sensors
import ./timing_lines

// When a lap entered and left a section, by its own clock.
pub data Visit { entry: Millis, exit: Millis }

pub fn Visit.duration(self) -> Int { @exit - @entry }

// How the laps did in one corner or straight.
pub data Split {
  shape: Shape,
  from: F64,  // in meters along the reference lap
  to: F64,
  reference: Visit,
  other: Visit,
  stretched: Visit,            // the other lap's visit, according to the old method
  is_uncertain: Bool = false,  // either lap has readings missing here
}

// The milliseconds that the other lap gained here. A loss is negative.
pub fn Split.gain(self) -> Int { @reference.duration() - @other.duration() }

pub fn Split.stretched_gain(self) -> Int { @reference.duration() - @stretched.duration() }

pub data Comparison {
  splits: List<Split>,
  mismatch: Mismatch?,
  laps: Grid,
  warped: List<Int>,     // the partners of the reference's points
  stretched: List<Int>,  // and those according to the old method
}

// Whether the splits take each lap from its start to its finish, with no hole, overlap or step
// back.
spec fn account_for(splits: [Split], reference: Lap, other: Lap) -> Bool {
  splits.size >= 1
    and splits[0].reference.entry == reference.rows[0].time
    and splits[0].other.entry == other.rows[0].time
    and splits[splits.size - 1].reference.exit == reference.rows[reference.rows.size - 1].time
    and splits[splits.size - 1].other.exit == other.rows[other.rows.size - 1].time
    and (every split in splits {
      split.reference.entry <= split.reference.exit and split.other.entry <= split.other.exit
    })
    and every i in 1..splits.size {
      splits[i - 1].reference.exit == splits[i].reference.entry
        and splits[i - 1].other.exit == splits[i].other.entry
    }
}

// Whether a split ends on the same side of a timing line in both laps, given when each crossed it.
spec fn Split.respects_line(self, ours: Int, theirs: Int) -> Bool {
  not (@reference.exit < ours and @other.exit > theirs)
    and not (@reference.exit > ours and @other.exit < theirs)
}

spec fn Visit.touches_gap(self, logged: Lap, longest_step: Int) -> Bool {
  gaps.touches_gap(logged, longest_step, @entry, @exit)
}

pub fn compare(reference: Lap, other: Lap, most_steps: StepLimit = grid.usual_steps) -> Comparison {
  // Laps are refused for these reasons and no others, and the first that applies is given.
  spec overrun = timing_lines.overruns(reference) or timing_lines.overruns(other)
  claim (fails timing_lines.Overrun) == overrun
  claim (fails timing_lines.Conflict)
    == (not overrun and timing_lines.cannot_coincide(reference, other))
  claim if not overrun and not timing_lines.cannot_coincide(reference, other) {
    any Grid.new(ours, theirs, _) returned laps {
      identical(ours, reference)
        and identical(theirs, other)
        and (fails lengths.Uneven) == lengths.differ(laps)
        and fails == (lengths.differ(laps) or direction.are_opposite(reference, other))
    }
  }

  claim if succeeds {
    result.splits.sum(split => split.gain()) == reference.duration() - other.duration()
  }

  claim if succeeds {
    result.splits.sum(split => split.stretched_gain()) == reference.duration() - other.duration()
  }

  claim if succeeds { account_for(result.splits, reference, other) }

  // No time is moved across a timing line.
  claim if succeeds {
    every i in 1..reference.rows.size - 1, j in 1..other.rows.size - 1, split in result.splits {
      if timing_lines.is_same_line(reference.rows[i], other.rows[j]) {
        split.respects_line(reference.rows[i].time, other.rows[j].time)
      }
    }
  }

  claim if succeeds {
    every i in 1..reference.rows.size - 1, j in 1..other.rows.size - 1 {
      if timing_lines.is_same_line(reference.rows[i], other.rows[j]) {
        result.laps.is_anchored_at(reference.rows[i].time, other.rows[j].time)
      }
    }
  }

  claim if succeeds {
    grid.has_same_ends(result.laps.reference, reference)
      and grid.has_same_ends(result.laps.other, other)
  }

  // Empty cells and dropped rows mark a section, and nothing else does.
  claim if succeeds {
    every split in result.splits {
      split.is_uncertain
        == (split.reference.touches_gap(reference, gaps.longest_step(reference))
          or split.other.touches_gap(other, gaps.longest_step(other)))
    }
  }

  timing_lines.refuse_overruns(reference, other)
  laps = Grid(reference, other, most_steps)
  lengths.check(laps, timing_lines.anchor_names(reference, other))
  if direction.are_opposite(reference, other) { fail direction.Opposite {} }

  warped = alignment.by_warping(laps)
  stretched = alignment.by_stretching(laps)

  our_step = gaps.longest_step(reference)
  their_step = gaps.longest_step(other)
  var splits = List<Split>()
  parts = sections.divide(track(laps, warped))
  for k, section in parts {
    invariant splits.size == k
    invariant every i in 0..k {
      splits[i].reference.entry == laps.reference[parts[i].from].time
        and splits[i].reference.exit == laps.reference[parts[i].to].time
        and splits[i].other.entry == laps.other[warped[parts[i].from]].time
        and splits[i].other.exit == laps.other[warped[parts[i].to]].time
    }

    invariant splits.sum(split => split.gain()) == gain_until(laps, warped, end_of(parts[..k]))
    invariant splits.sum(split => split.stretched_gain())
      == gain_until(laps, stretched, end_of(parts[..k]))

    split = measure(laps, section, warped, stretched)
    is_uncertain = gaps.any_between(
      reference, our_step, split.reference.entry, split.reference.exit,
    ) or gaps.any_between(other, their_step, split.other.entry, split.other.exit)
    splits.push(Split { ..split, is_uncertain })
  }

  mismatch = scoring.mismatch_left(laps, warped, stretched)
  Comparison { splits, mismatch, laps, warped, stretched }
}

spec fn end_of(parts: [Section]) -> Int {
  if parts.size == 0 { 0 } else { parts[parts.size - 1].to }
}

// The time gained from the start line to the reference lap's point `at`.
spec fn gain_until(laps: Grid, partners: [Int], at: Int) -> Int {
  laps.reference[at].time
    - laps.reference[0].time
    - (laps.other[partners[at]].time - laps.other[0].time)
}

// The other lap fills the reference's gaps, so that a corner isn't lost with its readings. Each
// lap's force counts from what its sensor reads on the straights.
fn track(laps: Grid, partners: [Int]) -> List<Spot> {
  our_zero = sensors.center(laps.reference)?.sideways else 0.0
  their_zero = sensors.center(laps.other)?.sideways else 0.0
  List.filled_by(laps.reference.size, at => Spot {
    distance: laps.reference[at].distance,
    sideways: laps.reference[at].sideways.map(g => g - our_zero)
      else laps.other[partners[at]].sideways.map(g => g - their_zero),
  })
}

fn measure(laps: Grid, section: Section, warped: [Int], stretched: [Int]) -> Split {
  Section { shape, from, to } = section
  Split {
    shape,
    from: laps.reference[from].distance,
    to: laps.reference[to].distance,
    reference: Visit { entry: laps.reference[from].time, exit: laps.reference[to].time },
    other: Visit { entry: laps.other[warped[from]].time, exit: laps.other[warped[to]].time },
    stretched: Visit {
      entry: laps.other[stretched[from]].time,
      exit: laps.other[stretched[to]].time,
    },
  }
}
