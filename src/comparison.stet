// Works out where one lap gained and lost time on another.
import ./alignment
import ./gaps
import ./grid { Grid, StepLimit }
import ./lap { Lap, Millis }
import ./scoring { Mismatch }
import ./sections { Section, Shape, Spot }

// When a lap entered and left a section, by its own clock.
pub data Visit { entry: Millis, exit: Millis }

pub fn Visit.duration(self) -> Int { @exit - @entry }

// How the laps did in one corner or straight.
pub data Split {
  shape: Shape,
  from: F64,  // in meters along the reference lap
  to: F64,
  reference: Visit,
  other: Visit,
  stretched: Visit,            // the other lap's visit, according to the old method
  is_uncertain: Bool = false,  // either lap has readings missing here
}

// The milliseconds that the other lap gained here. A loss is negative.
pub fn Split.gain(self) -> Int { @reference.duration() - @other.duration() }

pub fn Split.stretched_gain(self) -> Int { @reference.duration() - @stretched.duration() }

pub data Comparison { splits: List<Split>, mismatch: Mismatch? }

pub fn compare(reference: Lap, other: Lap, most_steps: StepLimit = grid.usual_steps) -> Comparison {
  claim if succeeds {
    result.splits.sum(split => split.gain()) == reference.duration() - other.duration()
  }

  claim if succeeds {
    result.splits.sum(split => split.stretched_gain()) == reference.duration() - other.duration()
  }

  laps = Grid(reference, other, most_steps)
  warped = alignment.by_warping(laps)
  stretched = alignment.by_stretching(laps)

  our_step = gaps.longest_step(reference)
  their_step = gaps.longest_step(other)
  var splits = List<Split>()
  for section in sections.divide(track(laps, warped)) {
    split = measure(laps, section, warped, stretched)
    is_uncertain = gaps.any_between(
      reference, our_step, split.reference.entry, split.reference.exit,
    ) or gaps.any_between(other, their_step, split.other.entry, split.other.exit)
    splits.push(Split { ..split, is_uncertain })
  }

  Comparison { splits, mismatch: scoring.mismatch_left(laps, warped, stretched) }
}

// The other lap fills the reference's gaps, so that a corner isn't lost with its readings.
fn track(laps: Grid, partners: [Int]) -> List<Spot> {
  List.filled_by(laps.reference.size, at => Spot {
    distance: laps.reference[at].distance,
    sideways: laps.reference[at].sideways else laps.other[partners[at]].sideways,
  })
}

fn measure(laps: Grid, section: Section, warped: [Int], stretched: [Int]) -> Split {
  Section { shape, from, to } = section
  Split {
    shape,
    from: laps.reference[from].distance,
    to: laps.reference[to].distance,
    reference: Visit { entry: laps.reference[from].time, exit: laps.reference[to].time },
    other: Visit { entry: laps.other[warped[from]].time, exit: laps.other[warped[to]].time },
    stretched: Visit {
      entry: laps.other[stretched[from]].time,
      exit: laps.other[stretched[to]].time,
    },
  }
}
