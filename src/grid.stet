// Resamples two laps at even steps of measured distance, so that neither the car's speed nor the
// logger's rate affects how they line up.
import ./cleaning { Sample }
import ./gaps
import ./lap { Lap, Millis }
import ./timing_lines { Anchor }

// Points are a quarter of a meter apart. On a lap of over 10 km they're further apart, which keeps
// the time and memory that the alignment takes the same.
const finest_spacing = 0.25
pub const usual_steps = 40_000

// The most steps that a lap is divided into. Only tests pass a lower one.
pub type StepLimit = Int where 1 <= it <= usual_steps

// Positions are whole numbers of ticks, so that times can be interpolated exactly.
const ticks_per_step = 1024

// Each anchor is a point of its own in both laps, with the very time that was logged there.
pub type Grid {
  pub readonly reference: List<Sample>,
  pub readonly other: List<Sample>,
  pub readonly anchors: List<Anchor>,
}
  claim timing_lines.span(@anchors, @reference.size, @other.size)

pub fn Grid.new(reference: Lap, other: Lap, most_steps: StepLimit = usual_steps) -> Grid {
  rows = timing_lines.anchors(reference, other)
  ours = cleaning.clean(reference)
  theirs = cleaning.clean(other)
  longer = max(ours[ours.size - 1].distance, theirs[theirs.size - 1].distance)
  spacing = max(finest_spacing, longer / F64(most_steps))
  our_step = gaps.longest_step(reference)
  their_step = gaps.longest_step(other)

  var our_points: List<Sample> = [ours[0]], their_points: List<Sample> = [theirs[0]]
  var anchors: List<Anchor> = [Anchor { reference: 0, other: 0 }]
  for k in 1..rows.size {
    add_sector(
      edit our_points,
      ours[rows[k - 1].reference..rows[k].reference + 1],
      spacing,
      our_step,
    )
    add_sector(edit their_points, theirs[rows[k - 1].other..rows[k].other + 1], spacing, their_step)
    anchors.push(Anchor { reference: our_points.size - 1, other: their_points.size - 1 })
  }

  Grid { reference: our_points, other: their_points, anchors }
}

// Adds a point for each step after the sector's first sample, and then its last sample.
fn add_sector(edit points: List<Sample>, sector: [Sample], spacing: F64, longest_step: Int) {
  require sector.size >= 2

  var next = ticks_per_step, from = 0
  for i in 1..sector.size {
    ticks = (sector[i].distance - sector[0].distance) / spacing * F64(ticks_per_step)
    to = ticks.round().to_int() else panic("a lap has a limited number of steps")
    are_rows_dropped = sector[i].time - sector[i - 1].time > longest_step
    while next < to {
      point = between(sector[i - 1], sector[i], next - from, to - from)
      points.push(
        if are_rows_dropped { Sample { ..point, steering: none, sideways: none } } else { point }
      )
      next += ticks_per_step
    }

    from = to
  }

  points.push(sector[sector.size - 1])
}

// Returns the point that's `part` out of `whole` of the way from one sample to the next.
fn between(before: Sample, after: Sample, part: Int, whole: Int) -> Sample {
  require 0 <= part < whole

  share = F64(part) / F64(whole)
  elapsed = (after.time - before.time).mul_div(part, whole, :half_up)
    else panic("a part is no more than the whole")
  Sample {
    time: Millis(before.time + elapsed),
    distance: before.distance + (after.distance - before.distance) * share,
    steering: blend(before.steering, after.steering, share),
    sideways: blend(before.sideways, after.sideways, share),
  }
}

fn blend(before: F64?, after: F64?, share: F64) -> F64? {
  start = try before
  start + ((try after) - start) * share
}
