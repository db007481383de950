// Resamples two laps at even steps of measured distance, so that neither the car's speed nor the
// logger's rate affects how they line up.
import ./cleaning { Sample }
import ./gaps
import ./lap { Lap, Millis }
import ./timing_lines { Anchor }

// Points are a quarter of a meter apart. On a lap of over 10 km they're further apart, which keeps
// the time and memory that the alignment takes the same.
const finest_spacing = 0.25
pub const usual_steps = 40_000

// The most steps that a lap is divided into. Only tests pass a lower one.
pub type StepLimit = Int where 1 <= it <= usual_steps

// Positions are whole numbers of ticks, so that times can be interpolated exactly.
const ticks_per_step = 1024

// Each anchor is a point of its own in both laps, with the very time that was logged there.
pub type Grid {
  pub readonly reference: List<Sample>,
  pub readonly other: List<Sample>,
  pub readonly anchors: List<Anchor>,
}
  claim timing_lines.span(@anchors, @reference.size, @other.size)
  claim is_in_time_order(@reference) and is_in_time_order(@other)

spec fn is_in_time_order(points: [Sample]) -> Bool {
  every i in 0..points.size, j in i..points.size { points[i].time <= points[j].time }
}

// Whether there's an anchor at these times on the two laps' clocks.
pub spec fn Grid.is_anchored_at(self, ours: Int, theirs: Int) -> Bool {
  any anchor in @anchors {
    @reference[anchor.reference].time == ours and @other[anchor.other].time == theirs
  }
}

pub spec fn has_same_ends(points: [Sample], logged: Lap) -> Bool {
  points[0].time == logged.rows[0].time
    and points[points.size - 1].time == logged.rows[logged.rows.size - 1].time
}

pub fn Grid.new(reference: Lap, other: Lap, most_steps: StepLimit = usual_steps) -> Grid {
  claim fails == timing_lines.cannot_coincide(reference, other)
  claim if succeeds {
    has_same_ends(result.reference, reference) and has_same_ends(result.other, other)
  }

  claim if succeeds {
    every i in 1..reference.rows.size - 1, j in 1..other.rows.size - 1 {
      if timing_lines.is_same_line(reference.rows[i], other.rows[j]) {
        result.is_anchored_at(reference.rows[i].time, other.rows[j].time)
      }
    }
  }

  rows = timing_lines.anchors(reference, other)
  ours = cleaning.clean(reference)
  theirs = cleaning.clean(other)
  longer = max(ours[ours.size - 1].distance, theirs[theirs.size - 1].distance)
  spacing = max(finest_spacing, longer / F64(most_steps))
  our_step = gaps.longest_step(reference)
  their_step = gaps.longest_step(other)

  var our_points: List<Sample> = [ours[0]], their_points: List<Sample> = [theirs[0]]
  var anchors: List<Anchor> = [Anchor { reference: 0, other: 0 }]
  for k in 1..rows.size {
    invariant anchors[k - 1].reference == our_points.size - 1
      and anchors[k - 1].other == their_points.size - 1

    invariant is_in_time_order(our_points) and is_in_time_order(their_points)
    invariant every i in 0..k {
      our_points[anchors[i].reference].time == reference.rows[rows[i].reference].time
        and their_points[anchors[i].other].time == other.rows[rows[i].other].time
    }

    add_sector(
      edit our_points,
      ours[rows[k - 1].reference..rows[k].reference + 1],
      spacing,
      our_step,
    )
    add_sector(edit their_points, theirs[rows[k - 1].other..rows[k].other + 1], spacing, their_step)
    anchors.push(Anchor { reference: our_points.size - 1, other: their_points.size - 1 })
  }

  Grid { reference: our_points, other: their_points, anchors }
}

// Adds a point for each step after the sector's first sample, and then its last sample.
fn add_sector(edit points: List<Sample>, sector: [Sample], spacing: F64, longest_step: Int) {
  require sector.size >= 2
  proved require points.size > 0 and points[points.size - 1].time == sector[0].time
  proved require is_in_time_order(points) and is_in_time_order(sector)
  claim points.size > old points.size and is_in_time_order(points)
  claim every i in 0..old points.size { points[i].time == (old points)[i].time }
  claim points[points.size - 1].time == sector[sector.size - 1].time

  var next = ticks_per_step, from = 0
  for i in 1..sector.size {
    // The points stay in time order, because none is later than the sample that has been reached.
    invariant points.size >= old points.size and is_in_time_order(points)
    invariant points[points.size - 1].time <= sector[i - 1].time

    ticks = (sector[i].distance - sector[0].distance) / spacing * F64(ticks_per_step)
    to = ticks.round().to_int() else panic("a lap has a limited number of steps")
    are_rows_dropped = sector[i].time - sector[i - 1].time > longest_step
    while next < to {
      invariant points[points.size - 1].time <= sector[i].time
      invariant if from <= next < to {
        points[points.size - 1].time
          <= time_between(sector[i - 1].time, sector[i].time, next - from, to - from)
      }

      point = between(sector[i - 1], sector[i], next - from, to - from)
      points.push(
        if are_rows_dropped { Sample { ..point, steering: none, sideways: none } } else { point }
      )
      next += ticks_per_step
    }

    from = to
  }

  points.push(sector[sector.size - 1])
}

spec fn time_between(start: Int, end: Int, part: Int, whole: Int) -> Int {
  if whole <= 0 { start } else { start + (2 * (end - start) * part + whole) / (2 * whole) }
}

// Returns the point that's `part` out of `whole` of the way from one sample to the next.
fn between(before: Sample, after: Sample, part: Int, whole: Int) -> Sample {
  require 0 <= part < whole and before.time <= after.time
  claim result.time == time_between(before.time, after.time, part, whole)
  claim before.time <= result.time <= after.time

  share = F64(part) / F64(whole)
  elapsed = (after.time - before.time).mul_div(part, whole, :half_up)
    else panic("a part is no more than the whole")
  Sample {
    time: Millis(before.time + elapsed),
    distance: before.distance + (after.distance - before.distance) * share,
    steering: blend(before.steering, after.steering, share),
    sideways: blend(before.sideways, after.sideways, share),
  }
}

fn blend(before: F64?, after: F64?, share: F64) -> F64? {
  start = try before
  start + ((try after) - start) * share
}
