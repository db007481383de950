// The laps' times at one place on the track, and between two.
import ./grid { Grid }
import ./lap { Millis }

// When each lap passed one place, by its own clock.
pub data Passing {
  reference: Millis,
  other: Millis,
  stretched: Millis,  // the other lap's time, according to the old method
}

// Whether no lap gets to `next` before it gets here.
pub spec fn Passing.precedes(self, next: Passing) -> Bool {
  @reference <= next.reference and @other <= next.other and @stretched <= next.stretched
}

// Whether this is on the same side of a timing line in both laps, given when each crossed it.
pub spec fn Passing.respects_line(self, ours: Int, theirs: Int) -> Bool {
  not (@reference < ours and @other > theirs) and not (@reference > ours and @other < theirs)
}

pub spec fn Passing.respects_anchors(self, laps: Grid) -> Bool {
  every anchor in laps.anchors {
    @respects_line(laps.reference[anchor.reference].time, laps.other[anchor.other].time)
  }
}

// A stretch of track, such as a row of the report covers.
pub data Span { start: Passing, end: Passing }

pub fn Span.reference_ms(self) -> Int { @end.reference - @start.reference }

pub fn Span.other_ms(self) -> Int { @end.other - @start.other }

// The milliseconds that the other lap gained here. A loss is negative.
pub fn Span.gain(self) -> Int { @reference_ms() - @other_ms() }

pub fn Span.stretched_gain(self) -> Int { @reference_ms() - (@end.stretched - @start.stretched) }
