// A distance that's a plain F64 is in meters. Where two have to compare exactly, they're turned
// into Micrometers first, so that the rounding of a file's decimals can't tip the comparison.

// Always a whole number. It's a float because a distance that's estimated may not fit in an Int.
pub type Micrometers = distinct F64

const per_meter = 1e6

// Rounds to the nearest micrometer.
pub fn micrometers(meters: F64) -> Micrometers { Micrometers((meters * per_meter).round()) }

// Rounds to the nearest micrometer too.
pub fn Micrometers.scaled(self, factor: F64) -> Micrometers {
  Micrometers((F64(self) * factor).round())
}

pub fn Micrometers.abs(self) -> Micrometers { Micrometers(F64(self).abs()) }

pub fn Micrometers.is_finite(self) -> Bool { F64(self).is_finite() }

pub fn Micrometers.whole_meters(self) -> Text { (F64(self) / per_meter).to_fixed(0) }
