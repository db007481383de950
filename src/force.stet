// Tells from the sideways force, in g, whether the car is running straight or turning.

// A force of exactly this counts as both.
const threshold_g = 0.25

pub fn is_straight(g: F64) -> Bool { g.abs() <= threshold_g }

pub fn is_turning(g: F64) -> Bool { g.abs() >= threshold_g }
