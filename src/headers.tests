// The first line of each kind of file, for the tests that write one.

pub const lap_header = "time_ms,distance_m,steering_deg,lateral_g,timing_line"
pub const map_header = "name,brake_m,turn_in_m,exit_m,line_m"

pub fn lap_csv(rows: Str) -> Text { "{lap_header}\n{rows}" }

pub fn map_csv(rows: Str) -> Text { "{map_header}\n{rows}" }
