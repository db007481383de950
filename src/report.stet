// Puts the report together, and words all of it but the table.
import printf
import ./comparison { Comparison }
import ./corners { Breakdown, Cost }
import ./lap { Lap }
import ./layout
import ./scoring { Mismatch }
import ./tables
import ./timing_lines

// The report for a comparison without a map. `least_ms` is what --at-least gave.
pub fn by_section(reference: Lap, other: Lap, found: Comparison, least_ms: Int) -> Text {
  [
    headline(reference.duration(), other.duration()),
    layout.text(tables.by_section(found.splits), least_ms),
    lines_used(reference, other),
    mismatch_left(found.mismatch),
  ].join("\n")
}

// The report for a comparison with a map.
pub fn by_corner(reference: Lap, other: Lap, found: Breakdown, least_ms: Int) -> Text {
  [
    headline(reference.duration(), other.duration()),
    layout.text(tables.by_corner(found.costs), least_ms),
    most_lost(found.costs, least_ms),
    lines_used(reference, other) + "Map pinned at: {names(found.pins)}\n",
    mismatch_left(found.whole.mismatch),
  ].join("\n")
}

fn headline(reference: Int, other: Int) -> Text {
  gain = reference - other
  verdict = if gain > 0 {
    "{gain} ms faster"
  } else if gain < 0 {
    "{-gain} ms slower"
  } else {
    "a tie"
  }

  "Lap {clock(other)} against reference {clock(reference)}: {verdict}\n"
}

fn clock(ms: Int) -> Text {
  "{ms / 60_000}:{(ms / 1000 % 60).zero_pad(2)}.{(ms % 1000).zero_pad(3)}"
}

fn most_lost(costs: [Cost], least_ms: Int) -> Text {
  // The sort is stable, so ties stay in track order.
  losses = costs
    .filter(cost => cost.is_corner and cost.span().gain() < 0 and -cost.span().gain() >= least_ms)
    .sorted_by(cost => cost.span().gain())
  if losses.is_empty() { return "Most lost: none\n" }

  worst = losses.first_items(3).map(cost => {
    "{cost.name} {-cost.span().gain()} ms{if cost.is_uncertain { " (uncertain)" } else { "" }}"
  })

  "Most lost: {names(worst)}\n"
}

fn lines_used(reference: Lap, other: Lap) -> Text {
  var lines = "Anchored at: {names(timing_lines.anchor_names(reference, other))}\n"
  unmatched = timing_lines.only_in(reference, other) + timing_lines.only_in(other, reference)
  if not unmatched.is_empty() {
    lines.add("Not used, as only one lap has it: {names(unmatched)}\n")
  }

  lines
}

// The names come from the files, so they mustn't be able to drive the terminal or forge a line.
fn names(lines: [Text]) -> Text { printf.replace_control_chars(lines.join(", ")) }

fn mismatch_left(found: Mismatch?) -> Text {
  mismatch = found else return "Mismatch left: unknown, as too many readings are missing\n"
  "Mismatch left: {mismatch.warped.to_fixed(2)} by warping, "
    + "{mismatch.stretched.to_fixed(2)} by the old even stretch\n"
}
