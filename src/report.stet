// Writes a comparison out for a person to read.
import printf
import unicode
import ./comparison { Comparison, Split }
import ./lap { Lap }
import ./scoring { Mismatch }
import ./timing_lines

pub fn text(reference: Lap, other: Lap, found: Comparison) -> Text {
  [
    headline(reference.duration(), other.duration()),
    splits_table(found.splits),
    lines_used(reference, other),
    mismatch_left(found.mismatch),
  ].join("\n")
}

fn headline(reference: Int, other: Int) -> Text {
  gain = reference - other
  verdict = if gain > 0 {
    "{gain} ms faster"
  } else if gain < 0 {
    "{-gain} ms slower"
  } else {
    "a tie"
  }

  "Lap {clock(other)} against reference {clock(reference)}: {verdict}\n"
}

fn clock(ms: Int) -> Text {
  "{ms / 60_000}:{(ms / 1000 % 60).zero_pad(2)}.{(ms % 1000).zero_pad(3)}"
}

fn splits_table(splits: [Split]) -> Text {
  var rows: List<List<Text>> = [
    ["Section", "From m", "To m", "Ref ms", "Lap ms", "Gain ms", "Old gain ms"],
  ]
  var corner = 0
  for split in splits {
    if split.shape != :straight { corner += 1 }
    var row: List<Text> = [
      if split.shape == :straight { "straight" } else { "T{corner} {split.shape.name}" },
      split.from.to_fixed(0),
      split.to.to_fixed(0),
      "{split.reference.duration()}",
      "{split.other.duration()}",
      signed(split.gain()),
      signed(split.stretched_gain()),
    ]
    if split.is_uncertain { row.push("uncertain") }
    rows.push(row)
  }

  rows.push([
    "Total",
    "",
    "",
    "{splits.sum(split => split.reference.duration())}",
    "{splits.sum(split => split.other.duration())}",
    signed(splits.sum(split => split.gain())),
    signed(splits.sum(split => split.stretched_gain())),
  ])
  unicode.format_table(rows, [:left, :right, :right, :right, :right, :right, :right])
}

fn signed(ms: Int) -> Text {
  if ms > 0 { "+{ms}" } else { "{ms}" }
}

fn lines_used(reference: Lap, other: Lap) -> Text {
  var lines =
    "Anchored at: {names(["start"] + timing_lines.in_both(reference, other) + ["finish"])}\n"
  unmatched = timing_lines.only_in(reference, other) + timing_lines.only_in(other, reference)
  if not unmatched.is_empty() {
    lines.add("Not used, as only one lap has it: {names(unmatched)}\n")
  }

  lines
}

// The names come from the files, so they mustn't be able to drive the terminal or forge a line.
fn names(lines: [Text]) -> Text { printf.replace_control_chars(lines.join(", ")) }

fn mismatch_left(found: Mismatch?) -> Text {
  mismatch = found else return "Mismatch left: unknown, as too many readings are missing\n"
  "Mismatch left: {mismatch.warped.to_fixed(2)} by warping, "
    + "{mismatch.stretched.to_fixed(2)} by the old even stretch\n"
}
