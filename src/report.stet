// Writes a comparison out for a person to read.
import printf
import unicode
import ./comparison { Comparison, Split }
import ./lap { Lap }
import ./scoring { Mismatch }
import ./timing_lines

pub fn text(reference: Lap, other: Lap, found: Comparison) -> Text {
  [
    headline(reference.duration(), other.duration()),
    splits_table(found.splits),
    lines_used(reference, other),
    mismatch_left(found.mismatch),
  ].join("\n")
}

fn headline(reference: Int, other: Int) -> Text {
  gain = reference - other
  verdict = if gain > 0 {
    "{gain} ms faster"
  } else if gain < 0 {
    "{-gain} ms slower"
  } else {
    "a tie"
  }

  "Lap {clock(other)} against reference {clock(reference)}: {verdict}\n"
}

fn clock(ms: Int) -> Text {
  "{ms / 60_000}:{(ms / 1000 % 60).zero_pad(2)}.{(ms % 1000).zero_pad(3)}"
}

fn splits_table(splits: [Split]) -> Text {
  unicode.format_table(table_rows(splits), [:left, :right, :right, :right, :right, :right, :right])
}

// Whether a row's last four columns read as the two laps' times, and the gain by each method.
spec fn shows(row: [Text], reference: Int, other: Int, gain: Int, old_gain: Int) -> Bool {
  row.size >= 7
    and parsed_int(row[3]) == reference
    and parsed_int(row[4]) == other
    and parsed_int(row[5]) == gain
    and parsed_int(row[6]) == old_gain
}

spec fn shows_split(row: [Text], split: Split) -> Bool {
  reference = split.reference.exit - split.reference.entry
  other = split.other.exit - split.other.entry
  stretched = split.stretched.exit - split.stretched.entry
  shows(row, reference, other, reference - other, reference - stretched)
    and if split.is_uncertain { row.size == 8 and row[7] == "uncertain" } else { row.size == 7 }
}

// Returns the headings, a row for each split, and the totals.
fn table_rows(splits: [Split]) -> List<List<Text>> {
  claim result.size == splits.size + 2
  claim every i in 0..splits.size { shows_split(result[i + 1], splits[i]) }
  claim shows(
    result[splits.size + 1],
    splits.sum(split => split.reference.duration()),
    splits.sum(split => split.other.duration()),
    splits.sum(split => split.gain()),
    splits.sum(split => split.stretched_gain()),
  )

  var rows: List<List<Text>> = [
    ["Section", "From m", "To m", "Ref ms", "Lap ms", "Gain ms", "Old gain ms"],
  ]
  var corner = 0
  for split in splits {
    if split.shape != :straight { corner += 1 }
    rows.push(split_row(split, corner))
  }

  rows.push([
    "Total",
    "",
    "",
    "{splits.sum(split => split.reference.duration())}",
    "{splits.sum(split => split.other.duration())}",
    signed(splits.sum(split => split.gain())),
    signed(splits.sum(split => split.stretched_gain())),
  ])
  rows
}

fn split_row(split: Split, corner: Int) -> List<Text> {
  claim shows_split(result, split)

  var row: List<Text> = [
    if split.shape == :straight { "straight" } else { "T{corner} {split.shape.name}" },
    split.from.to_fixed(0),
    split.to.to_fixed(0),
    "{split.reference.duration()}",
    "{split.other.duration()}",
    signed(split.gain()),
    signed(split.stretched_gain()),
  ]
  if split.is_uncertain { row.push("uncertain") }
  row
}

fn signed(ms: Int) -> Text {
  claim parsed_int(result) == ms

  if ms > 0 { "+{ms}" } else { "{ms}" }
}

fn lines_used(reference: Lap, other: Lap) -> Text {
  var lines = "Anchored at: {names(timing_lines.anchor_names(reference, other))}\n"
  unmatched = timing_lines.only_in(reference, other) + timing_lines.only_in(other, reference)
  if not unmatched.is_empty() {
    lines.add("Not used, as only one lap has it: {names(unmatched)}\n")
  }

  lines
}

// The names come from the files, so they mustn't be able to drive the terminal or forge a line.
fn names(lines: [Text]) -> Text { printf.replace_control_chars(lines.join(", ")) }

fn mismatch_left(found: Mismatch?) -> Text {
  mismatch = found else return "Mismatch left: unknown, as too many readings are missing\n"
  "Mismatch left: {mismatch.warped.to_fixed(2)} by warping, "
    + "{mismatch.stretched.to_fixed(2)} by the old even stretch\n"
}
