// Reads a printed report back, without the help of any of the program's code.

pub data Report {
  headline: Text,
  headings: Text,
  rows: List<Line>,  // all that's between the headings and the totals
  total: Line,
  most_lost: Text?,  // only with a map
  anchors: Text,     // the paragraph on timing lines and pins
  mismatch: Text,
}

// A row of either table.
pub data Line {
  cells: Text,  // the whole row, with single spaces
  name: Text,
  meters: List<Int>,  // From m and To m, which a row of sums lacks
  reference: Int,
  other: Int,
  phases: List<Int>,  // Entry, Turn and Exit, which only a map gives
  gain: Int,
  old_gain: Int,
  is_marked: Bool,
}

pub fn Line.gains(self) -> List<Int> { @phases + [@gain, @old_gain] }

// Returns the times and the gains, in the order of their columns.
pub fn Line.figures(self) -> List<Int> { [@reference, @other] + @gains() }

pub fn read_report(stdout: Str) -> Report {
  parts = stdout.split_text("\n\n").list()
  lines = parts[1].lines()
  has_map = lines[0].starts_with("Corner")
  expect parts.size == if has_map { 5 } else { 4 }

  Report {
    headline: parts[0],
    headings: single_spaced(lines[0]),
    rows: lines[1..lines.size - 1].map(line => read_line(line, has_map)),
    total: read_line(lines[lines.size - 1], has_map),
    most_lost: if has_map { parts[2] } else { none },
    anchors: parts[parts.size - 2],
    mismatch: parts[parts.size - 1],
  }
}

// No word of a row's name may be a number.
fn read_line(line: Str, has_map: Bool) -> Line {
  words = line.words().list()
  name_ends = words.find_where(word => word.to_int() is not none) else panic("a row has no number")
  var meters = words.filter_map(word => word.to_int())
  figures = meters.split_off(meters.size - if has_map { 7 } else { 4 })
  Line {
    cells: single_spaced(line),
    name: words[..name_ends].join(" "),
    meters,
    reference: figures[0],
    other: figures[1],
    phases: figures[2..figures.size - 2],
    gain: figures[figures.size - 2],
    old_gain: figures[figures.size - 1],
    is_marked: line.ends_with("  uncertain"),
  }
}

fn single_spaced(line: Str) -> Text { line.words().list().join(" ") }

// Adds up each column of times or gains. `size` says how many there are.
pub fn column_sums(rows: [Line], size: Size) -> List<Int> {
  List.filled_by(size, column => rows.sum(row => row.figures()[column]))
}
