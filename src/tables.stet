// What the report's table holds, with a map or without. layout.stet writes it out.
import ./comparison { Split }
import ./corners { Cost }
import ./spans { Span }

// The columns that are added up. They come after a row's name and its two distances.
pub table Column | heading: Str  | is_signed: Bool | needs_map: Bool {
  reference      | "Ref ms"      | false           | false
  other          | "Lap ms"      | false           | false
  entry          | "Entry"       | true            | true
  turn           | "Turn"        | true            | true
  exit           | "Exit"        | true            | true
  gain           | "Gain ms"     | true            | false
  old_gain       | "Old gain ms" | true            | false
}

// One corner or straight. It has a figure for each column, in milliseconds.
pub data Row {
  name: Text,
  from: F64,  // in meters
  to: F64,
  reference: Int,
  other: Int,
  entry: Int = 0,  // only a map divides a row into these three
  turn: Int = 0,
  exit: Int = 0,
  gain: Int,
  old_gain: Int,
  is_uncertain: Bool,
}

pub fn Row.figure(self, column: Column) -> Int {
  match column {
    :reference => @reference
    :other => @other
    :entry => @entry
    :turn => @turn
    :exit => @exit
    :gain => @gain
    :old_gain => @old_gain
  }
}

// `title` is the heading of the names.
pub data Table { title: Text, columns: List<Column>, rows: List<Row> }

// Whether a row has the two laps' times over a span, and the gain by each method.
spec fn Row.has_times(self, span: Span) -> Bool {
  reference = span.end.reference - span.start.reference
  other = span.end.other - span.start.other
  stretched = span.end.stretched - span.start.stretched
  @figure(:reference) == reference
    and @figure(:other) == other
    and @figure(:gain) == reference - other
    and @figure(:old_gain) == reference - stretched
}

// A corner's whole gain has to be both the difference in its times and the sum of its three parts.
spec fn Row.has_cost(self, cost: Cost) -> Bool {
  corners.Times { brake, turn_in, exit, end } = cost.times
  @name == cost.name
    and @has_times(Span { start: brake, end })
    and @figure(:entry) == (turn_in.reference - brake.reference) - (turn_in.other - brake.other)
    and @figure(:turn) == (exit.reference - turn_in.reference) - (exit.other - turn_in.other)
    and @figure(:exit) == (end.reference - exit.reference) - (end.other - exit.other)
    and @figure(:gain) == @figure(:entry) + @figure(:turn) + @figure(:exit)
    and @is_uncertain == cost.is_uncertain
}

pub fn by_section(splits: [Split]) -> Table {
  claim result.columns == [:reference, :other, :gain, :old_gain]
  claim result.rows.size == splits.size
  claim every i, row in result.rows {
    row.has_times(splits[i].span) and row.is_uncertain == splits[i].is_uncertain
  }

  var rows = List<Row>(), corner = 0
  for split in splits {
    if split.shape != :straight { corner += 1 }
    name = if split.shape == :straight { "straight" } else { "T{corner} {split.shape.name}" }
    rows.push(row_of(name, split.from, split.to, split.span, split.is_uncertain))
  }

  Table { title: "Section", columns: Column.all.filter(column => not column.needs_map), rows }
}

pub fn by_corner(costs: [Cost]) -> Table {
  claim result.columns == [:reference, :other, :entry, :turn, :exit, :gain, :old_gain]
  claim result.rows.size == costs.size
  claim every i, row in result.rows { row.has_cost(costs[i]) }

  rows = costs.map(cost => Row {
    ..row_of(cost.name, cost.from, cost.to, cost.span(), cost.is_uncertain),
    entry: cost.times.way_in().gain(),
    turn: cost.times.turn().gain(),
    exit: cost.times.way_out().gain(),
  })

  Table { title: "Corner", columns: Column.all, rows }
}

fn row_of(name: Str, from: F64, to: F64, span: Span, is_uncertain: Bool) -> Row {
  Row {
    name,
    from,
    to,
    reference: span.reference_ms(),
    other: span.other_ms(),
    gain: span.gain(),
    old_gain: span.stretched_gain(),
    is_uncertain,
  }
}
