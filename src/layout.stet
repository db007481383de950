// Writes a table out as cells, and lines them up.
import unicode
import ./selection
import ./tables { Column, Row, Table }

// A row's name and its two distances come before its figures.
const first_figure = 3

// Rows that gained or lost less than `least_ms` are left out, unless they're uncertain.
pub fn text(shown: Table, least_ms: Int) -> Text {
  alignments = List.filled_by(first_figure + shown.columns.size, at => {
    if at == 0 { unicode.Align.left } else { :right }
  })

  unicode.format_table(cells(shown, least_ms), alignments)
}

// What the cell for a table's kth column reads as.
spec fn figure_in(line: [Text], k: Int) -> Int {
  if 0 <= k < line.size - first_figure { parsed_int(line[first_figure + k]) else 0 } else { 0 }
}

// Returns the headings, the rows that stay, any sums of the others, and the totals.
fn cells(shown: Table, least_ms: Int) -> List<List<Text>> {
  // The headings, the totals and each row that has to stay are the same whatever is left out. Just
  // before the totals, there may be one more row.
  spec needed = shown.rows.filter(row => selection.must_show(row, least_ms))
  claim needed.size + 2 <= result.size <= needed.size + 3
  claim result[0] == headings(shown)
  claim every i, row in needed { result[i + 1] == row_cells(shown.columns, row) }
  claim result[result.size - 1] == sum_cells(shown.columns, "Total", shown.rows)
  claim if least_ms == 0 {
    identical(needed, shown.rows) and result.size == needed.size + 2
  }

  // The gains that are printed add up to their total.
  claim every k, column in shown.columns {
    if column == :gain {
      result[1..result.size - 1].sum(line => figure_in(line, k))
        == figure_in(result[result.size - 1], k)
    }
  }

  chosen = selection.choose(shown.rows, least_ms)
  var lines: List<List<Text>> = [headings(shown)]
  for at, row in chosen.kept {
    invariant lines.size == at + 1
    invariant every k, column in shown.columns {
      if column == :gain {
        lines[1..].sum(line => figure_in(line, k)) == chosen.kept[..at].sum(kept => kept.gain)
      }
    }

    lines.push(row_cells(shown.columns, row))
  }

  if not chosen.others.is_empty() {
    lines.push(sum_cells(shown.columns, "Others", chosen.others))
  }

  lines.push(sum_cells(shown.columns, "Total", shown.rows))
  lines
}

fn headings(shown: Table) -> List<Text> {
  var line: List<Text> = [shown.title, "From m", "To m"]
  for column in shown.columns { line.push(column.heading) }
  line
}

fn row_cells(columns: [Column], row: Row) -> List<Text> {
  spec end = first_figure + columns.size
  claim if row.is_uncertain {
    result.size == end + 1 and result[end] == "uncertain"
  } else {
    result.size == end
  }

  claim result[0] == row.name
  claim every k, column in columns { parsed_int(result[first_figure + k]) == row.figure(column) }

  var line: List<Text> = [row.name, row.from.to_fixed(0), row.to.to_fixed(0)]
  for column in columns { line.push(figure_cell(column, row.figure(column))) }
  if row.is_uncertain { line.push("uncertain") }
  line
}

fn sum_cells(columns: [Column], name: Str, rows: [Row]) -> List<Text> {
  claim result.size == first_figure + columns.size
  claim every k, column in columns {
    parsed_int(result[first_figure + k]) == rows.sum(row => row.figure(column))
  }

  var line: List<Text> = [name, "", ""]
  for column in columns {
    line.push(figure_cell(column, rows.sum(row => row.figure(column))))
  }

  line
}

fn figure_cell(column: Column, ms: Int) -> Text {
  claim parsed_int(result) == ms

  if column.is_signed and ms > 0 { "+{ms}" } else { "{ms}" }
}
