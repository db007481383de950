// Writes a comparison out for a person to read.
import printf
import unicode
import ./comparison { Comparison, Split }
import ./corners { Breakdown, Cost }
import ./lap { Lap }
import ./scoring { Mismatch }
import ./timing_lines

// Rows that gained or lost less than `least_ms` are left out, unless they're uncertain.
pub fn text(reference: Lap, other: Lap, found: Comparison, least_ms: Int) -> Text {
  [
    headline(reference.duration(), other.duration()),
    splits_table(found.splits, least_ms),
    lines_used(reference, other),
    mismatch_left(found.mismatch),
  ].join("\n")
}

// The report for a comparison with a map.
pub fn by_corner(reference: Lap, other: Lap, found: Breakdown, least_ms: Int) -> Text {
  [
    headline(reference.duration(), other.duration()),
    costs_table(found.costs, least_ms),
    most_lost(found.costs, least_ms),
    lines_used(reference, other) + "Map pinned at: {names(found.pins)}\n",
    mismatch_left(found.whole.mismatch),
  ].join("\n")
}

fn headline(reference: Int, other: Int) -> Text {
  gain = reference - other
  verdict = if gain > 0 {
    "{gain} ms faster"
  } else if gain < 0 {
    "{-gain} ms slower"
  } else {
    "a tie"
  }

  "Lap {clock(other)} against reference {clock(reference)}: {verdict}\n"
}

fn clock(ms: Int) -> Text {
  "{ms / 60_000}:{(ms / 1000 % 60).zero_pad(2)}.{(ms % 1000).zero_pad(3)}"
}

// An uncertain row always stays, or nothing would mark its missing readings.
fn stays(gain: Int, is_uncertain: Bool, least_ms: Int) -> Bool {
  gain.abs() >= least_ms or is_uncertain
}

spec fn must_show(gain: Int, is_uncertain: Bool, least_ms: Int) -> Bool {
  gain >= least_ms or gain <= -least_ms or is_uncertain
}

// What a row's Gain ms reads as. It's in `column`.
spec fn gain_in(row: [Text], column: Int) -> Int {
  if 0 <= column < row.size { parsed_int(row[column]) else 0 } else { 0 }
}

// What the rows that stay add up to, among the first `count` below a full table's headings.
spec fn gain_staying(full: [List<Text>], staying: [Bool], column: Int, count: Int) -> Int {
  if not (0 < count <= staying.size and count < full.size) { return 0 }
  gain_staying(full, staying, column, count - 1)
    + if staying[count - 1] { gain_in(full[count], column) } else { 0 }
}

// Whether `rows` has a full table's headings, its rows that stay, unchanged and in order, and its
// totals. Just before those, there may be one more row.
spec fn is_shortened(rows: [List<Text>], full: [List<Text>], staying: [Bool]) -> Bool {
  count = staying.count(is_staying => is_staying)
  full.size == staying.size + 2
    and count + 2 <= rows.size <= count + 3
    and rows[0] == full[0]
    and rows[rows.size - 1] == full[full.size - 1]
    and every i in 0..staying.size {
      if staying[i] {
        rows.get(1 + staying[..i].count(is_staying => is_staying)) == full[i + 1]
      }
    }
}

// Takes a full table, and returns its headings, the rows that stay, any `others` and its totals.
fn shorten(full: [List<Text>], staying: [Bool], others: List<Text>?) -> List<List<Text>> {
  require full.size == staying.size + 2
  claim is_shortened(result, full, staying)
  claim if others is none and every is_staying in staying { is_staying } { result == full }
  claim every column: Int {
    result[1..result.size - 1].sum(row => gain_in(row, column))
      == gain_staying(full, staying, column, staying.size)
        + if others is some(row) { gain_in(row, column) } else { 0 }
  }

  var rows: List<List<Text>> = [full[0]]
  for k, is_staying in staying {
    invariant rows.size >= 1
    invariant if every is_staying in staying { is_staying } { rows == full[..k + 1] }
    invariant every column: Int {
      rows[1..].sum(row => gain_in(row, column)) == gain_staying(full, staying, column, k)
    }

    if is_staying { rows.push(full[k + 1]) }
  }

  if others is some(row) { rows.push(row) }
  rows.push(full[full.size - 1])
  rows
}

fn splits_table(splits: [Split], least_ms: Int) -> Text {
  rows = shown_split_rows(splits, least_ms)
  unicode.format_table(rows, [:left, :right, :right, :right, :right, :right, :right])
}

// Unless the splits that are left out cancel, they share a row, so that the gains still add up.
fn shown_split_rows(splits: [Split], least_ms: Int) -> List<List<Text>> {
  spec whole = table_rows(splits)
  spec needed = splits.map(split => must_show(split.span.gain(), split.is_uncertain, least_ms))
  claim is_shortened(result, whole, needed)
  claim if least_ms == 0 { result == whole }
  claim result[1..result.size - 1].sum(row => gain_in(row, 5))
    == splits.sum(split => split.span.gain())

  full = table_rows(splits)
  staying = splits.map(split => stays(split.span.gain(), split.is_uncertain, least_ms))
  left_out = splits.filter(split => not stays(split.span.gain(), split.is_uncertain, least_ms))
  prove staying == needed
  prove if least_ms == 0 { left_out.is_empty() }
  prove every n in 0..=splits.size {
    gain_staying(full, staying, 5, n)
        + splits[..n]
          .filter(split => not stays(split.span.gain(), split.is_uncertain, least_ms))
          .sum(split => split.span.gain())
      == splits[..n].sum(split => split.span.gain())
  }

  cancel = left_out.sum(split => split.span.gain()) == 0
  shorten(full, staying, if cancel { none } else { summed_splits("Others", left_out) })
}

// Whether a row's last four columns read as the two laps' times, and the gain by each method.
spec fn shows(row: [Text], reference: Int, other: Int, gain: Int, old_gain: Int) -> Bool {
  row.size >= 7
    and parsed_int(row[3]) == reference
    and parsed_int(row[4]) == other
    and parsed_int(row[5]) == gain
    and parsed_int(row[6]) == old_gain
}

spec fn shows_split(row: [Text], split: Split) -> Bool {
  reference = split.span.end.reference - split.span.start.reference
  other = split.span.end.other - split.span.start.other
  stretched = split.span.end.stretched - split.span.start.stretched
  shows(row, reference, other, reference - other, reference - stretched)
    and if split.is_uncertain { row.size == 8 and row[7] == "uncertain" } else { row.size == 7 }
}

// Returns the headings, a row for each split, and the totals.
fn table_rows(splits: [Split]) -> List<List<Text>> {
  claim result.size == splits.size + 2
  claim every i in 0..splits.size { shows_split(result[i + 1], splits[i]) }
  claim shows(
    result[splits.size + 1],
    splits.sum(split => split.span.reference_ms()),
    splits.sum(split => split.span.other_ms()),
    splits.sum(split => split.span.gain()),
    splits.sum(split => split.span.stretched_gain()),
  )

  var rows: List<List<Text>> = [
    ["Section", "From m", "To m", "Ref ms", "Lap ms", "Gain ms", "Old gain ms"],
  ]
  var corner = 0
  for split in splits {
    if split.shape != :straight { corner += 1 }
    rows.push(split_row(split, corner))
  }

  rows.push(summed_splits("Total", splits))
  rows
}

fn summed_splits(name: Str, splits: [Split]) -> List<Text> {
  [
    name,
    "",
    "",
    "{splits.sum(split => split.span.reference_ms())}",
    "{splits.sum(split => split.span.other_ms())}",
    signed(splits.sum(split => split.span.gain())),
    signed(splits.sum(split => split.span.stretched_gain())),
  ]
}

fn split_row(split: Split, corner: Int) -> List<Text> {
  claim shows_split(result, split)

  var row: List<Text> = [
    if split.shape == :straight { "straight" } else { "T{corner} {split.shape.name}" },
    split.from.to_fixed(0),
    split.to.to_fixed(0),
    "{split.span.reference_ms()}",
    "{split.span.other_ms()}",
    signed(split.span.gain()),
    signed(split.span.stretched_gain()),
  ]
  if split.is_uncertain { row.push("uncertain") }
  row
}

fn costs_table(costs: [Cost], least_ms: Int) -> Text {
  unicode.format_table(shown_cost_rows(costs, least_ms), [
    :left,
    :right,
    :right,
    :right,
    :right,
    :right,
    :right,
    :right,
    :right,
    :right,
  ])
}

// Unless the costs that are left out cancel, they share a row, so that the gains still add up.
fn shown_cost_rows(costs: [Cost], least_ms: Int) -> List<List<Text>> {
  spec whole = cost_rows(costs)
  spec needed = costs.map(cost => must_show(cost.span().gain(), cost.is_uncertain, least_ms))
  claim is_shortened(result, whole, needed)
  claim if least_ms == 0 { result == whole }
  claim result[1..result.size - 1].sum(row => gain_in(row, 8))
    == costs.sum(cost => cost.span().gain())

  full = cost_rows(costs)
  staying = costs.map(cost => stays(cost.span().gain(), cost.is_uncertain, least_ms))
  left_out = costs.filter(cost => not stays(cost.span().gain(), cost.is_uncertain, least_ms))
  prove staying == needed
  prove if least_ms == 0 { left_out.is_empty() }
  prove every n in 0..=costs.size {
    gain_staying(full, staying, 8, n)
        + costs[..n]
          .filter(cost => not stays(cost.span().gain(), cost.is_uncertain, least_ms))
          .sum(cost => cost.span().gain())
      == costs[..n].sum(cost => cost.span().gain())
  }

  cancel = left_out.sum(cost => cost.span().gain()) == 0
  shorten(full, staying, if cancel { none } else { summed_costs("Others", left_out) })
}

// Whether a row's cells read as these times and gains. Its whole gain has to be both the sum of its
// three parts and the difference in its times.
spec fn shows_gains(
  row: [Text],
  reference: Int,
  other: Int,
  entry: Int,
  turn: Int,
  exit: Int,
  old_gain: Int,
) -> Bool {
  row.size >= 10
    and parsed_int(row[3]) == reference
    and parsed_int(row[4]) == other
    and parsed_int(row[5]) == entry
    and parsed_int(row[6]) == turn
    and parsed_int(row[7]) == exit
    and parsed_int(row[8]) == entry + turn + exit
    and parsed_int(row[8]) == reference - other
    and parsed_int(row[9]) == old_gain
}

spec fn shows_cost(row: [Text], cost: Cost) -> Bool {
  (brake, turn_in, exit, end) =
    (cost.times.brake, cost.times.turn_in, cost.times.exit, cost.times.end)
  shows_gains(
    row,
    end.reference - brake.reference,
    end.other - brake.other,
    (turn_in.reference - brake.reference) - (turn_in.other - brake.other),
    (exit.reference - turn_in.reference) - (exit.other - turn_in.other),
    (end.reference - exit.reference) - (end.other - exit.other),
    (end.reference - brake.reference) - (end.stretched - brake.stretched),
  )
    and row[0] == cost.name
    and if cost.is_uncertain { row.size == 11 and row[10] == "uncertain" } else { row.size == 10 }
}

// Returns the headings, a row for each cost, and the totals.
fn cost_rows(costs: [Cost]) -> List<List<Text>> {
  claim result.size == costs.size + 2
  claim every i in 0..costs.size { shows_cost(result[i + 1], costs[i]) }
  claim shows_gains(
    result[costs.size + 1],
    costs.sum(cost => cost.span().reference_ms()),
    costs.sum(cost => cost.span().other_ms()),
    costs.sum(cost => cost.times.way_in().gain()),
    costs.sum(cost => cost.times.turn().gain()),
    costs.sum(cost => cost.times.way_out().gain()),
    costs.sum(cost => cost.span().stretched_gain()),
  )

  var rows: List<List<Text>> = [
    [
      "Corner", "From m", "To m", "Ref ms", "Lap ms", "Entry", "Turn", "Exit", "Gain ms",
      "Old gain ms",
    ],
  ]
  for cost in costs { rows.push(cost_row(cost)) }

  rows.push(summed_costs("Total", costs))
  rows
}

fn summed_costs(name: Str, costs: [Cost]) -> List<Text> {
  [
    name,
    "",
    "",
    "{costs.sum(cost => cost.span().reference_ms())}",
    "{costs.sum(cost => cost.span().other_ms())}",
    signed(costs.sum(cost => cost.times.way_in().gain())),
    signed(costs.sum(cost => cost.times.turn().gain())),
    signed(costs.sum(cost => cost.times.way_out().gain())),
    signed(costs.sum(cost => cost.span().gain())),
    signed(costs.sum(cost => cost.span().stretched_gain())),
  ]
}

fn cost_row(cost: Cost) -> List<Text> {
  claim shows_cost(result, cost)

  var row: List<Text> = [
    cost.name,
    cost.from.to_fixed(0),
    cost.to.to_fixed(0),
    "{cost.span().reference_ms()}",
    "{cost.span().other_ms()}",
    signed(cost.times.way_in().gain()),
    signed(cost.times.turn().gain()),
    signed(cost.times.way_out().gain()),
    signed(cost.span().gain()),
    signed(cost.span().stretched_gain()),
  ]
  if cost.is_uncertain { row.push("uncertain") }
  row
}

fn most_lost(costs: [Cost], least_ms: Int) -> Text {
  // The sort is stable, so ties stay in track order.
  losses = costs
    .filter(
      cost => cost.name != "start" and cost.span().gain() < 0 and -cost.span().gain() >= least_ms
    )
    .sorted_by(cost => cost.span().gain())
  if losses.is_empty() { return "Most lost: none\n" }

  worst = losses.first_items(3).map(cost => {
    "{cost.name} {-cost.span().gain()} ms{if cost.is_uncertain { " (uncertain)" } else { "" }}"
  })

  "Most lost: {names(worst)}\n"
}

fn signed(ms: Int) -> Text {
  claim parsed_int(result) == ms

  if ms > 0 { "+{ms}" } else { "{ms}" }
}

fn lines_used(reference: Lap, other: Lap) -> Text {
  var lines = "Anchored at: {names(timing_lines.anchor_names(reference, other))}\n"
  unmatched = timing_lines.only_in(reference, other) + timing_lines.only_in(other, reference)
  if not unmatched.is_empty() {
    lines.add("Not used, as only one lap has it: {names(unmatched)}\n")
  }

  lines
}

// The names come from the files, so they mustn't be able to drive the terminal or forge a line.
fn names(lines: [Text]) -> Text { printf.replace_control_chars(lines.join(", ")) }

fn mismatch_left(found: Mismatch?) -> Text {
  mismatch = found else return "Mismatch left: unknown, as too many readings are missing\n"
  "Mismatch left: {mismatch.warped.to_fixed(2)} by warping, "
    + "{mismatch.stretched.to_fixed(2)} by the old even stretch\n"
}
