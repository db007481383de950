// Finds the places where two laps are known to be level: the start, the finish, and the timing
// lines that both crossed.
import ./lap { Lap, Row }

// The same place on the track, as an index into each lap.
pub data Anchor { reference: Size, other: Size }

pub type Conflict = out_of_order(line: Text) | at_an_end(line: Text) | at_opposite_ends(line: Text)

Conflict is Shown {
  fn text(self) -> Text {
    match self {
      :out_of_order(line) => "timing line {line} comes in a different order in the two laps"
      :at_an_end(line) => "timing line {line} is at an end of one lap, but partway round the other"
      :at_opposite_ends(line) =>
        "timing line {line} is the finish of one lap, but the other's start"
    }
  }
}

// Which lap crosses a line named start or finish partway round, and that line as its file spells
// it.
pub type Overrun = reference(line: Text) | other(line: Text)

Overrun is Shown {
  fn text(self) -> Text {
    match self {
      :reference(line) => "the reference crosses {line} partway round"
      :other(line) => "the lap crosses {line} partway round"
    }
  }
}

// Whether the anchors run from the start of both laps to their finish, always moving on in both.
pub spec fn span(anchors: [Anchor], reference_size: Int, other_size: Int) -> Bool {
  anchors.size >= 2
    and anchors[0].reference == 0
    and anchors[0].other == 0
    and anchors[anchors.size - 1].reference == reference_size - 1
    and anchors[anchors.size - 1].other == other_size - 1
    and every i in 0..anchors.size, j in i + 1..anchors.size {
      anchors[i].reference < anchors[j].reference and anchors[i].other < anchors[j].other
    }
}

pub spec fn is_same_line(one: Row, another: Row) -> Bool {
  one.line is not none and one.line == another.line
}

// Whether a log began before the start line, or ran on past the finish.
pub spec fn overruns(logged: Lap) -> Bool {
  any row in 1..logged.rows.size - 1 {
    logged.rows[row].line is some(name)
      and (name.lower_ascii() == "start" or name.lower_ascii() == "finish")
  }
}

// Whether no forward alignment could pair the laps' ends, and each line that they share.
pub spec fn cannot_coincide(reference: Lap, other: Lap) -> Bool {
  has_an_end_inside(reference, other)
    or has_an_end_inside(other, reference)
    or has_an_end_swapped(reference, other)
    or has_an_end_swapped(other, reference)
    or any i in 1..reference.rows.size - 1, j in i + 1..reference.rows.size - 1 {
      crossing(other, reference.rows[i]) is some(first)
        and crossing(other, reference.rows[j]) is some(second)
        and second <= first
    }
}

// Whether a line at an end of `one` is partway round `another`.
spec fn has_an_end_inside(one: Lap, another: Lap) -> Bool {
  crossing(another, one.rows[0]) is not none
    or crossing(another, one.rows[one.rows.size - 1]) is not none
}

// Whether `one` runs between two different lines, and `another` has one of them only at the wrong
// end. Unless a lap names two lines, its start and its finish are taken to be the same place.
spec fn has_an_end_swapped(one: Lap, another: Lap) -> Bool {
  (start, finish) = (one.rows[0], one.rows[one.rows.size - 1])
  (their_start, their_finish) = (another.rows[0], another.rows[another.rows.size - 1])
  start.line is not none
    and finish.line is not none
    and start.line != finish.line
    and ((is_same_line(start, their_finish) and not is_same_line(start, their_start))
      or (is_same_line(finish, their_start) and not is_same_line(finish, their_finish)))
}

// Where `logged` crosses the timing line that's on another lap's row.
spec fn crossing(logged: Lap, row: Row) -> Size? {
  if row.line is some(name) { logged.lines.get(name) } else { none }
}

// A lap's first and last rows are taken for its start and finish, so any more would count as time
// lost.
pub fn refuse_overruns(reference: Lap, other: Lap) {
  claim fails == (overruns(reference) or overruns(other))

  if overrun_line(reference) is some(line) { fail Overrun.reference(line) }
  if overrun_line(other) is some(line) { fail Overrun.other(line) }
}

// Returns the first line named start or finish that a lap crosses partway round.
fn overrun_line(logged: Lap) -> Text? {
  for row in 1..logged.rows.size - 1 {
    name = logged.rows[row].line else continue
    if name.lower_ascii() is "start" | "finish" { return name }
  }

  none
}

// Returns the rows at which the laps are level. A line that only one lap crossed is passed over.
pub fn anchors(reference: Lap, other: Lap) -> List<Anchor> {
  claim fails == cannot_coincide(reference, other)
  claim if succeeds { span(result, reference.rows.size, other.rows.size) }
  claim if succeeds {
    every i in 1..reference.rows.size - 1, j in 1..other.rows.size - 1 {
      if is_same_line(reference.rows[i], other.rows[j]) {
        result.has(Anchor { reference: i, other: j })
      }
    }
  }

  refuse_an_end_inside(reference, other)
  refuse_an_end_inside(other, reference)
  refuse_swapped_ends(reference, other)
  refuse_swapped_ends(other, reference)

  var found: List<Anchor> = [Anchor { reference: 0, other: 0 }]
  for row in 1..reference.rows.size - 1 {
    name = reference.rows[row].line else continue
    other_row = other.lines.get(name) else continue
    if other_row <= found[found.size - 1].other { fail Conflict.out_of_order(name) }
    found.push(Anchor { reference: row, other: other_row })
  }

  found.push(Anchor { reference: reference.rows.size - 1, other: other.rows.size - 1 })
  found
}

// A lap's ends are paired with the other's ends, so a line there can't be paired with anything
// else.
fn refuse_an_end_inside(one: Lap, another: Lap) {
  for row in [0, one.rows.size - 1] {
    if one.rows[row].line is some(name) and another.lines.has(name) {
      fail Conflict.at_an_end(name)
    }
  }
}

// One lap may start where another finishes if that line is both start and finish, but not if either
// lap has a different line at its other end.
fn refuse_swapped_ends(first: Lap, second: Lap) {
  line = first.rows[first.rows.size - 1].line else return
  if second.rows[0].line != line { return }

  start = first.rows[0].line
  finish = second.rows[second.rows.size - 1].line
  if start != line and finish != line and (start is not none or finish is not none) {
    fail Conflict.at_opposite_ends(line)
  }
}

// Returns the timing lines that `one` crossed and `another` didn't.
pub fn only_in(one: Lap, another: Lap) -> List<Text> {
  one.lines.keys().filter(name => not another.lines.has(name))
}

// Returns what to call each of the two laps' anchors.
pub fn anchor_names(reference: Lap, other: Lap) -> List<Text> {
  ["start"] + reference.lines.keys().filter(name => other.lines.has(name)) + ["finish"]
}
