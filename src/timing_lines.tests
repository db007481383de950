import ./lap { Row }

// Makes a lap with a row for each character. A letter is a timing line, and a dot is none.
fn lap_with(lines: Str) -> Lap {
  Lap(List.filled_by(lines.size, i => {
    line: Text? = if lines[i] == '.' { none } else { lines[i..i + 1] }
    Row { time: i, distance: F64(i), steering: 0.0, sideways: 0.0, line }
  }))
}

fn pairs(reference: Str, other: Str) -> List<(Int, Int)> {
  anchors(lap_with(reference), lap_with(other)).map(at => (Int(at.reference), Int(at.other)))
}

test "the start and the finish are anchors, whatever they're called" {
  expect pairs(each("...", "S.S", "S.F"), each("....", "S..S", "X...")) == [(0, 0), (2, 3)]
}

test "lines are matched by name" {
  expect pairs(".A..B.", "..AB...") == [(0, 0), (1, 2), (4, 3), (5, 6)]
}

test "a line that one lap missed is passed over" {
  expect pairs(".ABC.", ".DB..") == [(0, 0), (2, 2), (4, 4)]
  expect only_in(lap_with(".ABC."), lap_with(".DB..")) == ["A", "C"]
}

test "lines that can't coincide are refused" {
  expect pairs(".AB.", ".BA.") fails :out_of_order("B")
  expect pairs(".A.", each("A..", "..A")) fails :at_an_end("A")
  expect pairs(each("A..", "..A"), ".A.") fails :at_an_end("A")
}

test "a run from A to B isn't lined up with one that starts at B" {
  expect pairs("A..B", each("B..A", "B..C")) fails :at_opposite_ends("B")
}

test "a lap may name the line at just its start, and the other at just its finish" {
  expect pairs("S..", "...S") == [(0, 0), (2, 3)] and pairs("..S", "S...") == [(0, 0), (2, 3)]
}
