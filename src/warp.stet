// Dynamic time warping. Each row of a table of scores is paired with one column, from the top left
// corner to the bottom right, and never with a column left of the one before. A path costs the sum
// of its pairs' scores, plus a penalty for each column that it repeats or skips.

pub data Table {
  rows: Size,
  columns: Size,
  penalty: u32,
  // Only a band of the table is searched. It covers all the paths that only skip or only repeat,
  // and this many columns more on each side.
  slack: Size,
} where rows >= 2 and columns >= 2

// Returns the first column of a row's band.
fn Table.low(self, row: Int) -> Int {
  if row == @rows - 1 { return @columns - 1 }
  max(0, row - max(0, @rows - @columns) - @slack)
}

// Returns the last column of a row's band.
fn Table.high(self, row: Int) -> Int {
  if row == 0 { return 0 }
  min(@columns - 1, row + max(0, @columns - @rows) + @slack)
}

// The search leaves one byte in each cell, from which the path is traced back.
// The cheapest way to this cell repeats the column of the row above.
const repeats: u8 = 1

// No cell to the left of this one is a cheaper place to move on from.
const best_so_far: u8 = 2

// Returns the column for each row on the cheapest path in the band. `scores(row, from, to)` gives
// that row's scores for the columns `from..to`.
pub fn Table.cheapest_path(self, scores: fn(Int, Int, Int) -> List<u32>) -> List<Int> {
  claim result.size == @rows and result[0] == 0 and result[@rows - 1] == @columns - 1
  claim every i in 0..@rows, j in i..@rows { result[i] <= result[j] }

  var marks = List<List<u8>>()
  var above = Costs { low: 0, reaching: [0], leaving: [0] }
  marks.push([best_so_far])
  for row in 1..@rows {
    low = @low(row)
    (costs, row_marks) = next_row(above, low, scores(row, low, @high(row) + 1), @penalty)
    above = costs
    marks.push(row_marks)
  }

  @trace_back(marks)
}

// One row's costs, for the columns from `low` on.
data Costs {
  low: Int,
  // The cost of the cheapest path to each cell.
  reaching: List<Int>,
  // The cost of the cheapest path that moves on from this cell or one left of it, with the penalty
  // for skipping as far as this cell. So a skip of any length takes one lookup.
  leaving: List<Int>,
}

fn next_row(above: Costs, low: Int, scores: [u32], penalty: Int) -> (Costs, List<u8>) {
  var reaching = List.filled(scores.size, 0), leaving = List.filled(scores.size, 0)
  var marks = List.filled(scores.size, u8(0))
  last_above = above.reaching.size - 1
  for at, score in scores {
    over = low + at - above.low  // the same column's index in `above`
    var cost = Int.max_value()
    if over > 0 {
      from = min(over - 1, last_above)
      cost = above.leaving[from] + (over - 1 - from) * penalty
    }

    if over <= last_above and above.reaching[over] + penalty < cost {
      cost = above.reaching[over] + penalty
      marks[at] = repeats
    }

    reaching[at] = cost + score
    if at == 0 or reaching[at] <= leaving[at - 1] + penalty {
      leaving[at] = reaching[at]
      marks[at] |= best_so_far
    } else {
      leaving[at] = leaving[at - 1] + penalty
    }
  }

  (Costs { low, reaching, leaving }, marks)
}

fn Table.trace_back(self, marks: [List<u8>]) -> List<Int> {
  claim result.size == @rows and result[0] == 0 and result[@rows - 1] == @columns - 1
  claim every i in 0..@rows, j in i..@rows { result[i] <= result[j] }

  var path = List.filled(@rows, @columns - 1), column = @columns - 1
  for row in reverse 0..@rows - 1 {
    invariant column == path[row] and @low(row) <= column <= @high(row)

    low = @low(row)
    is_repeated = (marks[row + 1][column - @low(row + 1)] & repeats) != 0
    column = min(if is_repeated or column == low { column } else { column - 1 }, @high(row))
    if not is_repeated {
      while column > low and (marks[row][column - low] & best_so_far) == 0 { column -= 1 }
    }

    path[row] = column
  }

  path
}
