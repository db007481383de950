import random

type Side = Int where 2 <= it <= 7
type Small = Int where 0 <= it <= 4

fn path_through(scores: [List<u32>], penalty: u32, slack: Size) -> List<Int> {
  shape = Table { rows: scores.size, columns: scores[0].size, penalty, slack }
  shape.cheapest_path((row, from, to) => copy scores[row][from..to])
}

fn differences(ours: [Int], theirs: [Int]) -> List<List<u32>> {
  ours.map(our => theirs.map(their => u32((our - their).abs())))
}

test "a peak is paired with the peak, early or late" {
  early = [0, 50, 90, 0, 0, 0, 0]
  late = [0, 0, 0, 50, 90, 0, 0]
  expect path_through(differences(early, late), 1, 9)[1..3] == [3, 4]
  expect path_through(differences(late, early), 1, 9)[3..5] == [1, 2]
}

test "a likeness that's worth less than the penalty doesn't bend the path" {
  expect path_through(differences([0, 5, 0, 0], [0, 0, 5, 0]), 6, 9) == [0, 1, 2, 3]
}

test "a long skip needs no slack" {
  theirs = List.filled(50, 0) + [70, 0]
  expect path_through(differences([0, 70, 0], theirs), 1, 0) == [0, 50, 51]
}

// The model lists every path, however bad.
fn every_path(rows: Int, columns: Int) -> List<List<Int>> {
  var paths: List<List<Int>> = [[0]]
  for row in 1..rows {
    var longer = List<List<Int>>()
    for path in paths {
      for column in path[row - 1]..columns { longer.push(path + [column]) }
    }

    paths = longer
  }

  paths.filter(path => path[rows - 1] == columns - 1)
}

fn is_in_band(path: [Int], columns: Int, slack: Int) -> Bool {
  drift = columns - path.size
  every row in 0..path.size {
    min(0, drift) - slack <= path[row] - row <= max(0, drift) + slack
  }
}

fn cost_of(path: [Int], scores: [List<u32>], penalty: Int) -> Int {
  var total = 0
  for row in 1..path.size {
    total += scores[row][path[row]] + (path[row] - path[row - 1] - 1).abs() * penalty
  }

  total
}

test "no path in the band is cheaper" (
  rows: Side,
  columns: Side,
  penalty: Small,
  slack: Small,
  seed: u64,
) {
  var rng = random.new(seed)
  scores = List.filled_by(rows, _ => List.filled_by(columns, _ => u32(rng.below(12))))
  allowed = every_path(rows, columns).filter(path => is_in_band(path, columns, slack))

  found = path_through(scores, u32(penalty), slack)
  expect allowed.has(found)
  expect allowed.map(path => cost_of(path, scores, penalty)).min()
    == cost_of(found, scores, penalty)
}
