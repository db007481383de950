// Each character is a spot, 5 m after the one before.
table force_of(letter: u8) -> F64? {
  'L'  => 1.5
  'l'  => 0.3
  'R'  => -1.5
  '?'  => none
  else => 0.1
}

fn divided(track: Str) -> Text {
  spots =
    List.filled_by(track.size, i => Spot { distance: 5.0 * F64(i), sideways: force_of(track[i]) })
  divide(spots).map(section => "{section.shape.name} {section.from}-{section.to}").join(", ")
}

test "a corner runs from turn-in to exit" {
  expect divided("....lLLl....") == "straight 0-4, left 4-7, straight 7-11"
}

test "a kink, a curb and a gap aren't corners" {
  expect divided(each("..llll..", "...RR...", "..????..")) == "straight 0-7"
  expect divided("..") == "straight 0-1"
}

test "a chicane is two corners, with no straight between them" {
  expect divided("....LLL.RRR....") == "straight 0-4, left 4-6, right 6-10, straight 10-14"
}

test "a double apex is one corner, unless there's a real straight between" {
  expect divided(each("RRR..RRR", "RRR??RRR")) == "right 0-7"
  expect divided("RRR...RRR") == "right 0-2, straight 2-6, right 6-8"
}

test "a corner near the start or the finish reaches it" { expect divided("..LLL..") == "left 0-6" }
