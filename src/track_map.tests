import ./headers { map_csv }

// Returns why the file is refused, or "accepted".
fn verdict(text: Str) -> Text {
  _ = parse(text) catch e { return e.message }
  "accepted"
}

// Adds rows to a good map, from its fourth line on.
fn verdict_with(rows: Str) -> Text { verdict(map_csv("T1,40,90,130,\nfinish,,,,400\n{rows}")) }

test "columns and rows come in any order, and other columns are ignored" {
  parsed = parse("""
    line_m,name,exit_m,gear,brake_m,turn_in_m
    300,S2,,,,
    400,finish,,,,
    , Mill Bend ,330,4,240,290.5
    200,S1,,,NaN,
    ,Hairpin,130,1,40,90
    """)
  expect parsed.corners == [
    Corner { name: "Hairpin", brake: 40.0, turn_in: 90.0, exit: 130.0 },
    Corner { name: "Mill Bend", brake: 240.0, turn_in: 290.5, exit: 330.0 },
  ]
  expect parsed.lines == [Line { name: "S1", at: 200.0 }, Line { name: "S2", at: 300.0 }]
  expect parsed.length == 400.0
}

test "a map needs its columns, a corner and a finish" {
  expect verdict("name,brake_m,turn_in_m,exit_m\nT1,1,2,3") == "there's no column named line_m"
  expect verdict("") == "there's no column named name"
  expect verdict(map_csv("finish,,,,400")) == "a map needs a corner"
  expect verdict(map_csv("T1,1,2,3,\nS1,,,,400")) == "a map needs a line named finish"
  expect verdict(map_csv("finish,1,2,3,")) == "a map needs a line named finish"
  expect verdict_with("S1,200")
    == "a row has a different number of cells than the header, on line 4"
}

test "names are unique, and never empty, start or Total" {
  distances = each(",,,200", "200,210,220,")
  expect verdict_with(" ,{distances}") == "line 4: the name is empty"
  expect verdict_with("start,{distances}") == "line 4: the name can't be start"
  expect verdict_with("Total,{distances}") == "line 4: the name can't be Total"
  expect verdict_with("T1,{distances}") == "line 4: the name T1 is already used"
  expect verdict_with("finish,{distances}") == "line 4: the name finish is already used"
  expect verdict_with("Start,{distances}") == "accepted"
}

test "a corner fills only its three distances, and a line only its own" {
  distances = "{each("", "200")},{each("", "210")},{each("", "220")},{each("", "300")}"
  expect verdict_with("X,{distances}")
    == if distances == "200,210,220," or distances == ",,,300" {
      "accepted"
    } else {
      "line 4: X has to fill either brake_m, turn_in_m and exit_m, or line_m alone"
    }
}

test "a distance has to be a number" {
  expect verdict_with("T2,200,far,220,") == "line 4: turn_in_m isn't a number"
  expect verdict_with("S1,,,,inf") == "line 4: line_m isn't a number"
  expect verdict(map_csv("T1,1,2,3,\nfinish,,,,1e308")) == "line 3: line_m is too large"
}

test "lines are at different distances, strictly between 0 and the finish" {
  expect verdict_with("S1,,,,{each(-1, 0, 400, 401)}")
    == "timing line S1 isn't between 0 and the finish"
  expect verdict_with("S1,,,,9\nS2,,,,5\nS3,,,,9.0")
    == "timing lines S1 and S3 are at the same distance"
  expect verdict_with("S1,,,,0.01\nS2,,,,399.99\nS3,,,,90") == "accepted"
}

test "a corner that's out of order is named" {
  expect verdict_with("T0,-1,10,20,") == "T0's brake_m is negative"
  expect verdict_with("T2,200,199,220,") == "T2's turn_in_m is before its brake_m"
  expect verdict_with("T2,200,210,210,") == "T2's exit_m isn't after its turn_in_m"
  expect verdict_with("T2,129,210,220,") == "T1's exit_m is after T2's brake_m"
  expect verdict_with("T2,200,210,401,") == "T2's exit_m is after the finish"
}

test "two corners are accepted just when they fit on the track, one after the other" {
  (a, b, c) = (each(-1..2), each(0..3), each(1..4))
  (d, e, f) = (each(0..3), each(0..3), each(1..5))
  fits = (0 <= a <= b < c <= d <= e < f <= 3) or (0 <= d <= e < f <= a <= b < c <= 3)
  expect (verdict(map_csv("A,{a},{b},{c},\nB,{d},{e},{f},\nfinish,,,,3")) == "accepted") == fits
}
