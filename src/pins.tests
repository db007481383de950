import ./lap_file
import ./track_map

// Each row is "TIME,DISTANCE,LINE", and each line is "NAME,METERS".
fn pinned(lines: Str, rows: Str) -> Pinned {
  var map = "name,line_m,brake_m,turn_in_m,exit_m\nT1,,0,0,0.1\n"
  for line in lines.words() { map.add("{line},,,\n") }
  var csv = "time_ms,distance_m,timing_line,steering_deg,lateral_g\n"
  for row in rows.words() { csv.add("{row},0,0\n") }
  Pinned(track_map.parse(map), lap_file.parse(csv))
}

fn Pinned.times(self, places: [F64]) -> List<Int> { places.map(at => Int(@mark(at).time)) }

// Returns why the map doesn't fit, or "accepted".
fn verdict(lines: Str, rows: Str) -> Text {
  _ = pinned(lines, rows) catch Misfit(e) { return "{e}" }
  "accepted"
}

test "only the map's lines that the reference crossed between its ends are pins" {
  found = pinned("finish,100 D,90 C,70 B,50 A,1", "0,0,A 1000,20,X 2000,50,B 4000,100,D")
  expect found.names() == ["start", "B", "finish"]
}

test "the map is scaled evenly between pins, from wherever the odometer starts" {
  found = pinned("S1,100 finish,200", "500,7000, 1300,7080,S1 2500,7200,")
  expect found.times([0.0, 50.0, 100.0, 150.0, 200.0]) == [500, 900, 1300, 1900, 2500]
}

test "a time is rounded to the nearest millisecond, and a half up" {
  expect pinned("finish,20", "0,0, 10,20,").times([0.9, 1.0, 2.9, 3.0]) == [0, 1, 1, 2]
}

test "a mark where the car stood takes the time when it first got there, whatever the decimals" {
  at = F64(each(1..200)) / 10.0
  found = pinned("finish,30", "0,0.7, 1000,{at + 0.7}, 5000,{at + 0.7}, 6000,30.7,")
  expect found.times([at]) == [1000]
}

test "a mark on a pin takes the pin's time, even if the car stood there" {
  rows = "0,0, 500,0, 6000,50, 7000,50,S1 8000,50, 12000,100, 13000,100,"
  expect pinned("S1,50 finish,100", rows).times([0.0, 50.0, 100.0]) == [0, 7000, 13_000]
}

test "marks don't run backward where the car stood from one pin to the next" {
  found = pinned("S1,50 S2,60 finish,100", "0,0, 1000,50, 2000,50,S1 3000,50,S2 7000,100,")
  expect found.times([49.0, 50.0, 55.0, 60.0, 64.0]) == [980, 2000, 2000, 3000, 3400]
}

test "marks go by the distances as they're placed and estimated" {
  found = pinned("finish,40", "0,0, 50,0, 100,10, 200,, 300,30, 400,,")
  expect found.times([2.0, 25.0, 35.0]) == [20, 250, 350]
}

test "pins that come in a different order are refused, before their lengths are looked at" {
  expect verdict("S2,10 S1,20 finish,900", "0,0, 1000,10,S1 2000,20,S2 3000,30,")
    == "timing line S1 comes in a different order in the map and the reference"
}

test "the length limit applies between neighboring pins, and the first stretch is named" {
  rows = "0,0, 9000,400,S1 18000,800,"
  expect verdict("S1,330 finish,660", rows) == "accepted"
  expect verdict("S1,329.99 finish,900", rows)
    == "from start to S1 the map is 330 m long, but the reference is 400 m"
  expect verdict("S1,400.1 finish,800.1", "0,0, 9000,330.095,S1 18000,660.095,") == "accepted"
  expect verdict("S1,400.1 finish,800.11", "0,0, 9000,330.095,S1 18000,660.095,")
    == "from S1 to finish the map is 400 m long, but the reference is 330 m"
  expect verdict("finish,1e300", rows).starts_with("from start to finish the map is 1000")
}

test "rounding doesn't carry a mark past a pin whose estimated distance is huge" {
  found = pinned(
    "S1,15754419267.839998 finish,34288953655.679996",
    "0,0, 1,0.48, 32821706808,,S1 71435320116,,",
  )
  expect found.mark(34288953655.679993).position == found.rows[3].position
}
