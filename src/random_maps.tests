// Makes up a map for a lap from random_laps.tests, and works out when that lap passed its marks.
import random
import ./headers { map_csv }
import ./random_laps { Logged }

// A made-up map that fits a lap. Its distances are in quarters of a meter.
pub data Mapped {
  csv: Text = "",
  pins: List<(Text, Int)> = [],
  corners: List<(Text, Int)> = [],  // the name of each row of the table, and where it begins
  turn_ins: Map<Text, Int> = Map(),
}

// The map has most of the lap's lines, each stretch is up to 20 m out, and many marks are on a pin
// or on each other.
pub fn random_map(edit rng: random.Rng, reference: Logged) -> Mapped {
  var mapped = Mapped { pins: [("start", 0)] }, rows = List<Text>(), length = 0
  for name in reference.crossings.keys() + ["finish"] {
    if name != "finish" and rng.below(4) == 0 { continue }
    meters = reference.meters[name] - reference.meters[mapped.pins[mapped.pins.size - 1].0]
    quarters = (4.0 * meters).to_int() else panic("a lap is short")
    length += max(1, quarters + rng.below(161) - 80)
    mapped.pins.push((name, length))
    rows.push("{name},,,,{F64(length) / 4.0}")
  }

  var places = List<Int>()
  for _ in 0..3 * (1 + rng.below(5)) {
    places.push(match rng.below(4) {
      0 => mapped.pins[rng.below(mapped.pins.size)].1
      1 if places.size > 0 => places[places.size - 1]
      else => rng.below(length + 1)
    })
  }

  places.sort()
  var corners = places.chunks(3).filter(marks => marks[1] < marks[2]).map(marks => copy marks)
  if corners.is_empty() { corners.push([0, 0, length]) }
  if corners[0][0] > 0 { mapped.corners.push(("start", 0)) }
  for k, marks in corners {
    mapped.corners.push(("T{k}", marks[0]))
    mapped.turn_ins["T{k}"] = marks[1]
    rows.push("T{k},{marks.map(at => "{F64(at) / 4.0}").join(",")},")
  }

  rng.shuffle(edit rows)
  mapped.csv = map_csv(rows.join("\n"))
  mapped
}

// Returns when the reference passed a place on the map, to the nearest millisecond. Where two are
// as near, either will do.
pub fn Mapped.times_at(self, reference: Logged, place: Int) -> List<Int> {
  if @pins.first_where(pin => pin.1 == place) is some(pin) { return [reference.pin_time(pin.0)] }

  next = @pins.count(pin => pin.1 < place)
  ((from, low), (to, high)) = (@pins[next - 1], @pins[next])
  meters = reference.meters[from]
    + (reference.meters[to] - reference.meters[from]) * F64(place - low) / F64(high - low)
  rows = reference.progress.filter(row => row.0 >= reference.pin_time(from))
  row = rows.count(row => row.1 < meters - 1e-7)
  if row == 0 { return [rows[0].0] }

  // Distances are only kept to a micrometer, which a car that's creeping takes a while to cover.
  (before, after) = (rows[row - 1], rows[row])
  ms_per_meter = F64(after.0 - before.0) / (after.1 - before.1)
  (elapsed, slack) = ((meters - before.1) * ms_per_meter, 0.5 + 2e-6 * ms_per_meter)
  first = (elapsed - slack).ceil().to_int() else panic("a lap is short")
  last = (elapsed + slack).floor().to_int() else panic("a lap is short")
  List.filled_by(last - first + 1, at => before.0 + first + at)
}
