// Lays the map on the reference lap. The other lap has no say in this, so the reference's times are
// the same whichever lap it's compared with.
import ./lap { Lap }
import ./lengths
import ./progress { Mark }
import ./track_map { TrackMap }
import ./units { Micrometers, micrometers }

// A place that's known both on the map, in meters, and as a row of the reference.
data Pin { name: Text, at: F64, row: Size }

// Why a map doesn't fit the reference.
pub type Misfit =
  | out_of_order(line: Text)
  | uneven(from: Text, to: Text, map: Micrometers, reference: Micrometers)

Misfit is Shown {
  fn text(self) -> Text {
    match self {
      :out_of_order(line) =>
        "timing line {line} comes in a different order in the map and the reference"
      :uneven(from, to, map, reference) =>
        "from {from} to {to} the map is {map.whole_meters()} m long, "
          + "but the reference is {reference.whole_meters()} m"
    }
  }
}

pub type Pinned { pins: List<Pin>, pub readonly rows: List<Mark> }
  claim @rows.size >= 2 and progress.is_in_time_order(@rows)

spec fn come_in_another_order(track: TrackMap, reference: Lap) -> Bool {
  any i in 0..track.lines.size, j in i + 1..track.lines.size {
    reference.lines.get(track.lines[i].name) is some(first)
      and reference.lines.get(track.lines[j].name) is some(second)
      and second <= first
  }
}

// Pins the map at the start, the finish, and each of its lines that the reference crossed.
pub fn Pinned.new(track: TrackMap, reference: Lap) -> Pinned {
  claim (fails Misfit.out_of_order(_)) == come_in_another_order(track, reference)
  claim if succeeds {
    result.rows[result.rows.size - 1].time == reference.rows[reference.rows.size - 1].time
  }

  var pins: List<Pin> = [Pin { name: "start", at: 0.0, row: 0 }]
  for k, line in track.lines {
    invariant every i in 0..k {
      if reference.lines.get(track.lines[i].name) is some(row) { row <= pins[pins.size - 1].row }
    }

    invariant pins[pins.size - 1].row == 0 or any i in 0..k {
      reference.lines.get(track.lines[i].name) == pins[pins.size - 1].row
    }

    invariant every i in 0..k, j in i + 1..k {
      if reference.lines.get(track.lines[i].name) is some(first)
          and reference.lines.get(track.lines[j].name) is some(second) {
        first < second
      }
    }

    row = reference.lines.get(line.name) else continue
    if row <= pins[pins.size - 1].row { fail Misfit.out_of_order(line.name) }
    pins.push(Pin { name: line.name, at: line.at, row })
  }

  pins.push(Pin { name: "finish", at: track.length, row: reference.rows.size - 1 })
  rows = progress.of(reference)
  for k in 1..pins.size {
    (from, to) = (pins[k - 1], pins[k])
    mapped = micrometers(to.at - from.at)
    measured = rows[to.row].position - rows[from.row].position
    if lengths.are_uneven(mapped, measured) {
      fail Misfit.uneven(from.name, to.name, mapped, measured)
    }
  }

  Pinned { pins, rows }
}

pub fn Pinned.names(self) -> List<Text> { @pins.map(pin => pin.name) }

// Returns where and when the reference passed a place that's `at` meters round the map.
pub fn Pinned.mark(self, at: F64) -> Mark {
  claim @rows[0].time <= result.time <= @rows[@rows.size - 1].time

  next = @pins.partition_point(pin => pin.at < at)
  to = @pins[next]
  if to.at == at { return @rows[to.row] }

  from = @pins[next - 1]
  (start, end) = (@rows[from.row].position, @rows[to.row].position)

  // Without `min`, rounding could carry a mark past the pin, where an estimated distance is huge.
  position = min(start + (end - start).scaled((at - from.at) / (to.at - from.at)), end)
  Mark { time: progress.arrival(@rows[from.row..to.row + 1], position), position }
}
