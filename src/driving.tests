// Drives a simulated car round a known track, so that tests know where time was really lost.
import math { pi }
import random
import ./headers { lap_csv }
import ./lap { Lap, Row }
import ./lap_file

// Bends ease in and out over 20 m. A radius is negative for a right turn.
pub data Bend { from: F64, to: F64, radius: F64 }

const track_length = 760.0
const timing_line = 460.0

pub data Drive {
  every_ms: Int = 20,
  slow_bend: Size = 0,
  slowdown: F64 = 0.0,       // the share of its speed that the car gives up at that bend's apex
  early_braking: F64 = 0.0,  // the share that it gives up in the 75 m before that bend
  slow_exit: F64 = 0.0,      // and the share from 10 m before its end to 30 m after
  // The share of the car's best speed at which each bend is taken, from turn-in to exit.
  paces: [F64; 3] = [1.0, 1.0, 1.0],
  spin_bend: Size = 0,
  spin: F64 = 0.0,          // the meters that wheel spin adds on the way out of that bend
  countersteer: F64 = 0.0,  // the degrees by which the driver steers the other way during that spin
  tire_error: F64 = 0.0,    // the share by which the wheels overstate all distances
  noise_seed: u64? = none,
  hairpin_radius: F64 = 25.0,
  sweeper_radius: F64 = 70.0,
  lock: Lock? = none,
  stall: Stall? = none,
  frozen_steering: Stall? = none,
  frozen_force: Stall? = none,
  updates: Updates = Updates { every_ms: 1, age_ms: 0 },
  late_turn_in: F64 = 0.0,    // the meters by which the driver is late to steer into each bend
  extra_steering: F64 = 0.0,  // the share by which the wheel is turned further, as in understeer
  steering_error: F64 = 0.0,  // the degrees by which the sensor reads high
  force_error: F64 = 0.0,     // the g by which the sensor reads high
}

// The drive that tests of accuracy start from. Nothing is wrong with it but the sensors' noise.
pub const tidy = Drive { hairpin_radius: 18.0, noise_seed: 1 }

// The wheels lock from `from` to `to` on the track, and miss `slip` of that distance.
pub data Lock { from: F64, to: F64, slip: F64 }

// A sensor holds its reading from `from` to `to` on the track, and then catches up.
pub data Stall { from: F64, to: F64 }

fn is_stalled(stall: Stall?, at: F64) -> Bool { stall is some(held) and held.from < at < held.to }

// How often the distance is updated, and how old its reading is at the start line.
pub data Updates { every_ms: Int, age_ms: Int }

pub fn Drive.bends(self) -> [Bend; 3] {
  [
    Bend { from: 100.0, to: 190.0, radius: 40.0 },
    Bend { from: 320.0, to: 400.0, radius: -@hairpin_radius },
    Bend { from: 520.0, to: 640.0, radius: @sweeper_radius },
  ]
}

// Rises smoothly from 0 to 1 as x does.
fn ease(x: F64) -> F64 { (1.0 - (pi * x.clamp(0.0, 1.0)).cos()) / 2.0 }

fn Drive.curvature(self, at: F64) -> F64 {
  var total = 0.0
  for bend in @bends() {
    total += ease(min(at - bend.from - @late_turn_in, bend.to - at) / 20.0) / bend.radius
  }

  total
}

fn Drive.speed(self, at: F64) -> F64 {
  var speed = 50.0
  for number, bend in @bends() {
    away = max(0.0, max(bend.from + 20.0 - at, at - bend.to + 20.0))
    speed = min(speed, (15.0 * bend.radius.abs() * @paces[number].powi(2) + 16.0 * away).sqrt())
  }

  slow = @bends()[@slow_bend]
  speed *= 1.0 - @early_braking * ease(min(at - slow.from + 75.0, slow.from - at) / 20.0)
  speed *= 1.0 - @slow_exit * ease(min(at - slow.to + 10.0, slow.to + 30.0 - at) / 15.0)
  speed * (1.0 - @slowdown * ease(min(at - slow.from - 10.0, slow.to - 10.0 - at) / 25.0))
}

// Returns where the car really is at each millisecond, until it has finished.
pub fn Drive.positions(self) -> List<F64> {
  var positions: List<F64> = [0.0], at = 0.0
  while at < track_length {
    at += @speed(at) / 1000.0
    positions.push(at)
  }

  positions
}

// Returns how long a car really took from one place on the track to another, given its positions.
pub fn true_time(positions: [F64], from: F64, to: F64) -> Int {
  time_at(positions, to) - time_at(positions, from)
}

// Another drive's finish may be a few centimeters beyond this one's.
fn time_at(positions: [F64], place: F64) -> Int {
  min(positions.partition_point(at => at < place), positions.size - 1)
}

fn Drive.measured_distance(self, at: F64) -> F64 {
  if @stall is some(stall) and stall.from < at < stall.to { return @measured_distance(stall.from) }

  var rolled = at
  if @lock is some(lock) {
    rolled = min(at, lock.from)
      + (1.0 - lock.slip) * (at.clamp(lock.from, lock.to) - lock.from)
      + max(at - lock.to, 0.0)
  }

  rolled * (1.0 + @tire_error) + @spin * ease((at - @bends()[@spin_bend].to + 20.0) / 40.0)
}

fn Drive.correction(self, at: F64) -> F64 {
  bend = @bends()[@spin_bend]
  degrees = if bend.radius > 0.0 { @countersteer } else { -@countersteer }
  degrees * ease(min(at - bend.to + 30.0, bend.to + 10.0 - at) / 8.0)
}

pub fn Drive.rows(self) -> List<Row> {
  var rng = random.new(@noise_seed else 0), rows = List<Row>()
  noise = if @noise_seed is none { 0.0 } else { 1.0 }
  positions = @positions()
  for time, at in positions {
    is_at_line = at <= timing_line and timing_line < positions[time + 1]
    if time % @every_ms != 0 and not is_at_line and at < track_length { continue }

    speed = @speed(at)
    steering = 2400.0 * @curvature(at) * (1.0 + @extra_steering) - @correction(at)
    sideways = speed * speed * @curvature(at) / 9.81
    updated = time - (time + @updates.age_ms) % @updates.every_ms
    updated_at = if updated < 0 { F64(updated) * positions[1] } else { positions[updated] }
    var row = Row {
      time,
      distance: @measured_distance(updated_at),
      steering: steering + @steering_error + noise * 4.0 * (rng.float() - 0.5),
      sideways: sideways + @force_error + noise * 0.2 * (rng.float() - 0.5),
      line: if is_at_line { "S1" } else { none },
    }

    if is_stalled(@frozen_steering, at) { row.steering = rows[rows.size - 1].steering }
    if is_stalled(@frozen_force, at) { row.sideways = rows[rows.size - 1].sideways }
    rows.push(row)
  }

  rows
}

pub fn Drive.lap(self) -> Lap { lap_file.parse(as_csv(@rows())) }

fn as_csv(rows: [Row]) -> Text {
  var csv = lap_csv("")
  for row in rows {
    cells = [row.distance, row.steering, row.sideways].map(cell => cell.map(x => "{x}") else "")
    csv.add("{row.time},{cells.join(",")},{row.line else ""}\n")
  }

  csv
}
