// Drives a simulated car round a known track, so that tests know where time was really lost.
import math { pi }
import random
import ./lap { Lap, Row }

// Bends ease in and out over 20 m. A radius is negative for a right turn.
data Bend { from: F64, to: F64, radius: F64 }

const bends: List<Bend> = [
  Bend { from: 100.0, to: 190.0, radius: 40.0 },
  Bend { from: 320.0, to: 400.0, radius: -25.0 },
  Bend { from: 520.0, to: 640.0, radius: 70.0 },
]

const track_length = 760.0
const timing_line = 460.0

pub data Drive {
  every_ms: Int = 20,
  slow_bend: Size = 0,
  slowdown: F64 = 0.0,  // the share of its speed that the car gives up at that bend's apex
  spin_bend: Size = 0,
  spin: F64 = 0.0,        // the meters that wheel spin adds on the way out of that bend
  tire_error: F64 = 0.0,  // the share by which the wheels overstate all distances
  noise_seed: u64? = none,
}

// Rises smoothly from 0 to 1 as x does.
fn ease(x: F64) -> F64 { (1.0 - (pi * x.clamp(0.0, 1.0)).cos()) / 2.0 }

fn curvature(at: F64) -> F64 {
  var total = 0.0
  for bend in bends {
    total += ease(min(at - bend.from, bend.to - at) / 20.0) / bend.radius
  }

  total
}

fn Drive.speed(self, at: F64) -> F64 {
  var speed = 50.0
  for bend in bends {
    away = max(0.0, max(bend.from + 20.0 - at, at - bend.to + 20.0))
    speed = min(speed, (15.0 * bend.radius.abs() + 16.0 * away).sqrt())
  }

  slow = bends[@slow_bend]
  speed * (1.0 - @slowdown * ease(min(at - slow.from - 10.0, slow.to - 10.0 - at) / 25.0))
}

pub fn Drive.rows(self) -> List<Row> {
  var rng = random.new(@noise_seed else 0), rows = List<Row>(), at = 0.0, time = 0
  noise = if @noise_seed is none { 0.0 } else { 1.0 }
  loop {
    speed = @speed(at)
    next = at + speed / 1000.0
    is_at_line = at <= timing_line < next
    if time % @every_ms == 0 or is_at_line or at >= track_length {
      spun = @spin * ease((at - bends[@spin_bend].to + 20.0) / 40.0)
      rows.push(Row {
        time,
        distance: at * (1.0 + @tire_error) + spun,
        steering: 2400.0 * curvature(at) + noise * 4.0 * (rng.float() - 0.5),
        sideways: speed * speed * curvature(at) / 9.81 + noise * 0.2 * (rng.float() - 0.5),
        line: if is_at_line { "S1" } else { none },
      })
    }

    if at >= track_length { return rows }
    at = next
    time += 1
  }
}

pub fn Drive.lap(self) -> Lap { Lap(@rows()) }
