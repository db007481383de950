// Has the old C module clean a lap's readings.
import ./lap { Lap }
import ./legacy { Legacy }
import ./units { Micrometers, micrometers }

// A row after cleaning. Its distance is known or estimated, in meters from the start line.
pub data Sample { time: lap.Millis, distance: F64, steering: F64?, sideways: F64? }

pub fn Sample.position(self) -> Micrometers { micrometers(@distance) }

pub fn clean(logged: Lap) -> List<Sample> {
  claim result.size == logged.rows.size
  claim every i in 0..result.size { result[i].time == logged.rows[i].time }

  times = logged.rows.map(row => Int(row.time))
  meters = distances(logged)
  steering = Legacy.clean(times, logged.rows.map(row => legacy.to_c(row.steering)))
  sideways = Legacy.clean(times, logged.rows.map(row => legacy.to_c(row.sideways)))
  List.filled_by(logged.rows.size, i => Sample {
    time: logged.rows[i].time,
    distance: meters[i],
    steering: legacy.from_c(steering[i]),
    sideways: legacy.from_c(sideways[i]),
  })
}

// Returns each row's distance, known or estimated, in meters from the start line.
pub fn distances(logged: Lap) -> List<F64> {
  claim result.size == logged.rows.size

  filled = Legacy.fill_distances(
    logged.rows.map(row => Int(row.time)),
    logged.rows.map(row => legacy.to_c(row.distance)),
  )
  filled.map(meters => meters - filled[0])
}
