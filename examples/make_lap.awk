# Prints a made-up lap. Every 500 m of the track has one corner, from 250 m to 370 m.
# Set these with -v:
#   corners   how many there are (4)
#   every_ms  the time between rows (100)
#   lines     1 for a timing line after every second corner, or 0 for none (1)
#   slow      the corner in which the driver is 15% slower at the apex (none)
#   spin      the corner after which wheel spin adds 12 m (none)
#   gap       the corner in which the steering's sensor drops out (none)
#   seed      for the noise (1)

function min(a, b) { return a < b ? a : b }
function max(a, b) { return a > b ? a : b }
function ease(x) { return (1 - cos(3.14159265 * max(0, min(1, x)))) / 2 }
function radius(n) { return 30 + (n * 37) % 60 }
function noise() { seed = (seed * 16807) % 2147483647; return seed / 2147483647 - 0.5 }

# The speed that the car can have this far from corner n.
function limit(n, at,  middle) {
  middle = (n - 1) * 500 + 310
  return sqrt(15 * radius(n) + 14 * max(0, max(at - middle, middle - at) - 40))
}

BEGIN {
  if (corners == "") corners = 4
  if (every_ms == "") every_ms = 100
  if (lines == "") lines = 1
  if (seed == "") seed = 1

  print "time_ms,distance_m,steering_deg,lateral_g,timing_line"
  for (time = 0; ; time++) {
    n = int(at / 500) + 1
    here = at - (n - 1) * 500
    depth = min(here - 250, 370 - here)
    speed = min(limit(n - 1, at), min(limit(n, at), limit(n + 1, at)))
    if (n == slow) speed *= 1 - 0.15 * ease((depth - 10) / 30)

    is_at_line = lines && n > previous && n % 2 == 1 && 1 < n && n <= corners
    if (time % every_ms == 0 || is_at_line || n > corners) {
      curvature = (n % 3 == 0 ? -1 : 1) * ease(depth / 20) / radius(n)
      steering = sprintf("%.1f", 2400 * curvature + 2 * noise())
      printf "%d,%.2f,%s,%.3f,%s\n", time,
        at + (spin ? 12 * ease((at - (spin - 1) * 500 - 350) / 50) : 0),
        (n == gap && depth > 45 ? "" : steering),
        speed * speed * curvature / 9.81 + 0.1 * noise(),
        (is_at_line ? "S" (n - 1) / 2 : "")
    }

    if (n > corners) exit
    previous = n
    at += speed / 1000
  }
}
