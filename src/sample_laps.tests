// The laps and maps that more than one of the command's test files use.
import ./headers { map_header }

// One left turn, with every row given. The readings waver a little, as they'd otherwise be frozen.
pub const steady = """
  0,0,0,0,
  1000,20,1e-6,1e-6,
  2000,40,0,0,
  3000,60,50,1,
  4000,80,50.000001,1.000001,
  5000,100,0,0,
  6000,120,0,0,S1
  7000,140,0,0,S2
  8000,160,0,0,
  """

// A sketch of a lap of 200 m, and a map of its corner that a test adds lines to.
pub const hairpin_lap = """
  0,0,0,0,
  20 to 1600,40,0,0,S1
  20 to 3200,80,0,0,
  5 to 3600,90,60,1.2,
  20 to 5200,130,60,1.2,
  5 to 5600,140,0,0,
  10 to 6400,160,0,0,S2
  20 to 8000,200,0,0,
  """

pub const hairpin_map = "{map_header}\nHairpin,50,90,130,\n"

// A sketch of a lap of 420 m at 20 m/s, and its map.
pub const three_turns = """
  0,0,0,0,
  30 to 3000,60,0,0,
  5 to 3500,70,60,1.2,
  20 to 5500,110,60,1.2,
  5 to 6000,120,0,0,
  15 to 7500,150,0,0,S1
  15 to 9000,180,0,0,
  5 to 9500,190,-60,-1.2,
  20 to 11500,230,-60,-1.2,
  5 to 12000,240,0,0,
  30 to 15000,300,0,0,
  5 to 15500,310,60,1.2,
  20 to 17500,350,60,1.2,
  5 to 18000,360,0,0,
  30 to 21000,420,0,0,
  """

pub const three_turns_map = """
  {map_header}
  Old Station Hairpin,30,64,116,
  Quarry,156,184,236,
  Chapel,270,304,356,
  S1,,,,150
  finish,,,,420
  """
