// Runs the command on files that it has to refuse, and checks which refusal comes first.
import server/scenarios { CommandResult, run_command }
import ./command { opposite_directions, refused, run_on, run_on_sketches, with_tool }
import ./example_files { clean, example_map, filled }
import ./headers { lap_csv, map_header }
import ./sample_laps { hairpin_lap, hairpin_map }

test "timing lines that can't coincide are refused" with scenarios {
  with_tool(() => {
    reference = lap_csv("0,0,0,0,\n1,1,0,0,S1\n2,2,0,0,S2\n3,3,0,0,")
    other = lap_csv("0,0,0,0,\n1,1,0,0,S2\n2,2,0,0,S1\n3,3,0,0,")
    expect run_on(reference, other)
      == refused("timing line S2 comes in a different order in the two laps")
  })
}

test "the line that's named is the first of the reference's to come out of order" with scenarios {
  with_tool(() => {
    reference = lap_csv("0,0,0,0,\n100,2,0,0,S1\n200,4,0,0,S2\n300,6,0,0,")
    other = lap_csv("0,0,0,0,\n100,2,0,0,S2\n200,4,0,0,S1\n300,6,0,0,")
    expect run_on(reference, other)
      == refused("timing line S2 comes in a different order in the two laps")
  })
}

const into_second_turn = """
  0,0,0,0,
  20 to 4000,100,0,0,
  2 to 4400,110,60,1.2,
  8 to 6000,150,60,1.2,
  2 to 6400,160,0,0,
  28 to 12000,300,0,0,S1
  20 to 16000,400,0,0,
  2 to 16400,410,-60,-1.2,
  """

const left_then_right = """
  {into_second_turn}
  8 to 18000,450,-60,-1.2,
  2 to 18400,460,0,0,
  28 to 24000,600,0,0,
  """

test "a log that stops early is refused" with scenarios {
  with_tool(() => {
    expect run_on_sketches(left_then_right, "{into_second_turn}\n7 to 17800,445,-60,-1.2,")
      == refused("from S1 to finish the reference is 300 m long, but the lap is 145 m")
  })
}

test "laps whose lengths differ by just the limit are compared" with scenarios {
  with_tool(() => {
    reference = "0,0,0,0,\n40 to 16000,400,0,0,"
    expect run_on_sketches(reference, "0,0,0,0,\n33 to 16500,330,0,0,") == CommandResult {
      stdout: """
        Lap 0:16.500 against reference 0:16.000: 500 ms slower

        Section   From m  To m  Ref ms  Lap ms  Gain ms  Old gain ms
        straight       0   400   16000   16500     -500         -500
        Total                    16000   16500     -500         -500

        Anchored at: start, finish

        Mismatch left: 0.00 by warping, 0.00 by the old even stretch

        """,
    }
  })
}

test "laps of the same length are refused at the first stretch that differs" with scenarios {
  with_tool(() => {
    reference = "0,0,0,0,\n40 to 16000,400,0,0,S1\n32 to 28800,720,0,0,\n1 to 29160,729,0,0,"
    other = """
      0,0,0,0,
      1 to 400,9,0,0,
      32 to 13200,329,0,0,S1
      39 to 28800,719,0,0,
      1 to 29160,729,0,0,
      """
    expect run_on_sketches(reference, other)
      == refused("from start to S1 the reference is 400 m long, but the lap is 329 m")
  })
}

// This is left_then_right with 10 m of wheel spin, and its steering counted the other way from 30.
const steered_the_other_way = """
  0,0,30,0,
  20 to 4000,100,30,0,
  2 to 4400,110,-30,1.2,
  8 to 6000,150,-30,1.2,
  2 to 6400,160,30,0,
  28 to 12000,300,30,0,S1
  8 to 13600,340,30,0,
  1 to 13800,347,30,0,
  1 to 14000,355,30,0,
  1 to 14200,362,30,0,
  1 to 14400,370,30,0,
  8 to 16000,410,30,0,
  2 to 16400,420,90,-1.2,
  8 to 18000,460,90,-1.2,
  2 to 18400,470,30,0,
  28 to 24000,610,30,0,
  """

test "laps whose steering is counted in opposite directions are refused" with scenarios {
  with_tool(() => {
    expect run_on_sketches(left_then_right, steered_the_other_way) == refused(opposite_directions)
  })
}

test "straight ahead is halfway between the middle two angles, which shows a lap's direction"
    with scenarios {
  with_tool(() => {
    reference = lap_csv("0,0,0,0,\n100,2,20,0,\n200,4,15,1,\n300,6,5,-1,")
    other = lap_csv("0,0,0,0,\n100,2,0,0,\n200,4,-30,1,\n300,6,30,-1,")
    expect run_on(reference, other) == refused(opposite_directions)
  })
}

test "timing lines are checked first, then lengths, and then directions" with scenarios {
  with_tool(() => {
    reference = lap_csv("0,0,90,1,\n1000,10,90,1,S1\n2000,20,90,1,")
    expect run_on(reference, lap_csv("0,0,-90,1,\n2000,200,-90,1,S1"))
      == refused("timing line S1 is at an end of one lap, but partway round the other")
    expect run_on(reference, lap_csv("0,0,-90,1,A\n2000,200,-90,1,B"))
      == refused("from start to finish the reference is 20 m long, but the lap is 200 m")
    expect run_on(reference, lap_csv("0,0,-90,1,\n2000,20,-90,1,")) == refused(opposite_directions)
  })
}

test "a timing line's name can't forge a line of a refusal" with scenarios {
  with_tool(() => {
    start = lap_csv("0,0,0,0,\n1000,1,0,0,\"S1\u{1b}[2J\nTotal\"")
    stderr = run_on("{start}\n2000,2,0,0,", "{start}\n2000,99,0,0,").stderr
    expect stderr.starts_with("lapalign: from S1") and stderr.count("\n") == 1
    expect not stderr.has(0x1b)
  })
}

test "a lap that runs on past the finish is refused" with scenarios {
  var running_on = filled(clean, :line, 47_106, 47_106, ["Finish"])
  for row in 1..=10 {
    running_on.add("{47_106 + 100 * row},{2000 + 5 * row}.02,0.3,0.01,\n")
  }

  with_tool(() => {
    expect run_on(clean, running_on, each(none, example_map))
      == refused("the lap crosses Finish partway round")
  })
}

test "a reference that begins before the start is refused" with scenarios {
  // These are cut short, as the whole of two such uneven laps is too much for a test to warp.
  lines = clean.lines()
  early = filled(lines[..230].join("\n"), :line, 1600, 1600, ["start"])
  from_the_line = "{lines[0]}\n{lines[17..230].join("\n")}"
  with_tool(() => {
    expect run_on(early, from_the_line, each(none, example_map))
      == refused("the reference crosses start partway round")
  })
}

test "a distance that falls across an empty cell is refused before a finish partway round"
    with scenarios {
  with_tool(() => {
    reference = lap_csv("0,0,0,0,\n100,2,0,0,finish\n200,4,0,0,\n300,6,0,0,")
    other = lap_csv("0,0,0,0,\n100,2,0,0,\n200,,0,0,\n300,1.9,0,0,")
    expect run_on(reference, other)
      == refused("lap.csv: line 5: distance_m is less than on an earlier row")
  })
}

const three_turns_to_the_flag = """
  0,0,0,0,
  30 to 3000,60,0,0,
  5 to 3500,70,60,1.2,
  20 to 5500,110,60,1.2,
  5 to 6000,120,0,0,
  15 to 7500,150,0,0,S1
  15 to 9000,180,0,0,
  5 to 9500,190,-60,-1.2,
  20 to 11500,230,-60,-1.2,
  5 to 12000,240,0,0,
  30 to 15000,300,0,0,
  5 to 15500,310,60,1.2,
  20 to 17500,350,60,1.2,
  5 to 18000,360,0,0,
  20 to 20000,400,0,0,finish
  """

test "a reference that runs on past the finish is refused, with a map or without" with scenarios {
  with_tool(() => {
    map = """
      {map_header}
      Old Station Hairpin,30,64,116,
      Quarry,156,184,236,
      Chapel,270,304,356,
      S1,,,,150
      finish,,,,400
      """
    reference = "{three_turns_to_the_flag}\n10 to 21000,420,0,0,"
    other = """
      0,0,0,0,
      30 to 3000,60,0,0,
      5 to 3500,70,60,1.2,
      20 to 5500,110,60,1.2,
      5 to 6000,120,0,0,
      15 to 7500,150,0,0,S1
      15 to 9000,180,0,0,
      5 to 9500,190,-60,-1.2,
      4 to 9900,198,-60,-1.2,
      10 to 11000,218,-60,-1.2,
      6 to 11600,230,-60,-1.2,
      5 to 12100,240,0,0,
      30 to 15100,300,0,0,
      5 to 15600,310,60,1.2,
      20 to 17600,350,60,1.2,
      5 to 18100,360,0,0,
      20 to 20100,400,0,0,finish
      10 to 21100,420,0,0,
      """
    overrun = refused("the reference crosses finish partway round")
    expect run_on_sketches(reference, other, map) == overrun
    expect run_on_sketches(reference, other, options: "--at-least 1") == overrun

    // This comes before the laps' other refusals, but after a fault in any file.
    expect run_on_sketches(reference, three_turns_to_the_flag, map) == overrun
    expect run_on_sketches(
      reference,
      other.replace(",1.2,", ",-1.2,").replace("-60,-1.2", "-60,1.2"),
      map,
    ) == overrun
    expect run_on_sketches(reference, other, hairpin_map)
      == refused("map.csv: a map needs a line named finish")
    expect run_on_sketches(reference, "0,0,0,0,", map)
      == refused("lap.csv: a lap needs at least two rows")

    // The other lap mayn't run on either, but each may name the line at its ends.
    expect run_on_sketches(reference.replace("finish", ""), other, map)
      == refused("the lap crosses finish partway round")
    expect run_on_sketches(
      "0,0,0,0,finish{three_turns_to_the_flag[8..]}",
      three_turns_to_the_flag,
      map,
    ).exit_code == 0
  })
}

test "a map that doesn't fit the reference is refused" with scenarios {
  with_tool(() => {
    expect run_on_sketches(hairpin_lap, hairpin_lap, "{hairpin_map}S1,,,,40\nfinish,,,,300\n")
      == refused("from S1 to finish the map is 260 m long, but the reference is 160 m")
    expect run_on_sketches(
      hairpin_lap,
      hairpin_lap,
      "{hairpin_map}S2,,,,90\nS1,,,,100\nfinish,,,,200\n",
    ) == refused("timing line S1 comes in a different order in the map and the reference")
  })
}

test "a map that's faulty or missing is named" with scenarios {
  with_tool(() => {
    expect run_on_sketches(
      hairpin_lap,
      hairpin_lap,
      "{hairpin_map}Kink,129,150,170,\nfinish,,,,200\n",
    ) == refused("map.csv: Hairpin's exit_m is after Kink's brake_m")
    expect run_command("reference.csv lap.csv --map x")
      == CommandResult { exit_code: 2, stderr: "lapalign: x: no such file or folder\n" }
  })
}

test "the laps are refused before the map's pins are, but after a fault in its file"
    with scenarios {
  with_tool(() => {
    misfit = "{hairpin_map}S2,,,,90\nS1,,,,100\nfinish,,,,900\n"
    short = "0,0,0,0,\n10 to 800,20,0,0,"
    expect run_on_sketches(hairpin_lap, short, hairpin_map)
      == refused("map.csv: a map needs a line named finish")
    expect run_on_sketches(hairpin_lap, short, misfit)
      == refused("from start to finish the reference is 200 m long, but the lap is 20 m")
    expect run_on_sketches(hairpin_lap, hairpin_lap.replace(",60,", ",-60,"), misfit)
      == refused(opposite_directions)
  })
}
