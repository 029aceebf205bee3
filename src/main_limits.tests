// What --use and --each do to each command.
import server/scenarios { run_command }
import ./main { count_ends_with, no_tilings, prints, refuses, with_tool }
import ./model
import ./samples { Sample }

test "total counts just the tilings that meet the limits" with scenarios {
  with_tool(() => {
    expect run_command("total pentominoes -w 4 -l 15 --each pentominoes=1") == prints("1472")
    expect run_command(
      "total tetrominoes -w 6 -l 4 --use L4,J4,xxx/.x.=3..4 --each tetrominoes=..2"
    ) == prints("292")
    expect run_command(
      "total tetrominoes domino --turns rotate -w 3 -l 8 --hole 1,2 --repeat 4 --each L4,J4=1.. --use domino=..3"
    ) == prints("1059")

    // Dominoes have a sweep of their own at this width, which can't keep count.
    expect run_command("total domino --turns fixed -w 12 -l 12 --use 2x1=0") == prints("1")
  })
}

test "a limit may name a shape that's too large for the board" with scenarios {
  shape = each("1000000000x1000000000", "X5")
  with_tool(() => {
    expect run_command("total domino {shape} -w 2 -l 3 --use {shape}=0") == prints("3")
    expect run_command("total domino {shape} -w 2 -l 3 --use {shape},domino=3") == prints("3")
    expect run_command("total domino {shape} -w 2 -l 3 --each {shape},domino=3") == prints("0")
  })
}

test "a bad limit is refused by its option's name, even if the area is wrong" with scenarios {
  with_tool(() => {
    expect run_command("total domino I3 -w 2 -l 3 --each trominoes=..1")
      == refuses("--each: \"trominoes\" names a shape that isn't among the command's")
    expect run_command("total domino -w 3 -l 3 --use domino=5..4")
      == refuses("--use has a range that runs backward")
    expect run_command("total domino -w 3 -l 3 --use x.x=1")
      == refuses("--use: \"x.x\" isn't in one piece")
    expect run_command("total domino -w 3 -l 3 --use domino=1 --each domino") == refuses(
      "--each needs SHAPES=RANGE, where a range is 3, 2..5, ..5 or 2.., with numbers from 0 to 1,000,000,000"
    )
  })
}

test "count applies a limit to each length" with scenarios {
  with_tool(() => {
    expect run_command("count domino monomino -w 3 -l 7 --use monomino=1") == prints("""
      length  tilings
           1  2
           2  0
           3  18
           4  0
           5  106
           6  0
           7  540

      Impossible lengths up to 7: 2, 4, 6

      No recurrence was confirmed. A greater --length may reveal one.
      """)
  })
}

test "count and total give the number of the model's tilings that meet the limits" with scenarios {
  set_time_limit(120s)
  seed = each(0..300)
  sample = Sample.from_seed(seed).small()
  limits = sample.some_limits(seed)
  arguments = "{sample.arguments()} {limits.map(limit => limit.arguments()).join(" ")}"
  expected = List.filled_by(sample.length, i => {
    model.tilings(sample, i + 1).count(found => model.meets_all(found, limits, sample.turns))
  })

  with_tool(() => {
    lines = run_command("count {arguments}").stdout.lines()
    expect lines[1..=sample.length].filter_map(line => line.words().list()[1].to_int()) == expected
    expect run_command("total {arguments}") == prints("{expected[sample.length - 1]}")
  })
}

test "a limit that hasn't bitten yet holds back a recurrence" with scenarios {
  with_tool(() => {
    expect run_command("count monomino domino -w 1 -l 14 --use monomino=..14") == prints("""
      length  tilings
           1  1
           2  2
           3  3
           4  5
           5  8
           6  13
           7  21
           8  34
           9  55
          10  89
          11  144
          12  233
          13  377
          14  610

      Impossible lengths up to 14: none

      No recurrence was confirmed. A greater --length may reveal one.
      """)
    expect count_ends_with(
      "domino 1x1000000000 -w 2 -l 40 --use domino=..1000000000",
      "may reveal one.",
    )
  })
}

test "the predicted lengths span N+1 times the longest tile or a repeat" with scenarios {
  with_tool(() => {
    for (options, first) in [
      ("--use domino=9..", 81),
      ("--use domino=1.. --each 3x3=..14", 71),
      ("--use domino=9.. --repeat 4", 61),
    ] {
      expect count_ends_with(
        "domino 3x3 -w 2 -l 100 {options}",
        "predicted lengths {first} to 100 exactly.",
      )
    }
  })
}

test "the empty tiling counts only if every limit allows 0, and so does a(0)" with scenarios {
  (range, total, from) = each(("0..", 1, 2), ("1..", 0, 3))
  with_tool(() => {
    expect run_command("total domino --board ../.. --use domino={range}") == prints("{total}")
    output = run_command("count domino -w 2 -l 30 --use domino={range}").stdout
    expect output.contains("for n >= {from}:\n  a(n) = a(n-1) + a(n-2)\n")
  })
}

test "draw numbers just the tilings that meet the limits" with scenarios {
  with_tool(() => {
    expect run_command("draw 1,last 1x2 2x1 --turns fixed -w 3 -l 4 --use 2x1=2") == prints("""
      Tiling 1 of 6
      ┌───────┬───────┐
      │       │       │
      ├───┬───┴───┬───┤
      │   │       │   │
      │   ├───────┤   │
      │   │       │   │
      └───┴───────┴───┘

      Tiling 5 of 6
      ┌───┬───┬───────┐
      │   │   │       │
      │   │   ├───────┤
      │   │   │       │
      ├───┴───┼───────┤
      │       │       │
      └───────┴───────┘
      """)
    expect run_command("draw 6 domino --turns fixed -w 3 -l 4 --use 2x1=2").stderr
      .contains("from 0 to 5")
    expect run_command("draw random domino x -w 2 -l 9 --use domino=0")
      == run_command("draw 0 x -w 2 -l 9")
    expect run_command("draw last domino x -w 2 -l 9 --use x=2 --each x=4") == no_tilings
  })
}

test "an option that needs too many cells, or allows too few, is answered at once" with scenarios {
  huge = "-w 1000000000 -l 1000000000"
  with_tool(() => {
    for arguments in [
      "pentominoes -w 30 -l 30 --each pentominoes=1",
      "pentominoes -w 30 -l 30 --each pentominoes=..14",
      "pentominoes -w 30 -l 30 --each pentominoes=16..",
      "pentominoes -w 30 -l 30 --each pentominoes=3.. --turns fixed",
      "pentominoes -w 30 -l 30 --each F5,L5=91",
      "pentominoes x -w 30 -l 30 --use pentominoes,x=..179",
      "pentominoes x -w 30 -l 30 --use pentominoes,x=901..",
      "pentominoes x -w 30 -l 30 --hole 1,1 --repeat 3 --use x=891",
      "pentominoes 1x31 -w 30 -l 30 --use 1x31=1",
      "pentominoes 1x31 -w 30 -l 30 --use pentominoes=179",
      "domino {huge} --use domino=..1000000000",
      "x 999999999x999999998 {huge} --each x,999999998x999999999=1000000000",
      "x 999999999x999999999 {huge} --each x,999999999x999999999=1",
    ] {
      expect run_command("total {arguments}") == prints("0")
      expect run_command("draw 0 {arguments}") == no_tilings
    }
  })
}

test "an option that needs or allows just the board's area isn't ruled out" with scenarios {
  with_tool(() => {
    expect run_command("total x domino -w 1 -l 3 --each x,domino,1x2=1") == prints("2")
    expect run_command("total x domino -w 1 -l 4 --use x,domino=4..") == prints("1")
    expect run_command("total x domino -w 1 -l 4 --use x,domino=..2") == prints("1")
    expect run_command("total x domino -w 1 -l 4 --use domino=0") == prints("1")
    expect run_command("total X5 --board ../.. --each X5=0") == prints("1")
  })
}

test "the help describes both kinds of limit" with scenarios {
  command = each("", "count", "total", "draw")
  with_tool(() => {
    help = run_command("{command} --help").stdout
    expect help.contains("--use") and help.contains("--each")
  })
}
