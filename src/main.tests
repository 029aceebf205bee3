// These tests run the real main on a simulated machine. So do those in src/main_tests/, which has a
// file for each subject, and shares the helpers here.
import random
import server/scenarios { CommandResult, run_command, start_command }
import ./model
import ./samples { Sample }

pub fn with_tool(scene: fn()) { scenarios.run(main, autostart: false, scene) }

pub fn prints(lines: Str) -> CommandResult { CommandResult { stdout: "{lines}\n" } }

pub fn refuses(message: Str) -> CommandResult {
  CommandResult { exit_code: 2, stderr: "tilings: {message}\n" }
}

pub const no_tilings = CommandResult { exit_code: 1, stderr: "tilings: the board has no tilings\n" }

pub fn no_tiling_after(last: Int) -> CommandResult {
  CommandResult {
    exit_code: 1,
    stderr: "tilings: there's no such tiling: they're numbered from 0 to {last}\n",
  }
}

pub fn count_ends_with(arguments: Str, ending: Str) -> Bool {
  run_command("count {arguments}").stdout.ends_with("{ending}\n")
}

test "shapes shows each orientation once" with scenarios {
  with_tool(() => {
    expect run_command("shapes domino 2x1") == prints("2 orientations\n\nx\nx\n\nxx")
    expect run_command("shapes S4 --turns fixed") == prints("1 orientation\n\n.xx\nxx.")
    expect run_command("shapes S4 --turns rotate")
      == prints("2 orientations\n\n.xx\nxx.\n\nx.\nxx\n.x")
    expect run_command("shapes x.x") == refuses("\"x.x\" isn't in one piece")
  })
}

test "a rectangle that's too large for the board takes no memory" with scenarios {
  with_tool(() => {
    expect run_command("total domino 100000x100000 -w 2 -l 2") == prints("2")
    expect run_command("draw 1 domino 1000000000x1000000000 -w 2 -l 3") == prints("""
      Tiling 1 of 3
      ┌───────┬───┐
      │       │   │
      ├───────┤   │
      │       │   │
      └───────┴───┘
      """)
    expect run_command("count domino 1x1000000000 -w 2 -l 12") == prints("""
      length  tilings
           1  1
           2  2
           3  3
           4  5
           5  8
           6  13
           7  21
           8  34
           9  55
          10  89
          11  144
          12  233

      Impossible lengths up to 12: none

      No recurrence was confirmed. A greater --length may reveal one.
      """)
  })
}

// No side of these boards is above 12, so a side of 13 can stand for any that's longer.
test "a rectangle of any size gives the answers that a picture of one does" with scenarios {
  set_time_limit(120s)
  (width, length) = each((2, 12), (3, 2), (3, 3))
  options = "-w {width} -l {length} --turns {each(Turns.all).name}"
  sides = [1_000_000_000, 13, 12, 3, 2, 1]
  (rows, columns) = (each(sides), each(sides))
  picture = List.filled(min(rows, 13), "x".repeat(min(columns, 13))).join("/")
  with_tool(() => {
    for command in ["count domino", "total domino", "draw 1,last domino", "count", "draw 0"] {
      expect run_command("{command} {rows}x{columns} {options}")
        == run_command("{command} {picture} {options}")
    }
  })
}

test "holes can be listed, drawn or repeated" with scenarios {
  with_tool(() => {
    expect run_command("total domino -w 8 -l 8 --hole 1,1 --hole 8,8") == prints("0")
    expect run_command("total domino -w 2 -l 3 --hole 1,3 --hole 2,3") == prints("2")
    expect run_command("total domino --board xxx/x.x/xxx") == prints("2")
    expect run_command("total domino --board xxx/x.x/xxx -l 9 --repeat 3")
      == run_command("total domino -w 3 -l 9 --hole 2,2 --hole 2,5 --hole 2,8")

    // The Aztec diamond of order n has 2^(n(n + 1)/2) tilings.
    expect run_command("total domino --board ..xx/.xxxx/xxxxxx/xxxxxx/.xxxx/..xx") == prints("64")

    // With nothing to cover, there's one tiling, which has no tiles.
    expect run_command("total X5 --board ../..") == prints("1")
    expect run_command("total X5 -w 2 -l 5") == prints("0")
  })
}

test "a long picture may have holes scattered all along it" with scenarios {
  board = """
    xx.xxxxxxxxxxxxx.xxxxx.xxxxxxxxxx.xxxxxxxxxxxxxxxxxxxxxxxxxxxxxxxxxxxxxxxxx.xxxx
    xxxxxxxxxxxx.xxxxxxxxxxxxxxxxxxxxx.xxxxxxxxxxxxxxxxxxxxxxxxxxxxxxxxxxxxxxx.xxxx.
    xxxxx.xxxxxxxxxxxxxxxxxxxxxxxxxxxxxxxxxxxxxxxxxxxxxxxxxxxxxxx.x.xxxxxxxxxxxxxxxx
    xxxxxxxxxx.xxxxxxxxxxxxxxxxxxxxxxxxxxxxxxxxxxxxxx.xxxxxxxxx.xxxxxxxxxxxxxxxxxxxx
    xxxxxxxxxxxx.xxxxxxxxxxxxxxxxxxxxxxxxx.xxxxxxxxxxxxxxxxxxxxxxxxxxxxxxxxxx.xxxxxx/
    xxxxx.xxxxxxxxxxxxxxxx.xxxx.xxxxxxxxxxxxxxxxxxxxxxxxx.xxxxxxxxxxx.xxxx.xxxxxxxxx
    xxxxxxxxxxxxxxxxxxxxxxxxxxxxxxxxxxxxxxxx.xxxxxxxxxxxxxx.xxxxxxxxxx.xxxxxxxxxxxxx
    xxxxxx.xxxxxxxxxx.xxxxxxxx.xxxxxxxxxxxxx.xxxxxxxx.xxxxxxxxxxxxxxxxxxxxxxxxxxxxxx
    xxxxxxxxxxxxxxxxxxxxxxxxxxxxxxxxxxxxxxxx..xxxxxxx.xxxxxxxxxxxxxxxxxxxxxxx..xxxxx
    xxxxxxxxxxxx.xxxxxxxxxxxxxxxxxxxxxxxxxxxxxxxxxxxxxxxxxxxxxxxxxxxxxxxxxxxxxxxxx.x/
    xxxxxxxx.xxxxxxxxxx..xxxxxxxxxxxxxxx.xxxxxxxxxxxxxxxxxxxxxxxxxxxxxx.xxxx.xxxxxxx
    x.xxxxxxxxxxxxxxxxxx.x.xxxxxxxxxxxx.xxxxxxxxxxxxxxxxxxxxxxxxxxxxx.x.xxxxxxxxxxxx
    xxxxxxxxxxxx.xxxxxxxxxxxxxxxxxxxxxxx.xxxxxxxxxxxxxxxxxxx.xxxxxxxxxxxxxxxxxxxx.xx
    xxxxxxxxxxxxxxxxxxxxxxxxxxxxxxxxxxxxxxxxxxxxxxxxxxxxxxxxxxxxx.xxxxxxxx.xxxxxxxxx
    xxxxxxxxxxxxx.xxxxxxx.xxxxxxxxxxxxxxxxxxxxxxx.xxxxxxxxxxxxxxxxxxxxxxxxxxxxxxxxx.
    """
  total = """
    11052491535362537730141276850709036579642743119403865875848675864477387792872900
    13527510874056232994570247517996892573159372637137994113585012061180530034804463
    72530059996680930424093273299729734988804881175193140688211389183957739286205780
    92953555781613903529024274736148845108126300644513280
    """

  with_tool(() => {
    expect run_command("total x domino --board {board.lines().join("")}")
      == prints(total.lines().join(""))
  })
}

test "with --repeat, a picture that doesn't repeat is refused" with scenarios {
  with_tool(() => {
    expect run_command("total domino --board xx.xxx/xxxxxx/xx.xxx --repeat 3")
      == refuses("--board doesn't follow --repeat 3 at column 6")
  })
}

test "with --repeat, a picture may show the repeats" with scenarios {
  with_tool(() => {
    expect run_command("total domino --board xx.xx./xxxxxx/xx.xx. --repeat 3 -l 12") == prints("9")
    expect run_command("total monomino domino --board xx.xx.xx/xxxxxxxx --repeat 3 --hole 2,1 -l 9")
      == prints("125")
  })
}

// A row that repeats, but for a rare slip. It may leave out the holes at its end.
fn nearly_repeating_row(edit rng: random.Rng, period: Size, columns: Size) -> Text {
  pattern = List.filled_by(period, _ => rng.below(3) > 0)
  squares = List.filled_by(columns, column => pattern[column % period] != (rng.below(12) == 0))
  row = squares.map(is_square => if is_square { "x" } else { "." }).join("")
  if columns > 1 and rng.below(2) == 0 { row.trim_suffix(".") } else { row }
}

test "a picture is the board that's drawn, or is refused where it stops repeating" with scenarios {
  var rng = random.new(u64(each(0..300)))
  (period, longest, length) = (1 + rng.below(4), 1 + rng.below(8), 1 + rng.below(12))
  rows = List.filled_by(1 + rng.below(3), _ => nearly_repeating_row(edit rng, period, longest))
  columns = rows.map(row => row.size).max() else panic("there's a row")
  cells = rows.map(row => row.pad_end(columns, '.'))
  listed = List.filled_by(rng.below(2), _ => (rng.below(rows.size), rng.below(min(period, length))))
  with_tool(() => {
    drawn = run_command(
      "draw 0 x --board {rows.join("/")} --repeat {period} -l {length} {hole_options(listed)}"
    )
    for column in period..columns {
      if cells.any(row => row[column] != row[column - period]) {
        expect drawn == refuses("--board doesn't follow --repeat {period} at column {column + 1}")
        return
      }
    }

    // The same board, with each of its holes listed. Some may be off it, and then both are refused.
    var holes = List<(Int, Int)>()
    for row, line in cells {
      for column in 0..max(columns, length) {
        is_gap = (line.get(column) else line.get(column % period)) == '.'
        if is_gap or (column < length and listed.has((row, column % period))) {
          holes.push((row, column))
        }
      }
    }

    expect drawn == run_command("draw 0 x -w {rows.size} -l {length} {hole_options(holes)}")
  })
}

fn hole_options(holes: [(Int, Int)]) -> Text {
  holes.map(((row, column)) => "--hole {row + 1},{column + 1}").join(" ")
}

test "a board that makes no sense is refused" with scenarios {
  with_tool(() => {
    for (options, problem) in [
      ("-l 3", board_options.BoardError.no_width),
      ("-w 3", :no_length),
      ("--board xo", :bad_picture),
      ("--board ''", :bad_picture),
      ("--board /", :empty_row),
      ("--board xx/xx -w 3", :other_width),
      ("-w 3 -l 3 --hole 2", :bad_hole),
      ("-w 3 -l 3 --hole 0,1", :hole_off_board),
      ("-w 3 -l 3 --hole 4,1", :hole_off_board),
      ("-w 3 -l 3 --hole 1,4", :hole_off_board),
      ("-w 3 -l 9 --hole 1,4 --repeat 3", :hole_past_period),
    ] {
      expect run_command("total domino {options}") == refuses(problem.message)
    }

    expect run_command("total domino -w 0 -l 3").exit_code == 2
  })
}

test "a space at the start of a picture doesn't shift its first row" with scenarios {
  with_tool(() => {
    expect run_command("total ' x/xxx' -w 4 -l 4")
      == refuses("\" x/xxx\" {shapes.ShapeError.unknown.message}")
    expect run_command("total domino --board ' xx/xxxx/xxxx'")
      == refuses(board_options.BoardError.bad_picture.message)
  })
}

test "a slash at the end of a line doesn't add a row" with scenarios {
  with_tool(() => {
    expect run_command("total domino --board 'xxxx/\nxxxx/\nxxxx/\nxxxx'") == prints("36")
  })
}

test "the later rows of an unquoted picture are taken as shapes" with scenarios {
  with_tool(() => {
    expect run_command("total domino --board xxxx xxxx") == prints("2")
  })
}

test "a shape with an empty row is named in the refusal" with scenarios {
  with_tool(() => {
    expect run_command("total xx//x -w 2 -l 3")
      == refuses("\"xx//x\" has an empty row. A row of holes is written with periods")
  })
}

test "an empty row is refused, wherever a picture is given" with scenarios {
  picture = each("xx//xx", "/xx", "xx\n\nxx")
  with_tool(() => {
    for arguments in [
      "total domino --board '{picture}'",
      "total '{picture}' -w 2 -l 2",
      "total domino -w 2 -l 2 --use '{picture}=1'",
      "shapes '{picture}'",
    ] {
      refused = run_command(arguments)
      expect refused.exit_code == 2 and refused.stdout == ""
      expect refused.stderr.ends_with("has an empty row. A row of holes is written with periods\n")
    }
  })
}

test "draw shows the tilings that are asked for" with scenarios {
  with_tool(() => {
    expect run_command("draw 0,last domino -w 2 -l 2") == prints("""
      Tiling 0 of 2
      ┌───┬───┐
      │   │   │
      │   │   │
      │   │   │
      └───┴───┘

      Tiling 1 of 2
      ┌───────┐
      │       │
      ├───────┤
      │       │
      └───────┘
      """)
    expect run_command("draw random L3 --board xx/x.") == run_command("draw 0 L3 --board xx/x.")
    expect run_command("draw 77 L3 domino -w 4 -l 5") == run_command("draw 77 2x1 xx/.x -w 4 -l 5")
  })
}

test "draw refuses a number that no tiling has" with scenarios {
  with_tool(() => {
    expect run_command("draw 0,11 domino -w 3 -l 4") == no_tiling_after(10)
    expect run_command("draw 0 domino -w 3 -l 3") == no_tilings
    expect run_command("draw 1,x domino -w 3 -l 4")
      == refuses("\"x\" isn't a tiling's number, last or random")
  })
}

test "a board of the wrong area is answered at once" with scenarios {
  with_tool(() => {
    expect run_command("draw 0 domino -w 31 -l 31") == no_tilings
    expect run_command("total domino -w 40 -l 40 --hole 1,1") == prints("0")
  })
}

test "any board of the wrong area is answered at once, however large it or its shapes are"
    with scenarios {
  // With each list is the greatest common divisor of the areas that fit, or 0 if none do.
  (words, unit) = each(
    ("100000x100000", 10_000_000_000),
    ("domino", 2),
    ("trominoes 1000000000x1", 3),
    ("tetrominoes 2x3", 2),
    ("Y5 100000x3 --turns rotate", 5),
    ("1x2 2000001x1 --turns fixed", 2),
    ("2000001x2000001", 0),
  )

  with_tool(() => {
    var rng = random.new(u64(unit)), tried = 0
    while tried < 12 {
      (width, length) = (100_000 + rng.below(1_000_000), 3_000_000 + rng.below(997_000_000))
      period = if tried % 2 == 0 { length } else { 1 + rng.below(9) }
      holes = List.filled_by(rng.below(4), _ => (rng.below(2), rng.below(period)))
      missing =
        Set.of(holes).keys().sum(((_, column)) => length / period + Int(column < length % period))
      if unit > 0 and (width * length - missing) % unit == 0 { continue }

      repeat = if period < length { "--repeat {period}" } else { "" }
      arguments = "{words} -w {width} -l {length} {hole_options(holes)} {repeat}"
      expect run_command("total {arguments}") == prints("0")
      expect run_command("draw {["0", "last", "random"][tried % 3]} {arguments}") == no_tilings
      tried += 1
    }
  })
}

test "total and draw say that a board has no tilings only if the model finds none" with scenarios {
  sample = Sample.from_seed(each(0..300)).small()
  expected = model.total(sample, sample.length)
  with_tool(() => {
    expect run_command("total {sample.arguments()}") == prints("{expected}")
    expect run_command("draw 0 {sample.arguments()}").exit_code == if expected == 0 { 1 } else { 0 }
  })
}

test "a board with nothing to cover has one tiling, even if no shape fits" with scenarios {
  arguments = "{each("domino", "X5", "3x3")} {each("--board ../..", "--board ./. -l 7 --repeat 1")}"
  with_tool(() => {
    expect run_command("total {arguments}") == prints("1")
    expect run_command("draw 0 {arguments}").stdout.starts_with("Tiling 0 of 1\n")
  })
}

test "a long drawing is cut into bands that fit the terminal" with scenarios {
  with_tool(() => {
    process = start_command("draw 0 domino -w 2 -l 50", has_terminal: true)
    expect process.wait_for_exit(1m) == 0
    expect process.terminal_output().lines().map(line => line.char_count()).max() == 77
  })
}

test "total counts just the tilings that meet the limits" with scenarios {
  with_tool(() => {
    expect run_command("total pentominoes -w 4 -l 15 --each pentominoes=1") == prints("1472")
    expect run_command(
      "total tetrominoes -w 6 -l 4 --use L4,J4,xxx/.x.=3..4 --each tetrominoes=..2"
    ) == prints("292")
    expect run_command(
      "total tetrominoes domino --turns rotate -w 3 -l 8 --hole 1,2 --repeat 4 --each L4,J4=1.. --use domino=..3"
    ) == prints("1059")

    // Dominoes have a sweep of their own at this width, which can't keep count.
    expect run_command("total domino --turns fixed -w 12 -l 12 --use 2x1=0") == prints("1")
  })
}

test "a limit may name a shape that's too large for the board" with scenarios {
  shape = each("1000000000x1000000000", "X5")
  with_tool(() => {
    expect run_command("total domino {shape} -w 2 -l 3 --use {shape}=0") == prints("3")
    expect run_command("total domino {shape} -w 2 -l 3 --use {shape},domino=3") == prints("3")
    expect run_command("total domino {shape} -w 2 -l 3 --each {shape},domino=3") == prints("0")
  })
}

test "a bad limit is refused by its option's name, even if the area is wrong" with scenarios {
  with_tool(() => {
    expect run_command("total domino I3 -w 2 -l 3 --each trominoes=..1")
      == refuses("--each: \"trominoes\" names a shape that isn't among the command's")
    expect run_command("total domino -w 3 -l 3 --use domino=5..4")
      == refuses("--use has a range that runs backward")
    expect run_command("total domino -w 3 -l 3 --use x.x=1")
      == refuses("--use: \"x.x\" isn't in one piece")
    expect run_command("total domino -w 3 -l 3 --use domino=1 --each domino") == refuses(
      "--each needs SHAPES=RANGE, where a range is 3, 2..5, ..5 or 2.., with numbers from 0 to 1,000,000,000"
    )
  })
}

test "count applies a limit to each length" with scenarios {
  with_tool(() => {
    expect run_command("count domino monomino -w 3 -l 7 --use monomino=1") == prints("""
      length  tilings
           1  2
           2  0
           3  18
           4  0
           5  106
           6  0
           7  540

      Impossible lengths up to 7: 2, 4, 6

      No recurrence was confirmed. A greater --length may reveal one.
      """)
  })
}

test "count and total give the number of the model's tilings that meet the limits" with scenarios {
  set_time_limit(120s)
  seed = each(0..300)
  sample = Sample.from_seed(seed).small()
  limits = sample.some_limits(seed)
  arguments = "{sample.arguments()} {limits.map(limit => limit.arguments()).join(" ")}"
  expected = List.filled_by(sample.length, i => {
    model.tilings(sample, i + 1).count(found => model.meets_all(found, limits, sample.turns))
  })

  with_tool(() => {
    lines = run_command("count {arguments}").stdout.lines()
    expect lines[1..=sample.length].filter_map(line => line.words().list()[1].to_int()) == expected
    expect run_command("total {arguments}") == prints("{expected[sample.length - 1]}")
  })
}

test "a limit that hasn't bitten yet holds back a recurrence" with scenarios {
  with_tool(() => {
    expect run_command("count monomino domino -w 1 -l 14 --use monomino=..14") == prints("""
      length  tilings
           1  1
           2  2
           3  3
           4  5
           5  8
           6  13
           7  21
           8  34
           9  55
          10  89
          11  144
          12  233
          13  377
          14  610

      Impossible lengths up to 14: none

      No recurrence was confirmed. A greater --length may reveal one.
      """)
    expect count_ends_with(
      "domino 1x1000000000 -w 2 -l 40 --use domino=..1000000000",
      "may reveal one.",
    )
  })
}

test "the predicted lengths span N+1 times the longest tile or a repeat" with scenarios {
  with_tool(() => {
    for (options, first) in [
      ("--use domino=9..", 81),
      ("--use domino=1.. --each 3x3=..14", 71),
      ("--use domino=9.. --repeat 4", 61),
    ] {
      expect count_ends_with(
        "domino 3x3 -w 2 -l 100 {options}",
        "predicted lengths {first} to 100 exactly.",
      )
    }
  })
}

test "the empty tiling counts only if every limit allows 0, and so does a(0)" with scenarios {
  (range, total, from) = each(("0..", 1, 2), ("1..", 0, 3))
  with_tool(() => {
    expect run_command("total domino --board ../.. --use domino={range}") == prints("{total}")
    output = run_command("count domino -w 2 -l 30 --use domino={range}").stdout
    expect output.contains("for n >= {from}:\n  a(n) = a(n-1) + a(n-2)\n")
  })
}

test "draw numbers just the tilings that meet the limits" with scenarios {
  with_tool(() => {
    expect run_command("draw 1,last 1x2 2x1 --turns fixed -w 3 -l 4 --use 2x1=2") == prints("""
      Tiling 1 of 6
      ┌───────┬───────┐
      │       │       │
      ├───┬───┴───┬───┤
      │   │       │   │
      │   ├───────┤   │
      │   │       │   │
      └───┴───────┴───┘

      Tiling 5 of 6
      ┌───┬───┬───────┐
      │   │   │       │
      │   │   ├───────┤
      │   │   │       │
      ├───┴───┼───────┤
      │       │       │
      └───────┴───────┘
      """)
    expect run_command("draw 6 domino --turns fixed -w 3 -l 4 --use 2x1=2").stderr
      .contains("from 0 to 5")
    expect run_command("draw random domino x -w 2 -l 9 --use domino=0")
      == run_command("draw 0 x -w 2 -l 9")
    expect run_command("draw last domino x -w 2 -l 9 --use x=2 --each x=4") == no_tilings
  })
}

test "a piece may be drawn around a hole" with scenarios {
  with_tool(() => {
    expect run_command("draw random U5 x -w 3 -l 2 --hole 2,2 --use U5=1") == prints("""
      Tiling 0 of 1
      ┌───────┐
      │       │
      │   ┌───┤
      │   │░░░│
      │   └───┤
      │       │
      └───────┘
      """)
  })
}

test "an option that needs too many cells, or allows too few, is answered at once" with scenarios {
  huge = "-w 1000000000 -l 1000000000"
  with_tool(() => {
    for arguments in [
      "pentominoes -w 30 -l 30 --each pentominoes=1",
      "pentominoes -w 30 -l 30 --each pentominoes=..14",
      "pentominoes -w 30 -l 30 --each pentominoes=16..",
      "pentominoes -w 30 -l 30 --each pentominoes=3.. --turns fixed",
      "pentominoes -w 30 -l 30 --each F5,L5=91",
      "pentominoes x -w 30 -l 30 --use pentominoes,x=..179",
      "pentominoes x -w 30 -l 30 --use pentominoes,x=901..",
      "pentominoes x -w 30 -l 30 --hole 1,1 --repeat 3 --use x=891",
      "pentominoes 1x31 -w 30 -l 30 --use 1x31=1",
      "pentominoes 1x31 -w 30 -l 30 --use pentominoes=179",
      "domino {huge} --use domino=..1000000000",
      "x 999999999x999999998 {huge} --each x,999999998x999999999=1000000000",
      "x 999999999x999999999 {huge} --each x,999999999x999999999=1",
    ] {
      expect run_command("total {arguments}") == prints("0")
      expect run_command("draw 0 {arguments}") == no_tilings
    }
  })
}

test "an option that needs or allows just the board's area isn't ruled out" with scenarios {
  with_tool(() => {
    expect run_command("total x domino -w 1 -l 3 --each x,domino,1x2=1") == prints("2")
    expect run_command("total x domino -w 1 -l 4 --use x,domino=4..") == prints("1")
    expect run_command("total x domino -w 1 -l 4 --use x,domino=..2") == prints("1")
    expect run_command("total x domino -w 1 -l 4 --use domino=0") == prints("1")
    expect run_command("total X5 --board ../.. --each X5=0") == prints("1")
  })
}

test "the help describes both kinds of limit" with scenarios {
  command = each("", "count", "total", "draw")
  with_tool(() => {
    help = run_command("{command} --help").stdout
    expect help.contains("--use") and help.contains("--each")
  })
}

test "--letters writes each pentomino in its letter, whichever way up it is" with scenarios {
  with_tool(() => {
    expect run_command("draw 0,last pentominoes -w 3 -l 20 --each pentominoes=1 --letters")
      == prints("""
        Tiling 0 of 8
        VLLLLFTTTWWZIIIIIXUU
        VLNNFFFTWWYZZZPPXXXU
        VVVNNNFTWYYYYZPPPXUU

        Tiling 7 of 8
        UUXPPPZYYYYWTFNNNVVV
        UXXXPPZZZYWWTFFFNNLV
        UUXIIIIIZWWTTTFLLLLV
        """)
    expect run_command(
      "draw 100 pentominoes -w 8 -l 8 --hole 4,4 --hole 4,5 --hole 5,4 --hole 5,5 --each pentominoes=1 --letters"
    )
      == prints("""
        Tiling 100 of 520
        YNNNUULI
        YYXNNULI
        YXXXUULI
        YFX..LLI
        FFF..WWI
        VZFTTTWW
        VZZZTPPW
        VVVZTPPP
        """)
  })
}

test "a capital goes by the piece as it lies, however it was named" with scenarios {
  with_tool(() => {
    expect run_command("draw 1050 L4 S4 2x2 xxx/.x. -w 4 -l 8 --letters") == prints("""
      Tiling 1050 of 6439
      LLLZZTTT
      LOOTZZTJ
      JOOTTSSJ
      JJJTSSJJ
      """)
    expect run_command("draw 0 xxx/x.. --turns fixed --board xxx/x.. --letters")
      == prints("Tiling 0 of 1\nLLL\nL..")
    expect run_command("draw 0 L4 --board xxx/..x --letters") == prints("Tiling 0 of 1\nJJJ\n..J")
  })
}

test "the other pieces take small letters, from a in each tiling" with scenarios {
  with_tool(() => {
    expect run_command("draw 0,24 domino L3 --board xxx/xx./xxx/xxx/.xx --letters") == prints("""
      Tiling 0 of 27
      Laa
      LL.
      bcc
      bdd
      .ee

      Tiling 24 of 27
      abb
      ac.
      dce
      dLe
      .LL
      """)
    expect run_command("draw 12 2x3 1x3 --turns rotate -w 3 -l 6 --letters") == prints("""
      Tiling 12 of 52
      aaIbbI
      aaIbbI
      aaIbbI
      """)
    expect run_command("draw 0 monomino -w 1 -l 29 --hole 1,3 --letters") == prints("""
      Tiling 0 of 1
      ab.cdefghijklmnopqrstuvwxyzab
      """)
  })
}

test "a piece gives up its capital if an earlier neighbor has it" with scenarios {
  with_tool(() => {
    expect run_command("draw 0,1 L3 -w 2 -l 3 --letters")
      == prints("Tiling 0 of 2\nLLa\nLaa\n\nTiling 1 of 2\nLaa\nLLa")
    expect run_command("draw 0,1 I3 I4 -w 1 -l 7 --letters")
      == prints("Tiling 0 of 2\nIIIIaaa\n\nTiling 1 of 2\nIIIaaaa")
    expect run_command("draw 0,9 Y5 -w 5 -l 10 --letters") == prints("""
      Tiling 0 of 10
      YaaaaYbbbb
      YYcaYYYYbY
      YccccddddY
      YeYYYYfdYY
      eeeeYffffY

      Tiling 9 of 10
      YYYYaYYYYb
      cYdaaaaYbb
      cddddeeeeb
      ccYffffeYb
      cYYYYfYYYY
      """)
  })
}

test "a piece skips its neighbors' small letters, and takes a digit if they have all"
    with scenarios {
  with_tool(() => {
    expect run_command("draw 0 monomino -w 2 -l 26 --letters") == prints("""
      Tiling 0 of 1
      abcdefghijklmnopqrstuvwxyz
      bcdefghijklmnopqrstuvwxyza
      """)
    expect run_command("draw 0,1,2 monomino 1x26 -w 3 -l 26 --use 1x26=1 --letters") == prints("""
      Tiling 0 of 3
      aaaaaaaaaaaaaaaaaaaaaaaaaa
      bcdefghijklmnopqrstuvwxyzb
      cdefghijklmnopqrstuvwxyzac

      Tiling 1 of 3
      abcdefghijklmnopqrstuvwxyz
      00000000000000000000000000
      abcdefghijklmnopqrstuvwxyz

      Tiling 2 of 3
      abcdefghijklmnopqrstuvwxyz
      bcdefghijklmnopqrstuvwxyza
      00000000000000000000000000
      """)
  })
}

test "a number is the same tiling of the same total, in letters or in outlines" with scenarios {
  set_time_limit(120s)
  seed = each(0..200)
  sample = Sample.from_seed(seed).small()
  limits = if seed % 2 == 0 { sample.some_limits(seed) } else { [] }
  arguments = "{sample.arguments()} {limits.map(limit => limit.arguments()).join(" ")}"
  total = totals.total(sample.puzzle(limits))
  number = total.shr(1)
  with_tool(() => {
    outlined = run_command("draw {number} {arguments}")
    lettered = run_command("draw {number} {arguments} --letters")
    if total.is_zero() {
      expect outlined == no_tilings and lettered == no_tilings
      return
    }

    found = numbering.tilings(sample.puzzle(limits), _ => [number])[0]
    heading = "Tiling {number} of {total}"
    expect outlined == prints("{heading}\n{outline.draw(found, sample.length)}")
    expect lettered == prints("{heading}\n{model.in_letters(found.board, found.pieces)}")
  })
}

test "draw fails in the same ways with --letters" with scenarios {
  with_tool(() => {
    expect run_command("draw 0,3 domino -w 2 -l 3 --letters") == no_tiling_after(2)
    expect run_command("draw 0 domino -w 31 -l 31 --letters") == no_tilings
    expect run_command("draw 0 domino -w 2 -l 3 --use domino=5..4 --letters")
      == refuses("--use has a range that runs backward")
  })
}

test "the other commands refuse --letters" with scenarios {
  command = each("total domino -w 2 -l 3", "count domino -w 2 -l 3", "shapes domino")
  with_tool(() => {
    expect run_command("{command} --letters") == refuses("unknown option --letters (see --help)")
  })
}

test "rows of letters are left whole in a terminal" with scenarios {
  with_tool(() => {
    process = start_command("draw 0 I4 -w 1 -l 400 --letters", has_terminal: true)
    expect process.wait_for_exit(1m) == 0
    row = List.filled_by(50, i => "IIII" + "{Char('a' + u8(i % 26))}".repeat(4)).join("")
    expect process.terminal_output().lines() == ["Tiling 0 of 1", row]
  })
}

test "the help describes --letters" with scenarios {
  command = each("", "draw")
  with_tool(() => {
    expect run_command("{command} --help").stdout.contains("--letters")
  })
}
