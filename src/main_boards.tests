// How the commands read boards and pictures, and what they make of shapes or areas that don't fit.
import random
import server/scenarios { run_command }
import ./board_options
import ./main { no_tilings, prints, refuses, with_tool }
import ./model
import ./samples { Sample }
import ./shapes
import ./tile { Turns }

fn hole_options(holes: [(Int, Int)]) -> Text {
  holes.map(((row, column)) => "--hole {row + 1},{column + 1}").join(" ")
}

// A row that repeats, but for a rare slip. It may leave out the holes at its end.
fn nearly_repeating_row(edit rng: random.Rng, period: Size, columns: Size) -> Text {
  pattern = List.filled_by(period, _ => rng.below(3) > 0)
  squares = List.filled_by(columns, column => pattern[column % period] != (rng.below(12) == 0))
  row = squares.map(is_square => if is_square { "x" } else { "." }).join("")
  if columns > 1 and rng.below(2) == 0 { row.trim_suffix(".") } else { row }
}

test "a rectangle that's too large for the board takes no memory" with scenarios {
  with_tool(() => {
    expect run_command("total domino 100000x100000 -w 2 -l 2") == prints("2")
    expect run_command("draw 1 domino 1000000000x1000000000 -w 2 -l 3") == prints("""
      Tiling 1 of 3
      ┌───────┬───┐
      │       │   │
      ├───────┤   │
      │       │   │
      └───────┴───┘
      """)
    expect run_command("count domino 1x1000000000 -w 2 -l 12") == prints("""
      length  tilings
           1  1
           2  2
           3  3
           4  5
           5  8
           6  13
           7  21
           8  34
           9  55
          10  89
          11  144
          12  233

      Impossible lengths up to 12: none

      No recurrence was confirmed. A greater --length may reveal one.
      """)
  })
}

// No side of these boards is above 12, so a side of 13 can stand for any that's longer.
test "a rectangle of any size gives the answers that a picture of one does" with scenarios {
  set_time_limit(120s)
  (width, length) = each((2, 12), (3, 2), (3, 3))
  options = "-w {width} -l {length} --turns {each(Turns.all).name}"
  sides = [1_000_000_000, 13, 12, 3, 2, 1]
  (rows, columns) = (each(sides), each(sides))
  picture = List.filled(min(rows, 13), "x".repeat(min(columns, 13))).join("/")
  with_tool(() => {
    for command in ["count domino", "total domino", "draw 1,last domino", "count", "draw 0"] {
      expect run_command("{command} {rows}x{columns} {options}")
        == run_command("{command} {picture} {options}")
    }
  })
}

test "holes can be listed, drawn or repeated" with scenarios {
  with_tool(() => {
    expect run_command("total domino -w 8 -l 8 --hole 1,1 --hole 8,8") == prints("0")
    expect run_command("total domino -w 2 -l 3 --hole 1,3 --hole 2,3") == prints("2")
    expect run_command("total domino --board xxx/x.x/xxx") == prints("2")
    expect run_command("total domino --board xxx/x.x/xxx -l 9 --repeat 3")
      == run_command("total domino -w 3 -l 9 --hole 2,2 --hole 2,5 --hole 2,8")

    // The Aztec diamond of order n has 2^(n(n + 1)/2) tilings.
    expect run_command("total domino --board ..xx/.xxxx/xxxxxx/xxxxxx/.xxxx/..xx") == prints("64")

    // With nothing to cover, there's one tiling, which has no tiles.
    expect run_command("total X5 --board ../..") == prints("1")
    expect run_command("total X5 -w 2 -l 5") == prints("0")
  })
}

test "a long picture may have holes scattered all along it" with scenarios {
  board = """
    xx.xxxxxxxxxxxxx.xxxxx.xxxxxxxxxx.xxxxxxxxxxxxxxxxxxxxxxxxxxxxxxxxxxxxxxxxx.xxxx
    xxxxxxxxxxxx.xxxxxxxxxxxxxxxxxxxxx.xxxxxxxxxxxxxxxxxxxxxxxxxxxxxxxxxxxxxxx.xxxx.
    xxxxx.xxxxxxxxxxxxxxxxxxxxxxxxxxxxxxxxxxxxxxxxxxxxxxxxxxxxxxx.x.xxxxxxxxxxxxxxxx
    xxxxxxxxxx.xxxxxxxxxxxxxxxxxxxxxxxxxxxxxxxxxxxxxx.xxxxxxxxx.xxxxxxxxxxxxxxxxxxxx
    xxxxxxxxxxxx.xxxxxxxxxxxxxxxxxxxxxxxxx.xxxxxxxxxxxxxxxxxxxxxxxxxxxxxxxxxx.xxxxxx/
    xxxxx.xxxxxxxxxxxxxxxx.xxxx.xxxxxxxxxxxxxxxxxxxxxxxxx.xxxxxxxxxxx.xxxx.xxxxxxxxx
    xxxxxxxxxxxxxxxxxxxxxxxxxxxxxxxxxxxxxxxx.xxxxxxxxxxxxxx.xxxxxxxxxx.xxxxxxxxxxxxx
    xxxxxx.xxxxxxxxxx.xxxxxxxx.xxxxxxxxxxxxx.xxxxxxxx.xxxxxxxxxxxxxxxxxxxxxxxxxxxxxx
    xxxxxxxxxxxxxxxxxxxxxxxxxxxxxxxxxxxxxxxx..xxxxxxx.xxxxxxxxxxxxxxxxxxxxxxx..xxxxx
    xxxxxxxxxxxx.xxxxxxxxxxxxxxxxxxxxxxxxxxxxxxxxxxxxxxxxxxxxxxxxxxxxxxxxxxxxxxxxx.x/
    xxxxxxxx.xxxxxxxxxx..xxxxxxxxxxxxxxx.xxxxxxxxxxxxxxxxxxxxxxxxxxxxxx.xxxx.xxxxxxx
    x.xxxxxxxxxxxxxxxxxx.x.xxxxxxxxxxxx.xxxxxxxxxxxxxxxxxxxxxxxxxxxxx.x.xxxxxxxxxxxx
    xxxxxxxxxxxx.xxxxxxxxxxxxxxxxxxxxxxx.xxxxxxxxxxxxxxxxxxx.xxxxxxxxxxxxxxxxxxxx.xx
    xxxxxxxxxxxxxxxxxxxxxxxxxxxxxxxxxxxxxxxxxxxxxxxxxxxxxxxxxxxxx.xxxxxxxx.xxxxxxxxx
    xxxxxxxxxxxxx.xxxxxxx.xxxxxxxxxxxxxxxxxxxxxxx.xxxxxxxxxxxxxxxxxxxxxxxxxxxxxxxxx.
    """
  total = """
    11052491535362537730141276850709036579642743119403865875848675864477387792872900
    13527510874056232994570247517996892573159372637137994113585012061180530034804463
    72530059996680930424093273299729734988804881175193140688211389183957739286205780
    92953555781613903529024274736148845108126300644513280
    """

  with_tool(() => {
    expect run_command("total x domino --board {board.lines().join("")}")
      == prints(total.lines().join(""))
  })
}

test "with --repeat, a picture that doesn't repeat is refused" with scenarios {
  with_tool(() => {
    expect run_command("total domino --board xx.xxx/xxxxxx/xx.xxx --repeat 3")
      == refuses("--board doesn't follow --repeat 3 at column 6")
  })
}

test "with --repeat, a picture may show the repeats" with scenarios {
  with_tool(() => {
    expect run_command("total domino --board xx.xx./xxxxxx/xx.xx. --repeat 3 -l 12") == prints("9")
    expect run_command("total monomino domino --board xx.xx.xx/xxxxxxxx --repeat 3 --hole 2,1 -l 9")
      == prints("125")
  })
}

test "a picture is the board that's drawn, or is refused where it stops repeating" with scenarios {
  var rng = random.new(u64(each(0..300)))
  (period, longest, length) = (1 + rng.below(4), 1 + rng.below(8), 1 + rng.below(12))
  rows = List.filled_by(1 + rng.below(3), _ => nearly_repeating_row(edit rng, period, longest))
  columns = rows.map(row => row.size).max() else panic("there's a row")
  cells = rows.map(row => row.pad_end(columns, '.'))
  listed = List.filled_by(rng.below(2), _ => (rng.below(rows.size), rng.below(min(period, length))))
  with_tool(() => {
    drawn = run_command(
      "draw 0 x --board {rows.join("/")} --repeat {period} -l {length} {hole_options(listed)}"
    )
    for column in period..columns {
      if cells.any(row => row[column] != row[column - period]) {
        expect drawn == refuses("--board doesn't follow --repeat {period} at column {column + 1}")
        return
      }
    }

    // The same board, with each of its holes listed. Some may be off it, and then both are refused.
    var holes = List<(Int, Int)>()
    for row, line in cells {
      for column in 0..max(columns, length) {
        is_gap = (line.get(column) else line.get(column % period)) == '.'
        if is_gap or (column < length and listed.has((row, column % period))) {
          holes.push((row, column))
        }
      }
    }

    expect drawn == run_command("draw 0 x -w {rows.size} -l {length} {hole_options(holes)}")
  })
}

test "a board that makes no sense is refused" with scenarios {
  with_tool(() => {
    for (options, problem) in [
      ("-l 3", board_options.BoardError.no_width),
      ("-w 3", :no_length),
      ("--board xo", :bad_picture),
      ("--board ''", :bad_picture),
      ("--board /", :empty_row),
      ("--board xx/xx -w 3", :other_width),
      ("-w 3 -l 3 --hole 2", :bad_hole),
      ("-w 3 -l 3 --hole 0,1", :hole_off_board),
      ("-w 3 -l 3 --hole 4,1", :hole_off_board),
      ("-w 3 -l 3 --hole 1,4", :hole_off_board),
      ("-w 3 -l 9 --hole 1,4 --repeat 3", :hole_past_period),
    ] {
      expect run_command("total domino {options}") == refuses(problem.message)
    }

    expect run_command("total domino -w 0 -l 3").exit_code == 2
  })
}

test "a space at the start of a picture doesn't shift its first row" with scenarios {
  with_tool(() => {
    expect run_command("total ' x/xxx' -w 4 -l 4")
      == refuses("\" x/xxx\" {shapes.ShapeError.unknown.message}")
    expect run_command("total domino --board ' xx/xxxx/xxxx'")
      == refuses(board_options.BoardError.bad_picture.message)
  })
}

test "a slash at the end of a line doesn't add a row" with scenarios {
  with_tool(() => {
    expect run_command("total domino --board 'xxxx/\nxxxx/\nxxxx/\nxxxx'") == prints("36")
  })
}

test "the later rows of an unquoted picture are taken as shapes" with scenarios {
  with_tool(() => {
    expect run_command("total domino --board xxxx xxxx") == prints("2")
  })
}

test "a shape with an empty row is named in the refusal" with scenarios {
  with_tool(() => {
    expect run_command("total xx//x -w 2 -l 3")
      == refuses("\"xx//x\" has an empty row. A row of holes is written with periods")
  })
}

test "an empty row is refused, wherever a picture is given" with scenarios {
  picture = each("xx//xx", "/xx", "xx\n\nxx")
  with_tool(() => {
    for arguments in [
      "total domino --board '{picture}'",
      "total '{picture}' -w 2 -l 2",
      "total domino -w 2 -l 2 --use '{picture}=1'",
      "shapes '{picture}'",
    ] {
      refused = run_command(arguments)
      expect refused.exit_code == 2 and refused.stdout == ""
      expect refused.stderr.ends_with("has an empty row. A row of holes is written with periods\n")
    }
  })
}

test "a board of the wrong area is answered at once" with scenarios {
  with_tool(() => {
    expect run_command("draw 0 domino -w 31 -l 31") == no_tilings
    expect run_command("total domino -w 40 -l 40 --hole 1,1") == prints("0")
  })
}

test "any board of the wrong area is answered at once, however large it or its shapes are"
    with scenarios {
  // With each list is the greatest common divisor of the areas that fit, or 0 if none do.
  (words, unit) = each(
    ("100000x100000", 10_000_000_000),
    ("domino", 2),
    ("trominoes 1000000000x1", 3),
    ("tetrominoes 2x3", 2),
    ("Y5 100000x3 --turns rotate", 5),
    ("1x2 2000001x1 --turns fixed", 2),
    ("2000001x2000001", 0),
  )

  with_tool(() => {
    var rng = random.new(u64(unit)), tried = 0
    while tried < 12 {
      (width, length) = (100_000 + rng.below(1_000_000), 3_000_000 + rng.below(997_000_000))
      period = if tried % 2 == 0 { length } else { 1 + rng.below(9) }
      holes = List.filled_by(rng.below(4), _ => (rng.below(2), rng.below(period)))
      missing =
        Set.of(holes).keys().sum(((_, column)) => length / period + Int(column < length % period))
      if unit > 0 and (width * length - missing) % unit == 0 { continue }

      repeat = if period < length { "--repeat {period}" } else { "" }
      arguments = "{words} -w {width} -l {length} {hole_options(holes)} {repeat}"
      expect run_command("total {arguments}") == prints("0")
      expect run_command("draw {["0", "last", "random"][tried % 3]} {arguments}") == no_tilings
      tried += 1
    }
  })
}

test "total and draw say that a board has no tilings only if the model finds none" with scenarios {
  sample = Sample.from_seed(each(0..300)).small()
  expected = model.total(sample, sample.length)
  with_tool(() => {
    expect run_command("total {sample.arguments()}") == prints("{expected}")
    expect run_command("draw 0 {sample.arguments()}").exit_code == if expected == 0 { 1 } else { 0 }
  })
}

test "a board with nothing to cover has one tiling, even if no shape fits" with scenarios {
  arguments = "{each("domino", "X5", "3x3")} {each("--board ../..", "--board ./. -l 7 --repeat 1")}"
  with_tool(() => {
    expect run_command("total {arguments}") == prints("1")
    expect run_command("draw 0 {arguments}").stdout.starts_with("Tiling 0 of 1\n")
  })
}
