// What `count` prints: the totals, the impossible lengths and a recurrence.
import big { Integer }
import server/scenarios { run_command }
import ./main { count_ends_with, prints, with_tool }

fn number_in(text: Str) -> Integer { Integer.parse_decimal(text) else panic("it's a number") }

// Works out the right side of a formula, such as "4*a(n-2) - a(n-4)", as a person would.
fn evaluate(sum: Str, totals: [Integer], n: Int) -> Integer {
  var value = Integer.from_int(0)
  for term in sum.replace(" - ", " + -").split_text(" + ") {
    (factor, some(lag)) = term.cut_text("a(n-") else panic("it's a term")
    coefficient =
      number_in(if factor.ends_with("*") { factor.trim_suffix("*") } else { "{factor}1" })
    value = value.add(
      coefficient.mul(totals[n - (lag.trim_suffix(")").to_int() else panic("it's a lag"))])
    )
  }

  value
}

fn rest_of_line(output: Str, start: Str) -> Text {
  output.lines().filter_map(line => line.strip_prefix(start))[0]
}

test "count prints a total for each length" with scenarios {
  with_tool(() => {
    expect run_command("count domino -w 3 -l 4") == prints("""
      length  tilings
           1  0
           2  3
           3  0
           4  11

      Impossible lengths up to 4: 1, 3

      No recurrence was confirmed. A greater --length may reveal one.
      """)
  })
}

test "count proposes a recurrence, and says what it predicted" with scenarios {
  with_tool(() => {
    expect count_ends_with(
      "domino -w 3 -l 20",
      """
            20  413403

        Impossible lengths up to 20: 1, 3, ..., 19

        Proposed recurrence, for n >= 4:
          a(n) = 4*a(n-2) - a(n-4)
        It was found from lengths up to 11, and then predicted lengths 12 to 20 exactly.
        """,
    )
    expect count_ends_with(
      "domino -w 2 -l 50 --hole 1,40 --hole 2,40",
      """
        Proposed recurrence, for n >= 42:
          a(n) = a(n-1) + a(n-2)
        It was found from lengths up to 45, and then predicted lengths 46 to 50 exactly.
        """,
    )
  })
}

test "a recurrence may have several terms, of either sign" with scenarios {
  with_tool(() => {
    expect run_command("count domino -w 4 -l 16") == prints("""
      length  tilings
           1  1
           2  5
           3  11
           4  36
           5  95
           6  281
           7  781
           8  2245
           9  6336
          10  18061
          11  51205
          12  145601
          13  413351
          14  1174500
          15  3335651
          16  9475901

      Impossible lengths up to 16: none

      Proposed recurrence, for n >= 4:
        a(n) = a(n-1) + 5*a(n-2) + a(n-3) - a(n-4)
      It was found from lengths up to 11, and then predicted lengths 12 to 16 exactly.
      """)
  })
}

test "a hole changes which lengths are impossible, and delays the recurrence" with scenarios {
  with_tool(() => {
    expect run_command("count domino -w 3 -l 25 --hole 1,5") == prints("""
      length  tilings
           1  0
           2  3
           3  0
           4  11
           5  15
           6  0
           7  56
           8  0
           9  209
          10  0
          11  780
          12  0
          13  2911
          14  0
          15  10864
          16  0
          17  40545
          18  0
          19  151316
          20  0
          21  564719
          22  0
          23  2107560
          24  0
          25  7865521

      Impossible lengths up to 25: 1, 3, 6, 8, ..., 24

      Proposed recurrence, for n >= 9:
        a(n) = 4*a(n-2) - a(n-4)
      It was found from lengths up to 16, and then predicted lengths 17 to 25 exactly.
      """)
  })
}

test "if most lengths are impossible, count names the others" with scenarios {
  with_tool(() => {
    expect run_command("count L3 -w 2 -l 30") == prints("""
      length  tilings
           1  0
           2  0
           3  2
           4  0
           5  0
           6  4
           7  0
           8  0
           9  8
          10  0
          11  0
          12  16
          13  0
          14  0
          15  32
          16  0
          17  0
          18  64
          19  0
          20  0
          21  128
          22  0
          23  0
          24  256
          25  0
          26  0
          27  512
          28  0
          29  0
          30  1024

      Impossible lengths up to 30: all except 3, 6, ..., 30

      Proposed recurrence, for n >= 3:
        a(n) = 2*a(n-3)
      It was found from lengths up to 17, and then predicted lengths 18 to 30 exactly.
      """)
  })
}

test "the printed formula gives the printed totals, even of a longer board" with scenarios {
  puzzle = each(
    "domino -w 6",
    "trominoes -w 3",
    "L4 -w 3",
    "T4 O4 -w 4",
    "x L3 -w 2 --hole 1,7",
    "domino -w 3 --hole 2,2 --repeat 3",
    "domino x -w 3 --use x=1",
    "trominoes -w 3 --each trominoes=2..",
  )

  with_tool(() => {
    short = run_command("count {puzzle} -l 150").stdout
    from = rest_of_line(short, "Proposed recurrence, for n >= ").trim_suffix(":").to_int()
      else panic("it's a length")
    sum = rest_of_line(short, "  a(n) = ")

    lines = run_command("count {puzzle} -l 200").stdout.lines()
    needs_a_piece = puzzle.contains("=")
    empty_total = Integer.from_int(if needs_a_piece { 0 } else { 1 })
    totals = [empty_total].list() + lines[1..=200].map(line => number_in(line.words().list()[1]))
    expect from <= 150
    for n in from..=200 { expect evaluate(sum, totals, n) == totals[n] }
  })
}

test "a pattern isn't proposed while a long tile or a repeat could still break it" with scenarios {
  with_tool(() => {
    for arguments in [
      "x 1x30 -w 1 -l 25",
      "domino 2x30 -w 2 -l 25",
      "domino -w 2 -l 25 --hole 1,1 --hole 2,1 --repeat 30",
    ] {
      expect count_ends_with(arguments, "may reveal one.")
    }
  })
}
