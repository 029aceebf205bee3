// Compares the built program, $PROGRAM, with Kasteleyn's formula for dominoes on wide boards.
import big { Integer, Nat }
import error
import exec { any_argument }

fn main() {
  widest = if Env.get("WIDEST") is some(rows) {
    rows.to_int() else fail error.other("WIDEST isn't a number")
  } else {
    22
  }

  for width in 12..=widest {
    expect_counts(width, width + 3)
    for length in width..=width + 3 { expect_total(width, length) }
    expect_total(width + 1, width)
  }

  expect_counts(23, 24)
  expect_total(24, 25)
  expect_total(25, 26)

  // Below 20 rows, circuits take over after 200 columns.
  for length in [200, 201] {
    expect_counts(15, length)
    expect_total(15, 2 * length)
    expect_total(16, 2 * length + 1)
  }

  expect_counts(20, 210)
  expect_counts(21, 140)
}

fn expect_total(width: Int, length: Int) {
  if run("total", width, length).trim() != "{tilings(matrices(width, length)[length])}" {
    fail error.other("the total for {width} by {length} is wrong")
  }
}

fn expect_counts(width: Int, length: Int) {
  output = run("count", width, length)
  lines = output.lines()
  for n, matrix in matrices(width, length) {
    if n > 0 and lines[n].trim() != "{n}  {tilings(matrix)}" {
      fail error.other("the count for {width} by {n}, on the way to {length}, is wrong")
    }
  }
}

fn run(command: Str, width: Int, length: Int) -> Text {
  program = Env.get("PROGRAM") else fail error.other("PROGRAM isn't set")
  exec.output("{program} {any_argument(command)} domino -w {width} -l {length}", timeout: 5m)
}

type Matrix = List<List<Integer>>

// Returns F(0) to F(length), where F(0) is the identity, F(n + 1) = A F(n) + F(n - 1), and A adds
// each row's two neighbors. The square of Kasteleyn's product of cosines is the size of F(n)'s
// determinant, since A's eigenvalues are the cosines for the width, and F's roots are for the
// length.
fn matrices(width: Int, length: Int) -> List<Matrix> {
  var found: List<Matrix> = [0, 1].map(scale => {
    List.filled_by(width, i => List.filled_by(width, j => Integer.from_int(scale * Int(i == j))))
  })

  for n in 0..length {
    var next = copy found[n]
    for i in 1..width {
      for j in 0..width {
        next[i][j] = next[i][j].add(found[n + 1][i - 1][j])
        next[i - 1][j] = next[i - 1][j].add(found[n + 1][i][j])
      }
    }

    found.push(next)
  }

  found.split_off(1)
}

// Returns the square root of the determinant's size, which it finds by Bareiss's method.
fn tilings(take rows: Matrix) -> Nat {
  var pivot = Integer.from_int(1)
  for k in 0..rows.size {
    below = rows[k..].find_where(row => not row[k].is_zero()) else return Nat.zero()
    rows.swap(k, k + below)
    for i in k + 1..rows.size {
      for j in k + 1..rows.size {
        minor = rows[i][j].mul(rows[k][k]).sub(rows[i][k].mul(rows[k][j]))
        rows[i][j] = minor.div_rem_floor(pivot)?.quotient else panic("a pivot isn't 0")
      }
    }

    pivot = rows[k][k]
  }

  pivot.magnitude.sqrt()
}
