// The command line of `tilings`. Only this module reads arguments and prints.
import big { Nat }
import cli
import io
import parallel
import system
import ./area
import ./board { Board }
import ./board_options { BoardError, BoardOptions, BrokenRepeat }
import ./choice { Choice }
import ./lengths
import ./letters { OutOfLetters }
import ./limits { LimitOptions, Rule }
import ./numbering
import ./outline
import ./puzzle { Puzzle }
import ./recurrence
import ./shapes { Shape }
import ./tile { Turns }
import ./totals { each_total }

// Counts and draws the ways to tile a narrow board with polyominoes.
// To limit how often shapes are used, see --use and --each in the help for count, total or draw.
// To draw a tiling as a grid of letters, give draw --letters.
data Options {
  turns: Turns = :free,  // whether a shape may be rotated and flipped, only rotated, or neither
  command: Command,
}

Options is cli.Cli { turns as "--turns", command as "COMMAND" }

type Command =
  // print each length's total, the impossible lengths and a recurrence
  | count(shape: Words, BoardOptions, LimitOptions)
  | total(shape: Words, BoardOptions, LimitOptions)  // print just the total for the whole board
  // draw tilings by number, from 0, as in 0,41,last,random
  | draw(numbers: Text, shape: Words, BoardOptions, LimitOptions, DrawOptions)
  | shapes(shape: Words)  // show each orientation of the shapes

data DrawOptions {
  // print a grid of letters: a shape's capital, or else a to z or a digit, so that neighbors differ
  in_letters: Bool,
}

DrawOptions is cli.Cli { in_letters as "--letters" }

type Words = List<Text> where it.size > 0

// The command line doesn't describe a puzzle.
type Refusal { message: Text }

type NoSuchTiling { total: Nat }

fn NoSuchTiling.message(self) -> Text {
  last = @total.checked_sub(Nat.from_u64(1)) else return "the board has no tilings"
  "there's no such tiling: they're numbered from 0 to {last}"
}

fn read_shapes(words: [Text]) -> List<Shape> {
  words.flat_map(word => {
    shapes.parse(word) catch e { fail Refusal { message: "\"{word}\" {e.message}" } }
  })
}

fn read_board(options: BoardOptions) -> Board {
  options.board() catch e {
    match e {
      BoardError(problem) => fail Refusal { message: problem.message }
      BrokenRepeat(broken) => fail Refusal { message: broken.message() }
    }
  }
}

// A puzzle as it's asked for. Its shapes aren't tiles yet, since making a large one is slow.
data Request { board: Board, named: List<Shape>, turns: Turns, rules: List<Rule> }

fn read_request(
  words: [Text],
  turns: Turns,
  options: BoardOptions,
  limited: LimitOptions,
) -> Request {
  board = read_board(options)
  named = read_shapes(words)
  rules = limited.rules(named, turns) catch e { fail Refusal { message: e.message() } }
  Request { board, named, turns, rules }
}

// Returns true if the board's area shows that it has no tilings.
fn Request.is_ruled_out(self) -> Bool {
  area.rules_out(@board, @named, @turns)
    or @rules.any(rule => area.rules_out_limit(rule, @board, @named, @turns))
}

fn Request.puzzle(take self) -> Puzzle { Puzzle(@board, @named, @turns, @rules) }

fn show_total(take request: Request) {
  total = if request.is_ruled_out() { Nat.zero() } else { totals.total(request.puzzle()) }
  Console.print("{total}")
}

fn show_counts(puzzle: Puzzle) {
  margin = max("{puzzle.board.length}".size, "length".size)
  Console.print("{"length".pad_start(margin)}  tilings")
  flush()

  var found: List<Nat> = [puzzle.empty_total()]
  each_total(puzzle, more => {
    // No total waits in a buffer while the next are worked out.
    claim after Console.print(_) returned _ { Stdout.flush called }

    first = found.size
    for line in parallel.filled_by(more.size, i => "{"{first + i}".pad_start(margin)}  {more[i]}") {
      Console.print(line)
    }

    flush()
    found.extend(more)
  })

  Console.print(
    "\nImpossible lengths up to {puzzle.board.length}: {lengths.describe_impossible(found)}"
  )
  flush()
  show_recurrence(puzzle, found)
}

// What's still in the buffer is lost if the command is stopped. If it can't be written, the runtime
// says so at the end, and exits with 101.
fn flush() { _ = Stdout.flush() }

fn show_recurrence(puzzle: Puzzle, totals: [Nat]) {
  found = recurrence.propose(
    totals,
    puzzle.board.irregular_length(),
    puzzle.lengths_to_predict(),
  ) else {
    Console.print("\nNo recurrence was confirmed. A greater --length may reveal one.")
    return
  }

  Console.print("""

    Proposed recurrence, for n >= {found.holds_from}:
      {found.formula()}
    It was found from lengths up to {found.first_predicted - 1}, and then predicted lengths {found.first_predicted} to {totals.size - 1} exactly.
    """)
}

fn read_choices(list: Str) -> List<Choice> {
  list.split(',').map(word => {
    Choice.parse(word)
      else fail Refusal { message: "\"{word}\" isn't a tiling's number, last or random" }
  })
}

fn show_tilings(choices: [Choice], take request: Request, options: DrawOptions) {
  if request.is_ruled_out() { fail NoSuchTiling { total: Nat.zero() } }

  puzzle = request.puzzle()
  var headings = List<Text>()
  tilings = numbering.tilings(puzzle, total => {
    numbers =
      choices.map(wanted => wanted.resolve(total) else fail NoSuchTiling { total: copy total })
    headings = numbers.map(number => "Tiling {number} of {total}")
    numbers
  })

  if options.in_letters {
    // The letters may run out in any of the tilings, and then none is printed.
    grids = tilings.map(tiling => letters.draw(tiling))
    show_drawings(headings, i => grids[i])
  } else {
    show_drawings(headings, i => outline.draw(tilings[i], band_columns(puzzle.board.length)))
  }
}

fn show_drawings(headings: [Text], drawing_at: fn(Size) -> Text) {
  for i, heading in headings {
    if i > 0 { Console.print("") }
    Console.print("{heading}\n{drawing_at(i)}")
  }
}

// An outline is cut to fit a terminal, and left whole in a file or a pipe.
fn band_columns(length: Size) -> Size {
  if Terminal.is_terminal(:output) and Terminal.size(:output) is :ok(characters, _) {
    if characters > outline.cell_characters { return (characters - 1) / outline.cell_characters }
  }

  length
}

fn show_shapes(named: [Shape], turns: Turns) {
  tiles = tile.orientations(named.map(shape => shape.tile()), turns)
  Console.print(tiles.size.with_noun("orientation", "orientations"))
  for each_tile in tiles { Console.print("\n{shapes.picture_of(each_tile)}") }
}

fn run(options: Options) {
  turns = options.turns
  match options.command {
    :count(words, board, limited) =>
      show_counts(read_request(words, turns, board, limited).puzzle())
    :total(words, board, limited) => show_total(read_request(words, turns, board, limited))
    :draw(numbers, words, board, limited, draw_options) =>
      show_tilings(read_choices(numbers), read_request(words, turns, board, limited), draw_options)
    :shapes(words) => show_shapes(read_shapes(words), turns)
  }
}

fn report(exit_code: u8, message: Str) -> u8 {
  io.report(exit_code, "tilings: {system.unquoted_line(message)}")
}

fn main() -> u8 {
  options = cli.read<Options>("tilings") catch e { return cli.report(e) }
  run(options) catch e {
    return match e {
      NoSuchTiling(missing) => report(1, missing.message())
      OutOfLetters(shortage) => report(1, shortage.message())
      Refusal(refusal) => report(2, refusal.message)
    }
  }

  0
}
