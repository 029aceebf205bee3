// The command line of `tilings`. Only this module reads arguments and prints.
import big { Nat }
import cli
import io
import system
import ./board_options { BoardOptions }
import ./lengths
import ./recurrence
import ./shapes
import ./sweep { Puzzle }
import ./tile { Tile, Turns }

// Counts and draws the ways to tile a narrow board with polyominoes.
data Options {
  turns: Turns = :free,  // whether a shape may be rotated and flipped, only rotated, or neither
  command: Command,
}

Options is cli.Cli { turns as "--turns", command as "COMMAND" }

type Command =
  // print each length's total, the impossible lengths and a recurrence
  | count(shape: Words, BoardOptions)
  | total(shape: Words, BoardOptions)  // print just the total for the whole board
  | shapes(shape: Words)               // show each orientation of the shapes

type Words = List<Text> where it.size > 0

// The command line asks for something that doesn't exist.
type Refusal { message: Text }

fn read_tiles(words: [Text], turns: Turns) -> List<Tile> {
  named = words.flat_map(word => {
    shapes.parse(word) catch e { fail Refusal { message: "\"{word}\" {e.message}" } }
  })

  tile.orientations(named, turns)
}

fn read_puzzle(words: [Text], turns: Turns, options: BoardOptions) -> Puzzle {
  board = options.board() catch e { fail Refusal { message: e.message } }
  Puzzle { board, tiles: read_tiles(words, turns) }
}

fn show_counts(puzzle: Puzzle) {
  margin = max("{puzzle.board.length}".size, "length".size)
  Console.print("{"length".pad_start(margin)}  tilings")

  var totals: List<Nat> = [Nat.from_u64(1)]  // A board of length 0 has the empty tiling.
  sweep.each_total(puzzle, (length, total) => {
    totals.push(total)
    Console.print("{"{length}".pad_start(margin)}  {total}")
  })

  Console.print(
    "\nImpossible lengths up to {puzzle.board.length}: {lengths.describe_impossible(totals)}"
  )

  show_recurrence(puzzle, totals)
}

fn show_recurrence(puzzle: Puzzle, totals: [Nat]) {
  found = recurrence.propose(
    totals,
    puzzle.board.irregular_length(),
    puzzle.longest_feature(),
  ) else {
    Console.print("\nNo recurrence was confirmed. A greater --length may reveal one.")
    return
  }

  Console.print("""

    Proposed recurrence, for n >= {found.holds_from}:
      {found.formula()}
    It was found from lengths up to {found.first_predicted - 1}, and then predicted lengths {found.first_predicted} to {totals.size - 1} exactly.
    """)
}

fn show_shapes(tiles: [Tile]) {
  Console.print(tiles.size.with_noun("orientation", "orientations"))
  for each_tile in tiles { Console.print("\n{shapes.picture_of(each_tile)}") }
}

fn run(options: Options) {
  match options.command {
    :count(words, board) => show_counts(read_puzzle(words, options.turns, board))
    :total(words, board) => Console.print("{sweep.total(read_puzzle(words, options.turns, board))}")
    :shapes(words) => show_shapes(read_tiles(words, options.turns))
  }
}

fn main() -> u8 {
  options = cli.read<Options>("tilings") catch e { return cli.report(e) }
  run(options) catch e {
    return io.report(2, "tilings: {system.unquoted_line(e.message)}")
  }

  0
}
