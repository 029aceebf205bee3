import ./helpers { shapes_of }
import ./limits { LimitOptions }

// The board has 23 cells to cover.
fn counted_ranges(limit: Str) -> List<(Int, Int?)> {
  named = shapes_of("domino L3 I5 9x9")
  board = Board { width: 4, length: 6, holes: Set.of([Cell { column: 0, row: 0 }]) }
  rules = LimitOptions { together: [limit], separately: [] }.rules(named, :free)
  Puzzle(board, named, :free, rules)
    .binding_quotas()
    .map(quota => (Int(quota.range.least), quota.range.most.map(most => Int(most))))
}

test counted_ranges {
  "domino=..10"  => [(0, 10)]
  "domino=..11"  => []
  "domino=0.."   => []
  "domino=2..11" => [(2, none)]
  "domino=11"    => [(11, none)]
  "domino=12"    => [(1, none)]
  "L3,I5=..6"    => [(0, 6)]
  "L3,I5=..7"    => []
  "9x9=0"        => []
  "9x9=1"        => [(1, none)]
}
