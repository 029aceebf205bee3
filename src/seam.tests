import ./shapes
import ./tile { Turns }

// Returns the seam's depth, and whether it's folded.
fn seam_for(word: Str, width: shapes.Side, turns: Turns) -> (Int, Bool)? {
  found = try Seam.of(Puzzle(Board { width, length: 70 }, shapes.parse(word), turns))
  (found.depth(), found.is_folded)
}

test seam_for {
  "L4", 4, :free       => (2, true)
  "L4", 4, :rotate     => (2, false)
  "L4", 4, :fixed      => none
  "monomino", 4, :free => none
  "I4", 21, :free      => (3, true)
  "I3", 32, :free      => none
}
