// An edge that carries a tally. Two ways to reach the same cells are only merged if the limits
// can't tell them apart, so the rest of the sweep needn't know about limits.
import ./edge { Edge, Rows, WideEdge }
import ./folding { fold_each }
import ./tally { LongTally, Tally }

// In a tile's mask, the tally is the tile's charge. Edges are ordered by their cells first.
pub data Tallied<E: Edge, T: Tally> { cells: E, tally: T }

pub Tallied is Ordered

pub type TalliedWord = Tallied<u64, u64>
pub type TalliedWide = Tallied<WideEdge, LongTally>

pub Tallied<E: Edge, T: Tally> is Edge {
  fn covering(distances: [Int], span: Int) -> Tallied<E, T> {
    Tallied { cells: E.covering(distances, span), tally: T.from_words([0]) }
  }

  fn with_tally(self, words: [u64]) -> Tallied<E, T> {
    Tallied { cells: @cells, tally: T.from_words(words) }
  }

  inline fn tally_word(self, at: Size) -> u64 { @tally.word(at) }
  inline fn nearest(self) -> u64 { @cells.nearest() }

  inline fn overlaps(self, tile: Tallied<E, T>) -> Bool {
    @cells.overlaps(tile.cells) or @tally.refuses(tile.tally)
  }

  inline fn overlaps_far(self, tile: Tallied<E, T>) -> Bool {
    @cells.overlaps_far(tile.cells) or @tally.refuses(tile.tally)
  }

  inline fn after(self, tile: Tallied<E, T>) -> Tallied<E, T> {
    Tallied { cells: @cells.after(tile.cells), tally: @tally.charged(tile.tally) }
  }

  inline fn covered_run(self) -> Size { @cells.covered_run() }

  inline fn skip(self, cells: Size) -> Tallied<E, T> {
    Tallied { cells: @cells.skip(cells), tally: @tally }
  }

  inline fn is_within(self, other: Tallied<E, T>) -> Bool { @cells.is_within(other.cells) }
  inline fn area(self) -> Size { @cells.area() }

  inline fn flipped(self, width: Rows) -> Tallied<E, T> {
    Tallied { cells: @cells.flipped(width), tally: @tally }
  }

  fn fold_all(edit edges: [Tallied<E, T>], width: Rows) { fold_each(edit edges, width) }

  inline fn digest(self) -> u64 { @tally.mixed_into(@cells.digest()) }
}
