// Keeps compiled columns. Along a long board the same edges soon come round again, and from then on
// the sweep only has to add.
import ./column { Column }
import ./edge { Edge }

// Columns with the same outline are probably the same column.
data Outline { entry_count: Int, terrain: List<Bool> }

data Kept<E: Edge> { entries: Frozen<List<E>>, column: Frozen<Column<E>> }

pub type ColumnCache<E: Edge> { by_outline: Map<Outline, List<Kept<E>>>, spare_bytes: Int }

pub fn ColumnCache.new<E: Edge>(bytes: Int) -> ColumnCache<E> {
  ColumnCache { by_outline: Map(), spare_bytes: bytes }
}

// Returns the column for exactly these entries, and calls `compile` unless it was kept. The terrain
// says which cells are open, and has to settle all of the column's moves.
pub fn ColumnCache.get<E: Edge>(
  edit self,
  entries: Frozen<List<E>>,
  terrain: [Bool],
  compile: fn() -> Column<E>,
) -> Frozen<Column<E>> {
  outline = Outline { entry_count: entries.size, terrain: terrain.list() }
  edit alike = @by_outline.get(outline) else {
    // Many columns never come again, so one isn't kept the first time.
    @by_outline[outline] = []
    return Frozen.of(compile())
  }

  if alike.first_where(kept => kept.entries == entries) is some(kept) { return kept.column }

  var column = compile()
  bytes = column.bytes()
  if bytes > @spare_bytes { return Frozen.of(column) }

  @spare_bytes -= bytes
  column.drop_dead_ends()
  shared_column = Frozen.of(column)
  alike.push(Kept { entries, column: shared_column })
  shared_column
}
