// Among scattered holes no cycle lasts for long, but the same columns keep coming back in some
// other order. A stock has each of them compiled, so that the sweep can string them together.
import ./circuit { Circuit }
import ./column_circuit { ungrouped }
import ./edge { Edge }
import ./move_table { Terrain }
import ./trellis { Moves }

// A position in a stock's lists of edges.
pub type ListId = Size

pub data Compiled { circuit: Circuit, exits: ListId }

pub type Stock<E: Edge> {
  pub readonly lists: List<Frozen<List<E>>> = [],  // Each is sorted, and has no edge twice.
  ids: Map<Frozen<List<E>>, ListId> = Map(),
  columns: Map<(ListId, Terrain), Compiled> = Map(),
  span: Int,
  pub readonly bytes: Int = 0,  // Roughly how much memory it takes.
}

pub fn Stock.new<E: Edge>(span: Int) -> Stock<E> { Stock { span } }

pub fn Stock.id_of<E: Edge>(edit self, take sorted: List<E>) -> ListId {
  edges = Frozen.of(sorted)
  if @ids.get(edges) is some(known) { return known }

  @bytes += edges.value.size * (8 + @span / 8)
  @ids[edges] = @lists.size
  @lists.push(edges)
  @lists.size - 1
}

pub fn Stock.get<E: Edge>(self, entries: ListId, terrain: Terrain) -> Compiled? {
  @columns.get((entries, terrain))
}

// Compiles a column and keeps it, or returns none if it can't be compiled.
pub fn Stock.add<E: Edge>(
  edit self,
  entries: ListId,
  terrain: Terrain,
  moves: [Moves<E>],
) -> Compiled? {
  (circuit, exits) = try column_circuit.compile(@lists[entries].value, moves, ungrouped)
  compiled = Compiled { circuit, exits: @id_of(exits) }
  @bytes += circuit.bytes() + terrain.is_open.size
  @columns[(entries, terrain)] = compiled
  compiled
}
