// How far a sweep has got, and the tilings that end there.
import big { Nat }
import ./bands { Bands }
import ./batch { Batch }
import ./edge { Edge }
import ./lap { Lap }
import ./layer { Layer }
import ./tally { Meter }

// All the edges that can be reached by covering the columns before `column`, with the number of
// ways to reach each.
pub data Frontier<E: Edge> { column: Int, form: Form<E> }

pub type Form<E: Edge> = listed(Layer<E>) | compiled(Lap<E>, Bands)

// Returns the number of tilings that end exactly at the frontier.
pub fn Frontier.total<E: Edge>(self, meter: Meter) -> Nat {
  match @form {
    :listed(layer) => layer.count_where(last => ends_tiling(last, meter))
    :compiled(lap, counts) => {
      var total = Nat.zero()
      for slot, last in lap.edges(@column) {
        if not edge.is_flat(last) { break }
        if ends_tiling(last, meter) { total = total.add(counts.get(slot)) }
      }

      total
    }
  }
}

// Returns the edges that those tilings end with, in order.
pub fn Frontier.endings<E: Edge>(self, meter: Meter) -> List<E> {
  var found = match @form {
    :listed(layer) =>
      layer.batches.flat_map(batch => batch.edges.filter(last => ends_tiling(last, meter)))
    :compiled(lap, _) => lap.edges(@column).filter(last => ends_tiling(last, meter))
  }

  found.sort()
  found.dedup()
  found
}

// An edge that has passed an upper bound is never reached.
inline fn ends_tiling<E: Edge>(last: E, meter: Meter) -> Bool {
  edge.is_flat(last) and meter.is_met(at => last.tally_word(at))
}

// Lists the edges again, if it's at the end of a lap.
pub fn Frontier.finish_lap<E: Edge>(edit self) {
  if @form is :compiled(lap, counts) and @column == lap.end {
    @form = :listed(Layer(Batch { edges: lap.edges(lap.end).list(), counts: counts.counts() }))
  }
}
