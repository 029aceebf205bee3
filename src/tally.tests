import random
import ./helpers { tiles_of }

// The bounds are on both sides of where a field needs another bit.
fn some_range(edit rng: random.Rng) -> Range {
  least = [0, 0, 0, 0, 1, 2, 3, 4, 8][rng.below(9)]
  if rng.below(3) == 0 { return Range { least, most: none } }
  Range { least, most: max(least, [0, 1, 7, 8, 15, 16, 31, 1 << 20, 1_000_000_000][rng.below(9)]) }
}

// Places tiles at random, and compares the tally with plain counts.
fn check_tally<T: Tally>(edit rng: random.Rng, tiles: [Tile], quotas: [Quota]) {
  meter = Meter(quotas)
  var tally = T.from_words(meter.start), used = List.filled(quotas.size, 0)
  for _ in 0..60 {
    is_met = List.filled_by(quotas.size, i => used[i] >= quotas[i].range.least)
    expect meter.is_met(at => tally.word(at)) == not is_met.has(false)

    placed = tiles[rng.below(tiles.size)]
    next = List.filled_by(quotas.size, i => used[i] + Int(quotas[i].tiles.has(placed)))
    is_over =
      List.filled_by(quotas.size, i => quotas[i].range.most is some(most) and next[i] > most)
    charge = T.from_words(meter.charge(placed))
    expect tally.refuses(charge) == is_over.has(true)
    if not tally.refuses(charge) { (tally, used) = (tally.charged(charge), next) }
  }
}

test "a tally acts like a plain count for each limit, in one word or several" {
  var rng = random.new(u64(each(0..150)))
  tiles = tiles_of("trominoes")
  quotas = List.filled_by([1, 2, 3, 5, 12, 40][rng.below(6)], _ => {
    Quota { tiles: tiles.filter(_ => rng.below(4) == 0), range: some_range(edit rng) }
  })

  check_tally<LongTally>(edit rng, tiles, quotas)
  if Meter(quotas).start.size == 1 { check_tally<u64>(edit rng, tiles, quotas) }
}

test "counters may fill a word to its top bit" {
  var rng = random.new(u64(each(0..5)))
  (count, words) = each((32, 1), (33, 2))
  tiles = tiles_of("pentominoes")[..count].list()
  quotas = tiles.map(only => Quota { tiles: [only], range: Range { least: 0, most: 1 } })
  expect Meter(quotas).start.size == words
  check_tally<LongTally>(edit rng, tiles.last_items(4), quotas)
}
