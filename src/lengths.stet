// Says which lengths have no tiling.
import big { Nat }

// Which of the lengths from 1 on are impossible.
type Impossible = no_length | all | just(List<Entry>) | all_except(List<Entry>)

// A run is evenly spaced, and is written as in "3, 6, ..., 30".
type Entry = single(Int) | run(first: Int, second: Int, last: Int)

// How a reader takes an entry.
spec fn Entry.has(self, length: Int) -> Bool {
  match self {
    :single(only) => length == only
    :run(first, second, last) => length == first
      or length == second
      or length == last
      or (first < second and first <= length <= last and (length - first) % (second - first) == 0)
  }
}

spec fn lists(entries: [Entry], length: Int) -> Bool {
  any entry in entries { entry.has(length) }
}

spec fn Impossible.has(self, length: Int) -> Bool {
  match self {
    :no_length => false
    :all => true
    :just(entries) => lists(entries, length)
    :all_except(entries) => not lists(entries, length)
  }
}

spec fn Impossible.lists_only_up_to(self, longest: Int) -> Bool {
  match self {
    :no_length | :all => true
    :just(entries) | :all_except(entries) => every length: Int {
      if lists(entries, length) { 1 <= length <= longest }
    }
  }
}

// `totals[n]` is the total for length n. Length 0 isn't listed.
pub fn describe_impossible(totals: [Nat]) -> Text {
  // A length is called impossible exactly when its total is 0. None is listed that wasn't counted.
  claim any said: Impossible {
    result == said.text()
      and said.lists_only_up_to(totals.size - 1)
      and every length in 1..totals.size { said.has(length) == (totals[length].value() == 0) }
  }

  impossible_in(totals).text()
}

fn impossible_in(totals: [Nat]) -> Impossible {
  claim every length in 1..totals.size { result.has(length) == (totals[length].value() == 0) }
  claim result.lists_only_up_to(totals.size - 1)

  impossible = lengths_where(totals, true)
  possible = lengths_where(totals, false)
  if impossible.is_empty() { return :no_length }
  if possible.is_empty() { return :all }

  listed = Impossible.just(abbreviate(impossible))
  by_exceptions = Impossible.all_except(abbreviate(possible))
  if by_exceptions.text().size < listed.text().size { by_exceptions } else { listed }
}

spec fn is_rising(numbers: [Int]) -> Bool {
  every i in 1..numbers.size { numbers[i - 1] < numbers[i] }
}

fn lengths_where(totals: [Nat], is_zero: Bool) -> List<Int> {
  claim is_rising(result)
  claim every length: Int {
    result.has(length) == (1 <= length < totals.size and (totals[length].value() == 0) == is_zero)
  }

  var found = List<Int>()
  for length in 1..totals.size {
    if totals[length].is_zero() == is_zero { found.push(length) }
  }

  found
}

const shortest_abbreviated_run = 5

fn abbreviate(numbers: [Int]) -> List<Entry> {
  proved require is_rising(numbers)
  claim every length: Int { lists(result, length) == numbers.has(length) }

  var entries = List<Entry>(), at = 0
  while at < numbers.size {
    (entry, count) = first_entry(numbers[at..])
    entries.push(entry)
    at += count
  }

  entries
}

// Returns an entry for some of the first numbers, and how many it stands for.
fn first_entry(numbers: [Int]) -> (Entry, Size) {
  require numbers.size > 0
  proved require is_rising(numbers)
  claim 1 <= result.1 <= numbers.size
  claim every length: Int { result.0.has(length) == numbers[..result.1].has(length) }

  count = even_run(numbers)
  if count < shortest_abbreviated_run { return (:single(numbers[0]), 1) }

  spec gap = numbers[1] - numbers[0]
  run = Entry.run(numbers[0], numbers[1], numbers[count - 1])

  prove every length: Int {
    if run.has(length) { numbers[..count].has(length) }
  } by {
    prove numbers[..count][(length - numbers[0]) / gap] == length
  }

  (run, count)
}

// Returns how many of the first numbers are evenly spaced.
fn even_run(numbers: [Int]) -> Size {
  claim result <= numbers.size
  claim every i in 1..result { numbers[i] == numbers[0] + i * (numbers[1] - numbers[0]) }

  for i in 2..numbers.size {
    if numbers[i] - numbers[i - 1] != numbers[1] - numbers[0] { return i }
  }

  numbers.size
}

fn Impossible.text(self) -> Text {
  match self {
    :no_length => "none"
    :all => "all"
    :just(entries) => joined(entries)
    :all_except(entries) => "all except {joined(entries)}"
  }
}

fn joined(entries: [Entry]) -> Text {
  entries
    .map(entry => match entry {
      :single(only) => "{only}"
      :run(first, second, last) => "{first}, {second}, ..., {last}"
    })
    .join(", ")
}
