import ./helpers { tiles_of }

fn free_tiles(words: Str) -> Set<Tile> {
  Set.of(tile.orientations(words.words().list().flat_map(word => tiles_of(word)), :free))
}

// These are the numbers of fixed polyominoes, A001168 in the OEIS.
expect families.map(name => free_tiles(name).size) == [1, 2, 6, 19, 63, 216, 760]

test "the lettered shapes make up their families" {
  expect free_tiles("I3 L3") == free_tiles("trominoes")
  expect free_tiles("I4 L4 O4 S4 T4") == free_tiles("tetrominoes")
  expect free_tiles("F5 I5 L5 N5 P5 T5 U5 V5 W5 X5 Y5 Z5") == free_tiles("Pentominoes")
  expect parse("J4") != parse("L4") and free_tiles("J4 Z4") == free_tiles("L4 S4")
}

fn letters_of(word: Str, turns: Turns) -> Set<u8?> {
  Set.of(tile.orientations(tiles_of(word), turns).map(turned => letter_of(turned)))
}

test "a named shape keeps its letter when it's rotated" {
  name = each("I3 L3 I4 J4 L4 O4 S4 T4 Z4 F5 I5 L5 N5 P5 T5 U5 V5 W5 X5 Y5 Z5".words().list())
  expect letters_of(name, :rotate).keys() == [name[0]]
}

test "only J4, L4, S4 and Z4 change their letters when they're flipped" {
  for name in "I3 L3 I4 O4 T4 F5 I5 L5 N5 P5 T5 U5 V5 W5 X5 Y5 Z5".words() {
    expect letters_of(name, :free).keys() == [name[0]]
  }

  for (name, image) in [("J4", "L4"), ("L4", "J4"), ("S4", "Z4"), ("Z4", "S4")] {
    expect letter_of(tiles_of(name)[0].upside_down()) == image[0]
  }
}

test "other shapes have no letter" {
  word = each("monomino", "domino", "hexominoes", "heptominoes", "1x30")
  expect letters_of(word, :free).keys() == [none]
}

test "a shape can be a size or a picture" {
  expect tiles_of("2x3") == tiles_of("xxx/xxx")
  expect parse("..../.##./.#") == parse("xx\nx.\n")
}

test "a tile's picture reads back as the same tile" {
  for shape in parse("hexominoes") { expect parse(picture_of(shape.tile())) == [shape] }
}

fn texts_of(symbols: [Str], size: Size) -> List<Text> {
  if size == 0 { return [""] }
  texts_of(symbols, size - 1).flat_map(start => symbols.map(symbol => "{start}{symbol}"))
}

// A person sees each character as a cell, whether or not the program has a meaning for it.
test "a picture is read with every cell where it was typed, or else refused" {
  for text in texts_of(["x", ".", "/", " ", "\t", "o"], each(1..=5)) {
    rows = text.trim_suffix("/").split('/').list()
    picture = Picture.parse(text) catch e {
      match e {
        :bad_symbol => expect text.bytes.any(symbol => symbol is ' ' | '\t' | 'o')
        :empty_row => expect rows.has("")
      }

      continue
    }

    expect picture.rows == rows.size and picture.columns == rows.map(row => row.size).max()
    expect Set.of(picture.squares).size == text.count("x")
    expect picture.squares.all(cell => rows[cell.row][cell.column] == 'x')
    expect Picture.parse("\n{text}\r\n") == picture
  }
}

test "a picture has just the rows that were written, however they're divided" {
  line_break = each("\n", "\r\n")
  for text in texts_of(["x", ".", "/", "\n"], each(1..=6)) {
    typed = text.replace("\n", line_break)
    inner = text.trim()
    if inner.starts_with("/") or ["//", "\n/", "\n\n"].any(pair => inner.contains(pair)) {
      expect Picture.parse(typed) fails :empty_row
      continue
    }

    rows = text.replace("/", " ").words().map(word => "{word}")
    picture = Picture.parse(typed)
    expect picture.rows == rows.size and picture.columns == (rows.map(row => row.size).max() else 0)
    expect Set.of(picture.squares).size == text.count("x")
    expect picture.squares.all(cell => rows[cell.row][cell.column] == 'x')
  }
}

test "a word that isn't a polyomino is refused" {
  expect parse(each("Q4", "0x3", "2x", "2x-1", "x x", "é", "9999999999x2")) fails :unknown
  expect parse(each("", "../..")) fails :empty
  expect parse(each("x.x", "x./.x", "x/./x")) fails :disconnected
  expect parse("x//x") fails :empty_row
}
