// How a word's cells fall into columns.
part of edge

import big

proof fn is_one_column(column: Int, width: Rows) {
  require column >= 0
  claim every cell in 0..=64 { (cell < column * width) == (cell / width < column) }
  claim every cell in column * width..column * width + width {
    cell / width == column and cell % width == cell - column * width
  } by {
    big.division_is_unique(cell, width, column, cell - column * width)
  }
}

proof fn stays_in_column(cell: Int, rows: Int, width: Rows) {
  claim if cell >= 0 and 0 <= cell % width + rows < width {
    cell + rows >= 0
      and (cell + rows) % width == cell % width + rows
      and (cell + rows) / width == cell / width
  }

  if cell >= 0 and 0 <= cell % width + rows < width {
    big.division_is_unique(cell + rows, width, cell / width, cell % width + rows)
  }
}

proof fn has_one_image(word: u64, image: u64, width: Rows) {
  require is_in_whole_columns(word, width)
  require every cell in 0..64 { covers(image, cell) == covers(word, opposite(cell, width)) }
  claim image == flip_word(word, width)

  prove every cell in 0..64 { covers(image, cell) == covers(flip_word(word, width), cell) } by {
    stays_in_column(cell, width - 1 - 2 * (cell % width), width)
  }

  cell_mask.same_cells_are_equal(image, flip_word(word, width))
}
