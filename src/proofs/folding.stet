// How a word's cells fall into columns.
part of folding

proof fn has_one_image(word: u64, image: u64, width: Rows) {
  require is_in_whole_columns(word, width)
  require every cell in 0..64 { covers(image, cell) == covers(word, opposite(cell, width)) }
  claim image == flip_word(word, width)

  cell_mask.same_cells_are_equal(image, flip_word(word, width))
}
