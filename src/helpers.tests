import ./shapes { Shape }
import ./tile { Tile }

// Returns the shapes that a word stands for, as they're named.
pub fn tiles_of(word: Str) -> List<Tile> { shapes.parse(word).map(shape => shape.tile()) }

// The words have spaces between them.
pub fn shapes_of(words: Str) -> List<Shape> {
  words.words().list().flat_map(word => shapes.parse(word))
}
