import ./shapes
import ./tile { Tile }

// Returns the shapes that a word stands for, as they're named.
pub fn tiles_of(word: Str) -> List<Tile> { shapes.parse(word).map(shape => shape.tile()) }
