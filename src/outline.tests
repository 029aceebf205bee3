import ./helpers { tiling_of }

test "pieces are outlined, and holes are shaded" {
  expect draw(tiling_of(["aabb", "a..b", "cddb"]), 9) == """
    ┌───────┬───────┐
    │       │       │
    │   ┌───┴───┐   │
    │   │░░░░░░░│   │
    ├───┼───────┤   │
    │   │       │   │
    └───┴───────┴───┘
    """
}

test "a piece that's cut by the end of a band is left open" {
  expect draw(tiling_of(["abb", "acd"]), 2) == """
    ┌───┬────
    │   │
    │   ├───┬
    │   │   │
    └───┴───┴

    ────┐
        │
    ┬───┤
    │   │
    ┴───┘
    """
}
