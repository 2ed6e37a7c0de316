import ./tiles { Tile }

fn bound_of(width: Span, height: Span, a: Pitch, b: Pitch) -> Int {
  tiles = Tiles {
    first: Tile { width: a, height: b, is_turned: false },
    second: Tile { width: b, height: a, is_turned: true },
  }

  upper_bound(width, height, tiles, scales_for(tiles))
}

// The area alone would allow 3, but no line of tiles is longer than 5.
expect bound_of(9, 9, 5, 5) == 1

// Only one way round fits.
expect bound_of(100, 9, 10, 3) == 30

// Barnes's example, with lengths that have no common factor.
expect bound_of(10_020, 10_010, 4001, 1000) == 24

test "the ratios close in on the true one" {
  var scales = List<Scale>()
  add_ratios(edit scales, 14, 10)
  expect scales.map(scale => (scale.a, scale.b)) == [(1, 1), (2, 1), (3, 2), (4, 3), (7, 5)]
}

test "an extreme ratio gives few scales, and ends with its own" {
  var scales = List<Scale>()
  add_ratios(edit scales, 1, 2_000_000_000)
  expect scales.size == 17 and scales.last() == Scale { a: 1, b: 2_000_000_000 }
}
