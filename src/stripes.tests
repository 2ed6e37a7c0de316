type Small = Int where 1 <= it <= 30

test "no choice of diagonals has fewer marks" (width: Small, height: Small, period: Small) {
  var counts = List.filled(period, 0)
  for x in 0..width {
    for y in 0..height { counts[(x + y) % period] += 1 }
  }

  expect counts.min() == marks(width, height, period)
}

// The areas alone would allow 25 and 9.
expect most_pieces(10, 10, 4, 1) == 24
expect most_pieces(6, 6, 1, 4) == 8
