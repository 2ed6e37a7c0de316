import ./bound { scales_for }
import ./tiles { Tile }

// The bound leaves out the tile that's too wide, so it tries far more mixes than that tile
// suggests.
test "a piece's bound is charged for the mixes of the tile that fits" {
  tiles = Tiles {
    first: Tile { width: 10_007, height: 100, is_turned: false },
    second: Tile { width: 100, height: 10_007, is_turned: true },
  }

  room = Rect { x: 0, y: 0, width: 10_000, height: 10_007 }
  var budget = Budget(100_000_000)
  table = Table(room, tiles, scales_for(tiles), :full, edit budget)
  before = budget.spent
  bound = table.bound_of(table.xs.positions.size - 1, table.ys.positions.size - 1, edit budget)
  expect bound == 100
  expect budget.spent - before >= 100 * (table.scales.size + 1)
}
