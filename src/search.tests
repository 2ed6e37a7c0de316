import random
import ./bound { scales_for }
import ./budget { plain_budget }
import ./tiles { Tile }

// The bound leaves out the tile that's too wide, so it tries far more mixes than that tile
// suggests.
test "a piece's bound is charged for the mixes of the tile that fits" {
  tiles = Tiles {
    first: Tile { width: 10_007, height: 100, is_turned: false },
    second: Tile { width: 100, height: 10_007, is_turned: true },
  }

  room = Rect { x: 0, y: 0, width: 10_000, height: 10_007 }
  var budget = plain_budget(100_000_000)
  table = Table(room, tiles, scales_for(tiles), :full, edit budget)
  before = budget.spent
  bound = table.bound_of(table.xs.positions.size - 1, table.ys.positions.size - 1, edit budget)
  expect bound == 100
  expect budget.spent - before >= 100 * (table.scales.size + 1)
}

fn drawn_table(
  edit rng: random.Rng,
  least_side: Int,
  detail: Detail,
  edit budget: Budget<any Checkpoint>,
) -> Table {
  (a, b) = (3 + rng.below(5), 8 + rng.below(6))
  tiles = Tiles {
    first: Tile { width: a, height: b + rng.below(2), is_turned: false },
    second: Tile { width: b, height: a + rng.below(2), is_turned: true },
  }

  room = Rect { x: 0, y: 0, width: least_side + rng.below(20), height: least_side + rng.below(20) }
  Table(room, tiles, scales_for(tiles), detail, edit budget)
}

// The copies that a piece would get if the search stopped now.
fn Table.laid_out(self, i: Size, j: Size) -> Int {
  piece = Rect { x: 0, y: 0, width: @xs.positions[i], height: @ys.positions[j] }
  @divide(piece).regions.sum(region => @tiles.grid_count(region.width, region.height))
}

// The claims compare a plan with its parts' counts, and this compares those with what's laid out.
// Pinwheels are only tried in some pieces, which leaves more for the later sweeps to gain.
fn expect_no_copy_is_lost(seed: u64, detail: Detail) {
  var rng = random.new(seed), budget = plain_budget(Int.max_value())
  var table = drawn_table(edit rng, 80, detail, edit budget)
  for _ in 0..4 {
    for i in 1..table.xs.positions.size {
      for j in 1..table.ys.positions.size {
        before = table.laid_out(i, j)
        table.try_splits(i, j, edit budget)
        after_splits = table.laid_out(i, j)
        expect before <= after_splits == table.counts[i][j]

        if rng.below(4) > 0 { continue }
        table.try_pinwheels(i, j, edit budget)
        expect after_splits <= table.laid_out(i, j) == table.counts[i][j]
      }
    }
  }
}

test "trying a piece again never loses a copy, and its count is what it holds" (
  seed: u64,
  detail: Detail,
) {
  expect_no_copy_is_lost(seed, detail)
}

// Few seeds give a pinwheel whose count has fallen behind, as this one does.
test "a piece keeps a pinwheel whose parts have gained" {
  expect_no_copy_is_lost(17038208516919104619, :full)
}

// Each split of a piece, as the copies in it and whether it's past the middle.
fn Table.splits(self, i: Size, j: Size) -> List<(Int, Bool)> {
  var splits = List<(Int, Bool)>()
  for x in 1..i {
    rest = @xs.index_within(@xs.positions[i] - @xs.positions[x])
    splits.push((@counts[x][j] + @counts[rest][j], x > rest))
  }

  for y in 1..j {
    rest = @ys.index_within(@ys.positions[j] - @ys.positions[y])
    splits.push((@counts[i][y] + @counts[i][rest], y > rest))
  }

  splits
}

// A split past the middle isn't tried. It may just trim the piece down to a pinwheel, so matching
// it can take the piece's own pinwheels, and positions that a rough axis lacks.
test "no split beats the chosen one, even at the very middle" (seed: u64, detail: Detail) {
  var rng = random.new(seed), budget = plain_budget(Int.max_value())
  var table = drawn_table(edit rng, 40, detail, edit budget)
  for i in 1..table.xs.positions.size {
    for j in 1..table.ys.positions.size {
      splits = table.splits(i, j)
      table.try_splits(i, j, edit budget)
      expect splits.all(((count, is_past_middle)) => is_past_middle or count <= table.counts[i][j])

      table.try_pinwheels(i, j, edit budget)
      if detail == :full {
        expect splits.all(((count, _)) => count <= table.counts[i][j])
      }
    }
  }
}

test "no sweep follows one that gives the room enough copies" (seed: u64, detail: Detail) {
  var rng = random.new(seed), for_table = plain_budget(Int.max_value())
  var table = drawn_table(edit rng, 80, detail, edit for_table)
  var swept = copy table, one_sweep = plain_budget(Int.max_value())
  swept.sweep(0, 0, edit one_sweep)
  enough = swept.counts[swept.xs.positions.size - 1][swept.ys.positions.size - 1]

  var budget = plain_budget(Int.max_value())
  table.improve(enough, edit budget)
  expect budget.spent == one_sweep.spent
}
