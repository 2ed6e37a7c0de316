// Finds the best way to cut each size of piece, from the smallest up to the whole room.
//
// The table always describes a pattern, so the search can stop wherever its budget runs out.

import ./axis { Axis }
import ./budget { Budget }
import ./division { Cut, Division }
import ./tiles { Rect, Tiles }

const bytes_per_piece = 32

// A piece is named by two indexes: i for its width among xs, and j for its height among ys.
pub type Table {
  xs: Axis,
  ys: Axis,
  counts: List<List<Int>>,  // counts[i][j] is the most copies found for the piece so far.
  cuts: List<List<Cut?>>,   // The cut that gave that count, or none for a plain grid.
}

// Starts with a plain grid in every piece.
pub fn Table.new(room: Rect, tiles: Tiles, edit budget: Budget) -> Table {
  claim budget.limit == old budget.limit

  xs = Axis(room.width, tiles.first.width, tiles.second.width, edit budget)
  ys = Axis(room.height, tiles.first.height, tiles.second.height, edit budget)
  budget.spend_on_memory(xs.positions.size * ys.positions.size, bytes_per_piece)
  counts = xs.positions.map(width => ys.positions.map(height => tiles.grid_count(width, height)))
  cuts = List.filled(xs.positions.size, List<Cut?>.filled(ys.positions.size, none))
  Table { xs, ys, counts, cuts }
}

pub fn Table.improve(edit self, edit budget: Budget) {
  claim budget.limit == old budget.limit

  for i in 1..@xs.positions.size {
    for j in 1..@ys.positions.size { @try_splits(i, j, edit budget) }
  }
}

// A split past the middle would only swap the two pieces of an earlier one.
fn Table.try_splits(edit self, i: Size, j: Size, edit budget: Budget) {
  claim budget.limit == old budget.limit

  budget.spend(i + j)
  var best = @counts[i][j], best_cut: Cut? = none
  for x, rest in @xs.rests[i] {
    if x > rest { break }
    count = @counts[x][j] + @counts[rest][j]
    if count > best { (best, best_cut) = (count, :vertical(@xs.positions[x])) }
  }

  for y, rest in @ys.rests[j] {
    if y > rest { break }
    count = @counts[i][y] + @counts[i][rest]
    if count > best { (best, best_cut) = (count, :horizontal(@ys.positions[y])) }
  }

  if best_cut is not none { (@counts[i][j], @cuts[i][j]) = (best, best_cut) }
}

// Cuts the room as the table says, until only plain grids are left.
pub fn Table.divide(self, room: Rect) -> Division {
  claim result.room == room

  var division = Division(room), at = 0
  while at < division.regions.size {
    invariant division.room == room

    region = division.regions[at]
    (i, j) = (@xs.index_within(region.width), @ys.index_within(region.height))
    if @cuts[i][j] is some(cut) {
      // Without its slack, the region splits into the very pieces that the search counted.
      division.trim(at, @xs.positions[i], @ys.positions[j])
      division.cut(at, cut)
    } else {
      at += 1
    }
  }

  division
}
