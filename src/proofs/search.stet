// Why each plan in the table fits its piece, what it holds, and why no sum of entries overflows.

part of search

// Whether these can be the table's entries for a piece of this size. The area limits both numbers.
// A pinwheel can have two empty pieces, each of which counts as a block.
spec fn is_sound(width: Int, height: Int, count: Int, blocks: Int) -> Bool {
  0 <= count <= width * height and 1 <= blocks <= max(2 * width * height - 1, 1)
}

// Whether the plan fits this piece, and any parts that it makes are smaller than the whole.
spec fn Plan.fits(self, i: Int, j: Int) -> Bool {
  match self {
    :grid => true
    :vertical(x) => 0 < x < i and j > 0
    :horizontal(y) => 0 < y < j and i > 0
    :pinwheel(hub) => 0 < hub.left < hub.right < i and hub.top < hub.bottom <= j
  }
}

spec fn has_shape<T: Exact>(entries: [List<T>], xs: [Span], ys: [Span]) -> Bool {
  entries.size == xs.size and every column in entries { column.size == ys.size }
}

spec fn are_sound(
  xs: [Span],
  ys: [Span],
  counts: [List<Int>],
  blocks: [List<Int>],
  plans: [List<Plan>],
) -> Bool {
  has_shape(counts, xs, ys)
    and has_shape(blocks, xs, ys)
    and has_shape(plans, xs, ys)
    and every i in 0..xs.size {
      every j in 0..ys.size {
        is_sound(xs[i], ys[j], counts[i][j], blocks[i][j]) and plans[i][j].fits(i, j)
      }
    }
}

spec fn Table.has_piece(self, i: Int, j: Int) -> Bool {
  0 <= i < @xs.positions.size and 0 <= j < @ys.positions.size
}

spec fn Table.has_axes_of(self, other: Table) -> Bool { @xs == other.xs and @ys == other.ys }

pub spec fn Table.has_no_pinwheel(self) -> Bool {
  every column in @plans {
    every plan in column { plan is not :pinwheel(_) }
  }
}

spec fn Table.suits(self, i: Int, j: Int, choice: Choice) -> Bool {
  @has_piece(i, j)
    and is_sound(@xs.positions[i], @ys.positions[j], choice.count, choice.blocks)
    and choice.plan.fits(i, j)
}

// The copies that a plan gives a piece, by the counts that its parts have now.
spec fn Table.held_by(self, i: Int, j: Int, plan: Plan) -> Int {
  require @has_piece(i, j), plan.fits(i, j)

  match plan {
    :grid => @tiles.grid_count(@xs.positions[i], @ys.positions[j])
    :vertical(x) => @counts[x][j] + @counts[@xs.rests[i][x]][j]
    :horizontal(y) => @counts[i][y] + @counts[i][@ys.rests[j][y]]
    :pinwheel(hub) => @in_pinwheel(@counts, i, j, hub.left, hub.right, hub.top, hub.bottom)
  }
}

// A piece's count falls behind when one of its parts gains.
spec fn Table.is_up_to_date(self, i: Int, j: Int) -> Bool {
  @has_piece(i, j) and @counts[i][j] == @held_by(i, j, @plans[i][j])
}

// A piece's entries are within the limits of any area that it fits in.
proof fn piece_is_within(table: Table, i: Int, j: Int, width: Int, height: Int) {
  require table.has_piece(i, j), table.xs.positions[i] <= width, table.ys.positions[j] <= height
  claim 0 <= table.counts[i][j] <= width * height
  claim 1 <= table.blocks[i][j] <= max(2 * width * height - 1, 1)
}

// Adds up the entries for a pinwheel's five pieces.
spec fn Table.in_pinwheel(
  self,
  entries: [List<Int>],
  i: Int,
  j: Int,
  left: Int,
  right: Int,
  top: Int,
  bottom: Int,
) -> Int {
  require @has_piece(i, j), 0 <= left <= right <= i, 0 <= top <= bottom <= j
  require has_shape(entries, @xs.positions, @ys.positions)

  (across, below) = (@xs.rests[i], @ys.rests[j])
  entries[right][top]
    + entries[across[right]][bottom]
    + entries[across[left]][below[bottom]]
    + entries[left][below[top]]
    + entries[@xs.rests[right][left]][@ys.rests[bottom][top]]
}

proof fn pinwheel_suits(
  table: Table,
  i: Int,
  j: Int,
  left: Int,
  right: Int,
  top: Int,
  bottom: Int,
) {
  require table.has_piece(i, j), 0 < left < right < i, 0 <= top < bottom <= j

  spec xs = table.xs.positions
  spec ys = table.ys.positions
  spec hub = Edges { left: xs[left], right: xs[right], top: ys[top], bottom: ys[bottom] }
  claim is_sound(
    xs[i],
    ys[j],
    table.in_pinwheel(table.counts, i, j, left, right, top, bottom),
    table.in_pinwheel(table.blocks, i, j, left, right, top, bottom),
  )

  (width, height, across, below) = (xs[i], ys[j], table.xs.rests[i], table.ys.rests[j])

  // The areas of the five pieces add up to the whole.
  piece_is_within(table, right, top, hub.right, hub.top)
  piece_is_within(table, across[right], bottom, width - hub.right, hub.bottom)  // Top right.
  piece_is_within(table, across[left], below[bottom], width - hub.left, height - hub.bottom)
  piece_is_within(table, left, below[top], hub.left, height - hub.top)  // The last outer piece.
  piece_is_within(
    table,
    table.xs.rests[right][left],
    table.ys.rests[bottom][top],
    hub.right - hub.left,
    hub.bottom - hub.top,
  )
}
