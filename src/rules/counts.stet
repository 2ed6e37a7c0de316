// The words that the claims use for "Count" and "Upper bound" in NOTES.md.

part of job

// No arrangement that the job allows has more copies than this.
pub spec fn Job.nothing_beats(self, count: Int) -> Bool {
  every other: Arrangement {
    if @allows(other.copies) { other.copies.size <= count }
  }
}

// The number of copies in a plain grid, if each has this width and height.
pub spec fn Job.plain_grid(self, width: Side, height: Side) -> Int {
  columns = in_line(@sheet.width - @margins.left - @margins.right, width, @gaps.horizontal)
  rows = in_line(@sheet.height - @margins.top - @margins.bottom, height, @gaps.vertical)
  columns * rows
}

// The first copy in a line takes up its side, and each of the others takes a gap as well.
pub spec fn in_line(length: Int, side: Side, gap: Length) -> Int {
  if length < side { 0 } else { 1 + (length - side) / (side + gap) }
}

// No plain grid that the job allows has more copies than this.
pub spec fn Job.no_grid_beats(self, count: Int) -> Bool {
  count >= @plain_grid(@item.width, @item.height)
    and if @may_turn { count >= @plain_grid(@item.height, @item.width) }
}

// The better plain grid that the job allows in a part of the sheet of this size.
pub spec fn Job.best_grid(self, width: Int, height: Int) -> Int {
  (across, down) = (@gaps.horizontal, @gaps.vertical)
  upright = in_line(width, @item.width, across) * in_line(height, @item.height, down)
  turned = in_line(width, @item.height, across) * in_line(height, @item.width, down)
  if @may_turn { max(upright, turned) } else { upright }
}

// No two plain grids have more copies than this, side by side or one below the other.
pub spec fn Job.no_split_beats(self, count: Int) -> Bool {
  width = @sheet.width - @margins.left - @margins.right
  height = @sheet.height - @margins.top - @margins.bottom
  (every x in 0..=width {
    @best_grid(x, height) + @best_grid(width - x - @gaps.horizontal, height) <= count
  })
    and every y in 0..=height {
      @best_grid(width, y) + @best_grid(width, height - y - @gaps.vertical) <= count
    }
}
