// What a caller asks for, and the rules that any answer has to keep.

// The limit keeps an area, and so any count of copies, inside an Int.
pub const max_length = 1_000_000_000

// Lengths are whole numbers, all in one unit that the caller chooses.
pub type Length = Int where 0 <= it <= max_length
pub type Side = Int where 1 <= it <= max_length

pub data Dimensions { width: Side, height: Side }

// The strips along the sheet's edges that stay empty.
pub data Margins { left: Length = 0, right: Length = 0, top: Length = 0, bottom: Length = 0 }

pub fn Margins.all(length: Length) -> Margins {
  Margins { left: length, right: length, top: length, bottom: length }
}

// The least space between copies that are side by side, and between one and another below it.
pub data Gaps { horizontal: Length = 0, vertical: Length = 0 }

pub fn Gaps.both(length: Length) -> Gaps { Gaps { horizontal: length, vertical: length } }

// How the sheet will be cut. A free pattern may be any shape. A guillotine only cuts right across a
// piece, and in two stages it makes strips and then crosscuts them.
pub type Cutting = free | guillotine | two_stages

pub data Job {
  sheet: Dimensions,
  item: Dimensions,
  margins: Margins = Margins {},
  gaps: Gaps = Gaps {},
  may_turn: Bool = true,  // Whether a copy may lie at a right angle to the item as it's given.
  cutting: Cutting = :free,
}

// One copy. Its top left corner is x to the right of the sheet's, and y below it.
pub data Placement { x: Int, y: Int, width: Int, height: Int, is_turned: Bool }

// `both` is the same as a half turn.
pub type Mirror = left_right | top_bottom | both

pub type Direction = vertical | horizontal

// A vertical cut is at x = position, and runs from y = start to y = end. A horizontal one is at
// y = position, and runs from x = start to x = end. All are from the sheet's top left corner.
pub data Cut { stage: Int, direction: Direction, position: Int, start: Int, end: Int }

// The rest of this file defines the words that the claims use. None of the code calls it.

// "Valid copies" in NOTES.md, for one copy.
pub spec fn Job.accepts(self, one: Placement) -> Bool {
  has_item_size = if one.is_turned {
    @may_turn and one.width == @item.height and one.height == @item.width
  } else {
    one.width == @item.width and one.height == @item.height
  }

  has_item_size and @is_inside_margins(one)
}

pub spec fn Job.is_inside_margins(self, one: Placement) -> Bool {
  @margins.left <= one.x
    and one.x + one.width <= @sheet.width - @margins.right
    and @margins.top <= one.y
    and one.y + one.height <= @sheet.height - @margins.bottom
}

// "Valid copies" in NOTES.md, for two copies.
pub spec fn Gaps.separate(self, a: Placement, b: Placement) -> Bool {
  a.x + a.width + @horizontal <= b.x
    or b.x + b.width + @horizontal <= a.x
    or a.y + a.height + @vertical <= b.y
    or b.y + b.height + @vertical <= a.y
}

pub spec fn Job.allows(self, copies: [Placement]) -> Bool {
  (every one in copies { @accepts(one) }) and every i in 0..copies.size {
    every j in 0..i { @gaps.separate(copies[i], copies[j]) }
  }
}

// A claim about every List only covers those that code could hold, which have at most 2^48 items.
// A sheet can hold more copies than that, and a list in a spec type has no limit.
pub spec data Arrangement { copies: List<Placement> }

// "Upper bound" in NOTES.md: no arrangement that the job allows has more copies than this.
pub spec fn Job.nothing_beats(self, count: Int) -> Bool {
  every other: Arrangement {
    if @allows(other.copies) { other.copies.size <= count }
  }
}

// The number of copies in a plain grid, if each has this width and height.
pub spec fn Job.plain_grid(self, width: Side, height: Side) -> Int {
  columns = in_line(@sheet.width - @margins.left - @margins.right, width, @gaps.horizontal)
  rows = in_line(@sheet.height - @margins.top - @margins.bottom, height, @gaps.vertical)
  columns * rows
}

// The first copy in a line takes up its side, and each of the others takes a gap as well.
pub spec fn in_line(length: Int, side: Side, gap: Length) -> Int {
  if length < side { 0 } else { 1 + (length - side) / (side + gap) }
}

// "Count" in NOTES.md: no plain grid that the job allows has more copies than this.
pub spec fn Job.no_grid_beats(self, count: Int) -> Bool {
  count >= @plain_grid(@item.width, @item.height)
    and if @may_turn { count >= @plain_grid(@item.height, @item.width) }
}

// The better plain grid that the job allows in a part of the sheet of this size.
pub spec fn Job.best_grid(self, width: Int, height: Int) -> Int {
  (across, down) = (@gaps.horizontal, @gaps.vertical)
  upright = in_line(width, @item.width, across) * in_line(height, @item.height, down)
  turned = in_line(width, @item.height, across) * in_line(height, @item.width, down)
  if @may_turn { max(upright, turned) } else { upright }
}

// No two plain grids have more copies than this, side by side or one below the other.
pub spec fn Job.no_split_beats(self, count: Int) -> Bool {
  width = @sheet.width - @margins.left - @margins.right
  height = @sheet.height - @margins.top - @margins.bottom
  (every x in 0..=width {
    @best_grid(x, height) + @best_grid(width - x - @gaps.horizontal, height) <= count
  })
    and every y in 0..=height {
      @best_grid(width, y) + @best_grid(width, height - y - @gaps.vertical) <= count
    }
}

// A plain grid's size in copies. It's empty if either number is 0.
pub spec data Grid { columns: Length, rows: Length }

// A plain grid in each corner inside the margins. They're upright and turned by turns.
pub spec data CornerPattern {
  top_left: Grid,
  top_right: Grid,
  bottom_right: Grid,
  bottom_left: Grid,
  is_top_left_turned: Bool,
}

pub spec fn Grid.count(self) -> Int { @columns * @rows }

pub spec fn CornerPattern.count(self) -> Int {
  @top_left.count() + @top_right.count() + @bottom_right.count() + @bottom_left.count()
}

// The space that a whole grid takes up in one of the corners. It's given as if it were one large
// copy, so that the rules for copies can be applied to it.
pub spec fn footprint(
  job: Job,
  grid: Grid,
  is_turned: Bool,
  at_right: Bool,
  at_bottom: Bool,
) -> Placement {
  copy_width = if is_turned { job.item.height } else { job.item.width }
  copy_height = if is_turned { job.item.width } else { job.item.height }
  width = grid.columns * (copy_width + job.gaps.horizontal) - job.gaps.horizontal
  height = grid.rows * (copy_height + job.gaps.vertical) - job.gaps.vertical
  x = if at_right { job.sheet.width - job.margins.right - width } else { job.margins.left }
  y = if at_bottom { job.sheet.height - job.margins.bottom - height } else { job.margins.top }
  Placement { x, y, width, height, is_turned }
}

// Whether the grids that aren't empty stay inside the margins, and keep the gaps from each other.
pub spec fn has_room_for(job: Job, pattern: CornerPattern) -> Bool {
  is_turned = pattern.is_top_left_turned
  grids = [pattern.top_left, pattern.top_right, pattern.bottom_right, pattern.bottom_left]
  footprints = [
    footprint(job, grids[0], is_turned, false, false),
    footprint(job, grids[1], not is_turned, true, false),
    footprint(job, grids[2], is_turned, true, true),
    footprint(job, grids[3], not is_turned, false, true),
  ]

  every i in 0..4 {
    if grids[i].count() > 0 {
      job.is_inside_margins(footprints[i]) and every j in 0..i {
        if grids[j].count() > 0 { job.gaps.separate(footprints[i], footprints[j]) }
      }
    }
  }
}

// What "Corner patterns" in NOTES.md limits: the squares of the item's longer side in a plain grid.
pub spec fn Job.squares_in_grid(self) -> Int {
  side = max(@item.width, @item.height)
  @plain_grid(side, side)
}

// "Corner patterns" in NOTES.md: no corner pattern that fits has more copies than this.
pub spec fn Job.no_corner_pattern_beats(self, count: Int) -> Bool {
  every pattern: CornerPattern {
    if has_room_for(self, pattern) { pattern.count() <= count }
  }
}

// Whether there's room for a corner pattern with this many copies, or more.
pub spec fn Job.a_corner_pattern_meets(self, count: Int) -> Bool {
  not @no_corner_pattern_beats(count - 1)
}

// The rule would say less if has_room_for were too strict. These bundles are exactly a gap apart.
pub proof fn four_bundles_are_a_corner_pattern(is_top_left_turned: Bool) {
  spec job = Job {
    sheet: Dimensions { width: 2437, height: 2440 },
    item: Dimensions { width: 1300, height: 6 },
    margins: Margins { left: 10, right: 20, top: 15, bottom: 5 },
    gaps: Gaps { horizontal: 3, vertical: 2 },
  }

  spec upright = Grid { columns: 1, rows: 140 }
  spec turned = Grid { columns: 123, rows: 1 }
  spec first = if is_top_left_turned { turned } else { upright }
  spec second = if is_top_left_turned { upright } else { turned }
  claim has_room_for(job, CornerPattern {
    top_left: first,
    top_right: second,
    bottom_right: first,
    bottom_left: second,
    is_top_left_turned,
  })
}

// "Valid copies" in NOTES.md: a copy's image is as far from one margin as the copy is from the
// opposite one.
pub spec fn Job.reflects(self, mirror: Mirror, one: Placement, image: Placement) -> Bool {
  to_right = @sheet.width - @margins.right - (one.x + one.width)
  below = @sheet.height - @margins.bottom - (one.y + one.height)
  (image.width, image.height, image.is_turned) == (one.width, one.height, one.is_turned)
    and image.x == (if mirror == :top_bottom { one.x } else { @margins.left + to_right })
    and image.y == (if mirror == :left_right { one.y } else { @margins.top + below })
}

pub spec fn Placement.is_moved_to(self, other: Placement, across: Int, down: Int) -> Bool {
  (other.width, other.height, other.is_turned) == (@width, @height, @is_turned)
    and other.x == @x + across
    and other.y == @y + down
}

pub spec fn are_moved_by(copies: [Placement], moved: [Placement], across: Int, down: Int) -> Bool {
  moved.size == copies.size and every at, one in copies { one.is_moved_to(moved[at], across, down) }
}

// "Centering" in NOTES.md: these are the same copies in the same order, and each has moved just as
// the first has.
pub spec fn are_moved_together(copies: [Placement], moved: [Placement]) -> Bool {
  if copies.is_empty() or moved.is_empty() { return copies.size == moved.size }
  are_moved_by(copies, moved, moved[0].x - copies[0].x, moved[0].y - copies[0].y)
}

// Whether the outline of these copies is as near to the middle of the sheet as it can be. Each way,
// the outline runs from the start of one copy to the end of another, with all of the rest between.
pub spec fn Job.centers(self, copies: [Placement]) -> Bool {
  every first in copies {
    every last in copies {
      (right, bottom) = (last.x + last.width, last.y + last.height)
      spans_width = every one in copies { first.x <= one.x and one.x + one.width <= right }
      spans_height = every one in copies { first.y <= one.y and one.y + one.height <= bottom }
      (if spans_width {
        are_most_even(first.x, @sheet.width - right, @margins.left, @margins.right)
      })
        and if spans_height {
          are_most_even(first.y, @sheet.height - bottom, @margins.top, @margins.bottom)
        }
    }
  }
}

// Whether no move that stays out of the margins would even out the spaces before and after.
spec fn are_most_even(before: Int, after: Int, margin_before: Int, margin_after: Int) -> Bool {
  every shift in margin_before - before..=after - margin_after {
    not evens_out(before, after, shift)
  }
}

// Whether the move brings the two spaces closer in size, or else puts the odd unit after.
pub spec fn evens_out(before: Int, after: Int, shift: Int) -> Bool {
  (now, moved) = ((before - after).abs(), ((before + shift) - (after - shift)).abs())
  moved < now or (moved == now and shift < 0)
}
