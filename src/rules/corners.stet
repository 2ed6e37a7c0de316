// The words that the claims use for "Corner patterns" in NOTES.md.

part of job

// A plain grid's size in copies. It's empty if either number is 0.
pub spec data Grid { columns: Length, rows: Length }

// A plain grid in each corner inside the margins. They're upright and turned by turns.
pub spec data CornerPattern {
  top_left: Grid,
  top_right: Grid,
  bottom_right: Grid,
  bottom_left: Grid,
  is_top_left_turned: Bool,
}

pub spec fn Grid.count(self) -> Int { @columns * @rows }

pub spec fn CornerPattern.count(self) -> Int {
  @top_left.count() + @top_right.count() + @bottom_right.count() + @bottom_left.count()
}

// The space that a whole grid takes up in one of the corners. It's given as if it were one large
// copy, so that the rules for copies can be applied to it.
pub spec fn footprint(
  job: Job,
  grid: Grid,
  is_turned: Bool,
  at_right: Bool,
  at_bottom: Bool,
) -> Placement {
  copy_width = if is_turned { job.item.height } else { job.item.width }
  copy_height = if is_turned { job.item.width } else { job.item.height }
  width = grid.columns * (copy_width + job.gaps.horizontal) - job.gaps.horizontal
  height = grid.rows * (copy_height + job.gaps.vertical) - job.gaps.vertical
  x = if at_right { job.sheet.width - job.margins.right - width } else { job.margins.left }
  y = if at_bottom { job.sheet.height - job.margins.bottom - height } else { job.margins.top }
  Placement { x, y, width, height, is_turned }
}

// Whether the grids that aren't empty stay inside the margins, and keep the gaps from each other.
pub spec fn has_room_for(job: Job, pattern: CornerPattern) -> Bool {
  is_turned = pattern.is_top_left_turned
  grids = [pattern.top_left, pattern.top_right, pattern.bottom_right, pattern.bottom_left]
  footprints = [
    footprint(job, grids[0], is_turned, false, false),
    footprint(job, grids[1], not is_turned, true, false),
    footprint(job, grids[2], is_turned, true, true),
    footprint(job, grids[3], not is_turned, false, true),
  ]

  every i in 0..4 {
    if grids[i].count() > 0 {
      job.is_inside_margins(footprints[i]) and every j in 0..i {
        if grids[j].count() > 0 { job.gaps.separate(footprints[i], footprints[j]) }
      }
    }
  }
}

// What the rule limits: the squares of the item's longer side in a plain grid.
pub spec fn Job.squares_in_grid(self) -> Int {
  side = max(@item.width, @item.height)
  @plain_grid(side, side)
}

// No corner pattern that fits has more copies than this.
pub spec fn Job.no_corner_pattern_beats(self, count: Int) -> Bool {
  every pattern: CornerPattern {
    if has_room_for(self, pattern) { pattern.count() <= count }
  }
}

// Whether there's room for a corner pattern with this many copies, or more.
pub spec fn Job.a_corner_pattern_meets(self, count: Int) -> Bool {
  not @no_corner_pattern_beats(count - 1)
}

// The rule would say less if has_room_for were too strict. These bundles are exactly a gap apart.
pub proof fn four_bundles_are_a_corner_pattern(is_top_left_turned: Bool) {
  spec job = Job {
    sheet: Dimensions { width: 2437, height: 2440 },
    item: Dimensions { width: 1300, height: 6 },
    margins: Margins { left: 10, right: 20, top: 15, bottom: 5 },
    gaps: Gaps { horizontal: 3, vertical: 2 },
  }

  spec upright = Grid { columns: 1, rows: 140 }
  spec turned = Grid { columns: 123, rows: 1 }
  spec first = if is_top_left_turned { turned } else { upright }
  spec second = if is_top_left_turned { upright } else { turned }
  claim has_room_for(job, CornerPattern {
    top_left: first,
    top_right: second,
    bottom_right: first,
    bottom_left: second,
    is_top_left_turned,
  })
}
