// Why the corners that are tried stand for every corner pattern, and why their grids fit together.

part of corners

// Whether the grids fit. Two neighbors share a side of the room, and two opposite grids have to
// pass each other one way or the other.
spec fn Floor.holds(self, corners: Corners) -> Bool {
  Corners { wide_columns, wide_rows, tall_columns, tall_rows } = corners
  (width, height) = (@room.width, @room.height)
  wide_columns.upper * @wide.width + tall_columns.upper * @tall.width <= width
    and wide_columns.lower * @wide.width + tall_columns.lower * @tall.width <= width
    and wide_rows.upper * @wide.height + tall_rows.lower * @tall.height <= height
    and wide_rows.lower * @wide.height + tall_rows.upper * @tall.height <= height
    and (wide_columns.total() * @wide.width <= width or wide_rows.total() * @wide.height <= height)
    and (tall_columns.total() * @tall.width <= width or tall_rows.total() * @tall.height <= height)
}

// Whether a line of either number of tiles fits in this length.
spec fn Pair.fits(self, pitch: Int, length: Int) -> Bool {
  @upper * pitch <= length and @lower * pitch <= length
}

spec fn Pair.fits_lines(self, space: Pair, side: Int, they_meet: Bool) -> Bool {
  @upper <= space.upper and @lower <= space.lower and if they_meet { @total() <= side }
}

spec fn are_leftovers(counts: [Span], side: Span, long: Pitch, short: Pitch) -> Bool {
  counts.size == side / long + 1
    and every longs, shorts in counts { shorts == (side - longs * long) / short }
}

spec fn Floor.has_leftovers(self, leftovers: Leftovers) -> Bool {
  are_leftovers(leftovers.tall_columns, @room.width, @wide.width, @tall.width)
    and are_leftovers(leftovers.wide_rows, @room.height, @tall.height, @wide.height)
}

// What holds says, in terms of the leftovers.
proof fn grids_fit_leftovers(floor: Floor, leftovers: Leftovers, corners: Corners) {
  spec columns = leftovers.tall_columns
  spec rows = leftovers.wide_rows
  spec wide_columns = corners.wide_columns
  spec wide_rows = corners.wide_rows
  spec tall_columns = corners.tall_columns
  spec tall_rows = corners.tall_rows

  require floor.has_leftovers(leftovers)

  claim if floor.holds(corners) {
    wide_columns.upper < columns.size
      and tall_columns.upper <= columns[wide_columns.upper]
      and wide_columns.lower < columns.size
      and tall_columns.lower <= columns[wide_columns.lower]
      and tall_rows.lower < rows.size
      and wide_rows.upper <= rows[tall_rows.lower]
      and tall_rows.upper < rows.size
      and wide_rows.lower <= rows[tall_rows.upper]
      and (wide_columns.total() < columns.size or wide_rows.total() <= rows[0])
      and (tall_rows.total() < rows.size or tall_columns.total() <= columns[0])
  }
}

// Whether two nested loops have already passed this pair.
spec fn Pair.is_before(self, upper: Int, lower: Int) -> Bool {
  @upper < upper or (@upper == upper and @lower < lower)
}

proof fn regions_fit(floor: Floor, corners: Corners) {
  require floor.holds(corners)
  claim floor.room.is_divided_into(floor.regions(corners))
  claim total_area(floor.regions(corners)) <= floor.room.area()

  spec regions = floor.regions(corners)
  prove regions == [regions[0], regions[1], regions[2], regions[3]]
  areas_fit(floor.room.width, floor.room.height, regions[0], regions[1], regions[2], regions[3])
}

// The four regions go clockwise from the top left.
proof fn areas_fit(width: Int, height: Int, a: Rect, b: Rect, c: Rect, d: Rect) {
  require a.width + b.width <= width, c.width + d.width <= width
  require a.height + d.height <= height, b.height + c.height <= height
  require a.width + c.width <= width or a.height + c.height <= height
  require b.width + d.width <= width or b.height + d.height <= height
  claim a.area() + b.area() + c.area() + d.area() <= width * height
}

proof fn regions_hold_the_grids(job: Job, corners: Corners) {
  require floor_of(job).holds(corners)
  claim tiles_of(job).count_in(floor_of(job).regions(corners)) >= corners.count()

  spec floor = floor_of(job)
  spec regions = floor.regions(corners)
  Corners { wide_columns, wide_rows, tall_columns, tall_rows } = corners
  prove regions == [regions[0], regions[1], regions[2], regions[3]]
  region_holds_grid(tiles_of(job), floor.wide, wide_columns.upper, wide_rows.upper, regions[0])
  region_holds_grid(tiles_of(job), floor.tall, tall_columns.upper, tall_rows.upper, regions[1])
  region_holds_grid(tiles_of(job), floor.wide, wide_columns.lower, wide_rows.lower, regions[2])
  region_holds_grid(tiles_of(job), floor.tall, tall_columns.lower, tall_rows.lower, regions[3])
}

proof fn region_holds_grid(tiles: Tiles, tile: Tile, columns: Span, rows: Span, region: Rect) {
  require tile == tiles.first or tile == tiles.second
  require region.width == columns * tile.width, region.height == rows * tile.height
  claim tiles.grid_count(region.width, region.height) >= columns * rows
}

// An empty grid takes up no room, whatever its other number is.
spec fn shrunk(grid: Grid) -> Grid {
  if grid.count() > 0 { grid } else { Grid { columns: 0, rows: 0 } }
}

// The same grids, mirrored if need be to put a wide one at the top left.
spec fn corners_of(job: Job, pattern: CornerPattern) -> Corners {
  (top_left, top_right) = (shrunk(pattern.top_left), shrunk(pattern.top_right))
  (bottom_left, bottom_right) = (shrunk(pattern.bottom_left), shrunk(pattern.bottom_right))
  if pattern.is_top_left_turned == floor_of(job).wide.is_turned {
    clockwise(top_left, top_right, bottom_right, bottom_left)
  } else {
    clockwise(top_right, top_left, bottom_left, bottom_right)
  }
}

spec fn clockwise(a: Grid, b: Grid, c: Grid, d: Grid) -> Corners {
  Corners {
    wide_columns: Pair { upper: a.columns, lower: c.columns },
    wide_rows: Pair { upper: a.rows, lower: c.rows },
    tall_columns: Pair { upper: b.columns, lower: d.columns },
    tall_rows: Pair { upper: b.rows, lower: d.rows },
  }
}

spec fn Pair.swapped(self) -> Pair { Pair { upper: @lower, lower: @upper } }

spec fn Corners.half_turned(self) -> Corners {
  Corners {
    wide_columns: @wide_columns.swapped(),
    wide_rows: @wide_rows.swapped(),
    tall_columns: @tall_columns.swapped(),
    tall_rows: @tall_rows.swapped(),
  }
}

proof fn pattern_is_corners(job: Job, pattern: CornerPattern) {
  require job.may_turn, has_room_for(job, pattern)
  claim floor_of(job).holds(corners_of(job, pattern))
  claim corners_of(job, pattern).count() == pattern.count()

  spec is_turned = pattern.is_top_left_turned
  spec room = room_of(job)
  spec a = space_for(job, pattern.top_left, is_turned)
  spec b = space_for(job, pattern.top_right, not is_turned)
  spec c = space_for(job, pattern.bottom_right, is_turned)
  spec d = space_for(job, pattern.bottom_left, not is_turned)
  prove a.0 + b.0 <= room.width
  prove c.0 + d.0 <= room.width
  prove a.1 + d.1 <= room.height
  prove b.1 + c.1 <= room.height
  prove a.0 + c.0 <= room.width or a.1 + c.1 <= room.height
  prove b.0 + d.0 <= room.width or b.1 + d.1 <= room.height
}

// The width and height of a grid's tiles.
spec fn space_for(job: Job, grid: Grid, is_turned: Bool) -> (Int, Int) {
  tile = tile_of(job, is_turned)
  (shrunk(grid).columns * tile.width, shrunk(grid).rows * tile.height)
}

proof fn patterns_are_corners(job: Job, count: Int) {
  require every other: Corners {
    if floor_of(job).holds(other) and other.wide_columns.lower <= other.wide_columns.upper {
      other.count() <= count
    }
  }

  claim if job.may_turn { job.no_corner_pattern_beats(count) }

  prove every pattern: CornerPattern {
    if job.may_turn and has_room_for(job, pattern) { pattern.count() <= count }
  } by {
    pattern_is_corners(job, pattern)
    spec corners = corners_of(job, pattern)

    // Either these or their half turn have the more columns in the upper wide grid.
    prove floor_of(job).holds(corners.half_turned())
  }
}
