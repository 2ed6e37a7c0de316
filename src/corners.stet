// Finds the best corner pattern, which is a plain grid in each corner of the room. That suits long,
// thin items, which have so many positions that the search may never reach a pinwheel.
// corner_rule.stet decides when this is done.
//
//          +--------+------+
//          |  wide  |      |
//          +------+-+ tall |
//          |      | |      |
//          | tall +-+------+
//          |      |  wide  |
//          +------+--------+
//
// Only a few tiles fit end to end, however thin they are. So this tries each number of columns for
// the wide tiles and of rows for the tall ones, and works out how thick the grids can then be.

part proofs/corners

import ./division { Division }
import ./job { CornerPattern, Grid, Job, has_room_for }
import ./tiles { Pitch, Rect, Span, Tile, Tiles, room_of, tile_of, tiles_of, total_area }

// A number for each of two grids in opposite corners.
data Pair { upper: Span = 0, lower: Span = 0 }

// The grids of wide tiles are at the top left and the bottom right. A pattern that has them in the
// other two corners is a mirror image of one of these.
data Corners {
  wide_columns: Pair = Pair {},
  wide_rows: Pair = Pair {},
  tall_columns: Pair = Pair {},
  tall_rows: Pair = Pair {},
}

// The room, and the two ways that a tile can lie in it.
data Floor { room: Rect, wide: Tile, tall: Tile }

// For each number of tiles that fit end to end along one side of the room, how many turned ones fit
// in the rest of it. Looking that up is quicker than dividing for every pattern.
data Leftovers { tall_columns: List<Span>, wide_rows: List<Span> }

// The work grows with the square of job.squares_in_grid(), unless that's 0.
pub fn corner_grids(job: Job) -> Division {
  claim result.room == room_of(job)
  claim if job.may_turn {
    job.no_corner_pattern_beats(tiles_of(job).count_in(result.regions))
  }

  floor = floor_of(job)
  corners = floor.best_corners()
  proof patterns_are_corners(job, corners.count())
  proof regions_fit(floor, corners)
  proof regions_hold_the_grids(job, corners)
  Division.of(floor.room, floor.regions(corners))
}

fn floor_of(job: Job) -> Floor {
  (first, second) = (tiles_of(job).first, tiles_of(job).second)
  (wide, tall) = if first.width >= second.width { (first, second) } else { (second, first) }
  Floor { room: room_of(job), wide, tall }
}

// A half turn swaps the two wide grids, so the upper one may as well have the more columns.
fn Floor.best_corners(self) -> Corners {
  claim @holds(result)
  claim every other: Corners {
    if @holds(other) and other.wide_columns.lower <= other.wide_columns.upper {
      other.count() <= result.count()
    }
  }

  leftovers = Leftovers {
    tall_columns: leftovers_along(@room.width, @wide.width, @tall.width),
    wide_rows: leftovers_along(@room.height, @tall.height, @wide.height),
  }

  var best = Corners {}, most: i128 = 0
  for upper in 0..@room.width / @wide.width + 1 {
    invariant most == best.count()

    for lower in 0..upper + 1 {
      invariant every other: Corners {
        if @holds(other)
            and other.wide_columns.lower <= other.wide_columns.upper
            and other.wide_columns.is_before(upper, lower) {
          other.count() <= best.count()
        }
      }

      corners = @best_with(leftovers, Pair { upper, lower })
      if corners.count() > most { (best, most) = (corners, corners.count()) }
    }
  }

  best
}

fn leftovers_along(side: Span, long: Pitch, short: Pitch) -> List<Span> {
  claim are_leftovers(result, side, long, short)

  List.filled_by(side / long + 1, count => (side - count * long) / short)
}

// This is inline because a long roll calls it millions of times, with just four patterns to try.
inline fn Floor.best_with(self, leftovers: Leftovers, wide_columns: Pair) -> Corners {
  proved require @has_leftovers(leftovers)
  proved require wide_columns.fits(@wide.width, @room.width)
  claim @holds(result)
  claim every other: Corners {
    if @holds(other) and other.wide_columns == wide_columns { other.count() <= result.count() }
  }

  var best = Corners {}, most: i128 = 0
  for upper in 0..leftovers.wide_rows.size {
    invariant most == best.count()

    for lower in 0..leftovers.wide_rows.size {
      invariant every other: Corners {
        if @holds(other)
            and other.wide_columns == wide_columns
            and other.tall_rows.is_before(upper, lower) {
          other.count() <= best.count()
        }
      }

      corners = @thickest(leftovers, wide_columns, Pair { upper, lower })
      if corners.count() > most { (best, most) = (corners, corners.count()) }
    }
  }

  best
}

// Each grid grows until it meets its neighbor, or the opposite grid if the two reach past each
// other.
inline fn Floor.thickest(
  self,
  leftovers: Leftovers,
  wide_columns: Pair,
  tall_rows: Pair,
) -> Corners {
  proved require @has_leftovers(leftovers)
  proved require wide_columns.fits(@wide.width, @room.width)
  proved require tall_rows.fits(@tall.height, @room.height)
  claim @holds(result)
  claim every other: Corners {
    if @holds(other) and other.wide_columns == wide_columns and other.tall_rows == tall_rows {
      other.count() <= result.count()
    }
  }

  (columns, rows) = (leftovers.tall_columns, leftovers.wide_rows)
  across = Pair { upper: columns[wide_columns.upper], lower: columns[wide_columns.lower] }
  down = Pair { upper: rows[tall_rows.lower], lower: rows[tall_rows.upper] }
  wide_ones_meet = wide_columns.total() >= columns.size
  tall_ones_meet = tall_rows.total() >= rows.size
  prove every other: Corners {
    if @holds(other) and other.wide_columns == wide_columns and other.tall_rows == tall_rows {
      other.wide_rows.fits_lines(down, rows[0], wide_ones_meet)
        and other.tall_columns.fits_lines(across, columns[0], tall_ones_meet)
    }
  } by {
    grids_fit_leftovers(self, leftovers, other)
  }

  Corners {
    wide_columns,
    wide_rows: most_lines(wide_columns, down, rows[0], wide_ones_meet),
    tall_columns: most_lines(tall_rows, across, columns[0], tall_ones_meet),
    tall_rows,
  }
}

// The best number of lines for two opposite grids, given the most that each has space for. If they
// meet then they also share the whole side, and the one with the longer lines takes all that it
// can.
inline fn most_lines(lengths: Pair, space: Pair, side: Span, they_meet: Bool) -> Pair {
  proved require space.upper <= side and space.lower <= side
  claim result.fits_lines(space, side, they_meet)
  claim every other: Pair {
    if other.fits_lines(space, side, they_meet) { other.times(lengths) <= result.times(lengths) }
  }

  if not they_meet {
    space
  } else if lengths.upper >= lengths.lower {
    Pair { ..space, lower: min(space.lower, side - space.upper) }
  } else {
    Pair { ..space, upper: min(space.upper, side - space.lower) }
  }
}

// Without `inline` on these three, a development build takes over twice as long.
inline fn Pair.total(self) -> Int { @upper + @lower }

inline fn Pair.times(self, other: Pair) -> Int { @upper * other.upper + @lower * other.lower }

inline fn Corners.count(self) -> i128 {
  i128(@wide_rows.times(@wide_columns)) + @tall_columns.times(@tall_rows)
}

// The space that each grid takes up, clockwise from the top left.
fn Floor.regions(self, corners: Corners) -> List<Rect> {
  proved require @holds(corners)

  Corners { wide_columns, wide_rows, tall_columns, tall_rows } = corners
  [
    @in_corner(wide_columns.upper * @wide.width, wide_rows.upper * @wide.height, false, false),
    @in_corner(tall_columns.upper * @tall.width, tall_rows.upper * @tall.height, true, false),
    @in_corner(wide_columns.lower * @wide.width, wide_rows.lower * @wide.height, true, true),
    @in_corner(tall_columns.lower * @tall.width, tall_rows.lower * @tall.height, false, true),
  ]
}

fn Floor.in_corner(self, width: Span, height: Span, at_right: Bool, at_bottom: Bool) -> Rect {
  require width <= @room.width, height <= @room.height

  x = if at_right { @room.x + @room.width - width } else { @room.x }
  y = if at_bottom { @room.y + @room.height - height } else { @room.y }
  Rect { x, y, width, height }
}
