// Restates a job without its margins and gaps.
//
// A tile is a copy together with the gap to its right and the gap below it. The room is the sheet
// inside its margins, with one more gap at the right and at the bottom. Copies then keep their
// margins and gaps exactly when their tiles stay in the room and don't overlap.

import ./job { Job, Length, Side, in_line, max_length }

pub type Span = Int where 0 <= it <= 2 * max_length
pub type Pitch = Int where 1 <= it <= 2 * max_length

pub data Tile { width: Pitch, height: Pitch, is_turned: Bool }

// The ways that a copy can lie. If there's only one, it's here twice.
pub data Tiles { first: Tile, second: Tile }

pub data Rect { x: Span, y: Span, width: Span, height: Span }
  where x + width <= 2 * max_length, y + height <= 2 * max_length

pub fn tile_of(job: Job, is_turned: Bool) -> Tile {
  (width, height) = if is_turned {
    (job.item.height, job.item.width)
  } else {
    (job.item.width, job.item.height)
  }

  Tile { width: width + job.gaps.horizontal, height: height + job.gaps.vertical, is_turned }
}

// Margins that meet or cross leave only the extra gap, which is too small for any tile.
pub fn room_of(job: Job) -> Rect {
  Rect {
    x: job.margins.left,
    y: job.margins.top,
    width: max(job.sheet.width - job.margins.left - job.margins.right, 0) + job.gaps.horizontal,
    height: max(job.sheet.height - job.margins.top - job.margins.bottom, 0) + job.gaps.vertical,
  }
}

pub fn tiles_of(job: Job) -> Tiles {
  Tiles { first: tile_of(job, false), second: tile_of(job, job.may_turn) }
}

// The number of these tiles in a plain grid of the given size.
pub fn Tile.grid_count(self, width: Span, height: Span) -> Int {
  claim 0 <= result <= width * height

  (width / @width) * (height / @height)
}

// The tile whose plain grid holds more, or the first if they tie.
pub fn Tiles.best_for(self, width: Span, height: Span) -> Tile {
  if @second.grid_count(width, height) > @first.grid_count(width, height) {
    @second
  } else {
    @first
  }
}

// Leaves out a tile that's too large for the given size.
pub fn Tiles.that_fit(self, width: Span, height: Span) -> Tiles {
  if @first.width > width or @first.height > height { return Tiles { ..self, first: @second } }
  if @second.width > width or @second.height > height { return Tiles { ..self, second: @first } }
  self
}

// The number of tiles in the better plain grid.
pub fn Tiles.grid_count(self, width: Span, height: Span) -> Int {
  max(@first.grid_count(width, height), @second.grid_count(width, height))
}

// The number of tiles if each region holds its better plain grid.
pub spec fn Tiles.count_in(self, regions: [Rect]) -> Int {
  regions.sum(region => @grid_count(region.width, region.height))
}

pub spec fn Rect.area(self) -> Int { @width * @height }

pub spec fn total_area(regions: [Rect]) -> Int { regions.sum(region => region.area()) }

pub spec fn Rect.contains(self, inner: Rect) -> Bool {
  @x <= inner.x
    and inner.x + inner.width <= @x + @width
    and @y <= inner.y
    and inner.y + inner.height <= @y + @height
}

pub spec fn Rect.avoids(self, other: Rect) -> Bool {
  @x + @width <= other.x
    or other.x + other.width <= @x
    or @y + @height <= other.y
    or other.y + other.height <= @y
}

// Whether the regions are all inside this rectangle, and none overlaps another.
pub spec fn Rect.is_divided_into(self, regions: [Rect]) -> Bool {
  (every region in regions { @contains(region) }) and every i in 0..regions.size {
    every j in 0..i { regions[i].avoids(regions[j]) }
  }
}

// A grid of tiles in the room has as many copies as the plain grid that the job's rules describe.
pub proof fn grids_agree(job: Job, is_turned: Bool) {
  spec width = if is_turned { job.item.height } else { job.item.width }
  spec height = if is_turned { job.item.width } else { job.item.height }
  spec room = room_of(job)
  claim tile_of(job, is_turned).grid_count(room.width, room.height) == job.plain_grid(width, height)

  lines_agree(job.sheet.width - job.margins.left - job.margins.right, width, job.gaps.horizontal)

  // The rows agree for the same reason as the columns.
  lines_agree(job.sheet.height - job.margins.top - job.margins.bottom, height, job.gaps.vertical)
}

pub proof fn lines_agree(length: Int, side: Side, gap: Length) {
  claim in_line(length, side, gap) == (max(length, 0) + gap) / (side + gap)
}
