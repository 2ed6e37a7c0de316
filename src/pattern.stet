// A pattern is a list of plain grids, so it stays small however many copies it has.

import ./division { Division }
import ./job { Job, Placement }
import ./tiles { Rect, room_of, tile_of, tiles_of }

// A plain grid of copies that are exactly the job's gaps apart. Its top left copy is at (x, y).
pub data Block { x: Int, y: Int, columns: Size, rows: Size, is_turned: Bool }

pub fn Block.count(self) -> Int { @columns * @rows }

// Returns one of the block's copies, for the job that the block was made for.
pub fn Block.copy_at(self, job: Job, column: Int, row: Int) -> Placement {
  require 0 <= column < @columns, 0 <= row < @rows

  tile = tile_of(job, @is_turned)
  Placement {
    x: @x + column * tile.width,
    y: @y + row * tile.height,
    width: tile.width - job.gaps.horizontal,
    height: tile.height - job.gaps.vertical,
    is_turned: @is_turned,
  }
}

pub type Pattern { pub readonly job: Job, pub readonly blocks: List<Block> }
  claim every block in @blocks { block.is_in(@job, room_of(@job)) }
  claim every i in 0..@blocks.size {
    every j in 0..i { @blocks[i].avoids(@job, @blocks[j]) }
  }

// Fills the sheet with its best plain grid.
pub fn plain_grid(job: Job) -> Pattern {
  claim result.job == job and job.no_grid_beats(result.size())

  proof tiles.grids_agree(job, false)
  proof tiles.grids_agree(job, true)  // The same goes for the turned grid.
  block = grid_in(job, room_of(job))
  Pattern { job, blocks: if block.count() > 0 { [block] } else { [] } }
}

// Fills each region with its best plain grid.
pub fn fill(job: Job, division: Division) -> Pattern {
  proved require division.room == room_of(job)
  claim result.job == job

  var blocks = List<Block>()
  for at, region in division.regions {
    invariant every block in blocks {
      every later in at..division.regions.size { block.is_outside(job, division.regions[later]) }
    }

    block = grid_in(job, region)
    if block.count() > 0 { blocks.push(block) }
  }

  Pattern { job, blocks }
}

// Takes the other pattern only if it has more copies, so a tie keeps the one that was found first.
pub fn keep_better(edit best: Pattern, take other: Pattern) {
  claim best.job == old best.job or best.job == old other.job
  claim best.size() >= (old best).size()

  if other.count() > best.count() { best = other }
}

// The best plain grid that fits in a region, in its top left corner.
fn grid_in(job: Job, region: Rect) -> Block {
  claim result.is_in(job, region)
  claim result.columns * result.rows == tiles_of(job).grid_count(region.width, region.height)

  tile = tiles_of(job).best_for(region.width, region.height)
  Block {
    x: region.x,
    y: region.y,
    columns: region.width / tile.width,
    rows: region.height / tile.height,
    is_turned: tile.is_turned,
  }
}

pub fn Pattern.count(self) -> Int {
  claim result == @size()

  @blocks.sum(block => block.count())
}

// Lists every copy, block by block and then row by row.
pub fn Pattern.copies(self) -> List<Placement> {
  claim @job.allows(result)
  claim result.size == @size()

  var copies = List<Placement>()
  for at, block in @blocks {
    invariant every one in copies {
      every later in at..@blocks.size { @blocks[later].leaves_clear(@job, one) }
    }

    copies.append(block.copies(@job))
  }

  copies
}

fn Block.copies(self, job: Job) -> List<Placement> {
  proved require @is_in(job, room_of(job))
  claim job.allows(result)
  claim result.size == @columns * @rows
  claim every one in result { @covers(job, one) }

  spec tile = tile_of(job, @is_turned)
  var copies = List<Placement>()
  for row in 0..@rows {
    invariant job.allows(copies) and copies.size == @columns * row
    invariant every one in copies {
      @covers(job, one) and one.y + tile.height <= @y + row * tile.height
    }

    for column in 0..@columns {
      invariant job.allows(copies) and copies.size == @columns * row + column
      invariant every one in copies { @covers(job, one) }
      invariant every one in copies {
        one.y + tile.height <= @y + row * tile.height
          or (one.y == @y + row * tile.height and one.x + tile.width <= @x + column * tile.width)
      }

      copies.push(@copy_at(job, column, row))
    }
  }

  copies
}

// `both` is the same as a half turn.
pub type Mirror = left_right | top_bottom | both

// Mirrors the pattern inside the margins, which stay where they are.
pub fn Pattern.mirrored(self, mirror: Mirror) -> Pattern {
  claim result.job == @job and result.size() == @size()

  Pattern { job: @job, blocks: @blocks.map(block => block.mirrored(@job, mirror)) }
}

fn Block.mirrored(self, job: Job, mirror: Mirror) -> Block {
  (room, tile) = (room_of(job), tile_of(job, @is_turned))
  to_right = room.x + room.width - (@x + @columns * tile.width)
  below = room.y + room.height - (@y + @rows * tile.height)
  match mirror {
    :left_right => Block { ..self, x: room.x + to_right }
    :top_bottom => Block { ..self, y: room.y + below }
    :both => Block { ..self, x: room.x + to_right, y: room.y + below }
  }
}

// The rest of this file is for the claims.

// What count returns.
pub spec fn Pattern.size(self) -> Int { @blocks.sum(block => block.columns * block.rows) }

// Where the block's tiles end, which is one gap past its last copy.
spec fn Block.right(self, job: Job) -> Int { @x + @columns * tile_of(job, @is_turned).width }
spec fn Block.bottom(self, job: Job) -> Int { @y + @rows * tile_of(job, @is_turned).height }

spec fn Block.is_in(self, job: Job, region: Rect) -> Bool {
  (job.may_turn or not @is_turned)
    and region.x <= @x
    and @right(job) <= region.x + region.width
    and region.y <= @y
    and @bottom(job) <= region.y + region.height
}

spec fn Block.is_outside(self, job: Job, region: Rect) -> Bool {
  @right(job) <= region.x
    or region.x + region.width <= @x
    or @bottom(job) <= region.y
    or region.y + region.height <= @y
}

spec fn Block.avoids(self, job: Job, other: Block) -> Bool {
  @right(job) <= other.x
    or other.right(job) <= @x
    or @bottom(job) <= other.y
    or other.bottom(job) <= @y
}

spec fn Block.covers(self, job: Job, one: Placement) -> Bool {
  one.is_turned == @is_turned
    and @x <= one.x
    and one.x + one.width + job.gaps.horizontal <= @right(job)
    and @y <= one.y
    and one.y + one.height + job.gaps.vertical <= @bottom(job)
}

spec fn Block.leaves_clear(self, job: Job, one: Placement) -> Bool {
  @right(job) <= one.x
    or one.x + one.width + job.gaps.horizontal <= @x
    or @bottom(job) <= one.y
    or one.y + one.height + job.gaps.vertical <= @y
}
