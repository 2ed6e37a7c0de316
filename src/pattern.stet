// A pattern is a list of plain grids, so it stays small however many copies it has.

part pattern/centering, pattern/mirroring, proofs/grids, proofs/pattern

import ./cuts { cuts_for }
import ./division { Division, Group, can_be_parted, is_tile_in }
import ./guillotine { Lane, are_among, are_locked, can_be_guillotined, least_width, paper_of }
import ./job {
  Arrangement, Cut, Direction, Gaps, Job, Length, Mirror, Placement, are_moved_by,
  are_moved_together, evens_out, max_length,
}
import ./tiles { Rect, Span, room_of, tile_of, tiles_of }

// A plain grid of copies that are exactly the job's gaps apart. Its top left copy is at (x, y).
pub data Block { x: Span, y: Span, columns: Span, rows: Span, is_turned: Bool }

pub fn Block.count(self) -> Int { @columns * @rows }

// This is private because any job but the block's own would give wrong positions.
fn Block.copy_at(self, job: Job, column: Int, row: Int) -> Placement {
  require 0 <= column < @columns, 0 <= row < @rows

  tile = tile_of(job, @is_turned)
  Placement {
    x: @x + column * tile.width,
    y: @y + row * tile.height,
    width: tile.width - job.gaps.horizontal,
    height: tile.height - job.gaps.vertical,
    is_turned: @is_turned,
  }
}

pub type Pattern { pub readonly job: Job, pub readonly blocks: List<Block> }
  claim every block in @blocks { block.is_in(@job, room_of(@job)) }
  claim every block in @blocks { block.columns > 0 and block.rows > 0 }
  claim every i in 0..@blocks.size {
    every j in 0..i { @blocks[i].avoids(@job, @blocks[j]) }
  }
  claim @size() <= room_of(@job).area()  // So the count fits in an Int.

// Fills the sheet with its best plain grid.
pub fn plain_grid(job: Job) -> Pattern {
  claim result.job == job and job.no_grid_beats(result.size())
  claim result.yields_to_grids() and result.can_be_guillotined()

  proof tiles.grids_agree(job, false)
  proof tiles.grids_agree(job, true)  // The same goes for the turned grid.
  block = grid_in(job, room_of(job))
  grid = Pattern { job, blocks: if block.count() > 0 { [block] } else { [] } }
  proof grids_can_be_guillotined(grid, Division(room_of(job)))
  grid
}

// Fills each region with its best plain grid.
pub fn fill(job: Job, division: Division) -> Pattern {
  proved require division.room == room_of(job)
  claim result.job == job
  claim result.size() == tiles_of(job).count_in(division.regions)
  claim if can_be_parted(division.regions) { result.can_be_guillotined() }

  var blocks = List<Block>()
  for at, region in division.regions {
    invariant every block in blocks {
      every later in at..division.regions.size { block.is_outside(job, division.regions[later]) }
    }

    invariant are_grids_in(job, blocks, division.regions)
    invariant blocks.sum(block => block.columns * block.rows)
      == tiles_of(job).count_in(division.regions[..at])
    invariant tiles_of(job).count_in(division.regions[..at])
      <= tiles.total_area(division.regions[..at])

    block = grid_in(job, region)
    if block.count() > 0 { blocks.push(block) }
  }

  filled = Pattern { job, blocks }
  proof grids_can_be_guillotined(filled, division)
  filled
}

// Takes the other pattern only if it has more copies, so a tie keeps the one that was found first.
pub fn keep_better(edit best: Pattern, take other: Pattern) {
  claim best == if (old other).size() > (old best).size() { old other } else { old best }

  if other.count() > best.count() { best = other }
}

// The best plain grid that fits in a region, in its top left corner.
fn grid_in(job: Job, region: Rect) -> Block {
  claim result.is_in(job, region)
  claim result.is_turned == tiles_of(job).best_for(region.width, region.height).is_turned
  claim result.columns * result.rows == tiles_of(job).grid_count(region.width, region.height)

  tile = tiles_of(job).best_for(region.width, region.height)
  Block {
    x: region.x,
    y: region.y,
    columns: region.width / tile.width,
    rows: region.height / tile.height,
    is_turned: tile.is_turned,
  }
}

pub fn Pattern.count(self) -> Int {
  claim result == @size()

  var count = 0
  for block in @blocks { count += block.count() }

  count
}

// Returns one copy. The block is an index into blocks, and all three numbers count from 0.
pub fn Pattern.copy_at(self, block: Int, column: Int, row: Int) -> Placement {
  require 0 <= block < @blocks.size
  require 0 <= column < @blocks[block].columns, 0 <= row < @blocks[block].rows
  claim result == @blocks[block].copy_at(@job, column, row)  // As in placements and copies.

  @blocks[block].copy_at(@job, column, row)
}

// Lists every copy, block by block and then row by row.
pub fn Pattern.copies(self) -> List<Placement> {
  claim result == @placements()
  claim @job.allows(result)
  claim result.size == @size()

  proof blocks_keep_the_rules(self)
  var copies = List<Placement>()
  for block in @blocks { copies.append(block.copies(@job)) }

  copies
}

fn Block.copies(self, job: Job) -> List<Placement> {
  claim result == @first_rows(job, @rows)

  var copies = List<Placement>()
  for row in 0..@rows {
    for column in 0..@columns { copies.push(@copy_at(job, column, row)) }
  }

  copies
}

// Lists a guillotine's cuts by stage, then position, then start. Returns none if the pattern can't
// be guillotined.
pub fn Pattern.cuts(self) -> List<Cut>? {
  claim (result is not none) == @can_be_guillotined()
  claim if result is some(list) { guillotine.free_the_copies(list, @job, @placements()) }
  claim if result is some(list) { guillotine.are_sorted(list) }

  cuts_for(@job, @copies())
}

// The rest of this file is for the claims.

// What count returns.
pub spec fn Pattern.size(self) -> Int { @blocks.sum(block => block.columns * block.rows) }

// What copy_at gives for every column and row of every block, even if that's too much to list.
pub spec fn Pattern.placements(self) -> [Placement] { placements_in(@job, @blocks) }

pub spec fn Pattern.can_be_guillotined(self) -> Bool {
  can_be_guillotined(@placements(), @job.gaps)
}

spec fn placements_in(job: Job, blocks: [Block]) -> [Placement] {
  last = blocks.last() else return []
  placements_in(job, blocks[..blocks.size - 1]) + last.first_rows(job, last.rows)
}

spec fn Block.first_rows(self, job: Job, rows: Int) -> [Placement] {
  require rows <= @rows

  if rows <= 0 {
    []
  } else {
    @first_rows(job, rows - 1) + @start_of_row(job, rows - 1, @columns)
  }
}

spec fn Block.start_of_row(self, job: Job, row: Int, columns: Int) -> [Placement] {
  require 0 <= row < @rows, columns <= @columns

  if columns <= 0 { return [] }
  @start_of_row(job, row, columns - 1) + [@copy_at(job, columns - 1, row)]
}

// "Valid copies" in NOTES.md, for a caller that reads the blocks: for one copy, and for any other
// beside it.
pub proof fn copy_at_keeps_the_rules(pattern: Pattern, at: Size, column: Size, row: Size) {
  require at < pattern.blocks.size
  require column < pattern.blocks[at].columns, row < pattern.blocks[at].rows

  spec job = pattern.job
  spec one = pattern.copy_at(at, column, row)
  claim job.accepts(one)
  claim every other_at, other in pattern.blocks {
    every other_column in 0..other.columns {
      every other_row in 0..other.rows {
        (other_at == at and other_column == column and other_row == row)
          or job.gaps.separate(one, pattern.copy_at(other_at, other_column, other_row))
      }
    }
  }
}

// "Valid copies" and "Count" in NOTES.md, for all of the copies together.
pub proof fn blocks_keep_the_rules(pattern: Pattern) {
  claim pattern.job.allows(pattern.placements())
  claim pattern.placements().size == pattern.size()

  first_blocks_keep_the_rules(pattern, pattern.blocks.size)
}

// If a plain grid would hold as many copies then this is one, and it's upright if that would do.
pub spec fn Pattern.yields_to_grids(self) -> Bool {
  (width, height) = (@job.item.width, @job.item.height)
  if @size() <= @job.plain_grid(width, height) {
    @blocks.size <= 1 and every block in @blocks { not block.is_turned }
  } else if @job.may_turn and @size() <= @job.plain_grid(height, width) {
    @blocks.size == 1
  } else {
    true
  }
}

// Where the block's tiles end, which is one gap past its last copy.
spec fn Block.right(self, job: Job) -> Int { @x + @columns * tile_of(job, @is_turned).width }
spec fn Block.bottom(self, job: Job) -> Int { @y + @rows * tile_of(job, @is_turned).height }

spec fn Block.is_in(self, job: Job, region: Rect) -> Bool {
  (job.may_turn or not @is_turned)
    and region.x <= @x
    and @right(job) <= region.x + region.width
    and region.y <= @y
    and @bottom(job) <= region.y + region.height
}

spec fn Block.is_outside(self, job: Job, region: Rect) -> Bool {
  @right(job) <= region.x
    or region.x + region.width <= @x
    or @bottom(job) <= region.y
    or region.y + region.height <= @y
}

spec fn Block.avoids(self, job: Job, other: Block) -> Bool {
  @right(job) <= other.x
    or other.right(job) <= @x
    or @bottom(job) <= other.y
    or other.bottom(job) <= @y
}
