// Lists a pattern's copies, and proves that they're valid and are just those in its blocks.

part of pattern

// Returns one copy. The block is an index into blocks, and all three numbers count from 0.
pub fn Pattern.copy_at(self, block: Int, column: Int, row: Int) -> Placement {
  require 0 <= block < @blocks.size
  require 0 <= column < @blocks[block].columns, 0 <= row < @blocks[block].rows
  claim result == @blocks[block].copy_at(@job, column, row)  // As in placements and copies.

  @blocks[block].copy_at(@job, column, row)
}

// This is private because any job but the block's own would give wrong positions.
fn Block.copy_at(self, job: Job, column: Int, row: Int) -> Placement {
  require 0 <= column < @columns, 0 <= row < @rows

  tile = tile_of(job, @is_turned)
  Placement {
    x: @x + column * tile.width,
    y: @y + row * tile.height,
    width: tile.width - job.gaps.horizontal,
    height: tile.height - job.gaps.vertical,
    is_turned: @is_turned,
  }
}

// Lists every copy, block by block and then row by row.
pub fn Pattern.copies(self) -> List<Placement> {
  claim result == @placements()
  claim @job.allows(result)
  claim result.size == @size()

  proof blocks_keep_the_rules(self)
  var copies = List<Placement>()
  for block in @blocks { copies.append(block.copies(@job)) }

  copies
}

fn Block.copies(self, job: Job) -> List<Placement> {
  claim result == @first_rows(job, @rows)

  var copies = List<Placement>()
  for row in 0..@rows {
    for column in 0..@columns { copies.push(@copy_at(job, column, row)) }
  }

  copies
}

// What copy_at gives for every column and row of every block, even if that's too much to list.
pub spec fn Pattern.placements(self) -> [Placement] { placements_in(@job, @blocks) }

spec fn placements_in(job: Job, blocks: [Block]) -> [Placement] {
  last = blocks.last() else return []
  placements_in(job, blocks[..blocks.size - 1]) + last.first_rows(job, last.rows)
}

spec fn Block.first_rows(self, job: Job, rows: Int) -> [Placement] {
  require rows <= @rows

  if rows <= 0 {
    []
  } else {
    @first_rows(job, rows - 1) + @start_of_row(job, rows - 1, @columns)
  }
}

spec fn Block.start_of_row(self, job: Job, row: Int, columns: Int) -> [Placement] {
  require 0 <= row < @rows, columns <= @columns

  if columns <= 0 { return [] }
  @start_of_row(job, row, columns - 1) + [@copy_at(job, columns - 1, row)]
}

// Why each copy in a block is listed.

proof fn rows_have_copy(job: Job, block: Block, column: Int, row: Int, rows: Int) {
  require 0 <= column < block.columns, 0 <= row < rows <= block.rows
  claim block.first_rows(job, rows).has(block.copy_at(job, column, row))

  if row < rows - 1 { rows_have_copy(job, block, column, row, rows - 1) }
}

proof fn blocks_have_copy(job: Job, blocks: [Block], at: Int, column: Int, row: Int) {
  require 0 <= at < blocks.size, 0 <= column < blocks[at].columns, 0 <= row < blocks[at].rows
  claim placements_in(job, blocks).has(blocks[at].copy_at(job, column, row))

  if at < blocks.size - 1 {
    blocks_have_copy(job, blocks[..blocks.size - 1], at, column, row)
  } else {
    rows_have_copy(job, blocks[at], column, row, blocks[at].rows)
  }
}

// Why each copy that's listed is in a block.

spec fn Block.has(self, job: Job, one: Placement) -> Bool {
  any row in 0..@rows {
    any column in 0..@columns { one == @copy_at(job, column, row) }
  }
}

proof fn row_is_in_block(job: Job, block: Block, row: Int, columns: Int) {
  require 0 <= row < block.rows, 0 <= columns <= block.columns
  claim every one in block.start_of_row(job, row, columns) { block.has(job, one) }

  if columns > 0 { row_is_in_block(job, block, row, columns - 1) }
}

proof fn rows_are_in_block(job: Job, block: Block, rows: Int) {
  require 0 <= rows <= block.rows
  claim every one in block.first_rows(job, rows) { block.has(job, one) }

  if rows > 0 {
    rows_are_in_block(job, block, rows - 1)
    row_is_in_block(job, block, rows - 1, block.columns)
  }
}

proof fn copies_are_in_blocks(job: Job, blocks: [Block]) {
  claim every one in placements_in(job, blocks) {
    any block in blocks { block.has(job, one) }
  }

  if blocks.last() is some(last) {
    copies_are_in_blocks(job, blocks[..blocks.size - 1])
    rows_are_in_block(job, last, last.rows)
  }
}

// Why the copies keep the margins and the gaps.

// "Valid copies" in NOTES.md, for a caller that reads the blocks: for one copy, and for any other
// beside it.
pub proof fn copy_at_keeps_the_rules(pattern: Pattern, at: Size, column: Size, row: Size) {
  require at < pattern.blocks.size
  require column < pattern.blocks[at].columns, row < pattern.blocks[at].rows

  spec job = pattern.job
  spec one = pattern.copy_at(at, column, row)
  claim job.accepts(one)
  claim every other_at, other in pattern.blocks {
    every other_column in 0..other.columns {
      every other_row in 0..other.rows {
        (other_at == at and other_column == column and other_row == row)
          or job.gaps.separate(one, pattern.copy_at(other_at, other_column, other_row))
      }
    }
  }
}

// "Valid copies" and "Count" in NOTES.md, for all of the copies together.
pub proof fn blocks_keep_the_rules(pattern: Pattern) {
  claim pattern.job.allows(pattern.placements())
  claim pattern.placements().size == pattern.size()

  first_blocks_keep_the_rules(pattern, pattern.blocks.size)
}

spec fn Block.covers(self, job: Job, one: Placement) -> Bool {
  one.is_turned == @is_turned
    and @x <= one.x
    and one.x + one.width + job.gaps.horizontal <= @right(job)
    and @y <= one.y
    and one.y + one.height + job.gaps.vertical <= @bottom(job)
}

spec fn Block.leaves_clear(self, job: Job, one: Placement) -> Bool {
  @right(job) <= one.x
    or one.x + one.width + job.gaps.horizontal <= @x
    or @bottom(job) <= one.y
    or one.y + one.height + job.gaps.vertical <= @y
}

proof fn row_keeps_the_rules(job: Job, block: Block, row: Int, columns: Int) {
  require block.is_in(job, room_of(job)), 0 <= row < block.rows, 0 <= columns <= block.columns

  spec copies = block.start_of_row(job, row, columns)
  spec tile = tile_of(job, block.is_turned)
  claim job.allows(copies) and copies.size == columns
  claim every one in copies {
    block.covers(job, one)
      and one.y == block.y + row * tile.height
      and one.x + tile.width <= block.x + columns * tile.width
  }

  if columns > 0 { row_keeps_the_rules(job, block, row, columns - 1) }
}

proof fn rows_keep_the_rules(job: Job, block: Block, rows: Int) {
  require block.is_in(job, room_of(job)), 0 <= rows <= block.rows

  spec copies = block.first_rows(job, rows)
  spec tile = tile_of(job, block.is_turned)
  claim job.allows(copies) and copies.size == block.columns * rows
  claim every one in copies {
    block.covers(job, one) and one.y + tile.height <= block.y + rows * tile.height
  }

  if rows > 0 {
    rows_keep_the_rules(job, block, rows - 1)
    row_keeps_the_rules(job, block, rows - 1, block.columns)
  }
}

proof fn first_blocks_keep_the_rules(pattern: Pattern, count: Int) {
  require 0 <= count <= pattern.blocks.size

  spec job = pattern.job
  spec copies = placements_in(job, pattern.blocks[..count])
  claim job.allows(copies)
  claim copies.size == pattern.blocks[..count].sum(block => block.columns * block.rows)
  claim every one in copies {
    every later in count..pattern.blocks.size { pattern.blocks[later].leaves_clear(job, one) }
  }

  if count > 0 {
    first_blocks_keep_the_rules(pattern, count - 1)
    rows_keep_the_rules(job, pattern.blocks[count - 1], pattern.blocks[count - 1].rows)
  }
}
