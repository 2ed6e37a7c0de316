// Why the copies in a pattern's blocks keep the rules.

part of pattern

spec fn Block.covers(self, job: Job, one: Placement) -> Bool {
  one.is_turned == @is_turned
    and @x <= one.x
    and one.x + one.width + job.gaps.horizontal <= @right(job)
    and @y <= one.y
    and one.y + one.height + job.gaps.vertical <= @bottom(job)
}

spec fn Block.leaves_clear(self, job: Job, one: Placement) -> Bool {
  @right(job) <= one.x
    or one.x + one.width + job.gaps.horizontal <= @x
    or @bottom(job) <= one.y
    or one.y + one.height + job.gaps.vertical <= @y
}

proof fn row_keeps_the_rules(job: Job, block: Block, row: Int, columns: Int) {
  require block.is_in(job, room_of(job)), 0 <= row < block.rows, 0 <= columns <= block.columns

  spec copies = block.start_of_row(job, row, columns)
  spec tile = tile_of(job, block.is_turned)
  claim job.allows(copies) and copies.size == columns
  claim every one in copies {
    block.covers(job, one)
      and one.y == block.y + row * tile.height
      and one.x + tile.width <= block.x + columns * tile.width
  }

  if columns > 0 { row_keeps_the_rules(job, block, row, columns - 1) }
}

proof fn rows_keep_the_rules(job: Job, block: Block, rows: Int) {
  require block.is_in(job, room_of(job)), 0 <= rows <= block.rows

  spec copies = block.first_rows(job, rows)
  spec tile = tile_of(job, block.is_turned)
  claim job.allows(copies) and copies.size == block.columns * rows
  claim every one in copies {
    block.covers(job, one) and one.y + tile.height <= block.y + rows * tile.height
  }

  if rows > 0 {
    rows_keep_the_rules(job, block, rows - 1)
    row_keeps_the_rules(job, block, rows - 1, block.columns)
  }
}

proof fn first_blocks_keep_the_rules(pattern: Pattern, count: Int) {
  require 0 <= count <= pattern.blocks.size

  spec job = pattern.job
  spec copies = placements_in(job, pattern.blocks[..count])
  claim job.allows(copies)
  claim copies.size == pattern.blocks[..count].sum(block => block.columns * block.rows)
  claim every one in copies {
    every later in count..pattern.blocks.size { pattern.blocks[later].leaves_clear(job, one) }
  }

  if count > 0 {
    first_blocks_keep_the_rules(pattern, count - 1)
    rows_keep_the_rules(job, pattern.blocks[count - 1], pattern.blocks[count - 1].rows)
  }
}

proof fn rows_have_copy(job: Job, block: Block, column: Int, row: Int, rows: Int) {
  require 0 <= column < block.columns, 0 <= row < rows <= block.rows
  claim block.first_rows(job, rows).has(block.copy_at(job, column, row))

  if row < rows - 1 { rows_have_copy(job, block, column, row, rows - 1) }
}

proof fn blocks_have_copy(job: Job, blocks: [Block], at: Int, column: Int, row: Int) {
  require 0 <= at < blocks.size, 0 <= column < blocks[at].columns, 0 <= row < blocks[at].rows
  claim placements_in(job, blocks).has(blocks[at].copy_at(job, column, row))

  if at < blocks.size - 1 {
    blocks_have_copy(job, blocks[..blocks.size - 1], at, column, row)
  } else {
    rows_have_copy(job, blocks[at], column, row, blocks[at].rows)
  }
}
