// Why the copies in a pattern's blocks keep the rules, and why mirroring the blocks reflects them.

part of pattern

spec fn Block.covers(self, job: Job, one: Placement) -> Bool {
  one.is_turned == @is_turned
    and @x <= one.x
    and one.x + one.width + job.gaps.horizontal <= @right(job)
    and @y <= one.y
    and one.y + one.height + job.gaps.vertical <= @bottom(job)
}

spec fn Block.leaves_clear(self, job: Job, one: Placement) -> Bool {
  @right(job) <= one.x
    or one.x + one.width + job.gaps.horizontal <= @x
    or @bottom(job) <= one.y
    or one.y + one.height + job.gaps.vertical <= @y
}

proof fn row_keeps_the_rules(job: Job, block: Block, row: Int, columns: Int) {
  require block.is_in(job, room_of(job)), 0 <= row < block.rows, 0 <= columns <= block.columns

  spec copies = block.start_of_row(job, row, columns)
  spec tile = tile_of(job, block.is_turned)
  claim job.allows(copies) and copies.size == columns
  claim every one in copies {
    block.covers(job, one)
      and one.y == block.y + row * tile.height
      and one.x + tile.width <= block.x + columns * tile.width
  }

  if columns > 0 { row_keeps_the_rules(job, block, row, columns - 1) }
}

proof fn rows_keep_the_rules(job: Job, block: Block, rows: Int) {
  require block.is_in(job, room_of(job)), 0 <= rows <= block.rows

  spec copies = block.first_rows(job, rows)
  spec tile = tile_of(job, block.is_turned)
  claim job.allows(copies) and copies.size == block.columns * rows
  claim every one in copies {
    block.covers(job, one) and one.y + tile.height <= block.y + rows * tile.height
  }

  if rows > 0 {
    rows_keep_the_rules(job, block, rows - 1)
    row_keeps_the_rules(job, block, rows - 1, block.columns)
  }
}

proof fn first_blocks_keep_the_rules(pattern: Pattern, count: Int) {
  require 0 <= count <= pattern.blocks.size

  spec job = pattern.job
  spec copies = placements_in(job, pattern.blocks[..count])
  claim job.allows(copies)
  claim copies.size == pattern.blocks[..count].sum(block => block.columns * block.rows)
  claim every one in copies {
    every later in count..pattern.blocks.size { pattern.blocks[later].leaves_clear(job, one) }
  }

  if count > 0 {
    first_blocks_keep_the_rules(pattern, count - 1)
    rows_keep_the_rules(job, pattern.blocks[count - 1], pattern.blocks[count - 1].rows)
  }
}

// A mirrored block has the same rows and columns, though they may be in the opposite order.
proof fn row_is_reflected(job: Job, block: Block, mirror: Mirror, row: Int, columns: Int) {
  require block.is_in(job, room_of(job)), 0 <= row < block.rows, 0 <= columns <= block.columns

  spec image = block.mirrored(job, mirror)
  claim are_reflected(
    job,
    mirror,
    block.start_of_row(job, row, columns),
    image.first_rows(job, image.rows),
  )

  if columns > 0 {
    row_is_reflected(job, block, mirror, row, columns - 1)
    image_column = if mirror == :top_bottom { columns - 1 } else { block.columns - columns }
    image_row = if mirror == :left_right { row } else { block.rows - 1 - row }
    rows_have_copy(job, image, image_column, image_row, image.rows)
  }
}

proof fn rows_are_reflected(job: Job, block: Block, mirror: Mirror, rows: Int) {
  require block.is_in(job, room_of(job)), 0 <= rows <= block.rows

  spec image = block.mirrored(job, mirror)
  claim are_reflected(job, mirror, block.first_rows(job, rows), image.first_rows(job, image.rows))

  if rows > 0 {
    rows_are_reflected(job, block, mirror, rows - 1)
    row_is_reflected(job, block, mirror, rows - 1, block.columns)
  }
}

proof fn blocks_are_reflected(pattern: Pattern, image: Pattern, mirror: Mirror, count: Int) {
  spec job = pattern.job

  require 0 <= count <= pattern.blocks.size, image.blocks.size == pattern.blocks.size
  require every at, block in pattern.blocks { image.blocks[at] == block.mirrored(job, mirror) }

  claim are_reflected(
    job,
    mirror,
    placements_in(job, pattern.blocks[..count]),
    placements_in(job, image.blocks[..count]),
  )

  if count > 0 {
    blocks_are_reflected(pattern, image, mirror, count - 1)
    rows_are_reflected(job, pattern.blocks[count - 1], mirror, pattern.blocks[count - 1].rows)
  }
}

proof fn rows_have_copy(job: Job, block: Block, column: Int, row: Int, rows: Int) {
  require 0 <= column < block.columns, 0 <= row < rows <= block.rows
  claim block.first_rows(job, rows).has(block.copy_at(job, column, row))

  if row < rows - 1 { rows_have_copy(job, block, column, row, rows - 1) }
}
