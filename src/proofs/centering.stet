// Why moving a pattern's blocks moves its copies.

part of pattern

// Whether every block is inside the outline, and one touches each of its sides.
spec fn Outline.is_around(self, job: Job, blocks: [Block]) -> Bool {
  (across, down) = (job.gaps.horizontal, job.gaps.vertical)
  (every block in blocks {
    @left <= block.x
      and block.right(job) - across <= @right
      and @top <= block.y
      and block.bottom(job) - down <= @bottom
  })
    and (any block in blocks { block.x == @left })
    and (any block in blocks { block.right(job) - across == @right })
    and (any block in blocks { block.y == @top })
    and any block in blocks { block.bottom(job) - down == @bottom }
}

spec fn Block.is_moved_to(self, other: Block, across: Int, down: Int) -> Bool {
  (other.columns, other.rows, other.is_turned) == (@columns, @rows, @is_turned)
    and other.x == @x + across
    and other.y == @y + down
}

proof fn row_is_moved(job: Job, block: Block, moved: Block, row: Int, columns: Int) {
  spec across = moved.x - block.x
  spec down = moved.y - block.y

  require block.is_moved_to(moved, across, down),
    0 <= row < block.rows,
    0 <= columns <= block.columns

  claim are_moved_by(
    block.start_of_row(job, row, columns),
    moved.start_of_row(job, row, columns),
    across,
    down,
  )

  if columns > 0 { row_is_moved(job, block, moved, row, columns - 1) }
}

proof fn rows_are_moved(job: Job, block: Block, moved: Block, rows: Int) {
  spec across = moved.x - block.x
  spec down = moved.y - block.y

  require block.is_moved_to(moved, across, down), 0 <= rows <= block.rows

  claim are_moved_by(block.first_rows(job, rows), moved.first_rows(job, rows), across, down)

  if rows > 0 {
    rows_are_moved(job, block, moved, rows - 1)
    row_is_moved(job, block, moved, rows - 1, block.columns)
  }
}

proof fn blocks_are_moved(job: Job, blocks: [Block], moved: [Block], across: Int, down: Int) {
  require moved.size == blocks.size
  require every at, block in blocks { block.is_moved_to(moved[at], across, down) }
  claim are_moved_by(placements_in(job, blocks), placements_in(job, moved), across, down)

  if blocks.last() is some(last) {
    spec at = blocks.size - 1
    blocks_are_moved(job, blocks[..at], moved[..at], across, down)
    rows_are_moved(job, last, moved[at], last.rows)
  }
}
