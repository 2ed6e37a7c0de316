// Why moving a pattern's blocks moves its copies and their lanes, and why the blocks give the
// copies' outline.

part of pattern

// Whether every copy is inside the outline, and one touches each of its sides.
spec fn Outline.is_around(self, copies: [Placement]) -> Bool {
  (every one in copies {
    @left <= one.x
      and one.x + one.width <= @right
      and @top <= one.y
      and one.y + one.height <= @bottom
  })
    and (any one in copies { one.x == @left })
    and (any one in copies { one.x + one.width == @right })
    and (any one in copies { one.y == @top })
    and any one in copies { one.y + one.height == @bottom }
}

spec fn Outline.is_around_blocks(self, job: Job, blocks: [Block]) -> Bool {
  (across, down) = (job.gaps.horizontal, job.gaps.vertical)
  (every block in blocks {
    @left <= block.x
      and block.right(job) - across <= @right
      and @top <= block.y
      and block.bottom(job) - down <= @bottom
  })
    and (any block in blocks { block.x == @left })
    and (any block in blocks { block.right(job) - across == @right })
    and (any block in blocks { block.y == @top })
    and any block in blocks { block.bottom(job) - down == @bottom }
}

spec fn Block.is_moved_to(self, other: Block, across: Int, down: Int) -> Bool {
  (other.columns, other.rows, other.is_turned) == (@columns, @rows, @is_turned)
    and other.x == @x + across
    and other.y == @y + down
}

proof fn row_is_moved(job: Job, block: Block, moved: Block, row: Int, columns: Int) {
  spec across = moved.x - block.x
  spec down = moved.y - block.y

  require block.is_moved_to(moved, across, down),
    0 <= row < block.rows,
    0 <= columns <= block.columns

  claim are_moved_by(
    block.start_of_row(job, row, columns),
    moved.start_of_row(job, row, columns),
    across,
    down,
  )

  if columns > 0 { row_is_moved(job, block, moved, row, columns - 1) }
}

proof fn rows_are_moved(job: Job, block: Block, moved: Block, rows: Int) {
  spec across = moved.x - block.x
  spec down = moved.y - block.y

  require block.is_moved_to(moved, across, down), 0 <= rows <= block.rows

  claim are_moved_by(block.first_rows(job, rows), moved.first_rows(job, rows), across, down)

  if rows > 0 {
    rows_are_moved(job, block, moved, rows - 1)
    row_is_moved(job, block, moved, rows - 1, block.columns)
  }
}

proof fn blocks_are_moved(job: Job, blocks: [Block], moved: [Block], across: Int, down: Int) {
  require moved.size == blocks.size
  require every at, block in blocks { block.is_moved_to(moved[at], across, down) }
  claim are_moved_by(placements_in(job, blocks), placements_in(job, moved), across, down)

  if blocks.last() is some(last) {
    spec at = blocks.size - 1
    blocks_are_moved(job, blocks[..at], moved[..at], across, down)
    rows_are_moved(job, last, moved[at], last.rows)
  }
}

proof fn moved_group_is_locked(
  group: [Placement],
  moved: [Placement],
  across: Int,
  down: Int,
  gaps: Gaps,
) {
  require are_locked(group, gaps)
  require every one in group {
    any other in moved { one.is_moved_to(other, across, down) }
  }

  require every other in moved {
    any one in group { one.is_moved_to(other, across, down) }
  }

  claim are_locked(moved, gaps)

  prove every lane: Lane { not lane.divides(moved, gaps) } by {
    spec shift = if lane.direction == :vertical { across } else { down }
    prove not Lane { ..lane, position: lane.position - shift }.divides(group, gaps)
  }
}

proof fn moving_keeps_locks(
  copies: [Placement],
  moved: [Placement],
  across: Int,
  down: Int,
  gaps: Gaps,
) {
  require are_moved_by(copies, moved, across, down)
  claim if can_be_guillotined(moved, gaps) { can_be_guillotined(copies, gaps) }

  prove every group: Arrangement {
    if are_among(group.copies, copies) and are_locked(group.copies, gaps) {
      not can_be_guillotined(moved, gaps)
    }
  } by {
    spec moved_group = Arrangement {
      copies: moved.filter(other => group.copies.any(one => one.is_moved_to(other, across, down))),
    }

    moved_group_is_locked(group.copies, moved_group.copies, across, down, gaps)
  }
}

proof fn blocks_have_copy(job: Job, blocks: [Block], at: Int, column: Int, row: Int) {
  require 0 <= at < blocks.size, 0 <= column < blocks[at].columns, 0 <= row < blocks[at].rows
  claim placements_in(job, blocks).has(blocks[at].copy_at(job, column, row))

  if at < blocks.size - 1 {
    blocks_have_copy(job, blocks[..blocks.size - 1], at, column, row)
  } else {
    rows_have_copy(job, blocks[at], column, row, blocks[at].rows)
  }
}

// A block's first and last copies touch all four of its sides.
proof fn outline_is_around_copies(pattern: Pattern, outline: Outline) {
  spec job = pattern.job
  spec copies = pattern.placements()

  require outline.is_around_blocks(job, pattern.blocks)

  claim outline.is_around(copies)

  copies_are_in_blocks(job, pattern.blocks)
  prove every at, block in pattern.blocks {
    copies.has(block.copy_at(job, 0, 0))
      and copies.has(block.copy_at(job, block.columns - 1, block.rows - 1))
  } by {
    blocks_have_copy(job, pattern.blocks, at, 0, 0)

    // The last copy is there for the same reason as the first.
    blocks_have_copy(job, pattern.blocks, at, block.columns - 1, block.rows - 1)
  }
}
