// Centers a pattern on its sheet, and proves that this moves its copies and their lanes together.

part of pattern

// Moves the copies as a whole, as near to the middle of the sheet as the margins allow.
pub fn Pattern.centered(self) -> Pattern {
  claim result.job == @job and result.size() == @size()
  claim are_moved_together(@placements(), result.placements())
  claim @job.centers(result.placements())
  claim if @job.centers(@placements()) { result == self }
  claim result.can_be_guillotined() == @can_be_guillotined()

  outline = @outline() else return self
  (sheet, margins) = (@job.sheet, @job.margins)
  across = shift_to_middle(outline.left, sheet.width - outline.right, margins.left, margins.right)
  down = shift_to_middle(outline.top, sheet.height - outline.bottom, margins.top, margins.bottom)
  @moved(across, down)
}

// The smallest rectangle around all of the copies, or none if there aren't any.
fn Pattern.outline(self) -> Edges? {
  claim (result is none) == @blocks.is_empty()
  claim if result is some(outline) { is_around(outline, @placements()) }
  claim if result is some(outline) { is_around_blocks(outline, @job, @blocks) }

  var outline = (try @blocks.first()).outline(@job)
  for block in @blocks { outline = outline.joined(block.outline(@job)) }

  proof outline_is_around_copies(self, outline)
  outline
}

fn Block.outline(self, job: Job) -> Edges {
  proved require @is_in(job, room_of(job)), @columns > 0, @rows > 0

  last = @copy_at(job, @columns - 1, @rows - 1)
  Edges { left: @x, right: last.x + last.width, top: @y, bottom: last.y + last.height }
}

// How far to move something that has these spaces before and after it, to even them out without
// entering a margin. An odd unit goes after it.
fn shift_to_middle(
  before: Length,
  after: Length,
  margin_before: Length,
  margin_after: Length,
) -> Int {
  proved require margin_before <= before, margin_after <= after
  claim result == 0 or evens_out(before, after, result)

  space = before + after
  (space / 2).clamp(margin_before, space - margin_after) - before
}

fn Pattern.moved(self, across: Int, down: Int) -> Pattern {
  proved require every block in @blocks { block.can_move(@job, across, down) }
  claim result.job == @job and result.size() == @size()
  claim are_moved_by(@placements(), result.placements(), across, down)
  claim if across == 0 and down == 0 { result == self }
  claim result.can_be_guillotined() == @can_be_guillotined()

  moved = Pattern { job: @job, blocks: @blocks.map(block => block.moved(across, down)) }
  proof blocks_are_moved(@job, @blocks, moved.blocks, across, down)

  // A locked group stays locked when it's moved, and when it's moved back.
  proof moving_keeps_locks(@placements(), moved.placements(), across, down, @job.gaps)
  proof moving_keeps_locks(moved.placements(), @placements(), -across, -down, @job.gaps)
  moved
}

fn Block.moved(self, across: Int, down: Int) -> Block {
  proved require 0 <= @x + across <= max_length, 0 <= @y + down <= max_length

  Block { ..self, x: @x + across, y: @y + down }
}

// "Centering" in NOTES.md.
pub proof fn centering_again_changes_nothing(pattern: Pattern) {
  claim pattern.centered().centered() == pattern.centered()
}

// Why the blocks give the copies' outline.

// Whether every copy is inside the outline, and one touches each of its sides.
spec fn is_around(outline: Edges, copies: [Placement]) -> Bool {
  (every one in copies {
    outline.left <= one.x
      and one.x + one.width <= outline.right
      and outline.top <= one.y
      and one.y + one.height <= outline.bottom
  })
    and (any one in copies { one.x == outline.left })
    and (any one in copies { one.x + one.width == outline.right })
    and (any one in copies { one.y == outline.top })
    and any one in copies { one.y + one.height == outline.bottom }
}

spec fn is_around_blocks(outline: Edges, job: Job, blocks: [Block]) -> Bool {
  (across, down) = (job.gaps.horizontal, job.gaps.vertical)
  (every block in blocks {
    outline.left <= block.x
      and block.right(job) - across <= outline.right
      and outline.top <= block.y
      and block.bottom(job) - down <= outline.bottom
  })
    and (any block in blocks { block.x == outline.left })
    and (any block in blocks { block.right(job) - across == outline.right })
    and (any block in blocks { block.y == outline.top })
    and any block in blocks { block.bottom(job) - down == outline.bottom }
}

// A block's first and last copies touch all four of its sides.
proof fn outline_is_around_copies(pattern: Pattern, outline: Edges) {
  spec job = pattern.job
  spec copies = pattern.placements()

  require is_around_blocks(outline, job, pattern.blocks)

  claim is_around(outline, copies)

  copies_are_in_blocks(job, pattern.blocks)
  prove every at, block in pattern.blocks {
    copies.has(block.copy_at(job, 0, 0))
      and copies.has(block.copy_at(job, block.columns - 1, block.rows - 1))
  } by {
    blocks_have_copy(job, pattern.blocks, at, 0, 0)

    // The last copy is there for the same reason as the first.
    blocks_have_copy(job, pattern.blocks, at, block.columns - 1, block.rows - 1)
  }
}

// Why moving the blocks moves their copies.

spec fn Block.can_move(self, job: Job, across: Int, down: Int) -> Bool {
  room = room_of(job)
  room.x <= @x + across
    and @right(job) + across <= room.x + room.width
    and room.y <= @y + down
    and @bottom(job) + down <= room.y + room.height
}

spec fn Block.is_moved_to(self, other: Block, across: Int, down: Int) -> Bool {
  (other.columns, other.rows, other.is_turned) == (@columns, @rows, @is_turned)
    and other.x == @x + across
    and other.y == @y + down
}

proof fn row_is_moved(job: Job, block: Block, moved: Block, row: Int, columns: Int) {
  spec across = moved.x - block.x
  spec down = moved.y - block.y

  require block.is_moved_to(moved, across, down),
    0 <= row < block.rows,
    0 <= columns <= block.columns

  claim are_moved_by(
    block.start_of_row(job, row, columns),
    moved.start_of_row(job, row, columns),
    across,
    down,
  )

  if columns > 0 { row_is_moved(job, block, moved, row, columns - 1) }
}

proof fn rows_are_moved(job: Job, block: Block, moved: Block, rows: Int) {
  spec across = moved.x - block.x
  spec down = moved.y - block.y

  require block.is_moved_to(moved, across, down), 0 <= rows <= block.rows

  claim are_moved_by(block.first_rows(job, rows), moved.first_rows(job, rows), across, down)

  if rows > 0 {
    rows_are_moved(job, block, moved, rows - 1)
    row_is_moved(job, block, moved, rows - 1, block.columns)
  }
}

proof fn blocks_are_moved(job: Job, blocks: [Block], moved: [Block], across: Int, down: Int) {
  require moved.size == blocks.size
  require every at, block in blocks { block.is_moved_to(moved[at], across, down) }
  claim are_moved_by(placements_in(job, blocks), placements_in(job, moved), across, down)

  if blocks.last() is some(last) {
    spec at = blocks.size - 1
    blocks_are_moved(job, blocks[..at], moved[..at], across, down)
    rows_are_moved(job, last, moved[at], last.rows)
  }
}

// Why moving the copies makes no difference to whether they can be guillotined.

proof fn moved_group_is_locked(
  group: [Placement],
  moved: [Placement],
  across: Int,
  down: Int,
  gaps: Gaps,
) {
  require are_locked(group, gaps)
  require every one in group {
    any other in moved { one.is_moved_to(other, across, down) }
  }

  require every other in moved {
    any one in group { one.is_moved_to(other, across, down) }
  }

  claim are_locked(moved, gaps)

  prove every lane: Lane { not lane.divides(moved, gaps) } by {
    spec shift = if lane.direction == :vertical { across } else { down }
    prove not Lane { ..lane, position: lane.position - shift }.divides(group, gaps)
  }
}

proof fn moving_keeps_locks(
  copies: [Placement],
  moved: [Placement],
  across: Int,
  down: Int,
  gaps: Gaps,
) {
  require are_moved_by(copies, moved, across, down)
  claim if can_be_guillotined(moved, gaps) { can_be_guillotined(copies, gaps) }

  prove every group: Arrangement {
    if are_among(group.copies, copies) and are_locked(group.copies, gaps) {
      not can_be_guillotined(moved, gaps)
    }
  } by {
    spec moved_group = Arrangement {
      copies: moved.filter(other => group.copies.any(one => one.is_moved_to(other, across, down))),
    }

    moved_group_is_locked(group.copies, moved_group.copies, across, down, gaps)
  }
}
