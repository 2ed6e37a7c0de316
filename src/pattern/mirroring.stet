// Mirrors a pattern, and proves that this reflects its copies and keeps their lanes.

part of pattern

// Mirrors the pattern inside the margins, which stay where they are.
pub fn Pattern.mirrored(self, mirror: Mirror) -> Pattern {
  claim result.is_image_of(self, mirror)
  claim if @can_be_guillotined() { result.can_be_guillotined() }

  image = Pattern { job: @job, blocks: @blocks.map(block => block.mirrored(@job, mirror)) }
  proof blocks_are_reflected(self, image, mirror, @blocks.size)
  proof blocks_are_reflected(image, self, mirror, @blocks.size)
  proof images_can_be_guillotined(@job, mirror, @placements(), image.placements())
  image
}

fn Block.mirrored(self, job: Job, mirror: Mirror) -> Block {
  proved require @is_in(job, room_of(job))

  (room, tile) = (room_of(job), tile_of(job, @is_turned))
  to_right = room.x + room.width - (@x + @columns * tile.width)
  below = room.y + room.height - (@y + @rows * tile.height)
  match mirror {
    :left_right => Block { ..self, x: room.x + to_right }
    :top_bottom => Block { ..self, y: room.y + below }
    :both => Block { ..self, x: room.x + to_right, y: room.y + below }
  }
}

// "Valid copies" in NOTES.md: this has the reflection of each of the original's copies, and no more
// copies than those.
pub spec fn Pattern.is_image_of(self, original: Pattern, mirror: Mirror) -> Bool {
  @job == original.job
    and @size() == original.size()
    and are_reflected(@job, mirror, original.placements(), @placements())
}

spec fn are_reflected(job: Job, mirror: Mirror, copies: [Placement], images: [Placement]) -> Bool {
  every one in copies { images.any(image => job.reflects(mirror, one, image)) }
}

// Why mirroring the blocks reflects their copies.

// A mirrored block has the same rows and columns, though they may be in the opposite order.
proof fn row_is_reflected(job: Job, block: Block, mirror: Mirror, row: Int, columns: Int) {
  require block.is_in(job, room_of(job)), 0 <= row < block.rows, 0 <= columns <= block.columns

  spec image = block.mirrored(job, mirror)
  claim are_reflected(
    job,
    mirror,
    block.start_of_row(job, row, columns),
    image.first_rows(job, image.rows),
  )

  if columns > 0 {
    row_is_reflected(job, block, mirror, row, columns - 1)
    image_column = if mirror == :top_bottom { columns - 1 } else { block.columns - columns }
    image_row = if mirror == :left_right { row } else { block.rows - 1 - row }
    rows_have_copy(job, image, image_column, image_row, image.rows)
  }
}

proof fn rows_are_reflected(job: Job, block: Block, mirror: Mirror, rows: Int) {
  require block.is_in(job, room_of(job)), 0 <= rows <= block.rows

  spec image = block.mirrored(job, mirror)
  claim are_reflected(job, mirror, block.first_rows(job, rows), image.first_rows(job, image.rows))

  if rows > 0 {
    rows_are_reflected(job, block, mirror, rows - 1)
    row_is_reflected(job, block, mirror, rows - 1, block.columns)
  }
}

proof fn blocks_are_reflected(pattern: Pattern, image: Pattern, mirror: Mirror, count: Int) {
  spec job = pattern.job

  require 0 <= count <= pattern.blocks.size, image.blocks.size == pattern.blocks.size
  require every at, block in pattern.blocks { image.blocks[at] == block.mirrored(job, mirror) }

  claim are_reflected(
    job,
    mirror,
    placements_in(job, pattern.blocks[..count]),
    placements_in(job, image.blocks[..count]),
  )

  if count > 0 {
    blocks_are_reflected(pattern, image, mirror, count - 1)
    rows_are_reflected(job, pattern.blocks[count - 1], mirror, pattern.blocks[count - 1].rows)
  }
}

// Why the image of a pattern that can be guillotined can be too.

// Where a lane lies in a mirror image.
spec fn mirrored_lane(job: Job, mirror: Mirror, lane: Lane) -> Lane {
  (sheet, margins) = (job.sheet, job.margins)
  end = lane.position + least_width(lane.direction, job.gaps)
  if lane.direction == :vertical and mirror != :top_bottom {
    Lane { ..lane, position: margins.left + sheet.width - margins.right - end }
  } else if lane.direction == :horizontal and mirror != :left_right {
    Lane { ..lane, position: margins.top + sheet.height - margins.bottom - end }
  } else {
    lane
  }
}

proof fn reflection_is_locked(job: Job, mirror: Mirror, group: [Placement], images: [Placement]) {
  require are_locked(group, job.gaps)
  require are_reflected(job, mirror, group, images), are_reflected(job, mirror, images, group)
  claim are_locked(images, job.gaps)

  prove every lane: Lane { not lane.divides(images, job.gaps) } by {
    prove not mirrored_lane(job, mirror, lane).divides(group, job.gaps)
  }
}

proof fn images_can_be_guillotined(
  job: Job,
  mirror: Mirror,
  copies: [Placement],
  images: [Placement],
) {
  require are_reflected(job, mirror, images, copies)
  claim if can_be_guillotined(copies, job.gaps) { can_be_guillotined(images, job.gaps) }

  prove every group: Arrangement {
    if are_among(group.copies, images) and are_locked(group.copies, job.gaps) {
      not can_be_guillotined(copies, job.gaps)
    }
  } by {
    spec originals = Arrangement {
      copies: copies.filter(one => group.copies.any(image => job.reflects(mirror, image, one))),
    }

    reflection_is_locked(job, mirror, group.copies, originals.copies)
  }
}
