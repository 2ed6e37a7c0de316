// Why grids that lanes can part can be guillotined.

part of pattern

spec fn Block.has(self, job: Job, one: Placement) -> Bool {
  any row in 0..@rows {
    any column in 0..@columns { one == @copy_at(job, column, row) }
  }
}

proof fn rows_are_in_block(job: Job, block: Block, rows: Int) {
  require 0 <= rows <= block.rows
  claim every one in block.first_rows(job, rows) { block.has(job, one) }

  if rows > 0 {
    rows_are_in_block(job, block, rows - 1)
    row_is_in_block(job, block, rows - 1, block.columns)
  }
}

proof fn row_is_in_block(job: Job, block: Block, row: Int, columns: Int) {
  require 0 <= row < block.rows, 0 <= columns <= block.columns
  claim every one in block.start_of_row(job, row, columns) { block.has(job, one) }

  if columns > 0 { row_is_in_block(job, block, row, columns - 1) }
}

proof fn copies_are_in_blocks(job: Job, blocks: [Block]) {
  claim every one in placements_in(job, blocks) {
    any block in blocks { block.has(job, one) }
  }

  if blocks.last() is some(last) {
    copies_are_in_blocks(job, blocks[..blocks.size - 1])
    rows_are_in_block(job, last, last.rows)
  }
}

// Whether two copies have their edges in line, or else have room for a lane between them.
spec fn are_in_step(job: Job, a: Placement, b: Placement, direction: Direction) -> Bool {
  (first, second, gap) = (paper_of(a), paper_of(b), least_width(direction, job.gaps))
  (first.low(direction) == second.low(direction)
      and first.high(direction) == second.high(direction))
    or first.high(direction) + gap <= second.low(direction)
    or second.high(direction) + gap <= first.low(direction)
}

proof fn grid_is_in_step(job: Job, block: Block, a: Placement, b: Placement) {
  require block.has(job, a), block.has(job, b)
  claim are_in_step(job, a, b, :vertical) and are_in_step(job, a, b, :horizontal)
}

// Any two of its copies are in different columns or rows, and there's a lane after the earlier one.
proof fn grid_is_not_locked(job: Job, block: Block, group: [Placement]) {
  require every one in group { block.has(job, one) }
  claim not are_locked(group, job.gaps)

  if group.first_where(one => paper_of(one) != paper_of(group[0])) is some(other) {
    spec direction: Direction = if other.x != group[0].x { :vertical } else { :horizontal }
    spec is_earlier = paper_of(other).low(direction) < paper_of(group[0]).low(direction)
    spec earlier = if is_earlier { other } else { group[0] }
    prove every one in group { are_in_step(job, earlier, one, direction) } by {
      grid_is_in_step(job, block, earlier, one)
    }

    prove Lane { direction, position: paper_of(earlier).high(direction) }.divides(group, job.gaps)
  }
}

spec fn are_grids_in(job: Job, blocks: [Block], regions: [Rect]) -> Bool {
  every block in blocks {
    any region in regions { block == grid_in(job, region) }
  }
}

proof fn grids_can_be_guillotined(pattern: Pattern, division: Division) {
  spec job = pattern.job
  spec regions = division.regions

  require are_grids_in(job, pattern.blocks, regions)

  claim if can_be_parted(regions) { pattern.can_be_guillotined() }

  if not can_be_parted(regions) { return }
  copies_are_in_blocks(job, pattern.blocks)
  prove every one in pattern.placements() {
    any region in regions {
      grid_in(job, region).has(job, one) and is_tile_in(region, one, job.gaps)
    }
  }

  prove every among: Arrangement {
    if are_among(among.copies, pattern.placements()) { not are_locked(among.copies, job.gaps) }
  } by {
    spec group = Group { copies: among.copies, gaps: job.gaps }
    prove group.is_spread_over(regions)
    if regions.first_where(region => group.is_in(region)) is some(region) {
      grid_is_not_locked(job, grid_in(job, region), group.copies)
    }
  }
}
