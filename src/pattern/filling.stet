// Builds a pattern by filling regions of the room with plain grids, and proves when it can be
// guillotined.

part of pattern

// Fills the sheet with its best plain grid.
pub fn plain_grid(job: Job) -> Pattern {
  claim result.job == job and job.no_grid_beats(result.size())
  claim result.yields_to_grids() and result.can_be_guillotined()

  proof tiles.grids_agree(job, false)
  proof tiles.grids_agree(job, true)  // The same goes for the turned grid.
  block = grid_in(job, room_of(job))
  grid = Pattern { job, blocks: if block.count() > 0 { [block] } else { [] } }
  proof grids_can_be_guillotined(grid, Division(room_of(job)))
  grid
}

// Fills each region with its best plain grid.
pub fn fill(job: Job, division: Division) -> Pattern {
  proved require division.room == room_of(job)
  claim result.job == job
  claim result.size() == tiles_of(job).count_in(division.regions)
  claim if can_be_parted(division.regions) { result.can_be_guillotined() }

  var blocks = List<Block>()
  for at, region in division.regions {
    invariant every block in blocks {
      every later in at..division.regions.size { block.is_outside(job, division.regions[later]) }
    }

    invariant are_grids_in(job, blocks, division.regions)
    invariant blocks.sum(block => block.columns * block.rows)
      == tiles_of(job).count_in(division.regions[..at])
    invariant tiles_of(job).count_in(division.regions[..at])
      <= tiles.total_area(division.regions[..at])

    block = grid_in(job, region)
    if block.count() > 0 { blocks.push(block) }
  }

  filled = Pattern { job, blocks }
  proof grids_can_be_guillotined(filled, division)
  filled
}

// The best plain grid that fits in a region, in its top left corner.
fn grid_in(job: Job, region: Rect) -> Block {
  claim result.is_in(job, region)
  claim result.is_turned == tiles_of(job).best_for(region.width, region.height).is_turned
  claim result.columns * result.rows == tiles_of(job).grid_count(region.width, region.height)

  tile = tiles_of(job).best_for(region.width, region.height)
  Block {
    x: region.x,
    y: region.y,
    columns: region.width / tile.width,
    rows: region.height / tile.height,
    is_turned: tile.is_turned,
  }
}

// If a plain grid would hold as many copies then this is one, and it's upright if that would do.
pub spec fn Pattern.yields_to_grids(self) -> Bool {
  (width, height) = (@job.item.width, @job.item.height)
  if @size() <= @job.plain_grid(width, height) {
    @blocks.size <= 1 and every block in @blocks { not block.is_turned }
  } else if @job.may_turn and @size() <= @job.plain_grid(height, width) {
    @blocks.size == 1
  } else {
    true
  }
}

spec fn Block.is_outside(self, job: Job, region: Rect) -> Bool {
  @right(job) <= region.x
    or region.x + region.width <= @x
    or @bottom(job) <= region.y
    or region.y + region.height <= @y
}

spec fn are_grids_in(job: Job, blocks: [Block], regions: [Rect]) -> Bool {
  every block in blocks {
    any region in regions { block == grid_in(job, region) }
  }
}

// Why grids that lanes can part can be guillotined.

// Whether two copies have their edges in line, or else have room for a lane between them.
spec fn are_in_step(job: Job, a: Placement, b: Placement, direction: Direction) -> Bool {
  (first, second, gap) = (paper_of(a), paper_of(b), least_width(direction, job.gaps))
  (first.low(direction) == second.low(direction)
      and first.high(direction) == second.high(direction))
    or first.high(direction) + gap <= second.low(direction)
    or second.high(direction) + gap <= first.low(direction)
}

proof fn grid_is_in_step(job: Job, block: Block, a: Placement, b: Placement) {
  require block.has(job, a), block.has(job, b)
  claim are_in_step(job, a, b, :vertical) and are_in_step(job, a, b, :horizontal)
}

// Any two of its copies are in different columns or rows, and there's a lane after the earlier one.
proof fn grid_is_not_locked(job: Job, block: Block, group: [Placement]) {
  require every one in group { block.has(job, one) }
  claim not are_locked(group, job.gaps)

  if group.first_where(one => paper_of(one) != paper_of(group[0])) is some(other) {
    spec direction: Direction = if other.x != group[0].x { :vertical } else { :horizontal }
    spec is_earlier = paper_of(other).low(direction) < paper_of(group[0]).low(direction)
    spec earlier = if is_earlier { other } else { group[0] }
    prove every one in group { are_in_step(job, earlier, one, direction) } by {
      grid_is_in_step(job, block, earlier, one)
    }

    prove Lane { direction, position: paper_of(earlier).high(direction) }.divides(group, job.gaps)
  }
}

proof fn grids_can_be_guillotined(pattern: Pattern, division: Division) {
  spec job = pattern.job
  spec regions = division.regions

  require are_grids_in(job, pattern.blocks, regions)

  claim if can_be_parted(regions) { pattern.can_be_guillotined() }

  if not can_be_parted(regions) { return }
  copies_are_in_blocks(job, pattern.blocks)
  prove every one in pattern.placements() {
    any region in regions {
      grid_in(job, region).has(job, one) and is_tile_in(region, one, job.gaps)
    }
  }

  prove every among: Arrangement {
    if are_among(among.copies, pattern.placements()) { not are_locked(among.copies, job.gaps) }
  } by {
    spec group = Group { copies: among.copies, gaps: job.gaps }
    prove group.is_spread_over(regions)
    if regions.first_where(region => group.is_in(region)) is some(region) {
      grid_is_not_locked(job, grid_in(job, region), group.copies)
    }
  }
}
