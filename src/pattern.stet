// A pattern is a list of plain grids, so it stays small however many copies it has.
//
// Each part in pattern/ has one thing that's done with a pattern, together with its proofs.

part pattern/filling, pattern/copies, pattern/mirroring, pattern/centering

import ./cuts { cuts_for }
import ./division { Division, Group, can_be_parted, is_tile_in }
import ./edges { Edges }
import ./job {
  Arrangement, Gaps, Job, Length, are_moved_by, are_moved_together, evens_out, max_length,
}
import ./results { Cut, Direction, Mirror, Placement }
import ./rules/cutting {
  Lane, are_among, are_locked, are_sorted, can_be_guillotined, free_the_copies, least_width,
  paper_of,
}
import ./tiles { Rect, Span, room_of, tile_of, tiles_of }

// A plain grid of copies that are exactly the job's gaps apart. Its top left copy is at (x, y).
pub data Block { x: Span, y: Span, columns: Span, rows: Span, is_turned: Bool }

pub fn Block.count(self) -> Int { @columns * @rows }

pub type Pattern { pub readonly job: Job, pub readonly blocks: List<Block> }
  claim every block in @blocks { block.is_in(@job, room_of(@job)) }
  claim every block in @blocks { block.columns > 0 and block.rows > 0 }
  claim every i in 0..@blocks.size {
    every j in 0..i { @blocks[i].avoids(@job, @blocks[j]) }
  }
  claim @size() <= room_of(@job).area()  // So the count fits in an Int.

pub fn Pattern.count(self) -> Int {
  claim result == @size()

  var count = 0
  for block in @blocks { count += block.count() }

  count
}

// Takes the other pattern only if it has more copies, so a tie keeps the one that was found first.
pub fn keep_better(edit best: Pattern, take other: Pattern) {
  claim best == if (old other).size() > (old best).size() { old other } else { old best }

  if other.count() > best.count() { best = other }
}

// Lists a guillotine's cuts by stage, then position, then start. Returns none if the pattern can't
// be guillotined.
pub fn Pattern.cuts(self) -> List<Cut>? {
  claim (result is not none) == @can_be_guillotined()
  claim if result is some(list) { free_the_copies(list, @job, @placements()) }
  claim if result is some(list) { are_sorted(list) }

  cuts_for(@job, @copies())
}

// The rest of this file is for the claims.

// What count returns.
pub spec fn Pattern.size(self) -> Int { @blocks.sum(block => block.columns * block.rows) }

pub spec fn Pattern.can_be_guillotined(self) -> Bool {
  can_be_guillotined(@placements(), @job.gaps)
}

// Where the block's tiles end, which is one gap past its last copy.
spec fn Block.right(self, job: Job) -> Int { @x + @columns * tile_of(job, @is_turned).width }
spec fn Block.bottom(self, job: Job) -> Int { @y + @rows * tile_of(job, @is_turned).height }

spec fn Block.is_in(self, job: Job, region: Rect) -> Bool {
  (job.may_turn or not @is_turned)
    and region.x <= @x
    and @right(job) <= region.x + region.width
    and region.y <= @y
    and @bottom(job) <= region.y + region.height
}

spec fn Block.avoids(self, job: Job, other: Block) -> Bool {
  @right(job) <= other.x
    or other.right(job) <= @x
    or @bottom(job) <= other.y
    or other.bottom(job) <= @y
}
