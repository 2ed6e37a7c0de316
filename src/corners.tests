import random
import ./job { Gaps, Margins }
import ./pattern { fill }
import /tests/support/jobs { bare }
import /tests/support/slow_counts { best_by_corners }
import /tests/support/validity { expect_valid }

// On jobs this small the search finishes, so fit would hide a corner pattern that was missed.
test "the corner grids hold as many copies as trying every corner pattern does" (seed: u64) {
  var rng = random.new(seed)
  job = Job {
    ..bare(8 + rng.below(14), 8 + rng.below(14), 1 + rng.below(4), 4 + rng.below(8)),
    margins: Margins { left: rng.below(2), top: rng.below(2), bottom: rng.below(2) },
    gaps: Gaps { horizontal: rng.below(2), vertical: rng.below(2) },
  }

  most = best_by_corners(job)
  expect floor_of(job).best_corners().count() == most

  // If the gaps differ, a grid's region may hold more copies the other way round.
  pattern = fill(job, corner_grids(job))
  expect_valid(job, pattern)
  expect pattern.count() >= most
}
