// The jobs that the tests share.

import random
import sheetfit { Dimensions, Gaps, Job, Margins }

pub fn bare(width: Int, height: Int, item_width: Int, item_height: Int) -> Job {
  Job {
    sheet: Dimensions { width, height },
    item: Dimensions { width: item_width, height: item_height },
  }
}

// The README's A4 sheet, which holds 41 labels, or 40 with a guillotine, or 39 in two stages.
pub const labels = Job { ..bare(210, 297, 44, 27), margins: Margins.all(5), gaps: Gaps.both(2) }

// A plain grid of 3 by 2, with uneven gaps and space left over both ways.
pub const six_copies = Job {
  ..bare(100, 50, 30, 20),
  gaps: Gaps { horizontal: 2, vertical: 3 },
  may_turn: false,
}

// Its best pattern has an empty strip right across it, which is too narrow to be a lane.
pub const tickets = Job {
  ..bare(320, 450, 107, 51),
  margins: Margins { ..Margins.all(5), top: 10 },
  gaps: Gaps { horizontal: 4, vertical: 3 },
}

pub const exact_fit = bare(30, 20, 30, 20)
pub const too_wide = bare(30, 20, 31, 20)

// Four copies fit in a pinwheel, and three without one.
pub const small_pinwheel = bare(5, 5, 3, 2)

// The search meets the first one's bound. It finishes one short of the second's.
pub const solved_pallet = bare(22, 16, 5, 3)
pub const unsolved_pallet = bare(43, 26, 7, 3)

// It takes three stages to meet the bound of 521.
pub const panels = bare(7000, 10_000, 614, 218)

// It takes more than the default budget to meet the bound of 300, and no corner pattern does.
pub const battens = bare(4500, 1220, 516, 35)

// The default budget runs out on both of these, and a corner pattern meets the bound.
pub const long_strips = bare(2440, 2440, 1296, 8)
pub const thin_strips = bare(2601, 2601, 1350, 1)

// Generated numbers lean toward the ends of their ranges, where few jobs are interesting, so jobs
// are drawn from a seed instead.
pub fn small_job(seed: u64) -> Job {
  var rng = random.new(seed)
  var job = bare(1 + rng.below(40), 1 + rng.below(40), 1 + rng.below(9), 1 + rng.below(9))
  if rng.below(2) == 0 {
    job.margins = Margins {
      left: rng.below(4),
      right: rng.below(4),
      top: rng.below(4),
      bottom: rng.below(4),
    }
  }

  if rng.below(2) == 0 {
    job.gaps = Gaps { horizontal: rng.below(4), vertical: rng.below(4) }
  }

  job.may_turn = rng.below(8) > 0
  job
}

// A job of a few dozen copies, which often gains from a pinwheel or from splits within splits.
pub fn mixed_job(seed: u64) -> Job {
  var rng = random.new(seed)
  Job {
    ..bare(30 + rng.below(30), 30 + rng.below(30), 7 + rng.below(7), 3 + rng.below(4)),
    margins: Margins { left: rng.below(3), bottom: rng.below(3) },
    gaps: Gaps { horizontal: rng.below(3), vertical: rng.below(3) },
  }
}

// The strips are about half as long as the board, so one grid leaves much of it empty.
pub fn strip_job(seed: u64, thinnest: Int, thickest: Int) -> Job {
  var rng = random.new(seed)
  (width, height) = [(2440, 2440), (2800, 2070), (2070, 2800), (3050, 2050)][rng.below(4)]
  Job {
    ..bare(width, height, 900 + rng.below(600), thinnest + rng.below(thickest - thinnest + 1)),
    margins: Margins {
      left: rng.below(20),
      right: rng.below(20),
      top: rng.below(20),
      bottom: rng.below(20),
    },
    gaps: Gaps { horizontal: rng.below(2), vertical: rng.below(2) },
  }
}
