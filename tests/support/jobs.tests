// The jobs that the tests share.

import random
import sheetfit { Dimensions, Gaps, Job, Margins }

pub fn bare(width: Int, height: Int, item_width: Int, item_height: Int) -> Job {
  Job {
    sheet: Dimensions { width, height },
    item: Dimensions { width: item_width, height: item_height },
  }
}

// Generated numbers lean toward the ends of their ranges, where few jobs are interesting, so jobs
// are drawn from a seed instead.
pub fn small_job(seed: u64) -> Job {
  var rng = random.new(seed)
  var job = bare(1 + rng.below(40), 1 + rng.below(40), 1 + rng.below(9), 1 + rng.below(9))
  if rng.below(2) == 0 {
    job.margins = Margins {
      left: rng.below(4),
      right: rng.below(4),
      top: rng.below(4),
      bottom: rng.below(4),
    }
  }

  if rng.below(2) == 0 {
    job.gaps = Gaps { horizontal: rng.below(4), vertical: rng.below(4) }
  }

  job.may_turn = rng.below(8) > 0
  job
}

// A job of a few dozen copies, which often gains from a pinwheel or from splits within splits.
pub fn mixed_job(seed: u64) -> Job {
  var rng = random.new(seed)
  Job {
    ..bare(30 + rng.below(30), 30 + rng.below(30), 7 + rng.below(7), 3 + rng.below(4)),
    margins: Margins { left: rng.below(3), bottom: rng.below(3) },
    gaps: Gaps { horizontal: rng.below(3), vertical: rng.below(3) },
  }
}

// The strips are about half as long as the board, so one grid leaves much of it empty.
pub fn strip_job(seed: u64, thinnest: Int, thickest: Int) -> Job {
  var rng = random.new(seed)
  (width, height) = [(2440, 2440), (2800, 2070), (2070, 2800), (3050, 2050)][rng.below(4)]
  Job {
    ..bare(width, height, 900 + rng.below(600), thinnest + rng.below(thickest - thinnest + 1)),
    margins: Margins {
      left: rng.below(20),
      right: rng.below(20),
      top: rng.below(20),
      bottom: rng.below(20),
    },
    gaps: Gaps { horizontal: rng.below(2), vertical: rng.below(2) },
  }
}
