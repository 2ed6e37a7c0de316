// Runs the stages of the search in order, and keeps the best pattern.

import ./axis { Detail }
import ./bound { job_bound, scales_for }
import ./budget { Budget, Checkpoint, OutOfSteps, default_budget }
import ./corner_rule { CornerRule, bound_covers_corners, wants_corners }
import ./job { Arrangement, Job }
import ./pattern { Pattern, fill, keep_better, plain_grid }
import ./results { Mirror }
import ./search { Table }
import ./tiles { room_of, tiles_of }
import ./two_grids { two_grids }

pub type Answer {
  pub readonly pattern: Pattern,  // The best that was found.
  pub readonly upper_bound: Int,  // No arrangement without tilted copies has more.
  pub readonly steps: Int,        // How much of the budget was used.
  pub readonly ran_out: Bool,     // If this is false, a larger budget wouldn't find more copies.
}
  claim @pattern.job.no_grid_beats(@pattern.size())
  claim @pattern.job.no_split_beats(@pattern.size())
  claim @pattern.job.nothing_beats(@upper_bound)
  claim @pattern.yields_to_grids()
  claim if @pattern.job.cutting != :free { @pattern.can_be_guillotined() }

// The most copies by which any other arrangement could beat the pattern.
pub fn Answer.shortfall(self) -> Int {
  claim result >= 0 and @pattern.size() + result == @upper_bound

  // The pattern is one of the arrangements that the bound covers.
  proof pattern.blocks_keep_the_rules(@pattern)
  @upper_bound - @pattern.count()
}

// If this is false, the pattern may still be the best there is, but that isn't proven.
pub fn Answer.is_optimal(self) -> Bool {
  claim result == (@pattern.size() == @upper_bound)
  claim if result { @pattern.job.nothing_beats(@pattern.size()) }

  @shortfall() == 0
}

// The pattern mirrored left to right, top to bottom, and both ways, in that order. All three are
// there even if the pattern is symmetric.
pub fn Answer.mirror_images(self) -> List<Pattern> {
  claim result.size == 3
  claim result[0].is_image_of(@pattern, :left_right)
  claim result[1].is_image_of(@pattern, :top_bottom)
  claim result[2].is_image_of(@pattern, :both)
  claim if @pattern.job.cutting != :free {
    every image in result { image.can_be_guillotined() }
  }

  Mirror.all.map(mirror => @pattern.mirrored(mirror))
}

pub fn solve(job: Job, limit: Int) -> Answer {
  require limit >= 0
  claim result.pattern.job == job
  claim 0 <= result.steps <= limit
  claim if job.cutting == :two_stages { result.steps == 0 and not result.ran_out }
  claim if wants_corners(job, limit) {
    job.no_corner_pattern_beats(result.pattern.size())
      and if job.a_corner_pattern_meets(result.upper_bound) { result.steps <= default_budget }
  }

  claim Budget.new.calls.size <= 1  // No stage starts again with a fresh budget.

  upper_bound = job_bound(job)
  var budget = Budget(limit, CornerRule(job, limit, upper_bound))
  var best = plain_grid(job), ran_out = false
  keep_better(edit best, fill(job, two_grids(job)))

  // Two stages can only make strips whose copies all lie the same way. Sorted by that, they're two
  // grids, so there's nothing more to search for.
  if job.cutting != :two_stages {
    // The rough search comes first, since on a large sheet the full one may be out of reach.
    for detail in Detail.all {
      if ran_out or best.count() >= upper_bound { break }
      search(edit best, upper_bound, detail, edit budget) catch OutOfSteps(_) { ran_out = true }
    }
  }

  steps = budget.spent
  var rule = budget.into_checkpoint()
  proof bound_covers_corners(job, upper_bound)
  rule.improve(edit best)

  ran_out = ran_out and best.count() < upper_bound
  Answer { pattern: best, upper_bound, steps, ran_out }
}

// What was found before the budget ran out is still kept.
fn search(
  edit best: Pattern,
  upper_bound: Int,
  detail: Detail,
  edit budget: Budget<any Checkpoint>,
) {
  claim best == old best or (best.job == old best.job and best.size() > (old best).size())
  claim if best.job.cutting != :free and (old best).can_be_guillotined() {
    best.can_be_guillotined()
  }

  claim budget.has_terms_of(old budget)

  job = best.job
  (room, tiles) = (room_of(job), tiles_of(job))
  var table = Table(room, tiles, scales_for(tiles), detail, edit budget), ran_out = false
  if job.cutting == :free {
    table.improve(upper_bound, edit budget) catch OutOfSteps(_) { ran_out = true }
  } else {
    table.improve_by_splits(edit budget) catch OutOfSteps(_) { ran_out = true }
  }

  keep_better(edit best, fill(job, table.divide(room)))
  if ran_out { fail OutOfSteps {} }
}
