// Runs the stages of the search in order, and keeps the best pattern.

import ./budget { Budget, OutOfSteps }
import ./job { Job }
import ./pattern { Pattern, fill, keep_better, plain_grid }
import ./search { Table }
import ./tiles { room_of, tiles_of }
import ./two_grids { two_grids }

pub type Answer {
  pub readonly pattern: Pattern,
  pub readonly steps: Int,     // How much of the budget was used.
  pub readonly ran_out: Bool,  // If this is false, a larger budget wouldn't find more copies.
}

pub fn solve(job: Job, limit: Int) -> Answer {
  claim result.pattern.job == job
  claim job.no_grid_beats(result.pattern.size())
  claim 0 <= result.steps <= limit

  var best = plain_grid(job), budget = Budget(limit), ran_out = false
  keep_better(edit best, fill(job, two_grids(room_of(job), tiles_of(job))))
  search(edit best, edit budget) catch OutOfSteps(_) { ran_out = true }
  Answer { pattern: best, steps: budget.spent, ran_out }
}

// What was found before the budget ran out is still kept.
fn search(edit best: Pattern, edit budget: Budget) {
  claim best.job == old best.job and best.size() >= (old best).size()
  claim budget.limit == old budget.limit

  job = best.job
  var table = Table(room_of(job), tiles_of(job), edit budget), ran_out = false
  table.improve(edit budget) catch OutOfSteps(_) { ran_out = true }
  keep_better(edit best, fill(job, table.divide(room_of(job))))
  if ran_out { fail OutOfSteps {} }
}
