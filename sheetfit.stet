// Fits as many copies of one rectangle as it can into a larger one, such as labels on a sheet or
// cartons on a pallet.

pub module

must not panic
must terminate

import ./src/answer
import ./src/budget
import ./src/job
import ./src/pattern
import ./src/results
import ./src/tiles

// What a caller asks for.
pub type Length = job.Length
pub type Side = job.Side
pub type Dimensions = job.Dimensions
pub type Margins = job.Margins
pub type Gaps = job.Gaps
pub type Cutting = job.Cutting
pub type Job = job.Job

// What it gets back.
pub type Answer = answer.Answer
pub type Placement = results.Placement
pub type Block = pattern.Block
pub type Span = tiles.Span  // The range of a block's fields.
pub type Pattern = pattern.Pattern
pub type Mirror = results.Mirror
pub type Cut = results.Cut
pub type Direction = results.Direction

// A step of the search takes a nanosecond or two, or pays for about one byte of memory.
pub type Steps = Int where it >= 0

pub const default_budget = budget.default_budget

// Returns the best pattern that it finds within the budget, and a count that none can exceed.
pub fn fit(job: Job, budget: Steps = default_budget) -> Answer uses nothing {
  claim result.pattern.job == job
  claim job.no_grid_beats(result.pattern.size())
  claim job.no_split_beats(result.pattern.size())
  claim if job.cutting == :free
      and job.may_turn
      and budget >= default_budget
      and job.squares_in_grid() <= 5000 {
    job.no_corner_pattern_beats(result.pattern.size())
      and if job.a_corner_pattern_meets(result.upper_bound) { result.steps <= default_budget }
  }

  claim job.nothing_beats(result.upper_bound)
  claim 0 <= result.steps <= budget
  claim if job.cutting != :free { result.pattern.can_be_guillotined() }
  claim if job.cutting == :two_stages { result.steps == 0 and not result.ran_out }

  answer.solve(job, budget)
}
