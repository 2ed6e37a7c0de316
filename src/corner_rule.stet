// Decides when corner patterns are tried, which is "Corner patterns" in NOTES.md.
//
// They're only tried for a job that the rule covers, and then at two moments:
// - When the search is about to pass the default budget. If a corner pattern meets the bound, no
//   more steps could gain a copy, so the search stops just where the default would have stopped it.
// - When the search has ended short of the bound.
//
// The best one can take far longer to find than a whole search does. So it's only worked out at the
// first of those moments, and then kept.

import ./budget { Checkpoint, default_budget }
import ./corners { corner_grids }
import ./job { Dimensions, Job }
import ./pattern { Pattern, blocks_keep_the_rules, fill, keep_better }
import ./tiles { room_of, tile_of }

// The corner patterns aren't charged to the budget, so they're only tried up to this many squares.
const most_squares = 5000

// A budget below the default asks for a quick answer, so it gets no more work that it doesn't pay
// for.
pub fn wants_corners(job: Job, limit: Int) -> Bool {
  job.cutting == :free
    and job.may_turn
    and limit >= default_budget
    and count_squares(job) <= most_squares
}

// Counts the squares of the item's longer side in a plain grid. That's the most wide tiles that fit
// across, times the most tall ones that fit down.
fn count_squares(job: Job) -> Int {
  claim result == job.squares_in_grid()

  side = max(job.item.width, job.item.height)
  squares = Job { ..job, item: Dimensions { width: side, height: side } }
  proof tiles.grids_agree(squares, false)
  tile_of(squares, false).grid_count(room_of(job).width, room_of(job).height)
}

pub type CornerRule { job: Job, upper_bound: Int, applies: Bool, found: Pattern? }
  claim if @found is some(found) { found == best_corner_pattern(@job) }

pub fn CornerRule.new(job: Job, limit: Int, upper_bound: Int) -> CornerRule {
  CornerRule { job, upper_bound, applies: wants_corners(job, limit), found: none }
}

// The first moment.
pub CornerRule is Checkpoint {
  steps = default_budget

  fn stops_search(edit self) -> Bool {
    claim result == @will_stop()

    @applies and @pattern().count() >= @upper_bound
  }

  spec fn will_stop(self) -> Bool {
    @applies and best_corner_pattern(@job).size() >= @upper_bound
  }

  spec fn has_terms_of(self, other: CornerRule) -> Bool {
    @job == other.job and @upper_bound == other.upper_bound and @applies == other.applies
  }
}

// The second moment. A job that the search solves doesn't wait for the corner patterns. Nor does a
// roll that holds no square, where they could take years, since its plain grid is optimal.
pub fn CornerRule.improve(edit self, edit best: Pattern) {
  if @applies and best.count() < @upper_bound { keep_better(edit best, @pattern()) }
}

fn CornerRule.pattern(edit self) -> Pattern {
  claim result == best_corner_pattern(@job)

  if @found is some(found) { return found }
  found = best_corner_pattern(@job)
  @found = found
  found
}

fn best_corner_pattern(job: Job) -> Pattern { fill(job, corner_grids(job)) }

// The best corner pattern is one of the arrangements that a bound covers.
pub proof fn bound_covers_corners(job: Job, bound: Int) {
  require job.nothing_beats(bound)
  claim if job.may_turn { job.no_corner_pattern_beats(bound) }

  spec best = best_corner_pattern(job)
  blocks_keep_the_rules(best)
}
