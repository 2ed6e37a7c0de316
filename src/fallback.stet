// A job's best corner pattern, held back in case the search falls short. It can take far longer to
// find than a whole search does, so it's only worked out when it's first asked for.

import ./corners { corner_grids }
import ./job { Job }
import ./pattern { Pattern, fill }

pub type Fallback { pub readonly job: Job, pub readonly upper_bound: Int, found: Pattern? }
  claim if @found is some(found) { found == best_corner_pattern(@job) }

pub fn Fallback.new(job: Job, upper_bound: Int) -> Fallback {
  Fallback { job, upper_bound, found: none }
}

pub fn Fallback.pattern(edit self) -> Pattern {
  claim result == best_corner_pattern(@job)

  if @found is some(found) { return found }
  found = best_corner_pattern(@job)
  @found = found
  found
}

pub fn Fallback.is_optimal(edit self) -> Bool {
  claim result == @meets_bound()

  @pattern().count() >= @upper_bound
}

// What is_optimal returns.
pub spec fn Fallback.meets_bound(self) -> Bool { best_corner_pattern(@job).size() >= @upper_bound }

pub fn best_corner_pattern(job: Job) -> Pattern { fill(job, corner_grids(job)) }
