// Jobs that say how they'll be cut.

import sheetfit { Answer, Cutting, Gaps, Job, Margins, default_budget, fit }
import ./helpers { bare, best_grid, expect_valid, mixed_job, small_job }
import ./knife { expect_cuts_free_the_copies, stages_of }
import ./model { best_by_strips }

const labels = Job { ..bare(210, 297, 44, 27), margins: Margins.all(5), gaps: Gaps.both(2) }

fn fit_for(cutting: Cutting, job: Job, budget: Int = default_budget) -> Answer {
  fit(Job { ..job, cutting }, budget)
}

// The most stages that the pattern or a mirror image takes. They all have to be valid.
fn stages_to_cut(answer: Answer) -> Int {
  var most = 0
  for pattern in [answer.pattern] + answer.mirror_images() {
    expect_valid(answer.pattern.job, pattern)
    expect_cuts_free_the_copies(pattern)
    most = max(most, stages_of(pattern.cuts() else never))
  }

  most
}

test "a job is free unless it says otherwise" { expect labels.cutting == :free }

test "two stages give up what a third, a pinwheel or a corner pattern would gain" {
  (job, count) =
    each((labels, 39), (bare(7000, 10_000, 614, 218), 516), (bare(2440, 2440, 1296, 8), 448))
  answer = fit_for(:two_stages, job)
  expect answer.pattern.count() == count and stages_to_cut(answer) == 2
  expect not answer.is_optimal() and not answer.ran_out
}

test "two stages give the best strips, with any budget" (seed: u64) {
  job = each(small_job(seed), mixed_job(seed))
  answer = fit_for(:two_stages, job, each(0, default_budget))
  expect answer.pattern.count() == best_by_strips(job) and stages_to_cut(answer) <= 2
  expect answer.steps == 0 and not answer.ran_out
}

test "two stages don't run out on the largest sheet" {
  answer = fit_for(:two_stages, bare(999_999_999, 999_999_997, 5, 3), budget: 0)
  expect answer.pattern.count() == 66_666_666_399_999_997 and not answer.ran_out
}

test "the bound is the same however a job is cut, and a plain grid wins a tie" (
  seed: u64,
  cutting: Cutting,
) {
  job = small_job(seed)
  (free, answer) = (fit(job), fit_for(cutting, job))
  expect answer.upper_bound == free.upper_bound and fit_for(cutting, labels).upper_bound == 41
  expect answer.pattern.count() > best_grid(job) or answer.pattern.blocks.size <= 1
}

test "a plain grid has the same cuts however its job is cut" {
  job = Job { ..bare(100, 50, 30, 20), gaps: Gaps { horizontal: 2, vertical: 3 }, may_turn: false }
  pattern = fit_for(each(Cutting.all), job).pattern
  expect pattern.count() == 6 and pattern.cuts() == fit(job).pattern.cuts()
}
