// The upper bound, and when a pattern is called optimal.

import sheetfit { Gaps, Job, Margins, fit }
import ./support/jobs { bare, small_job, solved_pallet, unsolved_pallet }
import ./support/slow_counts { best_grid }

test "a pattern that meets the bound is optimal" {
  answer = fit(solved_pallet)
  expect answer.upper_bound == 23 and answer.shortfall() == 0 and answer.is_optimal()
}

// Lins, Lins and Morabito fit 53 here, with L-shaped pieces that no pinwheel can make.
test "a pattern that another kind of arrangement beats isn't called optimal" {
  answer = fit(unsolved_pallet)
  expect answer.pattern.count() == 52 and answer.upper_bound == 53
  expect answer.shortfall() == 1 and not answer.is_optimal() and not answer.ran_out
}

test "a grid is optimal if copies can't be turned" (seed: u64) {
  job = Job { ..small_job(seed), may_turn: false }
  answer = fit(job)
  expect answer.is_optimal() and answer.upper_bound == best_grid(job) and answer.steps == 0
}

test "an empty pattern is optimal if nothing fits" {
  job = each(bare(9, 9, 10, 1), Job {
    ..bare(9, 9, 2, 1),
    margins: Margins.all(5),
    gaps: Gaps.both(3),
  })

  answer = fit(job)
  expect answer.upper_bound == 0 and answer.is_optimal()
}

fn expect_bound_is_within_area(job: Job) {
  (across, down) = (job.gaps.horizontal, job.gaps.vertical)
  area = (job.sheet.width + across) * (job.sheet.height + down)
  upright = (job.item.width + across) * (job.item.height + down)
  turned = (job.item.height + across) * (job.item.width + down)
  expect fit(job, budget: 0).upper_bound <= area / min(upright, turned)
}

test "the bound is never looser than the area" (seed: u64, any_job: Job) {
  expect_bound_is_within_area(small_job(seed))
  expect_bound_is_within_area(any_job)
}

test "the bound is as tight whichever gap is the wider" {
  job = each(
    Job { ..bare(10, 16, 2, 6), gaps: Gaps { horizontal: 2 } },
    Job { ..bare(16, 10, 6, 2), gaps: Gaps { vertical: 2 } },
  )

  answer = fit(job)
  expect answer.pattern.count() == 10 and answer.is_optimal()
}

test "nearly every small job is proven optimal" {
  expect List
      .filled_by(1000, seed => fit(small_job(u64(seed))))
      .count(answer => answer.is_optimal())
    >= 980
}
