// How many copies the search finds, and how it arranges them.

import sheetfit { default_budget, fit }
import ./support/jobs { bare, labels, small_job, small_pinwheel, solved_pallet }
import ./support/slow_counts { best_by_partitions, best_grid }
import ./support/validity { expect_valid }

// The second leaves out the corner patterns, which could make up for what the search missed.
const ample_budgets = [default_budget, default_budget - 1]

test "the search finds as many copies as trying every partition does" (seed: u64) {
  job = small_job(seed)
  most = best_by_partitions(job)
  for budget in ample_budgets {
    answer = fit(job, budget)
    expect not answer.ran_out and answer.pattern.count() == most
  }
}

test "splits within splits beat two grids" {
  job = bare(12, 11, 5, 2)
  expect fit(job, budget: 0).pattern.count() == 12
  expect fit(job, each(ample_budgets)).pattern.count() == 13
}

test "four copies wind around a hole" {
  expect fit(small_pinwheel).pattern.copies().map(one => (one.x, one.y, one.is_turned))
    == [(0, 0, false), (3, 0, true), (2, 3, false), (0, 2, true)]
}

// These are the counts in the papers on pallet loading.
test "well-known pallets get their well-known counts" {
  (job, count) = each(
    (solved_pallet, 23),
    (bare(86, 82, 15, 11), 42),
    (bare(57, 44, 12, 5), 41),
    (bare(87, 47, 7, 6), 97),
    (bare(153, 100, 24, 7), 90),
    (bare(127, 85, 9, 8), 149),
    (bare(300, 200, 21, 19), 149),
  )

  pattern = fit(job, each(ample_budgets)).pattern
  expect_valid(job, pattern)
  expect pattern.count() == count
}

test "a sheet with too many positions still gains from a rough search" {
  job = bare(12_000, 10_000, 331, 257)
  answer = fit(job, budget: 5_000_000)
  expect_valid(job, answer.pattern)
  expect answer.pattern.count() > fit(job, budget: 0).pattern.count()
}

test "a grid isn't sliced into strips for no gain" {
  pattern = fit(bare(2020, 2890, 430, 270)).pattern
  expect pattern.count() == 48 and pattern.blocks.size == 3
}

// The rough search finds one fewer in each of these.
test "the full search finds what the rough one misses" {
  (job, count) =
    each((bare(90, 133, 21, 12), 47), (bare(187, 124, 20, 22), 51), (bare(131, 81, 10, 17), 62))
  answer = fit(job, each(ample_budgets))
  expect_valid(job, answer.pattern)
  expect answer.pattern.count() == count and answer.is_optimal()
}

test "the README's sheet holds 41 labels, where a plain grid holds 36" {
  answer = fit(labels)
  expect best_grid(labels) == 36 and answer.pattern.count() == 41 and answer.upper_bound == 41
}
