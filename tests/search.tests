import random
import sheetfit { default_budget, fit }
import ./support/jobs {
  bare, battens, labels, panels, small_job, small_pinwheel, solved_pallet, unsolved_pallet,
}
import ./support/slow_counts { best_by_partitions, best_grid }
import ./support/validity { expect_valid }

// The second leaves out the corner patterns, which could make up for what the search missed.
const ample_budgets = [default_budget, default_budget - 1]

test "the search finds as many copies as trying every partition does" (seed: u64) {
  job = small_job(seed)
  most = best_by_partitions(job)
  for budget in ample_budgets {
    answer = fit(job, budget)
    expect not answer.ran_out and answer.pattern.count() == most
  }
}

test "splits within splits beat two grids" {
  job = bare(12, 11, 5, 2)
  expect fit(job, budget: 0).pattern.count() == 12
  expect fit(job, each(ample_budgets)).pattern.count() == 13
}

test "a search that's cut short keeps the rules and its budget" (seed: u64, share: u8) {
  job = small_job(seed)
  whole = fit(job)
  budget = whole.steps * Int(share) / 255
  answer = fit(job, budget)
  expect_valid(job, answer.pattern)
  expect answer.steps <= budget and answer.upper_bound == whole.upper_bound
  expect answer.ran_out == (budget < whole.steps and not answer.is_optimal())
  expect best_grid(job) <= answer.pattern.count() <= whole.pattern.count()
}

// These jobs are large enough to take several sweeps.
test "a larger budget never gives fewer copies" (seed: u64) {
  var rng = random.new(seed)
  job = bare(150 + rng.below(80), 150 + rng.below(80), 9 + rng.below(8), 20 + rng.below(20))
  var count = 0, budget = 20_000
  while budget < 1_000_000 {
    answer = fit(job, budget)
    expect answer.pattern.count() >= count
    if not answer.ran_out { break }
    (count, budget) = (answer.pattern.count(), budget + budget / 8)
  }
}

// The larger budget runs out just after the room's splits have been tried again.
test "a pinwheel whose parts have gained isn't given up for a split with fewer copies" {
  job = bare(192, 150, 12, 39)
  expect fit(job, budget: 180_000).pattern.count() == 61
  expect fit(job, budget: 185_000).pattern.count() == 61
}

test "a sheet that's too large to search still gets an answer" {
  answer = fit(bare(999_999_999, 999_999_998, 1009, 701))
  expect answer.ran_out and answer.pattern.blocks.size == 2
}

test "a sheet on its side may get another count when the search runs out" {
  (standing, lying) = (fit(bare(1220, 4500, 35, 516)), fit(battens))
  expect standing.pattern.count() == 300 and standing.is_optimal()
  expect lying.pattern.count() == 299 and lying.ran_out
}

test "four copies wind around a hole" {
  expect fit(small_pinwheel).pattern.copies().map(one => (one.x, one.y, one.is_turned))
    == [(0, 0, false), (3, 0, true), (2, 3, false), (0, 2, true)]
}

// These are the counts in the papers on pallet loading.
test "well-known pallets get their well-known counts" {
  (job, count) = each(
    (solved_pallet, 23),
    (bare(86, 82, 15, 11), 42),
    (bare(57, 44, 12, 5), 41),
    (bare(87, 47, 7, 6), 97),
    (bare(153, 100, 24, 7), 90),
    (bare(127, 85, 9, 8), 149),
    (bare(300, 200, 21, 19), 149),
  )

  pattern = fit(job, each(ample_budgets)).pattern
  expect_valid(job, pattern)
  expect pattern.count() == count
}

// Without a bound for each piece, this takes tens of millions of steps.
test "a hundred copies take a small part of the default budget" {
  answer = fit(bare(12_000, 10_000, 1201, 731), budget: 2_000_000)
  expect answer.pattern.count() == 133 and answer.is_optimal()
}

// The best corner pattern has only 520, so it's the search that meets the bound.
test "the search stops once its count meets the bound" {
  answer = fit(panels)
  expect answer.pattern.count() == 521 and answer.is_optimal()
  expect answer.steps < 20_000_000
}

test "a sheet with too many positions still gains from a rough search" {
  job = bare(12_000, 10_000, 331, 257)
  answer = fit(job, budget: 5_000_000)
  expect_valid(job, answer.pattern)
  expect answer.pattern.count() > fit(job, budget: 0).pattern.count()
}

test "a grid isn't sliced into strips for no gain" {
  pattern = fit(bare(2020, 2890, 430, 270)).pattern
  expect pattern.count() == 48 and pattern.blocks.size == 3
}

// The rough search finds one fewer in each of these.
test "the full search finds what the rough one misses" {
  (job, count) =
    each((bare(90, 133, 21, 12), 47), (bare(187, 124, 20, 22), 51), (bare(131, 81, 10, 17), 62))
  answer = fit(job, each(ample_budgets))
  expect_valid(job, answer.pattern)
  expect answer.pattern.count() == count and answer.is_optimal()
}

test "the README's sheet holds 41 labels, where a plain grid holds 36" {
  answer = fit(labels)
  expect best_grid(labels) == 36 and answer.pattern.count() == 41 and answer.upper_bound == 41
}

test "the steps that a search reports are just enough to finish it" {
  steps = fit(unsolved_pallet).steps
  expect not fit(unsolved_pallet, budget: steps).ran_out
  expect fit(unsolved_pallet, budget: steps - 1).ran_out
}
