// How the budget limits the search's work and its memory.

import random
import sheetfit { Cutting, Job, default_budget, fit }
import sim
import ./support/jobs { bare, battens, panels, small_job, strip_job, thin_strips, unsolved_pallet }
import ./support/slow_counts { best_by_bundles, best_grid }
import ./support/validity { expect_valid }

test "a search that's cut short keeps the rules and its budget" (seed: u64, share: u8) {
  job = small_job(seed)
  whole = fit(job)
  budget = whole.steps * Int(share) / 255
  answer = fit(job, budget)
  expect_valid(job, answer.pattern)
  expect answer.steps <= budget and answer.upper_bound == whole.upper_bound
  expect answer.ran_out == (budget < whole.steps and not answer.is_optimal())
  expect best_grid(job) <= answer.pattern.count() <= whole.pattern.count()
}

test "the steps that a search reports are just enough to finish it" {
  steps = fit(unsolved_pallet).steps
  expect not fit(unsolved_pallet, budget: steps).ran_out
  expect fit(unsolved_pallet, budget: steps - 1).ran_out
}

// These jobs are large enough to take several sweeps.
test "a larger budget never gives fewer copies" (seed: u64) {
  var rng = random.new(seed)
  job = bare(150 + rng.below(80), 150 + rng.below(80), 9 + rng.below(8), 20 + rng.below(20))
  var count = 0, budget = 20_000
  while budget < 1_000_000 {
    answer = fit(job, budget)
    expect answer.pattern.count() >= count
    if not answer.ran_out { break }
    (count, budget) = (answer.pattern.count(), budget + budget / 8)
  }
}

// The larger budget runs out just after the room's splits have been tried again.
test "a pinwheel whose parts have gained isn't given up for a split with fewer copies" {
  job = bare(192, 150, 12, 39)
  expect fit(job, budget: 180_000).pattern.count() == 61
  expect fit(job, budget: 185_000).pattern.count() == 61
}

test "a sheet that's too large to search still gets an answer" {
  answer = fit(bare(999_999_999, 999_999_998, 1009, 701))
  expect answer.ran_out and answer.pattern.blocks.size == 2
}

test "a sheet on its side may get another count when the search runs out" {
  (standing, lying) = (fit(bare(1220, 4500, 35, 516)), fit(battens))
  expect standing.pattern.count() == 300 and standing.is_optimal()
  expect lying.pattern.count() == 299 and lying.ran_out
}

// Without a bound for each piece, this takes tens of millions of steps.
test "a hundred copies take a small part of the default budget" {
  answer = fit(bare(12_000, 10_000, 1201, 731), budget: 2_000_000)
  expect answer.pattern.count() == 133 and answer.is_optimal()
}

// The best corner pattern has only 520, so it's the search that meets the bound.
test "the search stops once its count meets the bound" {
  answer = fit(panels)
  expect answer.pattern.count() == 521 and answer.is_optimal()
  expect answer.steps < 20_000_000
}

// A budget above the default should only be spent where that could gain a copy.

test "the largest budget is as good as no limit" {
  expect not fit(unsolved_pallet, budget: Int.max_value()).ran_out
}

// The smaller budget comes first, since a search that went on with the largest would take minutes.
test "a larger budget costs no more where a corner pattern is optimal" {
  (job, count) = each(
    (bare(2440, 2440, 1300, 2), 2280),
    (bare(2440, 1220, 700, 1), 4160),
    (bare(3000, 3000, 1600, 3), 1864),
    (thin_strips, 5004),
  )

  usual = fit(job)
  expect usual.pattern.count() == count
  for budget in [2 * default_budget, Int.max_value()] {
    answer = fit(job, budget)
    expect answer.steps <= usual.steps
    expect answer.pattern == usual.pattern and answer.is_optimal() and not answer.ran_out
  }
}

test "where four bundles meet the bound, a larger budget changes nothing" (seed: u64) {
  job = strip_job(seed, 1, 7)
  if best_by_bundles(job) < fit(job, budget: 0).upper_bound { return }

  (usual, answer) = (fit(job), fit(job, 2 * default_budget))
  expect answer.pattern == usual.pattern and answer.steps <= usual.steps
}

// Its best corner pattern holds 299. A search that started again would need more than this budget.
test "the search goes on past the default where no corner pattern is optimal" {
  usual = fit(battens)
  expect usual.pattern.count() == 299 and usual.upper_bound == 300 and usual.ran_out

  answer = fit(battens, budget: 300_000_000)
  expect answer.pattern.count() == 300 and answer.is_optimal()
  expect answer.steps > default_budget
}

// No proof covers memory, so it's measured here.

// Returns the steps that a call paid, and all the bytes that it asked for, even if it freed them.
fn steps_and_bytes(job: Job, budget: Int) -> (Int, Int) {
  var steps = 0
  bytes = sim.bytes_allocated(() => { steps = fit(job, budget).steps })
  (steps, bytes)
}

// What's needed for the bound and the pattern, which the budget doesn't pay for.
const unpaid_bytes = 8192

fn expect_memory_is_paid_for(job: Job, budget: Int) {
  for cutting in Cutting.all {
    (steps, bytes) = steps_and_bytes(Job { ..job, cutting }, budget)
    expect bytes <= steps * 5 / 4 + unpaid_bytes
  }
}

// Each job is tried with rising budgets, so that some run out just after they've paid for a table.
test "a step pays for about one byte, whichever table is the largest" {
  job = each(
    bare(12_000, 10_000, 173, 111),  // The pieces.
    bare(3746, 845, 4, 297),         // The pieces, of a table that's far from square.
    bare(6001, 49, 9, 5),            // The rests along the width.
    bare(49, 6001, 5, 9),            // The rests along the height.
    bare(16_387, 1001, 1, 6),        // The sums.
    bare(10_925, 1001, 3, 1),        // The rough positions.
  )

  var budget = 1000
  while budget < 4_000_000 {
    expect_memory_is_paid_for(job, budget)
    budget = budget * 3 / 2
  }
}

test "a small job's memory is paid for" (seed: u64, budget: u16) {
  expect_memory_is_paid_for(small_job(seed), budget)
}
