// Budgets above the default, which should only be spent where that could gain a copy.

import sheetfit { default_budget, fit }
import sim
import ./support/jobs { bare, battens, labels, mixed_job, strip_job, thin_strips }
import ./support/slow_counts { best_by_bundles }

// The smaller budget comes first, since a search that went on with the largest would take minutes.
test "a larger budget costs no more where a corner pattern is optimal" {
  (job, count) = each(
    (bare(2440, 2440, 1300, 2), 2280),
    (bare(2440, 1220, 700, 1), 4160),
    (bare(3000, 3000, 1600, 3), 1864),
    (thin_strips, 5004),
  )

  usual = fit(job)
  expect usual.pattern.count() == count
  for budget in [2 * default_budget, Int.max_value()] {
    answer = fit(job, budget)
    expect answer.steps <= usual.steps
    expect answer.pattern == usual.pattern and answer.is_optimal() and not answer.ran_out
  }
}

test "where four bundles meet the bound, a larger budget changes nothing" (seed: u64) {
  job = strip_job(seed, 1, 7)
  if best_by_bundles(job) < fit(job, budget: 0).upper_bound { return }

  (usual, answer) = (fit(job), fit(job, 2 * default_budget))
  expect answer.pattern == usual.pattern and answer.steps <= usual.steps
}

// Its best corner pattern holds 299. A search that started again would need more than this budget.
test "the search goes on past the default where no corner pattern is optimal" {
  usual = fit(battens)
  expect usual.pattern.count() == 299 and usual.upper_bound == 300 and usual.ran_out

  answer = fit(battens, budget: 300_000_000)
  expect answer.pattern.count() == 300 and answer.is_optimal()
  expect answer.steps > default_budget
}

// A corner pattern holds 41 too, but its grids would be at the margins.
test "a corner pattern that ties doesn't replace what the search found" {
  blocks = fit(labels, each(default_budget, Int.max_value())).pattern.blocks
  expect blocks.map(block => (block.x, block.y, block.columns, block.rows, block.is_turned))
    == [(5, 5, 2, 5, true), (63, 5, 3, 8, false), (51, 247, 5, 1, true), (5, 235, 1, 2, false)]
}

// Working out a corner pattern allocates, and a budget below the default never does that work.
test "a job that the search solves doesn't wait for the corner patterns" (seed: u64) {
  job = mixed_job(seed)
  if not fit(job, default_budget - 1).is_optimal() { return }

  bytes = [default_budget - 1, default_budget, Int.max_value()].map(
    budget => sim.bytes_allocated(() => { _ = fit(job, budget) })
  )
  expect bytes[1] == bytes[0] and bytes[2] == bytes[0]
}
