// The budget limits memory too. No proof covers that, so it's measured here.

import sheetfit { Cutting, Job, fit }
import sim
import ./support/jobs { bare, small_job }

// Returns the steps that a call paid, and all the bytes that it asked for, even if it freed them.
fn steps_and_bytes(job: Job, budget: Int) -> (Int, Int) {
  var steps = 0
  bytes = sim.bytes_allocated(() => { steps = fit(job, budget).steps })
  (steps, bytes)
}

// What's needed for the bound and the pattern, which the budget doesn't pay for.
const unpaid_bytes = 8192

fn expect_memory_is_paid_for(job: Job, budget: Int) {
  for cutting in Cutting.all {
    (steps, bytes) = steps_and_bytes(Job { ..job, cutting }, budget)
    expect bytes <= steps * 5 / 4 + unpaid_bytes
  }
}

// Each job is tried with rising budgets, so that some run out just after they've paid for a table.
test "a step pays for about one byte, whichever table is the largest" {
  job = each(
    bare(12_000, 10_000, 173, 111),  // The pieces.
    bare(3746, 845, 4, 297),         // The pieces, of a table that's far from square.
    bare(6001, 49, 9, 5),            // The rests along the width.
    bare(49, 6001, 5, 9),            // The rests along the height.
    bare(16_387, 1001, 1, 6),        // The sums.
    bare(10_925, 1001, 3, 1),        // The rough positions.
  )

  var budget = 1000
  while budget < 4_000_000 {
    expect_memory_is_paid_for(job, budget)
    budget = budget * 3 / 2
  }
}

test "a small job's memory is paid for" (seed: u64, budget: u16) {
  expect_memory_is_paid_for(small_job(seed), budget)
}
