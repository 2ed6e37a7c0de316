// Which jobs get a corner pattern. Most of these are long strips, on boards where the default
// budget runs out before the search finds a pinwheel.

import sheetfit { Gaps, Job, Margins, default_budget, fit }
import sim
import ./support/jobs { bare, labels, long_strips, mixed_job, strip_job, thin_strips }
import ./support/slow_counts { best_by_bundles }
import ./support/validity { expect_valid }

test "long strips fill the board as four bundles do" {
  (job, count) = each(
    (long_strips, 572),
    (bare(2440, 2440, 1400, 10), 416),
    (bare(2800, 2070, 1422, 7), 576),
    (bare(2070, 2800, 1422, 7), 576),
  )

  answer = fit(job)
  expect answer.pattern.count() == count
  expect answer.is_optimal() and not answer.ran_out
  expect_valid(job, answer.pattern)
}

test "strips that may not be turned stay in one grid" {
  copies = fit(Job { ..bare(2440, 2440, 1400, 10), may_turn: false }).pattern.copies()
  expect copies.size == 244 and copies.all(one => not one.is_turned)
}

test "bundles keep uneven margins and gaps, and so do their mirror images" {
  job = Job {
    ..bare(2440, 2440, 1300, 6),
    margins: Margins { left: 10, right: 20, top: 15, bottom: 5 },
    gaps: Gaps { horizontal: 3, vertical: 2 },
  }

  answer = fit(job)
  expect answer.pattern.count() == 526
  expect answer.is_optimal()
  for pattern in [answer.pattern] + answer.mirror_images() { expect_valid(job, pattern) }
}

const strips_in_margins = Job {
  ..bare(2631, 2621, 1350, 1),
  margins: Margins { left: 10, right: 20, top: 15, bottom: 5 },
}

test "bundles are pushed into their corners, and centering leaves them there" {
  pattern = fit(strips_in_margins).pattern
  expect pattern.blocks.map(block => (block.x, block.y, block.count(), block.is_turned)) == [
    (10, 15, 1251, false),
    (1360, 15, 1251, true),
    (1261, 1365, 1251, false),
    (10, 1266, 1251, true),
  ]

  expect pattern.centered() == pattern
}

test "a budget of just a corner pattern's steps doesn't get that pattern" {
  expect fit(strips_in_margins).steps == 27_425_080
  answer = fit(strips_in_margins, budget: 27_425_080)
  expect answer.pattern.count() == 3852 and answer.ran_out
}

test "bundles are used even if they fall short of the bound" {
  job = Job {
    ..bare(2070, 2800, 1041, 6),
    margins: Margins { left: 12, right: 1, top: 0, bottom: 13 },
    gaps: Gaps { horizontal: 0, vertical: 1 },
  }

  answer = fit(job)
  expect answer.pattern.count() >= 876
  expect answer.upper_bound == 880 and answer.ran_out == not answer.is_optimal()
  expect_valid(job, answer.pattern)
}

test "thin strips get their bundles, however many copies fit" {
  (job, count) = each(
    (bare(5200, 5200, 2700, 2), 5000),
    (bare(2600, 2600, 1350, 1), 5000),
    (thin_strips, 5004),
    (Job { ..bare(2621, 2621, 1350, 1), margins: Margins.all(10) }, 5004),
    (bare(6000, 3210, 1700, 2), 5620),
    (Job { ..bare(6000, 3210, 1650, 1), margins: Margins.all(10), gaps: Gaps.both(1) }, 5759),
    (bare(1_000_000_000, 1_000_000_000, 600_000_000, 1), 1_600_000_000),
  )

  answer = fit(job)
  expect answer.pattern.count() == count
  expect answer.is_optimal() and not answer.ran_out
  if count < 10_000 { expect_valid(job, answer.pattern) }
}

test "5,000 squares are within the limit, and 5,001 aren't" {
  within = fit(Job { ..bare(135_920, 68_735, 1350, 1), margins: Margins.all(10) })
  expect within.pattern.count() == 6_917_265 and within.is_optimal()

  // Its best corner pattern would meet the bound.
  beyond = fit(bare(6_752_250, 2565, 1350, 1))
  expect beyond.pattern.count() == 12_828_465 and beyond.ran_out
}

test "bundles need a free job that allows turning, and the default budget" {
  below = fit(thin_strips, budget: 199_999_999)
  expect below.pattern.count() == 3852 and below.ran_out
  expect fit(Job { ..thin_strips, cutting: :guillotine }).pattern.count() == 3852
  expect fit(Job { ..thin_strips, cutting: :two_stages }).pattern.count() == 3852
  expect fit(Job { ..thin_strips, may_turn: false }).pattern.count() == 2601
}

test "bundles are tried from the default budget up, and cost no steps" {
  (below, at, above) =
    (fit(long_strips, default_budget - 1), fit(long_strips), fit(long_strips, default_budget + 1))
  expect below.pattern.count() == 448 and below.ran_out
  expect at.pattern.count() == 572 and above.pattern.count() == 572
  expect below.steps == at.steps
}

// Trying each corner pattern would take years.
test "a long sheet that no copy fits on is answered at once" {
  most = 1_000_000_000
  expect fit(each(bare(most, 1, 3, 2), bare(1, most, 3, 2))).is_optimal()
}

// It holds no squares, so the limit on them doesn't keep its corner patterns few.
test "a roll that's narrower than the item is long is answered at once" {
  most = 1_000_000_000
  answer = fit(each(bare(500, most, 600, 7), bare(most, 500, 600, 7)))
  expect answer.pattern.count() == 118_333_286 and answer.is_optimal()
}

test "any job that holds no square of the item's longer side is optimal without a search" (
  job: Job,
) {
  longer = max(job.item.width, job.item.height)
  (sheet, margins) = (job.sheet, job.margins)
  narrower =
    min(sheet.width - margins.left - margins.right, sheet.height - margins.top - margins.bottom)
  if narrower < longer { expect fit(job, budget: 0).is_optimal() }
}

test "no pinwheel of four bundles beats the answer" (seed: u64) {
  job = strip_job(seed, 4, 7)
  pattern = fit(job).pattern
  expect pattern.count() >= best_by_bundles(job)
  expect_valid(job, pattern)
}

// Thousands of these fit, and often over 5,000, which is too many to compare each with every other.
test "no pinwheel of four bundles beats the answer, however thin the strips" (seed: u64) {
  job = strip_job(seed, 1, 1)
  expect fit(job).pattern.count() >= best_by_bundles(job)
}

// A corner pattern holds 41 too, but its grids would be at the margins.
test "a corner pattern that ties doesn't replace what the search found" {
  blocks = fit(labels, each(default_budget, Int.max_value())).pattern.blocks
  expect blocks.map(block => (block.x, block.y, block.columns, block.rows, block.is_turned))
    == [(5, 5, 2, 5, true), (63, 5, 3, 8, false), (51, 247, 5, 1, true), (5, 235, 1, 2, false)]
}

// Working out a corner pattern allocates, and a budget below the default never does that work.
test "a job that the search solves doesn't wait for the corner patterns" (seed: u64) {
  job = mixed_job(seed)
  if not fit(job, default_budget - 1).is_optimal() { return }

  bytes = [default_budget - 1, default_budget, Int.max_value()].map(
    budget => sim.bytes_allocated(() => { _ = fit(job, budget) })
  )
  expect bytes[1] == bytes[0] and bytes[2] == bytes[0]
}
