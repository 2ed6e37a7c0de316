// Runs the largest and most awkward jobs, and prints how long each took.

import sheetfit { Cutting, Dimensions, Gaps, Job, Pattern, default_budget, fit }

// Each job takes well under a second. One that isn't held back by its budget would take hours.
const time_limit = 30s

// This limit is the one that the README promises, for up to about 100,000 copies.
const time_limit_for_cuts = 1s

// Centering takes microseconds, and would take years if it went through the most copies one by one.
const time_limit_for_centering = 1s

// The README promises this on any job. The slowest take about a quarter of it.
const time_limit_for_corners = 1s

// This is for jobs where a corner pattern is optimal. A search that went on would take minutes.
const time_limit_for_largest_budget = 2s

fn job_of(width: Int, height: Int, item_width: Int, item_height: Int) -> Job {
  Job {
    sheet: Dimensions { width, height },
    item: Dimensions { width: item_width, height: item_height },
  }
}

fn is_answered_in_time(name: Str, job: Job) -> Bool {
  start = Clock.monotonic()
  answer = fit(job)
  took = Clock.monotonic() - start
  count = answer.pattern.count()
  Console.print("{name}: {count} copies, {answer.shortfall()} short, {answer.steps} steps, {took}")
  if took > time_limit or answer.steps > default_budget { return false }
  if not is_centered_in_time(answer.pattern) { return false }
  if count > 1_000_000 { return true }

  answer.pattern.copies().size == count and is_cut_in_time(answer.pattern)
}

fn is_centered_in_time(pattern: Pattern) -> Bool {
  start = Clock.monotonic()
  centered = pattern.centered()
  took = Clock.monotonic() - start
  Console.print("  {centered.blocks.size} blocks centered, {took}")
  took <= time_limit_for_centering and centered.count() == pattern.count()
}

fn is_cut_in_time(pattern: Pattern) -> Bool {
  start = Clock.monotonic()
  cuts = pattern.cuts()
  took = Clock.monotonic() - start
  Console.print("  {cuts?.size else 0} cuts, {took}")
  took <= time_limit_for_cuts and (cuts is not none or pattern.job.cutting == :free)
}

fn is_optimal_in_time(job: Job, budget: Int, limit: Duration) -> Bool {
  start = Clock.monotonic()
  answer = fit(job, budget)
  took = Clock.monotonic() - start
  Console.print("{job.sheet}, budget {budget}: {answer.pattern.count()} copies, {took}")
  took <= limit and answer.is_optimal()
}

fn main() -> u8 {
  most = 1_000_000_000
  jobs = [
    ("a pallet that stays one short", job_of(74, 46, 7, 5)),
    ("hundreds of copies", job_of(1600, 1230, 137, 31)),
    ("thousands of copies", job_of(12_000, 10_000, 173, 111)),
    ("a hundred thousand copies", job_of(12_000, 10_000, 41, 29)),
    ("a hundred thousand in one row", job_of(300_000, 2, 3, 2)),
    ("a long roll", job_of(14_906, 49, 9, 5)),
    ("a tall roll", job_of(49, 14_906, 5, 9)),
    ("slivers", job_of(3746, 845, 4, 297)),
    ("nearly square items", job_of(12_000, 10_000, 163, 149)),
    ("the most corner patterns", job_of(505_067, 191, 101, 7)),
    ("the smallest item", job_of(most - 1, most - 3, 5, 3)),
    (
      "the slowest bound",
      Job { ..job_of(most, most, 33_461, 31_519), gaps: Gaps { vertical: 977 } },
    ),
  ]

  for (name, job) in jobs {
    for cutting in Cutting.all {
      if not is_answered_in_time("{name}, {cutting}", Job { ..job, cutting }) { return 1 }
    }
  }

  // On these the search runs out at once, so the time is that of the corner patterns.
  strips = [
    job_of(6_750_900, 2565, 1350, 1),  // 5,000 squares in one row.
    job_of(2565, 6_750_900, 1350, 1),  // In one column.
    job_of(135_900, 68_715, 1350, 1),  // In 50 rows.
    job_of(most, most, 600_000_000, 1),
    job_of(500, most, 600, 7),  // No square fits.
    job_of(most, 500, 600, 7),
  ]

  for budget in [default_budget, Int.max_value()] {
    if not strips.all(job => is_optimal_in_time(job, budget, time_limit_for_corners)) { return 1 }
  }

  boards = [
    job_of(2440, 2440, 1300, 2),
    job_of(2440, 1220, 700, 1),
    job_of(3000, 3000, 1600, 3),
    job_of(2601, 2601, 1350, 1),
  ]

  for job in boards {
    if not is_optimal_in_time(job, Int.max_value(), time_limit_for_largest_budget) { return 1 }
  }

  // No corner pattern brings these slats up to their bound, and the default can't pay for the
  // search that does.
  slats = job_of(2440, 2440, 890, 11)
  if fit(slats).is_optimal() { return 1 }
  answer = fit(slats, budget: 2 * default_budget)
  Console.print(
    "slats, with twice the budget: {answer.pattern.count()} copies, {answer.steps} steps"
  )
  if answer.pattern.count() != 601 or not answer.is_optimal() { return 1 }

  0
}
