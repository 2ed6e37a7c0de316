// Checks the promises that only the largest and most awkward jobs can break, and prints how long
// each took. It stops at the first that's broken.

import sheetfit { Cutting, Dimensions, Gaps, Job, Pattern, default_budget, fit }

fn main() {
  for (name, job) in large_jobs {
    for cutting in Cutting.all {
      full_name = "{name}, {cutting}"
      pattern = check_default_budget_ends_in_time(full_name, Job { ..job, cutting })
      check_centering_is_quick(full_name, pattern)
      if pattern.count() <= 1_000_000 { check_cuts_are_listed_in_time(full_name, pattern) }
    }
  }

  check_corner_patterns_are_quick()
  check_largest_budget_stops_at_an_optimal_corner_pattern()
  check_larger_budget_is_used()
}

const most = 1_000_000_000

const large_jobs = [
  ("a pallet that stays one short", job_of(74, 46, 7, 5)),
  ("hundreds of copies", job_of(1600, 1230, 137, 31)),
  ("thousands of copies", job_of(12_000, 10_000, 173, 111)),
  ("a hundred thousand copies", job_of(12_000, 10_000, 41, 29)),
  ("a hundred thousand in one row", job_of(300_000, 2, 3, 2)),
  ("a long roll", job_of(14_906, 49, 9, 5)),
  ("a tall roll", job_of(49, 14_906, 5, 9)),
  ("slivers", job_of(3746, 845, 4, 297)),
  ("nearly square items", job_of(12_000, 10_000, 163, 149)),
  ("the most corner patterns", job_of(505_067, 191, 101, 7)),
  ("the smallest item", job_of(most - 1, most - 3, 5, 3)),
  ("the slowest bound", Job { ..job_of(most, most, 33_461, 31_519), gaps: Gaps { vertical: 977 } }),
]

// Each job takes well under a second. One that isn't held back by its budget would take hours.
fn check_default_budget_ends_in_time(name: Str, job: Job) -> Pattern {
  answer = in_time("{name}: fitting", 30s, () => fit(job))
  Console.print(
    "  {answer.pattern.count()} copies, {answer.shortfall()} short, {answer.steps} steps"
  )
  check(answer.steps <= default_budget, "{name}: took more steps than its budget")
  answer.pattern
}

// It takes microseconds, and would take years if it went through the most copies one by one.
fn check_centering_is_quick(name: Str, pattern: Pattern) {
  centered = in_time("{name}: centering", 1s, () => pattern.centered())
  check(centered.count() == pattern.count(), "{name}: centering changed the count")
}

// This limit is the one that the README promises, for up to about 100,000 copies.
fn check_cuts_are_listed_in_time(name: Str, pattern: Pattern) {
  check(pattern.copies().size == pattern.count(), "{name}: the copies don't match the count")
  cuts = in_time("{name}: listing the cuts", 1s, () => pattern.cuts())
  check(cuts is not none or pattern.job.cutting == :free, "{name}: there's no list of cuts")
}

// The README promises a second on any job, and the slowest take about a quarter of that. On these
// the search runs out at once, so the time is that of the corner patterns.
fn check_corner_patterns_are_quick() {
  jobs = [
    ("5,000 squares in one row", job_of(6_750_900, 2565, 1350, 1)),
    ("5,000 squares in one column", job_of(2565, 6_750_900, 1350, 1)),
    ("5,000 squares in 50 rows", job_of(135_900, 68_715, 1350, 1)),
    ("one square on the largest sheet", job_of(most, most, 600_000_000, 1)),
    ("no square on a tall roll", job_of(500, most, 600, 7)),
    ("no square on a long roll", job_of(most, 500, 600, 7)),
  ]

  for budget in [default_budget, Int.max_value()] {
    for (name, job) in jobs { check_is_optimal_in_time(name, job, budget, 1s) }
  }
}

// A search that went on would take minutes.
fn check_largest_budget_stops_at_an_optimal_corner_pattern() {
  jobs = [
    ("strips on a square board", job_of(2440, 2440, 1300, 2)),
    ("strips on half a board", job_of(2440, 1220, 700, 1)),
    ("strips on a large board", job_of(3000, 3000, 1600, 3)),
    ("over 5,000 strips", job_of(2601, 2601, 1350, 1)),
  ]

  for (name, job) in jobs { check_is_optimal_in_time(name, job, Int.max_value(), 2s) }
}

// No corner pattern brings these slats up to their bound, and the default can't pay for the search
// that does. This has no time limit.
fn check_larger_budget_is_used() {
  slats = job_of(2440, 2440, 890, 11)
  check(not fit(slats).is_optimal(), "slats: the default budget is enough, so this shows nothing")

  answer = fit(slats, budget: 2 * default_budget)
  count = answer.pattern.count()
  Console.print("slats, with twice the budget: {count} copies, {answer.steps} steps")
  check(count == 601 and answer.is_optimal(), "slats: twice the budget isn't optimal at 601")
}

fn check_is_optimal_in_time(name: Str, job: Job, budget: Int, limit: Duration) {
  answer = in_time("{name}, budget {budget}: fitting", limit, () => fit(job, budget))
  check(answer.is_optimal(), "{name}, budget {budget}: the answer isn't optimal")
}

fn in_time<T: Owned>(task: Str, limit: Duration, work: fn() -> T) -> T {
  start = Clock.monotonic()
  outcome = work()
  took = Clock.monotonic() - start
  Console.print("{task} took {took}")
  check(took <= limit, "{task} took longer than {limit}")
  outcome
}

data BrokenPromise { problem: Text }

BrokenPromise is Shown {
  fn text(self) -> Text { @problem }
}

fn check(holds: Bool, problem: Str) {
  if not holds { fail BrokenPromise { problem } }
}

fn job_of(width: Int, height: Int, item_width: Int, item_height: Int) -> Job {
  Job {
    sheet: Dimensions { width, height },
    item: Dimensions { width: item_width, height: item_height },
  }
}
