// The patterns that guillotine and two-stage jobs get.

import sheetfit { Answer, Cutting, Job, default_budget, fit }
import ./support/jobs {
  bare, labels, long_strips, mixed_job, panels, six_copies, small_job, small_pinwheel, tickets,
}
import ./support/slow_counts { best_by_partitions, best_by_strips, best_grid }
import ./support/slow_cuts { expect_cuts_free_the_copies, stages_of }
import ./support/validity { expect_valid }

fn fit_for(cutting: Cutting, job: Job, budget: Int = default_budget) -> Answer {
  fit(Job { ..job, cutting }, budget)
}

// The most stages that the pattern or a mirror image takes. They all have to be valid.
fn stages_to_cut(answer: Answer) -> Int {
  var most = 0
  for pattern in [answer.pattern] + answer.mirror_images() {
    expect_valid(answer.pattern.job, pattern)
    expect_cuts_free_the_copies(pattern)
    most = max(most, stages_of(pattern.cuts() else never))
  }

  most
}

test "a job is free unless it says otherwise" { expect labels.cutting == :free }

test "two stages give up what a third, a pinwheel or a corner pattern would gain" {
  (job, count) = each((labels, 39), (panels, 516), (long_strips, 448))
  answer = fit_for(:two_stages, job)
  expect answer.pattern.count() == count and stages_to_cut(answer) == 2
  expect not answer.is_optimal() and not answer.ran_out
}

test "two stages give the best strips, with any budget" (seed: u64) {
  job = each(small_job(seed), mixed_job(seed))
  answer = fit_for(:two_stages, job, each(0, default_budget))
  expect answer.pattern.count() == best_by_strips(job) and stages_to_cut(answer) <= 2
  expect answer.steps == 0 and not answer.ran_out
}

test "two stages don't run out on the largest sheet" {
  answer = fit_for(:two_stages, bare(999_999_999, 999_999_997, 5, 3), budget: 0)
  expect answer.pattern.count() == 66_666_666_399_999_997 and not answer.ran_out
}

test "a guillotine's best pattern needn't be called optimal" {
  answer = fit_for(:guillotine, labels)
  expect answer.pattern.count() == 40 and stages_to_cut(answer) > 2
  expect not answer.is_optimal() and not answer.ran_out

  quick = fit_for(:guillotine, labels, budget: 0)
  expect quick.pattern.count() == 39 and stages_to_cut(quick) == 2 and quick.ran_out
}

test "a guillotine gets no pinwheel or corner pattern" {
  (job, count) = each((small_pinwheel, 3), (tickets, 19), (long_strips, 448))
  answer = fit_for(:guillotine, job)
  expect answer.pattern.count() == count and stages_to_cut(answer) == 2
}

test "the README's three copies are the best for a guillotine, and take four cuts" {
  answer = fit_for(:guillotine, small_pinwheel)
  cuts = answer.pattern.cuts() else never
  expect answer.pattern.count() == 3 and not answer.ran_out
  expect cuts.map(cut => (cut.stage, cut.direction, cut.position, cut.start, cut.end)) == [
    (1, :vertical, 3, 0, 5),
    (2, :horizontal, 2, 0, 3),
    (2, :horizontal, 3, 3, 5),
    (2, :horizontal, 4, 0, 3),
  ]
}

test "a guillotine's pattern is optimal if it meets the bound" {
  answer = fit_for(:guillotine, panels)
  expect answer.pattern.count() == 521 and answer.is_optimal() and stages_to_cut(answer) > 2
}

test "a guillotine gets as many copies as trying every split does, in two stages if it can" (
  seed: u64,
) {
  job = Job { ..each(small_job(seed), mixed_job(seed)), cutting: :guillotine }
  answer = fit(job)
  expect answer.pattern.count() == best_by_partitions(job) and not answer.ran_out
  expect (stages_to_cut(answer) > 2) == (answer.pattern.count() > best_by_strips(job))
}

test "a guillotine's search can be cut short anywhere, and more budget never loses a copy" (
  seed: u64,
) {
  job = Job { ..mixed_job(seed), cutting: :guillotine }
  whole = fit(job)
  var count = best_by_strips(job)
  for share in 0..=8 {
    budget = whole.steps * share / 8
    answer = fit(job, budget)
    expect answer.pattern.count() >= count and answer.pattern.cuts() is not none
    expect answer.mirror_images().all(image => image.cuts() is not none)
    expect answer.ran_out == (budget < whole.steps and not answer.is_optimal())
    count = answer.pattern.count()
  }

  expect count == whole.pattern.count()
}

test "the bound is the same however a job is cut, and a plain grid wins a tie" (
  seed: u64,
  cutting: Cutting,
) {
  job = small_job(seed)
  (free, answer) = (fit(job), fit_for(cutting, job))
  expect answer.upper_bound == free.upper_bound and fit_for(cutting, labels).upper_bound == 41
  expect answer.pattern.count() > best_grid(job) or answer.pattern.blocks.size <= 1
}

test "a plain grid has the same cuts however its job is cut" {
  pattern = fit_for(each(Cutting.all), six_copies).pattern
  expect pattern.count() == 6 and pattern.cuts() == fit(six_copies).pattern.cuts()
}
