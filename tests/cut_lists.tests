// The list of cuts that a pattern gives, whatever its job.

import random
import sheetfit { Cut, Gaps, Job, Margins, Placement, fit }
import /src/cuts { cuts_for }
import ./support/jobs {
  bare, exact_fit, labels, long_strips, mixed_job, panels, six_copies, small_job, small_pinwheel,
  tickets, too_wide,
}
import ./support/slow_cuts {
  expect_cuts_free_the_copies, horizontal, slow_cuts, stages_of, vertical,
}
import ./support/validity { are_apart }

fn cuts_of(job: Job) -> List<Cut> { fit(job).pattern.cuts() else panic("there's no list") }

test "the first stage goes the way that takes fewer cuts, in a mirror image too" {
  pattern = fit(six_copies).pattern
  xs = [30, 32, 62, 64, 94]
  expect pattern.count() == 6
  expect pattern.cuts()
    == [20, 23, 43].map(y => horizontal(1, y, 0, 100))
      + xs.flat_map(x => [vertical(2, x, 0, 20), vertical(2, x, 23, 43)])
  expect pattern.mirrored(:top_bottom).cuts()
    == [7, 27, 30].map(y => horizontal(1, y, 0, 100))
      + xs.flat_map(x => [vertical(2, x, 7, 27), vertical(2, x, 30, 50)])
}

test "a mirror image's cuts may start the other way" {
  job = Job { ..bare(65, 45, 30, 20), margins: Margins { bottom: 2 }, may_turn: false }
  cuts = cuts_of(job)
  expect cuts.size == 6
  expect cuts.filter(cut => cut.stage == 1) == [30, 60].map(x => vertical(1, x, 0, 45))

  mirrored = fit(job).pattern.mirrored(:top_bottom).cuts() else never
  expect mirrored.size == 7
  expect mirrored.filter(cut => cut.stage == 1) == [3, 23, 43].map(y => horizontal(1, y, 0, 65))
}

test "margins are cut off, and a tie starts vertically" {
  pattern = fit(Job { ..bare(70, 50, 30, 20), margins: Margins.all(5), may_turn: false }).pattern
  expect pattern.count() == 4
  expect pattern.cuts()
    == [5, 35, 65].map(x => vertical(1, x, 0, 50))
      + [5, 25, 45].flat_map(y => [horizontal(2, y, 5, 35), horizontal(2, y, 35, 65)])
}

test "a stage's cuts are sorted by position, whichever piece they're in" {
  pattern = fit(small_pinwheel, budget: 0).pattern
  expect pattern.copies().map(one => (one.x, one.y, one.is_turned))
    == [(0, 0, false), (0, 2, false), (3, 0, true)]
  expect pattern.cuts() == [
    vertical(1, 3, 0, 5),
    horizontal(2, 2, 0, 3),
    horizontal(2, 3, 3, 5),
    horizontal(2, 4, 0, 3),
  ]
}

test "a pinwheel has no list of cuts" {
  (job, count) = each((small_pinwheel, 4), (labels, 41), (long_strips, 572))
  pattern = fit(job).pattern
  expect pattern.count() == count and pattern.cuts() is none
}

test "an empty strip that's narrower than the gap isn't a lane" {
  pattern = fit(tickets).pattern
  expect pattern.copies().all(one => one.y + one.height <= 117 or one.y >= 118)
  expect pattern.count() == 20 and pattern.cuts() is none
}

test "a free pattern may be cut in three stages" {
  cuts = cuts_of(panels)
  expect fit(panels).pattern.count() == 521 and cuts.size == 537
  expect cuts[..3] == [218, 3288, 6994].map(x => vertical(1, x, 0, 10_000))
  expect [1, 2, 3].map(stage => cuts.count(cut => cut.stage == stage)) == [3, 84, 450]
}

test "a hundred thousand copies get their cuts" {
  job = Job { ..bare(12_000, 10_000, 40, 30), may_turn: false }
  cuts = cuts_of(job)
  expect fit(job).pattern.count() == 99_900 and cuts.size == 99_900
  expect cuts[0] == horizontal(1, 30, 0, 12_000) and cuts.count(cut => cut.stage == 1) == 333
  expect cuts.last() == vertical(2, 11_960, 9960, 9990)
}

test "a copy that fills the sheet needs no cuts, and nor does an empty pattern" {
  (job, count) = each((exact_fit, 1), (Job { ..too_wide, margins: Margins.all(1) }, 0))
  expect fit(job).pattern.count() == count and cuts_of(job).is_empty()
}

test "a sheet that only needs cutting one way takes one stage" {
  expect cuts_of(bare(30, 50, 30, 20)) == [horizontal(1, 20, 0, 30), horizontal(1, 40, 0, 30)]
  expect cuts_of(bare(50, 30, 20, 30)) == [vertical(1, 20, 0, 30), vertical(1, 40, 0, 30)]
}

test "a pattern and its mirror images give the cuts that the rules describe" (seed: u64) {
  answer = fit(each(small_job(seed), mixed_job(seed)))
  for pattern in [answer.pattern] + answer.mirror_images() {
    expect pattern.cuts() == slow_cuts(pattern.job, pattern.copies())
    if pattern.cuts() is not none { expect_cuts_free_the_copies(pattern) }
  }
}

// The search seldom makes a pattern that takes more than three stages, but scattered copies do.
fn scattered(seed: u64) -> (Job, List<Placement>) {
  var rng = random.new(seed), copies = List<Placement>()
  job = Job {
    ..bare(24, 20, 5, 2),
    gaps: Gaps { horizontal: rng.below(3), vertical: rng.below(3) },
  }

  for _ in 0..rng.below(20) {
    is_turned = rng.below(2) == 0
    (width, height) = if is_turned { (2, 5) } else { (5, 2) }
    one = Placement {
      x: rng.below(25 - width),
      y: rng.below(21 - height),
      width,
      height,
      is_turned,
    }

    if copies.all(other => are_apart(job.gaps, one, other)) { copies.push(one) }
  }

  (job, copies)
}

test "scattered copies give the cuts that the rules describe, however many stages that takes" {
  var most_stages = 0
  for seed in 0..2000 {
    (job, copies) = scattered(u64(seed))
    cuts = cuts_for(job, copies)
    expect cuts == slow_cuts(job, copies)
    if cuts is some(list) { most_stages = max(most_stages, stages_of(list)) }
  }

  expect most_stages >= 6
}
