// Lengths and counts at the ends of their ranges.

import sheetfit { Dimensions, Gaps, Job, Length, Margins, Side, fit }
import ./support/jobs { bare, small_job }
import ./support/validity { expect_valid }

test "any job that the types allow gets an answer" (job: Job, budget: u16) {
  answer = fit(job, budget)
  expect answer.pattern.count() + answer.shortfall() == answer.upper_bound
  expect answer.mirror_images().all(image => image.count() == answer.pattern.count())
  expect answer.pattern.centered().count() == answer.pattern.count()
  if answer.pattern.count() <= 200 { expect_valid(job, answer.pattern) }
}

test "lengths at the ends of their range don't overflow" {
  most = 1_000_000_000
  job = Job {
    ..bare(most, each(1, most - 1, most), each(1, 3, most), each(2, most / 3, most)),
    gaps: Gaps { horizontal: each(0, most), vertical: each(0, 1, most) },
    margins: Margins { left: each(0, most), bottom: 0 },
  }

  answer = fit(job, budget: 100_000)
  expect answer.pattern.count() + answer.shortfall() == answer.upper_bound
  expect answer.mirror_images().all(image => image.count() == answer.pattern.count())
  expect answer.pattern.centered().count() == answer.pattern.count()
}

test "a finer unit gives the same count" (seed: u64) {
  job = small_job(seed)
  factor = 25_000_000
  (sheet, item, margins, gaps) = (job.sheet, job.item, job.margins, job.gaps)
  fine = Job {
    ..job,
    sheet: Dimensions { width: sheet.width * factor, height: sheet.height * factor },
    item: Dimensions { width: item.width * factor, height: item.height * factor },
    margins: Margins {
      left: margins.left * factor,
      right: margins.right * factor,
      top: margins.top * factor,
      bottom: margins.bottom * factor,
    },
    gaps: Gaps { horizontal: gaps.horizontal * factor, vertical: gaps.vertical * factor },
  }

  pattern = fit(fine).pattern
  expect_valid(fine, pattern)
  expect pattern.count() == fit(job).pattern.count()
}

test "a caller can check a length before using it" {
  most = 1_000_000_000
  expect [-1, 0, 1, most, most + 1].filter(n => Side.of(n) is not none) == [1, most]
  expect [-1, 0, 1, most, most + 1].filter(n => Length.of(n) is not none) == [0, 1, most]
}

test "the largest count fits in an Int" {
  expect fit(bare(1_000_000_000, 1_000_000_000, 1, 1)).pattern.count() == 1_000_000_000_000_000_000
}
