// Where copies may lie, and how a caller reads them from a pattern.

import sheetfit { Gaps, Job, Margins, Placement, fit }
import sim
import tasks
import ./support/jobs { bare, six_copies, small_job }

test "a gap is needed between copies, and not beside a margin" {
  job = Job {
    ..bare(14, 7, 4, 3),
    margins: Margins { left: 1, right: 3, top: 4 },
    gaps: Gaps { horizontal: 2, vertical: 9 },
  }

  expect fit(job).pattern.copies() == [
    Placement { x: 1, y: 4, width: 4, height: 3, is_turned: false },
    Placement { x: 7, y: 4, width: 4, height: 3, is_turned: false },
  ]

  expect fit(Job { ..job, gaps: Gaps.both(3) }).pattern.count() == 1
}

test "gaps don't turn with a copy" {
  job = Job { ..bare(45, 61, 30, 20), gaps: Gaps { horizontal: 5, vertical: 1 } }
  answer = fit(job)
  expect answer.pattern.copies().map(one => (one.x, one.y, one.is_turned))
    == [(0, 0, true), (25, 0, true), (0, 31, true), (25, 31, true)]
  expect answer.is_optimal()

  swapped = fit(Job { ..job, gaps: Gaps { horizontal: 1, vertical: 5 } })
  expect swapped.pattern.count() == 3 and swapped.is_optimal()
}

test "copies are turned only if that's allowed" {
  job = bare(6, 10, 10, 3)
  expect fit(job).pattern.copies().map(one => one.is_turned) == [true, true]
  expect fit(Job { ..job, may_turn: false }).pattern.count() == 0
}

test "margins that meet or cross leave no copies" {
  job = Job {
    ..bare(10, 10, 1, 1),
    margins: Margins.all(each(5, 6, 999)),
    gaps: Gaps.both(each(0, 7)),
  }

  expect fit(job).pattern.blocks.is_empty()
}

test "the blocks give the same copies as the list does" (seed: u64) {
  job = small_job(seed)
  pattern = fit(job).pattern
  var copies = List<Placement>()
  for at, block in pattern.blocks {
    expect block.count() > 0
    for row in 0..block.rows {
      for column in 0..block.columns { copies.push(pattern.copy_at(at, column, row)) }
    }
  }

  expect copies == pattern.copies()
}

test "a block gives a copy from a pattern that's too large to list" {
  job = Job { ..bare(1_000_000_000, 1_000_000_000, 1, 1), gaps: Gaps { horizontal: 2 } }
  expect fit(job).pattern.copy_at(0, 333_333_333, 999_999_999)
    == Placement { x: 999_999_999, y: 999_999_999, width: 1, height: 1, is_turned: false }
}

test "a pattern and its mirror image each give their own copy" {
  pattern = fit(six_copies).pattern
  expect pattern.blocks.map(block => (block.columns, block.rows)) == [(3, 2)]

  last = Placement { x: 64, y: 23, width: 30, height: 20, is_turned: false }
  expect pattern.copy_at(0, 2, 1) == last
  expect pattern.mirrored(:left_right).copy_at(0, 2, 1) == Placement { ..last, x: 70 }
}

test "a block, a column or a row that's out of range panics" {
  (block, column, row) = each((1, 0, 0), (0, 3, 0), (0, 0, 2), (-1, 0, 0), (0, -1, 0), (0, 0, -1))
  pattern = fit(six_copies).pattern
  sim.allow_panics(1)
  expect tasks.isolated(() => pattern.copy_at(block, column, row)) fails tasks.StopReport {
    reason: :panic,
    ..,
  }
}
