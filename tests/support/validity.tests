// "Valid copies" in NOTES.md, written out again from the spec's words.

import sheetfit { Gaps, Job, Pattern, Placement }

pub fn expect_valid(job: Job, pattern: Pattern) {
  copies = pattern.copies()
  expect copies.size == pattern.count()
  for at, one in copies {
    expect job.may_turn or not one.is_turned
    as_given = if one.is_turned { (one.height, one.width) } else { (one.width, one.height) }
    expect as_given == (job.item.width, job.item.height)
    expect one.x >= job.margins.left and job.sheet.width - one.x - one.width >= job.margins.right
    expect one.y >= job.margins.top and job.sheet.height - one.y - one.height >= job.margins.bottom
    expect copies[..at].all(other => are_apart(job.gaps, one, other))
  }
}

pub fn are_apart(gaps: Gaps, a: Placement, b: Placement) -> Bool {
  across = max(a.x, b.x) - min(a.x + a.width, b.x + b.width)
  down = max(a.y, b.y) - min(a.y + a.height, b.y + b.height)
  across >= gaps.horizontal or down >= gaps.vertical
}
