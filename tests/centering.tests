// Moving a pattern to the middle of its sheet.

import sheetfit { Cutting, Gaps, Job, Margins, Mirror, Pattern, fit }
import ./support/jobs { bare, exact_fit, labels, mixed_job, six_copies, small_job, too_wide }
import ./support/slow_centering { slow_centered }
import ./support/slow_cuts {
  expect_cuts_free_the_copies, horizontal, slow_cuts, stages_of, vertical,
}
import ./support/validity { expect_valid }

fn copy_corners(pattern: Pattern) -> List<(Int, Int)> {
  pattern.copies().map(one => (one.x, one.y))
}

fn block_corners(pattern: Pattern) -> List<(Int, Int)> {
  pattern.blocks.map(block => (Int(block.x), Int(block.y)))
}

test "a pallet's load moves to the middle, and then stays there" {
  centered = fit(Job { ..bare(1200, 800, 350, 250), may_turn: false }).pattern.centered()
  corners = copy_corners(centered)
  expect corners.size == 9 and corners[0] == (75, 25) and corners[8] == (775, 525)
  expect centered.centered().blocks == centered.blocks
}

test "blocks move together, in a mirror image too" {
  pattern = fit(bare(1200, 800, 330, 220)).pattern
  expect pattern.blocks.map(block => (block.columns, block.rows, block.is_turned))
    == [(3, 2, false), (5, 1, true)]
  expect block_corners(pattern) == [(0, 0), (0, 440)]
  expect block_corners(pattern.centered()) == [(50, 15), (50, 455)]

  image = pattern.mirrored(:left_right)
  expect block_corners(image) == [(210, 0), (100, 440)]
  expect block_corners(image.centered()) == [(160, 15), (50, 455)]
}

test "an odd unit of space goes below, and the cuts are worked out afresh" {
  pattern = fit(six_copies).pattern
  centered = pattern.centered()
  expect centered.count() == 6 and copy_corners(centered)[0] == (3, 3)
  expect centered.cuts()
    == [3, 23, 26, 46].map(y => horizontal(1, y, 0, 100))
      + [3, 33, 35, 65, 67, 97].flat_map(x => [vertical(2, x, 3, 23), vertical(2, x, 26, 46)])
  expect pattern.mirrored(each(Mirror.all)).centered().copies() == centered.copies()
}

test "a centered pinwheel still has no list of cuts" {
  centered = fit(bare(27, 27, 15, 10)).pattern.centered()
  expect copy_corners(centered) == [(1, 1), (16, 1), (11, 16), (1, 11)]
  expect centered.cuts() is none
}

const cards = Job { ..bare(320, 450, 90, 50), gaps: Gaps.both(4), may_turn: false }
const offset_cards = Job { ..cards, margins: Margins { ..Margins.all(5), left: 12 } }

test "the middle is the sheet's, even with uneven margins" {
  pattern = fit(offset_cards).pattern
  expect pattern.count() == 24 and copy_corners(pattern)[0] == (12, 5)
  expect copy_corners(pattern.centered())[0] == (21, 11)
}

test "mirroring can move a centered pattern off center, and centering brings it back" {
  centered = fit(offset_cards).pattern.centered()
  image = centered.mirrored(:left_right)
  expect block_corners(centered) == [(21, 11)] and block_corners(image) == [(28, 11)]
  expect block_corners(image.centered()) == [(21, 11)]
}

test "a margin that's in the way stops the outline" {
  (margins, corner) = each(
    (Margins { left: 30 }, (30, 11)),
    (Margins { right: 30 }, (12, 11)),
    (Margins { top: 15 }, (21, 15)),
    (Margins { bottom: 15 }, (21, 7)),
  )

  answer = fit(Job { ..cards, margins })
  for pattern in [answer.pattern] + answer.mirror_images() {
    expect pattern.count() == 24 and copy_corners(pattern.centered())[0] == corner
  }
}

test "a centered two-stage pattern still takes two stages" {
  pattern = fit(Job { ..labels, cutting: :two_stages }).pattern
  expect pattern.count() == 39 and block_corners(pattern) == [(5, 5), (51, 5)]
  expect block_corners(pattern.centered()) == [(10, 11), (56, 11)]
  expect pattern.centered().cuts() is some(cuts) and cuts.size == 90 and stages_of(cuts) == 2
}

test "too many copies to list are centered at once" {
  job = Job { ..bare(1_000_000_000, 1_000_000_000, 7, 3), may_turn: false }
  expect fit(job).pattern
      .centered().blocks
      .map(block => (block.x, block.y, block.columns, block.rows))
    == [(3, 0, 142_857_142, 333_333_333)]
}

test "a copy that fills the sheet stays put, and an empty pattern stays empty" {
  expect copy_corners(fit(exact_fit).pattern.centered()) == [(0, 0)]
  expect fit(too_wide).pattern.centered().blocks.is_empty()
}

test "a pattern and its mirror images move to the best place that the margins allow" (seed: u64) {
  job = each(small_job(seed), mixed_job(seed))
  answer = fit(job)
  for pattern in [answer.pattern] + answer.mirror_images() {
    centered = pattern.centered()
    expect centered.job == job and centered.copies() == slow_centered(job, pattern.copies())
    expect centered.centered().blocks == centered.blocks
  }
}

test "a centered pattern is a pattern like any other" (
  seed: u64,
  cutting: Cutting,
  mirror: Mirror,
) {
  job = Job { ..each(small_job(seed), mixed_job(seed)), cutting }
  centered = fit(job).pattern.centered()
  for pattern in [centered, centered.mirrored(mirror)] {
    expect_valid(job, pattern)
    expect pattern.cuts() == slow_cuts(job, pattern.copies())
    if cutting != :free { expect_cuts_free_the_copies(pattern) }
  }
}

test "centering keeps a pattern within two stages" (seed: u64) {
  answer = fit(Job { ..each(small_job(seed), mixed_job(seed)), cutting: :two_stages })
  for pattern in [answer.pattern] + answer.mirror_images() {
    expect pattern.centered().cuts() is some(cuts) and stages_of(cuts) <= 2
  }
}
