// A pattern's mirror images.

import sheetfit { Job, Margins, Mirror, Pattern, Placement, fit }
import ./support/jobs { bare, small_job, too_wide }
import ./support/validity { expect_valid }

fn sorted_copies(copies: [Placement]) -> List<Placement> { copies.sorted_by(one => (one.y, one.x)) }

// A reflected copy is as far from one margin as the original was from the opposite one.
fn reflected(pattern: Pattern, across: Bool, down: Bool) -> List<Placement> {
  (sheet, margins) = (pattern.job.sheet, pattern.job.margins)
  pattern.copies().map(one => Placement {
    ..one,
    x: if across {
      sheet.width - margins.right - (one.x - margins.left) - one.width
    } else {
      one.x
    },
    y: if down {
      sheet.height - margins.bottom - (one.y - margins.top) - one.height
    } else {
      one.y
    },
  })
}

test "the mirror images reflect every copy, and are valid" (seed: u64) {
  job = small_job(seed)
  answer = fit(job)
  images = answer.mirror_images()
  for at, (across, down) in [(true, false), (false, true), (true, true)] {
    expect_valid(job, images[at])
    expect sorted_copies(images[at].copies())
      == sorted_copies(reflected(answer.pattern, across, down))
  }
}

test "mirroring twice gives the pattern back" (seed: u64, mirror: Mirror) {
  pattern = fit(small_job(seed)).pattern
  expect pattern.mirrored(mirror).mirrored(mirror).blocks == pattern.blocks
}

test "uneven margins stay where they are" {
  answer = fit(Job { ..bare(12, 9, 4, 4), margins: Margins { left: 5, bottom: 3 } })
  corners = answer.mirror_images().map(image => (image.blocks[0].x, image.blocks[0].y))
  expect corners == [(8, 0), (5, 2), (8, 2)]
}

test "a grid of squares is mirrored into each of the other corners" {
  answer = fit(bare(271, 271, 100, 100))
  expect answer.pattern.count() == 4 and answer.is_optimal()
  blocks = ([answer.pattern] + answer.mirror_images()).map(
    pattern => pattern.blocks.map(block => (block.x, block.y, block.is_turned))
  )
  expect blocks == [[(0, 0, false)], [(71, 0, false)], [(0, 71, false)], [(71, 71, false)]]
}

test "an empty pattern still has three mirror images, each with an empty list of cuts" {
  images = fit(too_wide).mirror_images()
  expect images.size == 3
  for image in images {
    expect image.blocks.is_empty() and image.cuts() is some(cuts) and cuts.is_empty()
  }
}
