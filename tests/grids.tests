// Plain grids and splits into two of them, which need no search.

import sheetfit { fit }
import ./support/jobs { bare, small_job }
import ./support/slow_counts { best_by_one_split, best_grid, grid }
import ./support/validity { expect_valid }

test "a pattern is valid, and no plain grid beats it" (seed: u64) {
  job = small_job(seed)
  pattern = fit(job).pattern
  expect_valid(job, pattern)
  expect pattern.count() >= best_grid(job)
}

test "turned copies use the strip that a grid leaves" {
  job = each(bare(7, 6, 3, 2), bare(6, 7, 3, 2), bare(6, 7, 2, 3))
  expect best_grid(job) == 6 and fit(job).pattern.count() == 7
}

test "a plain grid is preferred to a mixed pattern with the same count" {
  expect fit(bare(12, 6, 3, 2)).pattern.blocks.size == 1
}

test "the upright grid wins a tie with the turned one" {
  job = each(bare(6, 6, 3, 2), bare(6, 6, 2, 3), bare(12, 6, 3, 2))
  expect grid(job, job.item.width, job.item.height) == grid(job, job.item.height, job.item.width)
  expect fit(job).pattern.blocks.map(block => block.is_turned) == [false]
}

test "a plain grid at the top left is returned unless something beats it" (seed: u64) {
  job = small_job(seed)
  pattern = fit(job).pattern
  if 0 < pattern.count() <= best_grid(job) {
    is_turned = grid(job, job.item.width, job.item.height) < pattern.count()
    expect pattern.blocks.map(block => (block.x, block.y, block.is_turned))
      == [(job.margins.left, job.margins.top, is_turned)]
  }
}

test "a budget of 0 still splits the sheet, whichever way is better" {
  (job, second_corner) = each((bare(7, 6, 3, 2), (3, 0)), (bare(6, 7, 2, 3), (0, 3)))
  pattern = fit(job, budget: 0).pattern
  expect pattern.count() == 7
  expect pattern.blocks.map(block => (block.x, block.y)) == [(0, 0), second_corner]
}

test "a budget of 0 gives the best split into two plain grids" {
  for seed in 0..1000 {
    job = small_job(u64(seed))
    expect fit(job, budget: 0).pattern.count() == best_by_one_split(job)
  }
}
