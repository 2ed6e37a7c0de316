// A slow search that tries a cut at every whole number. It shares no code with the package.

import sheetfit { Job }

// The most copies that straight splits can give.
pub fn best_by_cuts(job: Job) -> Int {
  // Each piece includes a gap at its right and at its bottom.
  (across, down) = (job.gaps.horizontal, job.gaps.vertical)
  width = job.sheet.width - job.margins.left - job.margins.right + across
  height = job.sheet.height - job.margins.top - job.margins.bottom + down
  if width <= 0 or height <= 0 { return 0 }

  var best = List.filled(width + 1, List.filled(height + 1, 0))
  for w in 1..=width {
    for h in 1..=height {
      fits = w - across >= job.item.width and h - down >= job.item.height
      fits_turned = w - across >= job.item.height and h - down >= job.item.width
      var count = Int(fits or (job.may_turn and fits_turned))
      for x in 1..w { count = max(count, best[x][h] + best[w - x][h]) }
      for y in 1..h { count = max(count, best[w][y] + best[w][h - y]) }
      best[w][h] = count
    }
  }

  best[width][height]
}
