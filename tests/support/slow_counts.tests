// Slow searches that try every pattern of some kind. They share no code with the package.

import sheetfit { Job, Margins, Placement }
import ./validity { are_apart }

// Counts the better plain grid by laying its copies down one at a time.
pub fn best_grid(job: Job) -> Int {
  upright = grid(job, job.item.width, job.item.height)
  if job.may_turn { max(upright, grid(job, job.item.height, job.item.width)) } else { upright }
}

pub fn grid(job: Job, width: Int, height: Int) -> Int {
  var count = 0, y: Int = job.margins.top
  while y + height <= job.sheet.height - job.margins.bottom {
    var x: Int = job.margins.left
    while x + width <= job.sheet.width - job.margins.right {
      count += 1
      x += width + job.gaps.horizontal
    }

    y += height + job.gaps.vertical
  }

  count
}

// The most copies in two plain grids, side by side or one below the other. Each grid is kept to its
// side of the split by a wider margin.
pub fn best_by_one_split(job: Job) -> Int {
  (sheet, margins, gaps) = (job.sheet, job.margins, job.gaps)
  var most = best_grid(job)
  for x in margins.left..sheet.width - margins.right {
    left = Job { ..job, margins: Margins { ..margins, right: sheet.width - x } }
    right = Job { ..job, margins: Margins { ..margins, left: x + gaps.horizontal } }
    most = max(most, best_grid(left) + best_grid(right))
  }

  for y in margins.top..sheet.height - margins.bottom {
    upper = Job { ..job, margins: Margins { ..margins, bottom: sheet.height - y } }
    lower = Job { ..job, margins: Margins { ..margins, top: y + gaps.vertical } }
    most = max(most, best_grid(upper) + best_grid(lower))
  }

  most
}

// The most copies in a pinwheel of four bundles, for an item that's wider than it's high. Each
// bundle is kept to its piece by wider margins.
pub fn best_by_bundles(job: Job) -> Int {
  (sheet, margins, gaps) = (job.sheet, job.margins, job.gaps)
  (across, down) = (sheet.width + gaps.horizontal, sheet.height + gaps.vertical)
  var most = 0
  for (x1, x2) in position_pairs(
    margins.left,
    across - margins.right,
    job.item.width + gaps.horizontal,
  ) {
    for (y1, y2) in position_pairs(
      margins.top,
      down - margins.bottom,
      job.item.width + gaps.vertical,
    ) {
      pieces = [
        Margins { ..margins, right: across - x1, bottom: down - y2 },
        Margins { ..margins, left: x1, bottom: down - y1 },
        Margins { ..margins, left: x2, top: y1 },
        Margins { ..margins, right: across - x2, top: y2 },
      ]

      most = max(most, pieces.sum(piece => best_grid(Job { ..job, margins: piece })))
    }
  }

  most
}

// Each two positions, in order, that are a whole number of lengths from the start or from the end.
fn position_pairs(start: Int, end: Int, length: Int) -> List<(Int, Int)> {
  var positions = List<Int>()
  for run in 0..=end - start by length { positions.extend([start + run, end - run]) }

  positions.flat_map(
    first => positions.filter(second => first <= second).map(second => (first, second))
  )
}

// A grid's copies, and the rectangle around them.
data CornerGrid { count: Int, footprint: Placement }

// The most copies in a plain grid at each corner, upright and turned by turns.
pub fn best_by_corners(job: Job) -> Int {
  max(best_from_corner(job, [], false), best_from_corner(job, [], true))
}

// The most copies that the remaining corners can add, going clockwise from the top left.
fn best_from_corner(job: Job, placed: [CornerGrid], is_turned: Bool) -> Int {
  if placed.size == 4 { return 0 }

  var most = 0
  for next in grids_in_corner(job, is_turned, placed.size is 1 | 2, placed.size >= 2) {
    is_clear = next.count == 0
      or placed.all(
        other => other.count == 0 or are_apart(job.gaps, next.footprint, other.footprint)
      )
    if is_clear {
      most = max(most, next.count + best_from_corner(job, placed + [next], not is_turned))
    }
  }

  most
}

// Each grid that fits in one corner, after an empty one.
fn grids_in_corner(job: Job, is_turned: Bool, at_right: Bool, at_bottom: Bool) -> List<CornerGrid> {
  (sheet, item, margins, gaps) = (job.sheet, job.item, job.margins, job.gaps)
  (across, down) = if is_turned { (item.height, item.width) } else { (item.width, item.height) }
  (right, bottom) = (sheet.width - margins.right, sheet.height - margins.bottom)
  nowhere = Placement { x: 0, y: 0, width: 0, height: 0, is_turned }
  var found: List<CornerGrid> = [CornerGrid { count: 0, footprint: nowhere }]
  for columns in 1..=sheet.width {
    for rows in 1..=sheet.height {
      width = columns * across + (columns - 1) * gaps.horizontal
      height = rows * down + (rows - 1) * gaps.vertical
      if margins.left + width > right or margins.top + height > bottom { break }

      x = if at_right { right - width } else { margins.left }
      y = if at_bottom { bottom - height } else { margins.top }
      footprint = Placement { x, y, width, height, is_turned }
      found.push(CornerGrid { count: columns * rows, footprint })
    }
  }

  found
}

// The most copies in strips that are then crosscut, whichever way the strips run.
pub fn best_by_strips(job: Job) -> Int {
  (sheet, item, margins, gaps) = (job.sheet, job.item, job.margins, job.gaps)
  width = sheet.width - margins.left - margins.right
  height = sheet.height - margins.top - margins.bottom
  var shapes: List<(Int, Int)> = [(item.width, item.height)]
  if job.may_turn { shapes.push((item.height, item.width)) }

  columns =
    shapes.map(((across, down)) => { (across, best_line(height, gaps.vertical, [(down, 1)])) })

  rows = shapes.map(((across, down)) => (down, best_line(width, gaps.horizontal, [(across, 1)])))
  max(best_line(width, gaps.horizontal, columns), best_line(height, gaps.vertical, rows))
}

// The most copies in a line of parts, in any order. Each part is a length, and the copies in it.
fn best_line(length: Int, gap: Int, parts: [(Int, Int)]) -> Int {
  var best: List<Int> = [0]
  for end in 1..=length {
    var most = best[end - 1]
    for (size, count) in parts {
      if size <= end { most = max(most, count + best[max(end - size - gap, 0)]) }
    }

    best.push(most)
  }

  best[best.size - 1]
}

// The most copies that straight splits can give, with pinwheels too if the job is free.
pub fn best_by_partitions(job: Job) -> Int {
  // Each piece includes a gap at its right and at its bottom.
  (across, down) = (job.gaps.horizontal, job.gaps.vertical)
  width = job.sheet.width - job.margins.left - job.margins.right + across
  height = job.sheet.height - job.margins.top - job.margins.bottom + down
  if width <= 0 or height <= 0 { return 0 }

  least_area = min(
    (job.item.width + across) * (job.item.height + down),
    (job.item.height + across) * (job.item.width + down),
  )

  var best = List.filled(width + 1, List.filled(height + 1, 0))
  for w in 1..=width {
    for h in 1..=height {
      fits = w - across >= job.item.width and h - down >= job.item.height
      fits_turned = w - across >= job.item.height and h - down >= job.item.width
      var count = Int(fits or (job.may_turn and fits_turned))
      for x in 1..w { count = max(count, best[x][h] + best[w - x][h]) }
      for y in 1..h { count = max(count, best[w][y] + best[w][h - y]) }

      // This only saves time, where there's no area left for another copy.
      has_room = (count + 1) * least_area <= w * h
      if job.cutting == :free and has_room { count = max(count, best_pinwheel(best, w, h)) }
      best[w][h] = count
    }
  }

  best[width][height]
}

fn best_pinwheel(best: [List<Int>], w: Int, h: Int) -> Int {
  var most = 0
  for x1 in 1..w {
    for x2 in x1 + 1..w {
      for y1 in 1..h {
        for y2 in y1 + 1..h {
          outer = best[x1][y2] + best[w - x1][y1] + best[w - x2][h - y1] + best[x2][h - y2]
          most = max(most, outer + best[x2 - x1][y2 - y1])
        }
      }
    }
  }

  most
}
