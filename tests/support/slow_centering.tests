// Centering, done slowly from the rules' words. This shares no code with the package.

import sheetfit { Job, Placement }

// Tries every place inside the margins. A tie goes to the first, which has the odd unit after it.
pub fn slow_centered(job: Job, copies: [Placement]) -> List<Placement> {
  if copies.is_empty() { return [] }

  (sheet, margins) = (job.sheet, job.margins)
  xs = copies.flat_map(one => [one.x, one.x + one.width])
  ys = copies.flat_map(one => [one.y, one.y + one.height])
  across = best_shift(xs, sheet.width, margins.left, margins.right)
  down = best_shift(ys, sheet.height, margins.top, margins.bottom)
  copies.map(one => Placement { ..one, x: one.x + across, y: one.y + down })
}

fn best_shift(edges: [Int], length: Int, margin_before: Int, margin_after: Int) -> Int {
  (low, high) = (edges.min() else never, edges.max() else never)
  var allowed = List<Int>()
  for shift in -length..=length {
    if low + shift >= margin_before and high + shift <= length - margin_after {
      allowed.push(shift)
    }
  }

  allowed.min_by(shift => ((low + shift) - (length - high - shift)).abs()) else never
}
