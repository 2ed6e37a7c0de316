// Why a job's copies make a packing of tiles, and why that can be moved into the rescaled
// rectangle. Last, why there are few scales to try.

part of bound

spec fn tile_around(job: Job, one: Placement) -> Box {
  (left, top) = (one.x - job.margins.left, one.y - job.margins.top)
  Box {
    left,
    right: left + one.width + job.gaps.horizontal,
    top,
    bottom: top + one.height + job.gaps.vertical,
  }
}

proof fn copies_are_tiles(job: Job, copies: [Placement]) {
  require job.allows(copies)

  spec room = room_of(job)
  claim are_tiles_in(
    copies.map(one => tile_around(job, one)),
    room.width,
    room.height,
    tiles_of(job),
  )
}

// Where a position moves to: the most that a line of tiles up to it can be worth.
spec fn Line.moved(self, at: Int) -> Int {
  decreases at
  claim result >= 0

  max(
    if at >= @first.length { @moved(at - @first.length) + @first.worth } else { 0 },
    if at >= @second.length { @moved(at - @second.length) + @second.worth } else { 0 },
  )
}

proof fn moving_keeps_order(line: Line, low: Int, high: Int) {
  require 0 <= low <= high
  decreases low
  claim line.moved(low) <= line.moved(high)

  if low >= line.first.length {
    moving_keeps_order(line, low - line.first.length, high - line.first.length)
  }

  if low >= line.second.length {
    moving_keeps_order(line, low - line.second.length, high - line.second.length)
  }
}

// With some parts already laid, the rest of the line can't bring the total above the best mix.
proof fn moved_is_a_mix(line: Line, length: Int, best: Int, rest: Int, firsts: Int, seconds: Int) {
  require no_mix_beats(best, length, line.first, line.second)
  require rest >= 0, firsts >= 0, seconds >= 0
  require firsts * line.first.length + seconds * line.second.length + rest == length
  decreases rest
  claim firsts * line.first.worth + seconds * line.second.worth + line.moved(rest) <= best

  prove mix_is_within(best, length, line.first, line.second, firsts, seconds)

  if rest >= line.first.length {
    moved_is_a_mix(line, length, best, rest - line.first.length, firsts + 1, seconds)
  }

  if rest >= line.second.length {
    moved_is_a_mix(line, length, best, rest - line.second.length, firsts, seconds + 1)
  }
}

// A tile's top left corner moves, and it takes on its new size.
spec fn moved_box(box: Box, across: Line, down: Line) -> Box {
  is_first = box.has_size(across.first.length, down.first.length)
  (left, top) = (across.moved(box.left), down.moved(box.top))
  Box {
    left,
    right: left + if is_first { across.first.worth } else { across.second.worth },
    top,
    bottom: top + if is_first { down.first.worth } else { down.second.worth },
  }
}

spec fn is_tile(box: Box, across: Line, down: Line) -> Bool {
  box.left >= 0
    and box.top >= 0
    and (box.has_size(across.first.length, down.first.length)
      or box.has_size(across.second.length, down.second.length))
}

// A tile that ended before some position still does when both have moved.
proof fn moved_box_ends_before(box: Box, across: Line, down: Line, x: Int, y: Int) {
  require is_tile(box, across, down)
  claim if box.right <= x { moved_box(box, across, down).right <= across.moved(x) }
  claim if box.bottom <= y { moved_box(box, across, down).bottom <= down.moved(y) }

  if box.right <= x { moving_keeps_order(across, box.right, x) }
  if box.bottom <= y { moving_keeps_order(down, box.bottom, y) }
}

proof fn moving_keeps_apart(a: Box, b: Box, across: Line, down: Line) {
  require is_tile(a, across, down), is_tile(b, across, down), a.avoids(b)
  claim moved_box(a, across, down).avoids(moved_box(b, across, down))

  moved_box_ends_before(a, across, down, b.left, b.top)
  moved_box_ends_before(b, across, down, a.left, a.top)
}

proof fn moving_keeps_packing(boxes: [Box], width: Int, height: Int, across: Line, down: Line) {
  require is_packing(boxes, width, height), every box in boxes { is_tile(box, across, down) }

  spec moved = boxes.map(box => moved_box(box, across, down))
  claim is_packing(moved, across.moved(width), down.moved(height))

  prove every i in 0..boxes.size {
    every j in 0..i { moved[i].avoids(moved[j]) }
  } by {
    moving_keeps_apart(boxes[i], boxes[j], across, down)
  }

  prove every i in 0..boxes.size {
    moved[i].right <= across.moved(width) and moved[i].bottom <= down.moved(height)
  } by {
    moved_box_ends_before(boxes[i], across, down, width, height)
  }
}

// The number of terms in a ratio's continued fraction.
spec fn runs_in(dividend: Int, divisor: Int) -> Int {
  require dividend >= 0
  decreases max(divisor, 0)
  claim result >= 0

  if divisor <= 0 { 0 } else { 1 + runs_in(divisor, dividend % divisor) }
}

proof fn runs_are_few(dividend: Int, divisor: Int, bits: Int) {
  require dividend >= 0, bits >= 0, 0 <= divisor < 1 << bits
  decreases bits
  claim runs_in(dividend, divisor) <= 2 * bits

  if divisor > 0 and dividend % divisor > 0 {
    next = dividend % divisor
    runs_are_few(next, divisor % next, bits - 1)
  }
}
