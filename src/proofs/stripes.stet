// Why the marks limit the number of pieces.

part of stripes

// The marks in the triangle of squares whose column and row add up to less than n - 1.
spec fn triangle(n: Int, period: Pitch) -> Int {
  decreases n

  if n <= period { 0 } else { triangle(n - period, period) + n - period }
}

// Only the sum of a square's column and row matters, so four such triangles give a box's marks.
spec fn marks_in(box: Box, period: Pitch) -> Int {
  triangle(box.right + box.bottom, period)
    - triangle(box.left + box.bottom, period)
    - triangle(box.right + box.top, period)
    + triangle(box.left + box.top, period)
}

proof fn marks_by_parts(width: Int, height: Int, period: Pitch) {
  require width >= 0, height >= 0
  decreases width + height
  claim triangle(width + height, period) - triangle(width, period) - triangle(height, period)
    == width / period * height
      + height / period * (width % period)
      + max(width % period + height % period - period, 0)

  if width >= period {
    marks_by_parts(width - period, height, period)
    division_is_unique(width, period, (width - period) / period + 1, (width - period) % period)
  } else if height >= period {
    marks_by_parts(width, height - period, period)
    division_is_unique(height, period, (height - period) / period + 1, (height - period) % period)
  }
}

// A single square doesn't have a negative number of marks.
proof fn triangle_is_convex(n: Int, period: Pitch) {
  require n >= 0
  decreases n
  claim triangle(n + 2, period) + triangle(n, period) >= 2 * triangle(n + 1, period)

  if n >= period { triangle_is_convex(n - period, period) }
}

spec fn within_range(n: Int, low: Int, high: Int) -> Int { max(low, min(n, high)) }

// The part of a box that's in a window.
spec fn clipped(box: Box, window: Box) -> Box {
  Box {
    left: within_range(box.left, window.left, window.right),
    right: within_range(box.right, window.left, window.right),
    top: within_range(box.top, window.top, window.bottom),
    bottom: within_range(box.bottom, window.top, window.bottom),
  }
}

// The marks in a window that the boxes cover, counted once for each box.
spec fn covered(boxes: [Box], window: Box, period: Pitch) -> Int {
  last = boxes.last() else return 0
  covered(boxes[..boxes.size - 1], window, period) + marks_in(clipped(last, window), period)
}

spec fn are_proper(boxes: [Box]) -> Bool {
  every box in boxes { box.left <= box.right and box.top <= box.bottom }
}

spec fn splits_into(window: Box, a: Box, b: Box) -> Bool {
  are_side_by_side = a == Box { ..window, right: b.left } and b == Box { ..window, left: b.left }
  are_stacked = a == Box { ..window, bottom: b.top } and b == Box { ..window, top: b.top }
  (are_side_by_side and window.left <= b.left <= window.right)
    or (are_stacked and window.top <= b.top <= window.bottom)
}

proof fn clipping_adds_up(box: Box, window: Box, a: Box, b: Box, period: Pitch) {
  require splits_into(window, a, b), box.left <= box.right, box.top <= box.bottom
  claim marks_in(clipped(box, window), period)
    == marks_in(clipped(box, a), period) + marks_in(clipped(box, b), period)
}

proof fn covered_adds_up(boxes: [Box], window: Box, a: Box, b: Box, period: Pitch) {
  require splits_into(window, a, b), are_proper(boxes)
  claim covered(boxes, window, period) == covered(boxes, a, period) + covered(boxes, b, period)

  if boxes.last() is some(last) {
    covered_adds_up(boxes[..boxes.size - 1], window, a, b, period)
    clipping_adds_up(last, window, a, b, period)
  }
}

// At most one of the boxes covers a single square.
proof fn square_is_covered_once(boxes: [Box], square: Box, period: Pitch) {
  require are_disjoint(boxes), are_proper(boxes), square.has_size(1, 1)
  claim covered(boxes, square, period)
    == if (every box in boxes { box.avoids(square) }) { 0 } else { marks_in(square, period) }

  if boxes.size > 0 {
    square_is_covered_once(boxes[..boxes.size - 1], square, period)
  }
}

// So the boxes cover no more marks than a window has, as slicing it into squares shows.
proof fn window_is_covered_once(boxes: [Box], window: Box, period: Pitch) {
  require are_disjoint(boxes), are_proper(boxes)
  require 0 <= window.left < window.right, 0 <= window.top < window.bottom
  decreases window.right - window.left + window.bottom - window.top
  claim covered(boxes, window, period) <= marks_in(window, period)

  if window.has_size(1, 1) {
    square_is_covered_once(boxes, window, period)
    triangle_is_convex(window.left + window.top, period)
  } else {
    (a, b) = if window.right > window.left + 1 {
      (Box { ..window, right: window.left + 1 }, Box { ..window, left: window.left + 1 })
    } else {
      (Box { ..window, bottom: window.top + 1 }, Box { ..window, top: window.top + 1 })
    }

    covered_adds_up(boxes, window, a, b, period)
    window_is_covered_once(boxes, a, period)
    window_is_covered_once(boxes, b, period)
  }
}

// A piece with one side as long as the period covers as many marks as its other side is long.
proof fn each_piece_covers(boxes: [Box], width: Int, height: Int, period: Pitch, other: Pitch) {
  require is_packing(boxes, width, height), have_sides(boxes, period, other)
  claim covered(boxes, Box { left: 0, right: width, top: 0, bottom: height }, period)
    == boxes.size * other

  if boxes.last() is some(last) {
    each_piece_covers(boxes[..boxes.size - 1], width, height, period, other)
  }
}

proof fn marks_limit_pieces(boxes: [Box], width: Span, height: Span, period: Pitch, other: Pitch) {
  require is_packing(boxes, width, height), have_sides(boxes, period, other)

  spec whole = Box { left: 0, right: width, top: 0, bottom: height }
  claim boxes.size == 0 or boxes.size * other <= marks_in(whole, period)

  if boxes.size > 0 {
    each_piece_covers(boxes, width, height, period, other)
    window_is_covered_once(boxes, whole, period)
  }
}
