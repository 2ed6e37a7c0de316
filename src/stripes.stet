// Barnes's bound on how many rectangles of one size fit in another.
//
// Mark every nth diagonal of a rectangle's unit squares. A piece that's n by k covers exactly k
// marks, wherever it lies and either way round. So the marks limit the number of pieces, and often
// more tightly than the area does.

part proofs/stripes

import ./tiles { Pitch, Span }

// No more than this many pieces that are a by b, or b by a, fit in the rectangle.
pub fn most_pieces(width: Span, height: Span, a: Pitch, b: Pitch) -> Int {
  claim result >= 0
  claim every layout: Layout {
    if is_packing(layout.boxes, width, height) and have_sides(layout.boxes, a, b) {
      layout.boxes.size <= result
    }
  } by {
    marks_limit_pieces(layout.boxes, width, height, a, b)
    marks_limit_pieces(layout.boxes, width, height, b, a)
  }

  min(marks(width, height, a) / b, marks(width, height, b) / a)
}

// Counts the squares whose column and row add up to one less than a multiple of the period. No
// other choice of diagonals has fewer.
fn marks(width: Span, height: Span, period: Pitch) -> Int {
  claim result >= 0
  claim result == marks_in(Box { left: 0, right: width, top: 0, bottom: height }, period)

  proof marks_by_parts(width, height, period)
  (spare_width, spare_height) = (width % period, height % period)
  corner = max(spare_width + spare_height - period, 0)
  width / period * height + height / period * spare_width + corner
}

pub spec data Box { left: Int, right: Int, top: Int, bottom: Int }

// Any number of boxes, even more than a List could hold.
pub spec data Layout { boxes: List<Box> }

// Whether the boxes are all inside a rectangle of this size, and none overlaps another.
pub spec fn is_packing(boxes: [Box], width: Int, height: Int) -> Bool {
  are_disjoint(boxes) and every box in boxes {
    0 <= box.left <= box.right <= width and 0 <= box.top <= box.bottom <= height
  }
}

pub spec fn are_disjoint(boxes: [Box]) -> Bool {
  every i in 0..boxes.size {
    every j in 0..i { boxes[i].avoids(boxes[j]) }
  }
}

pub spec fn Box.avoids(self, other: Box) -> Bool {
  @right <= other.left or other.right <= @left or @bottom <= other.top or other.bottom <= @top
}

pub spec fn Box.has_size(self, width: Int, height: Int) -> Bool {
  @right == @left + width and @bottom == @top + height
}

pub spec fn have_sides(boxes: [Box], a: Int, b: Int) -> Bool {
  every box in boxes { box.has_size(a, b) or box.has_size(b, a) }
}
