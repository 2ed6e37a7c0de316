// The words that the claims use for "Centering" in NOTES.md.

part of job

pub spec fn are_moved_by(copies: [Placement], moved: [Placement], across: Int, down: Int) -> Bool {
  moved.size == copies.size and every at, one in copies { one.is_moved_to(moved[at], across, down) }
}

// Whether these are the same copies in the same order, and each has moved just as the first has.
pub spec fn are_moved_together(copies: [Placement], moved: [Placement]) -> Bool {
  if copies.is_empty() or moved.is_empty() { return copies.size == moved.size }
  are_moved_by(copies, moved, moved[0].x - copies[0].x, moved[0].y - copies[0].y)
}

// Whether the outline of these copies is as near to the middle of the sheet as it can be. Each way,
// the outline runs from the start of one copy to the end of another, with all of the rest between.
pub spec fn Job.centers(self, copies: [Placement]) -> Bool {
  every first in copies {
    every last in copies {
      (right, bottom) = (last.x + last.width, last.y + last.height)
      spans_width = every one in copies { first.x <= one.x and one.x + one.width <= right }
      spans_height = every one in copies { first.y <= one.y and one.y + one.height <= bottom }
      (if spans_width {
        are_most_even(first.x, @sheet.width - right, @margins.left, @margins.right)
      })
        and if spans_height {
          are_most_even(first.y, @sheet.height - bottom, @margins.top, @margins.bottom)
        }
    }
  }
}

// Whether no move that stays out of the margins would even out the spaces before and after.
spec fn are_most_even(before: Int, after: Int, margin_before: Int, margin_after: Int) -> Bool {
  every shift in margin_before - before..=after - margin_after {
    not evens_out(before, after, shift)
  }
}

// Whether the move brings the two spaces closer in size, or else puts the odd unit after.
pub spec fn evens_out(before: Int, after: Int, shift: Int) -> Bool {
  (now, moved) = ((before - after).abs(), ((before + shift) - (after - shift)).abs())
  moved < now or (moved == now and shift < 0)
}
