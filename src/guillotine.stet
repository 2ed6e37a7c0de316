// The words that the claims use about lanes and cuts. None of the code calls these.

import ./job { Arrangement, Direction, Gaps, Placement }

// A piece of the sheet, or the part of it that a copy covers.
pub spec data Paper { left: Int, right: Int, top: Int, bottom: Int }

pub spec fn paper_of(one: Placement) -> Paper {
  Paper { left: one.x, right: one.x + one.width, top: one.y, bottom: one.y + one.height }
}

// The positions of the two edges that run in this direction.
pub spec fn Paper.low(self, direction: Direction) -> Int {
  if direction == :vertical { @left } else { @top }
}

pub spec fn Paper.high(self, direction: Direction) -> Int {
  if direction == :vertical { @right } else { @bottom }
}

// A strip that's just as wide as the gap. Any wider lane has one of these in it.
pub spec data Lane { direction: Direction, position: Int }

pub spec fn least_width(direction: Direction, gaps: Gaps) -> Int {
  if direction == :vertical { gaps.horizontal } else { gaps.vertical }
}

pub spec fn Lane.is_after(self, one: Placement) -> Bool {
  paper_of(one).high(@direction) <= @position
}

pub spec fn Lane.is_before(self, one: Placement, gaps: Gaps) -> Bool {
  @position + least_width(@direction, gaps) <= paper_of(one).low(@direction)
}

// Whether the lane is empty, and has copies on both sides.
pub spec fn Lane.divides(self, copies: [Placement], gaps: Gaps) -> Bool {
  (every one in copies { @is_after(one) or @is_before(one, gaps) })
    and (any one in copies { @is_after(one) })
    and any one in copies { @is_before(one, gaps) }
}

// Whether there's more than one copy here, and no lane between them.
pub spec fn are_locked(copies: [Placement], gaps: Gaps) -> Bool {
  (any one in copies { paper_of(one) != paper_of(copies[0]) })
    and every lane: Lane { not lane.divides(copies, gaps) }
}

pub spec fn are_among(some_copies: [Placement], copies: [Placement]) -> Bool {
  every one in some_copies { copies.has(one) }
}

// Rule 13. Lanes divide the copies, piece by piece, down to single ones exactly if no group of them
// is locked: such a group would stay in one piece for good, and any other piece has a lane.
pub spec fn can_be_guillotined(copies: [Placement], gaps: Gaps) -> Bool {
  every group: Arrangement {
    if are_among(group.copies, copies) { not are_locked(group.copies, gaps) }
  }
}

// Whether the inner one is inside this, and isn't empty.
pub spec fn Paper.contains(self, inner: Paper) -> Bool {
  @left <= inner.left < inner.right <= @right and @top <= inner.top < inner.bottom <= @bottom
}

pub spec fn Paper.avoids(self, other: Paper) -> Bool {
  @right <= other.left or other.right <= @left or @bottom <= other.top or other.bottom <= @top
}
