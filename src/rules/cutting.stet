// The words that the claims use for "Cuts" and "Guillotine jobs" in NOTES.md. The code that works
// out the cuts is in src/cuts.stet.

import ../job { Arrangement, Gaps, Job }
import ../results { Cut, Direction, Placement }

// A piece of the sheet, or the part of it that a copy covers.
pub spec data Paper { left: Int, right: Int, top: Int, bottom: Int }

pub spec fn paper_of(one: Placement) -> Paper {
  Paper { left: one.x, right: one.x + one.width, top: one.y, bottom: one.y + one.height }
}

// The positions of the two edges that run in this direction.
pub spec fn Paper.low(self, direction: Direction) -> Int {
  if direction == :vertical { @left } else { @top }
}

pub spec fn Paper.high(self, direction: Direction) -> Int {
  if direction == :vertical { @right } else { @bottom }
}

// A strip that's just as wide as the gap. Any wider lane has one of these in it.
pub spec data Lane { direction: Direction, position: Int }

pub spec fn least_width(direction: Direction, gaps: Gaps) -> Int {
  if direction == :vertical { gaps.horizontal } else { gaps.vertical }
}

pub spec fn Lane.is_after(self, one: Placement) -> Bool {
  paper_of(one).high(@direction) <= @position
}

pub spec fn Lane.is_before(self, one: Placement, gaps: Gaps) -> Bool {
  @position + least_width(@direction, gaps) <= paper_of(one).low(@direction)
}

// Whether the lane is empty, and has copies on both sides.
pub spec fn Lane.divides(self, copies: [Placement], gaps: Gaps) -> Bool {
  (every one in copies { @is_after(one) or @is_before(one, gaps) })
    and (any one in copies { @is_after(one) })
    and any one in copies { @is_before(one, gaps) }
}

// Whether there's more than one copy here, and no lane between them.
pub spec fn are_locked(copies: [Placement], gaps: Gaps) -> Bool {
  (any one in copies { paper_of(one) != paper_of(copies[0]) })
    and every lane: Lane { not lane.divides(copies, gaps) }
}

pub spec fn are_among(some_copies: [Placement], copies: [Placement]) -> Bool {
  every one in some_copies { copies.has(one) }
}

// Lanes divide the copies, piece by piece, down to single ones exactly if no group of them is
// locked: such a group would stay in one piece for good, and any other piece has a lane.
pub spec fn can_be_guillotined(copies: [Placement], gaps: Gaps) -> Bool {
  every group: Arrangement {
    if are_among(group.copies, copies) { not are_locked(group.copies, gaps) }
  }
}

// Whether the inner one is inside this, and isn't empty.
pub spec fn Paper.contains(self, inner: Paper) -> Bool {
  @left <= inner.left < inner.right <= @right and @top <= inner.top < inner.bottom <= @bottom
}

pub spec fn Paper.avoids(self, other: Paper) -> Bool {
  @right <= other.left or other.right <= @left or @bottom <= other.top or other.bottom <= @top
}

// Whether the cut passes through the inside of the paper.
pub spec fn Paper.is_entered_by(self, cut: Cut) -> Bool {
  match cut.direction {
    :vertical => @left < cut.position < @right and cut.start < @bottom and @top < cut.end
    :horizontal => @top < cut.position < @bottom and cut.start < @right and @left < cut.end
  }
}

// Whether the cut runs right across the paper, no further, and not along its edge.
pub spec fn Paper.is_crossed_by(self, cut: Cut) -> Bool {
  match cut.direction {
    :vertical => @left < cut.position < @right and cut.start == @top and cut.end == @bottom
    :horizontal => @top < cut.position < @bottom and cut.start == @left and cut.end == @right
  }
}

pub spec fn Paper.halves(self, cut: Cut) -> [Paper] {
  match cut.direction {
    :vertical => [Paper { ..self, right: cut.position }, Paper { ..self, left: cut.position }]
    :horizontal => [Paper { ..self, bottom: cut.position }, Paper { ..self, top: cut.position }]
  }
}

// Every piece of the sheet, waste included, once these cuts have been made in order.
pub spec fn pieces_after(job: Job, cuts: [Cut]) -> [Paper] {
  sheet = Paper { left: 0, right: job.sheet.width, top: 0, bottom: job.sheet.height }
  last = cuts.last() else return [sheet]
  pieces_after(job, cuts[..cuts.size - 1])
    .flat_map(piece => if piece.is_crossed_by(last) { piece.halves(last) } else { [piece] })
}

// Whether each cut runs right across a piece that the ones before it have left.
pub spec fn can_be_made(job: Job, cuts: [Cut]) -> Bool {
  every at, cut in cuts {
    any piece in pieces_after(job, cuts[..at]) { piece.is_crossed_by(cut) }
  }
}

// Whether the cuts can be made in order, pass through no copy, and leave each copy as a piece.
pub spec fn free_the_copies(cuts: [Cut], job: Job, copies: [Placement]) -> Bool {
  can_be_made(job, cuts) and every one in copies {
    pieces_after(job, cuts).has(paper_of(one))
      and every cut in cuts { not paper_of(one).is_entered_by(cut) }
  }
}

// By stage, then position, then start, with no cut there twice.
pub spec fn are_sorted(cuts: [Cut]) -> Bool {
  every j in 0..cuts.size {
    every i in 0..j {
      (cuts[i].stage, cuts[i].position, cuts[i].start)
        < (cuts[j].stage, cuts[j].position, cuts[j].start)
    }
  }
}
