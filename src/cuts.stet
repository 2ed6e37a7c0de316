// Works out a guillotine's cuts, a stage at a time.
//
// This goes by the copies, and not by how the search arranged them, since a lane may run through
// several blocks, and even through a pinwheel.

part proofs/cuts, proofs/lanes

import ./edges { Edges }
import ./job { Arrangement, Gaps, Job, max_length }
import ./results { Cut, Direction, Placement }
import ./rules/cutting {
  Lane, Paper, are_among, are_locked, are_sorted, can_be_guillotined, can_be_made, free_the_copies,
  least_width, paper_of, pieces_after,
}

// A part of the sheet that holds copies.
data Piece { edges: Edges, cut_from: Edges, copies: List<Placement> }

// Returns none if the copies can't be guillotined.
pub fn cuts_for(job: Job, copies: [Placement]) -> List<Cut>? {
  proved require every one in copies { job.accepts(one) }
  claim (result is not none) == can_be_guillotined(copies, job.gaps)
  claim if result is some(list) { free_the_copies(list, job, copies) and are_sorted(list) }

  vertical = try cuts_starting(:vertical, job, copies)
  horizontal = try cuts_starting(:horizontal, job, copies)
  if effort_of(horizontal) < effort_of(vertical) { horizontal } else { vertical }
}

// The number of stages, and then of cuts.
fn effort_of(cuts: [Cut]) -> (Int, Int) { (cuts.last()?.stage else 0, cuts.size) }

fn cuts_starting(first: Direction, job: Job, copies: [Placement]) -> List<Cut>? {
  proved require every one in copies { job.accepts(one) }
  claim (result is not none) == can_be_guillotined(copies, job.gaps)
  claim if result is some(list) { free_the_copies(list, job, copies) and are_sorted(list) }

  sheet = Edges { left: 0, right: job.sheet.width, top: 0, bottom: job.sheet.height }
  var pieces: List<Piece> = [Piece { edges: sheet, cut_from: sheet, copies }]
  var cuts = List<Cut>(), stage = 1, direction = first
  while not pieces.is_empty() {
    invariant are_sound(pieces)
    invariant can_be_guillotined(copies, job.gaps) == can_all_be_guillotined(pieces, job.gaps)
    invariant if stage > 1 { are_left_by(other_way(direction), pieces, job.gaps) }
    invariant are_under_way(job, copies, cuts, pieces)
    invariant are_sorted(cuts) and every cut in cuts { cut.stage < stage }
    invariant 1 <= stage <= most_stages and are_small_enough(pieces, stage)
    decreases most_stages - stage

    strips = strips_of(pieces, direction, job.gaps)

    // The stage before left no lane that runs the other way, so such a piece is stuck for good.
    if stage > 1 and strips.any(strip => strip.edges == strip.cut_from) {
      proof stuck_piece_is_locked(pieces, strips, direction, job.gaps)
      return none
    }

    more = cuts_around(strips, stage, direction)
    proof stage_frees_strips(job, copies, cuts, pieces, more, strips, direction)
    cuts.append(more)
    proof stage_keeps_locks(pieces, strips, direction, job.gaps)
    proof stage_shrinks_pieces(pieces, strips, direction, job.gaps, stage)
    pieces = strips.into_filtered(strip => not strip.is_finished())
    (stage, direction) = (stage + 1, other_way(direction))
  }

  proof no_cut_enters_a_piece(job, cuts)
  cuts
}

fn strips_of(pieces: [Piece], direction: Direction, gaps: Gaps) -> List<Piece> {
  proved require are_sound(pieces)
  claim are_strips_of(result, pieces, direction, gaps)

  var strips = List<Piece>()
  for at, piece in pieces {
    invariant are_strips_of(strips, pieces[..at], direction, gaps)

    strips.append(piece.strips(direction, gaps))
  }

  strips
}

// What's left of a piece without its lanes that run this way, or the waste at either side.
fn Piece.strips(self, direction: Direction, gaps: Gaps) -> List<Piece> {
  proved require @is_sound()
  claim are_sound(result)
  claim every strip in result { strip.is_strip_of(self, direction, gaps) }
  claim every one in @copies { is_held(one, result) }

  var copies = copy @copies, strips = List<Piece>(), done = 0
  copies.sort_by_int(one => low_edge(one, direction))
  while done < copies.size {
    invariant 0 <= done <= copies.size and are_sound(strips)
    invariant every strip in strips { strip.is_strip_of(self, direction, gaps) }
    invariant every one in copies[..done] { is_held(one, strips) }
    invariant every strip in strips {
      every one in copies[done..] { is_past(one, strip.paper(), direction, gaps) }
    }

    decreases copies.size - done

    strip = first_strip(@edges, copies[done..], direction, gaps)
    done += strip.copies.size
    strips.push(strip)
  }

  strips
}

// The copies are sorted by their low edges, and the strip takes them up to the first lane.
fn first_strip(whole: Edges, copies: [Placement], direction: Direction, gaps: Gaps) -> Piece {
  proved require copies.size > 0 and every one in copies { whole.paper().contains(paper_of(one)) }
  proved require are_in_order(copies, direction)
  claim result.is_sound() and result.is_solid(direction, gaps)
  claim result.cut_from == whole and is_slice(result.paper(), whole.paper(), direction)
  claim 1 <= result.copies.size <= copies.size and result.copies == copies[..result.copies.size]
  claim result.paper().low(direction) == paper_of(copies[0]).low(direction)
  claim every one in copies[result.copies.size..] { is_past(one, result.paper(), direction, gaps) }

  gap = if direction == :vertical { gaps.horizontal } else { gaps.vertical }
  var high = high_edge(copies[0], direction), count = 1
  while count < copies.size and low_edge(copies[count], direction) < high + gap {
    invariant every one in copies[..count] { paper_of(one).high(direction) <= high }

    // No lane starts inside the strip so far.
    invariant every position in paper_of(copies[0]).low(direction) + 1..high {
      is_blocked(Lane { direction, position }, copies[..count], gaps)
    }

    high = max(high, high_edge(copies[count], direction))
    count += 1
  }

  edges = whole.with_sides(direction, low_edge(copies[0], direction), high)
  Piece { edges, cut_from: whole, copies: copies[..count] }
}

// The cuts that free these strips, by position and then start.
fn cuts_around(strips: [Piece], stage: Int, direction: Direction) -> List<Cut> {
  proved require every a in strips {
    every b in strips {
      a.cut_from == b.cut_from or a.cut_from.paper().avoids(b.cut_from.paper())
    }
  }

  proved require every strip in strips {
    is_slice(strip.paper(), strip.cut_from.paper(), direction)
  }

  claim are_cuts_around(result, strips, direction)
  claim are_sorted(result) and every cut in result { cut.stage == stage }

  var cuts = List<Cut>()
  for at, strip in strips {
    invariant are_cuts_around(cuts, strips[..at], direction)
    invariant every cut in cuts { cut.stage == stage }

    (low, high) = strip.edges.sides(direction)
    (whole_low, whole_high) = strip.cut_from.sides(direction)
    (start, end) = strip.edges.sides(other_way(direction))
    if whole_low < low {
      cuts.push(Cut { stage, direction, position: low, start, end })
    }

    if high < whole_high {
      cuts.push(Cut { stage, direction, position: high, start, end })
    }
  }

  // Two cuts that start at the same point are in the same piece, so they end at the same point too.
  prove every a in cuts {
    every b in cuts {
      if a.position == b.position and a.start == b.start { a == b }
    }
  }

  cuts.sort_by(cut => (cut.position, cut.start))
  cuts.dedup()  // Both sides of a lane that has no width are the same cut.
  cuts
}

// Whether the piece is exactly its copy.
fn Piece.is_finished(self) -> Bool {
  Edges { left, right, top, bottom } = @edges
  @copies.all(
    one => (one.x, one.y, one.width, one.height) == (left, top, right - left, bottom - top)
  )
}

// The positions of a copy's two edges that run in this direction.
fn low_edge(one: Placement, direction: Direction) -> Int {
  if direction == :vertical { one.x } else { one.y }
}

fn high_edge(one: Placement, direction: Direction) -> Int {
  proved require 0 <= paper_of(one).high(direction) <= 2 * max_length

  if direction == :vertical { one.x + one.width } else { one.y + one.height }
}

fn other_way(direction: Direction) -> Direction {
  if direction == :vertical { :horizontal } else { :vertical }
}
