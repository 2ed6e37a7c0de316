// Why the stages come to an end, and why they only get stuck on copies that are locked.

part of cuts

spec fn Piece.paper(self) -> Paper { @edges.paper() }

spec fn Piece.is_sound(self) -> Bool {
  every one in @copies { @paper().contains(paper_of(one)) }
}

spec fn are_sound(pieces: [Piece]) -> Bool {
  (every piece in pieces { piece.is_sound() }) and every i in 0..pieces.size {
    every j in 0..i { pieces[i].paper().avoids(pieces[j].paper()) }
  }
}

spec fn is_held(one: Placement, pieces: [Piece]) -> Bool {
  any piece in pieces { piece.copies.has(one) }
}

spec fn are_in_order(copies: [Placement], direction: Direction) -> Bool {
  every j in 0..copies.size {
    every i in 0..j {
      paper_of(copies[i]).low(direction) <= paper_of(copies[j]).low(direction)
    }
  }
}

// Whether cuts in this direction could take the part out of the whole.
spec fn is_slice(part: Paper, whole: Paper, direction: Direction) -> Bool {
  whole.contains(part)
    and part.low(other_way(direction)) == whole.low(other_way(direction))
    and part.high(other_way(direction)) == whole.high(other_way(direction))
}

// Whether there's a lane between the strip and a copy that's after it, or one that's before it.
spec fn is_past(one: Placement, strip: Paper, direction: Direction, gaps: Gaps) -> Bool {
  strip.high(direction) + least_width(direction, gaps) <= paper_of(one).low(direction)
}

spec fn is_short_of(one: Placement, strip: Paper, direction: Direction, gaps: Gaps) -> Bool {
  paper_of(one).high(direction) + least_width(direction, gaps) <= strip.low(direction)
}

spec fn is_blocked(lane: Lane, copies: [Placement], gaps: Gaps) -> Bool {
  any one in copies { not lane.is_after(one) and not lane.is_before(one, gaps) }
}

// Whether the piece has nothing to cut in this direction.
spec fn Piece.is_solid(self, direction: Direction, gaps: Gaps) -> Bool {
  (low, high) = (@paper().low(direction), @paper().high(direction))
  (any one in @copies { paper_of(one).low(direction) == low })
    and (any one in @copies { paper_of(one).high(direction) == high })
    and every position in low + 1..high { is_blocked(Lane { direction, position }, @copies, gaps) }
}

spec fn Piece.is_strip_of(self, whole: Piece, direction: Direction, gaps: Gaps) -> Bool {
  @cut_from == whole.edges
    and is_slice(@paper(), whole.paper(), direction)
    and @is_solid(direction, gaps)
    and are_among(@copies, whole.copies)
    and every one in whole.copies {
      @copies.has(one)
        or is_past(one, @paper(), direction, gaps)
        or is_short_of(one, @paper(), direction, gaps)
    }
}

spec fn are_strips_of(strips: [Piece], pieces: [Piece], direction: Direction, gaps: Gaps) -> Bool {
  are_sound(strips)
    and (every strip in strips {
      any piece in pieces { strip.is_strip_of(piece, direction, gaps) }
    })
    and every piece in pieces {
      every one in piece.copies {
        any strip in strips {
          strip.copies.has(one) and strip.is_strip_of(piece, direction, gaps)
        }
      }
    }
}

spec fn unfinished(strips: [Piece]) -> [Piece] { strips.filter(strip => not strip.is_finished()) }

// What's known of the pieces that a stage in this direction leaves.
spec fn are_left_by(direction: Direction, pieces: [Piece], gaps: Gaps) -> Bool {
  every piece in pieces { piece.is_solid(direction, gaps) and not piece.is_finished() }
}

spec fn can_all_be_guillotined(pieces: [Piece], gaps: Gaps) -> Bool {
  every piece in pieces { can_be_guillotined(piece.copies, gaps) }
}

proof fn solid_piece_is_locked(piece: Piece, gaps: Gaps) {
  require piece.is_sound(), not piece.is_finished()
  require piece.is_solid(:vertical, gaps), piece.is_solid(:horizontal, gaps)
  claim not can_be_guillotined(piece.copies, gaps)

  spec group = Arrangement { copies: piece.copies }
  prove every lane: Lane { not lane.divides(group.copies, gaps) }
  prove are_locked(group.copies, gaps)
}

proof fn stuck_piece_is_locked(pieces: [Piece], strips: [Piece], direction: Direction, gaps: Gaps) {
  require are_sound(pieces), are_left_by(other_way(direction), pieces, gaps)
  require are_strips_of(strips, pieces, direction, gaps)
  require any strip in strips { strip.edges == strip.cut_from }
  claim not can_all_be_guillotined(pieces, gaps)

  if strips.first_where(strip => strip.edges == strip.cut_from) is some(strip)
      and pieces.first_where(piece => strip.is_strip_of(piece, direction, gaps)) is some(piece) {
    prove piece.is_solid(direction, gaps)
    solid_piece_is_locked(piece, gaps)
  }
}

// A lane runs along each side of the strip, so it has either all of a locked group or none.
proof fn strip_takes_whole_group(
  strip: Piece,
  whole: Piece,
  group: [Placement],
  direction: Direction,
  gaps: Gaps,
) {
  require strip.is_sound(), whole.is_sound(), strip.is_strip_of(whole, direction, gaps)
  require are_among(group, whole.copies), are_locked(group, gaps), strip.copies.has(group[0])
  claim are_among(group, strip.copies)

  spec low = strip.paper().low(direction) - least_width(direction, gaps)
  prove not Lane { direction, position: low }.divides(group, gaps)
  prove not Lane { direction, position: strip.paper().high(direction) }.divides(group, gaps)
}

proof fn stage_keeps_locks(pieces: [Piece], strips: [Piece], direction: Direction, gaps: Gaps) {
  require are_sound(pieces), are_strips_of(strips, pieces, direction, gaps)
  claim can_all_be_guillotined(pieces, gaps) == can_all_be_guillotined(unfinished(strips), gaps)

  prove every strip in strips {
    if strip.is_finished() { can_be_guillotined(strip.copies, gaps) }
  }

  if can_all_be_guillotined(pieces, gaps) {
    prove can_all_be_guillotined(strips, gaps)
  } else if pieces.first_where(piece => not can_be_guillotined(piece.copies, gaps)) is some(piece) {
    prove every group: Arrangement {
      if are_among(group.copies, piece.copies) and are_locked(group.copies, gaps) {
        not can_all_be_guillotined(strips, gaps)
      }
    } by {
      if strips.first_where(
        strip => strip.copies.has(group.copies[0]) and strip.is_strip_of(piece, direction, gaps)
      ) is some(strip) {
        strip_takes_whole_group(strip, piece, group.copies, direction, gaps)
      }
    }
  }
}

// Every stage after the first takes something off each piece.
const most_stages = 2 * max_length + 3

spec fn are_small_enough(pieces: [Piece], stage: Int) -> Bool {
  every piece in pieces {
    Paper { left, right, top, bottom } = piece.paper()
    stage < most_stages and right - left + bottom - top + max(stage, 2) < most_stages
  }
}

proof fn stage_shrinks_pieces(
  pieces: [Piece],
  strips: [Piece],
  direction: Direction,
  gaps: Gaps,
  stage: Int,
) {
  require are_strips_of(strips, pieces, direction, gaps),
    are_small_enough(pieces, stage),
    stage >= 1
  require stage == 1 or every strip in strips { strip.edges != strip.cut_from }
  claim are_small_enough(strips, stage + 1)
}
