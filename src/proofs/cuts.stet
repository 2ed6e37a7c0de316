// Why the cuts can be made in order, and leave each copy as a piece.

part of cuts

// Each copy is either in a piece that's still to be cut, or is a piece apart from those.
spec fn are_under_way(job: Job, copies: [Placement], cuts: [Cut], pieces: [Piece]) -> Bool {
  can_be_made(job, cuts)
    and (every piece in pieces { pieces_after(job, cuts).has(piece.paper()) })
    and every one in copies {
      is_held(one, pieces) or is_freed(job, paper_of(one), cuts, pieces)
    }
}

spec fn is_freed(job: Job, paper: Paper, cuts: [Cut], pieces: [Piece]) -> Bool {
  pieces_after(job, cuts).has(paper) and every piece in pieces { piece.paper().avoids(paper) }
}

spec fn is_beside(cut: Cut, strip: Piece, direction: Direction) -> Bool {
  cut.direction == direction
    and strip.cut_from.paper().is_crossed_by(cut)
    and (cut.position == strip.paper().low(direction)
      or cut.position == strip.paper().high(direction))
}

spec fn is_cut_at(position: Int, whole: Paper, cuts: [Cut]) -> Bool {
  any cut in cuts { cut.position == position and whole.is_crossed_by(cut) }
}

// Whether each side of the part is the whole's own, or has a cut along it.
spec fn is_bounded(part: Paper, whole: Paper, cuts: [Cut], direction: Direction) -> Bool {
  (low, high) = (part.low(direction), part.high(direction))
  (low == whole.low(direction) or is_cut_at(low, whole, cuts))
    and (high == whole.high(direction) or is_cut_at(high, whole, cuts))
}

spec fn are_cuts_around(cuts: [Cut], strips: [Piece], direction: Direction) -> Bool {
  (every cut in cuts {
    any strip in strips { is_beside(cut, strip, direction) }
  })
    and every strip in strips {
      is_bounded(strip.paper(), strip.cut_from.paper(), cuts, direction)
    }
}

proof fn piece_is_cut(job: Job, made: [Cut], cut: Cut, piece: Paper) {
  require pieces_after(job, made).has(piece)

  spec after = pieces_after(job, made + [cut])
  claim if piece.is_crossed_by(cut) {
    after.has(piece.halves(cut)[0]) and after.has(piece.halves(cut)[1])
  } else {
    after.has(piece)
  }
}

proof fn piece_stays_whole(job: Job, made: [Cut], more: [Cut], piece: Paper) {
  require pieces_after(job, made).has(piece), every cut in more { not piece.is_crossed_by(cut) }
  decreases more.size
  claim pieces_after(job, made + more).has(piece)

  if more.size > 0 { piece_stays_whole(job, made + [more[0]], more[1..], piece) }
}

// What a cut leaves of a piece around this position.
spec fn side_with(position: Int, piece: Paper, cut: Cut) -> Paper {
  if not piece.is_crossed_by(cut) { return piece }
  piece.halves(cut)[if position < cut.position { 0 } else { 1 }]
}

// Parallel cuts leave the same parts in any order.
proof fn part_is_freed(
  job: Job,
  made: [Cut],
  more: [Cut],
  whole: Paper,
  part: Paper,
  direction: Direction,
) {
  require pieces_after(job, made).has(whole), is_slice(part, whole, direction)
  require every cut in more { cut.direction == direction and not part.is_crossed_by(cut) }
  require is_bounded(part, whole, more, direction)
  decreases more.size
  claim pieces_after(job, made + more).has(part)

  if more.size > 0 {
    spec rest = side_with(part.low(direction), whole, more[0])
    piece_is_cut(job, made, more[0], whole)
    part_is_freed(job, made + [more[0]], more[1..], rest, part, direction)
  }
}

// Parallel cuts leave something for another one to cross, unless one of them is in its place.
proof fn cut_still_crosses(job: Job, made: [Cut], more: [Cut], whole: Paper, last: Cut) {
  require pieces_after(job, made).has(whole), whole.is_crossed_by(last)
  require every cut in more {
    cut.direction == last.direction and (cut.position, cut.start) != (last.position, last.start)
  }

  decreases more.size
  claim any piece in pieces_after(job, made + more) { piece.is_crossed_by(last) }

  if more.size > 0 {
    cut_still_crosses(
      job,
      made + [more[0]],
      more[1..],
      side_with(last.position, whole, more[0]),
      last,
    )
  }
}

proof fn stage_can_be_made(job: Job, made: [Cut], more: [Cut], direction: Direction) {
  require can_be_made(job, made), are_sorted(more)
  require every cut in more {
    cut.direction == direction
      and cut.stage == more[0].stage
      and any whole in pieces_after(job, made) { whole.is_crossed_by(cut) }
  }

  claim can_be_made(job, made + more)

  spec all = made + more
  prove every at in 0..all.size {
    any piece in pieces_after(job, all[..at]) { piece.is_crossed_by(all[at]) }
  } by {
    spec crossed = pieces_after(job, made).first_where(whole => whole.is_crossed_by(all[at]))
    if at >= made.size and crossed is some(whole) {
      cut_still_crosses(job, made, more[..at - made.size], whole, all[at])
    }
  }
}

proof fn stage_frees_strips(
  job: Job,
  copies: [Placement],
  made: [Cut],
  pieces: [Piece],
  more: [Cut],
  strips: [Piece],
  direction: Direction,
) {
  require are_under_way(job, copies, made, pieces)
  require are_strips_of(strips, pieces, direction, job.gaps),
    are_cuts_around(more, strips, direction)
  require are_sorted(more), every cut in more { cut.stage == more[0].stage }
  claim are_under_way(job, copies, made + more, unfinished(strips))

  stage_can_be_made(job, made, more, direction)
  prove every strip in strips { pieces_after(job, made + more).has(strip.paper()) } by {
    part_is_freed(job, made, more, strip.cut_from.paper(), strip.paper(), direction)
  }

  spec remaining = unfinished(strips)
  prove every one in copies {
    is_held(one, remaining) or is_freed(job, paper_of(one), made + more, remaining)
  } by {
    if not is_held(one, pieces) {
      piece_stays_whole(job, made, more, paper_of(one))
    } else {
      prove is_held(one, strips)
    }
  }
}

// The pieces never overlap, so the one that a cut crosses is the only one that it enters.
proof fn no_cut_enters_a_piece(job: Job, cuts: [Cut]) {
  require can_be_made(job, cuts)

  spec pieces = pieces_after(job, cuts)
  claim every a in pieces {
    every b in pieces { a == b or a.avoids(b) }
  }

  claim every piece in pieces {
    every cut in cuts { not piece.is_entered_by(cut) }
  }

  if cuts.size > 0 { no_cut_enters_a_piece(job, cuts[..cuts.size - 1]) }
}
