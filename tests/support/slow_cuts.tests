// Cutting, done slowly from the rules' words. This shares no code with the package.

import sheetfit { Cut, Direction, Job, Pattern, Placement }

pub fn vertical(stage: Int, x: Int, start: Int, end: Int) -> Cut {
  Cut { stage, direction: :vertical, position: x, start, end }
}

pub fn horizontal(stage: Int, y: Int, start: Int, end: Int) -> Cut {
  Cut { stage, direction: :horizontal, position: y, start, end }
}

data Paper { left: Int, right: Int, top: Int, bottom: Int }

fn paper_of(one: Placement) -> Paper {
  Paper { left: one.x, right: one.x + one.width, top: one.y, bottom: one.y + one.height }
}

fn sheet_of(job: Job) -> Paper {
  Paper { left: 0, right: job.sheet.width, top: 0, bottom: job.sheet.height }
}

// Swaps x and y for a horizontal cut, so that every cut can be treated as a vertical one.
fn Paper.facing(self, direction: Direction) -> Paper {
  if direction == :vertical { return self }
  Paper { left: @top, right: @bottom, top: @left, bottom: @right }
}

fn Paper.holds(self, inner: Paper) -> Bool {
  @left <= inner.left and inner.right <= @right and @top <= inner.top and inner.bottom <= @bottom
}

// Returns false if the cut doesn't run right across exactly one piece.
fn make(edit pieces: List<Paper>, cut: Cut) -> Bool {
  faced = pieces.map(piece => piece.facing(cut.direction))
  touched = faced.filter(piece => is_entered(piece, cut))
  [piece] = touched else return false
  if (piece.top, piece.bottom) != (cut.start, cut.end) { return false }

  pieces.retain(other => other != piece.facing(cut.direction))
  pieces.push(Paper { ..piece, right: cut.position }.facing(cut.direction))
  pieces.push(Paper { ..piece, left: cut.position }.facing(cut.direction))
  true
}

fn is_entered(faced: Paper, cut: Cut) -> Bool {
  faced.left < cut.position < faced.right and cut.start < faced.bottom and faced.top < cut.end
}

// Makes a pattern's cuts in order, and looks at what's left.
pub fn expect_cuts_free_the_copies(pattern: Pattern) {
  cuts = pattern.cuts() else panic("there's no list of cuts")
  copies = pattern.copies().map(one => paper_of(one))
  var pieces: List<Paper> = [sheet_of(pattern.job)]
  for cut in cuts {
    expect make(edit pieces, cut)
    expect not copies.any(one => is_entered(one.facing(cut.direction), cut))
  }

  expect copies.all(one => pieces.has(one))
}

pub fn stages_of(cuts: [Cut]) -> Int { cuts.map(cut => cut.stage).max() else 0 }

// The list that these copies should give.
pub fn slow_cuts(job: Job, copies: [Placement]) -> List<Cut>? {
  ways = Direction.all.filter_map(first => slow_cuts_starting(first, job, copies))
  best = try ways.min_by(cuts => (stages_of(cuts), cuts.size))
  best.sorted_by(cut => (cut.stage, cut.position, cut.start))
}

fn slow_cuts_starting(first: Direction, job: Job, placed: [Placement]) -> List<Cut>? {
  (copies, gaps) = (placed.map(one => paper_of(one)), job.gaps)
  var pieces: List<Paper> = [sheet_of(job)], cuts = List<Cut>(), stage = 0
  while not copies.all(one => pieces.has(one)) {
    stage += 1
    if stage > stages_of(cuts) + 2 { return none }  // Neither way had anything left to cut.

    is_vertical = (first == :vertical) == (stage % 2 == 1)
    direction: Direction = if is_vertical { :vertical } else { :horizontal }
    gap = if is_vertical { gaps.horizontal } else { gaps.vertical }
    for piece in pieces.map(piece => piece.facing(direction)) {
      held = copies.map(one => one.facing(direction)).filter(one => piece.holds(one))
      for position in piece.left + 1..piece.right {
        if not is_cut_at(position, held, gap) { continue }

        cut = Cut { stage, direction, position, start: piece.top, end: piece.bottom }
        expect make(edit pieces, cut)
        cuts.push(cut)
      }
    }
  }

  cuts
}

// Whether this is the outer edge of the outermost copies, or a side of a lane that's at its widest.
fn is_cut_at(x: Int, copies: [Paper], gap: Int) -> Bool {
  if copies.any(one => one.left < x < one.right) { return false }

  before = copies.map(one => one.right).filter(edge => edge <= x).max()
  after = copies.map(one => one.left).filter(edge => edge >= x).min()
  if before is some(low) and after is some(high) and high - low < gap { return false }
  before == x or after == x
}
