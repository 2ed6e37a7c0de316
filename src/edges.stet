// A rectangle, given by the positions of its four edges.

import ./results { Direction }
import ./rules/cutting { Paper }
import ./tiles { Span }

pub data Edges { left: Span, right: Span, top: Span, bottom: Span }

// The positions of the two edges that run in this direction.
pub fn Edges.sides(self, direction: Direction) -> (Span, Span) {
  if direction == :vertical { (@left, @right) } else { (@top, @bottom) }
}

pub fn Edges.with_sides(self, direction: Direction, low: Span, high: Span) -> Edges {
  match direction {
    :vertical => Edges { ..self, left: low, right: high }
    :horizontal => Edges { ..self, top: low, bottom: high }
  }
}

// The smallest rectangle around both.
pub fn Edges.joined(self, other: Edges) -> Edges {
  Edges {
    left: min(@left, other.left),
    right: max(@right, other.right),
    top: min(@top, other.top),
    bottom: max(@bottom, other.bottom),
  }
}

// The same rectangle, in the words of the claims about cuts.
pub spec fn Edges.paper(self) -> Paper {
  Paper { left: @left, right: @right, top: @top, bottom: @bottom }
}
