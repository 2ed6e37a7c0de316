// The plain values that a caller reads from a pattern, and the mirrors that it can ask one for.
// Pattern itself is in pattern.stet, and Answer is in answer.stet.

// One copy. Its top left corner is x to the right of the sheet's, and y below it.
pub data Placement { x: Int, y: Int, width: Int, height: Int, is_turned: Bool }

// `both` is the same as a half turn.
pub type Mirror = left_right | top_bottom | both

pub type Direction = vertical | horizontal

// A vertical cut is at x = position, and runs from y = start to y = end. A horizontal one is at
// y = position, and runs from x = start to x = end. All are from the sheet's top left corner.
pub data Cut { stage: Int, direction: Direction, position: Int, start: Int, end: Int }

// This is for rules/centering.stet. It's here because a method has to be in its type's module.
pub spec fn Placement.is_moved_to(self, other: Placement, across: Int, down: Int) -> Bool {
  (other.width, other.height, other.is_turned) == (@width, @height, @is_turned)
    and other.x == @x + across
    and other.y == @y + down
}
