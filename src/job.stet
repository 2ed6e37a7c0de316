// What a caller asks for. What comes back is in answer.stet, pattern.stet and results.stet.
//
// The rules that any answer has to keep are stated in rules/, and only the claims use them. Those
// that are methods of Job have to be parts of this module.

part rules/copies, rules/counts, rules/corners, rules/centering

import ./results { Mirror, Placement }

// The limit keeps an area, and so any count of copies, inside an Int.
pub const max_length = 1_000_000_000

// Lengths are whole numbers, all in one unit that the caller chooses.
pub type Length = Int where 0 <= it <= max_length
pub type Side = Int where 1 <= it <= max_length

pub data Dimensions { width: Side, height: Side }

// The strips along the sheet's edges that stay empty.
pub data Margins { left: Length = 0, right: Length = 0, top: Length = 0, bottom: Length = 0 }

pub fn Margins.all(length: Length) -> Margins {
  Margins { left: length, right: length, top: length, bottom: length }
}

// The least space between copies that are side by side, and between one and another below it.
pub data Gaps { horizontal: Length = 0, vertical: Length = 0 }

pub fn Gaps.both(length: Length) -> Gaps { Gaps { horizontal: length, vertical: length } }

// How the sheet will be cut. A free pattern may be any shape. A guillotine only cuts right across a
// piece, and in two stages it makes strips and then crosscuts them.
pub type Cutting = free | guillotine | two_stages

pub data Job {
  sheet: Dimensions,
  item: Dimensions,
  margins: Margins = Margins {},
  gaps: Gaps = Gaps {},
  may_turn: Bool = true,  // Whether a copy may lie at a right angle to the item as it's given.
  cutting: Cutting = :free,
}
