// The words that the claims use for "Valid copies" in NOTES.md.

part of job

// Whether the copy has the item's size, lies a way that's allowed, and is inside the margins.
pub spec fn Job.accepts(self, one: Placement) -> Bool {
  has_item_size = if one.is_turned {
    @may_turn and one.width == @item.height and one.height == @item.width
  } else {
    one.width == @item.width and one.height == @item.height
  }

  has_item_size and @is_inside_margins(one)
}

pub spec fn Job.is_inside_margins(self, one: Placement) -> Bool {
  @margins.left <= one.x
    and one.x + one.width <= @sheet.width - @margins.right
    and @margins.top <= one.y
    and one.y + one.height <= @sheet.height - @margins.bottom
}

// Whether two copies keep at least one of the gaps.
pub spec fn Gaps.separate(self, a: Placement, b: Placement) -> Bool {
  a.x + a.width + @horizontal <= b.x
    or b.x + b.width + @horizontal <= a.x
    or a.y + a.height + @vertical <= b.y
    or b.y + b.height + @vertical <= a.y
}

pub spec fn Job.allows(self, copies: [Placement]) -> Bool {
  (every one in copies { @accepts(one) }) and every i in 0..copies.size {
    every j in 0..i { @gaps.separate(copies[i], copies[j]) }
  }
}

// A claim about every List only covers those that code could hold, which have at most 2^48 items.
// A sheet can hold more copies than that, and a list in a spec type has no limit.
pub spec data Arrangement { copies: List<Placement> }

// Whether the image is as far from one margin as the copy is from the opposite one.
pub spec fn Job.reflects(self, mirror: Mirror, one: Placement, image: Placement) -> Bool {
  to_right = @sheet.width - @margins.right - (one.x + one.width)
  below = @sheet.height - @margins.bottom - (one.y + one.height)
  (image.width, image.height, image.is_turned) == (one.width, one.height, one.is_turned)
    and image.x == (if mirror == :top_bottom { one.x } else { @margins.left + to_right })
    and image.y == (if mirror == :left_right { one.y } else { @margins.top + below })
}
