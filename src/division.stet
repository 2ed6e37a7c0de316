// Divides the room into regions, each of which will hold a plain grid. The regions are proved never
// to overlap, so a search only has to show that each partition fits its region.

part proofs/division

import ./edges { Edges }
import ./job { Gaps }
import ./results { Placement }
import ./rules/cutting { Lane, are_locked }
import ./tiles { Rect, Span, total_area }

// A way to divide one region: by a straight split, or by a pinwheel. Each distance is from the
// region's top left corner.
//
// A pinwheel is given by its middle piece, the hub, each of whose edges runs on to one side.
//
//             left  right
//          +----------+----+
//      top +----+-----+    |
//          |    | hub |    |
//   bottom |    +-----+----+
//          +----+----------+
pub type Partition = vertical(Span) | horizontal(Span) | pinwheel(Edges)

pub fn Partition.fits(self, width: Int, height: Int) -> Bool {
  match self {
    :vertical(x) => x <= width
    :horizontal(y) => y <= height
    :pinwheel(hub) => hub.left <= hub.right <= width and hub.top <= hub.bottom <= height
  }
}

// Whether the partition fits, and each of its pieces is smaller than the whole.
pub spec fn Partition.shrinks(self, width: Int, height: Int) -> Bool {
  match self {
    :vertical(x) => 0 < x < width and height > 0
    :horizontal(y) => 0 < y < height and width > 0
    :pinwheel(hub) => 0 < hub.left < hub.right < width and hub.top < hub.bottom <= height
  }
}

pub type Division { pub readonly room: Rect, pub readonly regions: List<Rect> }
  claim @room.is_divided_into(@regions)
  claim total_area(@regions) <= @room.area()

pub fn Division.new(room: Rect) -> Division {
  claim result.room == room and result.regions == [room]
  claim can_be_parted(result.regions)

  Division { room, regions: [room] }
}

// For regions that weren't made by partitions. The caller has to show that they fit together.
pub fn Division.of(room: Rect, take regions: List<Rect>) -> Division {
  proved require room.is_divided_into(regions) and total_area(regions) <= room.area()
  claim result.room == room and result.regions == old regions

  Division { room, regions }
}

// Gives up whatever lies outside the given size, at a region's right and bottom.
pub fn Division.trim(edit self, at: Size, width: Span, height: Span) {
  require at < @regions.size and width <= @regions[at].width and height <= @regions[at].height
  claim @room == old @room
  claim @regions == (old @regions).with_item_at(at, Rect { ..(old @regions)[at], width, height })
  claim if can_be_parted(old @regions) { can_be_parted(@regions) }

  proof trimming_keeps_parted(@room, @regions, at, width, height)
  @regions[at] = piece(@regions[at], 0, width, 0, height)
}

// Replaces a region with its first piece, and adds the other pieces at the end of the list.
pub fn Division.partition(edit self, at: Size, partition: Partition) {
  require at < @regions.size and partition.fits(@regions[at].width, @regions[at].height)

  spec pieces_made = pieces_of(old @regions[at], partition)
  claim @room == old @room
  claim @regions == (old @regions).with_item_at(at, pieces_made[0]) + pieces_made[1..]
  claim if can_be_parted(old @regions) and partition is not :pinwheel(_) { can_be_parted(@regions) }

  proof splitting_keeps_parted(@room, @regions, at, partition)
  pieces = pieces_of(@regions[at], partition)
  @regions[at] = pieces[0]
  @regions.extend(pieces[1..])
}

fn pieces_of(whole: Rect, partition: Partition) -> List<Rect> {
  require partition.fits(whole.width, whole.height)
  claim result.size >= 2 and whole.is_divided_into(result)
  claim total_area(result) == whole.area()

  (width, height) = (whole.width, whole.height)
  match partition {
    :vertical(x) => [piece(whole, 0, x, 0, height), piece(whole, x, width, 0, height)]
    :horizontal(y) => [piece(whole, 0, width, 0, y), piece(whole, 0, width, y, height)]
    :pinwheel(hub) => [
      piece(whole, 0, hub.right, 0, hub.top),
      piece(whole, hub.right, width, 0, hub.bottom),
      piece(whole, hub.left, width, hub.bottom, height),
      piece(whole, 0, hub.left, hub.top, height),
      piece(whole, hub.left, hub.right, hub.top, hub.bottom),
    ]
  }
}

fn piece(whole: Rect, left: Span, right: Span, top: Span, bottom: Span) -> Rect {
  require left <= right <= whole.width, top <= bottom <= whole.height

  Rect { x: whole.x + left, y: whole.y + top, width: right - left, height: bottom - top }
}

pub spec data Group { copies: List<Placement>, gaps: Gaps }

// Whether lanes can part the regions, whatever they hold. Then no locked group spans two of them.
pub spec fn can_be_parted(regions: [Rect]) -> Bool {
  every group: Group {
    if are_locked(group.copies, group.gaps) and group.is_spread_over(regions) {
      any region in regions { group.is_in(region) }
    }
  }
}

pub spec fn Group.is_spread_over(self, regions: [Rect]) -> Bool {
  every one in @copies {
    any region in regions { is_tile_in(region, one, @gaps) }
  }
}

pub spec fn Group.is_in(self, region: Rect) -> Bool {
  every one in @copies { is_tile_in(region, one, @gaps) }
}

pub spec fn is_tile_in(region: Rect, one: Placement, gaps: Gaps) -> Bool {
  region.x <= one.x < one.x + one.width <= region.x + region.width - gaps.horizontal
    and region.y <= one.y < one.y + one.height <= region.y + region.height - gaps.vertical
}

// No more passes than this are needed to finish these regions, if each pass either finishes one or
// partitions it into smaller ones.
pub spec fn passes_left(regions: [Rect]) -> Int {
  claim result >= 0

  regions.sum(region => max(3 * region.area() - 2, 1))
}

proof fn pieces_take_fewer_passes(whole: Rect, partition: Partition) {
  require partition.shrinks(whole.width, whole.height)
  claim passes_left(pieces_of(whole, partition)) < passes_left([whole])
}

// This is about trimming a region to the given size, and then partitioning it.
pub proof fn partitioning_takes_a_pass(
  regions: [Rect],
  at: Int,
  width: Span,
  height: Span,
  partition: Partition,
) {
  require 0 <= at < regions.size, width <= regions[at].width, height <= regions[at].height
  require partition.shrinks(width, height)

  spec whole = Rect { ..regions[at], width, height }
  spec pieces = pieces_of(whole, partition)
  spec after = regions.with_item_at(at, pieces[0]) + pieces[1..]
  claim passes_left(after[at..]) < passes_left(regions[at..])

  later = regions[at + 1..]
  pieces_take_fewer_passes(whole, partition)
  prove regions[at..] == [regions[at]] + later
  prove after[at..] == [pieces[0]] + later + pieces[1..]
  prove passes_left(after[at..]) == passes_left(later) + passes_left(pieces)
  prove passes_left([whole]) <= passes_left([regions[at]])
}
