// The positions along one side of the room that are worth cutting at.
//
// Any pattern can be pushed toward a corner until every edge lies at a sum of the tiles' sides.
// Fewer positions than that are needed: a cut loses nothing by moving on to the last such sum that
// still leaves the same sum on its other side. Scheithauer and Terno call these raster points.

import ./budget { Budget }
import ./tiles { Pitch, Span }

// A rough axis only has the positions with a run of just one side before them or after them. Their
// number grows in step with the length, where a full axis's grows with its square.
pub type Detail = rough | full

// The positions rise from 0. Each also serves as the length of a piece.
pub type Axis {
  pub readonly positions: List<Span>,

  // rests[whole][cut] is the index of the longest piece that fits between those two positions.
  pub readonly rests: List<List<u32>>,
}

pub fn Axis.new(length: Span, a: Pitch, b: Pitch, detail: Detail, edit budget: Budget) -> Axis {
  claim budget.limit == old budget.limit

  sums = sums_up_to(length, a, b, edit budget)
  positions = match detail {
    :rough => rough_points(length, sums, a, b)
    :full => raster_points(length, sums)
  }

  budget.spend_on_memory(positions.size * (positions.size + 1) / 2, 4)
  Axis {
    positions,
    rests: List.filled_by(positions.size, whole => rests_of(positions[..whole + 1])),
  }
}

// The index of the longest piece that fits in this length.
pub fn Axis.index_within(self, length: Span) -> Size { last_within(@positions, length) }

fn last_within(positions: [Span], length: Int) -> Size {
  positions.partition_point(position => position <= length) - 1
}

// Lists each sum of any number of a's and b's once, in order.
fn sums_up_to(length: Span, a: Pitch, b: Pitch, edit budget: Budget) -> List<Span> {
  claim budget.limit == old budget.limit

  // With any more of the longer side, a sum would repeat one that uses the shorter side instead.
  (short, long) = (min(a, b), max(a, b))
  most_long = min(length / long, short / short.gcd(long) - 1)
  var sums = List<Span>()
  for longs in 0..=most_long {
    // This also pays for sorting each sum, and for finding its raster point.
    budget.spend_on_memory((length - longs * long) / short + 1, 64)
    for sum in longs * long..=length by short { sums.push(sum) }
  }

  sums.sort_by_int(sum => sum)
  sums
}

fn raster_points(length: Span, sums: [Span]) -> List<Span> {
  var points: List<Span> = [0]
  for sum in reverse sums { points.push(sums[last_within(sums, length - sum)]) }
  points.dedup()
  points
}

fn rough_points(length: Span, sums: [Span], a: Pitch, b: Pitch) -> List<Span> {
  var points = List<Span>()
  for side in [a, b] {
    for run in 0..=length by side {
      rest = sums[last_within(sums, length - run)]
      points.extend([rest, sums[last_within(sums, length - rest)]])
    }
  }

  points.push(0)
  points.sort()
  points.dedup()
  points
}

// For each position, the index of the longest piece that fits between it and the last one.
fn rests_of(positions: [Span]) -> List<u32> {
  var rests = List<u32>(), rest = positions.size - 1
  whole = positions[rest]
  rests.reserve(positions.size)
  for position in positions {
    while position + positions[rest] > whole { rest -= 1 }
    rests.push(u32(rest))
  }

  rests
}
