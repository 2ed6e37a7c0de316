// The positions along one side of the room that are worth splitting at.
//
// Any pattern can be pushed toward a corner until every edge lies at a sum of the tiles' sides.
// Fewer positions than that are needed: a split loses nothing by moving on to the last such sum
// that still leaves the same sum on its other side. Scheithauer and Terno call these raster points.

import ./budget { Budget, Checkpoint }
import ./job { max_length }
import ./tiles { Pitch, Span }

// A rough axis only has the positions with a run of just one side before them or after them. Their
// number grows in step with the length, where a full axis's grows with its square.
pub type Detail = rough | full

// The positions rise from 0. Each also serves as the length of a piece.
pub type Axis {
  pub readonly positions: List<Span>,

  // rests[whole][split] is the index of the longest piece that fits between those two positions.
  pub readonly rests: List<List<u32>>,
}
  claim rise_from_zero(@positions) and @rests.size == @positions.size <= 2 * max_length + 1
  claim every whole, rests in @rests { are_rests(@positions, whole, rests) }

internal fn Axis.new(
  length: Span,
  a: Pitch,
  b: Pitch,
  detail: Detail,
  edit budget: Budget<any Checkpoint>,
) -> Axis {
  claim budget.has_terms_of(old budget)

  sums = sums_up_to(length, a, b, edit budget)
  positions = match detail {
    :rough => rough_points(length, sums, a, b)
    :full => raster_points(length, sums)
  }

  proof positions_are_few(positions, positions.size - 1)
  budget.spend_on_memory(positions.size * (positions.size + 1) / 2, 4)
  Axis {
    positions,
    rests: List.filled_by(positions.size, whole => rests_of(positions[..whole + 1])),
  }
}

// The index of the longest piece that fits in this length.
pub fn Axis.index_within(self, length: Span) -> Size {
  claim result < @positions.size and @positions[result] <= length

  last_within(@positions, length)
}

fn last_within(positions: [Span], length: Span) -> Size {
  proved require never_fall_from_zero(positions)
  claim result < positions.size and positions[result] <= length
  claim every at in result + 1..positions.size { positions[at] > length }

  positions.partition_point(position => position <= length) - 1
}

// Lists each sum of any number of a's and b's once, in order.
fn sums_up_to(length: Span, a: Pitch, b: Pitch, edit budget: Budget<any Checkpoint>) -> List<Span> {
  claim budget.has_terms_of(old budget)
  claim if succeeds {
    never_fall_from_zero(result) and every sum in result { sum <= length }
  }

  (short, long) = (min(a, b), max(a, b))
  var sums = List<Span>()
  for longs in 0..length / long + 1 {
    invariant (longs == 0 or sums.has(0)) and every sum in sums { sum <= length }

    // From here on, each sum would repeat one that uses the shorter side instead.
    if longs > 0 and longs * long % short == 0 { break }

    // This also pays for sorting each sum, and for finding its raster point.
    count = (length - longs * long) / short + 1
    budget.spend_on_memory(count, 64)
    for shorts in 0..count { sums.push(longs * long + shorts * short) }
  }

  sums.sort()
  sums
}

fn raster_points(length: Span, sums: [Span]) -> List<Span> {
  proved require never_fall_from_zero(sums) and every sum in sums { sum <= length }
  claim rise_from_zero(result)

  var points: List<Span> = [0]
  for at, sum in reverse sums {
    invariant never_fall_from_zero(points)
    invariant every point in points {
      point == 0 or (at < sums.size and sums.has(point) and point <= length - sums[at])
    }

    points.push(sums[last_within(sums, length - sum)])
  }

  points.dedup()
  points
}

fn rough_points(length: Span, sums: [Span], a: Pitch, b: Pitch) -> List<Span> {
  proved require never_fall_from_zero(sums)
  claim rise_from_zero(result)

  // Growing by doubling could take far more memory than the sums have paid for.
  var points: List<Span> = [0]
  points.reserve(2 * (length / a + 1) + 2 * (length / b + 1))
  add_rough_points(edit points, a, length, sums)
  add_rough_points(edit points, b, length, sums)
  points.sort()
  points.dedup()
  points
}

// Adds the positions with a run of this side before them or after them.
fn add_rough_points(edit points: List<Span>, side: Pitch, length: Span, sums: [Span]) {
  proved require never_fall_from_zero(sums)
  claim (old points).is_prefix_of(points)

  for count in 0..length / side + 1 {
    rest = sums[last_within(sums, length - count * side)]
    points.extend([rest, sums[last_within(sums, length - rest)]])
  }
}

// For each position, the index of the longest piece that fits between it and the last one.
fn rests_of(positions: [Span]) -> List<u32> {
  proved require rise_from_zero(positions) and positions.size <= 2 * max_length + 1
  claim are_rests(positions, positions.size - 1, result)

  var rests = List<u32>(), rest = positions.size - 1
  whole = positions[rest]
  rests.reserve(positions.size)
  for position in positions {
    while position + positions[rest] > whole {
      decreases rest

      rest -= 1
    }

    rests.push(u32(rest))
  }

  rests
}

// The rest of this file is for the claims.

pub spec fn rise_from_zero(positions: [Span]) -> Bool {
  positions.size > 0 and positions[0] == 0 and every j in 0..positions.size {
    every i in 0..j { positions[i] < positions[j] }
  }
}

spec fn never_fall_from_zero(positions: [Span]) -> Bool {
  positions.size > 0 and positions[0] == 0 and every j in 0..positions.size {
    every i in 0..j { positions[i] <= positions[j] }
  }
}

// There's a rest for each split up to the whole, and the two pieces fit in it together.
pub spec fn are_rests(positions: [Span], whole: Int, rests: [u32]) -> Bool {
  0 <= whole < positions.size and rests.size == whole + 1 and every split, rest in rests {
    rest <= whole and positions[split] + positions[rest] <= positions[whole]
  }
}

proof fn positions_are_few(positions: [Span], at: Int) {
  require rise_from_zero(positions), 0 <= at < positions.size
  claim at <= positions[at]

  if at > 0 { positions_are_few(positions, at - 1) }
}
