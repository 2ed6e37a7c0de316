// Finds the best way to fill each size of piece, from the smallest up to the whole room.
//
// The table always describes a pattern, so the search can stop wherever its budget runs out.

part proofs/search

import ./axis { Axis, Detail }
import ./bound { Scale, most_scales, passes_per_scale, upper_bound }
import ./budget { Budget, Checkpoint }
import ./division { Division, Partition, can_be_parted, partitioning_takes_a_pass, passes_left }
import ./edges { Edges }
import ./tiles { Rect, Span, Tiles }

const bytes_per_piece = 64

// How large a pinwheel_effort the second sweep goes up to, and the factor for each later one.
const first_reach = 4096
const reach_growth = 4

// How a piece is filled. Its numbers are indexes into xs or ys, so its parts are quick to look up.
type Plan = grid | vertical(Size) | horizontal(Size) | pinwheel(HubIndexes)

data HubIndexes { left: Size, right: Size, top: Size, bottom: Size }

// A piece is named by two indexes: i for its width among xs, and j for its height among ys.
pub type Table {
  tiles: Tiles,
  scales: List<Scale>,
  xs: Axis,
  ys: Axis,
  counts: List<List<Int>>,  // counts[i][j] is the most copies found for the piece so far.
  blocks: List<List<Int>>,  // How many plain grids that takes, including any empty ones.
  plans: List<List<Plan>>,  // The plan that gave that count.
}
  claim @scales.size <= most_scales
  // Every plan fits its piece, and no entry is large enough for a sum of them to overflow.
  claim are_sound(@xs.positions, @ys.positions, @counts, @blocks, @plans)

internal fn Table.new(
  room: Rect,
  tiles: Tiles,
  take scales: List<Scale>,
  detail: Detail,
  edit budget: Budget<any Checkpoint>,
) -> Table {
  require scales.size <= most_scales
  claim if succeeds { result.has_no_pinwheel() }
  claim budget.has_terms_of(old budget)

  xs = Axis(room.width, tiles.first.width, tiles.second.width, detail, edit budget)
  ys = Axis(room.height, tiles.first.height, tiles.second.height, detail, edit budget)
  Table.of_grids(xs, ys, tiles, scales, edit budget)
}

// Starts with a plain grid in every piece.
fn Table.of_grids(
  take xs: Axis,
  take ys: Axis,
  tiles: Tiles,
  take scales: List<Scale>,
  edit budget: Budget<any Checkpoint>,
) -> Table {
  require scales.size <= most_scales
  claim if succeeds { result.has_no_pinwheel() }
  claim budget.has_terms_of(old budget)

  budget.spend_on_memory(xs.positions.size * ys.positions.size, bytes_per_piece)
  counts = xs.positions.map(width => ys.positions.map(height => tiles.grid_count(width, height)))
  blocks = List.filled(xs.positions.size, List.filled(ys.positions.size, 1))
  plans = List.filled(xs.positions.size, List.filled(ys.positions.size, Plan.grid))
  Table { tiles, scales, xs, ys, counts, blocks, plans }
}

// Pinwheels cost far more than splits, so the table is swept several times, and each sweep tries
// them in larger pieces. Every sweep ends with the whole room, which gains from it at once.
//
// It stops early once the room holds `enough` copies.
internal fn Table.improve(edit self, enough: Int, edit budget: Budget<any Checkpoint>) {
  claim @has_axes_of(old self)
  claim budget.has_terms_of(old budget)

  (last_i, last_j) = (@xs.positions.size - 1, @ys.positions.size - 1)
  var settled: i128 = 0, reach: i128 = 0
  loop {
    decreases pinwheel_effort(last_i, last_j) - reach

    @sweep(settled, reach, edit budget)
    if @counts[last_i][last_j] >= enough or reach >= pinwheel_effort(last_i, last_j) { return }

    (settled, reach) = (reach, max(reach * reach_growth, first_reach))
  }
}

// This is for a guillotine. Without pinwheels, each piece is settled in one sweep.
internal fn Table.improve_by_splits(edit self, edit budget: Budget<any Checkpoint>) {
  claim if (old self).has_no_pinwheel() { @has_no_pinwheel() }
  claim @has_axes_of(old self)
  claim budget.has_terms_of(old budget)

  (last_i, last_j) = (@xs.positions.size - 1, @ys.positions.size - 1)
  for i in 1..last_i + 1 {
    for j in 1..last_j + 1 { @try_splits(i, j, edit budget) }
  }
}

// Tries splits in each piece whose effort is above `settled`, and pinwheels too if it's in reach.
fn Table.sweep(edit self, settled: i128, reach: i128, edit budget: Budget<any Checkpoint>) {
  claim @has_axes_of(old self)
  claim budget.has_terms_of(old budget)

  (last_i, last_j) = (@xs.positions.size - 1, @ys.positions.size - 1)
  for i in 1..last_i + 1 {
    budget.spend(last_j + 1)  // Even a piece that's settled takes a step to pass over.
    for j in 1..last_j + 1 {
      budget.count_try()
      effort = pinwheel_effort(i, j)
      if effort <= settled { continue }
      @try_splits(i, j, edit budget)
      if effort <= reach or (i == last_i and j == last_j) { @try_pinwheels(i, j, edit budget) }
    }
  }
}

// This is smaller for every part of a piece. So once a sweep has tried pinwheels in a piece, its
// parts are all settled, and so is it.
fn pinwheel_effort(i: Span, j: Span) -> i128 { i128(i * i) * j }

// A split past the middle would only swap the two pieces of an earlier one. Many splits tie, and
// taking the first would slice a plain grid into strips, so the one with the fewest blocks wins.
fn Table.try_splits(edit self, i: Size, j: Size, edit budget: Budget<any Checkpoint>) {
  proved require @has_piece(i, j) and i > 0 and j > 0
  claim if succeeds { @is_up_to_date(i, j) }
  claim if (old self).has_no_pinwheel() { @has_no_pinwheel() }
  claim budget.credit() >= (old budget).credit()
  claim @has_axes_of(old self)
  claim budget.has_terms_of(old budget)

  budget.spend(i + j)
  budget.count_try()
  var best = @recount(i, j)
  (across, below) = (@xs.rests[i], @ys.rests[j])
  for x in 1..i {
    budget.count_try()
    rest = across[x]
    if x > rest { break }
    count = @counts[x][j] + @counts[rest][j]
    if count < best.count { continue }
    best.offer(count, @blocks[x][j] + @blocks[rest][j], :vertical(x))
  }

  for y in 1..j {
    budget.count_try()
    rest = below[y]
    if y > rest { break }
    count = @counts[i][y] + @counts[i][rest]
    if count < best.count { continue }
    best.offer(count, @blocks[i][y] + @blocks[i][rest], :horizontal(y))
  }

  @record(i, j, best)
}

// One way to fill a piece.
data Choice { count: Int, blocks: Int, plan: Plan }

// What a piece's plan gives now. That's more than its count if a part has gained since.
fn Table.recount(self, i: Size, j: Size) -> Choice {
  proved require @has_piece(i, j)
  claim result.plan == @plans[i][j] and @suits(i, j, result)
  claim result.count == @held_by(i, j, result.plan)

  plan = @plans[i][j]
  (across, below) = (@xs.rests[i], @ys.rests[j])
  (count, blocks) = match plan {
    :grid => (@tiles.grid_count(@xs.positions[i], @ys.positions[j]), 1)
    :vertical(x) => (@counts[x][j] + @counts[across[x]][j], @blocks[x][j] + @blocks[across[x]][j])
    :horizontal(y) => (@counts[i][y] + @counts[i][below[y]], @blocks[i][y] + @blocks[i][below[y]])
    :pinwheel(hub) => return @pinwheel(i, j, hub)
  }

  Choice { count, blocks, plan }
}

// Adds up a pinwheel's five parts.
fn Table.pinwheel(self, i: Size, j: Size, hub: HubIndexes) -> Choice {
  proved require @has_piece(i, j) and Plan.pinwheel(hub).fits(i, j)
  claim result.plan == :pinwheel(hub) and @suits(i, j, result)
  claim result.count == @held_by(i, j, result.plan)

  HubIndexes { left, right, top, bottom } = hub
  proof pinwheel_suits(self, i, j, left, right, top, bottom)
  (across, below) = (@xs.rests[i], @ys.rests[j])
  var choice = Choice { count: 0, blocks: 0, plan: :pinwheel(hub) }
  @add_part(edit choice, right, top)
  @add_part(edit choice, across[right], bottom)
  @add_part(edit choice, across[left], below[bottom])
  @add_part(edit choice, left, below[top])
  @add_part(edit choice, @xs.rests[right][left], @ys.rests[bottom][top])
  choice
}

inline fn Table.add_part(self, edit choice: Choice, i: Size, j: Size) {
  choice.count += @counts[i][j]
  choice.blocks += @blocks[i][j]
}

fn Choice.offer(edit self, count: Int, blocks: Int, plan: Plan) {
  if count > @count or (count == @count and blocks < @blocks) {
    self = Choice { count, blocks, plan }
  }
}

// This is the only place where a piece's plan changes. The budget may run out at any time, so the
// new plan can't hold fewer copies than the old one does now.
fn Table.record(edit self, i: Size, j: Size, choice: Choice) {
  proved require @has_piece(i, j) and @suits(i, j, choice)
  proved require choice.count == @held_by(i, j, choice.plan) >= @held_by(i, j, @plans[i][j])
  claim @is_up_to_date(i, j)
  claim if (old self).has_no_pinwheel() and choice.plan is not :pinwheel(_) { @has_no_pinwheel() }
  claim @has_axes_of(old self)

  (@counts[i][j], @blocks[i][j], @plans[i][j]) = (choice.count, choice.blocks, choice.plan)
}

// A position for a hub's top, and the copies in the two pieces that depend on it.
data HubTop { y: Size, count: Int }

// A pinwheel's mirror image or half turn holds as many copies, so this only tries those that wind
// one way, and whose hub is no nearer to the right side than to the left.
fn Table.try_pinwheels(edit self, i: Size, j: Size, edit budget: Budget<any Checkpoint>) {
  proved require @is_up_to_date(i, j)
  claim budget.credit() >= (old budget).credit()
  claim @has_axes_of(old self)
  claim budget.has_terms_of(old budget)

  bound = @bound_of(i, j, edit budget)
  var tops = List<HubTop>()
  for left in 1..i {
    invariant @is_up_to_date(i, j)

    for right in left + 1..Int(@xs.rests[i][left]) + 1 {
      invariant @is_up_to_date(i, j)

      if @counts[i][j] >= bound { return }
      if @better_pinwheel(i, j, left, right, edit tops, edit budget) is some(choice) {
        @record(i, j, choice)
      }
    }
  }
}

// Splits alone bring most pieces up to their bound, which then saves trying any pinwheel.
fn Table.bound_of(self, i: Size, j: Size, edit budget: Budget<any Checkpoint>) -> Int {
  proved require @has_piece(i, j)
  claim budget.credit() >= (old budget).credit()
  claim budget.has_terms_of(old budget)

  (width, height) = (@xs.positions[i], @ys.positions[j])
  budget.spend((@scales.size + 1) * (4 * passes_per_scale(width, height, @tiles) + 16))
  upper_bound(width, height, @tiles, @scales)
}

// Returns the best pinwheel whose hub has these two sides, if it beats the piece's count.
//
// Two of the outer pieces depend only on the hub's top, and the other two only on its bottom. A
// smaller hub never holds more, so an edge is only worth moving inward if its two pieces gain by
// it. That leaves just a few tops and bottoms to pair up.
fn Table.better_pinwheel(
  self,
  i: Size,
  j: Size,
  left: Size,
  right: Size,
  edit tops: List<HubTop>,  // Scratch space, which saves an allocation for each call.
  edit budget: Budget<any Checkpoint>,
) -> Choice? {
  proved require @has_piece(i, j) and 0 < left < right < i
  claim budget.credit() >= (old budget).credit()
  claim if succeeds and result is some(choice) {
    @suits(i, j, choice) and choice.count == @held_by(i, j, choice.plan) > @counts[i][j]
  }

  claim budget.has_terms_of(old budget)

  budget.spend(2 * j)
  (across, below) = (@xs.rests[i], @ys.rests[j])
  (top_left, top_right) = (@counts[right], @counts[across[right]])
  (bottom_left, bottom_right) = (@counts[left], @counts[across[left]])
  middle = @counts[@xs.rests[right][left]]

  tops.clear()
  var most = -1
  for y in 0..j {
    invariant every top in tops {
      top.y < j and top.count == top_left[top.y] + bottom_left[below[top.y]]
    }

    budget.count_try()
    count = top_left[y] + bottom_left[below[y]]
    if count <= most { continue }
    most = count
    tops.push(HubTop { y, count })
  }

  var best = @counts[i][j], best_edges: (Size, Size)? = none
  most = -1
  for y in reverse 1..j + 1 {
    invariant best >= @counts[i][j]
    invariant if best_edges is some((top, bottom)) {
      top < bottom <= j
        and best == @in_pinwheel(@counts, i, j, left, right, top, bottom) > @counts[i][j]
    }

    budget.count_try()
    outer = top_right[y] + bottom_right[below[y]]
    if outer <= most { continue }
    most = outer
    budget.spend(tops.size)
    above = @ys.rests[y]
    for top in tops {
      invariant best >= @counts[i][j]
      invariant if best_edges is some((upper, bottom)) {
        upper < bottom <= j
          and best == @in_pinwheel(@counts, i, j, left, right, upper, bottom) > @counts[i][j]
      }

      budget.count_try()
      if top.y >= y { break }
      proof pinwheel_suits(self, i, j, left, right, top.y, y)
      count = top.count + outer + middle[above[top.y]]
      if count > best { (best, best_edges) = (count, (top.y, y)) }
    }
  }

  (top, bottom) = try best_edges
  @pinwheel(i, j, HubIndexes { left, right, top, bottom })
}

// A piece's plan in lengths, or none for a plain grid.
fn Table.partition_of(self, i: Size, j: Size) -> Partition? {
  proved require @has_piece(i, j)
  claim if result is some(partition) { partition.shrinks(@xs.positions[i], @ys.positions[j]) }

  (xs, ys) = (@xs.positions, @ys.positions)
  match @plans[i][j] {
    :grid => none
    :vertical(x) => Partition.vertical(xs[x])
    :horizontal(y) => Partition.horizontal(ys[y])
    :pinwheel(at) => Partition.pinwheel(Edges {
      left: xs[at.left],
      right: xs[at.right],
      top: ys[at.top],
      bottom: ys[at.bottom],
    })
  }
}

// Divides the room as the table says, until only plain grids are left.
pub fn Table.divide(self, room: Rect) -> Division {
  claim result.room == room
  claim if @has_no_pinwheel() { can_be_parted(result.regions) }

  var division = Division(room), at = 0
  while at < division.regions.size {
    invariant if @has_no_pinwheel() { can_be_parted(division.regions) }
    decreases passes_left(division.regions[at..])

    region = division.regions[at]
    (i, j) = (@xs.index_within(region.width), @ys.index_within(region.height))
    if @partition_of(i, j) is some(partition) {
      proof partitioning_takes_a_pass(
        division.regions,
        at,
        @xs.positions[i],
        @ys.positions[j],
        partition,
      )

      // Without its slack, the region splits into the very pieces that the search counted.
      division.trim(at, @xs.positions[i], @ys.positions[j])
      division.partition(at, partition)
    } else {
      at += 1
    }
  }

  division
}
