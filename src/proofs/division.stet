// Why lanes can still part the regions after one is trimmed or split.

part of division

proof fn trimming_keeps_parted(room: Rect, regions: [Rect], at: Int, width: Span, height: Span) {
  require room.is_divided_into(regions), 0 <= at < regions.size
  require width <= regions[at].width, height <= regions[at].height

  spec after = regions.with_item_at(at, Rect { ..regions[at], width, height })
  claim if can_be_parted(regions) { can_be_parted(after) }
}

// The gap before a split is a lane, so a locked group is all on one side of it.
proof fn split_takes_whole_group(whole: Rect, partition: Partition, group: Group) {
  require partition.fits(whole.width, whole.height), partition is not :pinwheel(_)

  spec pieces = pieces_of(whole, partition)

  require are_locked(group.copies, group.gaps), group.is_spread_over(pieces)

  claim group.is_in(pieces[0]) or group.is_in(pieces[1])

  spec lane = if partition is :vertical(_) {
    Lane { direction: :vertical, position: pieces[1].x - group.gaps.horizontal }
  } else {
    Lane { direction: :horizontal, position: pieces[1].y - group.gaps.vertical }
  }

  prove not lane.divides(group.copies, group.gaps)
}

proof fn splitting_keeps_parted(room: Rect, regions: [Rect], at: Int, partition: Partition) {
  require room.is_divided_into(regions), 0 <= at < regions.size
  require partition.fits(regions[at].width, regions[at].height)

  spec pieces = pieces_of(regions[at], partition)
  spec after = regions.with_item_at(at, pieces[0]) + pieces[1..]
  claim if can_be_parted(regions) and partition is not :pinwheel(_) { can_be_parted(after) }

  if not can_be_parted(regions) or partition is :pinwheel(_) { return }
  prove every group: Group {
    if are_locked(group.copies, group.gaps) and group.is_spread_over(after) {
      any region in after { group.is_in(region) }
    }
  } by {
    prove group.is_spread_over(regions)
    if regions.find_where(region => group.is_in(region)) is some(home) {
      if home == at { split_takes_whole_group(regions[at], partition, group) }
    }
  }
}
