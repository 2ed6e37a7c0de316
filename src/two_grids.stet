// Finds the best single split with a plain grid on each side. That's quick even for a sheet that's
// far too large to search.

part proofs/two_grids

import ./division { Division, can_be_parted }
import ./job { Job }
import ./mix { Part, best_mix, mix_is_within, no_mix_beats }
import ./tiles { Span, Tile, lines_agree, room_of, tiles_of }

pub fn two_grids(job: Job) -> Division {
  claim result.room == room_of(job)
  claim job.no_split_beats(tiles_of(job).count_in(result.regions))
  claim can_be_parted(result.regions)

  room = room_of(job)
  (first, second) = (tiles_of(job).first, tiles_of(job).second)
  columns = best_mix(room.width, column_of(first, room.height), column_of(second, room.height))
  rows = best_mix(room.height, row_of(first, room.width), row_of(second, room.width))
  proof splits_are_mixes(job, max(columns.worth, rows.worth))

  var division = Division(room)
  if columns.worth >= rows.worth {
    x = columns.firsts * first.width
    prove first.grid_count(x, room.height) + second.grid_count(room.width - x, room.height)
      >= columns.worth
    division.partition(0, :vertical(x))
    prove division.regions[0].width == x and division.regions[0].height == room.height
    prove division.regions[1].width == room.width - x and division.regions[1].height == room.height
  } else {
    y = rows.firsts * first.height
    prove first.grid_count(room.width, y) + second.grid_count(room.width, room.height - y)
      >= rows.worth
    division.partition(0, :horizontal(y))
    prove division.regions[0].height == y and division.regions[0].width == room.width
    prove division.regions[1].height == room.height - y and division.regions[1].width == room.width
  }

  prove division.regions == [division.regions[0], division.regions[1]]
  prove tiles_of(job).count_in(division.regions) >= max(columns.worth, rows.worth)
  division
}

// A column or a row of tiles is worth the number of tiles in it.
fn column_of(tile: Tile, height: Span) -> Part {
  Part { length: tile.width, worth: height / tile.height }
}

fn row_of(tile: Tile, width: Span) -> Part {
  Part { length: tile.height, worth: width / tile.width }
}
