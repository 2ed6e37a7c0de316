// Finds the best single split with a plain grid on each side. That's quick even for a sheet that's
// far too large to search.

import ./division { Division }
import ./mix { Part, best_mix }
import ./tiles { Rect, Tiles }

pub fn two_grids(room: Rect, tiles: Tiles) -> Division {
  claim result.room == room

  (first, second) = (tiles.first, tiles.second)
  columns = best_mix(
    room.width,
    Part { length: first.width, worth: room.height / first.height },
    Part { length: second.width, worth: room.height / second.height },
  )

  rows = best_mix(
    room.height,
    Part { length: first.height, worth: room.width / first.width },
    Part { length: second.height, worth: room.width / second.width },
  )

  var division = Division(room)
  if columns.worth >= rows.worth {
    division.cut(0, :vertical(columns.firsts * first.width))
  } else {
    division.cut(0, :horizontal(rows.firsts * first.height))
  }

  division
}
