// Why no split beats the best mix of columns or of rows.

part of two_grids

// Two grids side by side are a mix of columns, and one below the other are a mix of rows.
proof fn splits_are_mixes(job: Job, count: Int) {
  spec room = room_of(job)
  spec first = tiles_of(job).first
  spec second = tiles_of(job).second
  spec width = job.sheet.width - job.margins.left - job.margins.right
  spec height = job.sheet.height - job.margins.top - job.margins.bottom

  require no_mix_beats(
    count,
    room.width,
    column_of(first, room.height),
    column_of(second, room.height),
  )
  require no_mix_beats(count, room.height, row_of(first, room.width), row_of(second, room.width))

  claim job.no_split_beats(count)

  prove every x in 0..=width {
    job.best_grid(x, height) + job.best_grid(width - x - job.gaps.horizontal, height) <= count
  } by {
    split = x + job.gaps.horizontal
    best_grids_agree(job, x, height, split, room.height)

    // The right part.
    best_grids_agree(job, width - split, height, room.width - split, room.height)
    runs_are_a_mix(
      count,
      room.width,
      column_of(first, room.height),
      column_of(second, room.height),
      split,
    )
  }

  prove every y in 0..=height {
    job.best_grid(width, y) + job.best_grid(width, height - y - job.gaps.vertical) <= count
  } by {
    split = y + job.gaps.vertical
    best_grids_agree(job, width, y, room.width, split)  // The upper part.

    // The lower part.
    best_grids_agree(job, width, height - split, room.width, room.height - split)
    runs_are_a_mix(count, room.height, row_of(first, room.width), row_of(second, room.width), split)
  }
}

// A part of the sheet holds no more copies than a region that's one gap larger holds tiles.
proof fn best_grids_agree(job: Job, width: Int, height: Int, across: Span, down: Span) {
  require width <= 0 or across == width + job.gaps.horizontal
  require height <= 0 or down == height + job.gaps.vertical
  claim job.best_grid(width, height) <= tiles_of(job).grid_count(across, down)

  lines_agree(width, job.item.width, job.gaps.horizontal)
  lines_agree(width, job.item.height, job.gaps.horizontal)  // The turned grid's columns.
  lines_agree(height, job.item.width, job.gaps.vertical)    // The turned grid's rows.
  lines_agree(height, job.item.height, job.gaps.vertical)   // The upright grid's rows.
}

spec fn best_run(length: Int, a: Part, b: Part) -> Int {
  max(length / a.length * a.worth, length / b.length * b.worth)
}

proof fn runs_are_a_mix(worth: Int, line: Span, a: Part, b: Part, split: Int) {
  require no_mix_beats(worth, line, a, b), 0 <= split <= line
  claim best_run(split, a, b) + best_run(line - split, a, b) <= worth

  rest = line - split
  prove mix_is_within(worth, line, a, b, split / a.length + rest / a.length, 0)
  prove mix_is_within(worth, line, a, b, split / a.length, rest / b.length)
  prove mix_is_within(worth, line, a, b, rest / a.length, split / b.length)
  prove mix_is_within(worth, line, a, b, 0, split / b.length + rest / b.length)
}
