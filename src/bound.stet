// An upper bound on the number of tiles in a rectangle, which holds for any arrangement.
//
// Pick new lengths a and b for the item's sides, and give the rectangle the greatest width and
// height that a line of tiles could then take up. Any packing can be moved into that rectangle, so
// Barnes's bound on it applies. That removes the slack that no sum of sides can use, and makes both
// tiles the same shape even if the gaps differ.

part proofs/bound

import ./job { Arrangement, Job, max_length }
import ./mix { Part, best_mix, mix_is_within, no_mix_beats }
import ./results { Placement }
import ./stripes { Box, Layout, have_sides, is_packing, most_pieces }
import ./tiles { Pitch, Span, Tiles, room_of, tiles_of }

// The new lengths for the first tile's width and height.
pub data Scale { a: Pitch, b: Pitch }

pub fn job_bound(job: Job) -> Int {
  claim result >= 0 and job.nothing_beats(result)

  (room, tiles) = (room_of(job), tiles_of(job))
  bound = upper_bound(room.width, room.height, tiles, scales_for(tiles))
  prove every other: Arrangement {
    if job.allows(other.copies) { other.copies.size <= bound }
  } by {
    copies_are_tiles(job, other.copies)
    spec layout = Layout { boxes: other.copies.map(one => tile_around(job, one)) }
    prove are_tiles_in(layout.boxes, room.width, room.height, tiles)
  }

  bound
}

// Every scale gives a true bound, so the choice of them only affects how tight it is.
pub fn upper_bound(width: Span, height: Span, tiles: Tiles, scales: [Scale]) -> Int {
  claim result >= 0
  claim every layout: Layout {
    if are_tiles_in(layout.boxes, width, height, tiles) { layout.boxes.size <= result }
  }

  usable = tiles.that_fit(width, height)

  // A line has no more tiles than its length, so the smallest scale is never too large.
  var bound = bound_at(width, height, usable, Scale { a: 1, b: 1 }) else never
  for scale in scales {
    if bound_at(width, height, usable, scale) is some(other) { bound = min(bound, other) }
  }

  bound
}

// How many mixes upper_bound may try for each scale. A tile that doesn't fit is left out, so it
// doesn't shorten the search.
pub fn passes_per_scale(width: Span, height: Span, tiles: Tiles) -> Int {
  longest_runs(width, height, tiles.that_fit(width, height))
}

fn longest_runs(width: Span, height: Span, tiles: Tiles) -> Int {
  width / max(tiles.first.width, tiles.second.width)
    + height / max(tiles.first.height, tiles.second.height)
}

// Returns none if the new rectangle would be too large to count in.
fn bound_at(width: Span, height: Span, tiles: Tiles, scale: Scale) -> Int? {
  claim if scale.a == 1 and scale.b == 1 { result is not none }
  claim if result is some(bound) { bound >= 0 }
  claim if result is some(bound) {
    every layout: Layout {
      if are_tiles_in(layout.boxes, width, height, tiles) { layout.boxes.size <= bound }
    }
  }

  across = Line {
    first: Part { length: tiles.first.width, worth: scale.a },
    second: Part { length: tiles.second.width, worth: scale.b },
  }

  down = Line {
    first: Part { length: tiles.first.height, worth: scale.b },
    second: Part { length: tiles.second.height, worth: scale.a },
  }

  new_width = try across.rescale(width)
  new_height = try down.rescale(height)
  bound = most_pieces(new_width, new_height, scale.a, scale.b)
  prove every layout: Layout {
    if are_tiles_in(layout.boxes, width, height, tiles) { layout.boxes.size <= bound }
  } by {
    moving_keeps_packing(layout.boxes, width, height, across, down)

    // The moved tiles are a packing of a by b pieces, which is what most_pieces limits.
    spec moved = Layout { boxes: layout.boxes.map(box => moved_box(box, across, down)) }
    prove have_sides(moved.boxes, scale.a, scale.b)  // Either way round.
  }

  bound
}

// The two tiles' lengths in one direction. Each is worth its new length.
data Line { first: Part, second: Part }

fn Line.rescale(self, length: Span) -> Span? {
  claim if result is some(new_length) { new_length >= @moved(length) }
  claim if @first.worth == 1 and @second.worth == 1 { result is not none }

  worth = best_mix(length, @first, @second).worth
  proof moved_is_a_mix(self, length, worth, length, 0, 0)
  Span.of(worth)
}

pub spec fn are_tiles_in(boxes: [Box], width: Int, height: Int, tiles: Tiles) -> Bool {
  is_packing(boxes, width, height) and every box in boxes {
    box.has_size(tiles.first.width, tiles.first.height)
      or box.has_size(tiles.second.width, tiles.second.height)
  }
}

// The scales to try: ratios of small numbers that close in on the ratio of the tiles' lengths.
// They're often tighter than the true lengths, since they allow the same lines with less slack.
pub fn scales_for(tiles: Tiles) -> List<Scale> {
  claim result.size <= most_scales

  var scales = List<Scale>()
  add_ratios(edit scales, tiles.first.width, tiles.second.width)
  add_ratios(edit scales, tiles.second.height, tiles.first.height)
  scales
}

// A ratio such as a million to one has a million steps in one run, and few of them help.
const steps_tried_per_run = 16

// Every two runs at least halve the divisor, which starts below 2^31.
const most_runs = 62
pub const most_scales = 2 * most_runs * (steps_tried_per_run + 1)

// Walks down the Stern-Brocot tree to a / b, with a run of steps for each term of its continued
// fraction.
fn add_ratios(edit scales: List<Scale>, a: Pitch, b: Pitch) {
  claim scales.size <= old scales.size + most_scales / 2

  proof runs_are_few(a, b, 31)
  var dividend: Int = a, divisor: Int = b, before = (0, 1), last = (1, 0)
  while divisor > 0 {
    // So no ratio on the way has larger terms than a and b.
    invariant a == last.0 * dividend + before.0 * divisor
    invariant b == last.1 * dividend + before.1 * divisor
    invariant 0 <= before.0 <= a and 0 <= last.0 <= a and before.0 + last.0 >= 1
    invariant 0 <= before.1 <= b and 0 <= last.1 <= b and before.1 + last.1 >= 1
    invariant 1 <= dividend <= 2 * max_length and 0 <= divisor <= 2 * max_length
    invariant scales.size + (steps_tried_per_run + 1) * runs_in(dividend, divisor)
      <= old scales.size + most_scales / 2
    decreases divisor

    run = dividend / divisor
    for step in steps_to_try(run) {
      _ = scales.push_unique(Scale { a: before.0 + step * last.0, b: before.1 + step * last.1 })
    }

    (before, last) = (last, (before.0 + run * last.0, before.1 + run * last.1))
    (dividend, divisor) = (divisor, dividend % divisor)
  }
}

fn steps_to_try(run: Span) -> List<Int> {
  claim result.size <= steps_tried_per_run + 1 and every step in result { 1 <= step <= run }

  var steps = List.filled_by(min(run, steps_tried_per_run), at => at + 1)
  if run > steps_tried_per_run { steps.push(run) }
  steps
}
