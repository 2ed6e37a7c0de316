// Finds the most valuable way to fill a line with parts of two kinds.

import ./tiles { Pitch, Span }

pub data Part { length: Pitch, worth: Span }

// The mix has this many of the first kind of part, and the rest of the line takes the second kind.
pub data Mix { firsts: Span, worth: Int }

// Takes at most as many passes as the square root of the line's length.
pub fn best_mix(line: Span, first: Part, second: Part) -> Mix {
  if first.length >= second.length { return best_mix_by_longer(line, first, second) }
  mix = best_mix_by_longer(line, second, first)
  Mix { ..mix, firsts: (line - mix.firsts * second.length) / first.length }
}

fn best_mix_by_longer(line: Span, long: Part, short: Part) -> Mix {
  // short.length long parts are as long as long.length short ones, so either group can be traded
  // for the other. Some best mix has made that trade as often as it pays, so its number of long
  // parts is less than short.length away from one end of the range.
  most = line / long.length
  (low, high) = if long.worth * short.length > short.worth * long.length {
    (max(most - short.length + 1, 0), most)
  } else {
    (0, min(short.length - 1, most))
  }

  var best = Mix { firsts: 0, worth: 0 }
  for firsts in low..high + 1 {
    worth = firsts * long.worth + (line - firsts * long.length) / short.length * short.worth
    if worth > best.worth { best = Mix { firsts, worth } }
  }

  best
}
