// Finds the most valuable way to fill a line with parts of two kinds.

import ./tiles { Pitch, Span }

pub data Part { length: Pitch, worth: Span }

// The mix has this many of the first kind of part, and the rest of the line takes the second kind.
pub data Mix { firsts: Span, worth: Int }

// Takes at most as many passes as the square root of the line's length.
pub fn best_mix(line: Span, first: Part, second: Part) -> Mix {
  claim no_mix_beats(result.worth, line, first, second)
  claim result.can_be_made(line, first, second)

  if first.length >= second.length { return best_mix_by_longer(line, first, second) }
  mix = best_mix_by_longer(line, second, first)
  Mix { ..mix, firsts: (line - mix.firsts * second.length) / first.length }
}

fn best_mix_by_longer(line: Span, long: Part, short: Part) -> Mix {
  claim no_mix_beats(result.worth, line, long, short)
  claim result.can_be_made(line, long, short)

  // short.length long parts are as long as long.length short ones, so either group can be traded
  // for the other. Some best mix has made that trade as often as it pays, so its number of long
  // parts is less than short.length away from one end of the range.
  most = line / long.length
  (low, high) = if long.worth * short.length > short.worth * long.length {
    (max(most - short.length + 1, 0), most)
  } else {
    (0, min(short.length - 1, most))
  }

  // The smaller of these is at most the square root of the line's length, plus one.
  prove high - low < min(short.length, most + 1)

  var best = Mix { firsts: 0, worth: 0 }
  for firsts in low..high + 1 {
    worth = firsts * long.worth + (line - firsts * long.length) / short.length * short.worth
    if worth > best.worth { best = Mix { firsts, worth } }
  }

  prove every longs in 0..=line {
    every shorts in 0..=line { mix_is_within(best.worth, line, long, short, longs, shorts) }
  } by {
    trading_reaches_range(line, long, short, low, high, best.worth, longs, shorts)
  }

  best
}

pub spec fn Mix.can_be_made(self, line: Span, first: Part, second: Part) -> Bool {
  @firsts * first.length <= line and 0 <= @worth <= filled_worth(line, first, second, @firsts)
}

pub spec fn no_mix_beats(worth: Int, line: Int, first: Part, second: Part) -> Bool {
  every firsts in 0..=line {
    every seconds in 0..=line { mix_is_within(worth, line, first, second, firsts, seconds) }
  }
}

pub spec fn mix_is_within(
  worth: Int,
  line: Int,
  a: Part,
  b: Part,
  a_count: Int,
  b_count: Int,
) -> Bool {
  if a_count * a.length + b_count * b.length <= line {
    a_count * a.worth + b_count * b.worth <= worth
  }
}

// The worth of some long parts, and as many short ones as then fit.
spec fn filled_worth(line: Span, long: Part, short: Part, longs: Int) -> Int {
  longs * long.worth + (line - longs * long.length) / short.length * short.worth
}

// Trades turn any mix into one that was tried, and never make it worth less.
proof fn trading_reaches_range(
  line: Span,
  long: Part,
  short: Part,
  low: Int,
  high: Int,
  best: Int,
  longs: Int,
  shorts: Int,
) {
  spec most = line / long.length
  spec long_pays = long.worth * short.length > short.worth * long.length

  require longs >= 0, shorts >= 0
  require low == if long_pays { max(most - short.length + 1, 0) } else { 0 }
  require high == if long_pays { most } else { min(short.length - 1, most) }
  require every tried in low..high + 1 { filled_worth(line, long, short, tried) <= best }
  decreases if long_pays { max(low - longs, 0) } else { longs }

  claim mix_is_within(best, line, long, short, longs, shorts)

  if longs * long.length + shorts * short.length > line { return }
  rest = line - longs * long.length
  filled = rest / short.length
  if longs < low {
    trading_reaches_range(
      line,
      long,
      short,
      low,
      high,
      best,
      longs + short.length,
      filled - long.length,
    )
  } else if longs > high {
    trading_reaches_range(
      line,
      long,
      short,
      low,
      high,
      best,
      longs - short.length,
      shorts + long.length,
    )
  } else {
    prove filled_worth(line, long, short, longs) <= best
  }
}
