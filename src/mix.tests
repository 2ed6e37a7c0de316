type Small = Int where 1 <= it <= 12

test "no other mix is worth more" (line: u8, a: Small, b: Small, a_worth: Small, b_worth: Small) {
  (first, second) = (Part { length: a, worth: a_worth - 1 }, Part { length: b, worth: b_worth - 1 })
  worths = List.filled_by(Int(line) / a + 1, firsts => {
    firsts * first.worth + (Int(line) - firsts * a) / b * second.worth
  })

  mix = best_mix(line, first, second)
  expect worths.max() == mix.worth and worths[mix.firsts] == mix.worth
}
