import ./budget { plain_budget }

type Small = Int where 1 <= it <= 20

test "the sums are those that the two sides can reach" (length: u8, a: Small, b: Small) {
  var reached: List<Span> = [0], budget = plain_budget(1_000_000)
  for at in 1..=Int(length) {
    if reached.any(sum => sum + a == at or sum + b == at) { reached.push(at) }
  }

  expect sums_up_to(length, a, b, edit budget) == reached
}

test "a sum is left out if a later one leaves the same room beyond it" {
  var budget = plain_budget(1_000_000)
  expect sums_up_to(23, 7, 5, edit budget) == [0, 5, 7, 10, 12, 14, 15, 17, 19, 20, 21, 22]
  axis = Axis(23, 7, 5, :full, edit budget)
  expect axis.positions == [0, 5, 7, 10, 12, 15, 17, 22]
  expect axis.rests[5] == [5, 3, 2, 1, 0, 0]
}

test "a rough axis has some of the full one's positions" (length: u8, a: Small, b: Small) {
  var budget = plain_budget(10_000_000)
  rough = Axis(length, a, b, :rough, edit budget).positions
  full = Axis(length, a, b, :full, edit budget).positions
  expect rough.is_sorted() and rough.all(position => full.has(position))
  expect rough.first() == 0 and rough.last() == full.last()
}
