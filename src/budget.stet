// Counts the search's work. Each piece of work is paid for before it's done.
//
// Rule 7 rests on more than this counter. Each function that spends claims that its cost.steps(),
// which are roughly passes of a loop, are at most some multiple of what it spent here.

pub type Budget { pub readonly limit: Int, pub readonly spent: Int }
  claim 0 <= @spent <= @limit

pub data OutOfSteps {}

pub fn Budget.new(limit: Int) -> Budget {
  require limit >= 0
  claim result.limit == limit and result.spent == 0

  Budget { limit, spent: 0 }
}

pub fn Budget.spend(edit self, steps: Int) fails OutOfSteps {
  require steps >= 0
  claim @limit == old @limit
  claim fails == (old @spent + steps > @limit)
  claim @spent == old @spent + if succeeds { steps } else { 0 }

  if steps > @limit - @spent { fail OutOfSteps {} }
  @spent += steps
}

// Memory costs a step for each byte, so a budget also limits how much a search allocates.
pub fn Budget.spend_on_memory(edit self, items: Int, bytes_each: Int) fails OutOfSteps {
  require items >= 0, bytes_each >= 0
  claim @limit == old @limit
  claim @spent == old @spent + if succeeds { items * bytes_each } else { 0 }

  // No budget covers a cost that's too large for an Int.
  @spend(items.checked_mul(bytes_each) else fail OutOfSteps {})
}
