// Counts the search's work. Each piece of work is paid for before it's done.
//
// The search calls count_try for each thing that it tries, and has to prove there that it has
// already paid. That ties what's spent to the work, and costs nothing at run time.

// It's unique so that no work can be charged to a copy.
pub unique type Budget {
  pub readonly limit: Int,
  pub readonly spent: Int,
  pub readonly tries: ProofOnly<Int>,
}
  claim 0 <= @tries <= @spent <= @limit

pub data OutOfSteps {}

pub fn Budget.new(limit: Int) -> Budget {
  require limit >= 0
  claim result.limit == limit and result.spent == 0

  Budget { limit, spent: 0, tries: proof_only(0) }
}

pub fn Budget.spend(edit self, steps: Int) fails OutOfSteps {
  require steps >= 0
  claim @limit == old @limit and @tries == old @tries
  claim fails == (old @spent + steps > @limit)
  claim @spent == old @spent + if succeeds { steps } else { 0 }

  if steps > @limit - @spent { fail OutOfSteps {} }
  @spent += steps
}

// Memory costs a step for each byte, so a budget also limits how much a search allocates.
pub fn Budget.spend_on_memory(edit self, items: Int, bytes_each: Int) fails OutOfSteps {
  require items >= 0, bytes_each >= 0
  claim @limit == old @limit and @tries == old @tries
  claim @spent == old @spent + if succeeds { items * bytes_each } else { 0 }

  // No budget covers a cost that's too large for an Int.
  @spend(items.checked_mul(bytes_each) else fail OutOfSteps {})
}

pub inline fn Budget.count_try(edit self) {
  proved require @credit() > 0
  claim @limit == old @limit and @spent == old @spent and @tries == old @tries + 1

  @tries = proof_only(@tries + 1)
}

// The steps that have been paid for, and not yet used by a try.
pub spec fn Budget.credit(self) -> Int { @spent - @tries }
