// Counts the search's work. Each piece of work is paid for before it's done.
//
// The search calls count_try for each thing that it tries, and has to prove there that it has
// already paid. That ties what's spent to the work, and costs nothing at run time.

import ./fallback { Fallback }
import ./pattern { Pattern }

pub const default_budget = 200_000_000

// It's unique so that no work can be charged to a copy.
pub unique type Budget {
  pub readonly limit: Int,
  pub readonly spent: Int,
  pub readonly tries: ProofOnly<Int>,
  pub readonly fallback: Fallback?,
}
  claim 0 <= @tries <= @spent <= @usable()

pub data OutOfSteps {}

pub fn Budget.new(limit: Int, take fallback: Fallback? = none) -> Budget {
  require limit >= 0
  claim result.limit == limit and result.spent == 0

  Budget { limit, spent: 0, tries: proof_only(0), fallback }
}

// If the fallback is optimal then no step past the default could gain a copy, so this fails just
// where the default would. It's settled here because a search that has stopped can't be resumed.
pub fn Budget.spend(edit self, steps: Int) fails OutOfSteps {
  require steps >= 0
  claim @has_terms_of(old self) and @tries == old @tries
  claim fails == (old @spent + steps > @usable())
  claim @spent == old @spent + if succeeds { steps } else { 0 }

  if steps > @limit - @spent { fail OutOfSteps {} }
  passes_default = @spent <= default_budget < @spent + steps
  if passes_default and edit @fallback is some(fallback) and fallback.is_optimal() {
    fail OutOfSteps {}
  }

  @spent += steps
}

// Memory costs a step for each byte, so a budget also limits how much a search allocates.
pub fn Budget.spend_on_memory(edit self, items: Int, bytes_each: Int) fails OutOfSteps {
  require items >= 0, bytes_each >= 0
  claim @has_terms_of(old self) and @tries == old @tries
  claim @spent == old @spent + if succeeds { items * bytes_each } else { 0 }

  // No budget covers a cost that's too large for an Int.
  @spend(items.checked_mul(bytes_each) else fail OutOfSteps {})
}

pub inline fn Budget.count_try(edit self) {
  proved require @credit() > 0
  claim @has_terms_of(old self) and @spent == old @spent and @tries == old @tries + 1

  @tries = proof_only(@tries + 1)
}

// The fallback's pattern, if there is one.
pub fn Budget.fall_back(edit self) -> Pattern? {
  if edit @fallback is some(fallback) { fallback.pattern() } else { none }
}

// Whether the two have the same limit and fall back on the same pattern, found yet or not.
pub spec fn Budget.has_terms_of(self, other: Budget) -> Bool {
  @limit == other.limit
    and @fallback?.job == other.fallback?.job
    and @fallback?.upper_bound == other.fallback?.upper_bound
}

// The part of the limit that can be spent.
pub spec fn Budget.usable(self) -> Int {
  if @fallback is some(fallback) and fallback.meets_bound() {
    min(@limit, default_budget)
  } else {
    @limit
  }
}

// The steps that have been paid for, and not yet used by a try.
pub spec fn Budget.credit(self) -> Int { @spent - @tries }
