// Counts the search's work. Each piece of work is paid for before it's done.
//
// The search calls count_try for each thing that it tries, and has to prove there that it has
// already paid. That ties what's spent to the work, and costs nothing at run time.
//
// Code that takes a Budget is generic, so it's `internal` and not `pub`. Otherwise `must not panic`
// would have to hold for any Checkpoint that an importer might write.

pub const default_budget = 200_000_000

// The one place where a search can be stopped short of its limit.
internal trait Checkpoint: Owned {
  // How many steps a search may spend before the checkpoint is asked.
  const steps: Int

  // The charge that would pass those steps asks this. It may be slow, and takes no steps itself.
  stops_search(edit self) -> Bool
    claim result == @will_stop() and @has_terms_of(old self)

  spec will_stop(self) -> Bool

  // Whether the two are the same, apart from what they've worked out so far.
  spec has_terms_of(self, other: Self) -> Bool
}

// It's unique so that no work can be charged to a copy.
internal unique type Budget<C: Checkpoint> {
  pub readonly limit: Int,
  pub readonly spent: Int,
  pub readonly tries: ProofOnly<Int>,
  pub readonly checkpoint: C,
}
  claim 0 <= @tries <= @spent <= @usable()

pub data OutOfSteps {}

internal fn Budget.new(limit: Int, take checkpoint: C) -> Budget<C> {
  require limit >= 0
  claim result.limit == limit and result.spent == 0

  Budget { limit, spent: 0, tries: proof_only(0), checkpoint }
}

// The checkpoint is asked from here because a search that has stopped can't be resumed.
internal fn Budget.spend(edit self, steps: Int) fails OutOfSteps {
  require steps >= 0
  claim @has_terms_of(old self) and @tries == old @tries
  claim fails == (old @spent + steps > @usable())
  claim @spent == old @spent + if succeeds { steps } else { 0 }

  if steps > @limit - @spent { fail OutOfSteps {} }
  if @spent <= C.steps < @spent + steps and @checkpoint.stops_search() { fail OutOfSteps {} }
  @spent += steps
}

// Memory costs a step for each byte, so a budget also limits how much a search allocates.
internal fn Budget.spend_on_memory(edit self, items: Int, bytes_each: Int) fails OutOfSteps {
  require items >= 0, bytes_each >= 0
  claim @has_terms_of(old self) and @tries == old @tries
  claim @spent == old @spent + if succeeds { items * bytes_each } else { 0 }

  // No budget covers a cost that's too large for an Int.
  @spend(items.checked_mul(bytes_each) else fail OutOfSteps {})
}

internal inline fn Budget.count_try(edit self) {
  proved require @credit() > 0
  claim @has_terms_of(old self) and @spent == old @spent and @tries == old @tries + 1

  @tries = proof_only(@tries + 1)
}

// Ends the budget, and gives back the checkpoint with whatever it has worked out.
internal fn Budget.into_checkpoint(take self) -> C { take @checkpoint }

internal spec fn Budget.has_terms_of(self, other: Budget<C>) -> Bool {
  @limit == other.limit and @checkpoint.has_terms_of(other.checkpoint)
}

// The part of the limit that can be spent.
internal spec fn Budget.usable(self) -> Int {
  if @checkpoint.will_stop() { min(@limit, C.steps) } else { @limit }
}

// The steps that have been paid for, and not yet used by a try.
internal spec fn Budget.credit(self) -> Int { @spent - @tries }
