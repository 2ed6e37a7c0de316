pub data FakeCheckpoint { stops: Bool, times_asked: Int = 0 }

pub FakeCheckpoint is Checkpoint {
  steps = 10

  fn stops_search(edit self) -> Bool {
    @times_asked += 1
    @stops
  }

  spec fn will_stop(self) -> Bool { @stops }

  spec fn has_terms_of(self, other: FakeCheckpoint) -> Bool { @stops == other.stops }
}

// A budget that only stops at its limit, for the tests of the search's parts.
pub fn plain_budget(limit: Int) -> Budget<FakeCheckpoint> {
  Budget(limit, FakeCheckpoint { stops: false })
}

test "the checkpoint is asked once, by the charge that would pass it" {
  var budget = plain_budget(100)
  budget.spend(10)
  expect budget.checkpoint.times_asked == 0

  budget.spend(1)
  budget.spend(89)
  expect budget.spent == 100 and budget.into_checkpoint().times_asked == 1
}

test "a checkpoint that stops the search refuses the whole charge" {
  var budget = Budget(100, FakeCheckpoint { stops: true })
  budget.spend(8)
  expect budget.spend(3) fails OutOfSteps {}
  expect budget.spent == 8
}

test "a charge that's over the limit doesn't wait for the checkpoint" {
  var budget = plain_budget(100)
  expect budget.spend(101) fails OutOfSteps {}
  expect budget.checkpoint.times_asked == 0
}
