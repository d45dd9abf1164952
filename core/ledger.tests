import ./lane { Kind }

fn Ledger.record(edit self, object: Str, id: Int, kind: Kind) -> Superseded {
  @add(object, Entry { id, kind }, Policy { folds_updates: true })
}

test "each event is counted as what became of it" {
  var ledger = Ledger()
  _ = ledger.record("a", 1, :creation)
  _ = ledger.record("a", 2, :update)
  expect ledger.record("a", 3, :update) == Superseded { waiting: 2 }
  _ = ledger.record("b", 4, :deletion)
  expect ledger.send("a") == 1 and ledger.send("b") == 4
  ledger.deliver("a")
  ledger.park("b")
  expect ledger.counts == Counts { added: 4, pending: 1, delivered: 1, superseded: 1, parked: 1 }
}

test "an event that repeats or precedes an unresolved one is refused, and isn't counted" {
  var ledger = Ledger()
  _ = ledger.record("a", 5, :update)
  expect ledger.record("a", each(4, 5), :update) fails OutOfOrder {}
  expect ledger.counts == Counts { added: 1, pending: 1 }
  expect ledger.record("b", 1, :update) == Superseded {}
}

test "a parked event is pending again when it's released, and stays parked when it's skipped" {
  var ledger = Ledger()
  _ = ledger.record("a", 1, :creation)
  _ = ledger.record("a", 2, :deletion)
  _ = ledger.send("a")
  ledger.park("a")
  expect not ledger.release("a", may_fold: true)
  expect ledger.counts == Counts { added: 2, pending: 2 }

  expect ledger.send("a") == 1
  ledger.park("a")
  ledger.skip("a")
  expect ledger.counts == Counts { added: 2, pending: 1, parked: 1, skipped: 1 }
  expect ledger.send("a") == 2
}

test "an object with no unresolved events is forgotten" {
  var ledger = Ledger()
  _ = ledger.record("a", 1, :creation)
  _ = ledger.send("a")
  ledger.deliver("a")
  expect ledger.stage("a") is none and ledger.lanes.is_empty()
}
