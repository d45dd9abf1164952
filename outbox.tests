fn at(time: Duration) -> Moment { Moment.epoch() + time }

// Returns the requests as in "ann: a1 b2".
fn Plan.described(self) -> List<Text> {
  @sends.map(request => {
    messages = request.messages.map(message => "{message.object}{message.id}")
    "{request.customer}: {messages.join(" ")}"
  })
}

test "each customer's policy decides whether its events are batched and folded" {
  var outbox = Outbox(Policy {})
  outbox.set_policy("bob", Policy { max_batch: 10, folds_updates: true })
  for name in ["ann", "bob"] {
    outbox.add(name, "a", 1, :update)
    outbox.add(name, "b", 2, :creation)
    expect outbox.add(name, "a", 3, :update)
      == if name == "bob" { Superseded { waiting: 1 } } else { Superseded {} }
  }

  plan = outbox.poll(at(0s))
  expect plan.described() == ["ann: a1", "ann: b2", "bob: a3 b2"] and plan.wake_at is none
  expect outbox.customer_counts("bob") == Counts { added: 3, pending: 2, superseded: 1 }
  expect outbox.counts() == Counts { added: 6, pending: 5, superseded: 1 }
  expect outbox.customer_counts("nobody") == Counts {}
}

test "the wake-up is for the customer that's due first, and one's outage doesn't hold up another" {
  var outbox = Outbox(Policy {})
  for name in ["ann", "bob"] { outbox.add(name, "a", 1, :creation) }
  _ = outbox.poll(at(0s))
  _ = outbox.report("ann", 1, :unavailable(30s), at(0s))
  _ = outbox.report("bob", 1, :unavailable(20s), at(0s))
  outbox.add("cy", "a", 1, :creation)

  for (time, sent, wake_at) in [(0s, "cy: a1", 20s), (20s, "bob: a1", 30s)] {
    plan = outbox.poll(at(time))
    expect plan.described() == [sent] and plan.wake_at == at(wake_at)
  }
}

test "raising the request limit lets more start at once" {
  var outbox = Outbox(Policy { max_requests: 1 })
  for object in ["a", "b"] { outbox.add("ann", object, 1, :creation) }
  expect outbox.poll(at(0s)).described() == ["ann: a1"]
  outbox.set_policy("ann", Policy { max_requests: 2 })
  expect outbox.poll(at(0s)).described() == ["ann: b1"]
}

test "a caller's mistakes are refused" {
  bad = each(
    Policy { max_batch: 0 },
    Policy { max_requests: -1 },
    Policy { strikes_to_park: 0 },
    Policy { max_rejections: -1 },
    Policy { first_delay: 0s },
    Policy { first_delay: 2s, max_delay: 1s },
  )
  expect Outbox(bad) fails :invalid_policy

  var outbox = Outbox(Policy {})
  expect outbox.set_policy("ann", bad) fails :invalid_policy
  expect outbox.report("ann", 1, :accepted, at(0s)) fails :unknown_request
  outbox.add("ann", "a", 1, :creation)
  expect outbox.add("ann", "a", 1, :creation) fails :out_of_order
  expect outbox.report("ann", 1, :accepted, at(0s)) fails :unknown_request
  expect outbox.report("ann", 1, :per_message([]), at(0s)) fails :unknown_request
  _ = outbox.poll(at(0s))
  expect outbox.report("ann", 1, :per_message([]), at(0s)) fails :invalid_outcome
  expect outbox.counts() == Counts { added: 1, pending: 1 }
}

test "an old update that's added after a newer one was delivered is sent" {
  var outbox = Outbox(Policy {})
  for id in [5, 3] {
    expect outbox.add("ann", "x", id, :update) == Superseded {}
    plan = outbox.poll(at(0s))
    expect plan.described() == ["ann: x{id}"]
    _ = outbox.report("ann", plan.sends[0].number, :accepted, at(0s))
  }

  expect outbox.counts() == Counts { added: 2, delivered: 2 }
}

test "any time and any valid policy work" (policy: ValidPolicy, times: List<Moment>) {
  var outbox = Outbox(policy)
  outbox.add("ann", "a", Int.min_value(), :creation)
  outbox.add("ann", "b", Int.max_value(), :creation)
  for now in times {
    plan = outbox.poll(now)
    if plan.wake_at is some(wake_at) { expect wake_at > now }
    for request in plan.sends { _ = outbox.report("ann", request.number, :failed, now) }
  }

  expect outbox.counts() == Counts { added: 2, pending: 2 }
}

// Returns an outbox in which ann's update a1 is parked, with the update a2 behind it.
fn with_parked_update(folds_updates: Bool) -> Outbox {
  var outbox = Outbox(Policy { strikes_to_park: 1, folds_updates })
  outbox.add("ann", "a", 1, :update)
  _ = outbox.poll(at(0s))
  _ = outbox.report("ann", 1, :failed, at(0s))
  outbox.add("ann", "b", 1, :creation)
  _ = outbox.poll(at(0s))
  _ = outbox.report("ann", 2, :accepted, at(0s))
  _ = outbox.poll(at(1s))
  _ = outbox.report("ann", 3, :failed, at(1s))
  outbox.add("ann", "a", 2, :update)
  outbox
}

test "a parked event blocks its object until it's retried" {
  folds_updates = each(false, true)
  var outbox = with_parked_update(folds_updates)
  expect outbox.parked("ann") == [Message { object: "a", id: 1 }]
  expect outbox.poll(at(1h)) == Plan { sends: [], wake_at: none }

  expect outbox.retry("ann", "a", 1) == folds_updates
  expect outbox.parked("ann") == [] and outbox.counts().parked == 0
  expect outbox.poll(at(1h)).described() == [if folds_updates { "ann: a2" } else { "ann: a1" }]
}

test "a skipped event no longer blocks its object, and is still counted as parked" {
  var outbox = with_parked_update(false)
  outbox.skip("ann", "a", 1)
  expect outbox.parked("ann") == []
  expect outbox.poll(at(1s)).described() == ["ann: a2"]
  expect outbox.counts() == Counts { added: 3, pending: 1, delivered: 1, parked: 1, skipped: 1 }
}

test "only a parked event can be retried or skipped" {
  var outbox = with_parked_update(false)
  outbox.add("ann", "c", 1, :creation)
  (name, object, id) = each(("bob", "a", 1), ("ann", "a", 2), ("ann", "b", 1), ("ann", "c", 1))
  expect outbox.retry(name, object, id) fails :not_parked
  expect outbox.skip(name, object, id) fails :not_parked
}
