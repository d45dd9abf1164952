// Shows when a newer update frees a parked object, and when it doesn't.

import /core/lane { Kind }
import /core/ledger { Counts, Superseded }
import /core/policy { Policy }
import /core/types { Message, Outcome, Settled }
import /outbox { Outbox, Plan }
import ./timeline { latency }

const unparking = Policy { folds_updates: true, updates_unpark: true }

// Makes one request at a time, for the customer "ann".
data Service { outbox: Outbox, now: Moment = Moment.epoch() }

fn x(id: Int) -> Message { Message { object: "x", id } }

fn Service.add(edit self, id: Int, kind: Kind = :update) -> ignorable Superseded {
  @outbox.add("ann", "x", id, kind)
}

// Expects just this message to be sent now, and reports it.
fn Service.answer(edit self, message: Message, outcome: Outcome) -> ignorable Settled {
  sends = @outbox.poll(@now).sends
  expect sends.map(request => request.messages) == [[message]]
  @now += latency
  @outbox.report("ann", sends[0].number, outcome, @now)
}

// Expects nothing to be sent until the wake-up, and returns how long that takes.
fn Service.sleep(edit self) -> ignorable Duration {
  plan = @outbox.poll(@now)
  expect plan.sends.is_empty()
  wake_at = plan.wake_at else panic("something is waiting")
  wake_at - replace(edit @now, wake_at)
}

fn Service.is_idle(edit self) -> Bool { @outbox.poll(@now) == Plan { sends: [], wake_at: none } }

fn Service.create_other(edit self, object: Str, outcome: Outcome) {
  @outbox.add("ann", object, 1, :creation)
  @answer(Message { object, id: 1 }, outcome)
}

// Event 1 of x is rejected, another object's creation is delivered, and event 1 is then parked.
fn with_parked(kind: Kind, policy: Policy = unparking) -> Service {
  var service = Service { outbox: Outbox(policy) }
  service.add(1, kind)
  service.answer(x(1), :rejected)
  service.create_other("a", :accepted)
  service.sleep()
  expect service.answer(x(1), :rejected) == Settled { parked: x(1) }
  expect service.outbox.counts() == Counts { added: 2, delivered: 1, parked: 1 }
  service
}

test "a new update supersedes a parked one, and is sent at once" {
  var service = with_parked(:update)
  expect service.add(2) == Superseded { parked: 1 }
  expect service.outbox.counts() == Counts { added: 3, pending: 1, delivered: 1, superseded: 1 }
  expect service.outbox.parked("ann") == []
  expect service.outbox.retry("ann", "x", 1) fails :not_parked
  expect service.outbox.skip("ann", "x", 1) fails :not_parked
  service.answer(x(2), :accepted)
  expect service.is_idle()
}

test "a freed object starts afresh, and can be parked and freed again" {
  var service = with_parked(:update)
  service.add(2)
  service.answer(x(2), :rejected)
  expect service.sleep() == 1s
  expect service.answer(x(2), :rejected) == Settled {}
  service.create_other("b", :accepted)
  service.sleep()
  expect service.answer(x(2), :rejected) == Settled { parked: x(2) }

  expect service.add(3) == Superseded { parked: 2 }
  service.answer(x(3), :accepted)
  expect service.outbox.counts() == Counts { added: 5, delivered: 3, superseded: 2 }
}

test "it takes both settings, and turning one on frees nothing until the next update" {
  policy = each(Policy { folds_updates: true }, Policy { updates_unpark: true })
  var service = with_parked(:update, policy)
  expect service.add(2) == Superseded {} and service.is_idle()
  service.outbox.set_policy("ann", unparking)
  expect service.is_idle()
  expect service.outbox.counts() == Counts { added: 3, pending: 1, delivered: 1, parked: 1 }

  expect service.add(3) == Superseded { parked: 1, waiting: 2 }
  expect service.outbox.counts() == Counts { added: 4, pending: 1, delivered: 1, superseded: 2 }
  service.answer(x(3), :accepted)
  expect service.is_idle()
}

test "a refused update or another object's frees nothing, and a skipped event isn't superseded" {
  var service = with_parked(:update)
  expect service.add(1) fails :out_of_order
  expect service.outbox.add("ann", "y", 2, :update) == Superseded {}
  expect service.outbox.add("bob", "x", 2, :update) == Superseded {}
  expect service.outbox.parked("ann") == [x(1)]

  service.outbox.skip("ann", "x", 1)
  expect service.add(2) == Superseded {}
  expect service.outbox.customer_counts("ann")
    == Counts { added: 4, pending: 2, delivered: 1, parked: 1, skipped: 1 }
}

test "freeing an object doesn't cut its customer's pause short" {
  var service = with_parked(:update)
  service.create_other("b", :unavailable(60s))
  expect service.add(2) == Superseded { parked: 1 }
  expect service.sleep() == 60s
}

test "only an update is superseded while it's parked, and only by an update" {
  parked = each(Kind.all)
  newer = each(Kind.all)
  var service = with_parked(parked)
  if (parked, newer) == (:update, :update) {
    expect service.add(2, newer) == Superseded { parked: 1 }
  } else {
    expect service.add(2, newer) == Superseded {}
    expect service.outbox.parked("ann") == [x(1)] and service.is_idle()
  }
}

test "updates still fold behind a parked event that isn't one" {
  var service = with_parked(each(Kind.creation, Kind.notice, Kind.deletion))
  service.add(2)
  expect service.add(3) == Superseded { waiting: 2 }
  expect service.outbox.parked("ann") == [x(1)] and service.is_idle()
}

test "a parked update stays while a notice is right after it, so the receiver gets both" {
  var service = with_parked(:update)
  expect service.add(2, :notice) == Superseded {}
  expect service.add(3) == Superseded {}
  expect service.add(4) == Superseded { waiting: 3 }
  expect service.is_idle()
  expect service.outbox.counts()
    == Counts { added: 5, pending: 2, delivered: 1, superseded: 1, parked: 1 }

  expect not service.outbox.retry("ann", "x", 1)
  for id in [1, 2, 4] { service.answer(x(id), :accepted) }
  expect service.is_idle()
}

test "a parked update stays though its object is deleted, created and updated again" {
  var service = with_parked(:update)
  for id, kind in [Kind.deletion, Kind.creation, Kind.update] {
    expect service.add(id + 2, kind) == Superseded {}
  }

  expect service.outbox.parked("ann") == [x(1)] and service.is_idle()
}

test "a parked update gives way to one that waits right after it, and the rest are sent in order" {
  var service = with_parked(:update, Policy { folds_updates: true })
  service.add(2)
  service.add(3, :notice)
  service.outbox.set_policy("ann", unparking)
  expect service.add(4) == Superseded { parked: 1 }
  for id in [2, 3, 4] { service.answer(x(id), :accepted) }
  expect service.outbox.counts() == Counts { added: 5, delivered: 4, superseded: 1 }
}
