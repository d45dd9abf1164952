// Shows how a newer update replaces one that has failed.

import /core/ledger { Superseded }
import /core/policy { Policy }
import /core/types { Message, Settled }
import ./helpers { customer_with }

test "an update that fails gives way to one that arrived while it was in flight" {
  var customer = customer_with(Policy { folds_updates: true })
  customer.add("a", 1, :update)
  expect customer.next() == "a1"
  expect customer.add("a", 2, :update) == Superseded {}
  expect customer.answer(each(:failed, :unavailable(0s))).superseded
    == [Message { object: "a", id: 1 }]
  expect customer.next(1s) == "a2"
}

test "a bad update gives way to a newer one, which starts with no strikes" {
  var customer = customer_with(Policy { folds_updates: true, strikes_to_park: 1 })
  customer.add("a", 1, :update)
  expect customer.next() == "a1"
  customer.answer(:failed)
  customer.accept_another(0s)
  expect customer.next(1s) == "a1"
  customer.add("a", 2, :update)
  expect customer.answer(:failed, 1s) == Settled { superseded: [Message { object: "a", id: 1 }] }
  customer.accept_another(1s)
  expect customer.next(3s) == "a2"
  expect customer.answer(:failed, 3s).parked is none
}

test "an update that replaces a failing one keeps its delay, which goes on doubling" {
  arrives_in_flight = each(false, true)
  var customer = customer_with(Policy { folds_updates: true })
  customer.add("a", 1, :update)
  for (id, time, next_time) in [(1, 0s, 1s), (2, 1s, 3s), (3, 3s, 7s), (4, 7s, 15s)] {
    expect customer.next(time) == "a{id}"
    if arrives_in_flight { customer.add("a", id + 1, :update) }
    customer.answer(:failed, time)
    if not arrives_in_flight { customer.add("a", id + 1, :update) }

    // This ends the server's delays, and leaves only the message's own.
    customer.accept_another(time)
    expect customer.next_start() == next_time
  }
}

test "a newer update supersedes one that its second rejection would have parked" {
  var customer = customer_with(Policy { folds_updates: true })
  customer.add("x", 1, :update)
  expect not customer.reject("x1", 0s)
  customer.accept_another(0s)
  expect customer.next(1s) == "x1"
  customer.add("x", 2, :update)
  expect customer.answer(:rejected, 1s) == Settled { superseded: [Message { object: "x", id: 1 }] }
}
