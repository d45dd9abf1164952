// Shows which failures count toward parking a message.

import /core/policy { Policy }
import /core/types { Message }
import ./helpers { customer_with }

test "a message is parked once it has failed enough times between other messages' successes" {
  var customer = customer_with(Policy { strikes_to_park: 2 }, "bad bad")
  for time in [0s, 1s] {
    expect customer.next(time) == "bad1"
    expect customer.answer(:failed, time).parked is none
    customer.accept_another(time)
  }

  expect customer.next_start() == 3s and customer.next(3s) == "bad1"
  expect customer.answer(:failed, 3s).parked == Message { object: "bad", id: 1 }
  expect customer.next_start() is none
  customer.accept_another(3s)
  expect customer.counts().pending == 1 and customer.counts().parked == 1
}

test "a message that's over a lowered limit on strikes is parked when it next fails" {
  var customer = customer_with(Policy {}, "bad")
  for time in [0s, 1s, 3s] {
    expect customer.next(time) == "bad1"
    expect customer.answer(:failed, time).parked is none
    customer.accept_another(time)
  }

  customer.set_policy(Policy { strikes_to_park: 1 })
  expect customer.next(7s) == "bad1"
  expect customer.answer(:failed, 7s).parked == Message { object: "bad", id: 1 }
}

test "a message with nothing to compare it with is never parked, and never delays a new one" {
  var customer = customer_with(Policy { strikes_to_park: 1 }, "bad")
  for hour in 0..100 {
    expect customer.next(hour * 1h) == "bad1"
    expect customer.answer(:failed, hour * 1h).parked is none
  }

  expect customer.next_start() == 99h + 10m
  customer.accept_another(99h)
}

test "a success that was sent before a failure isn't evidence against it" {
  var customer = customer_with(Policy { strikes_to_park: 1 }, "a b")
  expect customer.next() == "a1" and customer.next() == "b2"
  customer.report(1, :failed, 0s)
  customer.report(2, :accepted, 0s)
  expect customer.next(1s) == "a1"
  expect customer.answer(:failed, 1s).parked is none
}

test "a success that was reported after a retry was sent isn't evidence against that retry" {
  var customer = customer_with(Policy { strikes_to_park: 1 }, "a b")
  expect customer.next() == "a1"
  customer.answer(:failed)
  expect customer.next(1s) == "a1" and customer.next(1s) == "b2"
  customer.answer(:accepted, 1s)
  expect customer.report(2, :failed, 1s).parked is none
}

test "a success that overlaps one retry is evidence for the next" {
  var customer = customer_with(Policy { strikes_to_park: 1 }, "a b")
  expect customer.next() == "a1"
  customer.answer(:failed)
  expect customer.next(1s) == "a1" and customer.next(1s) == "b2"
  customer.answer(:accepted, 1s)
  customer.report(2, :failed, 1s)

  // That's its last chance, so it gives the server time to recover.
  expect customer.next_start() == 1s + 10m and customer.next(1s + 10m) == "a1"
  expect customer.answer(:failed, 1s + 10m).parked == Message { object: "a", id: 1 }
}

test "an unavailable server isn't held against a suspect" {
  var customer = customer_with(Policy { strikes_to_park: 1 }, "a")
  expect customer.next() == "a1"
  customer.answer(:failed)
  customer.accept_another(0s)
  expect customer.next(1s) == "a1"
  expect customer.answer(:unavailable(0s), 1s).parked is none
  expect customer.next(2s) == "a1"
}
