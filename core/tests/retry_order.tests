// Shows whose turn it is when several messages have failed.

import /core/policy { Policy }
import ./helpers { customer_with }

test "suspects take turns while the server is unavailable" {
  var customer = customer_with(Policy {}, "a b c")
  expect customer.next() == "a1" and customer.next() == "b2" and customer.next() == "c3"
  for number in 1..=3 { customer.report(number, :failed, 0s) }
  for hour, expected in ["a1", "b2", "c3", "a1", "b2"] {
    expect customer.next((hour + 1) * 1h) == expected
    customer.answer(:unavailable(0s), (hour + 1) * 1h)
  }
}

test "messages that have failed once take turns with the others, whichever were due first" {
  var customer = customer_with(Policy {}, "a b c")
  for time in [0s, 1s] {
    for _ in 0..3 { _ = customer.next(time) }
    for ago in 0..3 {
      customer.report(customer.latest_request() - ago, :failed, time)
    }
  }

  customer.accept_another(1s)
  customer.fail_once("y", 1s)
  customer.fail_once("x", 1.5s)
  for sent in ["a1", "y1", "b2", "x1", "c3"] {
    expect customer.next(1h) == sent
    customer.answer(:accepted, 1h)
  }
}

test "after a retry fails, the next waits until the server has looked at a probe" {
  var customer = customer_with(Policy {}, "bad a")
  expect customer.next() == "bad1"
  customer.answer(:failed)
  expect customer.next(1s) == "bad1"
  customer.answer(:failed, 1s)
  for time in [1h, 2h] {
    expect customer.next(time) == "a2" and customer.next(time) == ""
    customer.answer(:unavailable(0s), time)
  }

  expect customer.next(3h) == "a2"
  customer.answer(each(:accepted, :failed), 3h)
  expect customer.next(3h) == "bad1"
}
