// Shows what goes into requests while the server accepts them.

import /core/policy { Policy }
import /core/types { UnknownRequest }
import ./helpers { customer_with }

test "a batch has one event for each object, and the next waits until that's accepted" {
  var customer = customer_with(Policy { max_batch: 10 }, "a a b a")
  expect customer.next() == "a1 b3"
  expect customer.next() == ""
  customer.answer(:accepted)
  expect customer.next() == "a2"
}

test "batches and requests stay within the policy" {
  var customer = customer_with(Policy { max_batch: 2, max_requests: 2 }, "a b c d e")
  expect customer.next() == "a1 b2" and customer.next() == "c3 d4"
  expect customer.next() == ""
  customer.report(2, :accepted, 0s)
  expect customer.next() == "e5"
}

test "a busy object takes turns with the others" {
  var customer = customer_with(Policy { max_requests: 1 }, "a a a b")
  for expected in ["a1", "b4", "a2", "a3"] {
    expect customer.next() == expected
    customer.answer(:accepted)
  }
}

test "a request can only be reported once" {
  var customer = customer_with(Policy {}, "a")
  expect customer.report(1, :accepted, 0s) fails UnknownRequest {}
  expect customer.next() == "a1"
  customer.answer(:accepted)
  expect customer.report(1, :accepted, 0s) fails UnknownRequest {}
  expect customer.counts().delivered == 1
}
