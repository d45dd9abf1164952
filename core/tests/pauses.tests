// Shows how long a server that's unavailable is left alone.

import /core/policy { Policy }
import ./helpers { customer_with }

test "a server is left alone for as long as it asks, within the policy's delays" {
  (asked, pause) = each((-5s, 1s), (0s, 1s), (30s, 30s), (100_000h, 10m))
  var customer = customer_with(Policy {}, "a b c")
  expect customer.next() == "a1" and customer.next() == "b2"
  customer.answer(:unavailable(asked))
  customer.report(1, :accepted, 0s)
  expect customer.next_start() == pause
}

test "the longest of several pauses holds, whichever is reported first" {
  (first, second) = each((30s, 0s), (0s, 30s))
  var customer = customer_with(Policy {}, "a b")
  expect customer.next() == "a1" and customer.next() == "b2"
  customer.report(1, :unavailable(first), 0s)
  customer.report(2, :unavailable(second), 0s)
  expect customer.next_start() == 30s and customer.next(30s - 1us) == ""
  expect customer.next(30s) != ""
}

test "a rejection doesn't end a pause" {
  var customer = customer_with(Policy { max_requests: 2 }, "a b c")
  expect customer.next() == "a1" and customer.next() == "b2"
  customer.report(1, :unavailable(60s), 0s)
  customer.report(2, :rejected, 0s)
  expect customer.next_start() == 60s and customer.next(60s - 1us) == ""
  expect customer.next(60s) != ""
}
