// Shows which messages probe a failing server, and when.

import /core/policy { Policy }
import /core/types { Outcome }
import ./helpers { customer_with }

test "a failed batch is followed at once by a probe with another message, and then by its halves" {
  var customer = customer_with(Policy { max_batch: 4 }, "a b c d e f g")
  expect customer.next() == "a1 b2 c3 d4"
  customer.answer(:failed)
  expect customer.next() == "g7" and customer.next() == ""
  customer.answer(:accepted)
  expect customer.next() == "a1 b2" and customer.next() == "c3 d4" and customer.next() == "e5 f6"
}

test "probes of a broken server go one at a time, and back off" {
  var customer = customer_with(Policy { max_delay: 3s }, "a b c d e f")
  expect customer.next() == "a1"
  customer.answer(:unavailable(0s))
  for time in [1s, 2s, 4s, 7s, 10s] {
    expect customer.next_start() == time and customer.next(time - 1us) == ""
    expect customer.next(time) != "" and customer.next_start() is none
    customer.answer(:unavailable(0s), time)
  }
}

test "probes come from each end of the queue in turn" {
  var customer = customer_with(Policy { max_requests: 1 }, "a b c d e")

  // At 1 s, a retry comes before the probe, and another after it.
  for (time, sent) in [(0s, "a1"), (0s, "e5"), (1s, "a1"), (1s, "b2"), (1s, "e5")] {
    expect customer.next(time) == sent
    customer.answer(:failed, time)
  }
}

test "the oldest end of the queue is a failed batch, if there is one" {
  var customer = customer_with(Policy { max_batch: 2 }, "a b c d e")
  for (time, sent) in [(0s, "a1 b2"), (0s, "e5"), (1s, "e5"), (1s, "a1")] {
    expect customer.next(time) == sent
    customer.answer(:failed, time)
  }
}

test "a run of bad messages doesn't hold up the good ones behind it" {
  var customer = customer_with(Policy { max_requests: 1 }, "x y z a b c")
  for (bad, good) in [("x1", "c6"), ("y2", "b5"), ("z3", "a4")] {
    expect customer.next() == bad
    customer.answer(:failed)
    expect customer.next() == good
    customer.answer(:accepted)
  }
}

test "while the server only turns requests away, the first probe is a batch, and later ones halve" {
  var customer = customer_with(Policy { max_batch: 100 }, "a b c d")
  for hour, sent in ["a1 b2 c3 d4", "a1 b2 c3 d4", "a1 b2", "c3", "d4"] {
    expect customer.next(hour * 1h) == sent
    customer.answer(:unavailable(0s), hour * 1h)
  }

  expect customer.next(5h) == "a1"
  customer.answer(:accepted, 5h)
  expect customer.next(5h) == "b2 c3 d4"
}

test "a probe has one message if any of the failures may have been a message's fault" {
  (first, second): (Outcome, Outcome) =
    each((:failed, :unavailable(0s)), (:unavailable(0s), :failed))
  var customer = customer_with(Policy { max_batch: 4 }, "a b c d e f g h i")
  for _ in 0..2 { _ = customer.next() }
  customer.report(1, first, 0s)
  customer.report(2, second, 0s)
  expect customer.next(1s).words().count() == 1
}

test "requests that fail together count as one failure" {
  var customer = customer_with(Policy { max_batch: 2 }, "a b c d e f g")
  for _ in 0..3 { _ = customer.next() }
  for number in 1..=3 { customer.report(number, :failed, 0s) }
  expect customer.next() == "g7"
}

test "a request from before a probe doesn't count as the probe's failure" {
  var customer = customer_with(Policy { max_batch: 2 }, "a b c d e")
  expect customer.next() == "a1 b2" and customer.next() == "c3 d4"
  customer.report(1, :failed, 0s)
  expect customer.next() == "e5"
  customer.report(2, :failed, 0s)
  expect customer.next_start() is none
}
