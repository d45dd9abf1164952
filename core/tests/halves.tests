// Shows how the halves of a failed or rejected batch are sent.

import /core/policy { Policy }
import /core/types { Outcome }
import ./helpers { customer_with }

test "a rejected batch is followed at once by its halves, with no probe" {
  var customer = customer_with(Policy { max_batch: 4 }, "a b c d e f g")
  expect customer.next() == "a1 b2 c3 d4"
  customer.answer(:rejected)
  for sent in ["a1 b2", "c3 d4", "e5 f6 g7"] { expect customer.next() == sent }
}

test "halves take turns, so one that's halved again waits for the others" {
  var customer = customer_with(Policy { max_batch: 8 }, "a b c d e f g h")
  _ = customer.next()
  for sent in ["a1 b2 c3 d4", "e5 f6 g7 h8", "a1 b2", "c3 d4", "e5 f6", "g7 h8", "a1"] {
    customer.answer(:rejected)
    expect customer.next() == sent
  }
}

test "a half stays within a batch limit that has been lowered" {
  var customer = customer_with(Policy { max_batch: 8 }, "a b c d e f g h")
  _ = customer.next()
  customer.answer(:failed)
  customer.set_policy(Policy { max_batch: 2 })
  expect customer.next() == "h8"
  customer.answer(:accepted)
  expect customer.next() == "c3 d4" and customer.next() == "a1 b2"
}

test "a half that's turned away is never mixed with other messages" {
  var customer = customer_with(Policy { max_batch: 4 }, "a b c d e f g")
  _ = customer.next()
  customer.answer(:failed)
  expect customer.next() == "g7"
  customer.answer(:accepted)
  for hour, sent in ["a1 b2", "c3 d4", "b2"] {
    expect customer.next(hour * 1h) == sent
    customer.answer(:unavailable(0s), hour * 1h)
  }

  for sent in ["b2", "a1", "c3 d4", "e5 f6"] {
    expect customer.next(3h) == sent
    customer.answer(:accepted, 3h)
  }
}

test "halves that are turned away go on halving, without waiting for the longest delay" {
  var customer = customer_with(Policy { max_batch: 8 }, "a b c d e f g h i")
  for (sent, outcome) in [("a1 b2 c3 d4 e5 f6 g7 h8", Outcome.failed), ("i9", Outcome.accepted)] {
    expect customer.next() == sent
    customer.answer(outcome)
  }

  for minute, sent in ["a1 b2 c3 d4", "e5 f6 g7 h8", "c3 d4"] {
    expect customer.next(minute * 1m) == sent
    customer.answer(:unavailable(0s), minute * 1m)
  }
}

test "a half with one message that's always turned away doesn't hold up the queue" {
  var customer = customer_with(Policy { max_batch: 2 }, "a b c d e")
  _ = customer.next()
  customer.answer(:failed)
  expect customer.next() == "e5"
  customer.answer(:accepted)
  expect customer.next() == "a1"
  customer.answer(:unavailable(0s))
  expect customer.next(1s) == "a1"
  for sent in ["b2", "c3 d4"] {
    expect customer.next(1s) == sent
    customer.answer(:accepted, 1s)
  }
}
