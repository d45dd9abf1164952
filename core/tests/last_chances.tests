// Shows how the retry that could park a message stays apart from other retries and from halves.

import /core/policy { Policy }
import /core/types { Message, Outcome, Verdict }
import ./helpers { TestCustomer, customer_with }

// Returns a customer whose a1 and b2 are both on their last chance, and due at 1 s.
fn with_two_last_chances() -> TestCustomer {
  var customer = customer_with(Policy { strikes_to_park: 1 }, "a b")
  expect customer.next() == "a1" and customer.next() == "b2"
  for number in 1..=2 { customer.report(number, :failed, 0s) }
  customer.accept_another(0s)
  customer
}

// Returns how many messages each of a poll's requests has.
fn sizes(requests: [Text]) -> List<Int> { requests.map(sent => sent.words().count()) }

test "no other retry is in flight with a last chance, but new messages are" {
  var customer = with_two_last_chances()
  expect customer.next(1s) == "a1" and customer.next(1s) == ""
  customer.accept_another(1s)
  expect customer.next(1s) == ""
  customer.report(4, :accepted, 1s)
  expect customer.next(1s) == "b2"
}

test "after a retry fails, a last chance waits for a request that begins later to be accepted" {
  var customer = with_two_last_chances()
  customer.add("c", 3, :creation)
  expect customer.next(1s) == "a1" and customer.next(1s) == "c3"
  expect customer.report(4, :failed, 1s).parked == Message { object: "a", id: 1 }
  customer.answer(:accepted, 1s)
  expect customer.next_start() == 1s + 10m
  customer.accept_another(2s)
  expect customer.next(2s) == "b2"
}

test "a last chance and a failed batch's half aren't in flight together" {
  var customer = customer_with(Policy { max_batch: 2, strikes_to_park: 1 }, "a")
  expect customer.next() == "a1"
  customer.answer(:failed)
  customer.accept_another(0s)
  for object in ["b", "c", "d"] { customer.add(object, 2, :creation) }
  for (sent, outcome) in [("b2 c2", Outcome.failed), ("d2", Outcome.accepted)] {
    expect customer.next() == sent
    customer.answer(outcome)
  }

  // The retry is due at 1 s, but waits for the first half. The second half then waits for it.
  expect customer.next() == "b2"
  expect customer.peek(1h) == ["c2"]
  customer.answer(:accepted, 1s)
  expect customer.next(1s) == "a1" and customer.next(1s) == ""
  customer.answer(:accepted, 1s)
  expect customer.next(1s) == "c2"
}

test "a message that's over a lowered limit is on its last chance" {
  var customer = customer_with(Policy {}, "bad")
  expect customer.next() == "bad1"
  customer.answer(:failed)
  customer.accept_another(0s)
  expect customer.next(1s) == "bad1"
  customer.answer(:failed, 1s)
  expect customer.next_start() == 3s
  customer.set_policy(Policy { strikes_to_park: 1 })
  expect customer.next_start() == 1s + 10m
}

test "a last chance that's waiting for its turn isn't put off by newer failures" {
  var customer = customer_with(Policy { strikes_to_park: 2 }, "a")
  for time in [0s, 1s] {
    expect customer.next(time) == "a1"
    customer.answer(:failed, time)
    if time == 0s { customer.accept_another(time) }
  }

  // It's due at 3 s, but b's retry has failed since the last success.
  customer.accept_another(1s)
  customer.fail_once("b", 1s)
  expect customer.next(2s) == "b1"
  customer.answer(:failed, 2s)
  customer.fail_once("c", 1m)
  expect customer.next_start() == 2s + 10m and customer.next(2s + 10m) == "a1"
  customer.answer(:accepted, 2s + 10m)
  expect customer.next(2s + 10m) == "c1"
}

test "a last chance waits after a message of a half has failed, though another was accepted" {
  var customer = customer_with(Policy { max_batch: 4, strikes_to_park: 1 }, "a b c d e f")
  for sent in ["a1 b2 c3 d4", "f6"] {
    expect customer.next() == sent
    customer.answer(:failed)
  }

  // The retry is due at 1 s too, and isn't a last chance until a1 is accepted.
  expect customer.next(1s) == "f6"
  customer.answer(:failed, 1s)
  for sent in ["a1", "b2"] {
    expect customer.next(1s) == sent
    customer.answer(:accepted, 1s)
  }

  verdict = each(Verdict.failed, Verdict.rejected)
  expect customer.next(1s) == "c3 d4"
  customer.answer(:per_message([:accepted, verdict]), 1s)

  // The retry of d4 is due first. It's turned away, which shows nothing and pauses until 4 s.
  expect customer.next(1s) == "e5" and customer.next(2s) == "d4"
  customer.answer(:unavailable(0s), 3s)
  start = if verdict is :failed { 1s + 10m } else { 4s }
  expect customer.next_start() == start and customer.next(start) == "f6"
}

test "halves wait for a last chance, and then go freely for nine times as long, within the policy" {
  (max_delay, rest) = each((10m, 18s), (10s, 10s))
  var customer = customer_with(Policy { max_batch: 100, strikes_to_park: 1, max_delay }, "p q")
  expect customer.poll() == ["p1 q2"]
  customer.answer(:per_message([:failed, :failed]))
  customer.accept_another(0s)
  for id in 0..16 { customer.add("{id}:", id, :creation) }
  expect sizes(customer.poll()) == [16]
  customer.answer(:rejected)
  expect sizes(customer.poll()) == [8, 8]

  // Those are requests 4 and 5. The hold lasts from 2 s to 4 s.
  customer.report(4, :rejected, 2s)
  expect customer.poll(2s) == []
  customer.report(5, :rejected, 3s)
  expect customer.poll(3s) == ["p1"]
  expect customer.answer(:failed, 4s).parked == Message { object: "p", id: 1 }
  expect sizes(customer.poll(4s)) == [4, 4, 4, 4]

  // Those are requests 7 to 10. The last chance of q2 gets no hold until the rest is over.
  rested = 4s + rest
  customer.report(7, :rejected, rested - 1s)
  expect sizes(customer.poll(rested - 1s)) == [2]
  customer.report(8, :rejected, rested)
  expect customer.poll(rested) == []
}
