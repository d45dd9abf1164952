import ./ledger { Counts }
import ./policy { Policy }

fn at(time: Duration) -> Moment { Moment.epoch() + time }

// Returns a customer with one creation for each object, whose ids count up from 1.
fn customer_with(policy: Policy, objects: Str) -> Customer {
  var customer = Customer(policy)
  for index, object in objects.words() {
    _ = customer.add(object, Entry { id: index + 1, kind: :creation })
  }

  customer
}

// Starts a request, and returns its messages as in "a1 b2", or "" if none may start.
fn Customer.next(edit self, time: Duration = 0s) -> Text {
  batch = @next_batch(at(time)) else return ""
  batch.messages.map(message => "{message.object}{message.id}").join(" ")
}

// Reports the latest request.
fn Customer.answer(edit self, outcome: Outcome, time: Duration = 0s) -> ignorable Settled {
  @report(@requests_made, outcome, at(time))
}

test "a batch has one event for each object, and the next waits until that's accepted" {
  var customer = customer_with(Policy { max_batch: 10 }, "a a b a")
  expect customer.next() == "a1 b3"
  expect customer.next() == ""
  customer.answer(:accepted)
  expect customer.next() == "a2"
}

test "batches and requests stay within the policy" {
  var customer = customer_with(Policy { max_batch: 2, max_requests: 2 }, "a b c d e")
  expect customer.next() == "a1 b2" and customer.next() == "c3 d4"
  expect customer.next() == ""
  _ = customer.report(2, :accepted, at(0s))
  expect customer.next() == "e5"
}

test "a busy object takes turns with the others" {
  var customer = customer_with(Policy { max_requests: 1 }, "a a a b")
  for expected in ["a1", "b4", "a2", "a3"] {
    expect customer.next() == expected
    customer.answer(:accepted)
  }
}

test "a request can only be reported once" {
  var customer = customer_with(Policy {}, "a")
  expect customer.report(1, :accepted, at(0s)) fails UnknownRequest {}
  expect customer.next() == "a1"
  customer.answer(:accepted)
  expect customer.report(1, :accepted, at(0s)) fails UnknownRequest {}
  expect customer.ledger.counts.delivered == 1
}

test "a failed batch is followed at once by a probe with another message, and then by its halves" {
  var customer = customer_with(Policy { max_batch: 4 }, "a b c d e f g")
  expect customer.next() == "a1 b2 c3 d4"
  customer.answer(:failed)
  expect customer.next() == "g7" and customer.next() == ""
  customer.answer(:accepted)
  expect customer.next() == "a1 b2" and customer.next() == "c3 d4" and customer.next() == "e5 f6"
}

test "probes of a broken server go one at a time, and back off" {
  var customer = customer_with(Policy { max_delay: 3s }, "a b c d e f")
  expect customer.next() == "a1"
  customer.answer(:unavailable(0s))
  for time in [1s, 2s, 4s, 7s, 10s] {
    expect customer.next_start() == at(time) and customer.next(time - 1us) == ""
    expect customer.next(time) != "" and customer.next_start() is none
    customer.answer(:unavailable(0s), time)
  }
}

test "probes come from each end of the queue in turn" {
  var customer = customer_with(Policy { max_requests: 1 }, "a b c d e")

  // At 1 s, a retry comes before the probe, and another after it.
  for (time, sent) in [(0s, "a1"), (0s, "e5"), (1s, "a1"), (1s, "b2"), (1s, "e5")] {
    expect customer.next(time) == sent
    customer.answer(:failed, time)
  }
}

test "while the server only turns requests away, the first probe is a batch, and later ones halve" {
  var customer = customer_with(Policy { max_batch: 100 }, "a b c d")
  for hour, sent in ["a1 b2 c3 d4", "a1 b2 c3 d4", "a1 b2", "c3", "d4"] {
    expect customer.next(hour * 1h) == sent
    customer.answer(:unavailable(0s), hour * 1h)
  }

  expect customer.next(5h) == "a1"
  customer.answer(:accepted, 5h)
  expect customer.next(5h) == "b2 c3 d4"
}

test "a probe has one message if any of the failures may have been a message's fault" {
  (first, second): (Outcome, Outcome) =
    each((:failed, :unavailable(0s)), (:unavailable(0s), :failed))
  var customer = customer_with(Policy { max_batch: 4 }, "a b c d e f g h i")
  for _ in 0..2 { _ = customer.next() }
  _ = customer.report(1, first, at(0s))
  _ = customer.report(2, second, at(0s))
  expect customer.next(1s).words().count() == 1
}

test "a half that's turned away is never mixed with other messages" {
  var customer = customer_with(Policy { max_batch: 4 }, "a b c d e f g")
  _ = customer.next()
  customer.answer(:failed)
  expect customer.next() == "g7"
  customer.answer(:accepted)
  for hour, sent in ["a1 b2", "c3 d4", "b2"] {
    expect customer.next(hour * 1h) == sent
    customer.answer(:unavailable(0s), hour * 1h)
  }

  for sent in ["b2", "a1", "c3 d4", "e5 f6"] {
    expect customer.next(3h) == sent
    customer.answer(:accepted, 3h)
  }
}

test "halves that are turned away go on halving, without waiting for the longest delay" {
  var customer = customer_with(Policy { max_batch: 8 }, "a b c d e f g h i")
  for (sent, outcome) in [("a1 b2 c3 d4 e5 f6 g7 h8", Outcome.failed), ("i9", Outcome.accepted)] {
    expect customer.next() == sent
    customer.answer(outcome)
  }

  for minute, sent in ["a1 b2 c3 d4", "e5 f6 g7 h8", "c3 d4"] {
    expect customer.next(minute * 1m) == sent
    customer.answer(:unavailable(0s), minute * 1m)
  }
}

test "a half with one message that's always turned away doesn't hold up the queue" {
  var customer = customer_with(Policy { max_batch: 2 }, "a b c d e")
  _ = customer.next()
  customer.answer(:failed)
  expect customer.next() == "e5"
  customer.answer(:accepted)
  expect customer.next() == "a1"
  customer.answer(:unavailable(0s))
  expect customer.next(1s) == "a1"
  for sent in ["b2", "c3 d4"] {
    expect customer.next(1s) == sent
    customer.answer(:accepted, 1s)
  }
}

test "the oldest end of the queue is a failed batch, if there is one" {
  var customer = customer_with(Policy { max_batch: 2 }, "a b c d e")
  for (time, sent) in [(0s, "a1 b2"), (0s, "e5"), (1s, "e5"), (1s, "a1")] {
    expect customer.next(time) == sent
    customer.answer(:failed, time)
  }
}

test "requests that fail together count as one failure" {
  var customer = customer_with(Policy { max_batch: 2 }, "a b c d e f g")
  for _ in 0..3 { _ = customer.next() }
  for number in 1..=3 { _ = customer.report(number, :failed, at(0s)) }
  expect customer.next() == "g7"
}

test "a request from before a probe doesn't count as the probe's failure" {
  var customer = customer_with(Policy { max_batch: 2 }, "a b c d e")
  expect customer.next() == "a1 b2" and customer.next() == "c3 d4"
  _ = customer.report(1, :failed, at(0s))
  expect customer.next() == "e5"
  _ = customer.report(2, :failed, at(0s))
  expect customer.next_start() is none
}

test "a server is left alone for as long as it asks, within the policy's delays" {
  (asked, pause) = each((-5s, 1s), (0s, 1s), (30s, 30s), (100_000h, 10m))
  var customer = customer_with(Policy {}, "a b c")
  expect customer.next() == "a1" and customer.next() == "b2"
  customer.answer(:unavailable(asked))
  _ = customer.report(1, :accepted, at(0s))
  expect customer.next_start() == at(pause)
}

test "the longest of several pauses holds, whichever is reported first" {
  (first, second) = each((30s, 0s), (0s, 30s))
  var customer = customer_with(Policy {}, "a b")
  expect customer.next() == "a1" and customer.next() == "b2"
  _ = customer.report(1, :unavailable(first), at(0s))
  _ = customer.report(2, :unavailable(second), at(0s))
  expect customer.next_start() == at(30s) and customer.next(30s - 1us) == ""
  expect customer.next(30s) != ""
}

test "an update that fails gives way to one that arrived while it was in flight" {
  var customer = Customer(Policy { folds_updates: true })
  _ = customer.add("a", Entry { id: 1, kind: :update })
  expect customer.next() == "a1"
  expect customer.add("a", Entry { id: 2, kind: :update }) == Superseded {}
  expect customer.answer(each(:failed, :unavailable(0s))).superseded
    == [Message { object: "a", id: 1 }]
  expect customer.next(1s) == "a2"
}

test "a half stays within a batch limit that has been lowered" {
  var customer = customer_with(Policy { max_batch: 8 }, "a b c d e f g h")
  _ = customer.next()
  customer.answer(:failed)
  customer.set_policy(Policy { max_batch: 2 })
  expect customer.next() == "h8"
  customer.answer(:accepted)
  expect customer.next() == "c3 d4" and customer.next() == "a1 b2"
}

test "halves take turns, so one that's halved again waits for the others" {
  var customer = customer_with(Policy { max_batch: 8 }, "a b c d e f g h")
  _ = customer.next()
  for sent in ["a1 b2 c3 d4", "e5 f6 g7 h8", "a1 b2", "c3 d4", "e5 f6", "g7 h8", "a1"] {
    customer.answer(:rejected)
    expect customer.next() == sent
  }
}

// Has the server accept a new event about another object.
fn Customer.show_server_works(edit self, time: Duration) {
  id = 100 + @requests_made
  _ = @add("other", Entry { id, kind: :notice })
  expect @next(time) == "other{id}"
  @answer(:accepted, time)
}

test "a message is parked once it has failed enough times between other messages' successes" {
  var customer = customer_with(Policy { strikes_to_park: 2 }, "bad bad")
  for time in [0s, 1s] {
    expect customer.next(time) == "bad1"
    expect customer.answer(:failed, time).parked is none
    customer.show_server_works(time)
  }

  expect customer.next_start() == at(3s) and customer.next(3s) == "bad1"
  expect customer.answer(:failed, 3s).parked == Message { object: "bad", id: 1 }
  expect customer.next_start() is none
  customer.show_server_works(3s)
  expect customer.ledger.counts.pending == 1 and customer.ledger.counts.parked == 1
}

test "a message that's over a lowered limit on strikes is parked when it next fails" {
  var customer = customer_with(Policy {}, "bad")
  for time in [0s, 1s, 3s] {
    expect customer.next(time) == "bad1"
    expect customer.answer(:failed, time).parked is none
    customer.show_server_works(time)
  }

  customer.set_policy(Policy { strikes_to_park: 1 })
  expect customer.next(7s) == "bad1"
  expect customer.answer(:failed, 7s).parked == Message { object: "bad", id: 1 }
}

test "a message with nothing to compare it with is never parked, and never delays a new one" {
  var customer = customer_with(Policy { strikes_to_park: 1 }, "bad")
  for hour in 0..100 {
    expect customer.next(hour * 1h) == "bad1"
    expect customer.answer(:failed, hour * 1h).parked is none
  }

  expect customer.next_start() == at(99h + 10m)
  customer.show_server_works(99h)
}

test "a success that was sent before a failure isn't evidence against it" {
  var customer = customer_with(Policy { strikes_to_park: 1 }, "a b")
  expect customer.next() == "a1" and customer.next() == "b2"
  _ = customer.report(1, :failed, at(0s))
  _ = customer.report(2, :accepted, at(0s))
  expect customer.next(1s) == "a1"
  expect customer.answer(:failed, 1s).parked is none
}

test "nor is one that was reported after the retry was sent" {
  var customer = customer_with(Policy { strikes_to_park: 1 }, "a b")
  expect customer.next() == "a1"
  customer.answer(:failed)
  expect customer.next(1s) == "a1" and customer.next(1s) == "b2"
  customer.answer(:accepted, 1s)
  expect customer.report(2, :failed, at(1s)).parked is none
}

test "a success that overlaps one retry is evidence for the next" {
  var customer = customer_with(Policy { strikes_to_park: 1 }, "a b")
  expect customer.next() == "a1"
  customer.answer(:failed)
  expect customer.next(1s) == "a1" and customer.next(1s) == "b2"
  customer.answer(:accepted, 1s)
  _ = customer.report(2, :failed, at(1s))

  // That's its last chance, so it gives the server time to recover.
  expect customer.next_start() == at(1s + 10m) and customer.next(1s + 10m) == "a1"
  expect customer.answer(:failed, 1s + 10m).parked == Message { object: "a", id: 1 }
}

// Returns a customer whose a1 and b2 are both on their last chance, and due at 1 s.
fn with_two_last_chances() -> Customer {
  var customer = customer_with(Policy { strikes_to_park: 1 }, "a b")
  expect customer.next() == "a1" and customer.next() == "b2"
  for number in 1..=2 { _ = customer.report(number, :failed, at(0s)) }
  customer.show_server_works(0s)
  customer
}

test "no other retry is in flight with a last chance, but new messages are" {
  var customer = with_two_last_chances()
  expect customer.next(1s) == "a1" and customer.next(1s) == ""
  customer.show_server_works(1s)
  expect customer.next(1s) == ""
  _ = customer.report(4, :accepted, at(1s))
  expect customer.next(1s) == "b2"
}

test "after a retry fails, a last chance waits for a request that begins later to be accepted" {
  var customer = with_two_last_chances()
  _ = customer.add("c", Entry { id: 3, kind: :creation })
  expect customer.next(1s) == "a1" and customer.next(1s) == "c3"
  expect customer.report(4, :failed, at(1s)).parked == Message { object: "a", id: 1 }
  customer.answer(:accepted, 1s)
  expect customer.next_start() == at(1s + 10m)
  customer.show_server_works(2s)
  expect customer.next(2s) == "b2"
}

test "a last chance and a failed batch's half aren't in flight together" {
  var customer = customer_with(Policy { max_batch: 2, strikes_to_park: 1 }, "a")
  expect customer.next() == "a1"
  customer.answer(:failed)
  customer.show_server_works(0s)
  for object in ["b", "c", "d"] { _ = customer.add(object, Entry { id: 2, kind: :creation }) }
  for (sent, outcome) in [("b2 c2", Outcome.failed), ("d2", Outcome.accepted)] {
    expect customer.next() == sent
    customer.answer(outcome)
  }

  // The retry is due at 1 s, but waits for the first half. The second half then waits for it.
  expect customer.next() == "b2"
  expect customer.suspect_start() is none
  customer.answer(:accepted, 1s)
  expect customer.next(1s) == "a1" and customer.next(1s) == ""
  customer.answer(:accepted, 1s)
  expect customer.next(1s) == "c2"
}

test "a message that's over a lowered limit is on its last chance" {
  var customer = customer_with(Policy {}, "bad")
  expect customer.next() == "bad1"
  customer.answer(:failed)
  customer.show_server_works(0s)
  expect customer.next(1s) == "bad1"
  customer.answer(:failed, 1s)
  expect customer.next_start() == at(3s)
  customer.set_policy(Policy { strikes_to_park: 1 })
  expect customer.next_start() == at(1s + 10m)
}

test "an unavailable server isn't held against a suspect" {
  var customer = customer_with(Policy { strikes_to_park: 1 }, "a")
  expect customer.next() == "a1"
  customer.answer(:failed)
  customer.show_server_works(0s)
  expect customer.next(1s) == "a1"
  expect customer.answer(:unavailable(0s), 1s).parked is none
  expect customer.next(2s) == "a1"
}

test "a bad update gives way to a newer one, which starts with no strikes" {
  var customer = Customer(Policy { folds_updates: true, strikes_to_park: 1 })
  _ = customer.add("a", Entry { id: 1, kind: :update })
  expect customer.next() == "a1"
  customer.answer(:failed)
  customer.show_server_works(0s)
  expect customer.next(1s) == "a1"
  _ = customer.add("a", Entry { id: 2, kind: :update })
  expect customer.answer(:failed, 1s) == Settled { superseded: [Message { object: "a", id: 1 }] }
  customer.show_server_works(1s)
  expect customer.next(3s) == "a2"
  expect customer.answer(:failed, 3s).parked is none
}

test "an update that replaces a failing one keeps its delay, which goes on doubling" {
  arrives_in_flight = each(false, true)
  var customer = Customer(Policy { folds_updates: true })
  _ = customer.add("a", Entry { id: 1, kind: :update })
  for (id, time, next_time) in [(1, 0s, 1s), (2, 1s, 3s), (3, 3s, 7s), (4, 7s, 15s)] {
    newer = Entry { id: id + 1, kind: :update }
    expect customer.next(time) == "a{id}"
    if arrives_in_flight { _ = customer.add("a", newer) }
    customer.answer(:failed, time)
    if not arrives_in_flight { _ = customer.add("a", newer) }

    // This ends the server's delays, and leaves only the message's own.
    customer.show_server_works(time)
    expect customer.next_start() == at(next_time)
  }
}

test "suspects take turns while the server is unavailable" {
  var customer = customer_with(Policy {}, "a b c")
  expect customer.next() == "a1" and customer.next() == "b2" and customer.next() == "c3"
  for number in 1..=3 { _ = customer.report(number, :failed, at(0s)) }
  for hour, expected in ["a1", "b2", "c3", "a1", "b2"] {
    expect customer.next((hour + 1) * 1h) == expected
    customer.answer(:unavailable(0s), (hour + 1) * 1h)
  }
}

// Has a new message about this object fail at that time.
fn Customer.fail_once(edit self, object: Str, time: Duration) {
  _ = @add(object, Entry { id: 1, kind: :creation })
  expect @next(time) == "{object}1"
  @answer(:failed, time)
}

test "messages that have failed once take turns with the others, whichever were due first" {
  var customer = customer_with(Policy {}, "a b c")
  for time in [0s, 1s] {
    for _ in 0..3 { _ = customer.next(time) }
    for ago in 0..3 {
      _ = customer.report(customer.requests_made - ago, :failed, at(time))
    }
  }

  customer.show_server_works(1s)
  customer.fail_once("y", 1s)
  customer.fail_once("x", 1.5s)
  for sent in ["a1", "y1", "b2", "x1", "c3"] {
    expect customer.next(1h) == sent
    customer.answer(:accepted, 1h)
  }
}

test "a last chance that's waiting for its turn isn't put off by newer failures" {
  var customer = customer_with(Policy { strikes_to_park: 2 }, "a")
  for time in [0s, 1s] {
    expect customer.next(time) == "a1"
    customer.answer(:failed, time)
    if time == 0s { customer.show_server_works(time) }
  }

  // It's due at 3 s, but b's retry has failed since the last success.
  customer.show_server_works(1s)
  customer.fail_once("b", 1s)
  expect customer.next(2s) == "b1"
  customer.answer(:failed, 2s)
  customer.fail_once("c", 1m)
  expect customer.next_start() == at(2s + 10m) and customer.next(2s + 10m) == "a1"
  customer.answer(:accepted, 2s + 10m)
  expect customer.next(2s + 10m) == "c1"
}

test "after a retry fails, the next waits until the server has looked at a probe" {
  var customer = customer_with(Policy {}, "bad a")
  expect customer.next() == "bad1"
  customer.answer(:failed)
  expect customer.next(1s) == "bad1"
  customer.answer(:failed, 1s)
  for time in [1h, 2h] {
    expect customer.next(time) == "a2" and customer.next(time) == ""
    customer.answer(:unavailable(0s), time)
  }

  expect customer.next(3h) == "a2"
  customer.answer(each(:accepted, :failed), 3h)
  expect customer.next(3h) == "bad1"
}

test "a run of bad messages doesn't hold up the good ones behind it" {
  var customer = customer_with(Policy { max_requests: 1 }, "x y z a b c")
  for (bad, good) in [("x1", "c6"), ("y2", "b5"), ("z3", "a4")] {
    expect customer.next() == bad
    customer.answer(:failed)
    expect customer.next() == good
    customer.answer(:accepted)
  }
}

test "a rejected batch is followed at once by its halves, with no probe" {
  var customer = customer_with(Policy { max_batch: 4 }, "a b c d e f g")
  expect customer.next() == "a1 b2 c3 d4"
  customer.answer(:rejected)
  for sent in ["a1 b2", "c3 d4", "e5 f6 g7"] { expect customer.next() == sent }
}

test "a rejected probe ends the queue's probing, but not the retries' delay" {
  var customer = customer_with(Policy {}, "a b c")
  for _ in 0..3 { _ = customer.next() }
  for number in 1..=3 { _ = customer.report(number, :failed, at(0s)) }
  for sent in ["a1", "b2"] {
    expect customer.next(1s) == sent
    customer.answer(each(:failed, :rejected), 1s)
  }

  for object in ["x", "y", "z"] { _ = customer.add(object, Entry { id: 1, kind: :creation }) }
  expect customer.next(1s) == "z1" and customer.next(1s) == ""
  customer.answer(:rejected, 1s)
  expect customer.next(1s) == "x1" and customer.next(1s) == "y1"
  expect customer.next_start() == at(2s) and customer.next(2s) == "c3"
}

test "a rejection doesn't end a pause" {
  var customer = customer_with(Policy { max_requests: 2 }, "a b c")
  expect customer.next() == "a1" and customer.next() == "b2"
  _ = customer.report(1, :unavailable(60s), at(0s))
  _ = customer.report(2, :rejected, at(0s))
  expect customer.next_start() == at(60s) and customer.next(60s - 1us) == ""
  expect customer.next(60s) != ""
}

test "rejections slow the queue once they're over the limit, until a success clears the count" {
  max_rejections = each(0..=3)
  var customer = customer_with(Policy { max_rejections }, "a b c d e f g h i j k l")
  for _ in 0..2 {
    for count in 0..=max_rejections {
      expect customer.next() != ""
      customer.answer(:rejected)
      expect customer.queue_pace.failures == if count < max_rejections { 0 } else { 1 }
    }

    expect customer.next() != "" and customer.next() == ""
    customer.answer(:accepted)
  }
}

test "rejected retries don't count toward the limit" {
  var customer = customer_with(Policy { max_rejections: 2 }, "a")
  for hour in 0..5 {
    expect customer.next(hour * 1h) == "a1"
    customer.answer(:rejected, hour * 1h)
  }

  for object in ["x", "y", "z"] { _ = customer.add(object, Entry { id: 1, kind: :creation }) }
  expect customer.next(4h) == "x1"
  customer.answer(:rejected, 4h)
  expect customer.next(4h) == "y1" and customer.next(4h) == "z1"
}

// Has the server reject the next request, which has that one message. Returns true if it's parked.
fn Customer.reject(edit self, sent: Str, time: Duration) -> Bool {
  expect @next(time) == sent
  @answer(:rejected, time).parked is not none
}

test "only a message's own rejections park it, and only those since it was retried" {
  var customer = Customer(Policy { folds_updates: true })
  _ = customer.add("x", Entry { id: 1, kind: :update })
  expect not customer.reject("x1", 0s)
  customer.show_server_works(0s)
  expect customer.add("x", Entry { id: 2, kind: :update }) == Superseded { waiting: 1 }
  for time in [1s, 3s] { expect not customer.reject("x2", time) }
  customer.show_server_works(3s)
  expect customer.reject("x2", 7s)
  expect not customer.retry("x", 2)
  expect not customer.reject("x2", 7s)
}

test "a newer update supersedes one that its second rejection would have parked" {
  var customer = Customer(Policy { folds_updates: true })
  _ = customer.add("x", Entry { id: 1, kind: :update })
  expect not customer.reject("x1", 0s)
  customer.show_server_works(0s)
  expect customer.next(1s) == "x1"
  _ = customer.add("x", Entry { id: 2, kind: :update })
  expect customer.answer(:rejected, 1s) == Settled { superseded: [Message { object: "x", id: 1 }] }
}

test "a success that overlaps either rejection doesn't show that the server works" {
  var customer = customer_with(Policy {}, "a b c")
  expect customer.next() == "a1" and customer.next() == "b2"
  _ = customer.report(1, :rejected, at(0s))
  _ = customer.report(2, :accepted, at(0s))
  expect customer.next() == "c3" and customer.next(1s) == "a1"
  _ = customer.report(3, :accepted, at(1s))
  expect customer.answer(:rejected, 1s).parked is none

  // The later one did come between the first rejection and the third.
  expect customer.reject("a1", 3s)
}

test "a failure doesn't stand in for either rejection" {
  var customer = customer_with(Policy {}, "a")
  (first, second): (Outcome, Outcome) = each((:failed, :rejected), (:rejected, :failed))
  for (time, outcome) in [(0s, first), (1s, second)] {
    expect customer.next(time) == "a1"
    expect customer.answer(outcome, time).parked is none
    customer.show_server_works(time)
  }

  expect customer.reject("a1", 3s)
}

test "retries that rejections will park go together, and don't slow the next" {
  var customer = customer_with(Policy {}, "a b c d")
  for sent in ["a1", "b2", "c3", "d4"] { expect not customer.reject(sent, 0s) }
  customer.show_server_works(0s)
  for (first, second) in [("a1", "b2"), ("c3", "d4")] {
    expect customer.next(1s) == first and customer.reject(second, 1s)
    expect customer.report(customer.requests_made - 1, :rejected, at(1s)).parked is not none
  }
}

test "a retry that parks its message leaves slowed retries going one at a time" {
  var customer = customer_with(Policy {}, "a b c d")
  expect customer.next() == "a1" and customer.next() == "b2"
  _ = customer.report(1, :failed, at(0s))
  customer.answer(:rejected)
  for sent in ["c3", "d4"] { expect not customer.reject(sent, 0s) }
  customer.show_server_works(0s)
  expect not customer.reject("a1", 1s)
  expect customer.reject("b2", 1s)
  expect customer.next(1s) == "c3" and customer.next(1s) == ""
}

test "a result for each message delivers the accepted ones, and has the others retried alone" {
  var customer = customer_with(Policy { max_batch: 3 }, "a b c")
  for object in ["a", "b", "c"] { _ = customer.add(object, Entry { id: 9, kind: :deletion }) }
  expect customer.next() == "a1 b2 c3"
  wrong_size = each(0, 2, 4)
  expect customer.answer(:per_message(List.filled(wrong_size, :accepted))) fails InvalidOutcome {}
  expect customer.ledger.counts == Counts { added: 6, pending: 6 }

  expect customer.answer(:per_message([:accepted, :rejected, :failed])) == Settled {}
  expect customer.next() == "a9"
  customer.answer(:accepted)
  expect customer.next_start() == at(1s)
  expect customer.reject("b2", 1s)
  for sent in ["c3", "c9"] {
    expect customer.next(1s) == sent
    customer.answer(:accepted, 1s)
  }

  expect customer.next_start() is none
  expect customer.ledger.counts == Counts { added: 6, pending: 1, delivered: 4, parked: 1 }
}

test "results count as a success if any was accepted, and else as failed if any failed" {
  verdicts: List<Verdict> = [each(Verdict.all), each(Verdict.all)]
  max_rejections = each(0, 1)
  var customer = customer_with(Policy { max_batch: 2, max_rejections }, "a b c d")
  expect customer.next() == "a1 b2"
  customer.answer(:per_message(verdicts))
  is_probed = not verdicts.has(:accepted) and (verdicts.has(:failed) or max_rejections == 0)
  expect customer.next() == if is_probed { "d4" } else { "c3 d4" }
}

test "an accepted message beside a first rejection doesn't show that the server works" {
  beside = each(Verdict.all)
  has_later_success = each(false, true)
  var customer = customer_with(Policy { max_batch: 2 }, "a b")
  expect customer.next() == "a1 b2"
  customer.answer(:per_message([:rejected, beside]))
  if has_later_success { customer.show_server_works(0s) }
  expect customer.next(1s) == "a1"
  settled = customer.answer(each(:rejected, :per_message([:rejected])), 1s)
  expect (settled.parked is not none) == has_later_success
}

test "a last chance waits after a message of a half has failed, though another was accepted" {
  var customer = customer_with(Policy { max_batch: 4, strikes_to_park: 1 }, "a b c d e f")
  for sent in ["a1 b2 c3 d4", "f6"] {
    expect customer.next() == sent
    customer.answer(:failed)
  }

  // The retry is due at 1 s too, and isn't a last chance until a1 is accepted.
  expect customer.next(1s) == "f6"
  customer.answer(:failed, 1s)
  for sent in ["a1", "b2"] {
    expect customer.next(1s) == sent
    customer.answer(:accepted, 1s)
  }

  verdict = each(Verdict.failed, Verdict.rejected)
  expect customer.next(1s) == "c3 d4"
  customer.answer(:per_message([:accepted, verdict]), 1s)
  expect customer.line_start(:others) == at(if verdict is :failed { 1s + 10m } else { 3s })
}

// Starts every request that may start, and returns each one's messages.
fn Customer.poll(edit self, time: Duration = 0s) -> List<Text> {
  var requests = List<Text>()
  loop {
    sent = @next(time)
    if sent == "" { return requests }
    requests.push(sent)
  }
}

test "halves wait for a last chance, and then go freely for nine times as long, within the policy" {
  (max_delay, rest) = each((10m, 18s), (10s, 10s))
  var customer = customer_with(Policy { max_batch: 100, strikes_to_park: 1, max_delay }, "p q")
  expect customer.poll() == ["p1 q2"]
  customer.answer(:per_message([:failed, :failed]))
  customer.show_server_works(0s)
  for id in 0..16 { _ = customer.add("{id}:", Entry { id, kind: :creation }) }
  expect sizes(customer.poll()) == [16]
  customer.answer(:rejected)
  expect sizes(customer.poll()) == [8, 8]

  // Those are requests 4 and 5. The hold lasts from 2 s to 4 s.
  _ = customer.report(4, :rejected, at(2s))
  expect customer.poll(2s) == []
  _ = customer.report(5, :rejected, at(3s))
  expect customer.poll(3s) == ["p1"]
  expect customer.answer(:failed, 4s).parked == Message { object: "p", id: 1 }
  expect sizes(customer.poll(4s)) == [4, 4, 4, 4]

  // Those are requests 7 to 10. The last chance of q2 gets no hold until the rest is over.
  rested = 4s + rest
  _ = customer.report(7, :rejected, at(rested - 1s))
  expect sizes(customer.poll(rested - 1s)) == [2]
  _ = customer.report(8, :rejected, at(rested))
  expect customer.poll(rested) == []
}

// Returns how many messages each of a poll's requests has.
fn sizes(requests: [Text]) -> List<Int> { requests.map(sent => sent.words().count()) }
