// Decides which webhooks to deliver next.
//
// The service calls `add` for each new event and `report` for each request that ends. After either,
// and at the wake-up time, it calls `poll` and makes the requests that it's given. The library has
// no clock, payloads or connections.

must only panic explicitly

import sorted
import ./core/changes { adds, fits, is_parked, is_success, names_dropped, retries, settles, skips }
import ./core/customer { Customer, may_go }
import ./core/history { Report }
import ./core/lane { Entry, Kind }
import ./core/ledger { Counts, Superseded, loses_no_context, loses_only_obsolete, only_sends }
import ./core/policy { Policy, ValidPolicy }
import ./core/types { InvalidOutcome, Message, Outcome, Settled, UnknownRequest }

// An instruction to post these messages to the customer in one request, and to report the outcome.
pub data Request { customer: Text, number: Int, messages: List<Message> }

pub data Plan {
  sends: List<Request>,
  wake_at: Moment?,  // When to poll again. It replaces the time in any earlier plan.
}

// A call that fails changes nothing.
pub type Problem = invalid_policy | out_of_order | unknown_request | not_parked | invalid_outcome

pub type Outbox { default_policy: ValidPolicy, customers: Map<Text, Customer>, agenda: Agenda }
  // Whatever the rules on folding are, they never lose a creation, a deletion, a notice, the update
  // right before one of those, or an object's latest state. Each call's own claims say exactly
  // which update may go.
  claim every method except [report, skip] { only_folds(old self, self) }

  // Only the calls that are listed make these changes, and each of those claims what it does.
  claim every method except [add, poll, report, retry, skip] { has_same_events(old self, self) }
  claim every method except [set_policy] { has_same_policies(old self, self) }
  claim every method except [report] { has_same_pauses(old self, self) }
  claim every method except [report] { has_same_histories(old self, self) }
  claim every method except [poll, report] { has_same_requests(old self, self) }

  claim every _, customer in @customers { customer.is_sound() }
  claim every _, customer in @customers { customer.knows_requests() }
  claim every _, customer in @customers { customer.has_evidence() }
  claim @agenda.is_valid()
  claim every name, customer in @customers {
    if customer.next_start() is some(time) { @agenda.has((time, name)) }
  }

// The customers that have something to send, by when they may send it.
type Agenda = sorted.SortedMap<(Moment, Text), ()>

export fn default_policy() -> Policy { Policy {} }

// The policy applies to each customer that isn't given its own.
export fn Outbox.new(policy: Policy) -> Outbox fails Problem {
  claim fails == not policy.is_valid()
  claim if succeeds {
    result.default_policy == policy and result.customers.is_empty()
  }

  Outbox { default_policy: validated(policy), customers: Map(), agenda: sorted.SortedMap.new() }
}

// Delays that have begun, and requests that are in flight, aren't affected.
export fn Outbox.set_policy(edit self, name: Str, policy: Policy) fails Problem {
  claim fails == not policy.is_valid()
  claim if fails { identical(self, old self) } else { @customer(name).policy == policy }
  claim changes_only(old self, self, name)

  valid = validated(policy)
  edit customer = @customers.get_or_insert_by(name, () => Customer(valid))
  was_due = customer.next_start()
  customer.set_policy(valid)
  reschedule(edit @agenda, name, was_due, customer.next_start())
}

// Adds an event for the named customer, and returns the updates that it supersedes. Ids give the
// order, so each has to be greater than those of its object's earlier events.
export fn Outbox.add(edit self, name: Str, object: Str, id: Int, kind: Kind) -> ignorable Superseded
    fails Problem {
  spec before = (old self).customer(name)
  spec entry = Entry { id, kind }

  claim fails == any earlier in (old self).events(name, object) { id <= earlier.id }
  claim if succeeds { @events(name, object).has(entry) }
  claim if fails {
    identical(@customer(name), before)
  } else {
    adds(before.ledger, @customer(name).ledger, object, entry, before.policy, result)
  }

  // The service drops the payloads that it's told to, so it has to be told the truth.
  claim if succeeds {
    names_dropped(before.ledger, @customer(name).ledger, object, result)
  }

  // A parked event stays parked unless the customer has both settings on.
  claim if before.ledger.stage(object) == :parked
      and not (before.policy.folds_updates and before.policy.updates_unpark) {
    @customer(name).ledger.stage(object) == :parked
      and @events(name, object)[0] == (old self).events(name, object)[0]
  }

  claim changes_only(old self, self, name)

  edit customer = @customers.get_or_insert_by(name, () => Customer(@default_policy))
  was_due = customer.next_start()
  superseded = customer.add(object, Entry { id, kind }) catch _ { fail :out_of_order }
  reschedule(edit @agenda, name, was_due, customer.next_start())
  superseded
}

// Starts every request that may start now. Each has to be reported exactly once.
export fn Outbox.poll(edit self, now: Moment) -> Plan {
  // No event is sent ahead of an unresolved earlier one, or while it's in flight or parked.
  claim every request in result.sends { (old self).may_send(request) }

  // The requests in the plan are just those that are newly in flight, each under a new number.
  claim starts(old self, self, result.sends)
  claim every request in result.sends { @is_within_policy(request) }

  // Sending resolves nothing, and moves no count.
  claim has_only_sent(old self, self)

  // An update is kept from newer ones only if its object has failed as much as would park a
  // message.
  claim keeps_fairly(old self, self)

  // A server that has asked to be left alone gets nothing.
  claim every request in result.sends { now >= (old self).paused_until(request.customer) }

  // Nothing is left waiting for no reason. With no wake-up, and no request of its own to report, a
  // customer has only parked events and those behind them.
  claim if result.wake_at is some(time) { time > now }
  claim every _, customer in @customers {
    if customer.next_start() is some(start) {
      result.wake_at is some(time) and time <= start
    } else {
      customer.is_busy_or_done()
    }
  }

  var sends = List<Request>()
  while @agenda.first() is some(first) and first.key.0 <= now {
    invariant @agenda.is_valid()
    invariant every other, known in @customers {
      known.is_sound() and if known.next_start() is some(time) { @agenda.has((time, other)) }
    }

    invariant every _, known in @customers { known.knows_requests() }
    invariant every _, known in @customers { known.has_evidence() }
    invariant has_same_histories(old self, self)
    invariant starts(old self, self, sends)
    invariant every request in sends { @is_within_policy(request) }
    invariant has_only_sent(old self, self)
    invariant keeps_fairly(old self, self)
    invariant has_same_policies(old self, self)
    invariant has_same_pauses(old self, self)
    invariant every request in sends { (old self).may_send(request) }
    invariant every request in sends { now >= (old self).paused_until(request.customer) }

    (was_due, name) = first.key
    edit customer = @customers.get(name) else panic("the agenda only has known customers")
    batch = customer.next_batch(now) else panic("a customer that's due has something to send")
    sends.push(Request { customer: name, number: batch.number, messages: batch.messages })
    reschedule(edit @agenda, name, was_due, customer.next_start())
  }

  Plan { sends, wake_at: @agenda.first().map(first => first.key.0) }
}

// Records how a request ended.
export fn Outbox.report(edit self, name: Str, number: Int, outcome: Outcome, now: Moment) -> Settled
    fails Problem {
  spec before = (old self).customer(name)

  // A request can be reported just once, and the others stay in flight. So does one whose report
  // has the wrong number of results.
  claim succeeds == (before.request(number) is some(sent) and fits(outcome, sent))
  claim (fails :unknown_request) == (before.request(number) is none)
  claim if fails {
    identical(@customer(name), before)
  } else {
    @customer(name).has_ended(before, number)
  }

  // It settles that request's messages and no others, and the result says what became of them.
  claim if succeeds and before.request(number) is some(sent) {
    settles(
      before.ledger,
      @customer(name).ledger,
      sent,
      outcome,
      before.policy.folds_updates,
      result,
    )
  }

  claim if not is_success(outcome) { only_folds(old self, self) }

  // A message is parked only if it has failed alone once more than the policy's strikes, and the
  // server has accepted a message between each two of those failures. Or else it has been rejected
  // again, after the server was shown to work. It's never parked on one answer.
  claim if succeeds and result.parked is some(message) { @customer(name).may_park(message) }
  claim if succeeds and before.request(number) is some(messages) {
    @customer(name).history
      == before.history
        + [Report { number, messages, outcome, requests_made: before.requests_made }]
  }

  // A pause lasts as long as the server asked, within the policy, and nothing cuts it short.
  claim @paused_until(name) >= (old self).paused_until(name)
  claim if succeeds { @paused_until(name) == before.pause_after(outcome, now) }

  claim changes_only(old self, self, name)

  edit customer = @customers.get(name) else fail :unknown_request
  was_due = customer.next_start()
  settled = customer.report(number, outcome, now) catch problem {
    match problem {
      UnknownRequest(_) => fail :unknown_request
      InvalidOutcome(_) => fail :invalid_outcome
    }
  }

  reschedule(edit @agenda, name, was_due, customer.next_start())
  settled
}

// Lists the customer's events that are parked and still block their objects, in no particular
// order.
export fn Outbox.parked(self, name: Str) -> List<Message> {
  claim every message: Message {
    result.has(message) == is_parked(@customer(name).ledger, message.object, message.id)
  }

  customer = @customers.get(name) else return []
  customer.ledger.parked().map(((object, id)) => Message { object, id })
}

// Makes a parked event pending again, as after its payload or the server has been mended. Returns
// true if a newer update supersedes it instead.
export fn Outbox.retry(edit self, name: Str, object: Str, id: Int) -> Bool fails Problem {
  spec before = (old self).customer(name)

  claim succeeds == is_parked(before.ledger, object, id)
  claim if fails {
    identical(@customer(name), before)
  } else {
    retries(before.ledger, @customer(name).ledger, object, before.policy.folds_updates, result)
  }

  claim changes_only(old self, self, name)

  edit customer = @customers.get(name) else fail :not_parked
  was_due = customer.next_start()
  is_superseded = customer.retry(object, id) catch _ { fail :not_parked }
  reschedule(edit @agenda, name, was_due, customer.next_start())
  is_superseded
}

// Gives up on a parked event, so that its object's later events can go. It's still counted as
// parked.
export fn Outbox.skip(edit self, name: Str, object: Str, id: Int) fails Problem {
  spec before = (old self).customer(name)

  claim succeeds == is_parked(before.ledger, object, id)
  claim if fails {
    identical(@customer(name), before)
  } else {
    skips(before.ledger, @customer(name).ledger, object)
  }

  claim changes_only(old self, self, name)

  edit customer = @customers.get(name) else fail :not_parked
  was_due = customer.next_start()
  customer.skip(object, id) catch _ { fail :not_parked }
  reschedule(edit @agenda, name, was_due, customer.next_start())
}

export fn Outbox.customer_counts(self, name: Str) -> Counts {
  claim result.adds_up()
  claim result == @customer(name).ledger.counts

  @customers.get(name)?.ledger.counts else Counts {}
}

// Adds up the counts of all customers.
export fn Outbox.counts(self) -> Counts {
  spec all = @customers.values()

  claim result.adds_up()
  claim result.pending == all.sum(customer => customer.ledger.counts.pending)
  claim result.delivered == all.sum(customer => customer.ledger.counts.delivered)
  claim result.superseded == all.sum(customer => customer.ledger.counts.superseded)
  claim result.parked == all.sum(customer => customer.ledger.counts.parked)
  claim result.skipped == all.sum(customer => customer.ledger.counts.skipped)

  var total = Counts {}
  for _, customer in @customers { total.add(customer.ledger.counts) }

  total
}

fn validated(policy: Policy) -> ValidPolicy fails Problem {
  if not policy.is_valid() { fail :invalid_policy }
  policy
}

fn reschedule(edit agenda: Agenda, name: Str, was_due: Moment?, due: Moment?) {
  if was_due == due { return }
  if was_due is some(time) { _ = agenda.remove((time, name)) }
  if due is some(time) { _ = agenda.put((time, name), ()) }
}

// The claims are written in these terms.

// A customer that hasn't been named yet is just like a new one.
spec fn Outbox.customer(self, name: Str) -> Customer {
  @customers.get(name) else Customer(@default_policy)
}

// An object's unresolved events, oldest first.
spec fn Outbox.events(self, name: Str, object: Str) -> [Entry] {
  if @customers.get(name) is some(customer) { customer.ledger.events(object) } else { [] }
}

spec fn Outbox.paused_until(self, name: Str) -> Moment { @customer(name).scheduler.paused_until }

spec fn has_same_events(before: Outbox, after: Outbox) -> Bool {
  every name: Text {
    identical(after.customer(name).ledger, before.customer(name).ledger)
  }
}

spec fn has_same_policies(before: Outbox, after: Outbox) -> Bool {
  every name: Text { after.customer(name).policy == before.customer(name).policy }
}

spec fn has_same_requests(before: Outbox, after: Outbox) -> Bool { starts(before, after, []) }

// Each of these requests is in flight under a number that its customer hasn't had before, and no
// other request has begun or ended.
spec fn starts(before: Outbox, after: Outbox, sends: [Request]) -> Bool {
  (every request in sends {
    request.number > before.customer(request.customer).requests_made
      and after.customer(request.customer).request(request.number) == request.messages
  })
    and (every i in 0..sends.size {
      every j in 0..i {
        sends[j].customer != sends[i].customer or sends[j].number < sends[i].number
      }
    })
    and (every name: Text {
      after.customer(name).requests_made >= before.customer(name).requests_made
    })
    and every name: Text {
      every number: Int {
        after.customer(name).request(number) == before.customer(name).request(number)
          or any request in sends { request.customer == name and request.number == number }
      }
    }
}

spec fn Outbox.is_within_policy(self, request: Request) -> Bool {
  customer = @customer(request.customer)
  1 <= request.messages.size <= customer.policy.max_batch
    and customer.requests_in_flight() <= customer.policy.max_requests
}

spec fn has_same_histories(before: Outbox, after: Outbox) -> Bool {
  every name: Text {
    after.customer(name).history == before.customer(name).history
  }
}

spec fn has_same_pauses(before: Outbox, after: Outbox) -> Bool {
  every name: Text { after.paused_until(name) == before.paused_until(name) }
}

spec fn Outbox.may_send(self, request: Request) -> Bool {
  @customers.get(request.customer) is some(customer)
    and every message in request.messages { may_go(customer.ledger, message) }
}

spec fn only_folds(before: Outbox, after: Outbox) -> Bool {
  every name: Text {
    every object: Text {
      loses_only_obsolete(before.events(name, object), after.events(name, object))
        and loses_no_context(before.events(name, object), after.events(name, object))
    }
  }
}

spec fn has_only_sent(before: Outbox, after: Outbox) -> Bool {
  every name: Text {
    match (before.customers.get(name), after.customers.get(name)) {
      (some(earlier), some(later)) => only_sends(earlier.ledger, later.ledger)
      (earlier, later) => earlier is none and later is none
    }
  }
}

spec fn keeps_fairly(before: Outbox, after: Outbox) -> Bool {
  every name: Text { after.customer(name).keeps_fairly(before.customer(name)) }
}

spec fn changes_only(before: Outbox, after: Outbox, name: Str) -> Bool {
  after.default_policy == before.default_policy and every other: Text {
    other == name or identical(after.customers.get(other), before.customers.get(other))
  }
}
