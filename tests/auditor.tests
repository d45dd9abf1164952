// Stands between a test and an outbox, keeps a plain log of every event, and checks each answer
// against the rules in NOTES.md. It shares none of the library's logic.

import /core/lane { Kind }
import /core/ledger { Counts }
import /core/policy { Policy }
import /core/types { Message, Outcome, Verdict }
import /outbox { Outbox, Request }

pub type Status = waiting | in_flight | delivered | superseded | parked | skipped

pub data Event {
  customer: Text,
  object: Text,
  kind: Kind,
  status: Status = :waiting,
  lone_failures: List<Span> = [],
  rejections: List<Span> = [],         // These are among its lone failures.
  replaced_failures: List<Span> = [],  // The lone failures of the updates that it replaced.
  is_kept: Bool = false,
  backoff: Backoff? = none,  // Its own, or that of the update which it replaced.
}

pub data Backoff { failures: Int, delay: Duration, until: Moment }

// When a request was made and reported, counted in the auditor's steps.
pub data Span { start: Int, end: Int }
pub data Flight { request: Request, start: Int }

pub data Auditor {
  outbox: Outbox,
  default_policy: Policy,
  policies: Map<Text, Policy> = Map(),
  now: Moment = Moment.epoch(),
  wake_at: Moment? = none,
  step: Int = 0,
  events: List<Event> = [],  // An event's id is its position.
  flights: List<Flight> = [],
  successes: List<(Text, Span)> = [],
  pauses: List<(Text, Moment)> = [],  // Each time until which a server has asked to be left alone.
  last_retried: Map<Text, Backoff> = Map(),  // By customer.
}

pub fn Auditor.new(policy: Policy) -> Auditor {
  Auditor { outbox: Outbox(policy), default_policy: policy }
}

fn Auditor.policy(self, customer: Str) -> Policy { @policies.get(customer) else @default_policy }

pub fn Auditor.set_policy(edit self, customer: Str, policy: Policy) {
  @policies[customer] = policy
  @outbox.set_policy(customer, policy)
}

pub fn Event.is_unresolved(self) -> Bool { @status is :waiting | :in_flight | :parked }

// Returns the ids of an object's unresolved events.
pub fn Auditor.unresolved(self, customer: Str, object: Str) -> List<Int> {
  var ids = List<Int>()
  for id, event in @events {
    if event.is_unresolved() and event.customer == customer and event.object == object {
      ids.push(id)
    }
  }

  ids
}

pub fn Auditor.add(edit self, customer: Str, object: Str, kind: Kind) {
  earlier = @unresolved(customer, object)
  @events.push(Event { customer, object, kind })
  superseded = @outbox.add(customer, object, @events.size - 1, kind)
  expect superseded.waiting == if earlier.last() is some(id) and @folds(id) { id } else { none }
  expect superseded.parked
    == if earlier.first() is some(id) and @unparks(id, kind) { id } else { none }
}

// Marks a parked event as superseded if a new one of this kind frees its object, and returns true
// if so. The events behind it inherit none of its delay, strikes or rejections.
fn Auditor.unparks(edit self, id: Int, kind: Kind) -> Bool {
  event = @events[id]
  policy = @policy(event.customer)
  if not policy.folds_updates or not policy.updates_unpark { return false }
  if event.status != :parked or event.kind != :update or kind != :update { return false }
  if @events[@unresolved(event.customer, event.object)[1]].kind != :update { return false }
  @events[id].status = :superseded
  true
}

// Marks an event as superseded if it should be, and returns true if so.
fn Auditor.folds(edit self, id: Int) -> Bool {
  event = @events[id]
  next =
    @unresolved(event.customer, event.object).first_where(later => later > id) else return false
  if not @policy(event.customer).folds_updates or event.status != :waiting { return false }
  if event.kind != :update or @events[next].kind != :update or event.is_kept { return false }
  @events[next].replaced_failures = event.replaced_failures + event.lone_failures
  @events[next].backoff = event.backoff
  @events[id].status = :superseded
  true
}

pub fn Auditor.poll(edit self) {
  plan = @outbox.poll(@now)
  @wake_at = plan.wake_at
  @step += 1
  for request in plan.sends {
    policy = @policy(request.customer)
    expect 1 <= request.messages.size <= policy.max_batch
    expect @pauses.all(((customer, end)) => customer != request.customer or end <= @now)
    for message in request.messages {
      expect @unresolved(request.customer, message.object).first() == message.id
      expect @events[message.id].status == :waiting
      @check_context(message.id)
      if @events[message.id].backoff is some(backoff) {
        expect backoff.until <= @now and request.messages.size == 1
        @check_turn(request.customer, backoff)
      }

      failures = @events[message.id].replaced_failures + @events[message.id].lone_failures
      if @strikes(request.customer, failures) >= policy.strikes_to_park {
        @events[message.id].is_kept = true
      }

      @events[message.id].status = :in_flight
    }

    @flights.push(Flight { request, start: @step })
    expect @flights.count(flight => flight.request.customer == request.customer)
      <= policy.max_requests
  }

  if plan.wake_at is some(time) {
    expect @now < time <= @now + @default_policy.max_delay  // No test changes that one.
    return
  }

  // With no wake-up to come, whatever could be sent has to be waiting for a report.
  for id, event in @events {
    if event.status == :waiting and @unresolved(event.customer, event.object).first() == id {
      expect @flights.any(flight => flight.request.customer == event.customer)
    }
  }
}

// Only an update makes up for one that the receiver never got.
fn Auditor.check_context(self, id: Int) {
  sent = @events[id]
  previous = @events[..id].last_where(event => {
    event.customer == sent.customer and event.object == sent.object
  })

  expect sent.kind == :update or previous?.status != :superseded
}

// Messages that have failed alone just once get at least every other retry while one is due. They
// go earliest first, and so do the others.
fn Auditor.check_turn(edit self, customer: Str, retried: Backoff) {
  for event in @events {
    if event.customer != customer or event.status != :waiting { continue }
    passed = event.backoff else continue
    if (passed.failures == 1) == (retried.failures == 1) {
      expect retried.until <= passed.until
    } else if passed.failures == 1 and passed.until <= @now {
      expect @last_retried[customer].failures == 1
    }
  }

  @last_retried[customer] = retried
}

pub fn Auditor.report(edit self, index: Int, outcome: Outcome) {
  Flight { request, start } = @flights.remove(index)
  policy = @policy(request.customer)
  @step += 1
  span = Span { start, end: @step }
  settled = @outbox.report(request.customer, request.number, outcome, @now)
  verdicts = verdicts_of(outcome, request.messages.size)
  if verdicts.has(:accepted) { @successes.push((request.customer, span)) }
  if outcome is :unavailable(asked) {
    @pauses.push((request.customer, @now + min(max(asked, policy.first_delay), policy.max_delay)))
  }

  var superseded = List<Message>()
  for at, message in request.messages {
    edit event = @events[message.id]
    event.status = if verdicts[at] == :accepted { :delivered } else { :waiting }
    if verdicts[at] is some(:failed | :rejected) {
      event.lone_failures.push(span)
      if verdicts[at] == :rejected { event.rejections.push(span) }
      delay =
        event.backoff.map(last => min(last.delay * 2, policy.max_delay)) else policy.first_delay
      failures = (event.backoff?.failures else 0) + 1
      event.backoff = Backoff { failures, delay, until: @now + delay }
    } else if edit event.backoff is some(backoff) {
      backoff.until = @now  // A retry that's turned away goes behind those that are due.
    }

    if @folds(message.id) { superseded.push(message) }
  }

  expect settled.superseded == superseded
  parked = request.messages.filter(message => @should_park(@events[message.id], span))
  expect parked.size <= 1 and settled.parked == parked.first()
  for message in parked { @events[message.id].status = :parked }
}

// Returns what the report says of each message by itself.
pub fn verdicts_of(outcome: Outcome, size: Size) -> List<Verdict?> {
  List.filled_by(size, at => verdict_of(outcome, size, at))
}

fn verdict_of(outcome: Outcome, size: Size, at: Int) -> Verdict? {
  match outcome {
    :per_message(verdicts) => verdicts[at]
    :accepted => :accepted
    :failed if size == 1 => :failed
    :rejected if size == 1 => :rejected
    else => none
  }
}

fn Auditor.should_park(self, event: Event, attempt: Span) -> Bool {
  if event.status != :waiting or not event.lone_failures.has(attempt) { return false }
  @strikes(event.customer, event.lone_failures) >= @policy(event.customer).strikes_to_park
    or @is_rejected_again(event, attempt)
}

// Returns true if this attempt was rejected, and the first rejection was followed by a success.
fn Auditor.is_rejected_again(self, event: Event, attempt: Span) -> Bool {
  event.rejections is [first, _, ..]
    and event.rejections.has(attempt)
    and @successes.any(((name, span)) => {
      name == event.customer and first.end < span.start and span.end < attempt.start
    })
}

// Counts how often one of these failures came again after a whole request had succeeded.
fn Auditor.strikes(self, customer: Str, failures: [Span]) -> Int {
  successes = @successes.filter(((name, _)) => name == customer)
  var strikes = 0, since = failures.first() else return 0
  for failure in failures {
    if successes.any(((_, span)) => since.end < span.start and span.end < failure.start) {
      strikes += 1
      since = failure
    }
  }

  strikes
}

pub fn Auditor.retry(edit self, id: Int) {
  @events[id].status = :waiting
  @events[id].lone_failures = []
  @events[id].rejections = []
  @events[id].replaced_failures = []
  @events[id].is_kept = false
  @events[id].backoff = none
  is_superseded = @outbox.retry(@events[id].customer, @events[id].object, id)
  expect is_superseded == @folds(id)
}

pub fn Auditor.skip(edit self, id: Int) {
  @events[id].status = :skipped
  @outbox.skip(@events[id].customer, @events[id].object, id)
}

pub fn Auditor.count(self, status: Status) -> Int { @events.count(event => event.status == status) }

pub fn Auditor.check_counts(self) {
  expect @outbox.counts() == Counts {
    added: @events.size,
    pending: @count(:waiting) + @count(:in_flight),
    delivered: @count(:delivered),
    superseded: @count(:superseded),
    parked: @count(:parked) + @count(:skipped),
    skipped: @count(:skipped),
  }
}

pub fn Auditor.check_parked(self, customer: Str) {
  var parked = List<Message>()
  for id, event in @events {
    if event.customer == customer and event.status == :parked {
      parked.push(Message { object: event.object, id })
    }
  }

  expect @outbox.parked(customer).sorted_by(message => message.id) == parked
}
