// One customer's events and requests. It starts the requests that its scheduler picks, and settles
// their messages in its ledger as they're reported.

must only panic explicitly

import ./changes { delivers, fits, is_success, puts_back, settles, sorts_out }
import ./flight { Flight }
import ./history {
  Report, Subject, earlier, gives_verdict, has_strikes, is_rejected_again, strikes_remain,
  subject_of, was_accepted,
}
import ./lane { Entry }
import ./ledger { Ledger, OutOfOrder, Superseded, drops_oldest, only_folds, only_sends }
import ./policy { ValidPolicy }
import ./scheduler { Ended, Scheduler }
import ./suspect { Attempt, Suspect, earns_keeping, stays_backed }
import ./types {
  Batch, InvalidOutcome, Message, NotParked, Outcome, Settled, UnknownRequest, Verdict,
}

pub type Customer {
  pub readonly policy: ValidPolicy,
  pub readonly ledger: Ledger = Ledger(),
  pub readonly scheduler: Scheduler = Scheduler(),
  flights: Map<Int, Flight> = Map(),  // By request number.
  pub readonly requests_made: Size = 0,
  pub readonly history: ProofOnly<List<Report>> = proof_only([]),  // Every report so far.
}
  claim every method except [report, accept, sort_out, skip] { only_folds(old @ledger, @ledger) }
  claim every method except [report] { @scheduler.paused_until == old @scheduler.paused_until }
  claim every pub method except [next_batch, report] { identical(@flights, old @flights) }
  claim every pub method {
    if (old self).is_sound() { @is_sound() }
  }

  claim every pub method {
    if (old self).knows_requests() { @knows_requests() }
  }

  claim every pub method {
    if (old self).has_evidence() { @has_evidence() }
  }

pub fn Customer.new(policy: ValidPolicy) -> Customer {
  claim result.is_sound() and result.knows_requests() and result.has_evidence()

  Customer { policy }
}

pub fn Customer.set_policy(edit self, policy: ValidPolicy) { @policy = policy }

// Adds an event. If that frees a parked object, the object starts afresh, as after `retry`.
pub fn Customer.add(edit self, object: Str, entry: Entry) -> Superseded fails OutOfOrder {
  is_new = @ledger.stage(object) is none
  superseded = @ledger.add(object, entry, @policy)
  if is_new or superseded.parked is not none { @scheduler.queue.push(object) }
  superseded
}

// Gives a parked event a fresh start. Returns true if a newer update supersedes it instead.
pub fn Customer.retry(edit self, object: Str, id: Int) -> Bool fails NotParked {
  if not @ledger.is_parked(object, id) { fail NotParked {} }
  @scheduler.queue.push(object)
  @ledger.release(object, @policy.folds_updates)
}

pub fn Customer.skip(edit self, object: Str, id: Int) fails NotParked {
  claim if fails {
    identical(self, old self)
  } else {
    (old @ledger).stage(object) == :parked
      and (old @ledger).is_oldest(object, id)
      and drops_oldest(old @ledger, @ledger, object)
  }

  if not @ledger.is_parked(object, id) { fail NotParked {} }
  @ledger.skip(object)
  if @ledger.stage(object) is not none { @scheduler.queue.push(object) }
}

// Returns when the next request may start, or none if that takes an event or a report.
pub fn Customer.next_start(self) -> Moment? {
  claim if @is_sound() and result is none { @is_busy_or_done() }
  claim if result is some(time) { time >= @scheduler.paused_until }

  @scheduler.next_start(@flights.size, @policy)
}

// Starts a request, if one may start now.
pub fn Customer.next_batch(edit self, now: Moment) -> Batch? {
  claim only_sends(old @ledger, @ledger)
  claim if (old self).has_evidence() { @keeps_fairly(old self) }
  claim if result is not none { now >= @scheduler.paused_until }
  claim if result is some(batch) {
    every message in batch.messages { may_go(old @ledger, message) }
  }

  claim if result is some(batch) {
    @has_started(old self, batch)
  } else {
    identical(self, old self)
  }

  if now < try @next_start() { return none }

  @requests_made += 1
  number = @requests_made
  (role, objects) = @scheduler.start(number, now, @policy)
  keeps = role is :retry(suspect) and suspect.must_keep(@policy)
  proof if role is :retry(suspect) { earns_keeping(suspect, @history, @policy) }
  var messages = List<Message>()
  for at, object in objects {
    invariant only_sends(old @ledger, @ledger)
    invariant if (old self).has_evidence() { @keeps_fairly(old self) }
    invariant messages.size == at and every i in 0..at { messages[i].object == objects[i] }
    invariant every i in 0..at { @ledger.stage(objects[i]) == :in_flight }
    invariant every other: Text {
      @ledger.stage(other) == (old @ledger).stage(other) or is_about(messages, other)
    }

    invariant every message in messages { may_go(old @ledger, message) }
    invariant are_distinct(messages)

    id = @ledger.send(object, keeps)
    messages.push(Message { object, id })
  }

  @flights[number] = Flight(role, messages, @scheduler.newest_accepted)
  Batch { number, messages }
}

pub fn Customer.report(edit self, number: Int, outcome: Outcome, now: Moment) -> Settled
    fails UnknownRequest | InvalidOutcome {
  proved require @knows_requests() and @has_evidence()
  claim if succeeds and result.parked is some(message) { @may_park(message) }
  claim if succeeds and (old self).request(number) is some(sent) {
    settles(old @ledger, @ledger, sent, outcome, @policy.folds_updates, result)
  }

  claim (fails UnknownRequest) == ((old self).request(number) is none)
  claim succeeds == ((old self).request(number) is some(sent) and fits(outcome, sent))
  claim if fails { identical(self, old self) } else { @has_ended(old self, number) }
  claim if succeeds {
    @scheduler.paused_until == (old self).pause_after(outcome, now)
  }

  claim if not is_success(outcome) { only_folds(old @ledger, @ledger) }

  if outcome is :per_message(verdicts) and @flights.get(number) is some(reported) {
    if verdicts.size != reported.messages.size { fail InvalidOutcome {} }
  }

  flight = @flights.swap_remove(number) else fail UnknownRequest {}
  spec report = Report { number, messages: flight.messages, outcome, requests_made: @requests_made }
  @history = proof_only(@history + [report])
  prove every suspect: Suspect {
    if suspect.is_backed_by(old @history) { suspect.is_backed_by(@history) }
  } by {
    stays_backed(suspect, old @history, report)
  }

  prove @has_evidence() and flight.is_backed_by(@history, number)
  prove earlier(@history) == old @history

  overall = outcome.overall()
  settled = match outcome {
    :unavailable(_) => @postpone(number, flight, now)
    :per_message(verdicts) if verdicts.size > 1 => @sort_out(flight, verdicts, now)
    _ if overall == :accepted => @accept(flight.messages)
    _ if flight.messages.size > 1 => @split(flight)
    _ if overall == :rejected => @blame(flight, :rejected, now)
    else => @blame(flight, :failed, now)
  }

  has_parked = settled.parked is not none
  ended = Ended { number, flight, outcome, has_parked, requests_made: @requests_made }
  @scheduler.end(ended, now, @policy)
  settled
}

fn Customer.accept(edit self, messages: [Message]) -> Settled {
  proved require are_in_flight(@ledger, messages)
  proved require @has_evidence()
  claim @has_evidence()
  claim delivers(old @ledger, @ledger, messages) and result == Settled {}
  claim @has_landed(old self, messages)

  for at, message in messages {
    invariant delivers(old @ledger, @ledger, messages[..at])
    invariant every object: Text {
      if is_about(messages[..at], object) {
        @ledger.stage(object) is none
          or (@ledger.stage(object) == :waiting and @scheduler.queue.has(object))
      } else {
        @ledger.stage(object) == (old @ledger).stage(object)
      }
    }

    invariant every object: Text {
      if (old @scheduler.queue).has(object) { @scheduler.queue.has(object) }
    }

    @ledger.deliver(message.object)
    if @ledger.stage(message.object) is not none { @scheduler.queue.push(message.object) }
  }

  Settled {}
}

fn Customer.split(edit self, flight: Flight) -> Settled {
  proved require flight.messages.size > 1 and are_in_flight(@ledger, flight.messages)
  claim puts_back(old @ledger, @ledger, flight.messages, @policy.folds_updates, result.superseded)
  claim result.parked is none
  claim @has_landed(old self, flight.messages)

  @scheduler.queue.push_halves(flight.run())
  Settled { superseded: @release(flight.messages) }
}

// Handles the failure or rejection of a request that had one message.
fn Customer.blame(edit self, flight: Flight, verdict: Verdict, now: Moment) -> Settled {
  proved require are_in_flight(@ledger, flight.messages)
  proved require @has_evidence() and @has_just_judged(flight, [verdict]) and verdict != :accepted
  spec sent = flight.messages

  claim settles(old @ledger, @ledger, sent, :failed, @policy.folds_updates, result)
  claim if result.parked is some(parked) { @may_park(parked) }
  claim @has_landed(old self, sent)
  claim @has_evidence()

  [message] = flight.messages else panic("a request has a message")
  (suspect, is_confirmed) = @accuse(flight, 0, verdict, now)
  will_be_superseded = @policy.folds_updates and @ledger.is_obsolete(message.object)
  if (is_confirmed or suspect.strikes >= @policy.strikes_to_park) and not will_be_superseded {
    proof if not is_confirmed {
      strikes_remain(
        @history,
        @history,
        subject_of(message),
        suspect.strikes,
        @policy.strikes_to_park,
      )
    }

    @ledger.park(message.object)
    return Settled { parked: message }
  }

  @scheduler.suspects.push(suspect)
  Settled { superseded: @release(flight.messages) }
}

// Handles a batch that has a verdict for each message. A suspect is never in a batch, so these are
// first failures, which park nothing.
fn Customer.sort_out(edit self, flight: Flight, verdicts: [Verdict], now: Moment) -> Settled {
  proved require are_in_flight(@ledger, flight.messages)
  proved require @has_evidence() and @has_just_judged(flight, verdicts)
  spec sent = flight.messages
  spec may_fold = (old @policy).folds_updates

  claim sorts_out(old @ledger, @ledger, sent, verdicts, may_fold, result.superseded)
  claim if not verdicts.has(:accepted) { only_folds(old @ledger, @ledger) }
  claim result.parked is none
  claim @has_landed(old self, sent)
  claim @has_evidence()

  var superseded = List<Message>()
  for at, message in flight.messages {
    invariant sorts_out(old @ledger, @ledger, sent[..at], verdicts[..at], may_fold, superseded)
    invariant if not verdicts.has(:accepted) { only_folds(old @ledger, @ledger) }
    invariant @has_landed(old self, sent[..at])
    invariant @has_evidence()

    if verdicts[at] is :accepted {
      _ = @accept([message])
      continue
    }

    (suspect, _) = @accuse(flight, at, verdicts[at], now)
    @scheduler.suspects.push(suspect)
    superseded.append(@release([message]))
  }

  Settled { superseded }
}

// Returns one of the request's messages as a suspect, with this failure or rejection on its record,
// and whether that confirms an earlier rejection.
fn Customer.accuse(
  self,
  flight: Flight,
  at: Size,
  verdict: Verdict,
  now: Moment,
) -> (Suspect, Bool) {
  proved require at < flight.messages.size and verdict != :accepted
  proved require @has_just_reported(flight) and @latest_verdict(at) == verdict
  claim result.0.object == flight.messages[at].object and result.0.is_backed_by(@history)
  claim if result.1 { is_rejected_again(@history, subject_of(flight.messages[at])) }

  message = flight.messages[at]
  attempt = Attempt {
    id: message.id,
    newest_accepted: flight.newest_accepted,
    requests_made: @requests_made,
    is_rejection: verdict is :rejected,
  }

  var suspect = flight.suspect(message)
  is_confirmed = suspect.is_confirmed_by(attempt)
  suspect.record(attempt, now, @policy)
  proof gives_verdict(@history[@history.size - 1], at, verdict)
  (suspect, is_confirmed)
}

// Handles a request that was turned away, which blames no message.
fn Customer.postpone(edit self, number: Int, flight: Flight, now: Moment) -> Settled {
  proved require are_in_flight(@ledger, flight.messages) and @has_evidence()
  proved require if flight.role is :retry(retried) { retried.is_backed_by(@history) }
  spec sent = flight.messages

  claim puts_back(old @ledger, @ledger, sent, @policy.folds_updates, result.superseded)
  claim result.parked is none
  claim @has_landed(old self, sent)
  claim @has_evidence()

  // Mixed with new messages, a bad one might never be narrowed down, so a half stays apart. One
  // with a single message joins the suspects, where it can't hold up the queue.
  match flight.role {
    :fresh(_) => @scheduler.queue.postpone(flight.objects(), number)
    :narrowing(_) if flight.messages.size > 1 => @scheduler.queue.push_half(flight.run())
    :narrowing(_) | :retry(_) =>
      @scheduler.suspects.postpone(flight.suspect(flight.messages[0]), now, @requests_made)
  }

  Settled { superseded: @release(flight.messages) }
}

// Puts messages back in the ledger, and returns those that newer updates have superseded.
fn Customer.release(edit self, messages: [Message]) -> List<Message> {
  proved require are_in_flight(@ledger, messages)
  claim puts_back(old @ledger, @ledger, messages, @policy.folds_updates, result)

  var superseded = List<Message>()
  for at, message in messages {
    invariant puts_back(old @ledger, @ledger, messages[..at], @policy.folds_updates, superseded)
    invariant only_folds(old @ledger, @ledger)
    invariant every object: Text {
      @ledger.stage(object)
        == if is_about(messages[..at], object) { :waiting } else { (old @ledger).stage(object) }
    }

    if @ledger.release(message.object, @policy.folds_updates) { superseded.push(message) }
  }

  superseded
}

// The message is its object's oldest unresolved event, and is neither in flight nor parked.
pub spec fn may_go(ledger: Ledger, message: Message) -> Bool {
  ledger.is_oldest(message.object, message.id) and ledger.stage(message.object) == :waiting
}

// The messages of a request that has been made, and has yet to be reported.
pub spec fn Customer.request(self, number: Int) -> List<Message>? { @flights.get(number)?.messages }

pub spec fn Customer.requests_in_flight(self) -> Int { @flights.size }

// The batch has the next number, and is the only new request. It's within the policy's limits.
pub spec fn Customer.has_started(self, before: Customer, batch: Batch) -> Bool {
  batch.number == before.requests_made + 1
    and @requests_made == batch.number
    and @request(batch.number) == batch.messages
    and (every other: Int {
      other == batch.number or @request(other) == before.request(other)
    })
    and 1 <= batch.messages.size <= before.policy.max_batch
    and @requests_in_flight() <= before.policy.max_requests
}

// That request isn't in flight, and the others are as they were.
pub spec fn Customer.has_ended(self, before: Customer, number: Int) -> Bool {
  @requests_made == before.requests_made and every other: Int {
    @request(other) == if other == number { none } else { before.request(other) }
  }
}

// Each message of a request is its object's oldest event, and is in flight in that request alone.
pub spec fn Customer.knows_requests(self) -> Bool {
  (every number, flight in @flights {
    number <= @requests_made and are_in_flight(@ledger, flight.messages)
  })
    and every number, flight in @flights {
      every other_number, other in @flights {
        number == other_number
          or every message in flight.messages { not is_about(other.messages, message.object) }
      }
    }
}

pub spec fn are_in_flight(ledger: Ledger, messages: [Message]) -> Bool {
  are_distinct(messages) and every message in messages {
    ledger.is_oldest(message.object, message.id) and ledger.stage(message.object) == :in_flight
  }
}

spec fn are_distinct(messages: [Message]) -> Bool {
  every i in 0..messages.size {
    every j in 0..i { messages[j].object != messages[i].object }
  }
}

// The latest report isn't the message's first failure. The reports give it as many strikes as the
// policy asks for, or else it has been rejected again by a server that was shown to work.
pub spec fn Customer.may_park(self, message: Message) -> Bool {
  event = subject_of(message)
  (any report in earlier(@history) { report.is_lone_failure(event) })
    and (is_rejected_again(@history, event)
      or any next: Int { has_strikes(@history, event, @policy.strikes_to_park, next) })
}

// They give that many to the object, if its events are taken as one.
pub spec fn Customer.may_keep(self, object: Str) -> Bool {
  any next: Int {
    has_strikes(@history, Subject { object }, @policy.strikes_to_park, next)
  }
}

// Each update that has become kept was one that could be.
pub spec fn Customer.keeps_fairly(self, before: Customer) -> Bool {
  every object: Text {
    if @ledger.is_kept(object) { before.ledger.is_kept(object) or before.may_keep(object) }
  }
}

// The reports bear out every strike, and every success that a strike could come to rest on.
pub spec fn Customer.has_evidence(self) -> Bool {
  (@scheduler.newest_accepted == 0
      or was_accepted(@history, @scheduler.newest_accepted, @requests_made + 1))
    and (every suspect: Suspect {
      if @scheduler.suspects.has(suspect) { suspect.is_backed_by(@history) }
    })
    and every number, flight in @flights { flight.is_backed_by(@history, number) }
}

// The latest report is this request's, and gives its messages these verdicts.
spec fn Customer.has_just_judged(self, flight: Flight, verdicts: [Verdict]) -> Bool {
  @has_just_reported(flight)
    and verdicts.size == flight.messages.size
    and every at in 0..verdicts.size { @latest_verdict(at) == verdicts[at] }
}

spec fn Customer.latest_verdict(self, at: Int) -> Verdict? { (try @history.last()).verdict_on(at) }

// The latest report is this request's.
spec fn Customer.has_just_reported(self, flight: Flight) -> Bool {
  @history.last() is some(report)
    and report.messages == flight.messages
    and report.requests_made == @requests_made
    and flight.is_backed_by(earlier(@history), report.number)
    and flight.is_backed_by(@history, report.number)
}

// When the pause ends, once this outcome is reported. It's never sooner than it was.
pub spec fn Customer.pause_after(self, outcome: Outcome, now: Moment) -> Moment {
  :unavailable(asked) = outcome else return @scheduler.paused_until
  max(@scheduler.paused_until, now + min(max(asked, @policy.first_delay), @policy.max_delay))
}

// A request has yet to be reported, or else every object with unresolved events is parked.
pub spec fn Customer.is_busy_or_done(self) -> Bool {
  @flights.size > 0 or every object: Text { @ledger.stage(object) is none | some(:parked) }
}

// Nothing has been forgotten, and nothing waits for a request that isn't in flight.
pub spec fn Customer.is_sound(self) -> Bool {
  (every object: Text {
    if @ledger.stage(object) == :waiting { @scheduler.has(object) }
  })
    and (every object: Text {
      if @ledger.stage(object) == :in_flight { @is_flying(object) }
    })
    and (every number, _ in @flights { number <= @requests_made })
    and @scheduler.waits_only_for(@flights)
}

// These messages' objects are no longer in flight, and are lined up if they have to be.
spec fn Customer.has_landed(self, before: Customer, messages: [Message]) -> Bool {
  every object: Text {
    if is_about(messages, object) {
      @ledger.stage(object) != :in_flight
        and if @ledger.stage(object) == :waiting { @scheduler.has(object) }
    } else {
      @ledger.stage(object) == before.ledger.stage(object)
        and if before.scheduler.has(object) { @scheduler.has(object) }
    }
  }
}

spec fn Customer.is_flying(self, object: Str) -> Bool {
  any _, flight in @flights { is_about(flight.messages, object) }
}

pub spec fn is_about(messages: [Message], object: Str) -> Bool {
  any message in messages { message.object == object }
}
