// One customer's events and requests. It starts the requests that its scheduler picks, and settles
// their messages in its ledger as they're reported.

part settling, customer_specs

must only panic explicitly

import ./changes { delivers, fits, is_success, puts_back, settles, sorts_out }
import ./flight { Flight }
import ./history {
  Report, Subject, earlier, gives_verdict, has_strikes, is_rejected_again, strikes_remain,
  subject_of, was_accepted,
}
import ./lane { Entry }
import ./ledger { Ledger, OutOfOrder, Superseded, drops_oldest, only_folds, only_sends }
import ./policy { ValidPolicy }
import ./scheduler { Ended, Scheduler }
import ./suspect { Attempt, Suspect, earns_keeping, stays_backed }
import ./types {
  Batch, InvalidOutcome, Message, NotParked, Outcome, Settled, UnknownRequest, Verdict,
}

pub type Customer {
  pub readonly policy: ValidPolicy,
  pub readonly ledger: Ledger = Ledger(),
  pub readonly scheduler: Scheduler = Scheduler(),
  flights: Map<Int, Flight> = Map(),  // By request number.
  pub readonly requests_made: Size = 0,
  pub readonly history: ProofOnly<List<Report>> = proof_only([]),  // Every report so far.
}
  claim every method except [report, accept, sort_out, skip] { only_folds(old @ledger, @ledger) }
  claim every method except [report] { @scheduler.paused_until == old @scheduler.paused_until }
  claim every pub method except [next_batch, report] { identical(@flights, old @flights) }
  claim every pub method {
    if (old self).is_sound() { @is_sound() }
  }

  claim every pub method {
    if (old self).knows_requests() { @knows_requests() }
  }

  claim every pub method {
    if (old self).has_evidence() { @has_evidence() }
  }

pub fn Customer.new(policy: ValidPolicy) -> Customer {
  claim result.is_sound() and result.knows_requests() and result.has_evidence()

  Customer { policy }
}

pub fn Customer.set_policy(edit self, policy: ValidPolicy) { @policy = policy }

// Adds an event. If that frees a parked object, the object starts afresh, as after `retry`.
pub fn Customer.add(edit self, object: Str, entry: Entry) -> Superseded fails OutOfOrder {
  is_new = @ledger.stage(object) is none
  superseded = @ledger.add(object, entry, @policy)
  if is_new or superseded.parked is not none { @scheduler.queue.push(object) }
  superseded
}

// Gives a parked event a fresh start. Returns true if a newer update supersedes it instead.
pub fn Customer.retry(edit self, object: Str, id: Int) -> Bool fails NotParked {
  if not @ledger.is_parked(object, id) { fail NotParked {} }
  @scheduler.queue.push(object)
  @ledger.release(object, @policy.folds_updates)
}

pub fn Customer.skip(edit self, object: Str, id: Int) fails NotParked {
  claim if fails {
    identical(self, old self)
  } else {
    (old @ledger).stage(object) == :parked
      and (old @ledger).is_oldest(object, id)
      and drops_oldest(old @ledger, @ledger, object)
  }

  if not @ledger.is_parked(object, id) { fail NotParked {} }
  @ledger.skip(object)
  if @ledger.stage(object) is not none { @scheduler.queue.push(object) }
}

// Returns when the next request may start, or none if that takes an event or a report.
pub fn Customer.next_start(self) -> Moment? {
  claim if @is_sound() and result is none { @is_busy_or_done() }
  claim if result is some(time) { time >= @scheduler.paused_until }

  @scheduler.next_start(@flights.size, @policy)
}

// Starts a request, if one may start now.
pub fn Customer.next_batch(edit self, now: Moment) -> Batch? {
  claim only_sends(old @ledger, @ledger)
  claim if (old self).has_evidence() { @keeps_fairly(old self) }
  claim if result is not none { now >= @scheduler.paused_until }
  claim if result is some(batch) {
    every message in batch.messages { may_go(old @ledger, message) }
  }

  claim if result is some(batch) {
    @has_started(old self, batch)
  } else {
    identical(self, old self)
  }

  if now < try @next_start() { return none }

  @requests_made += 1
  number = @requests_made
  (role, objects) = @scheduler.start(number, now, @policy)
  keeps = role is :retry(suspect) and suspect.must_keep(@policy)
  proof if role is :retry(suspect) { earns_keeping(suspect, @history, @policy) }
  var messages = List<Message>()
  for at, object in objects {
    invariant only_sends(old @ledger, @ledger)
    invariant if (old self).has_evidence() { @keeps_fairly(old self) }
    invariant messages.size == at and every i in 0..at { messages[i].object == objects[i] }
    invariant every i in 0..at { @ledger.stage(objects[i]) == :in_flight }
    invariant every other: Text {
      @ledger.stage(other) == (old @ledger).stage(other) or is_about(messages, other)
    }

    invariant every message in messages { may_go(old @ledger, message) }
    invariant are_distinct(messages)

    id = @ledger.send(object, keeps)
    messages.push(Message { object, id })
  }

  @flights[number] = Flight(role, messages, @scheduler.newest_accepted)
  Batch { number, messages }
}

pub fn Customer.report(edit self, number: Int, outcome: Outcome, now: Moment) -> Settled
    fails UnknownRequest | InvalidOutcome {
  proved require @knows_requests() and @has_evidence()
  claim if succeeds and result.parked is some(message) { @may_park(message) }
  claim if succeeds and (old self).request(number) is some(sent) {
    settles(old @ledger, @ledger, sent, outcome, @policy.folds_updates, result)
  }

  claim (fails UnknownRequest) == ((old self).request(number) is none)
  claim succeeds == ((old self).request(number) is some(sent) and fits(outcome, sent))
  claim if fails { identical(self, old self) } else { @has_ended(old self, number) }
  claim if succeeds {
    @scheduler.paused_until == (old self).pause_after(outcome, now)
  }

  claim if not is_success(outcome) { only_folds(old @ledger, @ledger) }

  if outcome is :per_message(verdicts) and @flights.get(number) is some(reported) {
    if verdicts.size != reported.messages.size { fail InvalidOutcome {} }
  }

  flight = @flights.swap_remove(number) else fail UnknownRequest {}
  spec report = Report { number, messages: flight.messages, outcome, requests_made: @requests_made }
  @history = proof_only(@history + [report])
  prove every suspect: Suspect {
    if suspect.is_backed_by(old @history) { suspect.is_backed_by(@history) }
  } by {
    stays_backed(suspect, old @history, report)
  }

  prove @has_evidence() and flight.is_backed_by(@history, number)
  prove earlier(@history) == old @history

  verdict = outcome.overall()
  settled = match outcome {
    :unavailable(_) => @postpone(number, flight, now)
    :per_message(verdicts) if verdicts.size > 1 => @sort_out(flight, verdicts, now)
    _ if verdict == :accepted => @accept(flight.messages)
    _ if flight.messages.size > 1 => @split(flight)
    _ if verdict == :rejected => @blame(flight, :rejected, now)
    else => @blame(flight, :failed, now)
  }

  has_parked = settled.parked is not none
  ended = Ended { number, flight, outcome, verdict, has_parked, requests_made: @requests_made }
  @scheduler.end(ended, now, @policy)
  settled
}
