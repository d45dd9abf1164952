// Delivers, parks or puts back the messages of a request that has been reported.

part of customer

fn Customer.accept(edit self, messages: [Message]) -> Settled {
  proved require are_in_flight(@ledger, messages)
  proved require @has_evidence()
  claim @has_evidence()
  claim delivers(old @ledger, @ledger, messages) and result == Settled {}
  claim @has_landed(old self, messages)

  for at, message in messages {
    invariant delivers(old @ledger, @ledger, messages[..at])
    invariant every object: Text {
      if is_about(messages[..at], object) {
        @ledger.stage(object) is none
          or (@ledger.stage(object) == :waiting and @scheduler.queue.has(object))
      } else {
        @ledger.stage(object) == (old @ledger).stage(object)
      }
    }

    invariant every object: Text {
      if (old @scheduler.queue).has(object) { @scheduler.queue.has(object) }
    }

    @ledger.deliver(message.object)
    if @ledger.stage(message.object) is not none { @scheduler.queue.push(message.object) }
  }

  Settled {}
}

fn Customer.split(edit self, flight: Flight) -> Settled {
  proved require flight.messages.size > 1 and are_in_flight(@ledger, flight.messages)
  claim puts_back(old @ledger, @ledger, flight.messages, @policy.folds_updates, result.superseded)
  claim result.parked is none
  claim @has_landed(old self, flight.messages)

  @scheduler.queue.push_halves(flight.run())
  Settled { superseded: @release(flight.messages) }
}

// Handles the failure or rejection of a request that had one message.
fn Customer.blame(edit self, flight: Flight, verdict: Verdict, now: Moment) -> Settled {
  proved require are_in_flight(@ledger, flight.messages)
  proved require @has_evidence() and @has_just_judged(flight, [verdict]) and verdict != :accepted
  spec sent = flight.messages

  claim settles(old @ledger, @ledger, sent, :failed, @policy.folds_updates, result)
  claim if result.parked is some(parked) { @may_park(parked) }
  claim @has_landed(old self, sent)
  claim @has_evidence()

  [message] = flight.messages else panic("a request has a message")
  (suspect, is_confirmed) = @accuse(flight, 0, verdict, now)
  will_be_superseded = @policy.folds_updates and @ledger.is_obsolete(message.object)
  if (is_confirmed or suspect.strikes >= @policy.strikes_to_park) and not will_be_superseded {
    proof if not is_confirmed {
      strikes_remain(
        @history,
        @history,
        subject_of(message),
        suspect.strikes,
        @policy.strikes_to_park,
      )
    }

    @ledger.park(message.object)
    return Settled { parked: message }
  }

  @scheduler.suspects.push(suspect)
  Settled { superseded: @release(flight.messages) }
}

// Handles a batch that has a verdict for each message. A suspect is never in a batch, so these are
// first failures, which park nothing.
fn Customer.sort_out(edit self, flight: Flight, verdicts: [Verdict], now: Moment) -> Settled {
  proved require are_in_flight(@ledger, flight.messages)
  proved require @has_evidence() and @has_just_judged(flight, verdicts)
  spec sent = flight.messages
  spec may_fold = (old @policy).folds_updates

  claim sorts_out(old @ledger, @ledger, sent, verdicts, may_fold, result.superseded)
  claim if not verdicts.has(:accepted) { only_folds(old @ledger, @ledger) }
  claim result.parked is none
  claim @has_landed(old self, sent)
  claim @has_evidence()

  var superseded = List<Message>()
  for at, message in flight.messages {
    invariant sorts_out(old @ledger, @ledger, sent[..at], verdicts[..at], may_fold, superseded)
    invariant if not verdicts.has(:accepted) { only_folds(old @ledger, @ledger) }
    invariant @has_landed(old self, sent[..at])
    invariant @has_evidence()

    if verdicts[at] is :accepted {
      _ = @accept([message])
      continue
    }

    (suspect, _) = @accuse(flight, at, verdicts[at], now)
    @scheduler.suspects.push(suspect)
    superseded.append(@release([message]))
  }

  Settled { superseded }
}

// Returns one of the request's messages as a suspect, with this failure or rejection on its record,
// and whether that confirms an earlier rejection.
fn Customer.accuse(
  self,
  flight: Flight,
  at: Size,
  verdict: Verdict,
  now: Moment,
) -> (Suspect, Bool) {
  proved require at < flight.messages.size and verdict != :accepted
  proved require @has_just_reported(flight) and @latest_verdict(at) == verdict
  claim result.0.object == flight.messages[at].object and result.0.is_backed_by(@history)
  claim if result.1 { is_rejected_again(@history, subject_of(flight.messages[at])) }

  message = flight.messages[at]
  attempt = Attempt {
    id: message.id,
    newest_accepted: flight.newest_accepted,
    requests_made: @requests_made,
    is_rejection: verdict is :rejected,
  }

  var suspect = flight.suspect(message)
  is_confirmed = suspect.is_confirmed_by(attempt)
  suspect.record(attempt, now, @policy)

  // The latest report is the evidence, against both the event and its object.
  proof gives_verdict(@history[@history.size - 1], at, verdict)
  (suspect, is_confirmed)
}

// Handles a request that was turned away, which blames no message.
fn Customer.postpone(edit self, number: Int, flight: Flight, now: Moment) -> Settled {
  proved require are_in_flight(@ledger, flight.messages) and @has_evidence()
  proved require if flight.role is :retry(retried) { retried.is_backed_by(@history) }
  spec sent = flight.messages

  claim puts_back(old @ledger, @ledger, sent, @policy.folds_updates, result.superseded)
  claim result.parked is none
  claim @has_landed(old self, sent)
  claim @has_evidence()

  // Mixed with new messages, a bad one might never be narrowed down, so a half stays apart. One
  // with a single message joins the suspects, where it can't hold up the queue.
  match flight.role {
    :fresh(_) => @scheduler.queue.postpone(flight.objects(), number)
    :narrowing(_) if flight.messages.size > 1 => @scheduler.queue.push_half(flight.run())
    :narrowing(_) | :retry(_) =>
      @scheduler.suspects.postpone(flight.suspect(flight.messages[0]), now, @requests_made)
  }

  Settled { superseded: @release(flight.messages) }
}

// Puts messages back in the ledger, and returns those that newer updates have superseded.
fn Customer.release(edit self, messages: [Message]) -> List<Message> {
  proved require are_in_flight(@ledger, messages)
  claim puts_back(old @ledger, @ledger, messages, @policy.folds_updates, result)

  var superseded = List<Message>()
  for at, message in messages {
    invariant puts_back(old @ledger, @ledger, messages[..at], @policy.folds_updates, superseded)
    invariant only_folds(old @ledger, @ledger)
    invariant every object: Text {
      @ledger.stage(object)
        == if is_about(messages[..at], object) { :waiting } else { (old @ledger).stage(object) }
    }

    if @ledger.release(message.object, @policy.folds_updates) { superseded.push(message) }
  }

  superseded
}
