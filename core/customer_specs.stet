// The terms in which the claims about a customer are written. No code uses them.

part of customer

// The message is its object's oldest unresolved event, and is neither in flight nor parked.
pub spec fn may_go(ledger: Ledger, message: Message) -> Bool {
  ledger.is_oldest(message.object, message.id) and ledger.stage(message.object) == :waiting
}

// The messages of a request that has been made, and has yet to be reported.
pub spec fn Customer.request(self, number: Int) -> List<Message>? { @flights.get(number)?.messages }

pub spec fn Customer.requests_in_flight(self) -> Int { @flights.size }

// The batch has the next number, and is the only new request. It's within the policy's limits.
pub spec fn Customer.has_started(self, before: Customer, batch: Batch) -> Bool {
  batch.number == before.requests_made + 1
    and @requests_made == batch.number
    and @request(batch.number) == batch.messages
    and (every other: Int {
      other == batch.number or @request(other) == before.request(other)
    })
    and 1 <= batch.messages.size <= before.policy.max_batch
    and @requests_in_flight() <= before.policy.max_requests
}

// That request isn't in flight, and the others are as they were.
pub spec fn Customer.has_ended(self, before: Customer, number: Int) -> Bool {
  @requests_made == before.requests_made and every other: Int {
    @request(other) == if other == number { none } else { before.request(other) }
  }
}

// Each message of a request is its object's oldest event, and is in flight in that request alone.
pub spec fn Customer.knows_requests(self) -> Bool {
  (every number, flight in @flights {
    number <= @requests_made and are_in_flight(@ledger, flight.messages)
  })
    and every number, flight in @flights {
      every other_number, other in @flights {
        number == other_number
          or every message in flight.messages { not is_about(other.messages, message.object) }
      }
    }
}

pub spec fn are_in_flight(ledger: Ledger, messages: [Message]) -> Bool {
  are_distinct(messages) and every message in messages {
    ledger.is_oldest(message.object, message.id) and ledger.stage(message.object) == :in_flight
  }
}

spec fn are_distinct(messages: [Message]) -> Bool {
  every i in 0..messages.size {
    every j in 0..i { messages[j].object != messages[i].object }
  }
}

// The latest report isn't the message's first failure. The reports give it as many strikes as the
// policy asks for, or else it has been rejected again by a server that was shown to work.
pub spec fn Customer.may_park(self, message: Message) -> Bool {
  event = subject_of(message)
  (any report in earlier(@history) { report.is_lone_failure(event) })
    and (is_rejected_again(@history, event)
      or any next: Int { has_strikes(@history, event, @policy.strikes_to_park, next) })
}

// They give that many to the object, if its events are taken as one.
pub spec fn Customer.may_keep(self, object: Str) -> Bool {
  any next: Int {
    has_strikes(@history, Subject { object }, @policy.strikes_to_park, next)
  }
}

// Each update that has become kept was one that could be.
pub spec fn Customer.keeps_fairly(self, before: Customer) -> Bool {
  every object: Text {
    if @ledger.is_kept(object) { before.ledger.is_kept(object) or before.may_keep(object) }
  }
}

// The reports bear out every strike, and every success that a strike could come to rest on.
pub spec fn Customer.has_evidence(self) -> Bool {
  (@scheduler.newest_accepted == 0
      or was_accepted(@history, @scheduler.newest_accepted, @requests_made + 1))
    and (every suspect: Suspect {
      if @scheduler.suspects.has(suspect) { suspect.is_backed_by(@history) }
    })
    and every number, flight in @flights { flight.is_backed_by(@history, number) }
}

// The latest report is this request's, and gives its messages these verdicts.
spec fn Customer.has_just_judged(self, flight: Flight, verdicts: [Verdict]) -> Bool {
  @has_just_reported(flight)
    and verdicts.size == flight.messages.size
    and every at in 0..verdicts.size { @latest_verdict(at) == verdicts[at] }
}

spec fn Customer.latest_verdict(self, at: Int) -> Verdict? { (try @history.last()).verdict_on(at) }

// The latest report is this request's.
spec fn Customer.has_just_reported(self, flight: Flight) -> Bool {
  @history.last() is some(report)
    and report.messages == flight.messages
    and report.requests_made == @requests_made
    and flight.is_backed_by(earlier(@history), report.number)
    and flight.is_backed_by(@history, report.number)
}

// When the pause ends, once this outcome is reported. It's never sooner than it was.
pub spec fn Customer.pause_after(self, outcome: Outcome, now: Moment) -> Moment {
  :unavailable(asked) = outcome else return @scheduler.paused_until
  max(@scheduler.paused_until, now + min(max(asked, @policy.first_delay), @policy.max_delay))
}

// A request has yet to be reported, or else every object with unresolved events is parked.
pub spec fn Customer.is_busy_or_done(self) -> Bool {
  @flights.size > 0 or every object: Text { @ledger.stage(object) is none | some(:parked) }
}

// Nothing has been forgotten, and nothing waits for a request that isn't in flight.
pub spec fn Customer.is_sound(self) -> Bool {
  (every object: Text {
    if @ledger.stage(object) == :waiting { @scheduler.has(object) }
  })
    and (every object: Text {
      if @ledger.stage(object) == :in_flight { @is_flying(object) }
    })
    and (every number, _ in @flights { number <= @requests_made })
    and @scheduler.waits_only_for(@flights)
}

// These messages' objects are no longer in flight, and are lined up if they have to be.
spec fn Customer.has_landed(self, before: Customer, messages: [Message]) -> Bool {
  every object: Text {
    if is_about(messages, object) {
      @ledger.stage(object) != :in_flight
        and if @ledger.stage(object) == :waiting { @scheduler.has(object) }
    } else {
      @ledger.stage(object) == before.ledger.stage(object)
        and if before.scheduler.has(object) { @scheduler.has(object) }
    }
  }
}

spec fn Customer.is_flying(self, object: Str) -> Bool {
  any _, flight in @flights { is_about(flight.messages, object) }
}

pub spec fn is_about(messages: [Message], object: Str) -> Bool {
  any message in messages { message.object == object }
}
