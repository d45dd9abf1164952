// A *suspect* is a message that's retried alone, with the evidence against it. It has failed or
// been rejected, in a request of its own or by its own result in a batch. Or else it was turned
// away by itself while a batch was being narrowed down, and there's nothing against it yet.
//
// A failure alone shows nothing, since the server may be broken. It's a *strike* only if the server
// accepted another request between this message's last strike (or first failure) and this attempt.
// An outage that caused that earlier failure was over by then.
//
// An update is parked only on its own strikes, but newer ones may replace it before it has enough.
// So the object has a count too, as if its updates were one message, which says when to keep one.
//
// A rejection is a failure too, but says more. A second one is enough to park the message, if the
// server has been shown to work since the first.

must only panic explicitly

import ./history { Report, Subject, has_strikes, strikes_remain, was_rejected }
import ./policy { Policy, ValidPolicy }

pub type Suspect {
  pub readonly object: Text,
  pub readonly due: Moment = Moment.epoch(),  // When it may be tried again.
  pub readonly strikes: Size = 0,
  pub readonly failures: Size = 0,
  mark: Mark? = none,
  object_strikes: Size = 0,
  object_mark: Size = 0,  // The requests that had been made by its last strike or first failure.
}

// An event's last strike or first failure. Requests numbered above `requests_made` came after it.
data Mark {
  id: Int,
  requests_made: Size,

  // Set by its first rejection. A success that's numbered above this shows that the server works.
  rejection: Size? = none,
}

// One failed attempt to send a suspect's object.
pub data Attempt {
  id: Int,               // The event that was sent.
  newest_accepted: Int,  // The highest request number that had been accepted when it was sent.
  requests_made: Size,   // When it failed.
  is_rejection: Bool = false,
}

pub fn Suspect.new(object: Str) -> Suspect {
  claim result.object == object and result.strikes == 0

  Suspect { object }
}

pub fn Suspect.record(edit self, attempt: Attempt, now: Moment, policy: Policy) {
  claim @object == old @object

  // The delay grows with every failure of the object, whichever of its events was sent.
  claim @failures == old @failures + 1 and @due == now + policy.delay_after(@failures)

  claim @strikes <= old @strikes + 1
  claim if @strikes > old @strikes {
    old @mark is some(mark)
      and mark.id == attempt.id
      and attempt.newest_accepted > mark.requests_made
  }

  rejection = if attempt.is_rejection { attempt.requests_made } else { none }
  if edit @mark is some(mark) and mark.id == attempt.id {
    if mark.rejection is none { mark.rejection = rejection }
    if attempt.newest_accepted > mark.requests_made {
      @strikes += 1
      mark.requests_made = attempt.requests_made
    }
  } else {
    // An update that has replaced the suspect takes its delay, but not its strikes or rejections.
    @strikes = 0
    @mark = Mark { id: attempt.id, requests_made: attempt.requests_made, rejection }
  }

  if @failures == 0 {
    @object_mark = attempt.requests_made
  } else if attempt.newest_accepted > @object_mark {
    @object_strikes += 1
    @object_mark = attempt.requests_made
  }

  @failures += 1
  @due = now + policy.delay_after(@failures)
}

// Returns true if the attempt, which has yet to be recorded, is its event's rejection by a server
// that has been shown to work since it first rejected that event.
pub fn Suspect.is_confirmed_by(self, attempt: Attempt) -> Bool {
  attempt.is_rejection
    and @mark is some(mark)
    and mark.id == attempt.id
    and mark.rejection is some(number)
    and attempt.newest_accepted > number
}

// Returns true if the update that's sent next has to be kept.
pub fn Suspect.must_keep(self, policy: Policy) -> Bool { @object_strikes >= policy.strikes_to_park }

// Returns true if an attempt that starts now could leave it with enough strikes to be parked.
pub fn Suspect.is_on_last_chance(self, newest_accepted: Int, policy: ValidPolicy) -> Bool {
  would_strike = @mark is some(mark) and newest_accepted > mark.requests_made
  @strikes >= if would_strike { policy.strikes_to_park - 1 } else { policy.strikes_to_park }
}

// Moves the suspect behind the others that are due, after an attempt that showed nothing.
pub fn Suspect.postponed(take self, now: Moment) -> Suspect {
  claim identical(result, Suspect { ..old self, due: now })

  @due = now
  self
}

pub fn is_due_sooner(a: Suspect, b: Suspect) -> Bool {
  (a.due, a.object[..]) < (b.due, b.object[..])
}

// The reports bear out its strikes and its rejection.
pub spec fn Suspect.is_backed_by(self, history: [Report]) -> Bool {
  (if @mark is some(mark) {
    event = Subject { object: @object, id: mark.id }
    has_strikes(history, event, @strikes, mark.requests_made + 1)
      and if mark.rejection is some(number) { was_rejected(history, event, number + 1) }
  })
    and if @failures == 0 {
      @object_strikes == 0
    } else {
      has_strikes(history, Subject { object: @object }, @object_strikes, @object_mark + 1)
    }
}

pub proof fn stays_backed(suspect: Suspect, history: [Report], report: Report) {
  require suspect.is_backed_by(history)

  claim suspect.is_backed_by(history + [report])

  if suspect.mark is some(mark) {
    event = Subject { object: suspect.object, id: mark.id }
    strikes_remain(history, history + [report], event, suspect.strikes, suspect.strikes)
  }

  object = Subject { object: suspect.object }
  strikes_remain(
    history,
    history + [report],
    object,
    suspect.object_strikes,
    suspect.object_strikes,
  )
}

// The reports bear out the strikes that it takes to keep an update.
pub proof fn earns_keeping(suspect: Suspect, history: [Report], policy: ValidPolicy) {
  spec object = Subject { object: suspect.object }

  claim if suspect.is_backed_by(history) and suspect.must_keep(policy) {
    has_strikes(history, object, policy.strikes_to_park, suspect.object_mark + 1)
  }

  if suspect.must_keep(policy) {
    strikes_remain(history, history, object, suspect.object_strikes, policy.strikes_to_park)
  }
}
