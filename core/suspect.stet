// The evidence against a message that has failed in a request of its own.
//
// A failure alone shows nothing, since the server may be broken. It's a *strike* only if the server
// accepted some other request that was made after this message's previous failure, and before this
// attempt. An outage that caused the previous failure was over by then.

must only panic explicitly

import ./policy { Policy }

pub type Suspect {
  pub readonly object: Text,
  pub readonly due: Moment = Moment.epoch(),  // When it may be tried again.
  pub readonly strikes: Size = 0,
  failures: Size = 0,
  last_failure: Failure? = none,
}

// Requests with numbers above `requests_made` were made after this failure.
data Failure { id: Int, requests_made: Int }

// One failed attempt to send a suspect's object.
pub data Attempt {
  id: Int,               // The event that was sent.
  newest_accepted: Int,  // The highest request number that had been accepted when it was sent.
  requests_made: Int,    // When it failed.
}

pub fn Suspect.new(object: Str) -> Suspect {
  claim result.object == object and result.strikes == 0

  Suspect { object }
}

pub fn Suspect.record(edit self, attempt: Attempt, now: Moment, policy: Policy) {
  claim @object == old @object
  claim @strikes <= old @strikes + 1
  claim if @strikes > old @strikes {
    old @last_failure is some(last)
      and last.id == attempt.id
      and attempt.newest_accepted > last.requests_made
  }

  // An update that has replaced the suspect keeps its delay, but doesn't inherit its strikes.
  if @last_failure is some(last) and last.id == attempt.id {
    if attempt.newest_accepted > last.requests_made { @strikes += 1 }
  } else {
    @strikes = 0
  }

  @last_failure = Failure { id: attempt.id, requests_made: attempt.requests_made }
  @failures += 1
  @due = now + policy.delay_after(@failures)
}

// Moves the suspect behind the others that are due, after an attempt that showed nothing.
pub fn Suspect.postpone(edit self, now: Moment) {
  claim @object == old @object and @strikes == old @strikes

  @due = now
}

pub fn is_due_sooner(a: Suspect, b: Suspect) -> Bool {
  (a.due, a.object[..]) < (b.due, b.object[..])
}
