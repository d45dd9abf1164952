// The pace of the queue's requests, which has two more rules than that of the retries.
//
// A rejection shows that the server is answering, so it ends the probing. That lasts until there
// have been so many that the server may be rejecting everything.
//
// After a request is turned away, the next goes alone, even if a success has ended the probing.
// Otherwise newer messages could beat it to a rate limit every time.

must only panic explicitly

import ./pace { Pace }
import ./policy { Policy }
import ./types { Verdict }

pub type QueuePace {
  pub readonly probing: Pace = Pace(),
  rejections: Size = 0,  // Since the last success.
  next_goes_alone: Bool = false,
  pub readonly lone_request: Int? = none,  // The number of the one that's in flight alone.
}

pub fn QueuePace.new() -> QueuePace { QueuePace {} }

// Returns when the next request may start, or none if it has to wait for another's result.
pub fn QueuePace.next_start(self) -> Moment? {
  if @lone_request is none { @probing.next_start() } else { none }
}

pub fn QueuePace.start(edit self, request: Int, size: Size) {
  @probing.start(request, size)
  if replace(edit @next_goes_alone, false) { @lone_request = request }
}

// Ends one of the queue's requests. It has no verdict if it was turned away.
pub fn QueuePace.end(edit self, request: Int, verdict: Verdict?, now: Moment, policy: Policy) {
  if @lone_request == request { @lone_request = none }
  match verdict {
    none => {
      @next_goes_alone = true
      @probing.back_off(request, now, policy)
    }
    some(:failed) => @probing.record_failure(request, now, policy)
    some(:rejected) => @record_rejection(request, now, policy)
    some(:accepted) => {}  // A success in either stream comes to `record_success`.
  }
}

fn QueuePace.record_rejection(edit self, request: Int, now: Moment, policy: Policy) {
  if @rejections < policy.max_rejections {
    @probing = Pace()
  } else {
    @probing.record_failure(request, now, policy)
  }

  @rejections += 1
}

pub fn QueuePace.record_success(edit self) {
  @probing = Pace()
  @rejections = 0
}

pub fn QueuePace.wait_for(edit self, retries: Pace, now: Moment, policy: Policy) {
  @probing.wait_for(retries, now, policy)
}
