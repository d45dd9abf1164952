// Slows a stream of requests down while they fail. After a failure, requests go one at a time, as
// probes. The first goes at once, since the fault may have been a message's, and the rest back off.

must only panic explicitly

import ./policy { Policy, ValidPolicy }

// The earliest Moment. What's due then is due whatever the service's clock says.
pub const at_once = Moment.checked_from_micros(-(1 << 59)) else panic("that's a Moment")

pub type Pace {
  pub readonly failures: Size = 0,                // In a row.
  pub readonly may_be_bad_message: Bool = false,  // One of those may have been a message's fault.
  failing_since: Moment = at_once,                // When the first of those was reported.
  resume_at: Moment = at_once,
  pub readonly probe: Int? = none,  // The number of the probe that's in flight.
  last_probe_size: Size? = none,
}

pub fn Pace.new() -> Pace { Pace {} }

// Returns when the next request may start, or none if it has to wait for a probe's result.
pub fn Pace.next_start(self) -> Moment? {
  if @probe is none { @resume_at } else { none }
}

// Returns the most messages to send, while none may be at fault. A server with a rate limit turns
// requests away after nearly every success, so batches stay whole for the longest delay. Then they
// halve, in case what it limits is the number of messages. The first probe is always whole, and
// a failed batch's halves don't wait, since they're being narrowed down anyway.
pub fn Pace.batch_limit(self, is_narrowing: Bool, now: Moment, policy: ValidPolicy) -> Int {
  size = @last_probe_size else return policy.max_batch
  if not is_narrowing and now < @failing_since + policy.max_delay { return policy.max_batch }
  (size / 2).clamp(1, policy.max_batch)
}

pub fn Pace.start(edit self, request: Int, size: Size) {
  if @failures == 0 { return }
  @probe = request
  @last_probe_size = size
}

// Ends a request that says nothing about the pace. If it was the probe, the next may go at once.
pub fn Pace.pass_over(edit self, request: Int) {
  if @probe == request { @probe = none }
}

// Ends a request that the server looked at and didn't accept, so a message may be at fault.
pub fn Pace.record_failure(edit self, request: Int, now: Moment, policy: Policy) {
  @may_be_bad_message = true
  @back_off(request, now, policy)
}

// Slows the stream after a request, without suspecting its messages.
pub fn Pace.back_off(edit self, request: Int, now: Moment, policy: Policy) {
  // Requests that were in flight together count as one failure.
  if @failures > 0 and @probe != request { return }

  if @failures == 0 { @failing_since = now }
  @resume_at = if @failures == 0 { at_once } else { now + policy.delay_after(@failures) }
  @failures += 1
  @probe = none
}

// Puts off the next probe until the other stream resumes, if probes are failing at the longest
// delay. One that's already due isn't put off, so the other stream can't hold it up for ever.
pub fn Pace.wait_for(edit self, other: Pace, now: Moment, policy: Policy) {
  is_slowest = policy.delay_after(@failures - 1) == policy.max_delay
  if @may_be_bad_message and is_slowest and now < @resume_at {
    @resume_at = max(@resume_at, other.resume_at)
  }
}
