// Slows a stream of requests down while they fail. After a failure, requests go one at a time, as
// probes. The first goes at once, since the fault may have been a message's, and the rest back off.

must only panic explicitly

import ./policy { Policy }

// The earliest Moment. What's due then is due whatever the service's clock says.
pub const at_once = Moment.checked_from_micros(-(1 << 59)) else panic("that's a Moment")

pub type Pace {
  pub readonly failures: Size = 0,  // In a row.
  resume_at: Moment = at_once,
  pub readonly probe: Int? = none,  // The number of the probe that's in flight.
}

pub fn Pace.new() -> Pace { Pace {} }

// Returns when the next request may start, or none if it has to wait for a probe's result.
pub fn Pace.next_start(self) -> Moment? {
  if @probe is none { @resume_at } else { none }
}

pub fn Pace.start(edit self, request: Int) {
  if @failures > 0 { @probe = request }
}

pub fn Pace.back_off(edit self, request: Int, now: Moment, policy: Policy) {
  // Requests that were in flight together count as one failure.
  if @failures > 0 and @probe != request { return }

  @resume_at = if @failures == 0 { at_once } else { now + policy.delay_after(@failures) }
  @failures += 1
  @probe = none
}
