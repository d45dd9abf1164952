// What a customer's server allows, and how patient to be with it.

import backoff

pub data Policy {
  max_batch: Int = 1,     // Messages in one request.
  max_requests: Int = 4,  // Requests in flight at once.
  folds_updates: Bool = false,
  updates_unpark: Bool = false,  // With folding, a new update supersedes a parked one.

  // How often a message has to fail again, each time after another request has succeeded.
  strikes_to_park: Int = 5,

  // Each delay or pause is between these. Delays double, and a message may wait through many.
  first_delay: Duration = 1s,
  max_delay: Duration = 10m,

  // After this many of the queue's requests are rejected with no success, more slow it down.
  max_rejections: Int = 1000,
}

pub type ValidPolicy = Policy where it.is_valid()

pub fn Policy.is_valid(self) -> Bool {
  @max_batch >= 1
    and @max_requests >= 1
    and @strikes_to_park >= 1
    and 0s < @first_delay <= @max_delay
    and @max_rejections >= 0
}

pub fn Policy.delay_after(self, failures: Int) -> Duration {
  backoff.delay_after(failures, @first_delay, @max_delay)
}
