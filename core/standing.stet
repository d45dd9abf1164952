// Keeps the queue from having a rate limit to itself.
//
// Each success restarts both streams' delays, so the queue's request could be the first after the
// limit every time. The retries are *passed over* if one is turned away and the server then accepts
// another request. Until the server looks at one, the queue waits for two of every three, from a
// point that's drawn at each success. So whenever the limit ends, there's a chance that it does so
// between those two, and that the second is looked at.
//
// The queue doesn't wait for all of them, since a message may always be turned away.

must only panic explicitly

import random

// How the retries have fared.
pub type Standing = looked_at | turned_away | passed_over(Lead)

// How many of their results the queue waits for.
pub type Lead = Int where 0 <= it <= max_lead

const max_lead = 2

pub fn Standing.holds_queue(self) -> Bool { self is :passed_over(lead) and lead > 0 }

// A retry that began before the latest success had to compete with it, so it uses up no lead.
pub fn Standing.after_retry(self, was_looked_at: Bool, began_since_success: Bool) -> Standing {
  if was_looked_at { return :looked_at }
  :passed_over(lead) = self else return :turned_away
  if began_since_success { :passed_over(count_down(lead)) } else { self }
}

// A lead goes 2, 1, 0, and then starts again.
fn count_down(lead: Lead) -> Lead {
  if lead > 0 { lead - 1 } else { max_lead }
}

pub fn Standing.after_success(self, request: Int) -> Standing {
  if self is :looked_at { return self }

  // The lines' extra turns are drawn from request numbers too, and mustn't be in step with this.
  var rng = random.new(~request)
  :passed_over(rng.below(max_lead + 1))
}
