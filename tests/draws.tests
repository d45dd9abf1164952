// Draws the policies, and other values, of tests that take a seed.

import random
import /core/policy { Policy }

// A single choice takes no draw, so adding a field to `Policies` leaves each seed's case as it was.
pub fn pick<T: Copy>(edit rng: random.Rng, choices: [T]) -> T {
  if choices is [only] { only } else { choices[rng.below(choices.size)] }
}

// Returns the numbers from `low` to `high`, including both.
pub fn between(low: Int, high: Int) -> List<Int> { List.filled_by(high - low + 1, at => low + at) }

const usual = Policy {}

// The values that each of a policy's fields may have.
pub data Policies {
  max_batch: List<Int> = [usual.max_batch],
  max_requests: List<Int> = [usual.max_requests],
  folds_updates: List<Bool> = [usual.folds_updates],
  updates_unpark: List<Bool> = [usual.updates_unpark],
  strikes_to_park: List<Int> = [usual.strikes_to_park],
  first_delay: List<Duration> = [usual.first_delay],
  max_delay: List<Duration> = [usual.max_delay],
  max_rejections: List<Int> = [usual.max_rejections],
}

// A test that pins a seed depends on the order of these draws.
pub fn random_policy(edit rng: random.Rng, policies: Policies) -> Policy {
  Policy {
    max_batch: pick(edit rng, policies.max_batch),
    max_requests: pick(edit rng, policies.max_requests),
    folds_updates: pick(edit rng, policies.folds_updates),
    updates_unpark: pick(edit rng, policies.updates_unpark),
    strikes_to_park: pick(edit rng, policies.strikes_to_park),
    first_delay: pick(edit rng, policies.first_delay),
    max_delay: pick(edit rng, policies.max_delay),
    max_rejections: pick(edit rng, policies.max_rejections),
  }
}
