// Shows how far outages can go before they park a good message. Every message here is good.

import random
import /core/policy { Policy }
import ./timeline { Reply, creations, play_timed, ticks }

// Adds an event every second, each about its own object, and reports every request at once, as
// failed if the server is down in that second. Returns the ids that get parked.
fn parked_during(policy: Policy, seconds: Int, is_down: fn(Int) -> Bool) -> List<Int> {
  timeline = play_timed(policy, creations(ticks(seconds, 1s)), (seconds - 1) * 1s, (now, _) => {
    Reply { outcome: if is_down(now.seconds()) { :failed } else { :accepted }, takes: 0s }
  })

  timeline.parked.keys()
}

test "as many outages as the policy has strikes park nothing, whenever they come" (seed: u32) {
  var rng = random.new(seed)
  strikes_to_park = 1 + rng.below(5)
  policy = Policy { strikes_to_park, max_batch: 1 + rng.below(3), max_delay: 2s }

  // The server goes down or comes back at each of these seconds.
  var turns = List<Int>(), end = 0
  for _ in 0..2 * strikes_to_park {
    end += 1 + rng.below(if rng.chance(0.2) { 30 } else { 3 })
    turns.push(end)
  }

  expect parked_during(policy, end + 10, second => turns.count(turn => turn <= second) % 2 == 1)
    == []
}

test "one more outage than the policy has strikes can park a good message, if each meets an attempt" {
  // Event 0 is tried at these seconds. The server is down for a second at the first few of them.
  attempts = [0, 2, 6, 14, 30, 62]
  outages = each(0..=6)
  parked = parked_during(Policy { first_delay: 2s }, 100, second => attempts[..outages].has(second))
  expect parked == if outages == 6 { [0] } else { [] }
}

test "a server that fails one request in n at random has under one good message in n^6 parked" {
  set_time_limit(120s)
  events = 10_800
  n = each(2, 3, 10)
  var rng = random.new(1)
  parked = parked_during(Policy {}, events, _ => rng.below(n) == 0).size
  expect parked * n.pow(6) < events
}
