// Shows what becomes of good and bad messages when the server says what it rejects.

import random
import /core/policy { Policy }
import ./timeline { Sent, creations, play, ticks }

fn random_policy(edit rng: random.Rng) -> Policy {
  Policy {
    max_batch: [1, 2, 5, 100][rng.below(4)],
    max_requests: 1 + rng.below(4),
    strikes_to_park: 1 + rng.below(5),
    max_delay: 1m,
    max_rejections: [0, 1, 20, 1000][rng.below(4)],
  }
}

test "a server that rejects large batches gets halves at once" {
  timeline = play(Policy { max_batch: 100 }, creations(ticks(20, 0s)), 1h, (_, messages) => {
    if messages.size > 5 { :rejected } else { :accepted }
  })

  expect timeline.requests.map(sent => sent.messages.size) == [20, 10, 10, 5, 5, 5, 5]
  expect timeline.longest_wait() <= 1s
}

test "a server that rejects everything for two hours is slowed, and has nothing parked" {
  (policy, fewest, most) = each((Policy {}, 1000, 1100), (Policy { max_rejections: 0 }, 1, 60))
  timeline = play(policy, creations(ticks(5000, 0s)), 3h, (now, _) => {
    if now < 2h { :rejected } else { :accepted }
  })

  expect fewest <= timeline.requests.count(sent => sent.time < 2h) <= most
  expect timeline.parked.is_empty() and timeline.longest_wait() <= 2.5h
}

test "one spell of rejecting everything parks nothing, and gets few requests" (seed: u32) {
  var rng = random.new(seed)
  policy = random_policy(edit rng)
  arrivals = creations(ticks(rng.below(100), 0s) + ticks(200, (1 + rng.below(5000)) * 1ms))
  start = rng.below(3000) * 1ms
  minutes = 1 + rng.below(30)
  timeline = play(policy, arrivals, 2h, (now, _) => {
    if start <= now < start + minutes * 1m { :rejected } else { :accepted }
  })

  expect timeline.parked.is_empty() and timeline.delivered.size == arrivals.size

  // Probes and retries each take seven tries to back off to one a minute.
  expect timeline.requests.count(sent => sent.outcome is :rejected)
    <= policy.max_rejections + 2 * (policy.max_requests + 7 + minutes)
}

test "with no rejections allowed, rejecting everything is paced just as failing is" (seed: u32) {
  var rng = random.new(seed)
  policy = Policy { ..random_policy(edit rng), max_rejections: 0 }
  arrivals = creations(ticks(rng.below(100), 0s) + ticks(50, rng.below(60) * 1s))
  failed = play(policy, arrivals, 1h, (_, _) => :failed).requests
  rejected = play(policy, arrivals, 1h, (_, _) => :rejected).requests
  expect rejected == failed.map(sent => Sent { ..sent, outcome: :rejected })
}
