// Shows how large the batches are for a server that turns requests away, and that it keeps up.

import random
import /core/policy { Policy }
import ./draws { Policies, between, pick, random_policy }
import ./server { RateLimit, Server, Traffic, run }
import ./timeline { Sent, creations, latency, play, ticks }

test "a server with a rate limit of several seconds keeps up, though it doesn't say when" {
  (gap, longest_wait) = each((10s, 20s), (60s, 70s))
  var limit = RateLimit { gap }
  timeline = play(Policy { max_batch: 100 }, creations(ticks(3600, 1s)), 100h, (now, _) => {
    limit.answer(now, :accepted)
  })

  expect timeline.longest_wait() <= longest_wait
}

test "a server that turns a batch away for its size gets halves, after the longest delay" {
  timeline = play(Policy { max_batch: 100 }, creations(ticks(20, 0s)), 1h, (_, messages) => {
    if messages.size > 10 { :unavailable(0s) } else { :accepted }
  })

  expect timeline.requests.all(sent => sent.time > 10m or sent.messages.size == 20)
  accepted = timeline.requests.filter(sent => sent.outcome is :accepted)
  expect accepted.map(sent => sent.messages.size) == [10, 10] and timeline.longest_wait() <= 20m
}

const policies = Policies {
  max_batch: between(2, 31),
  max_requests: between(1, 4),
  first_delay: [1s, 2s, 3s],
  max_delay: between(1, 10).map(minutes => minutes * 1m),
}

test "a rate limit costs an event just one round of backoff, if a batch can carry it" (seed: u32) {
  var rng = random.new(seed)
  policy = random_policy(edit rng, policies)

  // Delays double, so a probe may come twice as late as it had to. That's within the longest delay.
  var limit = RateLimit { gap: policy.max_delay * (1 + rng.below(40)) / 100 }
  round = 2 * limit.gap + policy.first_delay + 2s
  arrivals = creations(ticks(20 * policy.max_batch, round / policy.max_batch))
  timeline = play(policy, arrivals, 100h, (now, _) => limit.answer(now, :accepted))
  expect timeline.longest_wait() <= round
}

test "batches are whole for the longest delay after each success, and then halve" (seed: u32) {
  var rng = random.new(seed)
  policy = Policy { ..random_policy(edit rng, policies), max_requests: 1 }
  arrivals = creations(ticks(20 * policy.max_batch, 0s))
  var successes = 0
  timeline = play(policy, arrivals, 10 * policy.max_delay, (_, _) => {
    if successes == 10 or rng.chance(0.9) {
      return :unavailable(if rng.chance(0.8) { 0s } else { rng.below(700) * 1s })
    }

    successes += 1
    :accepted
  })

  // The first probe is whole even if the server has asked for the longest pause.
  var turned_away = List<Sent>()
  for sent in timeline.requests {
    halves = turned_away is [first, _, ..] and sent.time >= first.time + latency + policy.max_delay
    expect sent.messages.size
      == if halves and turned_away.last() is some(last) {
        max(last.messages.size / 2, 1)
      } else {
        policy.max_batch
      }

    if sent.outcome is :accepted { turned_away.clear() } else { turned_away.push(sent) }
  }
}

test "a server that takes one request a second keeps up with ten events a second, in batches" {
  traffic = Traffic { backlog: 200, interval: 100ms, lasts: 10m }
  limit = RateLimit { gap: 1s, says_when: true }
  left = run(Policy { max_batch: 100 }, Server { limit }, traffic, _ => false)
  expect left.pending.size <= 100
}

test "a server with a rate limit keeps up with half of what its batches can carry" (seed: u32) {
  var rng = random.new(seed)
  policy = random_policy(edit rng, Policies {
    max_batch: [1, 1, 2, 5, 20, 100],
    max_requests: between(1, 4),
    strikes_to_park: between(1, 5),
    max_delay: [2m],
  })

  server = Server {
    latencies: List.filled_by(1 + rng.below(3), _ => pick(edit rng, [1ms, 50ms, 300ms])),
    limit: RateLimit { gap: pick(edit rng, [200ms, 1s, 5s, 1m]), says_when: true },
  }

  // This is time enough for a request, one that's turned away, and the pause after that.
  round = server.limit.gap + 2s
  traffic = Traffic {
    backlog: 5 * policy.max_batch,
    interval: 2 * round / policy.max_batch,
    lasts: 100 * round,
  }

  // A bad message costs a few rounds, and then the backlog is made up.
  bad = if rng.chance(0.5) { rng.below(traffic.backlog) } else { -1 }
  left = run(policy, server, traffic, id => id == bad)
  expect left.pending.count(id => id != bad) <= 2 * policy.max_batch
}
