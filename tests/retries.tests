// Shows that a good message which has failed gets its retry, among bad ones that keep failing.

import random
import /core/policy { Policy }
import /core/types { Outcome }
import ./server { RateLimit, judge }
import ./timeline { Reply, creations, latency, play, play_timed, ticks }

test "a good message that fails once doesn't wait for twenty bad ones to be parked" {
  arrivals = creations(ticks(20, 0s) + ticks(14, 1m)[1..])
  unlucky = arrivals.size - 1
  var has_failed = false
  timeline = play(Policy {}, arrivals, 24h, (_, messages) => {
    if messages[0].id == unlucky and not replace(edit has_failed, true) { return :failed }
    judge(messages, :failed, id => id < 20)
  })

  expect timeline.wait(unlucky) <= 21m
  expect timeline.parked.all((id, _) => id < 20)
}

test "a good message that has failed several times gets its turn, though new ones keep failing" {
  timeline = play(Policy {}, creations(ticks(1 + 24 * 60, 1m)), 24h, (now, messages) => {
    if now < 20m { :failed } else { judge(messages, :failed, id => id > 0) }
  })

  expect timeline.requests.count(sent => sent.messages[0].id == 0 and sent.outcome is :failed) > 1
  expect timeline.delivered.has(0)
}

test "a good message gets through after any few failures, while bad ones keep coming" (seed: u32) {
  var rng = random.new(seed)
  policy = Policy { max_requests: 1 + rng.below(4), max_delay: 1m }

  // Each of the first few messages is good, but fails this often. All the rest are bad.
  var hiccups = List.filled_by(1 + rng.below(8), _ => rng.below(policy.strikes_to_park + 1))
  good = hiccups.size
  backlog = ticks(rng.below(30), 0s)
  timeline = play(policy, creations(backlog + ticks(24 * 60, 1m)), 24h, (_, messages) => {
    id = messages[0].id
    outcome: Outcome = if id < good and hiccups[id] == 0 { :accepted } else { :failed }
    if id < good and outcome is :failed { hiccups[id] -= 1 }
    outcome
  })

  expect timeline.delivered.size == good
}

test "a rate limit that turns every other retry away doesn't keep falling on the same message" {
  unlucky = each(700, 730, 731)
  var limit = RateLimit { gap: 1s }, failed_at: Duration? = none
  arrivals = creations(ticks(200, 0s) + ticks(1800, 2s))
  timeline = play(Policy { max_requests: 1 }, arrivals, 1h, (now, messages) => {
    has_hiccup = messages[0].id == unlucky and failed_at is none
    outcome = limit.answer(now, judge(messages, :failed, id => id < 200 or has_hiccup))
    if has_hiccup and outcome is :failed { failed_at = now }
    outcome
  })

  expect failed_at is some(time) and timeline.delivered[unlucky] <= time + 1m
}

test "a good message is retried, though only bad ones follow it and they use up a rate limit" {
  var limit = RateLimit { gap: 5m }
  timeline = play(Policy {}, creations(ticks(24 * 60, 1m)), 24h, (now, messages) => {
    limit.answer(now, if now == 0s { :failed } else { judge(messages, :failed, id => id > 0) })
  })

  expect timeline.delivered.has(0)
}

test "probes and retries share any rate limit that's within the longest delay" (seed: u32) {
  var rng = random.new(seed)
  policy = Policy { max_requests: 1 + rng.below(4), max_delay: (1 + rng.below(10)) * 1m }
  var limit = RateLimit { gap: policy.max_delay * rng.below(100) / 100 }
  arrivals = creations(ticks(1 + rng.below(10), 0s) + ticks(200, policy.max_delay / 2))
  lasts = 100 * policy.max_delay
  timeline = play(policy, arrivals, lasts, (now, _) => limit.answer(now, :failed))

  // The server never goes for long without looking at a new message, or at one that has failed.
  var failed = Set<Int>(), probed_at = 0s, retried_at = 0s
  for sent in timeline.requests {
    if sent.outcome is :failed {
      id = sent.messages[0].id
      if failed.has(id) { retried_at = sent.time } else { probed_at = sent.time }
      failed.add(id)
    }

    expect sent.time - min(probed_at, retried_at) <= 10 * policy.max_delay
  }

  expect timeline.requests.any(sent => sent.time >= lasts - 2 * policy.max_delay)
}

test "a retry that's always turned away doesn't stop the probes" {
  policy = Policy { max_requests: each(1, 4) }
  timeline = play(policy, creations(ticks(200, 0s)), 10h, (now, messages) => {
    if now > 0s and messages[0].id == 0 { :unavailable(0s) } else { :failed }
  })

  var tried = Set<Int>(), probed_at = 0s
  for sent in timeline.requests {
    if not tried.has(sent.messages[0].id) { probed_at = sent.time }
    tried.add(sent.messages[0].id)
    expect sent.time - probed_at <= 2 * policy.max_delay + 2s
  }

  expect probed_at >= 10h - 2 * policy.max_delay
}

// This many events come together each second.
fn bursts(size: Size, lasts: Duration) -> List<Duration> {
  ticks(lasts.seconds(), 1s).flat_map(time => List.filled(size, time))
}

test "retries go on while batches keep being rejected for their size" {
  arrivals = creations((bursts(20, 30m) + [0.2s, 120.2s, 180.2s, 240.2s]).sorted())
  bad = 20
  var hiccups =
    List.filled_by(arrivals.size, id => id).filter(id => arrivals[id].time.ms() % 1000 > 0)
  timeline = play_timed(Policy { max_batch: 100, max_requests: 8 }, arrivals, 1h, (_, messages) => {
    if messages.size > 10 { return Reply { outcome: :rejected } }
    outcome = judge(messages, :failed, id => id == bad or hiccups.has(id))
    hiccups.retain(id => messages.all(message => message.id != id))
    Reply { outcome, takes: if outcome is :accepted { 1.4s } else { latency } }
  })

  expect timeline.parked.keys() == [bad] and timeline.parked[bad] <= 10m
  for id in 0..arrivals.size { expect id == bad or timeline.wait(id) <= 1m }
}

test "whatever keeps halving batches, a bad message is parked and good ones retried" (seed: u32) {
  var rng = random.new(seed)
  policy = Policy {
    max_batch: 100,
    max_requests: 16 + rng.below(16),
    strikes_to_park: 2 + rng.below(4),
  }

  // The server refuses large batches in either way, but has time enough for their halves.
  largest = 1 + rng.below(3)
  refusal: Outcome = if rng.chance(0.5) { :rejected } else { :failed }
  (shortest, jitter) = (rng.below(2000), 1 + rng.below(1000))
  arrivals = creations(bursts(largest + 1 + rng.below(largest), 5m))
  bad = rng.below(20)
  var hiccups = List.filled_by(5, _ => rng.below(arrivals.size))
  timeline = play_timed(policy, arrivals, 1h, (_, messages) => {
    if messages.size > largest { return Reply { outcome: refusal } }
    outcome = judge(messages, :failed, id => id == bad or hiccups.has(id))
    hiccups.retain(id => messages.all(message => message.id != id))
    Reply {
      outcome,
      takes: if outcome is :accepted { (shortest + rng.below(jitter)) * 1ms } else { latency },
    }
  })

  expect timeline.parked.keys() == [bad] and timeline.parked[bad] <= 3m

  // The queue may fall behind, but a message that has failed alone doesn't wait for it.
  for sent in timeline.requests {
    if sent.outcome is :failed and sent.messages is [message] and message.id != bad {
      expect timeline.delivered[message.id] <= sent.time + 1m
    }
  }
}

test "a run of slow last chances leaves the queue most of the time" {
  policy = Policy { max_batch: 100, max_requests: 8 }
  timeline = play_timed(policy, creations(ticks(72_000, 100ms)), 3h, (_, messages) => {
    outcome = judge(messages, :failed, id => id % 200 == 199)
    Reply { outcome, takes: if outcome is :accepted { latency } else { 10s } }
  })

  for id in 0..72_000 { expect id % 200 == 199 or timeline.wait(id) <= 5m }
}
