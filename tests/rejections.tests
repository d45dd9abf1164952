// Shows what becomes of good and bad messages when the server says what it rejects.

import random
import /core/ledger { Counts }
import /core/policy { Policy }
import /core/types { Outcome }
import ./draws { Policies, between, random_policy }
import ./server { judge, judge_each }
import ./timeline { Sent, creations, latency, play, ticks }

const policies = Policies {
  max_batch: [1, 2, 5, 100],
  max_requests: between(1, 4),
  strikes_to_park: between(1, 5),
  max_delay: [1m],
  max_rejections: [0, 1, 20, 1000],
}

test "a server that rejects large batches gets halves at once" {
  timeline = play(Policy { max_batch: 100 }, creations(ticks(20, 0s)), 1h, (_, messages) => {
    if messages.size > 5 { :rejected } else { :accepted }
  })

  expect timeline.requests.map(sent => sent.messages.size) == [20, 10, 10, 5, 5, 5, 5]
  expect timeline.longest_wait() <= 1s
}

test "a server that rejects everything for two hours is slowed, and has nothing parked" {
  (policy, fewest, most) = each((Policy {}, 1000, 1100), (Policy { max_rejections: 0 }, 1, 60))
  timeline = play(policy, creations(ticks(5000, 0s)), 3h, (now, _) => {
    if now < 2h { :rejected } else { :accepted }
  })

  expect fewest <= timeline.requests.count(sent => sent.time < 2h) <= most
  expect timeline.parked.is_empty() and timeline.longest_wait() <= 2.5h
}

test "one spell of rejecting everything parks nothing, and gets few requests" (seed: u32) {
  var rng = random.new(seed)
  policy = random_policy(edit rng, policies)
  arrivals = creations(ticks(rng.below(100), 0s) + ticks(200, (1 + rng.below(5000)) * 1ms))
  start = rng.below(3000) * 1ms
  minutes = 1 + rng.below(30)
  says_which = each(false, true)
  timeline = play(policy, arrivals, 2h, (now, messages) => {
    if not (start <= now < start + minutes * 1m) { return :accepted }
    if says_which { :per_message(List.filled(messages.size, :rejected)) } else { :rejected }
  })

  expect timeline.parked.is_empty() and timeline.delivered.size == arrivals.size

  // Probes and retries each take seven tries to back off to one a minute.
  expect timeline.requests.count(sent => sent.outcome is not :accepted)
    <= policy.max_rejections + 2 * (policy.max_requests + 7 + minutes)
}

// Handles a request's messages in order, one each millisecond, and rejects all during the spell.
fn answer_in_order(now: Duration, size: Size, start: Duration, end: Duration) -> Outcome {
  :per_message(List.filled_by(size, at => {
    if start <= now + at * 1ms < end { :rejected } else { :accepted }
  }))
}

test "a spell of rejecting everything that begins partway through four batches parks nothing" {
  (end, longest_wait) = each((1m, 5m), (2h, 2.5h))
  timeline = play(Policy { max_batch: 100 }, creations(ticks(400, 0s)), 3h, (now, messages) => {
    answer_in_order(now, messages.size, 50ms, end)
  })

  expect timeline.parked.size == 0 and timeline.longest_wait() <= longest_wait
}

test "one spell of rejections parks nothing, wherever in a request it begins and ends" (seed: u32) {
  var rng = random.new(seed)
  policy = random_policy(edit rng, policies)
  arrivals = creations(ticks(rng.below(400), 0s) + ticks(50, (1 + rng.below(20)) * latency))
  start = rng.below(3) * latency + rng.below(policy.max_batch) * 1ms
  end = (3 + rng.below(100)) * latency + rng.below(policy.max_batch) * 1ms
  timeline = play(policy, arrivals, 1h, (now, messages) => {
    answer_in_order(now, messages.size, start, end)
  })

  expect timeline.parked.size == 0 and timeline.delivered.size == arrivals.size
}

test "with no rejections allowed, rejecting everything is paced just as failing is" (seed: u32) {
  var rng = random.new(seed)
  policy = Policy { ..random_policy(edit rng, policies), max_rejections: 0 }
  arrivals = creations(ticks(rng.below(100), 0s) + ticks(50, rng.below(60) * 1s))
  failed = play(policy, arrivals, 1h, (_, _) => :failed).requests
  rejected = play(policy, arrivals, 1h, (_, _) => :rejected).requests
  expect rejected == failed.map(sent => Sent { ..sent, outcome: :rejected })
}

test "good messages get past runs of bad ones, which are parked once the server is shown to work" {
  timeline = play(Policy {}, creations(ticks(110, 0s) + [1m]), 2m, (_, messages) => {
    judge(messages, :rejected, id => id < 50 or 60 <= id < 110)
  })

  for id in 50..60 { expect timeline.wait(id) <= 5s }
  expect timeline.parked.size == 100 and timeline.delivered.size == 11
  for id in 70..110 { expect timeline.parked[id] > 1m }
}

test "when four events in five are bad, the good ones don't wait and the bad are soon parked" {
  timeline = play(Policy {}, creations(ticks(3600, 1s)), 2h, (_, messages) => {
    judge(messages, :rejected, id => id % 5 < 4)
  })

  expect timeline.delivered.size == 720 and timeline.parked.size == 2880
  for id, arrival in timeline.arrivals {
    expect if id % 5 < 4 {
      timeline.parked[id] <= arrival.time + 30s
    } else {
      timeline.wait(id) <= 1s
    }
  }
}

test "a second spell of rejecting everything can park the good messages that met the first" {
  spells = each(1, 2)
  timeline = play(Policy {}, creations(ticks(3, 0s) + [500ms]), 1h, (now, _) => {
    if now < 500ms or (spells == 2 and 1s <= now < 2s) { :rejected } else { :accepted }
  })

  expect timeline.parked.keys() == if spells == 2 { [0, 1, 2] } else { [] }
}

test "a good message waits behind bad ones only if they're over the limit on rejections" {
  bad = each(1000, 1030)
  timeline = play(Policy {}, creations(ticks(bad + 31, 0s)), 24h, (_, messages) => {
    judge(messages, :rejected, id => id != bad)
  })

  expect if bad == 1000 { timeline.wait(bad) <= 26s } else { timeline.wait(bad) > 1h }
}

test "with a result for each message, a good one is sent once, and a later success parks the bad" {
  arrivals = creations(ticks(10_000, 0s) + [1m])
  timeline = play(Policy { max_batch: 100 }, arrivals, 5m, (_, messages) => {
    judge_each(messages, :rejected, id => id % 100 == 99)
  })

  expect timeline.parked.count((_, time) => time <= 1m) >= 90 and timeline.parked[9999] > 1m
  expect timeline.outbox.counts() == Counts { added: 10_001, delivered: 9901, parked: 100 }
  var sends = List.filled(arrivals.size, 0)
  for sent in timeline.requests {
    for message in sent.messages { sends[message.id] += 1 }
  }

  // Retries go ahead of the queue, so one may come before any later batch, and park nothing. The
  // last four batches may have no later one at all.
  for id, count in sends {
    if id % 100 < 99 {
      expect count == 1 and timeline.wait(id) <= 10s
    } else if id < 9600 {
      expect count is 2 | 3
    }
  }
}
