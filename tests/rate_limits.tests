// Shows that steady traffic can't keep a rate limit from older messages.

import random
import /core/policy { Policy }
import /outbox { Outbox }
import ./server { RateLimit, Server, Traffic, judge, run }
import ./timeline { Reply, Timeline, creations, play, ticks }

// A good event comes in each interval for three hours, and a bad one at 30.5 s, whose id is
// returned.
fn play_limited(gap: Duration, interval: Duration) -> (Timeline, Int) {
  times = (ticks(3h.ms().ceil_div(interval.ms()), interval) + [30.5s]).sorted()
  bad = times.count(time => time <= 30.5s) - 1
  var limit = RateLimit { gap }
  timeline = play(Policy { max_batch: 100 }, creations(times), 4h, (now, messages) => {
    limit.answer(now, judge(messages, :failed, id => id == bad))
  })

  (timeline, bad)
}

fn Timeline.waits_except(self, bad: Int) -> List<Duration> {
  List.filled_by(@arrivals.size, id => id).filter(id => id != bad).map(id => @wait(id))
}

test "behind a rate limit, a bad message is parked and the rest delivered while new events come" {
  (timeline, bad) = play_limited(5s, 1s)
  waits = timeline.waits_except(bad)
  expect waits.count(wait => wait > 30m) == 0
  expect 10 * waits.count(wait => wait <= 1m) >= 9 * waits.size
  expect timeline.parked.keys() == [bad] and timeline.parked[bad] <= 2h
}

test "behind rate limits of 1 s to 10 s, a bad message is parked and no good one waits over an hour" {
  (timeline, bad) = play_limited(each(1s, 2s, 3s, 5s, 10s), each(0.5s, 1s, 2s, 3s, 7s))
  expect timeline.waits_except(bad).count(wait => wait > 1h) == 0
  expect timeline.parked.keys() == [bad] and timeline.parked[bad] <= 3h
}

test "in any rhythm of a rate limit, a bad message is parked and the rest delivered" (seed: u32) {
  var rng = random.new(seed)
  policy = Policy {
    max_batch: 100,
    max_requests: 1 + rng.below(8),
    strikes_to_park: 1 + rng.below(5),
    first_delay: [100ms, 1s, 3s][rng.below(3)],
  }

  server = Server {
    latencies: List.filled_by(1 + rng.below(2), _ => [1ms, 100ms, 300ms, 2s][rng.below(4)]),
    is_last_first: rng.chance(0.5),
    limit: RateLimit {
      gap: (1 + rng.below([30, 600][rng.below(2)])) * 100ms,
      says_when: rng.chance(0.3),
    },
    rejects: rng.chance(0.3),
  }

  // The server takes a batch every round or two, and a batch can carry ten rounds' events.
  round = server.limit.gap + policy.first_delay + 2s
  traffic = Traffic {
    backlog: 1 + rng.below(20),
    interval: round / (1 + rng.below(10)),
    lasts: 600 * round,
  }

  check_one_bad(policy, server, traffic, rng.below(traffic.backlog))
}

test "a new batch that starts just before each retry doesn't always win a rate limit" {
  policy = Policy { max_batch: 100, max_requests: 2, first_delay: 100ms }
  server = Server { latencies: [2s], is_last_first: true, limit: RateLimit { gap: 1.9s } }
  check_one_bad(policy, server, Traffic { backlog: 14, interval: 4s / 7, lasts: 40m }, 3)
}

test "a new batch that follows a retry which was just too early doesn't always win a rate limit" {
  policy = Policy { max_batch: 100, max_requests: 6, strikes_to_park: 2, first_delay: 100ms }
  server = Server { latencies: [2s, 100ms], limit: RateLimit { gap: 2.5s } }
  check_one_bad(policy, server, Traffic { backlog: 8, interval: 4.6s / 6, lasts: 46m }, 2)
}

test "a new batch that overtakes each half doesn't always win a rate limit" {
  policy = Policy { max_batch: 100, max_requests: 3, strikes_to_park: 1, first_delay: 3s }
  server = Server { latencies: [2s], is_last_first: true, limit: RateLimit { gap: 1s } }
  check_one_bad(policy, server, Traffic { backlog: 13, interval: 1.5s, lasts: 1h }, 1)
}

test "a new event that's sent while older batches are turned away doesn't always win a rate limit" {
  policy = Policy { max_batch: 100, max_requests: 6, strikes_to_park: 1 }
  server = Server {
    latencies: [2s],
    is_last_first: each(false, true),
    limit: RateLimit { gap: 2.7s },
  }

  check_one_bad(
    policy,
    server,
    Traffic { backlog: 13, interval: 5.7s / 7, lasts: 57m },
    each(0..13),
  )
}

// The bad message is parked, and what came in the first half of the traffic has been delivered.
fn check_one_bad(policy: Policy, server: Server, traffic: Traffic, bad: Int) {
  left = run(policy, server, traffic, id => id == bad)
  expect left.parked == [bad]
  expect left.pending.filter(id => id * traffic.interval < traffic.lasts / 2) == []
}

test "a retry that's always turned away doesn't keep a working server from the queue" {
  policy = Policy { max_batch: 100, max_requests: each(1, 4) }
  timeline = play(policy, creations(ticks(3600, 1s)), 2h, (now, messages) => {
    if messages[0].id > 0 { :accepted } else if now == 0s { :failed } else { :unavailable(0s) }
  })

  expect timeline.waits_except(0).count(wait => wait > 10s) == 0
}

test "a message isn't turned away for ever, though new events just fill the limit" {
  server = Server { latencies: [100ms], limit: RateLimit { gap: 10s, says_when: true } }
  traffic = Traffic { backlog: 11, interval: 10.1s, lasts: 6h }
  expect run(Policy {}, server, traffic, _ => false).pending.filter(id => id < 1000) == []
}

test "whatever the queue's length and the limit's rhythm, each message is looked at" (seed: u32) {
  var rng = random.new(seed)
  policy = Policy { max_batch: 1 + rng.below(3), max_requests: 1 + rng.below(4) }
  (length, period) = (1 + rng.below(20), 2 + rng.below(6))
  check_each_is_taken(policy, length, period, rng.below(period))
}

test "the middle one of three batches that are turned away together is looked at in the end" {
  check_each_is_taken(Policy { max_batch: 3 }, length: 9, period: 3, refills_at: 1)
}

// The server takes one request in each period, and new events replace what it has taken.
fn check_each_is_taken(policy: Policy, length: Int, period: Int, refills_at: Int) {
  var timeline = Timeline { outbox: Outbox(policy), arrivals: creations(ticks(length, 0s)) }
  first_ids = List.filled_by(length, id => id)
  timeline.run(
    1000h,
    so_far => so_far.has_delivered(first_ids),
    (edit so_far, request) => {
      expect so_far.added < 500 * length
      turn = request.number % period
      while turn == refills_at and so_far.outbox.counts().pending < length { so_far.create() }
      Reply { outcome: if turn == 0 { :accepted } else { :unavailable(0s) }, takes: 0s }
    },
  )

  expect timeline.has_delivered(first_ids)
}

fn Timeline.has_delivered(self, ids: [Int]) -> Bool { ids.all(id => @delivered.has(id)) }
