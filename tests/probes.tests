// Shows how long good messages among bad ones wait for a probe to find them.

import random
import /core/policy { Policy }
import ./auditor { Auditor }
import ./draws { Policies, between, random_policy }
import ./server { Server, Traffic, judge, run }
import ./timeline { Timeline, creations, latency, play, ticks }

// All the events are added at once.
fn play_backlog(policy: Policy, size: Size, lasts: Duration, is_good: fn(Int) -> Bool) -> Timeline {
  play(policy, creations(ticks(size, 0s)), lasts, (_, messages) => {
    judge(messages, :failed, id => not is_good(id))
  })
}

test "good messages at an end of the queue don't wait for the bad ones in their batch" {
  (max_batch, ahead, good, behind) =
    each((100, 0, 10, 90), (100, 90, 10, 0), (100, 350, 50, 0), (1000, 0, 100, 900))
  timeline = play_backlog(Policy { max_batch }, ahead + good + behind, 1h, id => {
    ahead <= id < ahead + good
  })

  for id in ahead..ahead + good { expect timeline.wait(id) <= 10m }
}

const policies = Policies { max_batch: [1, 2, 7, 20, 100], max_requests: between(1, 4) }

test "however batches were halved, probes come from each end of the queue in turn" (seed: u32) {
  var rng = random.new(seed), auditor = Auditor(random_policy(edit rng, policies))
  for id in 0..2 + rng.below(80) { auditor.add("ann", "object {id}", :creation) }

  // Requests end in any order, and those that are left then fail together.
  auditor.poll()
  for _ in 0..rng.below(20) {
    if auditor.flights.is_empty() { break }
    auditor.report(
      rng.below(auditor.flights.size),
      if rng.chance(0.2) { :accepted } else { :rejected },
    )
    auditor.poll()
  }

  while not auditor.flights.is_empty() { auditor.report(rng.below(auditor.flights.size), :failed) }

  var queued = List.filled_by(auditor.events.size, id => id), is_newest_next = true
  queued.retain(id => auditor.events[id].is_unresolved() and auditor.events[id].backoff is none)
  while not queued.is_empty() {
    auditor.poll()
    if auditor.flights.is_empty() {
      auditor.now = auditor.wake_at else panic("something is waiting")
      continue
    }

    id = auditor.flights[0].request.messages[0].id
    auditor.report(0, :failed)
    if not queued.has(id) { continue }
    expect id == queued.remove(if is_newest_next { queued.size - 1 } else { 0 })
    is_newest_next = not is_newest_next
  }
}

// This is the limit in README.md.
test "a good message waits only for the bad ones between it and the nearer end" (seed: u32) {
  var rng = random.new(seed)
  policy = random_policy(edit rng, policies)
  var is_good = List<Bool>()
  for _ in 0..1 + rng.below(8) {
    is_good.grow_by(1 + rng.below([2, 10, 40][rng.below(3)]), rng.chance(0.5))
  }

  timeline = play_backlog(policy, is_good.size, 48h, id => is_good[id])
  for id in 0..is_good.size {
    if not is_good[id] { continue }
    bad = min(is_good[..id].count(good => not good), is_good[id..].count(good => not good))
    expect timeline.wait(id) <= (2 * bad + 1) * (policy.max_delay + latency)
  }
}

// These are the figures in README.md.
test "a good message between two equal runs of bad ones waits for the probes to reach it" {
  (ahead, minutes) = each((10, 47), (30, 447), (100, 1847))
  policy = Policy { max_batch: each(1, 100) }
  timeline = play(policy, creations(ticks(2 * ahead + 1, 0s)), 48h, (_, messages) => {
    judge(messages, :failed, id => id != ahead)
  })

  expect timeline.wait(ahead) < 2 * ahead * policy.max_delay
  if policy.max_batch == 1 { expect timeline.wait(ahead).seconds() / 60 == minutes }
}

test "good messages in a failed batch are delivered, though only bad ones follow them" {
  traffic = Traffic { backlog: 100, interval: 1m, lasts: 24h }
  left = run(Policy { max_batch: 10 }, Server {}, traffic, id => id >= 9)
  expect left.pending.filter(id => id < 9) == []
}
