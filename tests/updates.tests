// Shows what becomes of an object whose updates keep replacing each other while they fail.

import random
import /core/ledger { Counts }
import /core/policy { Policy }
import /core/types { Message, Outcome }
import ./draws { Policies, between, random_policy }
import ./server { RateLimit }
import ./timeline { Arrival, Sent, Timeline, creations, latency, play, ticks }

const folding = Policy { folds_updates: true }
const unparking = Policy { ..folding, updates_unpark: true }

// One object gets an update in each interval, and there's an event about another every second.
fn traffic(lasts: Duration, interval: Duration = 10s) -> List<Arrival> {
  updates = ticks(lasts.ms() / interval.ms(), interval)
    .map(time => Arrival { time, object: "busy", kind: :update })
  (updates + creations(ticks(lasts.seconds(), 1s))).sorted_by(arrival => arrival.time)
}

fn has_update(messages: [Message]) -> Bool { messages.any(message => message.object == "busy") }

// Returns the ids of the updates that had been added by then.
fn Timeline.updates(self, by: Duration = 1000h) -> List<Int> {
  List
    .filled_by(@arrivals.size, id => id)
    .filter(id => @arrivals[id].kind is :update and @arrivals[id].time <= by)
}

fn Timeline.newest_update(self, by: Duration = 1000h) -> Int {
  @updates(by).last() else panic("there's an update at the start")
}

fn Timeline.attempts(self) -> List<Sent> { @requests.filter(sent => has_update(sent.messages)) }

fn Timeline.lone_failures(self, id: Int) -> Int {
  @requests.count(sent => {
    sent.outcome is :failed and sent.messages == [Message { object: "busy", id }]
  })
}

test "an object whose every update is bad has one parked, with the newest behind it" {
  var timeline = play(folding, traffic(1h), 1h, (_, messages) => {
    if has_update(messages) { :failed } else { :accepted }
  })

  expect timeline.parked.size == 1
  parked = timeline.parked.keys()[0]
  newest = timeline.newest_update()
  expect timeline.lone_failures(parked) >= 6
  expect timeline.updates().filter(id => not timeline.superseded.has(id)) == [parked, newest]
  expect timeline.outbox.counts().pending == 1

  expect timeline.outbox.retry("ann", "busy", parked)
  expect timeline.outbox.poll(Moment.epoch() + 1h).sends.map(request => request.messages)
    == [[Message { object: "busy", id: newest }]]
}

test "a bad update that's mended by the next is superseded, and nothing is parked" {
  timeline = play(folding, traffic(10m), 10m, (_, messages) => {
    if messages[0].id == 0 { :failed } else { :accepted }
  })

  expect timeline.parked.is_empty() and timeline.superseded.has(0)
  expect timeline.delivered.has(timeline.newest_update())
}

test "a kept update is delivered if the server relents, and then the newest" {
  // The object has five strikes after six attempts, so the seventh is kept.
  var failures = 0
  timeline = play(folding, traffic(1h), 1h, (_, messages) => {
    if failures == 7 or not has_update(messages) { return :accepted }
    failures += 1
    :failed
  })

  attempts = timeline.attempts()
  kept = attempts[6].messages[0].id
  expect attempts[7].messages[0].id == kept and timeline.delivered.has(kept)
  newest = attempts[8].messages[0].id
  expect newest == timeline.newest_update(attempts[8].time) and timeline.delivered.has(newest)
  expect timeline.parked.is_empty()
}

test "an outage keeps no update, so each attempt carries the newest" {
  timeline = play(folding, traffic(3h), 3h, (now, _) => {
    if 10m <= now < 130m { :failed } else { :accepted }
  })

  expect timeline.parked.is_empty() and timeline.delivered.has(timeline.newest_update())
  updates = timeline.updates()
  for sent in timeline.attempts() {
    expect sent.messages[0].id == updates.last_where(id => timeline.arrivals[id].time <= sent.time)
  }
}

test "however fast bad updates come, one is parked, unless a good one gets through" (seed: u32) {
  var rng = random.new(seed)
  policy = Policy {
    ..folding,
    max_batch: [1, 2, 100][rng.below(3)],
    max_requests: 1 + rng.below(4),
    strikes_to_park: 1 + rng.below(5),
    max_delay: 4s,
  }

  // The updates are good from some point on, or never.
  arrivals = traffic(2m, [50ms, 300ms, 1s, 10s][rng.below(4)])
  first_good = if rng.chance(0.5) { rng.below(arrivals.size / 2) } else { arrivals.size }
  timeline = play(policy, arrivals, 1h, (_, messages) => {
    is_bad = messages.any(message => message.object == "busy" and message.id < first_good)
    if is_bad { :failed } else { :accepted }
  })

  newest = timeline.newest_update()
  if timeline.parked.keys() is [parked] {
    expect parked < first_good and timeline.lone_failures(parked) > policy.strikes_to_park
    expect parked < newest and timeline.outbox.counts().pending == 1
  } else {
    expect timeline.parked.is_empty() and timeline.delivered.has(newest)
    expect timeline.outbox.counts().pending == 0
  }
}

test "a kept update that's parked stays so until the next is added, which supersedes two" {
  timeline = play(unparking, traffic(1h), 1h, (_, messages) => {
    if has_update(messages) { :failed } else { :accepted }
  })

  expect not timeline.parked.is_empty()
  updates = timeline.updates()
  for parked, time in timeline.parked {
    waiting = timeline.newest_update(time)
    next = updates.first_where(id => id > waiting) else panic("updates go on for the whole hour")
    freed_at = timeline.arrivals[next].time
    expect timeline.lone_failures(parked) >= 6 and parked < waiting
    expect timeline.superseded[parked] == freed_at and timeline.superseded[waiting] == freed_at

    attempt = timeline.attempts().first_where(sent => sent.time >= time)
    expect attempt?.time == freed_at and attempt?.messages == [Message { object: "busy", id: next }]
  }
}

test "when one update in a hundred is rejected, objects stay parked only if updates don't unpark" {
  updates_unpark = each(true, false)
  arrivals = List.filled_by(12_000, id => {
    Arrival { time: (id / 200) * 1m, object: "object {id % 200}", kind: :update }
  })

  timeline = play(Policy { ..folding, updates_unpark }, arrivals, 1h, (_, messages) => {
    (minute, object) = (messages[0].id / 200, messages[0].id % 200)
    if minute < 59 and (object + minute) % 100 == 0 { :rejected } else { :accepted }
  })

  counts = timeline.outbox.counts()
  if updates_unpark {
    expect counts == Counts { added: 12_000, delivered: 11_882, superseded: 118 }
  } else {
    expect counts.parked == 114
  }
}

// The object's every update is bad, so it's parked and freed again and again. The others' events
// stop after an hour.
fn endless_bad_updates(update_interval: Duration, other_interval: Duration) -> List<Arrival> {
  updates = ticks(3h.ms() / update_interval.ms(), update_interval)
    .map(time => Arrival { time, object: "busy", kind: :update })
  others = creations(ticks(20, 0s) + ticks(1h.ms() / other_interval.ms(), other_interval))
  (updates + others).sorted_by(arrival => arrival.time)
}

const unparking_policies = Policies {
  max_batch: [1, 2, 100],
  max_requests: between(1, 4),
  folds_updates: [true],
  updates_unpark: [true],
  strikes_to_park: between(1, 5),
  max_delay: [2m],
}

test "an object that's always freed doesn't keep a rate limit from the others" (seed: u32) {
  var rng = random.new(seed), limit = RateLimit { gap: [200ms, 1s, 5s, 20s][rng.below(4)] }
  arrivals = endless_bad_updates([10s, 1m, 5m][rng.below(3)], 3 * (limit.gap + 3s))
  refusal: Outcome = each(:failed, :rejected)
  timeline = play(random_policy(edit rng, unparking_policies), arrivals, 3h, (now, messages) => {
    limit.answer(now, if has_update(messages) { refusal } else { :accepted })
  })

  for id, arrival in arrivals { expect arrival.kind is :update or timeline.delivered.has(id) }
}

// Each update crashes the server. Returns how many good messages that gets parked, each of which
// has to have had its last chance spoiled by the first attempt since the object was freed.
fn spoiled_by_crashes(policy: Policy, arrivals: [Arrival], downtime: Duration) -> Int {
  var up_at = 0s, crashes = List<Duration>()
  timeline = play(policy, arrivals, 3h, (now, messages) => {
    if now < up_at { return :failed }
    if not has_update(messages) { return :accepted }
    up_at = now + downtime
    crashes.push(now)
    :failed
  })

  var spoiled = 0
  for id, arrival in arrivals {
    if arrival.kind is :update { continue }
    expect timeline.delivered.has(id) or timeline.parked.has(id)
    if timeline.delivered.has(id) { continue }
    crash = crashes.last_where(time => time < timeline.parked[id]) else panic("it failed")
    previous = timeline.attempts().last_where(sent => sent.time < crash) else panic("it was freed")
    expect timeline.parked.get(previous.messages[0].id) == previous.time + latency
    spoiled += 1
  }

  spoiled
}

test "a freed object's crashes get a good message parked only at its fresh starts" (seed: u32) {
  var rng = random.new(seed)
  downtime = [200ms, 1s, 5s, 20s, 1m][rng.below(5)]
  arrivals = endless_bad_updates([10s, 1m, 5m][rng.below(3)], 3 * (downtime + 3s))
  _ = spoiled_by_crashes(random_policy(edit rng, unparking_policies), arrivals, downtime)
}

test "a freed object whose fresh start crashes the server can get a good message parked" {
  updates_unpark = each(false, true)
  policy = Policy { ..folding, updates_unpark, max_batch: 2, strikes_to_park: 1, max_delay: 2m }
  expect spoiled_by_crashes(policy, endless_bad_updates(1m, 69s), 20s)
    == if updates_unpark { 1 } else { 0 }
}
