// Runs a simulated service under the auditor.

import random
import /core/lane { Kind }
import /core/policy { Policy }
import /core/types { Message, Outcome, Verdict }
import ./auditor { Auditor, Flight }
import ./draws { Policies, between, random_policy }
import ./server { judge }

const policies = Policies {
  max_batch: between(1, 6),
  max_requests: between(1, 3),
  folds_updates: [true, false],
  updates_unpark: [true, false],
  strikes_to_park: [1, 2],
  max_delay: [8s],
  max_rejections: [0, 3, 1000],
}

// Only some servers say what they reject.
fn random_outcome(edit rng: random.Rng, flight: Flight, says_what: Bool) -> Outcome {
  if says_what and rng.chance(0.3) {
    return :per_message(flight.request.messages.map(_ => Verdict.all[rng.below(3)]))
  }

  if says_what and rng.chance(0.3) { return :rejected }
  match rng.below(6) {
    0 | 1 => :accepted
    2 | 3 | 4 => :failed
    else => :unavailable([0s, 3s, 1h][rng.below(3)])
  }
}

fn Auditor.add_random(edit self, edit rng: random.Rng) {
  kind = if rng.chance(0.5) { :update } else { Kind.all[rng.below(4)] }
  @add("customer {rng.below(2)}", "object {rng.below(7)}", kind)
}

// Reports one request, or else sleeps until the wake-up. Returns false if there's neither.
fn Auditor.advance(edit self, edit rng: random.Rng, answer: fn([Message]) -> Outcome) -> Bool {
  @poll()
  if @flights.is_empty() {
    @now = @wake_at else return false
  } else {
    index = rng.below(@flights.size)
    @report(index, answer(@flights[index].request.messages))
  }

  true
}

test "every rule holds whatever the service and the servers do" (seed: u32) {
  var rng = random.new(seed), auditor = Auditor(random_policy(edit rng, policies))
  says_what = each(false, true)
  for _ in 0..300 {
    match rng.below(10) {
      0 | 1 => auditor.add_random(edit rng)
      2 | 3 | 4 => auditor.poll()
      5 => auditor.now += rng.below(5000) * 1ms
      6 => if auditor.events.find_where(event => event.status == :parked) is some(id) {
        if rng.chance(0.5) { auditor.retry(id) } else { auditor.skip(id) }
      }
      else => if not auditor.flights.is_empty() {
        index = rng.below(auditor.flights.size)
        auditor.report(index, random_outcome(edit rng, auditor.flights[index], says_what))
      }
    }

    if rng.chance(0.02) {
      auditor.set_policy("customer {rng.below(2)}", random_policy(edit rng, policies))
    }

    auditor.check_counts()
    for customer in 0..2 { auditor.check_parked("customer {customer}") }
  }

  // Once the servers work, nothing is left but what's parked or behind it.
  while auditor.advance(edit rng, _ => :accepted) {}
  for event in auditor.events.filter(event => event.is_unresolved()) {
    expect auditor.events[auditor.unresolved(event.customer, event.object)[0]].status == :parked
  }
}

test "every rule holds while updates keep replacing others that have failed" (seed: u32) {
  var rng = random.new(seed)
  var auditor = Auditor(Policy { ..random_policy(edit rng, policies), folds_updates: true })
  says_what = each(false, true)
  for step in 0..200 {
    auditor.poll()
    if rng.chance(0.5) { auditor.add("ann", "object {rng.below(2)}", :update) }
    if rng.chance(0.3) { auditor.add("ann", "other {step}", :creation) }
    if rng.chance(0.01) { auditor.set_policy("ann", random_policy(edit rng, policies)) }
    if rng.chance(0.2) and auditor.events.find_where(event => event.status == :parked) is some(id) {
      if rng.chance(0.5) { auditor.retry(id) } else { auditor.skip(id) }
    }

    auditor.now += rng.below(4000) * 1ms
    if auditor.flights.is_empty() { continue }
    index = rng.below(auditor.flights.size)
    messages = auditor.flights[index].request.messages
    has_update = messages.any(message => auditor.events[message.id].kind == :update)
    outcome: Outcome = if has_update {
      random_outcome(edit rng, auditor.flights[index], says_what)
    } else {
      :accepted
    }

    auditor.report(index, outcome)
  }

  auditor.check_counts()
}

test "bad messages are parked, and block only their own objects" (seed: u32) {
  var rng = random.new(seed), auditor = Auditor(random_policy(edit rng, policies))
  for _ in 0..40 { auditor.add_random(edit rng) }
  bad = List.filled_by(5, _ => rng.below(40))

  // Each customer has a trickle of other events, which serve as probes.
  for round in 0..40 {
    for customer in 0..2 {
      auditor.add("customer {customer}", "trickle {round}", :creation)
    }

    end = auditor.now + 8s
    while auditor.now < end
      and auditor.advance(edit rng, messages => judge(messages, :failed, id => bad.has(id))) {}
  }

  for id, event in auditor.events {
    expect (event.status == :parked)
      == (bad.has(id) and auditor.unresolved(event.customer, event.object).first() == id)
    if event.is_unresolved() {
      expect bad.has(auditor.unresolved(event.customer, event.object)[0])
    }
  }

  auditor.check_counts()
}

test "an outage parks nothing, and the server gets few requests while it lasts" (seed: u32) {
  var rng = random.new(seed)
  var auditor = Auditor(Policy { ..random_policy(edit rng, policies), strikes_to_park: 1 })
  for _ in 0..40 { auditor.add_random(edit rng) }
  for _ in 0..rng.below(10) { _ = auditor.advance(edit rng, _ => :accepted) }

  // After a few early retries, each customer gets at most two requests every 8 s.
  var failures = 0
  end = auditor.now + 200s
  while auditor.now < end {
    if rng.chance(0.2) { auditor.add_random(edit rng) }
    _ = auditor.advance(edit rng, _ => {
      failures += 1
      :failed
    })
  }

  expect failures <= 2 * 2 * (200 / 8 + 4 + auditor.default_policy.max_requests)
  while auditor.advance(edit rng, _ => :accepted) {}
  expect auditor.events.all(event => event.status is :delivered | :superseded)
  auditor.check_counts()
}
