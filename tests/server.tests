// Runs an outbox against a simulated server, whose requests take time and can spoil each other.

import /core/policy { Policy }
import /core/types { Outcome, Verdict }
import /outbox { Outbox, Request }
import ./auditor { verdicts_of }

pub data Server {
  latencies: List<Duration> = [50ms],  // Requests take each of these in turn.
  is_last_first: Bool = false,         // Requests that start together reach it in reverse order.

  // It looks at only one request in this long, and may tell the others how long to wait.
  gap: Duration = 0s,
  says_when: Bool = true,

  // A bad message crashes it for this long. It then refuses requests, or else a proxy fails them.
  downtime: Duration = 0s,
  refuses_while_down: Bool = false,

  // What it says of a bad message, and whether it has a result for each message of that request.
  rejects: Bool = false,
  says_which: List<Bool> = [false],  // Requests take each of these in turn.
}

// There's a backlog, and then one event in each interval. Each event is about its own object, and
// their ids count up from 0.
pub data Traffic { backlog: Int, interval: Duration, lasts: Duration }

// The ids of the events that weren't delivered.
pub data Undelivered { pending: List<Int>, parked: List<Int> }

data Flight { request: Request, outcome: Outcome, ends: Moment }

// Runs until no event is pending, or else for as long as the traffic lasts.
pub fn run(
  policy: Policy,
  server: Server,
  traffic: Traffic,
  is_bad: fn(Int) -> Bool,
) -> Undelivered {
  var outbox = Outbox(policy), flights = List<Flight>()
  var added = 0, pending = Set<Int>(), parked = List<Int>()
  var now = Moment.epoch(), free_at = now, up_at = now
  end = now + traffic.lasts
  while now < end {
    next_event = Moment.epoch() + max(added + 1 - traffic.backlog, 0) * traffic.interval
    if next_event <= now {
      outbox.add("ann", "object {added}", added, :creation)
      pending.add(added)
      added += 1
      continue
    }

    if pending.is_empty() { break }
    plan = outbox.poll(now)
    sends = if server.is_last_first { plan.sends.reversed() } else { plan.sends }
    for request in sends {
      var outcome: Outcome = :accepted
      if now < up_at {
        outcome = if server.refuses_while_down { :unavailable(0s) } else { :failed }
      } else if now < free_at {
        outcome = :unavailable(if server.says_when { free_at - now } else { 0s })
      } else {
        free_at = now + server.gap
        if request.messages.any(message => is_bad(message.id)) {
          outcome = server.refuse(request, is_bad)
          up_at = now + server.downtime
          if server.downtime > 0s { cut_off(edit flights) }
        }
      }

      ends = now + server.latencies[request.number % server.latencies.size]
      flights.push(Flight { request, outcome, ends })
    }

    now = min(next_event, plan.wake_at else end)
    if flights.find_min_by(flight => flight.ends) is some(index) and flights[index].ends <= now {
      Flight { request, outcome, ends } = flights.remove(index)
      now = ends
      if outbox.report("ann", request.number, outcome, now).parked is some(message) {
        parked.push(message.id)
        _ = pending.swap_remove(message.id)
      }

      for at, verdict in verdicts_of(outcome, request.messages.size) {
        if verdict == :accepted { _ = pending.swap_remove(request.messages[at].id) }
      }
    }
  }

  Undelivered { pending: pending.keys().sorted(), parked }
}

// Returns its answer to a request that has a bad message.
fn Server.refuse(self, request: Request, is_bad: fn(Int) -> Bool) -> Outcome {
  if not @says_which[request.number % @says_which.size] {
    return if @rejects { :rejected } else { :failed }
  }

  refusal: Verdict = if @rejects { :rejected } else { :failed }
  :per_message(request.messages.map(message => if is_bad(message.id) {
    refusal
  } else {
    :accepted
  }))
}

// A crash fails the requests that the server was working on.
fn cut_off(edit flights: List<Flight>) {
  for edit flight in flights {
    if flight.outcome is :accepted { flight.outcome = :failed }
  }
}
