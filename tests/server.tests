// Runs an outbox against a simulated server, whose requests take time and can spoil each other.

import /core/customer { Outcome }
import /core/policy { Policy }
import /outbox { Outbox, Request }

pub data Server {
  latencies: List<Duration> = [50ms],  // Requests take each of these in turn.

  // It looks at only one request in this long, and may tell the others how long to wait.
  gap: Duration = 0s,
  says_when: Bool = true,

  // A bad message crashes it for this long. It then refuses requests, or else a proxy fails them.
  downtime: Duration = 0s,
  refuses_while_down: Bool = false,
}

// There's a backlog, and then one event in each interval. Each event is about its own object, and
// their ids count up from 0.
pub data Traffic { backlog: Int, interval: Duration, lasts: Duration }

// The ids of the events that weren't delivered.
pub data Undelivered { pending: List<Int>, parked: List<Int> }

data Flight { request: Request, outcome: Outcome, ends: Moment }

// Runs until no event is pending, or else for as long as the traffic lasts.
pub fn run(
  policy: Policy,
  server: Server,
  traffic: Traffic,
  is_bad: fn(Int) -> Bool,
) -> Undelivered {
  var outbox = Outbox(policy), flights = List<Flight>()
  var added = 0, pending = Set<Int>(), parked = List<Int>()
  var now = Moment.epoch(), free_at = now, up_at = now
  end = now + traffic.lasts
  while now < end {
    next_event = Moment.epoch() + max(added + 1 - traffic.backlog, 0) * traffic.interval
    if next_event <= now {
      outbox.add("ann", "object {added}", added, :creation)
      pending.add(added)
      added += 1
      continue
    }

    if pending.is_empty() { break }
    plan = outbox.poll(now)
    for request in plan.sends {
      var outcome: Outcome = :accepted
      if now < up_at {
        outcome = if server.refuses_while_down { :unavailable(0s) } else { :failed }
      } else if now < free_at {
        outcome = :unavailable(if server.says_when { free_at - now } else { 0s })
      } else {
        free_at = now + server.gap
        if request.messages.any(message => is_bad(message.id)) {
          outcome = :failed
          up_at = now + server.downtime
          if server.downtime > 0s { cut_off(edit flights) }
        }
      }

      ends = now + server.latencies[request.number % server.latencies.size]
      flights.push(Flight { request, outcome, ends })
    }

    now = min(next_event, plan.wake_at else end)
    if flights.find_min_by(flight => flight.ends) is some(index) and flights[index].ends <= now {
      Flight { request, outcome, ends } = flights.remove(index)
      now = ends
      if outbox.report("ann", request.number, outcome, now).parked is some(message) {
        parked.push(message.id)
        _ = pending.swap_remove(message.id)
      }

      if outcome is :accepted {
        for message in request.messages { _ = pending.swap_remove(message.id) }
      }
    }
  }

  Undelivered { pending: pending.keys().sorted(), parked }
}

// A crash fails the requests that the server was working on.
fn cut_off(edit flights: List<Flight>) {
  for edit flight in flights {
    if flight.outcome is :accepted { flight.outcome = :failed }
  }
}
