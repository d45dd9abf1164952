// Plays a list of events against a server that the test scripts, and records what happened when.
// Times are counted from the start.

import /core/lane { Kind }
import /core/policy { Policy }
import /core/types { Message, Outcome }
import /outbox { Outbox }
import ./auditor { verdicts_of }

pub const latency = 100ms  // A request takes this long, unless the test says otherwise.

// An event. Its id is its position in the list, which is in order of time.
pub data Arrival { time: Duration, object: Text, kind: Kind = :creation }

pub data Sent { time: Duration, number: Int, messages: List<Message>, outcome: Outcome }

data Flight { index: Int, ends: Duration }

pub data Timeline {
  outbox: Outbox,
  arrivals: List<Arrival>,
  requests: List<Sent> = [],

  // When each event met its end, by id.
  delivered: Map<Int, Duration> = Map(),
  superseded: Map<Int, Duration> = Map(),
  parked: Map<Int, Duration> = Map(),
}

// Returns a creation at each of these times, each about its own object.
pub fn creations(times: [Duration]) -> List<Arrival> {
  List.filled_by(times.size, id => Arrival { time: times[id], object: "object {id}" })
}

// Returns this many times, starting at 0.
pub fn ticks(count: Size, interval: Duration) -> List<Duration> {
  List.filled_by(count, tick => tick * interval)
}

// `answer` is given each request as it starts. The customer's name is "ann".
pub fn play(
  policy: Policy,
  arrivals: [Arrival],
  lasts: Duration,
  answer: fn(Duration, [Message]) -> Outcome,
) -> Timeline {
  play_timed(policy, arrivals, lasts, (now, messages) => (answer(now, messages), latency))
}

// Here `answer` also says how long the request takes.
pub fn play_timed(
  policy: Policy,
  arrivals: [Arrival],
  lasts: Duration,
  answer: fn(Duration, [Message]) -> (Outcome, Duration),
) -> Timeline {
  var timeline = Timeline { outbox: Outbox(policy), arrivals }
  var now = 0s, added = 0, flights = List<Flight>()
  while now <= lasts {
    while arrivals.get(added) is some(arrival) and arrival.time <= now {
      superseded = timeline.outbox.add("ann", arrival.object, added, arrival.kind)
      for id in [superseded.parked, superseded.waiting].filter_map(id => id) {
        timeline.superseded[id] = now
      }

      added += 1
    }

    while flights.find_where(flight => flight.ends <= now) is some(at) {
      timeline.report(timeline.requests[flights.remove(at).index], now)
    }

    plan = timeline.outbox.poll(Moment.epoch() + now)
    for request in plan.sends {
      (outcome, takes) = answer(now, request.messages)
      flights.push(Flight { index: timeline.requests.size, ends: now + takes })
      timeline.requests.push(Sent {
        time: now,
        number: request.number,
        messages: request.messages,
        outcome,
      })
    }

    next_times = [
      arrivals.get(added)?.time,
      flights.map(flight => flight.ends).min(),
      plan.wake_at.map(time => time - Moment.epoch()),
    ]
    now = next_times.filter_map(time => time).min() else break
  }

  timeline
}

fn Timeline.report(edit self, sent: Sent, now: Duration) {
  settled = @outbox.report("ann", sent.number, sent.outcome, Moment.epoch() + now)
  for message in settled.superseded { @superseded[message.id] = now }
  if settled.parked is some(message) { @parked[message.id] = now }
  for at, verdict in verdicts_of(sent.outcome, sent.messages.size) {
    if verdict == :accepted { @delivered[sent.messages[at].id] = now }
  }
}

// Returns how long the event took to be delivered, which it has to have been.
pub fn Timeline.wait(self, id: Int) -> Duration {
  expect @delivered.has(id)
  @delivered[id] - @arrivals[id].time
}

pub fn Timeline.longest_wait(self) -> Duration {
  List.filled_by(@arrivals.size, id => @wait(id)).max() else 0s
}

// Looks at one request in each `gap`, and doesn't tell the others how long to wait.
pub data RateLimit { gap: Duration, free_at: Duration = 0s }

pub fn RateLimit.answer(edit self, now: Duration, verdict: Outcome) -> Outcome {
  if now < @free_at { return :unavailable(0s) }
  @free_at = now + @gap
  verdict
}
