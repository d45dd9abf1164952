// Simulates a service with one customer, "ann", and records what happened when. The test gives the
// events and the server's replies. Times are counted from the start.

import /core/lane { Kind }
import /core/policy { Policy }
import /core/types { Message, Outcome }
import /outbox { Outbox, Request }
import ./auditor { verdicts_of }

pub const latency = 100ms  // A request takes this long, unless the test says otherwise.

// An event. Its id is its position in the list, which is in order of time.
pub data Arrival { time: Duration, object: Text, kind: Kind = :creation }

pub data Sent { time: Duration, number: Int, messages: List<Message>, outcome: Outcome }

// A reply that takes no time is reported before the server gets the next request.
pub data Reply { outcome: Outcome, takes: Duration = latency }

pub data Flight { index: Int, ends: Duration }  // The index is into `requests`.

pub data Timeline {
  outbox: Outbox,
  arrivals: List<Arrival>,

  // These say in which order things happen, if they come at the same moment.
  polls_after_each_report: Bool = false,
  is_last_first: Bool = false,  // A poll's requests reach the server in reverse order.

  now: Duration = 0s,
  added: Size = 0,  // How many of the arrivals have come.
  requests: List<Sent> = [],
  flights: List<Flight> = [],

  // When each event met its end, by id.
  delivered: Map<Int, Duration> = Map(),
  superseded: Map<Int, Duration> = Map(),
  parked: Map<Int, Duration> = Map(),
}

// Returns a creation at each of these times, each about its own object.
pub fn creations(times: [Duration]) -> List<Arrival> {
  List.filled_by(times.size, id => Arrival { time: times[id], object: "object {id}" })
}

// Returns this many times, starting at 0.
pub fn ticks(count: Size, interval: Duration) -> List<Duration> {
  List.filled_by(count, tick => tick * interval)
}

// `answer` is given each request's time and messages as it starts.
pub fn play(
  policy: Policy,
  arrivals: [Arrival],
  lasts: Duration,
  answer: fn(Duration, [Message]) -> Outcome,
) -> Timeline {
  play_timed(policy, arrivals, lasts, (now, messages) => Reply { outcome: answer(now, messages) })
}

// Here `answer` also says how long the request takes.
pub fn play_timed(
  policy: Policy,
  arrivals: [Arrival],
  lasts: Duration,
  answer: fn(Duration, [Message]) -> Reply,
) -> Timeline {
  var timeline = Timeline { outbox: Outbox(policy), arrivals }
  timeline.run(lasts, _ => false, (edit so_far, request) => answer(so_far.now, request.messages))
  timeline
}

// This is the service's loop. It ends early if `is_done`, or if nothing more can happen.
pub fn Timeline.run(
  edit self,
  lasts: Duration,
  is_done: fn(Timeline) -> Bool,
  answer: fn(edit Timeline, Request) -> Reply,
) {
  while @now <= lasts {
    @catch_up()
    if is_done(self) { return }
    wake_at = @poll(answer)
    next_times = [wake_at, @arrivals.get(@added)?.time, @flights.map(flight => flight.ends).min()]
    @now = next_times.filter_map(time => time).min() else return
  }
}

// Adds the events that have come, and reports the requests that have ended.
fn Timeline.catch_up(edit self) {
  if @polls_after_each_report {
    _ = @report_next()
    @add_arrivals()
  } else {
    @add_arrivals()
    while @report_next() {}
  }
}

fn Timeline.add_arrivals(edit self) {
  while @arrivals.get(@added) is some(arrival) and arrival.time <= @now {
    superseded = @outbox.add("ann", arrival.object, @added, arrival.kind)
    for id in [superseded.parked, superseded.waiting].filter_map(id => id) {
      @superseded[id] = @now
    }

    @added += 1
  }
}

// Makes the requests of one poll, and returns when to poll again if nothing else happens.
fn Timeline.poll(edit self, answer: fn(edit Timeline, Request) -> Reply) -> Duration? {
  plan = @outbox.poll(Moment.epoch() + @now)
  var wake_at = plan.wake_at.map(time => time - Moment.epoch())
  sends = if @is_last_first { plan.sends.reversed() } else { plan.sends }
  for request in sends {
    Reply { outcome, takes } = answer(edit self, request)
    index = @requests.size
    @requests.push(Sent { time: @now, number: request.number, messages: request.messages, outcome })
    if takes > 0s {
      @flights.push(Flight { index, ends: @now + takes })
    } else {
      @report(index)
      wake_at = @now
    }
  }

  wake_at
}

// Returns false if no request has ended.
fn Timeline.report_next(edit self) -> Bool {
  at = @flights.find_where(flight => flight.ends <= @now) else return false
  flight = @flights.remove(at)
  @report(flight.index)
  true
}

fn Timeline.report(edit self, index: Int) {
  sent = @requests[index]
  settled = @outbox.report("ann", sent.number, sent.outcome, Moment.epoch() + @now)
  for message in settled.superseded { @superseded[message.id] = @now }
  if settled.parked is some(message) { @parked[message.id] = @now }
  for at, verdict in verdicts_of(sent.outcome, sent.messages.size) {
    if verdict == :accepted { @delivered[sent.messages[at].id] = @now }
  }
}

// Adds a creation now, about its own object. All the listed arrivals have to have come.
pub fn Timeline.create(edit self) {
  require @added == @arrivals.size

  @arrivals.push(Arrival { time: @now, object: "object {@added}" })
  @add_arrivals()
}

// Returns how long the event took to be delivered, which it has to have been.
pub fn Timeline.wait(self, id: Int) -> Duration {
  expect @delivered.has(id)
  @delivered[id] - @arrivals[id].time
}

pub fn Timeline.longest_wait(self) -> Duration {
  List.filled_by(@arrivals.size, id => @wait(id)).max() else 0s
}
