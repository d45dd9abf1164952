// Servers for a timeline's service to send to.

import /core/policy { Policy }
import /core/types { Message, Outcome, Verdict }
import /outbox { Outbox, Request }
import ./timeline { Reply, Timeline, creations, ticks }

// Returns a working server's answer, which is `refusal` if any of the messages is bad.
pub fn judge(messages: [Message], refusal: Outcome, is_bad: fn(Int) -> Bool) -> Outcome {
  if messages.any(message => is_bad(message.id)) { refusal } else { :accepted }
}

// Returns the answer of one that has a result for each message.
pub fn judge_each(messages: [Message], refusal: Verdict, is_bad: fn(Int) -> Bool) -> Outcome {
  :per_message(messages.map(message => if is_bad(message.id) { refusal } else { :accepted }))
}

// Looks at one request in each `gap`, and may tell the others how long to wait.
pub data RateLimit { gap: Duration, says_when: Bool = false, free_at: Duration = 0s }

// Returns `outcome`, unless the request is turned away.
pub fn RateLimit.answer(edit self, now: Duration, outcome: Outcome) -> Outcome {
  if now < @free_at {
    return :unavailable(if @says_when { @free_at - now } else { 0s })
  }

  @free_at = now + @gap
  outcome
}

// A server whose requests can spoil each other.
pub data Server {
  latencies: List<Duration> = [50ms],  // Requests take each of these in turn.
  is_last_first: Bool = false,         // Requests that start together reach it in reverse order.
  limit: RateLimit = RateLimit { gap: 0s },

  // A bad message crashes it for this long. It then refuses requests, or else a proxy fails them.
  downtime: Duration = 0s,
  refuses_while_down: Bool = false,
  up_at: Duration = 0s,

  // What it says of a bad message, and whether it has a result for each message of that request.
  rejects: Bool = false,
  says_which: List<Bool> = [false],  // Requests take each of these in turn.
}

// There's a backlog, and then one event in each interval. Each event is about its own object, and
// their ids count up from 0.
pub data Traffic { backlog: Int, interval: Duration, lasts: Duration }

// The ids of the events that weren't delivered.
pub data Undelivered { pending: List<Int>, parked: List<Int> }

// Runs until no event is pending, or else for as long as the traffic lasts.
pub fn run(
  policy: Policy,
  take server: Server,
  traffic: Traffic,
  is_bad: fn(Int) -> Bool,
) -> Undelivered {
  intervals = traffic.lasts.micros().ceil_div(traffic.interval.micros())
  var timeline = Timeline {
    outbox: Outbox(policy),
    arrivals: creations(ticks(traffic.backlog, 0s) + ticks(intervals, traffic.interval)[1..]),
    polls_after_each_report: true,
    is_last_first: server.is_last_first,
  }

  timeline.run(
    traffic.lasts,
    so_far => so_far.outbox.counts().pending == 0,
    (edit so_far, request) => {
      outcome = server.answer(edit so_far, request, is_bad)
      Reply { outcome, takes: server.latencies[request.number % server.latencies.size] }
    },
  )

  var pending = List.filled_by(timeline.added, id => id)
  pending.retain(id => not timeline.delivered.has(id) and not timeline.parked.has(id))
  Undelivered { pending, parked: timeline.parked.keys() }
}

fn Server.answer(
  edit self,
  edit timeline: Timeline,
  request: Request,
  is_bad: fn(Int) -> Bool,
) -> Outcome {
  if timeline.now < @up_at {
    return if @refuses_while_down { :unavailable(0s) } else { :failed }
  }

  outcome = @limit.answer(timeline.now, @look_at(request, is_bad))
  if outcome is :accepted | :unavailable(_) or @downtime == 0s { return outcome }

  // The crash also fails the requests that it was working on.
  @up_at = timeline.now + @downtime
  for flight in timeline.flights {
    edit sent = timeline.requests[flight.index]
    if sent.outcome is :accepted { sent.outcome = :failed }
  }

  outcome
}

fn Server.look_at(self, request: Request, is_bad: fn(Int) -> Bool) -> Outcome {
  outcome = judge(request.messages, if @rejects { :rejected } else { :failed }, is_bad)
  if outcome is :accepted or not @says_which[request.number % @says_which.size] { return outcome }
  judge_each(request.messages, if @rejects { :rejected } else { :failed }, is_bad)
}
