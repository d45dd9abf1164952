// Decides what to send to one customer's server.

must only panic explicitly

import ./lane { Entry }
import ./ledger { Ledger, OutOfOrder }
import ./pace { Pace, at_once }
import ./policy { ValidPolicy }
import ./queue { Queue }

// Names one event, and so the payload that the service keeps for it.
pub data Message { object: Text, id: Int }

// Messages to send in one request. No two are about the same object.
pub data Batch { number: Int, messages: List<Message> }

pub type Outcome =
  | accepted  // The server took every message.
  | failed    // An error or a timeout, which may be the server's fault or a message's.

  // The server can't have looked at the messages, as when it refuses a connection or limits the
  // rate. This holds how long it asked to be left alone, or zero.
  | unavailable(Duration)

// What a report did, apart from delivering messages or leaving them to be sent again.
pub data Settled { superseded: List<Message> = [] }

// The request was never made, or has been reported already.
pub data UnknownRequest {}

pub type Customer {
  policy: ValidPolicy,
  pub readonly ledger: Ledger = Ledger(),
  queue: Queue = Queue(),                    // The objects whose oldest event is waiting.
  flights: Map<Int, List<Message>> = Map(),  // By request number.
  requests_made: Size = 0,
  pace: Pace = Pace(),
  paused_until: Moment = at_once,
}

pub fn Customer.new(policy: ValidPolicy) -> Customer { Customer { policy } }

pub fn Customer.set_policy(edit self, policy: ValidPolicy) { @policy = policy }

// Adds an event, and returns the id of the update that it supersedes, if any.
pub fn Customer.add(edit self, object: Str, entry: Entry) -> Int? fails OutOfOrder {
  is_new = @ledger.stage(object) is none
  superseded = @ledger.add(object, entry, @policy.folds_updates)
  if is_new { @queue.push(object) }
  superseded
}

// Returns when the next request may start, or none if that takes an event or a report.
pub fn Customer.next_start(self) -> Moment? {
  if @queue.is_empty() or @flights.size >= @policy.max_requests { return none }
  max(try @pace.next_start(), @paused_until)
}

// Starts a request, if one may start now.
pub fn Customer.next_batch(edit self, now: Moment) -> Batch? {
  if now < try @next_start() { return none }

  @requests_made += 1
  number = @requests_made
  @pace.start(number)
  objects = if @pace.failures > 0 {
    @queue.take_probe(@pace.failures)
  } else {
    @queue.take_batch(@policy.max_batch)
  }

  var messages = List<Message>()
  for object in take objects {
    id = @ledger.send(object)
    messages.push(Message { object, id })
  }

  @flights[number] = messages
  Batch { number, messages }
}

pub fn Customer.report(edit self, number: Int, outcome: Outcome, now: Moment) -> Settled
    fails UnknownRequest {
  messages = @flights.swap_remove(number) else fail UnknownRequest {}
  if outcome is :accepted {
    @accept(messages)
    return Settled {}
  }

  @pace.back_off(number, now, @policy)
  if outcome is :unavailable(asked) {
    @paused_until = max(@paused_until, now + asked.clamp(@policy.first_delay, @policy.max_delay))
  }

  superseded = @release(messages)
  if outcome is :failed and messages.size > 1 {
    @queue.push_halves(messages.map(message => message.object))
  } else {
    for message in messages { @queue.push(message.object) }
  }

  Settled { superseded }
}

fn Customer.accept(edit self, messages: [Message]) {
  @pace = Pace()
  for message in messages {
    @ledger.deliver(message.object)
    if @ledger.stage(message.object) is not none { @queue.push(message.object) }
  }
}

// Puts messages back in the ledger, and returns those that newer updates have superseded.
fn Customer.release(edit self, messages: [Message]) -> List<Message> {
  var superseded = List<Message>()
  for message in messages {
    if @ledger.release(message.object, @policy.folds_updates) is not none {
      superseded.push(message)
    }
  }

  superseded
}
