// Decides what to send to one customer's server.

must only panic explicitly

import ./lane { Entry }
import ./ledger { Ledger, OutOfOrder }
import ./policy { ValidPolicy }

// Names one event, and so the payload that the service keeps for it.
pub data Message { object: Text, id: Int }

// Messages to send in one request. No two are about the same object.
pub data Batch { number: Int, messages: List<Message> }

// The request was never made, or has been reported already.
pub data UnknownRequest {}

pub type Customer {
  policy: ValidPolicy,
  pub readonly ledger: Ledger = Ledger(),
  queue: Deque<Text> = Deque(),              // The objects whose oldest event is waiting.
  flights: Map<Int, List<Message>> = Map(),  // By request number.
  requests_made: Size = 0,
}

pub fn Customer.new(policy: ValidPolicy) -> Customer { Customer { policy } }

pub fn Customer.set_policy(edit self, policy: ValidPolicy) { @policy = policy }

// Adds an event, and returns the id of the update that it supersedes, if any.
pub fn Customer.add(edit self, object: Str, entry: Entry) -> Int? fails OutOfOrder {
  is_new = @ledger.stage(object) is none
  superseded = @ledger.add(object, entry, @policy.folds_updates)
  if is_new { @queue.push_back(object) }
  superseded
}

// Starts a request, if one may start now.
pub fn Customer.next_batch(edit self) -> Batch? {
  if @queue.is_empty() or @flights.size >= @policy.max_requests { return none }

  var messages = List<Message>()
  while messages.size < @policy.max_batch and @queue.pop_front() is some(object) {
    id = @ledger.send(object)
    messages.push(Message { object, id })
  }

  @requests_made += 1
  @flights[@requests_made] = messages
  Batch { number: @requests_made, messages }
}

pub fn Customer.accept(edit self, number: Int) fails UnknownRequest {
  messages = @flights.swap_remove(number) else fail UnknownRequest {}
  for message in messages {
    @ledger.deliver(message.object)
    if @ledger.stage(message.object) is not none { @queue.push_back(message.object) }
  }
}
