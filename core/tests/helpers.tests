// Drives one customer by hand, a request at a time. Times are counted from the start.

import /core/customer { Customer }
import /core/lane { Entry, Kind }
import /core/ledger { Counts, Superseded }
import /core/policy { Policy }
import /core/types { Outcome, Settled }

pub type TestCustomer { real: Customer }

// Returns a customer with one creation for each object, whose ids count up from 1.
pub fn customer_with(policy: Policy, objects: Str = "") -> TestCustomer {
  var customer = TestCustomer { real: Customer(policy) }
  for index, object in objects.words() { customer.add(object, index + 1, :creation) }

  customer
}

pub fn TestCustomer.add(edit self, object: Str, id: Int, kind: Kind) -> ignorable Superseded {
  @real.add(object, Entry { id, kind })
}

pub fn TestCustomer.report(
  edit self,
  number: Int,
  outcome: Outcome,
  time: Duration,
) -> ignorable Settled {
  @real.report(number, outcome, Moment.epoch() + time)
}

pub fn TestCustomer.next_start(self) -> Duration? { (try @real.next_start()) - Moment.epoch() }
pub fn TestCustomer.set_policy(edit self, policy: Policy) { @real.set_policy(policy) }
pub fn TestCustomer.retry(edit self, object: Str, id: Int) -> Bool { @real.retry(object, id) }
pub fn TestCustomer.counts(self) -> Counts { @real.ledger.counts }
pub fn TestCustomer.latest_request(self) -> Int { @real.requests_made }

// Starts a request, and returns its messages as in "a1 b2", or "" if none may start.
pub fn TestCustomer.next(edit self, time: Duration = 0s) -> Text {
  batch = @real.next_batch(Moment.epoch() + time) else return ""
  batch.messages.map(message => "{message.object}{message.id}").join(" ")
}

// Starts every request that may start, and returns each one's messages.
pub fn TestCustomer.poll(edit self, time: Duration = 0s) -> List<Text> {
  var requests = List<Text>()
  loop {
    sent = @next(time)
    if sent == "" { return requests }
    requests.push(sent)
  }
}

// Returns what a poll would start, without starting it.
pub fn TestCustomer.peek(self, time: Duration = 0s) -> List<Text> {
  var twin = copy self
  twin.poll(time)
}

// Reports the latest request.
pub fn TestCustomer.answer(edit self, outcome: Outcome, time: Duration = 0s) -> ignorable Settled {
  @report(@latest_request(), outcome, time)
}

// Has the server accept a new event about another object.
pub fn TestCustomer.accept_another(edit self, time: Duration) {
  id = 100 + @latest_request()
  @add("other", id, :notice)
  expect @next(time) == "other{id}"
  @answer(:accepted, time)
}

// Has a new message about this object fail at that time.
pub fn TestCustomer.fail_once(edit self, object: Str, time: Duration) {
  @add(object, 1, :creation)
  expect @next(time) == "{object}1"
  @answer(:failed, time)
}

// Has the server reject the next request, which has that one message. Returns true if it's parked.
pub fn TestCustomer.reject(edit self, sent: Str, time: Duration) -> Bool {
  expect @next(time) == sent
  @answer(:rejected, time).parked is not none
}
