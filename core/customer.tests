import ./policy { Policy }

// Returns a customer with one creation for each object, whose ids count up from 1.
fn customer_with(policy: Policy, objects: Str) -> Customer {
  var customer = Customer(policy)
  for index, object in objects.words() {
    _ = customer.add(object, Entry { id: index + 1, kind: :creation })
  }

  customer
}

// Starts a request, and returns its messages as in "a1 b2", or "" if none may start.
fn Customer.next(edit self) -> Text {
  batch = @next_batch() else return ""
  batch.messages.map(message => "{message.object}{message.id}").join(" ")
}

test "a batch has one event for each object, and the next waits until that's accepted" {
  var customer = customer_with(Policy { max_batch: 10 }, "a a b a")
  expect customer.next() == "a1 b3"
  expect customer.next() == ""
  customer.accept(1)
  expect customer.next() == "a2"
}

test "batches and requests stay within the policy" {
  var customer = customer_with(Policy { max_batch: 2, max_requests: 2 }, "a b c d e")
  expect customer.next() == "a1 b2" and customer.next() == "c3 d4"
  expect customer.next() == ""
  customer.accept(2)
  expect customer.next() == "e5"
}

test "a busy object takes turns with the others" {
  var customer = customer_with(Policy { max_requests: 1 }, "a a a b")
  for number, expected in ["a1", "b4", "a2", "a3"] {
    expect customer.next() == expected
    customer.accept(number + 1)
  }
}

test "a request can only be reported once" {
  var customer = customer_with(Policy {}, "a")
  expect customer.accept(1) fails UnknownRequest {}
  expect customer.next() == "a1"
  customer.accept(1)
  expect customer.accept(1) fails UnknownRequest {}
  expect customer.ledger.counts.delivered == 1
}
