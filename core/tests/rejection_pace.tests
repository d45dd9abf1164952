// Shows when rejections slow the queue or the retries.

import /core/policy { Policy }
import ./helpers { customer_with }

test "a rejected probe ends the queue's probing, but not the retries' delay" {
  var customer = customer_with(Policy {}, "a b c")
  for _ in 0..3 { _ = customer.next() }
  for number in 1..=3 { customer.report(number, :failed, 0s) }
  for sent in ["a1", "b2"] {
    expect customer.next(1s) == sent
    customer.answer(each(:failed, :rejected), 1s)
  }

  for object in ["x", "y", "z"] { customer.add(object, 1, :creation) }
  expect customer.next(1s) == "z1" and customer.next(1s) == ""
  customer.answer(:rejected, 1s)
  expect customer.next(1s) == "x1" and customer.next(1s) == "y1"
  expect customer.next_start() == 2s and customer.next(2s) == "c3"
}

test "rejections slow the queue once they're over the limit, until a success clears the count" {
  max_rejections = each(0..=3)
  var customer = customer_with(Policy { max_rejections }, "a b c d e f g h i j k l")
  for _ in 0..2 {
    for count in 0..=max_rejections {
      expect customer.next() != ""
      customer.answer(:rejected)
      expect customer.peek().size == if count < max_rejections { 4 } else { 1 }
    }

    expect customer.next() != "" and customer.next() == ""
    customer.answer(:accepted)
  }
}

test "rejected retries don't count toward the limit" {
  var customer = customer_with(Policy { max_rejections: 2 }, "a")
  for hour in 0..5 {
    expect customer.next(hour * 1h) == "a1"
    customer.answer(:rejected, hour * 1h)
  }

  for object in ["x", "y", "z"] { customer.add(object, 1, :creation) }
  expect customer.next(4h) == "x1"
  customer.answer(:rejected, 4h)
  expect customer.next(4h) == "y1" and customer.next(4h) == "z1"
}

test "retries that rejections will park go together, and don't slow the next" {
  var customer = customer_with(Policy {}, "a b c d")
  for sent in ["a1", "b2", "c3", "d4"] { expect not customer.reject(sent, 0s) }
  customer.accept_another(0s)
  for (first, second) in [("a1", "b2"), ("c3", "d4")] {
    expect customer.next(1s) == first and customer.reject(second, 1s)
    expect customer.report(customer.latest_request() - 1, :rejected, 1s).parked is not none
  }
}

test "a retry that parks its message leaves slowed retries going one at a time" {
  var customer = customer_with(Policy {}, "a b c d")
  expect customer.next() == "a1" and customer.next() == "b2"
  customer.report(1, :failed, 0s)
  customer.answer(:rejected)
  for sent in ["c3", "d4"] { expect not customer.reject(sent, 0s) }
  customer.accept_another(0s)
  expect not customer.reject("a1", 1s)
  expect customer.reject("b2", 1s)
  expect customer.next(1s) == "c3" and customer.next(1s) == ""
}
