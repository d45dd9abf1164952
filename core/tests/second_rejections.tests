// Shows when a second rejection parks a message.

import /core/ledger { Superseded }
import /core/policy { Policy }
import /core/types { Outcome, Verdict }
import ./helpers { customer_with }

test "only a message's own rejections park it, and only those since it was retried" {
  var customer = customer_with(Policy { folds_updates: true })
  customer.add("x", 1, :update)
  expect not customer.reject("x1", 0s)
  customer.accept_another(0s)
  expect customer.add("x", 2, :update) == Superseded { waiting: 1 }
  for time in [1s, 3s] { expect not customer.reject("x2", time) }
  customer.accept_another(3s)
  expect customer.reject("x2", 7s)
  expect not customer.retry("x", 2)
  expect not customer.reject("x2", 7s)
}

test "a success that overlaps either rejection doesn't show that the server works" {
  var customer = customer_with(Policy {}, "a b c")
  expect customer.next() == "a1" and customer.next() == "b2"
  customer.report(1, :rejected, 0s)
  customer.report(2, :accepted, 0s)
  expect customer.next() == "c3" and customer.next(1s) == "a1"
  customer.report(3, :accepted, 1s)
  expect customer.answer(:rejected, 1s).parked is none

  // The later one did come between the first rejection and the third.
  expect customer.reject("a1", 3s)
}

test "a failure doesn't stand in for either rejection" {
  var customer = customer_with(Policy {}, "a")
  (first, second): (Outcome, Outcome) = each((:failed, :rejected), (:rejected, :failed))
  for (time, outcome) in [(0s, first), (1s, second)] {
    expect customer.next(time) == "a1"
    expect customer.answer(outcome, time).parked is none
    customer.accept_another(time)
  }

  expect customer.reject("a1", 3s)
}

test "an accepted message beside a first rejection doesn't show that the server works" {
  beside = each(Verdict.all)
  has_later_success = each(false, true)
  var customer = customer_with(Policy { max_batch: 2 }, "a b")
  expect customer.next() == "a1 b2"
  customer.answer(:per_message([:rejected, beside]))
  if has_later_success { customer.accept_another(0s) }
  expect customer.next(1s) == "a1"
  settled = customer.answer(each(:rejected, :per_message([:rejected])), 1s)
  expect (settled.parked is not none) == has_later_success
}
