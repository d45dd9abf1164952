// Shows what a report with a result for each message does.

import /core/ledger { Counts }
import /core/policy { Policy }
import /core/types { InvalidOutcome, Settled, Verdict }
import ./helpers { customer_with }

test "a result for each message delivers the accepted ones, and has the others retried alone" {
  var customer = customer_with(Policy { max_batch: 3 }, "a b c")
  for object in ["a", "b", "c"] { customer.add(object, 9, :deletion) }
  expect customer.next() == "a1 b2 c3"
  wrong_size = each(0, 2, 4)
  expect customer.answer(:per_message(List.filled(wrong_size, :accepted))) fails InvalidOutcome {}
  expect customer.counts() == Counts { added: 6, pending: 6 }

  expect customer.answer(:per_message([:accepted, :rejected, :failed])) == Settled {}
  expect customer.next() == "a9"
  customer.answer(:accepted)
  expect customer.next_start() == 1s
  expect customer.reject("b2", 1s)
  for sent in ["c3", "c9"] {
    expect customer.next(1s) == sent
    customer.answer(:accepted, 1s)
  }

  expect customer.next_start() is none
  expect customer.counts() == Counts { added: 6, pending: 1, delivered: 4, parked: 1 }
}

test "results count as a success if any was accepted, and else as failed if any failed" {
  verdicts: List<Verdict> = [each(Verdict.all), each(Verdict.all)]
  max_rejections = each(0, 1)
  var customer = customer_with(Policy { max_batch: 2, max_rejections }, "a b c d")
  expect customer.next() == "a1 b2"
  customer.answer(:per_message(verdicts))
  is_probed = not verdicts.has(:accepted) and (verdicts.has(:failed) or max_rejections == 0)
  expect customer.next() == if is_probed { "d4" } else { "c3 d4" }
}
