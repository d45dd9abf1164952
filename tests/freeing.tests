// Shows that freeing a parked object leaves the customer's pace as it was, however it's done.

import /core/policy { Policy }
import /core/types { Outcome }
import /outbox { Outbox, Plan }

type Way = newer_update | retry | skip

fn at(time: Duration) -> Moment { Moment.epoch() + time }

// Returns each request's messages, as in "a1".
fn Plan.described(self) -> List<Text> {
  @sends.map(request => request.messages.map(message => "{message.object}{message.id}").join(" "))
}

fn Outbox.create(edit self, objects: Str) {
  for object in objects.words() { @add("ann", object, 1, :creation) }
}

// Expects a poll to give one request for each of these messages, and reports them at once.
fn Outbox.answer(edit self, time: Duration, sent: Str, outcome: Outcome) {
  plan = @poll(at(time))
  expect plan.described() == sent.words().map(message => "{message}")
  for request in plan.sends { _ = @report("ann", request.number, outcome, at(time)) }
}

// Returns an outbox in which update 1 of x was parked at 1 s.
fn with_x_parked(policy: Policy = Policy {}) -> Outbox {
  var outbox = Outbox(Policy { ..policy, folds_updates: true, updates_unpark: true })
  outbox.add("ann", "x", 1, :update)
  outbox.answer(0s, "x1", :rejected)
  outbox.create("g")
  outbox.answer(0s, "g1", :accepted)
  outbox.answer(1s, "x1", :rejected)
  expect outbox.counts().parked == 1
  outbox
}

// Returns the message of x that's to be sent next.
fn Outbox.free_x(edit self, way: Way) -> ignorable Text {
  match way {
    :newer_update => { expect @add("ann", "x", 2, :update).parked == 1 }
    :retry => { expect not @retry("ann", "x", 1) }
    :skip => {
      @add("ann", "x", 2, :deletion)
      @skip("ann", "x", 1)
    }
  }

  if way is :retry { "x1" } else { "x2" }
}

test "freeing an object doesn't end the queue's delay" {
  var outbox = with_x_parked()
  outbox.create("a")
  for time in [10s, 11s, 12s, 14s, 18s] { outbox.answer(time, "a1", :unavailable(0s)) }
  outbox.free_x(each(Way.all))
  expect outbox.poll(at(20s)) == Plan { sends: [], wake_at: at(26s) }
}

test "freeing an object doesn't end the retries' delay" {
  var outbox = with_x_parked()
  outbox.create("a b c d")
  for time in [10s, 11s] { outbox.answer(time, "a1 b1 c1 d1", :rejected) }
  for (time, sent) in [(13s, "a1"), (14s, "b1"), (16s, "c1")] {
    outbox.answer(time, sent, :rejected)
  }

  freed = outbox.free_x(each(Way.all))
  plan = outbox.poll(at(17s))
  expect plan.described() == [freed] and plan.wake_at == at(20s)
}

test "freeing an object doesn't clear the count of rejections" {
  var outbox = with_x_parked(Policy { max_rejections: 2 })
  outbox.create("a b")
  outbox.answer(10s, "a1 b1", :rejected)
  freed = outbox.free_x(each(Way.all))
  outbox.answer(10s, freed, :rejected)

  // That was the third, so the next request is a probe.
  outbox.create("c d")
  expect outbox.poll(at(10s)).described() == ["d1"]
}
