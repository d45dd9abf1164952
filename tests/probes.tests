// Shows how long good messages wait for the bad ones that were in a batch with them.

import /core/policy { Policy }
import ./timeline { Timeline, creations, play, ticks }

// All the events are added at once.
fn play_backlog(policy: Policy, size: Size, lasts: Duration, is_good: fn(Int) -> Bool) -> Timeline {
  play(policy, creations(ticks(size, 0s)), lasts, (_, messages) => {
    if messages.all(message => is_good(message.id)) { :accepted } else { :failed }
  })
}

test "good messages at an end of the queue don't wait for the bad ones in their batch" {
  (max_batch, ahead, good, behind) =
    each((100, 0, 10, 90), (100, 90, 10, 0), (100, 350, 50, 0), (1000, 0, 100, 900))
  timeline = play_backlog(Policy { max_batch }, ahead + good + behind, 1h, id => {
    ahead <= id < ahead + good
  })

  for id in ahead..ahead + good { expect timeline.wait(id) <= 10m }
}
