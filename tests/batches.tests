// Shows how large the batches are for a server that turns requests away.

import /core/policy { Policy }
import ./timeline { RateLimit, creations, play, ticks }

test "a server with a rate limit of several seconds keeps up, though it doesn't say when" {
  (gap, longest_wait) = each((10s, 20s), (60s, 70s))
  var limit = RateLimit { gap }
  timeline = play(Policy { max_batch: 100 }, creations(ticks(3600, 1s)), 100h, (now, _) => {
    limit.answer(now, :accepted)
  })

  expect timeline.longest_wait() <= longest_wait
}

test "a server that turns a batch away for its size gets halves, after the longest delay" {
  timeline = play(Policy { max_batch: 100 }, creations(ticks(20, 0s)), 1h, (_, messages) => {
    if messages.size > 10 { :unavailable(0s) } else { :accepted }
  })

  expect timeline.requests.all(sent => sent.time > 10m or sent.messages.size == 20)
  accepted = timeline.requests.filter(sent => sent.outcome is :accepted)
  expect accepted.map(sent => sent.messages.size) == [10, 10] and timeline.longest_wait() <= 20m
}
