// Shows that steady traffic can't keep a rate limit from the messages that have failed.

import /core/policy { Policy }
import ./timeline { RateLimit, Timeline, creations, play, ticks }

// A good event comes in each interval for three hours, and a bad one at 30.5 s, whose id is
// returned.
fn play_limited(gap: Duration, interval: Duration) -> (Timeline, Int) {
  times = (ticks(3h.ms().ceil_div(interval.ms()), interval) + [30.5s]).sorted()
  bad = times.count(time => time <= 30.5s) - 1
  var limit = RateLimit { gap }
  timeline = play(Policy { max_batch: 100 }, creations(times), 4h, (now, messages) => {
    limit.answer(now, if messages.any(message => message.id == bad) { :failed } else { :accepted })
  })

  (timeline, bad)
}

fn Timeline.waits_except(self, bad: Int) -> List<Duration> {
  List.filled_by(@arrivals.size, id => id).filter(id => id != bad).map(id => @wait(id))
}

test "behind a rate limit, a bad message is parked and the rest delivered while new events come" {
  (timeline, bad) = play_limited(5s, 1s)
  waits = timeline.waits_except(bad)
  expect waits.count(wait => wait > 30m) == 0
  expect 10 * waits.count(wait => wait <= 1m) >= 9 * waits.size
  expect timeline.parked.keys() == [bad] and timeline.parked[bad] <= 2h
}

test "that holds for other limits and other traffic" {
  (timeline, bad) = play_limited(each(1s, 2s, 3s, 5s, 10s), each(0.5s, 1s, 2s, 3s, 7s))
  expect timeline.waits_except(bad).count(wait => wait > 1h) == 0
  expect timeline.parked.keys() == [bad] and timeline.parked[bad] <= 3h
}
