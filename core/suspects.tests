import ./policy { Policy }
import ./suspect { Attempt }

fn failed(times: Int) -> Suspect {
  var suspect = Suspect("a")
  for _ in 0..times {
    suspect.record(
      Attempt { id: 1, newest_accepted: 0, requests_made: 0 },
      Moment.epoch(),
      Policy {},
    )
  }

  suspect
}

test "whatever the rhythm in which retries are turned away, each line is looked at" {
  period = each(1..=8)
  probes_between = each(0..=3)
  var suspects = Suspects(), looked_at = List<Line>()
  for failures in [1, 2] { suspects.push(failed(failures)) }
  for retry in 1..=1000 * period {
    line = suspects.turn
    suspect = suspects.pop(line) else panic("each line has a suspect")
    if retry % period == 0 {
      looked_at.push(line)
      suspects.push(suspect)
    } else {
      suspects.postpone(suspect, Moment.epoch(), retry * (1 + probes_between))
    }
  }

  // With fair draws, the worst rhythm leaves a line a quarter of them on average.
  expect looked_at.count(line => line is :failed_once) >= 200
  expect looked_at.count(line => line is :others) >= 200
}
