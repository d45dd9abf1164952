fn update(id: Int) -> Entry { Entry { id, kind: :update } }
fn Lane.ids(self) -> List<Int> { @entries.map(entry => entry.id) }

test "events are sent oldest first" {
  var lane = Lane(Entry { id: 1, kind: :creation })
  expect lane.push(update(5), true) is none
  expect lane.send() == 1
  lane.advance()
  expect lane.send() == 5
}

test "only an update is folded, only into an update, and only if that's allowed" {
  older = each(Kind.all)
  newer = each(Kind.all)
  may_fold = each(false, true)
  var lane = Lane(Entry { id: 1, kind: older })
  superseded = lane.push(Entry { id: 2, kind: newer }, may_fold)
  if (older, newer, may_fold) == (:update, :update, true) {
    expect superseded == 1 and lane.ids() == [2]
  } else {
    expect superseded is none and lane.ids() == [1, 2]
  }
}

test "updates aren't folded across another event" {
  var lane = Lane(update(1))
  _ = lane.push(Entry { id: 2, kind: each(Kind.creation, Kind.notice, Kind.deletion) }, true)
  expect lane.push(update(3), true) is none
  expect lane.ids() == [1, 2, 3]
}

test "a kept update isn't folded until it has been parked, but those behind it are" {
  var lane = Lane(update(1))
  _ = lane.send(keeps: true)
  expect not lane.release(may_fold: true) and lane.push(update(2), true) is none
  expect lane.push(update(3), true) == 2
  expect lane.send() == 1 and not lane.release(may_fold: true)
  _ = lane.send()
  lane.park()
  expect lane.release(may_fold: true) and lane.ids() == [3]
  expect lane.push(update(4), true) == 3
}

test "an update that's in flight or parked isn't folded until it's released" {
  var lane = Lane(update(1))
  _ = lane.send()
  if each(false, true) { lane.park() }
  expect lane.push(update(2), true) is none
  expect lane.push(update(3), true) == 2
  expect lane.release(may_fold: true)
  expect lane.ids() == [3]
}
