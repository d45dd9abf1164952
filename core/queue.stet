// The order in which a customer's waiting objects are sent.

must only panic explicitly

import random
import sorted

// Objects that were next to each other in the queue. An older run has a lower `place`, by at least
// its size, so each part of a run can be given a place of its own.
pub data Run { place: Size, objects: List<Text> }

pub type Queue {
  // The halves of batches that failed, by place. They're older than the fresh objects. Each is sent
  // by itself, to narrow down a bad message.
  halves: sorted.SortedMap<Size, List<Text>> = sorted.SortedMap.new(),
  next_half: Size = 0,  // The halves take turns, and the first at or after this place is next.

  fresh: Deque<Text> = Deque(),
  fresh_place: Size = 0,  // That of the oldest fresh object.
}
  claim @halves.is_valid() and every half in @halves.entries() { half.value.size > 0 }

pub fn Queue.new() -> Queue { Queue {} }

pub fn Queue.is_empty(self) -> Bool {
  claim if result {
    every object: Text { not @has(object) }
  }

  @fresh.is_empty() and @halves.is_empty()
}

pub fn Queue.has_halves(self) -> Bool { not @halves.is_empty() }

pub fn Queue.push(edit self, take object: Text) {
  claim @has(old object) and loses_only(old self, self, [])

  @fresh.push_back(object)
}

// Puts back fresh objects that were turned away. They mostly go to the back, in case they always
// will be. But there they could come round at the same point of a rate limit every time, so a few
// are drawn, from `seed`, to go to the front.
pub fn Queue.postpone(edit self, objects: [Text], seed: Int) {
  claim every object in objects { @has(object) }
  claim loses_only(old self, self, [])

  var rng = random.new(seed)
  if rng.chance(0.125) {
    for object in reverse objects { @fresh.push_front(object) }
  } else {
    for object in objects { @fresh.push_back(object) }
  }
}

pub fn Queue.push_halves(edit self, take run: Run) {
  proved require run.objects.size >= 2
  claim every object in (old run).objects { @has(object) }
  claim loses_only(old self, self, [])

  second = run.split_off(run.objects.size / 2)
  @push_half(run)
  @push_half(second)
}

pub fn Queue.push_half(edit self, take run: Run) {
  proved require run.objects.size >= 1
  claim every object in (old run).objects { @has(object) }
  claim loses_only(old self, self, [])

  if @halves.put(run.place, run.objects) is not none { panic("each half has its own place") }
}

pub fn Queue.take_batch(edit self, limit: Int) -> Run {
  proved require limit >= 1
  claim result.objects.size <= limit and loses_only(old self, self, result.objects)
  claim result.objects.is_empty() == (old self).is_empty()

  half = @halves.iter().at_least(@next_half).first()?.key else @halves.first()?.key
  if half is some(place) {
    run = @take_newest(place, limit)

    // If the limit left some of that half behind, it's still next.
    @next_half = if run.place > place { place } else { place_after(place, run.objects.size) }
    return run
  }

  var objects = List<Text>()
  while objects.size < limit and @fresh.pop_front() is some(object) { objects.push(object) }

  Run { place: replace(edit @fresh_place, place_after(@fresh_place, objects.size)), objects }
}

// Takes one object to test the server with. Bad messages tend to arrive together, so probes come
// from each end of the queue in turn: first the newest, and then the oldest.
pub fn Queue.take_probe(edit self, failures: Size) -> Run {
  claim result.objects.size <= 1 and loses_only(old self, self, result.objects)
  claim result.objects.is_empty() == (old self).is_empty()

  if failures % 2 == 1 {
    if @fresh.pop_back() is some(object) {
      return Run { place: place_after(@fresh_place, @fresh.size), objects: [object] }
    }

    if @halves.last()?.key is some(place) { return @take_newest(place, 1) }
  }

  place = @halves.first()?.key else return @take_batch(1)
  var oldest = @take_half(place)
  if oldest.objects.size > 1 { @push_half(oldest.split_off(1)) }
  oldest
}

// Takes as many of that half's newest objects as the limit allows.
fn Queue.take_newest(edit self, place: Size, limit: Int) -> Run {
  proved require limit >= 1
  claim 1 <= result.objects.size <= limit and loses_only(old self, self, result.objects)

  var half = @take_half(place)
  if half.objects.size <= limit { return half }
  newest = half.split_off(half.objects.size - limit)
  @push_half(half)
  newest
}

fn Queue.take_half(edit self, place: Size) -> Run {
  claim result.objects.size >= 1 and loses_only(old self, self, result.objects)

  Run { place, objects: @halves.remove(place) else panic("there's a half at that place") }
}

// Removes and returns the objects from `at` on.
fn Run.split_off(edit self, at: Size) -> Run {
  proved require at <= @objects.size

  Run { place: place_after(@place, at), objects: @objects.split_off(at) }
}

fn place_after(place: Size, count: Size) -> Size {
  Size.of(place + count) else panic("fewer than 2^56 messages are sent")
}

pub spec fn Queue.has(self, object: Str) -> Bool {
  @fresh.items().has(object) or any half in @halves.entries() { half.value.has(object) }
}

spec fn loses_only(before: Queue, after: Queue, taken: [Text]) -> Bool {
  every object: Text {
    if before.has(object) { after.has(object) or taken.has(object) }
  }
}
