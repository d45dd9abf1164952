// The order in which a customer's waiting objects are sent.

must only panic explicitly

pub type Queue {
  fresh: Deque<Text> = Deque(),

  // The halves of batches that failed. Each is sent by itself, to narrow down a bad message.
  halves: Deque<List<Text>> = Deque(),
}
  claim every half in @halves { half.size > 0 }

pub fn Queue.new() -> Queue { Queue {} }

pub fn Queue.is_empty(self) -> Bool {
  claim if result {
    every object: Text { not @has(object) }
  }

  @fresh.is_empty() and @halves.is_empty()
}

pub fn Queue.has_halves(self) -> Bool { not @halves.is_empty() }

pub fn Queue.push(edit self, take object: Text) {
  claim @has(old object) and loses_only(old self, self, [])

  @fresh.push_back(object)
}

pub fn Queue.push_halves(edit self, take objects: List<Text>) {
  proved require objects.size >= 2
  claim every object in old objects { @has(object) }
  claim loses_only(old self, self, [])

  second = objects.split_off(objects.size / 2)
  @halves.push_back(objects)
  @halves.push_back(second)
}

pub fn Queue.push_half(edit self, take objects: List<Text>) {
  proved require objects.size >= 1
  claim every object in old objects { @has(object) }
  claim loses_only(old self, self, [])

  @halves.push_back(objects)
}

pub fn Queue.take_batch(edit self, limit: Int) -> List<Text> {
  proved require limit >= 1
  claim result.size <= limit and loses_only(old self, self, result)
  claim result.is_empty() == (old self).is_empty()

  if not @halves.is_empty() { return @take_from_half(limit) }

  var objects = List<Text>()
  while objects.size < limit and @fresh.pop_front() is some(object) { objects.push(object) }

  objects
}

// Takes one object to test the server with. Bad messages tend to arrive together, so probes come
// from each end of the queue in turn: first the newest, and then the oldest, where the halves are.
pub fn Queue.take_probe(edit self, failures: Size) -> List<Text> {
  claim result.size <= 1 and loses_only(old self, self, result)
  claim result.is_empty() == (old self).is_empty()

  if failures % 2 == 1 and @fresh.pop_back() is some(object) { [object] } else { @take_batch(1) }
}

fn Queue.take_from_half(edit self, limit: Int) -> List<Text> {
  proved require limit >= 1
  claim result.size <= limit and loses_only(old self, self, result)

  var half = @halves.pop_front() else return []
  if half.size <= limit { return half }
  objects = half.split_off(half.size - limit)
  @halves.push_front(half)
  objects
}

pub spec fn Queue.has(self, object: Str) -> Bool {
  @fresh.items().has(object) or any half in @halves.items() { half.has(object) }
}

spec fn loses_only(before: Queue, after: Queue, taken: [Text]) -> Bool {
  every object: Text {
    if before.has(object) { after.has(object) or taken.has(object) }
  }
}
