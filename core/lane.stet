// The unresolved events about one object, oldest first. Only the oldest is ever sent.

must only panic explicitly

pub type Kind =
  | creation
  | update  // Carries the object's whole state, so it makes the update before it obsolete.
  | notice  // Anything else that has to arrive, such as a partial change or a payment.
  | deletion

pub data Entry { id: Int, kind: Kind }

// What's happening to a lane's oldest event. The others are always waiting.
pub type Stage = waiting | in_flight | parked

pub type Lane {
  pub readonly entries: Deque<Entry>,
  pub readonly stage: Stage,

  // Nothing supersedes the oldest event, until it's delivered or parked.
  pub readonly is_kept: Bool = false,
}
  claim @entries.size > 0
  claim not (@is_kept and @stage == :parked)
  claim every i in 0..@entries.size {
    every j in 0..i { @entries[j].id < @entries[i].id }
  }

pub fn Lane.new(entry: Entry) -> Lane {
  claim result.entries.items() == [entry] and result.stage == :waiting and not result.is_kept

  Lane { entries: Deque.of([entry]), stage: :waiting }
}

pub fn Lane.oldest(self) -> Entry {
  claim every entry in @entries { result.id <= entry.id }

  @entries[0]
}

pub fn Lane.newest(self) -> Entry { @entries[@entries.size - 1] }

// Adds an event, and returns the id of the update that it supersedes, if any.
pub fn Lane.push(edit self, entry: Entry, may_fold: Bool) -> Int? {
  proved require entry.id > @newest().id
  spec before = old @entries.items()
  spec last = before[before.size - 1]

  claim @stage == old @stage and @is_kept == old @is_kept
  claim (result is not none)
    == (may_fold
      and last.kind == :update
      and entry.kind == :update
      and (before.size > 1 or (@stage == :waiting and not @is_kept)))

  claim if result is some(id) {
    id == last.id and @entries.items() == before[..before.size - 1] + [entry]
  } else {
    @entries.items() == before + [entry]
  }

  claim every held in @entries.items() { result != held.id }

  newest = @newest()
  is_free = @entries.size > 1 or (@stage == :waiting and not @is_kept)
  if may_fold and is_free and supersedes(entry, newest) {
    @entries.set(@entries.size - 1, entry)
    return newest.id
  }

  @entries.push_back(entry)
  none
}

// Returns the id of the event to send, which is kept from now on if `keeps` is true.
pub fn Lane.send(edit self, keeps: Bool = false) -> Int {
  proved require @stage == :waiting
  claim result == @oldest().id and @stage == :in_flight
  claim @entries.items() == old @entries.items()
  claim @is_kept == (old @is_kept or keeps)

  @stage = :in_flight
  if keeps { @is_kept = true }
  @oldest().id
}

// Lets the oldest event be sent again. Unless it's kept, an update that arrived in the meantime
// supersedes it. Returns true if one did.
pub fn Lane.release(edit self, may_fold: Bool) -> Bool {
  spec before = old @entries.items()

  claim @stage == :waiting and @is_kept == old @is_kept
  claim result
    == (may_fold
      and not @is_kept
      and before.size > 1
      and before[0].kind == :update
      and before[1].kind == :update)

  claim @entries.items() == if result { before[1..] } else { before }

  @stage = :waiting
  is_superseded = may_fold and @is_oldest_obsolete()
  if is_superseded { @advance() }
  is_superseded
}

pub fn Lane.is_oldest_obsolete(self) -> Bool {
  not @is_kept and @entries.size > 1 and supersedes(@entries[1], @entries[0])
}

// If the newest event is an update, lets a parked update give way to an update right after it.
// Returns the id that was superseded.
pub fn Lane.unpark(edit self) -> Int? {
  spec before = old @entries.items()

  claim (result is not none)
    == (old @stage == :parked
      and before.size > 1
      and before[0].kind == :update
      and before[1].kind == :update
      and before[before.size - 1].kind == :update)

  claim if result is some(id) {
    id == before[0].id and @entries.items() == before[1..] and @stage == :waiting and not @is_kept
  } else {
    identical(self, old self)
  }

  claim every held in @entries.items() { result != held.id }

  if @stage != :parked or @newest().kind != :update or not @is_oldest_obsolete() { return none }
  id = @oldest().id
  @advance()
  id
}

pub fn Lane.park(edit self) {
  claim @stage == :parked and @entries.items() == old @entries.items()

  @is_kept = false
  @stage = :parked
}

// Drops the oldest event, which has been resolved. A lane's last event is dropped with the lane.
pub fn Lane.advance(edit self) {
  proved require @entries.size > 1
  claim @stage == :waiting and @entries.items() == (old @entries.items())[1..] and not @is_kept

  @entries.pop_front()
  prove every i in 0..@entries.size { @entries[i] == (old @entries)[i + 1] }
  @stage = :waiting
  @is_kept = false
}

fn supersedes(newer: Entry, older: Entry) -> Bool {
  newer.kind == :update and older.kind == :update
}
