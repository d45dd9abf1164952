// One customer's unresolved events, by object, and the count of what became of each event.
//
// Every change to an event goes through here, so the rules on order, folding and counting don't
// depend on how the objects are scheduled.

must only panic explicitly

import ./changes { Change, adds, change, gives_way, names_dropped, skips }
import ./lane { Entry, Lane, Stage }
import ./policy { Policy }

// Every event that was added is in exactly one of pending, delivered, superseded and parked.
pub data Counts {
  added: Size = 0,
  pending: Size = 0,  // Waiting, in flight, or behind a parked event.
  delivered: Size = 0,
  superseded: Size = 0,
  parked: Size = 0,
  // Those of the parked events that were given up, and no longer block anything.
  skipped: Size = 0,
}

pub fn Counts.add(edit self, other: Counts) {
  claim if (old self).adds_up() and other.adds_up() { @adds_up() }

  @added = total(@added, other.added)
  @pending = total(@pending, other.pending)
  @delivered = total(@delivered, other.delivered)
  @superseded = total(@superseded, other.superseded)
  @parked = total(@parked, other.parked)
  @skipped = total(@skipped, other.skipped)
}

fn total(a: Size, b: Size) -> Size {
  Size.of(a + b) else panic("there are fewer than 2^56 events")
}

pub spec fn Counts.adds_up(self) -> Bool { @added == @pending + @delivered + @superseded + @parked }

// An event's id has to be greater than those of its object's unresolved events.
pub data OutOfOrder {}

// The ids of the updates that a new event has superseded. The parked one is the older.
pub data Superseded { parked: Int? = none, waiting: Int? = none }

pub type Ledger { lanes: Map<Text, Lane> = Map(), pub readonly counts: Counts = Counts {} }
  claim @counts.adds_up()

  // The counts agree with the events that are really held.
  claim @counts.parked - @counts.skipped == @lanes.values().count(lane => lane.stage == :parked)
  claim @counts.pending + @counts.parked - @counts.skipped
    == @lanes.values().sum(lane => lane.entries.size)

  claim every method except [deliver, skip] { only_folds(old self, self) }

pub fn Ledger.new() -> Ledger {
  claim result.counts == Counts {}
  claim every object: Text { result.stage(object) is none }

  Ledger {}
}

// Returns none if the object has no unresolved events.
pub fn Ledger.stage(self, object: Str) -> Stage? { @lanes.get(object)?.stage }

pub fn Ledger.is_parked(self, object: Str, id: Int) -> Bool {
  claim result == (@stage(object) == :parked and @is_oldest(object, id))

  @lanes.get(object) is some(lane) and lane.stage == :parked and lane.oldest().id == id
}

// Returns the object and the id of each parked event that hasn't been skipped.
pub fn Ledger.parked(self) -> List<(Text, Int)> {
  @lanes.filter_map((object, lane) => if lane.stage == :parked {
    (object, lane.oldest().id)
  } else {
    none
  })
}

// Returns true if the object's oldest event is an update that a newer one could supersede.
pub fn Ledger.is_obsolete(self, object: Str) -> Bool {
  lane_in(@lanes, object).is_oldest_obsolete()
}

pub fn Ledger.add(edit self, object: Str, entry: Entry, policy: Policy) -> Superseded
    fails OutOfOrder {
  spec before = (old self).events(object)

  claim fails == any earlier in before { entry.id <= earlier.id }
  claim if fails { identical(self, old self) }
  claim changes_only(old self, self, object)
  claim if succeeds { @events(object).has(entry) }
  claim if succeeds { adds(old self, self, object, entry, policy, result) }
  claim if succeeds { names_dropped(old self, self, object, result) }

  edit lane = @lanes.get(object) else {
    @lanes[object] = Lane(entry)
    @counts.added += 1
    @counts.pending += 1
    return Superseded {}
  }

  if entry.id <= lane.newest().id { fail OutOfOrder {} }
  waiting = lane.push(entry, policy.folds_updates)
  parked = if policy.folds_updates and policy.updates_unpark { lane.unpark() } else { none }
  @counts.added += 1
  if waiting is none { @counts.pending += 1 } else { @counts.superseded += 1 }
  if parked is not none {
    @counts.parked -= 1
    @counts.superseded += 1
  }

  Superseded { parked, waiting }
}

// Returns the id of the object's event that's to be sent, and kept if `keeps` is true.
pub fn Ledger.send(edit self, object: Str, keeps: Bool = false) -> Int {
  claim (old self).is_oldest(object, result)
  claim (old self).stage(object) == :waiting and @stage(object) == :in_flight
  claim @events(object) == (old self).events(object) and @counts == old @counts
  claim @is_kept(object) == ((old self).is_kept(object) or keeps)
  claim changes_only(old self, self, object)

  edit lane = lane_in(edit @lanes, object)
  if lane.stage != :waiting { panic("only a waiting event is sent") }
  lane.send(keeps)
}

pub fn Ledger.deliver(edit self, object: Str) {
  claim (old self).stage(object) == :in_flight
  claim drops_oldest(old self, self, object)
  claim change(old self, self) == Change { pending: -1, delivered: 1 }

  if @stage(object) != :in_flight { panic("only an event in flight is delivered") }
  drop_oldest(edit @lanes, object)
  @counts.pending -= 1
  @counts.delivered += 1
}

// Puts back an event that wasn't delivered or was parked. Returns true if it's now superseded.
pub fn Ledger.release(edit self, object: Str, may_fold: Bool) -> Bool {
  spec before = (old self).events(object)
  spec unparked = if (old self).stage(object) == :parked { 1 } else { 0 }
  spec superseded_count = if gives_way(old self, object, may_fold) { 1 } else { 0 }

  claim @stage(object) == :waiting and @is_kept(object) == (old self).is_kept(object)
  claim changes_only(old self, self, object)
  claim result == gives_way(old self, object, may_fold)
  claim @events(object) == if result { before[1..] } else { before }
  claim change(old self, self) == Change {
    pending: unparked - superseded_count,
    superseded: superseded_count,
    parked: -unparked,
  }

  edit lane = lane_in(edit @lanes, object)
  was_parked = lane.stage == :parked
  is_superseded = lane.release(may_fold)
  if was_parked {
    @counts.parked -= 1
    @counts.pending += 1
  }

  if is_superseded {
    @counts.pending -= 1
    @counts.superseded += 1
  }

  is_superseded
}

pub fn Ledger.park(edit self, object: Str) {
  claim @stage(object) == :parked and @events(object) == (old self).events(object)
  claim change(old self, self) == Change { pending: -1, parked: 1 }
  claim changes_only(old self, self, object)

  edit lane = lane_in(edit @lanes, object)
  if lane.stage != :in_flight { panic("only an event in flight is parked") }
  lane.park()
  @counts.pending -= 1
  @counts.parked += 1
}

// Gives up on a parked event, so that the ones behind it can go.
pub fn Ledger.skip(edit self, object: Str) {
  claim (old self).stage(object) == :parked
  claim skips(old self, self, object)

  if @stage(object) != :parked { panic("only a parked event is skipped") }
  drop_oldest(edit @lanes, object)
  @counts.skipped += 1
}

fn lane_in(lanes: Map<Text, Lane>, object: Str) -> edit Lane {
  lanes.get(object) else panic("the object has an unresolved event")
}

fn drop_oldest(edit lanes: Map<Text, Lane>, object: Str) {
  edit lane = lane_in(edit lanes, object)
  if lane.entries.size > 1 { lane.advance() } else { lanes.swap_remove(object) }
}

// The claims are written in these terms.

// The object's unresolved events, oldest first.
pub spec fn Ledger.events(self, object: Str) -> [Entry] {
  if @lanes.get(object) is some(lane) { lane.entries.items() } else { [] }
}

// Nothing may supersede the object's oldest event.
pub spec fn Ledger.is_kept(self, object: Str) -> Bool {
  @lanes.get(object) is some(lane) and lane.is_kept
}

// The event is unresolved, and no earlier one about its object is.
pub spec fn Ledger.is_oldest(self, object: Str, id: Int) -> Bool {
  @events(object).size > 0
    and @events(object)[0].id == id
    and every entry in @events(object) { id <= entry.id }
}

pub spec fn changes_only(before: Ledger, after: Ledger, object: Str) -> Bool {
  every other: Text {
    other == object or identical(after.lanes.get(other), before.lanes.get(other))
  }
}

pub spec fn drops_oldest(before: Ledger, after: Ledger, object: Str) -> Bool {
  before.events(object).size > 0
    and after.events(object) == before.events(object)[1..]
    and after.stage(object) is none | some(:waiting)
    and not after.is_kept(object)
    and changes_only(before, after, object)
}

pub spec fn only_folds(before: Ledger, after: Ledger) -> Bool {
  every object: Text {
    loses_only_obsolete(before.events(object), after.events(object))
      and loses_no_context(before.events(object), after.events(object))
  }
}

// Each event is still there, unless it's an update and a newer update is there.
pub spec fn loses_only_obsolete(before: [Entry], after: [Entry]) -> Bool {
  every entry in before {
    after.has(entry)
      or (entry.kind == :update
        and any newer in after { newer.kind == :update and newer.id > entry.id })
  }
}

// An event that isn't an update may depend on the one right before it, so that one is still there.
pub spec fn loses_no_context(before: [Entry], after: [Entry]) -> Bool {
  every at in 1..before.size {
    if before[at].kind != :update { after.has(before[at - 1]) }
  }
}

// No event comes or goes, and no stage changes except from waiting to in flight. An event may
// become kept just then, and one that's kept stays so.
pub spec fn only_sends(before: Ledger, after: Ledger) -> Bool {
  after.counts == before.counts and every object: Text {
    after.events(object) == before.events(object)
      and if after.stage(object) == before.stage(object) {
        after.is_kept(object) == before.is_kept(object)
      } else {
        before.stage(object) == :waiting
          and after.stage(object) == :in_flight
          and (after.is_kept(object) or not before.is_kept(object))
      }
  }
}
