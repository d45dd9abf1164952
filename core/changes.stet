// Says exactly what each call does to a customer's events and counts. Only claims use this module,
// and its conditions are written apart from the code's, so that one slip can't change both.

import ./customer { is_about }
import ./lane { Entry }
import ./ledger { Ledger, Superseded, changes_only, drops_oldest }
import ./policy { Policy }
import ./types { Message, Outcome, Settled, Verdict }

// How far each count has moved.
pub spec data Change {
  added: Int = 0,
  pending: Int = 0,
  delivered: Int = 0,
  superseded: Int = 0,
  parked: Int = 0,
  skipped: Int = 0,
}

pub spec fn change(before: Ledger, after: Ledger) -> Change {
  Change {
    added: after.counts.added - before.counts.added,
    pending: after.counts.pending - before.counts.pending,
    delivered: after.counts.delivered - before.counts.delivered,
    superseded: after.counts.superseded - before.counts.superseded,
    parked: after.counts.parked - before.counts.parked,
    skipped: after.counts.skipped - before.counts.skipped,
  }
}

// The entry becomes its object's newest event. If it's an update and folding is on, it replaces an
// update right before it that isn't in flight, parked or kept. If updates unpark too, it replaces a
// parked update that has an update right after it. `superseded` says which.
pub spec fn adds(
  before: Ledger,
  after: Ledger,
  object: Str,
  entry: Entry,
  policy: Policy,
  superseded: Superseded,
) -> Bool {
  held = before.events(object)
  may_replace = policy.folds_updates and entry.kind == :update
  is_free = before.stage(object) == :waiting and not before.is_kept(object)
  folds = may_replace
    and (held.size > 1 or (held.size == 1 and is_free))
    and held[held.size - 1].kind == :update

  unparks = may_replace
    and policy.updates_unpark
    and before.stage(object) == :parked
    and held[0].kind == :update
    and (held.size == 1 or held[1].kind == :update)

  folded = if folds { 1 } else { 0 }
  unparked = if unparks { 1 } else { 0 }
  changes_only(before, after, object)
    and after.stage(object) == (if unparks { :waiting } else { before.stage(object) else :waiting })
    and after.is_kept(object) == before.is_kept(object)
    and superseded.parked == (if unparks { held[0].id } else { none })
    and superseded.waiting == (if folds { held[held.size - 1].id } else { none })
    and after.events(object) == held[unparked..held.size - folded] + [entry]
    and change(before, after)
      == Change { added: 1, pending: 1 - folded, superseded: folded + unparked, parked: -unparked }
}

// `superseded` names just the object's events that were held and no longer are, and so can't be
// sent. It names each once, oldest first.
pub spec fn names_dropped(
  before: Ledger,
  after: Ledger,
  object: Str,
  superseded: Superseded,
) -> Bool {
  (if superseded.parked is some(older) and superseded.waiting is some(newer) { older < newer })
    and every id: Int {
      (superseded.parked == id or superseded.waiting == id)
        == (holds(before, object, id) and not holds(after, object, id))
    }
}

spec fn holds(ledger: Ledger, object: Str, id: Int) -> Bool {
  any entry in ledger.events(object) { entry.id == id }
}

// Folding is on, the object's oldest event isn't kept, and it and the one right after it are both
// updates.
pub spec fn gives_way(ledger: Ledger, object: Str, may_fold: Bool) -> Bool {
  held = ledger.events(object)
  may_fold
    and not ledger.is_kept(object)
    and held.size > 1
    and held[0].kind == :update
    and held[1].kind == :update
}

pub spec fn is_parked(ledger: Ledger, object: Str, id: Int) -> Bool {
  ledger.stage(object) == :parked and ledger.is_oldest(object, id)
}

// A parked event is pending again, or else it gives way, and `is_superseded` says which. Having
// been kept doesn't stop it from giving way.
pub spec fn retries(
  before: Ledger,
  after: Ledger,
  object: Str,
  may_fold: Bool,
  is_superseded: Bool,
) -> Bool {
  changes_only(before, after, object)
    and after.stage(object) == :waiting
    and not before.is_kept(object)
    and not after.is_kept(object)
    and is_superseded == gives_way(before, object, may_fold)
    and if gives_way(before, object, may_fold) {
      after.events(object) == before.events(object)[1..]
        and change(before, after) == Change { parked: -1, superseded: 1 }
    } else {
      after.events(object) == before.events(object)
        and change(before, after) == Change { parked: -1, pending: 1 }
    }
}

pub spec fn skips(before: Ledger, after: Ledger, object: Str) -> Bool {
  drops_oldest(before, after, object) and change(before, after) == Change { skipped: 1 }
}

spec fn is_delivered(before: Ledger, after: Ledger, message: Message) -> Bool {
  before.is_oldest(message.object, message.id)
    and after.events(message.object) == before.events(message.object)[1..]
    and after.stage(message.object) is none | some(:waiting)
    and not after.is_kept(message.object)
}

spec fn is_put_back(before: Ledger, after: Ledger, message: Message, may_fold: Bool) -> Bool {
  held = before.events(message.object)
  before.is_oldest(message.object, message.id)
    and after.stage(message.object) == :waiting
    and after.is_kept(message.object) == before.is_kept(message.object)
    and after.events(message.object)
      == if gives_way(before, message.object, may_fold) { held[1..] } else { held }
}

// The messages of a request are delivered, and no other event is.
pub spec fn delivers(before: Ledger, after: Ledger, sent: [Message]) -> Bool {
  (every message in sent { is_delivered(before, after, message) })
    and leaves_others(before, after, sent)
    and change(before, after) == Change { pending: -sent.size, delivered: sent.size }
}

// The messages of a request that wasn't accepted are waiting again, except for those that give way.
// `superseded` lists just those.
pub spec fn puts_back(
  before: Ledger,
  after: Ledger,
  sent: [Message],
  may_fold: Bool,
  superseded: [Message],
) -> Bool {
  (every message in sent { is_put_back(before, after, message, may_fold) })
    and superseded == sent.filter(message => gives_way(before, message.object, may_fold))
    and leaves_others(before, after, sent)
    and change(before, after) == Change { pending: -superseded.size, superseded: superseded.size }
}

// The messages whose verdict is accepted are delivered, and the others are put back. `superseded`
// lists just those of the others that give way.
pub spec fn sorts_out(
  before: Ledger,
  after: Ledger,
  sent: [Message],
  verdicts: [Verdict],
  may_fold: Bool,
  superseded: [Message],
) -> Bool {
  delivered = verdicts.count(verdict => verdict is :accepted)
  verdicts.size == sent.size
    and (every at in 0..sent.size {
      if verdicts[at] is :accepted {
        is_delivered(before, after, sent[at])
      } else {
        is_put_back(before, after, sent[at], may_fold)
      }
    })
    and superseded
      == not_accepted(sent, verdicts).filter(message => gives_way(before, message.object, may_fold))
    and leaves_others(before, after, sent)
    and change(before, after)
      == Change { pending: -delivered - superseded.size, delivered, superseded: superseded.size }
}

pub spec fn not_accepted(sent: [Message], verdicts: [Verdict]) -> [Message] {
  if sent.size == 0 or verdicts.size != sent.size { return [] }
  last = sent.size - 1
  earlier = not_accepted(sent[..last], verdicts[..last])
  if verdicts[last] is :accepted { earlier } else { earlier + [sent[last]] }
}

// The message is parked, and isn't one that could give way instead.
pub spec fn parks(before: Ledger, after: Ledger, message: Message, may_fold: Bool) -> Bool {
  is_parked(after, message.object, message.id)
    and not gives_way(before, message.object, may_fold)
    and after.events(message.object) == before.events(message.object)
    and leaves_others(before, after, [message])
    and change(before, after) == Change { pending: -1, parked: 1 }
}

// If the outcome has verdicts, it has one for each message.
pub spec fn fits(outcome: Outcome, sent: [Message]) -> Bool {
  if outcome is :per_message(verdicts) { verdicts.size == sent.size }
}

// The outcome says that a message was accepted.
pub spec fn is_success(outcome: Outcome) -> Bool {
  outcome is :accepted or (outcome is :per_message(verdicts) and verdicts.has(:accepted))
}

// What a report does with the messages that were sent, and that `settled` tells the truth about it.
pub spec fn settles(
  before: Ledger,
  after: Ledger,
  sent: [Message],
  outcome: Outcome,
  may_fold: Bool,
  settled: Settled,
) -> Bool {
  if outcome is :per_message(verdicts) and sent.size > 1 {
    sorts_out(before, after, sent, verdicts, may_fold, settled.superseded)
      and settled.parked is none
  } else if is_success(outcome) {
    delivers(before, after, sent) and settled == Settled {}
  } else if settled.parked is some(message) {
    outcome is not :unavailable(_)
      and sent == [message]
      and parks(before, after, message, may_fold)
      and settled.superseded.is_empty()
  } else {
    puts_back(before, after, sent, may_fold, settled.superseded)
  }
}

spec fn leaves_others(before: Ledger, after: Ledger, sent: [Message]) -> Bool {
  every object: Text {
    is_about(sent, object)
      or (after.events(object) == before.events(object)
        and after.stage(object) == before.stage(object)
        and after.is_kept(object) == before.is_kept(object))
  }
}
