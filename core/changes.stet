// Says exactly what each call does to a customer's events and counts. Only claims use this module,
// and it shares no test with the code that they're about.

import ./lane { Entry }
import ./ledger { Ledger, changes_only, drops_oldest }

// How far each count has moved.
pub spec data Change {
  added: Int = 0,
  pending: Int = 0,
  delivered: Int = 0,
  superseded: Int = 0,
  parked: Int = 0,
  skipped: Int = 0,
}

pub spec fn change(before: Ledger, after: Ledger) -> Change {
  Change {
    added: after.counts.added - before.counts.added,
    pending: after.counts.pending - before.counts.pending,
    delivered: after.counts.delivered - before.counts.delivered,
    superseded: after.counts.superseded - before.counts.superseded,
    parked: after.counts.parked - before.counts.parked,
    skipped: after.counts.skipped - before.counts.skipped,
  }
}

// The entry becomes its object's newest event. It replaces the event right before it if folding is
// on, both are updates, and that one is neither in flight nor parked. `superseded` says so.
pub spec fn adds(
  before: Ledger,
  after: Ledger,
  object: Str,
  entry: Entry,
  may_fold: Bool,
  superseded: Int?,
) -> Bool {
  held = before.events(object)
  folds = may_fold
    and entry.kind == :update
    and (held.size > 1 or (held.size == 1 and before.stage(object) == :waiting))
    and held[held.size - 1].kind == :update

  changes_only(before, after, object)
    and after.stage(object) == (before.stage(object) else :waiting)
    and if folds {
      superseded == held[held.size - 1].id
        and after.events(object) == held[..held.size - 1] + [entry]
        and change(before, after) == Change { added: 1, superseded: 1 }
    } else {
      superseded is none
        and after.events(object) == held + [entry]
        and change(before, after) == Change { added: 1, pending: 1 }
    }
}

// Folding is on, and the object's oldest event and the one right after it are both updates.
pub spec fn gives_way(ledger: Ledger, object: Str, may_fold: Bool) -> Bool {
  held = ledger.events(object)
  may_fold and held.size > 1 and held[0].kind == :update and held[1].kind == :update
}

pub spec fn is_parked(ledger: Ledger, object: Str, id: Int) -> Bool {
  ledger.stage(object) == :parked and ledger.is_oldest(object, id)
}

// A parked event is pending again, or else it gives way, and `is_superseded` says which.
pub spec fn retries(
  before: Ledger,
  after: Ledger,
  object: Str,
  may_fold: Bool,
  is_superseded: Bool,
) -> Bool {
  changes_only(before, after, object)
    and after.stage(object) == :waiting
    and is_superseded == gives_way(before, object, may_fold)
    and if gives_way(before, object, may_fold) {
      after.events(object) == before.events(object)[1..]
        and change(before, after) == Change { parked: -1, superseded: 1 }
    } else {
      after.events(object) == before.events(object)
        and change(before, after) == Change { parked: -1, pending: 1 }
    }
}

pub spec fn skips(before: Ledger, after: Ledger, object: Str) -> Bool {
  drops_oldest(before, after, object) and change(before, after) == Change { skipped: 1 }
}
