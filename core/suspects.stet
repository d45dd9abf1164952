// The order in which suspects are retried.
//
// One that has failed just once has often only met a hiccup. In a single line it would wait for
// every bad message's last chance, so there are two lines, which take turns.

must only panic explicitly

import random
import ./suspect { Suspect, is_due_sooner }

pub type Line = failed_once | others

pub fn Line.opposite(self) -> Line {
  if self is :failed_once { :others } else { :failed_once }
}

pub type Suspects {
  failed_once: Heap<Suspect> = Heap(),
  others: Heap<Suspect> = Heap(),
  pub readonly turn: Line = :failed_once,
  has_extra_turn: Bool = false,  // Those that have failed once get the next two in a row.
}

pub fn Suspects.new() -> Suspects { Suspects {} }

// Returns the suspect in that line that's due soonest.
pub fn Suspects.first(self, line: Line) -> read Suspect? {
  if line is :failed_once { @failed_once.peek() } else { @others.peek() }
}

pub fn Suspects.push(edit self, take suspect: Suspect) {
  claim gains(old self, self, old suspect)

  edit heap = if suspect.failures == 1 { @failed_once } else { @others }
  heap.push(suspect, is_due_sooner)
}

// Puts back a suspect whose request was turned away, behind those in its line that are due.
//
// A rate limit turns requests away in a rhythm, which could fall on the same line's turn every
// time. Any fixed pattern of turns has such a rhythm, so extra turns are drawn, from `seed`.
pub fn Suspects.postpone(edit self, take suspect: Suspect, now: Moment, seed: Size) {
  claim gains(old self, self, (old suspect).postponed(now))

  @push(suspect.postponed(now))
  var rng = random.new(seed)
  @has_extra_turn = rng.chance(0.5)
}

// Takes the line's first suspect, which uses up a turn.
pub fn Suspects.pop(edit self, line: Line) -> Suspect? {
  goes_again = line is :failed_once and replace(edit @has_extra_turn, false)
  @turn = if goes_again { line } else { line.opposite() }
  edit heap = if line is :failed_once { @failed_once } else { @others }
  heap.pop(is_due_sooner)
}

pub spec fn Suspects.has(self, suspect: Suspect) -> Bool {
  @failed_once.items().has(suspect) or @others.items().has(suspect)
}

spec fn gains(before: Suspects, after: Suspects, gained: Suspect) -> Bool {
  after.has(gained) and every suspect: Suspect {
    after.has(suspect) == (before.has(suspect) or suspect == gained)
  }
}
