// Keeps a *last chance* apart from other *resends*.
//
// A resend is a suspect's retry, or a request that's made while a failed batch is narrowed down. It
// may have a bad message that takes the server down. A last chance is the retry that would park its
// message by failing, so it mustn't fail for that reason.
//
// Halves could overlap for as long as new batches come. So for a last chance that's due, they're
// *held* to one at a time.

must only panic explicitly

import ./pace { at_once }
import ./policy { Policy }

// After a hold, halves go freely for this many times as long, so that a run of last chances can't
// take most of the queue's time.
const rest_factor = 9

pub type Resends {
  pub readonly in_flight: Set<Int> = Set(),  // By request number.
  pub readonly last_chance: Int? = none,

  // After one fails, the server is taken to have recovered at this time, or else once it accepts a
  // request that's numbered above `failed_after`.
  recovered_at: Moment = at_once,
  failed_after: Size = 0,
  hold: Hold = :not_before(at_once),
}
  claim if @last_chance is some(request) { @in_flight.has(request) }

type Hold = since(Moment) | not_before(Moment)

pub fn Resends.new() -> Resends { Resends {} }

// Returns when one may start, or none if it has to wait for another's result.
pub fn Resends.next_start(self, is_last_chance: Bool, newest_accepted: Int) -> Moment? {
  if @last_chance is not none or (is_last_chance and not @in_flight.is_empty()) { return none }
  if is_last_chance and newest_accepted <= @failed_after { @recovered_at } else { at_once }
}

// Returns true if a half has to wait for another resend's result.
pub fn Resends.blocks_halves(self) -> Bool {
  @last_chance is not none or (@hold is :since(_) and not @in_flight.is_empty())
}

pub fn Resends.start_hold(edit self, now: Moment) {
  if @hold is :not_before(time) and time <= now { @hold = :since(now) }
}

pub fn Resends.end_hold(edit self, now: Moment, policy: Policy) {
  :since(start) = @hold else return
  @hold = :not_before(now + min((now - start) * rest_factor, policy.max_delay))
}

pub fn Resends.start(edit self, request: Int, is_last_chance: Bool) {
  @in_flight.add(request)
  if is_last_chance { @last_chance = request }
}

// Ends any request, and returns true if it was a last chance.
pub fn Resends.end(edit self, request: Int) -> Bool {
  was_last_chance = @last_chance == request
  if was_last_chance { @last_chance = none }
  _ = @in_flight.swap_remove(request)
  was_last_chance
}

pub fn Resends.record_failure(edit self, requests_made: Size, now: Moment, policy: Policy) {
  @recovered_at = now + policy.max_delay
  @failed_after = requests_made
}
