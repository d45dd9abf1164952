// Decides which of a customer's waiting objects go next, and when. `next_start` and the functions
// below it give every reason for a request to wait, and `end` says what a report changes.
//
// Requests form two streams, each with its own pace. Suspects (suspect.stet) are retried alone in
// the second. So however often one fails, it doesn't slow the queue, which tests the server.
//
// A bad message can spoil the requests that follow it, by crashing the server or by using up its
// rate limit. Delays double in step, so it would spoil the same ones every time. That's why the
// queue gets a turn after each retry that fails, and why a last chance stays apart (resends.stet).
// New events can take a rate limit in step too (standing.stet).

must only panic explicitly

import ./flight { Flight, Role }
import ./pace { Pace, at_once }
import ./policy { ValidPolicy }
import ./queue { Queue, Run }
import ./queue_pace { QueuePace }
import ./resends { Resends }
import ./standing { Standing }
import ./suspect { Suspect }
import ./suspects { Line, Suspects }
import ./types { Outcome, Verdict }

pub type Scheduler {
  // The customer puts each waiting object in one of these, and `start` takes it out.
  pub queue: Queue = Queue(),
  pub suspects: Suspects = Suspects(),

  // How fast each stream may go.
  pub readonly paused_until: Moment = at_once,
  queue_pace: QueuePace = QueuePace(),
  retry_pace: Pace = Pace(),

  // When one stream waits for the other.
  is_queues_turn: Bool = false,  // A retry has failed, and the server hasn't been tested since.
  standing: Standing = :looked_at,
  resends: Resends = Resends(),
  pub readonly newest_accepted: Int = 0,  // The highest request number that has been accepted.
}

// A request that has been reported, and whose messages have been settled.
pub data Ended {
  number: Int,
  flight: read Flight,
  outcome: read Outcome,
  verdict: Verdict?,  // What the outcome counts as, or none if the request was turned away.
  has_parked: Bool,
  requests_made: Size,  // Requests that are numbered above this begin after the report.
}

pub fn Scheduler.new() -> Scheduler { Scheduler {} }

// Returns when the next request may start, or none if that takes an event or a report.
pub fn Scheduler.next_start(self, requests_in_flight: Size, policy: ValidPolicy) -> Moment? {
  if requests_in_flight >= policy.max_requests { return none }
  max(try sooner(@queue_start(), @retry_start(policy)), @paused_until)
}

fn Scheduler.queue_start(self) -> Moment? {
  if @queue.is_empty() or (@queue.has_halves() and @resends.blocks_halves()) { return none }
  start = try @queue_pace.next_start()
  if not @standing.holds_queue() { return start }

  // The next retry goes first, and the queue then waits for its result.
  if @resends.in_flight.is_empty() { max(start, try @retry_pace.next_start()) } else { none }
}

fn Scheduler.retry_start(self, policy: ValidPolicy) -> Moment? {
  queue_has_work = not @queue.is_empty() or @queue_pace.probing.probe is not none
  if @is_queues_turn and queue_has_work { return none }

  start = try sooner(@line_start(:failed_once, policy), @line_start(:others, policy))
  max(start, try @retry_pace.next_start())
}

// Returns when the line's first suspect may be retried.
fn Scheduler.line_start(self, line: Line, policy: ValidPolicy) -> Moment? {
  suspect = try @suspects.first(line)
  start = max(suspect.due, try @clear_at(suspect, policy))
  if line == @suspects.turn { return start }

  // It goes out of turn only if it's due sooner. Otherwise a last chance could be put off for ever.
  rival = @suspects.first(@suspects.turn) else return start
  if rival.due <= suspect.due { return none }

  // A rival that has failed once may be due by the time of the poll, and must then be free to go.
  if line is :others { max(start, try @clear_at(rival, policy)) } else { start }
}

// Returns when other resends are out of the suspect's way.
fn Scheduler.clear_at(self, suspect: Suspect, policy: ValidPolicy) -> Moment? {
  @resends.next_start(suspect.is_on_last_chance(@newest_accepted, policy), @newest_accepted)
}

fn sooner(a: Moment?, b: Moment?) -> Moment? {
  if a is some(first) and b is some(second) { min(first, second) } else { a else b }
}

// Starts a request, once `next_start` has come, and returns its objects. Retries go first.
pub fn Scheduler.start(
  edit self,
  number: Int,
  now: Moment,
  policy: ValidPolicy,
) -> (Role, List<Text>) {
  if @retry_start(policy) is some(start) and start <= now {
    @start_retry(number, now, policy)
  } else {
    @start_from_queue(number, now, policy)
  }
}

fn Scheduler.start_retry(
  edit self,
  number: Int,
  now: Moment,
  policy: ValidPolicy,
) -> (Role, List<Text>) {
  turn = @suspects.turn
  is_ready = @line_start(turn, policy) is some(start) and start <= now
  line = if is_ready { turn } else { turn.opposite() }
  suspect = @suspects.pop(line) else panic("one of the lines has a suspect that may go")
  @retry_pace.start(number, size: 1)
  @resends.start(number, suspect.is_on_last_chance(@newest_accepted, policy))
  objects: List<Text> = [suspect.object]
  (:retry(suspect), objects)
}

fn Scheduler.start_from_queue(
  edit self,
  number: Int,
  now: Moment,
  policy: ValidPolicy,
) -> (Role, List<Text>) {
  is_narrowing = @queue.has_halves()
  probing = @queue_pace.probing
  Run { place, objects } = if probing.may_be_bad_message {
    @queue.take_probe(probing.failures)
  } else {
    @queue.take_batch(probing.batch_limit(is_narrowing, now, policy))
  }

  @queue_pace.start(number, objects.size)
  if not is_narrowing { return (:fresh(place), objects) }
  @resends.start(number, is_last_chance: false)
  (:narrowing(place), objects)
}

// Decides how soon other requests may follow one that has ended. Its objects have to be back in the
// queue or among the suspects first, since they may be the halves or the last chance that's due.
pub fn Scheduler.end(edit self, ended: Ended, now: Moment, policy: ValidPolicy) {
  // These don't depend on each other's order.
  if ended.outcome is :unavailable(asked) { @pause(asked, now, policy) }
  if ended.verdict == :accepted { @record_success(ended.number) }
  match ended.flight.role {
    :retry(_) => @end_retry(ended, now, policy)
    :narrowing(_) => @end_narrowing(ended, now, policy)
    :fresh(_) => @end_from_queue(ended, now, policy)
  }

  // This comes last, since a success can put a suspect on its last chance.
  was_last_chance = @resends.end(ended.number)
  if was_last_chance or not @is_last_chance_due(now, policy) {
    @resends.end_hold(now, policy)
  } else if @queue.has_halves() {
    @resends.start_hold(now)
  }
}

fn Scheduler.pause(edit self, asked: Duration, now: Moment, policy: ValidPolicy) {
  @paused_until = max(@paused_until, now + asked.clamp(policy.first_delay, policy.max_delay))
}

// A success in either stream ends the delays of both.
fn Scheduler.record_success(edit self, number: Int) {
  @newest_accepted = max(@newest_accepted, number)
  @queue_pace.record_success()
  @retry_pace = Pace()
  @is_queues_turn = false
  @standing = @standing.after_success(number)
}

fn Scheduler.end_retry(edit self, ended: Ended, now: Moment, policy: ValidPolicy) {
  @standing = @standing.after_retry(
    was_looked_at: ended.verdict is not none,
    began_since_success: ended.flight.newest_accepted == @newest_accepted,
  )

  match ended.verdict {
    none => {
      // The last probe may have used up a rate limit, and at the same pace it would every time. So
      // the next waits for the retries' new delay.
      @retry_pace.back_off(ended.number, now, policy)
      @queue_pace.wait_for(@retry_pace, now, policy)
    }
    some(:rejected) if ended.has_parked => @retry_pace.pass_over(ended.number)
    some(:failed | :rejected) => {
      @retry_pace.record_failure(ended.number, now, policy)
      @resends.record_failure(ended.requests_made, now, policy)
      @is_queues_turn = true
    }
    some(:accepted) => {}
  }
}

fn Scheduler.end_narrowing(edit self, ended: Ended, now: Moment, policy: ValidPolicy) {
  // A message that failed may have crashed the server, even if others were accepted first.
  if ended.outcome.has_failure() { @resends.record_failure(ended.requests_made, now, policy) }
  @end_from_queue(ended, now, policy)
}

fn Scheduler.end_from_queue(edit self, ended: Ended, now: Moment, policy: ValidPolicy) {
  @queue_pace.end(ended.number, ended.verdict, now, policy)
  if ended.verdict is not none { @is_queues_turn = false }
}

fn Scheduler.is_last_chance_due(self, now: Moment, policy: ValidPolicy) -> Bool {
  Line.all.any(line => {
    @suspects.first(line) is some(suspect)
      and suspect.due <= now
      and suspect.is_on_last_chance(@newest_accepted, policy)
  })
}

pub spec fn Scheduler.has(self, object: Str) -> Bool {
  @queue.has(object) or any suspect: Suspect { @suspects.has(suspect) and suspect.object == object }
}

// Nothing waits for a request that isn't in flight.
pub spec fn Scheduler.waits_only_for(self, flights: Map<Int, Flight>) -> Bool {
  (every number in @resends.in_flight { flights.has(number) })
    and (if @queue_pace.lone_request is some(number) {
      flights.get(number) is some(flight) and flight.role is not :retry(_)
    })
    and (if @queue_pace.probing.probe is some(number) {
      flights.get(number) is some(flight) and flight.role is not :retry(_)
    })
    and (if @retry_pace.probe is some(number) {
      flights.get(number) is some(flight) and flight.role is :retry(_)
    })
}
