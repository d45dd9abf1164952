// Says what it takes to be parked or kept, in terms of the reports that the service has made. Only
// claims use this module, and no history is kept at run time.

import ./changes { is_success }
import ./types { Message, Outcome, Verdict }

// One request and its report. Requests numbered above `requests_made` began after the report.
pub data Report { number: Int, messages: List<Message>, outcome: Outcome, requests_made: Int }

// What strikes are counted against: one event, or with no id, an object's events taken as one.
pub data Subject { object: Text, id: Int? = none }

pub spec fn subject_of(message: Message) -> Subject {
  Subject { object: message.object, id: message.id }
}

spec fn Subject.covers(self, message: Message) -> Bool {
  message.object == @object and if @id is some(id) { message.id == id }
}

// What the report says of one of its messages. A batch that fails as a whole blames none.
pub spec fn Report.verdict_on(self, at: Int) -> Verdict? {
  match @outcome {
    :accepted => :accepted
    :failed if @messages.size == 1 => :failed
    :rejected if @messages.size == 1 => :rejected
    :per_message(verdicts) => verdicts.get(at)
    else => none
  }
}

pub spec fn Report.gives(self, subject: Subject, verdict: Verdict) -> Bool {
  opaque

  any at in 0..@messages.size { subject.covers(@messages[at]) and @verdict_on(at) == verdict }
}

pub spec fn Report.is_lone_failure(self, subject: Subject) -> Bool {
  @gives(subject, :failed) or @gives(subject, :rejected)
}

// A verdict on a message is one on its event, and on its object.
pub proof fn gives_verdict(report: Report, at: Int, verdict: Verdict) {
  require 0 <= at < report.messages.size and report.verdict_on(at) == verdict

  claim report.gives(subject_of(report.messages[at]), verdict)
  claim report.gives(Subject { object: report.messages[at].object }, verdict)
}

// Request `number` was reported as a success before request `next` began.
pub spec fn was_accepted(history: [Report], number: Int, next: Int) -> Bool {
  any report in history {
    report.number == number and is_success(report.outcome) and report.requests_made < next
  }
}

// Before request `next` began, the subject had failed alone `strikes + 1` times. Between each two
// of those failures, another request began and succeeded.
pub spec fn has_strikes(history: [Report], subject: Subject, strikes: Int, next: Int) -> Bool {
  decreases strikes

  any failure in history {
    failure.is_lone_failure(subject)
      and failure.requests_made < next
      and (strikes <= 0 or any success in history {
        is_success(success.outcome)
          and success.requests_made < failure.number
          and has_strikes(history, subject, strikes - 1, success.number)
      })
  }
}

// The subject was rejected before request `next` began.
pub spec fn was_rejected(history: [Report], subject: Subject, next: Int) -> Bool {
  any report in history {
    report.gives(subject, :rejected) and report.requests_made < next
  }
}

// The reports before the latest.
pub spec fn earlier(history: [Report]) -> [Report] { history[..max(history.size - 1, 0)] }

// The latest report rejects the subject, and so did an earlier one. A request began after that one,
// and had succeeded before the latest began.
pub spec fn is_rejected_again(history: [Report], subject: Subject) -> Bool {
  again = history.last() else return false
  again.gives(subject, :rejected) and any first in earlier(history) {
    first.gives(subject, :rejected) and any success in history {
      is_success(success.outcome)
        and first.requests_made < success.number
        and success.requests_made < again.number
    }
  }
}

// More reports take no evidence away, and evidence for some strikes is evidence for fewer.
pub proof fn strikes_remain(
  history: [Report],
  longer: [Report],
  subject: Subject,
  strikes: Int,
  fewer: Int,
) {
  require fewer <= strikes and every report in history { longer.has(report) }
  decreases strikes

  claim every next: Int {
    if has_strikes(history, subject, strikes, next) {
      every later: Int {
        if later >= next { has_strikes(longer, subject, fewer, later) }
      }
    }
  }

  if fewer > 0 {
    strikes_remain(history, longer, subject, strikes - 1, fewer - 1)
  }
}

// A server that starts up, and then goes down and comes back any number of times. A spell of
// rejecting everything counts as an outage.
// `turns[n][i]` is how often it had done either when it handled message i of request n, so an
// outage may begin or end partway through a request.
pub spec data Server { turns: List<List<Int>> }

spec fn Server.turns_at(self, report: Report, at: Int) -> Int {
  max(@turns.get(report.number)?.get(at) else 0, 0)
}

spec fn Server.is_down(self, report: Report, at: Int) -> Bool { @turns_at(report, at) % 2 == 1 }

spec fn Server.outages_by(self, report: Report, at: Int) -> Int { (@turns_at(report, at) + 1) / 2 }

// It was down for some of the request's messages.
spec fn Server.was_down(self, report: Report) -> Bool {
  any at in 0..report.messages.size { @is_down(report, at) }
}

spec fn Server.was_up(self, report: Report) -> Bool {
  any at in 0..report.messages.size { not @is_down(report, at) }
}

// The request met an outage that had at least this many before it.
spec fn Server.was_down_after(self, report: Report, outages: Int) -> Bool {
  any at in 0..report.messages.size { @is_down(report, at) and @outages_by(report, at) > outages }
}

// Its time runs forward, and it accepts nothing while it's down.
spec fn Server.explains(self, history: [Report]) -> Bool {
  every report in history {
    (if is_success(report.outcome) { @was_up(report) }) and every later in history {
      if report.requests_made < later.number {
        every i in 0..report.messages.size {
          every j in 0..later.messages.size { @turns_at(report, i) <= @turns_at(later, j) }
        }
      }
    }
  }
}

// A good message or object is one that fails alone only while the server is down. However long each
// outage lasts, it takes more of them than `strikes` to give it that many.
pub proof fn needs_more_outages_than_strikes(
  server: Server,
  history: [Report],
  good: Subject,
  strikes: Int,
  next: Int,
) {
  require server.explains(history)
  require every report in history {
    if report.is_lone_failure(good) { server.was_down(report) }
  }

  require has_strikes(history, good, strikes, next)
  decreases strikes

  claim any failure in history {
    failure.is_lone_failure(good)
      and failure.requests_made < next
      and server.was_down_after(failure, strikes)
  }

  if strikes > 0 {
    prove every success in history {
      if has_strikes(history, good, strikes - 1, success.number) {
        any failure in history {
          failure.is_lone_failure(good)
            and failure.requests_made < success.number
            and server.was_down_after(failure, strikes - 1)
        }
      }
    } by {
      needs_more_outages_than_strikes(server, history, good, strikes - 1, success.number)
    }
  }
}

// And it takes a second outage for it to be rejected again by a server that's shown to work.
pub proof fn needs_two_outages(server: Server, history: [Report], good: Subject) {
  require server.explains(history)
  require every report in history {
    if report.gives(good, :rejected) { server.was_down(report) }
  }

  require is_rejected_again(history, good)

  claim any first in history {
    any again in history {
      first.gives(good, :rejected)
        and again.gives(good, :rejected)
        and any at in 0..first.messages.size {
          server.is_down(first, at) and server.was_down_after(again, server.outages_by(first, at))
        }
    }
  }
}
