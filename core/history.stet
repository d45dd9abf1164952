// Says what it takes to be parked or kept, in terms of the reports that the service has made. Only
// claims use this module, and no history is kept at run time.

import ./customer { Message, Outcome }

// One request and its report. Requests numbered above `requests_made` began after the report.
pub data Report { number: Int, messages: List<Message>, outcome: Outcome, requests_made: Int }

// What strikes are counted against: one event, or with no id, an object's events taken as one.
pub data Subject { object: Text, id: Int? = none }

pub spec fn subject_of(message: Message) -> Subject {
  Subject { object: message.object, id: message.id }
}

pub spec fn Report.is_lone_failure(self, subject: Subject) -> Bool {
  @outcome is :failed
    and @messages.size == 1
    and @messages[0].object == subject.object
    and if subject.id is some(id) { @messages[0].id == id }
}

// Request `number` was reported as accepted before request `next` began.
pub spec fn was_accepted(history: [Report], number: Int, next: Int) -> Bool {
  any report in history {
    report.number == number and report.outcome is :accepted and report.requests_made < next
  }
}

// Before request `next` began, the subject had failed alone `strikes + 1` times. Between each two
// of those failures, another request began and was accepted.
pub spec fn has_strikes(history: [Report], subject: Subject, strikes: Int, next: Int) -> Bool {
  decreases strikes

  any failure in history {
    failure.is_lone_failure(subject)
      and failure.requests_made < next
      and (strikes <= 0 or any success in history {
        success.outcome is :accepted
          and success.requests_made < failure.number
          and has_strikes(history, subject, strikes - 1, success.number)
      })
  }
}

// More reports take no evidence away, and evidence for some strikes is evidence for fewer.
pub proof fn strikes_remain(
  history: [Report],
  longer: [Report],
  subject: Subject,
  strikes: Int,
  fewer: Int,
) {
  require fewer <= strikes and every report in history { longer.has(report) }
  decreases strikes

  claim every next: Int {
    if has_strikes(history, subject, strikes, next) {
      every later: Int {
        if later >= next { has_strikes(longer, subject, fewer, later) }
      }
    }
  }

  if fewer > 0 {
    strikes_remain(history, longer, subject, strikes - 1, fewer - 1)
  }
}

// A server that starts up, and then goes down and comes back any number of times.
// `turns[n]` is how often it had done either when it handled request n.
pub spec data Server { turns: List<Int> }

spec fn Server.turns_at(self, report: Report) -> Int { max(@turns.get(report.number) else 0, 0) }
spec fn Server.is_down(self, report: Report) -> Bool { @turns_at(report) % 2 == 1 }
spec fn Server.outages_by(self, report: Report) -> Int { (@turns_at(report) + 1) / 2 }

// Its time runs forward, and it accepts nothing while it's down.
spec fn Server.explains(self, history: [Report]) -> Bool {
  every report in history {
    (if @is_down(report) { report.outcome is not :accepted }) and every later in history {
      if report.requests_made < later.number { @turns_at(report) <= @turns_at(later) }
    }
  }
}

// A good message or object is one that fails alone only while the server is down. However long each
// outage lasts, it takes more of them than `strikes` to give it that many.
pub proof fn needs_more_outages_than_strikes(
  server: Server,
  history: [Report],
  good: Subject,
  strikes: Int,
  next: Int,
) {
  require server.explains(history)
  require every report in history {
    if report.is_lone_failure(good) { server.is_down(report) }
  }

  require has_strikes(history, good, strikes, next)
  decreases strikes

  claim any failure in history {
    failure.is_lone_failure(good)
      and failure.requests_made < next
      and server.outages_by(failure) > strikes
  }

  if strikes > 0 {
    prove every success in history {
      if has_strikes(history, good, strikes - 1, success.number) {
        any failure in history {
          failure.is_lone_failure(good)
            and failure.requests_made < success.number
            and server.outages_by(failure) > strikes - 1
        }
      }
    } by {
      needs_more_outages_than_strikes(server, history, good, strikes - 1, success.number)
    }
  }
}
