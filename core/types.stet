// What the service is asked to send, what it reports, and what it's told in return.

must only panic explicitly

// Names one event, and so the payload that the service keeps for it.
pub data Message { object: Text, id: Int }

// Messages to send in one request. No two are about the same object.
pub data Batch { number: Int, messages: List<Message> }

pub type Outcome =
  | accepted  // The server took every message.
  | failed    // An error or a timeout, which may be the server's fault or a message's.
  | rejected  // The server read the request, refused it and took nothing.

  // The server can't have looked at the messages, as when it refuses a connection or limits the
  // rate. This holds how long it asked to be left alone, or zero.
  | unavailable(Duration)

  // The server gave a result for each message, in the request's order.
  | per_message(List<Verdict>)

// What a server made of a message, or of a request that it may have looked at.
pub type Verdict = accepted | failed | rejected

// Returns what the request counts as, or none if the server was unavailable.
pub fn Outcome.overall(self) -> Verdict? {
  match self {
    :accepted => :accepted
    :failed => :failed
    :rejected => :rejected
    :unavailable(_) => none
    :per_message(verdicts) if verdicts.has(:accepted) => :accepted
    :per_message(verdicts) if verdicts.has(:failed) => :failed
    :per_message(_) => :rejected
  }
}

pub fn Outcome.has_failure(self) -> Bool {
  self is :failed or (self is :per_message(verdicts) and verdicts.has(:failed))
}

// What a report did, apart from delivering messages or leaving them to be sent again.
pub data Settled { superseded: List<Message> = [], parked: Message? = none }

// The request was never made, or has been reported already.
pub data UnknownRequest {}

// There isn't one result for each of the request's messages.
pub data InvalidOutcome {}

pub data NotParked {}
