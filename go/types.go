package outbox

import (
	"errors"
	"time"
)

// A call that returns one of these errors has changed nothing.
var (
	ErrInvalidPolicy  = errors.New("outbox: a policy needs counts of at least 1 (0 for MaxRejections), and 1µs <= FirstDelay <= MaxDelay")
	ErrInvalidEvent   = errors.New("outbox: the event has no valid kind")
	ErrInvalidName    = errors.New("outbox: a customer's or an object's name isn't UTF-8")
	ErrInvalidOutcome = errors.New("outbox: the outcome is unset, or doesn't give Accepted, Rejected or Failed for each message")
	ErrOutOfOrder     = errors.New("outbox: the object has an unresolved event with this id or a later one")
	ErrUnknownRequest = errors.New("outbox: the request isn't in flight")
	ErrNotParked      = errors.New("outbox: the event isn't parked")
	ErrClosed         = errors.New("outbox: closed")
)

// ErrLost means that the library ran out of memory or met a bug, and the outbox's contents are
// gone. Make a new one and add the unresolved events again, as after a restart.
var ErrLost = errors.New("outbox: contents lost")

// Policy says what a customer's server allows. Start from DefaultPolicy.
type Policy struct {
	MaxBatch      int           // Messages in one request.
	MaxRequests   int           // Requests in flight at once.
	FoldsUpdates  bool          // Whether an Update may replace the one before it.
	StrikesToPark int           // How often a message has to fail again, each time after another request has succeeded.
	FirstDelay    time.Duration // Delays double from here,
	MaxDelay      time.Duration // up to this. A message may wait through many of them.
	MaxRejections int           // Rejected requests, since the last success, before more slow the queue.

	// Whether a new Update supersedes its object's parked Update. It has no effect without FoldsUpdates.
	UpdatesUnpark bool
}

// Kind says whether an event may be folded. Only an Update ever is.
type Kind int

const (
	Creation Kind = iota + 1
	Update        // Carries the object's whole state, so it makes the Update before it obsolete.
	Notice        // Anything else that has to arrive, such as a partial change or a payment.
	Deletion
)

// Message names one of a customer's events, and so the payload that the service keeps for it.
type Message struct {
	Object string
	ID     int64
}

// Event is something to tell a customer. Its ID gives its order, so it has to be greater than those
// of the object's earlier events. A row number or the object's version will do.
type Event struct {
	Customer string
	Object   string
	ID       int64
	Kind     Kind
}

// Request is an instruction to post these messages in one request, and to report the outcome.
type Request struct {
	Customer string
	Number   int64 // Means something only to the outbox that made the request.
	Messages []Message
}

// Plan says what to do now, and when to poll again.
type Plan struct {
	Sends  []Request
	WakeAt time.Time // Replaces any earlier plan's. It's zero if there's no need to wake up.
}

// Outcome is how a request ended: Accepted, Rejected, Failed, Unavailable or PerMessage.
type Outcome struct {
	kind       outcomeKind
	retryAfter time.Duration
	verdicts   string // A byte for each message. With a slice, callers couldn't compare Outcomes.
}

type outcomeKind int

const (
	accepted outcomeKind = iota + 1
	failed
	unavailable
	rejected
	perMessage
)

var (
	// Accepted means that the server took every message.
	Accepted = Outcome{kind: accepted}
	// Failed is any error or timeout that may be either the server's fault or a message's.
	Failed = Outcome{kind: failed}
	// Rejected means that the server read the request, refused it and took nothing, as with a 422.
	Rejected = Outcome{kind: rejected}
)

// Unavailable means that the server can't have looked at the messages, as when it refuses the
// connection or answers 429. It pauses the customer, and never counts against a message. Pass how
// long the server asked to be left alone, or 0.
func Unavailable(retryAfter time.Duration) Outcome {
	return Outcome{kind: unavailable, retryAfter: retryAfter}
}

// PerMessage gives a result for each message, in the request's order. Each has to be Accepted,
// Rejected or Failed. Otherwise Report returns ErrInvalidOutcome, and the request stays in flight.
func PerMessage(results ...Outcome) Outcome {
	encoded := make([]byte, len(results))
	for i, result := range results {
		verdict, ok := verdicts[result.kind]
		if !ok {
			return Outcome{}
		}
		encoded[i] = byte(verdict)
	}
	return Outcome{kind: perMessage, verdicts: string(encoded)}
}

// Settled lists the events that a call has taken out of the running.
type Settled struct {
	Superseded []Message // These will never be sent, so their payloads can go.
	Parked     []Message // Each blocks its object until Retry or Skip (but see UpdatesUnpark), so tell someone.
}

// Counts has Added == Pending + Delivered + Superseded + Parked.
type Counts struct {
	Added      int64
	Pending    int64 // Waiting, in flight, or behind a parked event.
	Delivered  int64
	Superseded int64
	Parked     int64
	Skipped    int64 // Those of the parked events that were given up.
}
