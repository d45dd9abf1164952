package outbox

// #include "library.h"
import "C"

import (
	"runtime"
	"time"
	"unsafe"
)

var problems = map[C.outbox_Problem]error{
	C.outbox_Problem_invalid_policy:  ErrInvalidPolicy,
	C.outbox_Problem_out_of_order:    ErrOutOfOrder,
	C.outbox_Problem_unknown_request: ErrUnknownRequest,
	C.outbox_Problem_not_parked:      ErrNotParked,
	C.outbox_Problem_invalid_outcome: ErrInvalidOutcome,
}

var kinds = map[Kind]C.outbox_Kind{
	Creation: C.outbox_Kind_creation,
	Update:   C.outbox_Kind_update,
	Notice:   C.outbox_Kind_notice,
	Deletion: C.outbox_Kind_deletion,
}

var outcomeKinds = map[outcomeKind]C.uint8_t{
	accepted:    C.outbox_Outcome_accepted,
	failed:      C.outbox_Outcome_failed,
	unavailable: C.outbox_Outcome_unavailable,
	rejected:    C.outbox_Outcome_rejected,
	perMessage:  C.outbox_Outcome_per_message,
}

var verdicts = map[outcomeKind]C.outbox_Verdict{
	accepted: C.outbox_Verdict_accepted,
	failed:   C.outbox_Verdict_failed,
	rejected: C.outbox_Verdict_rejected,
}

// member reads a C union, which cgo shows as an array of bytes, as one of its members.
func member[T, U any](union *U) *T { return (*T)(unsafe.Pointer(union)) }

func problem[U any](union *U) error { return problems[*member[C.outbox_Problem](union)] }

// borrow lends a string to the library for one call.
func borrow(s string) C.outbox_Str {
	return C.outbox_Str{data: (*C.char)(unsafe.Pointer(unsafe.StringData(s))), size: C.size_t(len(s))}
}

func fromText(text C.outbox_Text) string {
	return string(unsafe.Slice((*byte)(unsafe.Pointer(text.data)), text.size))
}

// Every time.Duration is within the library's range, which is far wider.
func toMicros(d time.Duration) C.int64_t   { return C.int64_t(d.Microseconds()) }
func fromMicros(n C.int64_t) time.Duration { return time.Duration(n) * time.Microsecond }

func toPolicy(p Policy) *C.outbox_Policy {
	return &C.outbox_Policy{
		max_batch:       C.int64_t(p.MaxBatch),
		max_requests:    C.int64_t(p.MaxRequests),
		folds_updates:   C.bool(p.FoldsUpdates),
		updates_unpark:  C.bool(p.UpdatesUnpark),
		strikes_to_park: C.int64_t(p.StrikesToPark),
		first_delay:     toMicros(p.FirstDelay),
		max_delay:       toMicros(p.MaxDelay),
		max_rejections:  C.int64_t(p.MaxRejections),
	}
}

func fromPolicy(p C.outbox_Policy) Policy {
	return Policy{
		MaxBatch:      int(p.max_batch),
		MaxRequests:   int(p.max_requests),
		FoldsUpdates:  bool(p.folds_updates),
		UpdatesUnpark: bool(p.updates_unpark),
		StrikesToPark: int(p.strikes_to_park),
		FirstDelay:    fromMicros(p.first_delay),
		MaxDelay:      fromMicros(p.max_delay),
		MaxRejections: int(p.max_rejections),
	}
}

// cgo sees only bytes in a C outcome, so Go wouldn't align it for the pointer that it may hold.
type alignedOutcome struct {
	_     [0]uint64
	value C.outbox_Outcome
}

// toOutcome lends the outcome's verdicts to the library, until they're unpinned.
func toOutcome(o Outcome, pinner *runtime.Pinner) (alignedOutcome, bool) {
	kind, ok := outcomeKinds[o.kind]
	outcome := alignedOutcome{value: C.outbox_Outcome{kind: kind}}
	union := &outcome.value.anon0
	switch o.kind {
	case unavailable:
		*member[C.outbox_Duration](union) = toMicros(o.retryAfter)
	case perMessage:
		data := (*C.outbox_Verdict)(unsafe.StringData(o.verdicts))
		pinner.Pin(data)
		*member[C.outbox_VerdictList](union) = C.outbox_VerdictList{data: data, size: C.size_t(len(o.verdicts))}
	}
	return outcome, ok
}

func fromMessage(m C.outbox_Message) Message {
	return Message{Object: fromText(m.object), ID: int64(m.id)}
}

func fromMessages(list C.outbox_MessageList) []Message {
	var messages []Message
	for _, m := range unsafe.Slice(list.data, list.size) {
		messages = append(messages, fromMessage(m))
	}
	return messages
}

func fromCounts(c C.outbox_Counts) Counts {
	return Counts{
		Added:      int64(c.added),
		Pending:    int64(c.pending),
		Delivered:  int64(c.delivered),
		Superseded: int64(c.superseded),
		Parked:     int64(c.parked),
		Skipped:    int64(c.skipped),
	}
}
