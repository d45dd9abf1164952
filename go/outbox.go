// Package outbox decides which webhooks to deliver next. Call Add for each new event, and Report
// for each request that ends. After any change, and at the wake-up time, call Poll and make the
// requests that it returns. Any number of goroutines may share an Outbox.
package outbox

// #cgo LDFLAGS: ${SRCDIR}/lib/liboutbox.a
// #include <stdlib.h>
// #include "library.h"
import "C"

import (
	_ "embed"
	"fmt"
	"math/rand/v2"
	"runtime"
	"sync"
	"time"
	"unicode/utf8"
	"unsafe"
)

// Go's cache doesn't look at an archive in LDFLAGS, so this makes it notice a new build.
//
//go:embed lib/liboutbox.a
var _ string

// Outbox holds the unresolved events of all customers. Close it to free them.
type Outbox struct {
	clock  func() time.Time
	origin time.Time // The library's times count from here, so setting the wall clock doesn't move them.

	// The library numbers requests from 1. This random offset keeps a request from another outbox,
	// such as the one before a restart, from being taken for one of this one's.
	numberOffset int64

	mutex  sync.Mutex
	heap   *C.outbox_Heap // In C's memory, since the library keeps pointers to it. Nil once closed.
	handle *C.outbox_Outbox
}

// DefaultPolicy neither batches nor folds.
func DefaultPolicy() Policy { return fromPolicy(C.outbox_default_policy()) }

// New returns an empty outbox. The policy applies to each customer that isn't given its own.
func New(policy Policy) (*Outbox, error) { return NewWithClock(policy, time.Now) }

// NewWithClock is New for tests that control the time.
func NewWithClock(policy Policy, clock func() time.Time) (*Outbox, error) {
	o := &Outbox{
		clock:        clock,
		origin:       clock(),
		numberOffset: rand.Int64N(1 << 62),
		heap:         (*C.outbox_Heap)(C.calloc(1, C.sizeof_outbox_Heap)),
		handle:       (*C.outbox_Outbox)(C.calloc(1, C.sizeof_outbox_Outbox)),
	}
	err := o.call(func() error {
		var result C.outbox_OutboxOrProblem
		if err := stopped(C.outbox_try_Outbox_new(o.heap, toPolicy(policy), &result)); err != nil {
			return err
		}
		if result.kind != C.outbox_OutboxOrProblem_ok {
			return problem(&result.anon0)
		}
		*o.handle = *member[C.outbox_Outbox](&result.anon0)
		return nil
	})
	if err != nil {
		o.Close()
		return nil, err
	}
	return o, nil
}

// Close frees the outbox. Later calls return ErrClosed.
func (o *Outbox) Close() {
	o.mutex.Lock()
	defer o.mutex.Unlock()
	if o.heap != nil {
		C.outbox_free_heap(o.heap)
		C.free(unsafe.Pointer(o.heap))
		C.free(unsafe.Pointer(o.handle))
		o.heap, o.handle = nil, nil
	}
}

// SetPolicy gives a customer its own policy. Delays that have begun aren't affected.
func (o *Outbox) SetPolicy(customer string, policy Policy) error {
	return o.call(func() error {
		var result C.outbox_NothingOrProblem
		status := C.outbox_try_Outbox_set_policy(o.heap, o.handle, borrow(customer), toPolicy(policy), &result)
		return nothingOrProblem(status, &result)
	}, customer)
}

// Add records a new event. An update may supersede the one before it, and a parked one. Those are
// listed oldest first.
func (o *Outbox) Add(event Event) (settled Settled, err error) {
	kind, ok := kinds[event.Kind]
	if !ok {
		return settled, ErrInvalidEvent
	}
	err = o.call(func() error {
		var result C.outbox_SupersededOrProblem
		status := C.outbox_try_Outbox_add(
			o.heap, o.handle, borrow(event.Customer), borrow(event.Object), C.int64_t(event.ID), kind, &result)
		if err := stopped(status); err != nil {
			return err
		}
		if result.kind != C.outbox_SupersededOrProblem_ok {
			return problem(&result.anon0)
		}
		superseded := member[C.outbox_Superseded](&result.anon0)
		for _, id := range []C.outbox_IntOrNone{superseded.parked, superseded.waiting} {
			if id.is_some {
				settled.Superseded = append(settled.Superseded, Message{event.Object, int64(id.value)})
			}
		}
		return nil
	}, event.Customer, event.Object)
	return settled, err
}

// Poll starts every request that may start now. Each has to be reported exactly once, and its
// objects are blocked until it is, so give your HTTP client a timeout.
func (o *Outbox) Poll() (plan Plan, err error) {
	err = o.call(func() error {
		var result C.outbox_Plan
		if err := stopped(C.outbox_try_Outbox_poll(o.heap, o.handle, o.now(), &result)); err != nil {
			return err
		}
		for _, r := range unsafe.Slice(result.sends.data, result.sends.size) {
			number := o.numberOffset + int64(r.number)
			plan.Sends = append(plan.Sends, Request{fromText(r.customer), number, fromMessages(r.messages)})
		}
		if result.wake_at.is_some {
			// This can be more than a time.Duration after the origin, so it's added in two parts.
			micros := result.wake_at.value
			plan.WakeAt = o.origin.Add(fromMicros(micros / 2)).Add(fromMicros(micros - micros/2))
		}
		return stopped(C.outbox_try_drop_Plan(o.heap, &result))
	})
	return plan, err
}

// Report records how a request ended. Each message that wasn't accepted will be sent again,
// or is listed in the result.
func (o *Outbox) Report(request Request, outcome Outcome) (settled Settled, err error) {
	var pinner runtime.Pinner
	defer pinner.Unpin()
	reported, ok := toOutcome(outcome, &pinner)
	if !ok {
		return settled, ErrInvalidOutcome
	}
	number := C.int64_t(request.Number - o.numberOffset)

	err = o.call(func() error {
		var result C.outbox_SettledOrProblem
		status := C.outbox_try_Outbox_report(
			o.heap, o.handle, borrow(request.Customer), number, &reported.value, o.now(), &result)
		if err := stopped(status); err != nil {
			return err
		}
		if result.kind != C.outbox_SettledOrProblem_ok {
			return problem(&result.anon0)
		}
		answer := member[C.outbox_Settled](&result.anon0)
		settled.Superseded = fromMessages(answer.superseded)
		if answer.parked.is_some {
			settled.Parked = []Message{fromMessage(answer.parked.value)}
		}
		return stopped(C.outbox_try_drop_Settled(o.heap, answer))
	}, request.Customer)
	return settled, err
}

// Parked lists the customer's parked events that still block their objects, in no particular order.
func (o *Outbox) Parked(customer string) (messages []Message, err error) {
	err = o.call(func() error {
		var result C.outbox_MessageList
		if err := stopped(C.outbox_try_Outbox_parked(o.heap, o.handle, borrow(customer), &result)); err != nil {
			return err
		}
		messages = fromMessages(result)
		return stopped(C.outbox_try_drop_MessageList(o.heap, &result))
	}, customer)
	return messages, err
}

// Retry makes a parked event pending again, unless a newer update now supersedes it.
func (o *Outbox) Retry(customer string, parked Message) (settled Settled, err error) {
	err = o.call(func() error {
		var result C.outbox_BoolOrProblem
		status := C.outbox_try_Outbox_retry(
			o.heap, o.handle, borrow(customer), borrow(parked.Object), C.int64_t(parked.ID), &result)
		if err := stopped(status); err != nil {
			return err
		}
		if result.kind != C.outbox_BoolOrProblem_ok {
			return problem(&result.anon0)
		}
		if *member[C.bool](&result.anon0) {
			settled.Superseded = []Message{parked}
		}
		return nil
	}, customer, parked.Object)
	return settled, err
}

// Skip gives up on a parked event, so that its object's later events can go.
func (o *Outbox) Skip(customer string, parked Message) error {
	return o.call(func() error {
		var result C.outbox_NothingOrProblem
		status := C.outbox_try_Outbox_skip(
			o.heap, o.handle, borrow(customer), borrow(parked.Object), C.int64_t(parked.ID), &result)
		return nothingOrProblem(status, &result)
	}, customer, parked.Object)
}

// Counts adds up the counts of all customers.
func (o *Outbox) Counts() (Counts, error) {
	var result C.outbox_Counts
	err := o.call(func() error { return stopped(C.outbox_try_Outbox_counts(o.heap, o.handle, &result)) })
	return fromCounts(result), err
}

// CustomerCounts returns zeros for a customer that has had no events.
func (o *Outbox) CustomerCounts(customer string) (Counts, error) {
	var result C.outbox_Counts
	err := o.call(func() error {
		return stopped(C.outbox_try_Outbox_customer_counts(o.heap, o.handle, borrow(customer), &result))
	}, customer)
	return fromCounts(result), err
}

// call runs f with the outbox to itself. It first checks the names that f will pass, because the
// library stops on text that isn't UTF-8, and a call that stops loses the whole outbox.
func (o *Outbox) call(f func() error, names ...string) error {
	for _, name := range names {
		if !utf8.ValidString(name) {
			return ErrInvalidName
		}
	}
	o.mutex.Lock()
	defer o.mutex.Unlock()
	if o.heap == nil {
		return ErrClosed
	}
	// Why a call stopped is kept by the thread.
	runtime.LockOSThread()
	defer runtime.UnlockOSThread()
	return f()
}

func (o *Outbox) now() C.outbox_Moment { return toMicros(o.clock().Sub(o.origin)) }

func stopped(status C.outbox_TryStatus) error {
	switch status {
	case C.outbox_RETURNED:
		return nil
	case C.outbox_HEAP_LOST:
		return ErrLost
	default:
		return fmt.Errorf("%w: %s", ErrLost, C.GoString(C.outbox_stopped()))
	}
}

func nothingOrProblem(status C.outbox_TryStatus, result *C.outbox_NothingOrProblem) error {
	if err := stopped(status); err != nil {
		return err
	}
	if result.kind != C.outbox_NothingOrProblem_ok {
		return problem(&result.anon0)
	}
	return nil
}
