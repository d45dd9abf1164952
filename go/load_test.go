package outbox

import (
	"fmt"
	"slices"
	"strconv"
	"sync"
	"sync/atomic"
	"testing"
	"time"
)

// drain polls and reports each request, for as long as goesOn returns true for the poll's plan.
func drain(box *Outbox, goesOn func(Plan) bool, outcomeOf func(Request) Outcome) {
	for {
		plan := must(box.Poll())
		for _, request := range plan.Sends {
			must(box.Report(request, outcomeOf(request)))
		}
		if !goesOn(plan) {
			return
		}
	}
}

// whileSending stops a drain as soon as it would have to wait.
func whileSending(plan Plan) bool { return len(plan.Sends) > 0 }

// sleeping moves the clock to each wake-up, and stops a drain when there are no more.
func sleeping(now *time.Time) func(Plan) bool {
	return func(plan Plan) bool {
		if len(plan.Sends) > 0 {
			return true
		}
		if plan.WakeAt.IsZero() {
			return false
		}
		*now = plan.WakeAt
		return true
	}
}

func TestGoroutinesShareAnOutbox(t *testing.T) {
	const workers, objects, versions = 8, 10, 200
	box := must(New(Policy{
		MaxBatch: 3, MaxRequests: 4, StrikesToPark: 5,
		FirstDelay: time.Second, MaxDelay: time.Minute, MaxRejections: 1000,
	}))
	defer box.Close()

	// Each worker adds its own objects' events, and delivers anyone's.
	var delivered [workers * objects]atomic.Int64
	var group sync.WaitGroup
	for worker := range workers {
		group.Add(1)
		go func() {
			defer group.Done()
			for version := int64(1); version <= versions; version++ {
				for object := range objects {
					must(box.Add(Event{"ann", strconv.Itoa(worker*objects + object), version, Update}))
				}
				drain(box, whileSending, func(request Request) Outcome {
					for _, m := range request.Messages {
						if delivered[must(strconv.Atoi(m.Object))].Add(1) != m.ID {
							t.Errorf("%v was sent out of turn", m)
						}
					}
					return Accepted
				})
			}
		}()
	}
	group.Wait()
	const total = workers * objects * versions
	same(t, must(box.Counts()), Counts{Added: total, Delivered: total})
}

// A backlog of a million events goes through an hour's outage, and then drains past a few bad ones.
func TestAMillionEvents(t *testing.T) {
	const events = 1_000_000
	for name, shape := range map[string]struct {
		customers, objects int
		bad                int64
	}{
		"one object":     {1, 1, 0},
		"many objects":   {1, events, 50},
		"many customers": {10_000, events, 0},
	} {
		t.Run(name, func(t *testing.T) {
			box, now := open(t, Policy{
				MaxBatch: 100, MaxRequests: 4, StrikesToPark: 1,
				FirstDelay: time.Millisecond, MaxDelay: time.Hour, MaxRejections: 1000,
			})
			for id := range events {
				must(box.Add(Event{strconv.Itoa(id % shape.customers), strconv.Itoa(id % shape.objects), int64(id), Notice}))
			}
			t.Logf("holds %d MB", box.heap.size>>20)

			recovery := now.Add(time.Hour)
			isBad := func(m Message) bool { return m.ID%10_000 == 1 && m.ID/10_000 < shape.bad }
			ticking := func(plan Plan) bool {
				goesOn := sleeping(now)(plan)
				if *now = now.Add(time.Millisecond); now.Sub(recovery) > 24*time.Hour {
					t.Fatalf("stuck at %+v", must(box.Counts()))
				}
				return goesOn
			}
			drain(box, ticking, func(request Request) Outcome {
				if now.Before(recovery) || slices.ContainsFunc(request.Messages, isBad) {
					return Failed
				}
				return Accepted
			})

			same(t, must(box.Counts()), Counts{Added: events, Delivered: events - shape.bad, Parked: shape.bad})
		})
	}
}

// A tenth of them are bad, and the server says which. The last one comes once the others have been
// sent, and shows that the server works.
func TestAMillionEventsWithAResultForEach(t *testing.T) {
	const events = 1_000_000
	for _, maxBatch := range []int{100, events} {
		t.Run(fmt.Sprint("batches of ", maxBatch), func(t *testing.T) {
			policy := DefaultPolicy()
			policy.MaxBatch = maxBatch
			box, now := open(t, policy)
			for id := range events - 1 {
				must(box.Add(Event{"ann", strconv.Itoa(id), int64(id), Notice}))
			}

			sent := 0
			judge := func(request Request) Outcome {
				results := make([]Outcome, len(request.Messages))
				for i, message := range request.Messages {
					results[i] = Accepted
					if message.ID%10 == 0 {
						results[i] = Rejected
					}
				}
				if sent += len(results); sent > events+events/10 {
					t.Fatalf("sent too many, at %+v", must(box.Counts()))
				}
				return PerMessage(results...)
			}
			drain(box, whileSending, judge)
			same(t, sent, events-1)
			must(box.Add(Event{"ann", "last", events - 1, Notice}))
			drain(box, sleeping(now), judge)

			same(t, must(box.Counts()), Counts{Added: events, Delivered: events - events/10, Parked: events / 10})
		})
	}
}

// Each object's first update is parked, its second frees it, and only its third is then sent.
func TestAMillionEventsFreeParkedObjects(t *testing.T) {
	const objects = 1_000_000 / 3
	box, now := open(t, Policy{
		MaxBatch: objects, MaxRequests: 4, FoldsUpdates: true, StrikesToPark: 5, UpdatesUnpark: true,
		FirstDelay: time.Second, MaxDelay: time.Minute, MaxRejections: 1000,
	})

	var results []Outcome
	for object := range objects {
		must(box.Add(Event{"ann", strconv.Itoa(object), 1, Update}))
		results = append(results, Rejected)
	}
	drain(box, whileSending, func(Request) Outcome { return PerMessage(results...) })
	must(box.Add(Event{"ann", "good", 1, Creation}))
	drain(box, whileSending, func(Request) Outcome { return Accepted })
	*now = now.Add(time.Second)
	drain(box, whileSending, func(Request) Outcome { return Rejected })
	same(t, must(box.Counts()), Counts{Added: objects + 1, Delivered: 1, Parked: objects})

	for object := range objects {
		name := strconv.Itoa(object)
		same(t, must(box.Add(Event{"ann", name, 2, Update})), Settled{Superseded: []Message{{name, 1}}})
		same(t, must(box.Add(Event{"ann", name, 3, Update})), Settled{Superseded: []Message{{name, 2}}})
	}
	drain(box, whileSending, func(Request) Outcome { return Accepted })
	same(t, must(box.Counts()), Counts{Added: 3*objects + 1, Delivered: objects + 1, Superseded: 2 * objects})
}

// These are the figures in README.md. Each may be up to a tenth more than what's measured.
func TestAMillionEventsFitInMemory(t *testing.T) {
	const events = 1_000_000
	for _, shape := range []struct{ customers, objects, addedMB, peakMB int }{
		{1, 1, 14, 14},
		{1, events, 240, 240},
		{10_000, events, 320, 410},
		{100_000, events, 520, 780},
	} {
		t.Run(fmt.Sprintf("%d customers, %d objects", shape.customers, shape.objects), func(t *testing.T) {
			box, now := open(t, Policy{
				MaxBatch: 100, MaxRequests: 4, StrikesToPark: 5,
				FirstDelay: time.Second, MaxDelay: time.Minute, MaxRejections: 1000,
			})
			uuidSized := func(n int) string { return fmt.Sprintf("%036d", n) }
			for id := range events {
				must(box.Add(Event{uuidSized(id % shape.customers), uuidSized(id % shape.objects), int64(id), Notice}))
			}
			added := int(box.heap.size)

			// Every server is down for a few seconds, and then takes its backlog.
			peak, recovery := added, now.Add(3*time.Second)
			measure := func() { peak = max(peak, int(box.heap.size)) }
			measuring := func(plan Plan) bool {
				measure()
				return sleeping(now)(plan)
			}
			drain(box, measuring, func(Request) Outcome {
				measure()
				if now.Before(recovery) {
					return Failed
				}
				return Accepted
			})

			same(t, must(box.Counts()), Counts{Added: events, Delivered: events})
			isNear := func(bytes, mb int) bool { return mb*900_000 <= bytes && bytes <= mb*1_000_000 }
			if !isNear(added, shape.addedMB) || !isNear(peak, shape.peakMB) {
				t.Errorf("took %d bytes once added and %d at the peak, want %+v", added, peak, shape)
			}
		})
	}
}

func TestMemoryDoesNotGrowWithDeliveredEvents(t *testing.T) {
	box, _ := open(t, DefaultPolicy())
	var early uint64
	for id := range 50_000 {
		must(box.Add(Event{"ann", strconv.Itoa(id), int64(id), Creation}))
		must(box.Report(must(box.Poll()).Sends[0], Accepted))
		if id == 1000 {
			early = uint64(box.heap.size)
		}
	}
	same(t, uint64(box.heap.size), early)
}
