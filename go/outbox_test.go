package outbox

import (
	"errors"
	"math"
	"math/rand/v2"
	"reflect"
	"strconv"
	"testing"
	"time"
)

func must[T any](value T, err error) T {
	if err != nil {
		panic(err)
	}
	return value
}

func same[T any](t *testing.T, got, want T) {
	t.Helper()
	if !reflect.DeepEqual(got, want) {
		t.Fatalf("got %+v, want %+v", got, want)
	}
}

func errorOf[T any](_ T, err error) error { return err }

// open returns an outbox, and the time that its clock shows.
func open(t testing.TB, policy Policy) (*Outbox, *time.Time) {
	now := time.Date(2027, 1, 7, 12, 0, 0, 0, time.UTC)
	box := must(NewWithClock(policy, func() time.Time { return now }))
	t.Cleanup(box.Close)
	return box, &now
}

// answer expects a poll to give one request with these messages, and reports it.
func answer(t *testing.T, box *Outbox, outcome Outcome, messages ...Message) Settled {
	t.Helper()
	sends := must(box.Poll()).Sends
	same(t, len(sends), 1)
	same(t, sends[0].Messages, messages)
	return must(box.Report(sends[0], outcome))
}

func TestDefaultPolicy(t *testing.T) {
	same(t, DefaultPolicy(), Policy{
		MaxBatch: 1, MaxRequests: 4, StrikesToPark: 5,
		FirstDelay: time.Second, MaxDelay: 10 * time.Minute, MaxRejections: 1000,
	})
}

func TestBatchesAndFolds(t *testing.T) {
	box, _ := open(t, DefaultPolicy())
	same(t, box.SetPolicy("zoë", Policy{
		MaxBatch: 10, MaxRequests: 1, FoldsUpdates: true, StrikesToPark: 5,
		FirstDelay: time.Second, MaxDelay: time.Minute, MaxRejections: 1000,
	}), nil)
	for id, kind := range []Kind{Creation, Update, Notice, Update, Update, Deletion} {
		var want Settled
		if id == 4 {
			want.Superseded = []Message{{"a", 3}}
		}
		same(t, must(box.Add(Event{"zoë", "a", int64(id), kind})), want)
	}
	must(box.Add(Event{"zoë", "", math.MinInt64, Creation}))

	answer(t, box, Accepted, Message{"a", 0}, Message{"", math.MinInt64})
	for _, id := range []int64{1, 2, 4} {
		answer(t, box, Accepted, Message{"a", id})
	}
	same(t, must(box.CustomerCounts("zoë")), Counts{Added: 7, Pending: 1, Delivered: 5, Superseded: 1})
	same(t, must(box.CustomerCounts("")), Counts{})
}

func TestParksAndThenRetriesOrSkips(t *testing.T) {
	for _, skips := range []bool{false, true} {
		box, now := open(t, Policy{
			MaxBatch: 1, MaxRequests: 1, FoldsUpdates: true, StrikesToPark: 1,
			FirstDelay: time.Second, MaxDelay: time.Minute, MaxRejections: 1000,
		})
		bad := Message{"bad", 1}
		must(box.Add(Event{"ann", "bad", 1, Update}))
		must(box.Add(Event{"ann", "good", 2, Update}))
		answer(t, box, Failed, bad)
		answer(t, box, Accepted, Message{"good", 2})
		same(t, must(box.Poll()), Plan{WakeAt: now.Add(time.Second)})
		*now = now.Add(time.Second)
		same(t, answer(t, box, Failed, bad), Settled{Parked: []Message{bad}})

		must(box.Add(Event{"ann", "bad", 3, Update}))
		same(t, must(box.Poll()), Plan{})
		same(t, must(box.Parked("ann")), []Message{bad})
		want := Counts{Added: 3, Delivered: 2}
		if skips {
			same(t, box.Skip("ann", bad), nil)
			want.Parked, want.Skipped = 1, 1
		} else {
			same(t, must(box.Retry("ann", bad)), Settled{Superseded: []Message{bad}})
			want.Superseded = 1
		}
		answer(t, box, Accepted, Message{"bad", 3})
		same(t, must(box.Counts()), want)
	}
}

func TestAnUpdateFreesAParkedObject(t *testing.T) {
	both, onlyFolds, onlyUnparks := DefaultPolicy(), DefaultPolicy(), DefaultPolicy()
	both.FoldsUpdates, both.UpdatesUnpark = true, true
	onlyFolds.FoldsUpdates, onlyUnparks.UpdatesUnpark = true, true
	for _, first := range []Policy{both, onlyFolds, onlyUnparks} {
		box, now := open(t, first)
		must(box.Add(Event{"ann", "x", 1, Update}))
		answer(t, box, Rejected, Message{"x", 1})
		must(box.Add(Event{"ann", "other", 1, Creation}))
		answer(t, box, Accepted, Message{"other", 1})
		*now = now.Add(time.Second)
		same(t, answer(t, box, Rejected, Message{"x", 1}), Settled{Parked: []Message{{"x", 1}}})

		superseded := []Message{{"x", 1}}
		if first != both {
			same(t, must(box.Add(Event{"ann", "x", 2, Update})), Settled{})
			same(t, box.SetPolicy("ann", both), nil)
			same(t, must(box.Poll()), Plan{})
			superseded = append(superseded, Message{"x", 2})
		}
		same(t, must(box.Add(Event{"ann", "x", 3, Update})), Settled{Superseded: superseded})
		same(t, must(box.Parked("ann")), nil)
		same(t, errorOf(box.Retry("ann", Message{"x", 1})), ErrNotParked)
		same(t, box.Skip("ann", Message{"x", 1}), ErrNotParked)
		answer(t, box, Accepted, Message{"x", 3})
		count := int64(len(superseded))
		same(t, must(box.Counts()), Counts{Added: 2 + count, Delivered: 2, Superseded: count})
	}
}

func TestAResultForEachMessage(t *testing.T) {
	policy := DefaultPolicy()
	policy.MaxBatch = 3
	box, now := open(t, policy)
	for _, object := range []string{"a", "b", "c"} {
		must(box.Add(Event{"ann", object, 1, Creation}))
		must(box.Add(Event{"ann", object, 2, Deletion}))
	}
	request := must(box.Poll()).Sends[0]
	for _, invalid := range []Outcome{
		PerMessage(),
		PerMessage(Accepted, Accepted),
		PerMessage(Accepted, Accepted, Accepted, Accepted),
		PerMessage(Accepted, Unavailable(0), Accepted),
		PerMessage(Accepted, Accepted, Outcome{}),
		PerMessage(Accepted, Accepted, PerMessage(Accepted)),
	} {
		same(t, errorOf(box.Report(request, invalid)), ErrInvalidOutcome)
		same(t, must(box.Counts()), Counts{Added: 6, Pending: 6})
	}

	same(t, must(box.Report(request, PerMessage(Accepted, Rejected, Failed))), Settled{})
	answer(t, box, Accepted, Message{"a", 2})
	same(t, must(box.Poll()), Plan{WakeAt: now.Add(time.Second)})
	*now = now.Add(time.Second)
	retries := must(box.Poll()).Sends
	same(t, len(retries), 2)
	same(t, retries[1].Messages, []Message{{"c", 1}})
	same(t, must(box.Report(retries[0], Rejected)), Settled{Parked: []Message{{"b", 1}}})
	must(box.Report(retries[1], Accepted))
	answer(t, box, PerMessage(Accepted), Message{"c", 2})
	same(t, must(box.Poll()), Plan{})
	same(t, must(box.Counts()), Counts{Added: 6, Pending: 1, Delivered: 4, Parked: 1})
}

func TestARejectedBatchIsHalvedOrElseProbed(t *testing.T) {
	for maxRejections, want := range map[int][]int{0: {1}, 1: {2, 2}} {
		box, _ := open(t, Policy{
			MaxBatch: 4, MaxRequests: 4, StrikesToPark: 5,
			FirstDelay: time.Second, MaxDelay: time.Minute, MaxRejections: maxRejections,
		})
		for id := range 4 {
			must(box.Add(Event{"ann", strconv.Itoa(id), 1, Creation}))
		}
		must(box.Report(must(box.Poll()).Sends[0], Rejected))
		var sizes []int
		for _, request := range must(box.Poll()).Sends {
			sizes = append(sizes, len(request.Messages))
		}
		same(t, sizes, want)
	}
}

func TestWaitsAsLongAsTheServerAsks(t *testing.T) {
	for _, wait := range []time.Duration{30 * time.Second, time.Duration(math.MaxInt64).Truncate(time.Microsecond)} {
		box, now := open(t, Policy{
			MaxBatch: 1, MaxRequests: 1, FoldsUpdates: true, StrikesToPark: 1,
			FirstDelay: time.Second, MaxDelay: math.MaxInt64, MaxRejections: 1000,
		})
		*now = now.Add(time.Hour)
		must(box.Add(Event{"ann", "a", 1, Update}))
		request := must(box.Poll()).Sends[0]
		must(box.Add(Event{"ann", "a", 2, Update}))
		same(t, must(box.Report(request, Unavailable(wait))), Settled{Superseded: []Message{{"a", 1}}})
		same(t, must(box.Poll()), Plan{WakeAt: now.Add(wait)})
	}
}

func TestMistakesAreRefusedAndLoseNothing(t *testing.T) {
	box, _ := open(t, DefaultPolicy())
	must(box.Add(Event{"ann", "a", 1, Creation}))
	request := must(box.Poll()).Sends[0]
	setLimits := func(customer string, policy Policy) error {
		policy.MaxBatch, policy.MaxRequests, policy.StrikesToPark = 1, 1, 1
		return box.SetPolicy(customer, policy)
	}

	for i, c := range []struct{ got, want error }{
		{errorOf(New(Policy{})), ErrInvalidPolicy},
		{setLimits("ann", Policy{FirstDelay: math.MinInt64, MaxDelay: 0, MaxRejections: 1000}), ErrInvalidPolicy},
		{setLimits("ann", Policy{FirstDelay: time.Microsecond - 1, MaxDelay: time.Second, MaxRejections: 1000}), ErrInvalidPolicy},
		{setLimits("bob", Policy{FirstDelay: time.Microsecond, MaxDelay: time.Microsecond, MaxRejections: 1000}), nil},
		{setLimits("ann", Policy{FirstDelay: time.Second, MaxDelay: time.Second, MaxRejections: -1}), ErrInvalidPolicy},
		{setLimits("bob", Policy{FirstDelay: time.Second, MaxDelay: time.Second, MaxRejections: 0}), nil},
		{errorOf(box.Add(Event{"ann", "a", 1, Update})), ErrOutOfOrder},
		{errorOf(box.Add(Event{"ann", "a", 2, 0})), ErrInvalidEvent},
		{errorOf(box.Report(request, Outcome{})), ErrInvalidOutcome},
		{errorOf(box.Report(Request{Customer: "ann", Number: request.Number + 1}, Accepted)), ErrUnknownRequest},
		{errorOf(box.Retry("ann", Message{"a", 1})), ErrNotParked},
		{box.Skip("ann", Message{"a", 1}), ErrNotParked},
		{box.SetPolicy("\xff", DefaultPolicy()), ErrInvalidName},
		{errorOf(box.Add(Event{"\xff", "a", 2, Update})), ErrInvalidName},
		{errorOf(box.Add(Event{"ann", "\xff", 2, Update})), ErrInvalidName},
		{errorOf(box.Report(Request{Customer: "\xff"}, Failed)), ErrInvalidName},
		{errorOf(box.Parked("\xff")), ErrInvalidName},
		{errorOf(box.Retry("ann", Message{"\xff", 1})), ErrInvalidName},
		{box.Skip("ann", Message{"\xff", 1}), ErrInvalidName},
		{errorOf(box.CustomerCounts("\xff")), ErrInvalidName},
	} {
		if !errors.Is(c.got, c.want) {
			t.Errorf("case %d: got %v, want %v", i, c.got, c.want)
		}
	}

	must(box.Report(request, Accepted))
	same(t, must(box.Counts()), Counts{Added: 1, Delivered: 1})
	box.Close()
	same(t, errorOf(box.Poll()), ErrClosed)
}

// A service rebuilds its outbox, as after ErrLost or a restart, while a request is still in flight.
func TestAReportFromBeforeARebuildDeliversNothing(t *testing.T) {
	lost, _ := open(t, DefaultPolicy())
	must(lost.Add(Event{"ann", "b", 2, Creation}))
	late := must(lost.Poll()).Sends[0]
	lost.Close()

	box, _ := open(t, DefaultPolicy())
	must(box.Add(Event{"ann", "a", 1, Creation}))
	must(box.Poll())
	err := errorOf(box.Report(late, Accepted))
	same(t, must(box.Counts()), Counts{Added: 1, Pending: 1})
	same(t, err, ErrUnknownRequest)
}

func TestAReportCountsOnlyInItsOwnOutboxAndOnlyOnce(t *testing.T) {
	type made struct {
		by         *Outbox
		request    Request
		isReported bool
	}
	rng := rand.New(rand.NewPCG(1, 1))
	for range 100 {
		var boxes []*Outbox
		var requests []*made
		for range 3 {
			box, _ := open(t, Policy{
				MaxBatch: 1 + rng.IntN(3), MaxRequests: 4, StrikesToPark: 5,
				FirstDelay: time.Second, MaxDelay: time.Minute, MaxRejections: 1000,
			})
			boxes = append(boxes, box)
		}
		for id := range int64(50) {
			box := boxes[rng.IntN(len(boxes))]
			must(box.Add(Event{strconv.Itoa(rng.IntN(2)), strconv.Itoa(rng.IntN(5)), id, Notice}))
			for _, request := range must(box.Poll()).Sends {
				requests = append(requests, &made{by: box, request: request})
			}

			r := requests[rng.IntN(len(requests))]
			outcome := []Outcome{Accepted, Failed, Unavailable(0)}[rng.IntN(3)]
			before := must(box.Counts())
			err := errorOf(box.Report(r.request, outcome))
			if r.by == box && !r.isReported {
				same(t, err, nil)
				r.isReported = true
			} else {
				same(t, err, ErrUnknownRequest)
				same(t, must(box.Counts()), before)
			}
		}
	}
}

func TestRunningOutOfMemoryIsAnError(t *testing.T) {
	box, _ := open(t, DefaultPolicy())
	box.heap.limit = 1
	if _, err := box.Add(Event{"ann", string(make([]byte, 1<<24)), 1, Creation}); !errors.Is(err, ErrLost) {
		t.Fatalf("got %v, want ErrLost", err)
	}
	same(t, errorOf(box.Poll()), ErrLost)
}
