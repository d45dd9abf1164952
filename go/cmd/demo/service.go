package main

import (
	"bytes"
	"context"
	"encoding/json"
	"errors"
	"net"
	"net/http"
	"slices"
	"strconv"
	"sync"
	"time"

	"outbox"
)

// service is the part that the library leaves to its caller: payloads, connections and a timer.
type service struct {
	box     *outbox.Outbox
	client  *http.Client
	urls    map[string]string // By customer.
	onPark  func(customer string, parked outbox.Message)
	changed chan struct{} // Tells run to poll again.

	mutex    sync.Mutex
	lastID   int64
	payloads map[int64]string // A real service keeps these in its database.
}

func newService(box *outbox.Outbox, urls map[string]string, onPark func(string, outbox.Message)) *service {
	client := &http.Client{
		Timeout: 10 * time.Second,
		// Following a redirect could turn the POST into a GET, whose 200 would look like a delivery.
		CheckRedirect: func(*http.Request, []*http.Request) error { return http.ErrUseLastResponse },
	}
	return &service{
		box: box, client: client, urls: urls, onPark: onPark,
		changed: make(chan struct{}, 1), payloads: map[int64]string{},
	}
}

func (s *service) publish(customer, object string, kind outbox.Kind, payload string) {
	// The lock makes events reach the outbox in the order of their ids.
	s.mutex.Lock()
	s.lastID++
	s.payloads[s.lastID] = payload
	settled := must(s.box.Add(outbox.Event{Customer: customer, Object: object, ID: s.lastID, Kind: kind}))
	s.mutex.Unlock()
	s.settle(customer, settled)
}

// run follows the outbox's plans until the context ends, and then waits for its requests.
func (s *service) run(ctx context.Context) {
	var requests sync.WaitGroup
	defer requests.Wait()
	for {
		plan := must(s.box.Poll())
		for _, request := range plan.Sends {
			requests.Add(1)
			go func() {
				defer requests.Done()
				s.deliver(request)
			}()
		}

		var wake <-chan time.Time
		if !plan.WakeAt.IsZero() {
			wake = time.After(time.Until(plan.WakeAt))
		}
		select {
		case <-s.changed:
		case <-wake:
		case <-ctx.Done():
			return
		}
	}
}

func (s *service) deliver(request outbox.Request) {
	outcome := s.post(request)
	settled := must(s.box.Report(request, outcome))
	if outcome == outbox.Accepted {
		s.forget(request.Messages)
	}
	s.settle(request.Customer, settled)
}

// webhook is one item of a request's body. A receiver can spot a repeat by its id.
type webhook struct {
	ID      int64  `json:"id"`
	Object  string `json:"object"`
	Payload string `json:"payload"`
}

// rejections are the statuses which say that the server read a request and refused it.
var rejections = []int{http.StatusBadRequest, http.StatusRequestEntityTooLarge, http.StatusUnprocessableEntity}

func (s *service) post(request outbox.Request) outbox.Outcome {
	var body []webhook
	s.mutex.Lock()
	for _, message := range request.Messages {
		body = append(body, webhook{message.ID, message.Object, s.payloads[message.ID]})
	}
	s.mutex.Unlock()

	response, err := s.client.Post(s.urls[request.Customer], "application/json", bytes.NewReader(must(json.Marshal(body))))
	var netErr *net.OpError
	if errors.As(err, &netErr) && netErr.Op == "dial" {
		return outbox.Unavailable(0)
	}
	if err != nil {
		return outbox.Failed
	}
	defer response.Body.Close()

	switch {
	case response.StatusCode/100 == 2:
		return outbox.Accepted
	case response.StatusCode == http.StatusTooManyRequests:
		return outbox.Unavailable(retryAfter(response.Header.Get("Retry-After")))
	case slices.Contains(rejections, response.StatusCode):
		return outbox.Rejected
	default:
		// A broken server may answer 404, and a bad message may cause a 500. The probes will tell.
		return outbox.Failed
	}
}

// retryAfter returns 0 if the header is missing or isn't understood.
func retryAfter(header string) time.Duration {
	if seconds, err := strconv.ParseUint(header, 10, 32); err == nil {
		return time.Duration(seconds) * time.Second
	}
	if date, err := http.ParseTime(header); err == nil {
		return time.Until(date)
	}
	return 0
}

func (s *service) settle(customer string, settled outbox.Settled) {
	s.forget(settled.Superseded)
	for _, message := range settled.Parked {
		s.onPark(customer, message)
	}
	s.wake()
}

func (s *service) wake() {
	select {
	case s.changed <- struct{}{}:
	default:
	}
}

func (s *service) forget(messages []outbox.Message) {
	s.mutex.Lock()
	defer s.mutex.Unlock()
	for _, message := range messages {
		delete(s.payloads, message.ID)
	}
}

// must is for errors that only a bug in this program or a lack of memory could cause.
func must[T any](value T, err error) T {
	if err != nil {
		panic(err)
	}
	return value
}
