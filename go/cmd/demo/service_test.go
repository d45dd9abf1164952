package main

import (
	"context"
	"encoding/json"
	"fmt"
	"net/http"
	"net/http/httptest"
	"slices"
	"strconv"
	"sync"
	"testing"
	"time"

	"outbox"
)

func TestBadMessageBlocksOnlyItsObject(t *testing.T) {
	t.Run("rejected", func(t *testing.T) { deliverPastABadMessage(t, http.StatusBadRequest) })
	t.Run("failed", func(t *testing.T) { deliverPastABadMessage(t, http.StatusInternalServerError) })
}

// Several goroutines publish while others deliver, to a server that starts out broken.
func deliverPastABadMessage(t *testing.T, errorStatus int) {
	var mutex sync.Mutex
	requests, received := 0, map[string][]string{}
	server := httptest.NewServer(http.HandlerFunc(func(w http.ResponseWriter, r *http.Request) {
		var batch []webhook
		if err := json.NewDecoder(r.Body).Decode(&batch); err != nil {
			t.Error(err)
		}
		mutex.Lock()
		defer mutex.Unlock()
		if requests++; requests <= 10 || hasPoison(batch) {
			w.WriteHeader(errorStatus)
			return
		}
		for _, hook := range batch {
			received[hook.Object] = append(received[hook.Object], hook.Payload)
		}
	}))
	defer server.Close()

	box := must(outbox.New(outbox.Policy{
		MaxBatch: 8, MaxRequests: 4, FoldsUpdates: true, StrikesToPark: 3,
		FirstDelay: time.Millisecond, MaxDelay: 20 * time.Millisecond,
	}))
	defer box.Close()
	parked := make(chan outbox.Message, 1000)
	s := newService(box, map[string]string{"acme": server.URL}, func(_ string, m outbox.Message) { parked <- m })
	ctx, stop := context.WithCancel(context.Background())
	var running, publishing sync.WaitGroup
	running.Add(1)
	go func() { defer running.Done(); s.run(ctx) }()
	finish := func() { stop(); running.Wait() }
	defer finish()

	s.publish("acme", "bad", outbox.Creation, "poison")
	s.publish("acme", "bad", outbox.Deletion, "deleted")
	const objects = 50
	for object := range objects {
		publishing.Add(1)
		go func() {
			defer publishing.Done()
			name := fmt.Sprint(object)
			s.publish("acme", name, outbox.Creation, "0 created")
			for version := 1; version <= 8; version++ {
				s.publish("acme", name, outbox.Update, fmt.Sprint(version))
				time.Sleep(2 * time.Millisecond)
			}
			s.publish("acme", name, outbox.Deletion, "9 deleted")
		}()
	}
	publishing.Wait()

	for deadline := time.Now().Add(time.Minute); ; time.Sleep(5 * time.Millisecond) {
		counts := must(box.Counts())
		if counts.Parked == 0 {
			s.publish("acme", "heartbeat", outbox.Notice, "")
		} else if counts.Pending == 1 {
			break
		}
		if time.Now().After(deadline) {
			t.Fatalf("stuck at %+v", counts)
		}
	}
	finish()

	if len(parked) != 1 || <-parked != (outbox.Message{Object: "bad", ID: 1}) {
		t.Error("the bad message wasn't the only one parked")
	}
	if len(received["bad"]) != 0 || len(s.payloads) != 2 {
		t.Errorf("received %v, and kept %v", received["bad"], s.payloads)
	}
	for object := range objects {
		got := received[fmt.Sprint(object)]
		inOrder := slices.IsSorted(got) && len(slices.Compact(slices.Clone(got))) == len(got)
		if !inOrder || len(got) < 3 || got[0] != "0 created" || !slices.Equal(got[len(got)-2:], []string{"8", "9 deleted"}) {
			t.Errorf("object %d: received %v", object, got)
		}
	}
}

func TestResponsesBecomeOutcomes(t *testing.T) {
	server := httptest.NewServer(http.HandlerFunc(func(w http.ResponseWriter, r *http.Request) {
		switch r.URL.Path {
		case "/busy":
			w.Header().Set("Retry-After", "7")
			w.WriteHeader(http.StatusTooManyRequests)
		case "/down":
			w.Header().Set("Retry-After", "120")
			w.WriteHeader(http.StatusServiceUnavailable)
		case "/moved":
			http.Redirect(w, r, "/ok", http.StatusFound)
		case "/status":
			w.WriteHeader(must(strconv.Atoi(r.URL.RawQuery)))
		case "/crash":
			panic(http.ErrAbortHandler)
		}
	}))
	defer server.Close()

	for url, want := range map[string]outbox.Outcome{
		server.URL + "/ok":    outbox.Accepted,
		server.URL + "/busy":  outbox.Unavailable(7 * time.Second),
		server.URL + "/down":  outbox.Failed,
		server.URL + "/moved": outbox.Failed,
		server.URL + "/crash": outbox.Failed,
		"http://127.0.0.1:0":  outbox.Unavailable(0),

		server.URL + "/status?400": outbox.Rejected,
		server.URL + "/status?413": outbox.Rejected,
		server.URL + "/status?422": outbox.Rejected,
		server.URL + "/status?401": outbox.Failed,
		server.URL + "/status?404": outbox.Failed,
		server.URL + "/status?500": outbox.Failed,
	} {
		s := newService(nil, map[string]string{"acme": url}, nil)
		if got := s.post(outbox.Request{Customer: "acme"}); got != want {
			t.Errorf("%s: got %v, want %v", url, got, want)
		}
	}
}
