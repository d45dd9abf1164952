// Demo delivers a few webhooks to a local server that starts out broken, and never accepts one of them.
package main

import (
	"context"
	"encoding/json"
	"fmt"
	"net/http"
	"net/http/httptest"
	"sync/atomic"
	"time"

	"outbox"
)

func main() {
	var requests atomic.Int64
	server := httptest.NewServer(http.HandlerFunc(func(w http.ResponseWriter, r *http.Request) {
		var batch []webhook
		status := http.StatusOK
		if json.NewDecoder(r.Body).Decode(&batch) != nil || requests.Add(1) <= 2 || hasPoison(batch) {
			status = http.StatusInternalServerError
		}
		fmt.Println(status, batch)
		w.WriteHeader(status)
	}))
	defer server.Close()

	policy := outbox.DefaultPolicy()
	policy.MaxBatch, policy.MaxRequests, policy.FoldsUpdates = 10, 1, true
	policy.StrikesToPark, policy.FirstDelay = 2, 100*time.Millisecond
	box := must(outbox.New(policy))
	defer box.Close()

	s := newService(box, map[string]string{"acme": server.URL}, func(_ string, parked outbox.Message) {
		fmt.Printf("parked event %d, about %s\n", parked.ID, parked.Object)
	})
	s.publish("acme", "order-1", outbox.Creation, "poison")
	s.publish("acme", "order-1", outbox.Update, "paid")
	s.publish("acme", "order-2", outbox.Creation, "created")
	s.publish("acme", "order-2", outbox.Update, "paid")
	s.publish("acme", "order-2", outbox.Update, "shipped")
	s.publish("acme", "order-3", outbox.Creation, "created")
	s.publish("acme", "order-3", outbox.Deletion, "deleted")

	ctx, stop := context.WithCancel(context.Background())
	go func() {
		defer stop()
		// Orders keep arriving, and show that the server works.
		for order := 4; order < 100 && must(box.Counts()).Parked == 0; order++ {
			s.publish("acme", fmt.Sprint("order-", order), outbox.Creation, "created")
			time.Sleep(250 * time.Millisecond)
		}
		for wait := 0; wait < 100 && must(box.Counts()).Pending > 1; wait++ {
			time.Sleep(100 * time.Millisecond)
		}
	}()
	s.run(ctx)
	fmt.Printf("%+v\n", must(box.Counts()))
}

func hasPoison(batch []webhook) bool {
	for _, hook := range batch {
		if hook.Payload == "poison" {
			return true
		}
	}
	return false
}
