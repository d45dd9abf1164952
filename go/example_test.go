package outbox_test

import (
	"fmt"
	"log"

	"outbox"
)

// This is the example in README.md.
func Example() {
	policy := outbox.DefaultPolicy()
	policy.MaxBatch, policy.FoldsUpdates = 100, true
	box, err := outbox.New(policy)
	check(err)
	defer box.Close()

	for id, kind := range []outbox.Kind{outbox.Creation, outbox.Update, outbox.Update} {
		settled, err := box.Add(outbox.Event{Customer: "acme", Object: "order-7", ID: int64(id), Kind: kind})
		check(err)
		for _, message := range settled.Superseded {
			fmt.Println("drop", message)
		}
	}

	for {
		plan, err := box.Poll()
		check(err)
		if len(plan.Sends) == 0 {
			break // A service waits here for an event, a report or plan.WakeAt.
		}
		for _, request := range plan.Sends {
			fmt.Println("post", request.Messages, "to", request.Customer)
			settled, err := box.Report(request, outbox.Accepted)
			check(err)
			fmt.Println("parked", settled.Parked)
		}
	}
	// Output:
	// drop {order-7 1}
	// post [{order-7 0}] to acme
	// parked []
	// post [{order-7 2}] to acme
	// parked []
}

func check(err error) {
	if err != nil {
		log.Fatal(err)
	}
}
