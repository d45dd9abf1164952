package outbox_test

import (
	"fmt"
	"log"

	"outbox"
)

// This is the example in README.md.
func Example() {
	policy := outbox.DefaultPolicy()
	policy.MaxBatch, policy.FoldsUpdates = 100, true
	box, err := outbox.New(policy)
	check(err)
	defer box.Close()

	for id, kind := range []outbox.Kind{outbox.Creation, outbox.Update, outbox.Update} {
		settled, err := box.Add(outbox.Event{Customer: "acme", Object: "order-7", ID: int64(id), Kind: kind})
		check(err)
		for _, message := range settled.Superseded {
			fmt.Println("drop", message)
		}
	}

	for {
		plan, err := box.Poll()
		check(err)
		if len(plan.Sends) == 0 {
			break // A service waits here for an event, a report or plan.WakeAt.
		}
		for _, request := range plan.Sends {
			fmt.Println("post", request.Messages, "to", request.Customer)
			settled, err := box.Report(request, outbox.Accepted)
			check(err)
			fmt.Println("parked", settled.Parked)
		}
	}
	// Output:
	// drop {order-7 1}
	// post [{order-7 0}] to acme
	// parked []
	// post [{order-7 2}] to acme
	// parked []
}

// A rejected batch is halved, and the first half then gets a result for each message.
func ExamplePerMessage() {
	policy := outbox.DefaultPolicy()
	policy.MaxBatch, policy.MaxRequests = 6, 1
	box, err := outbox.New(policy)
	check(err)
	defer box.Close()

	for _, object := range []string{"a", "b", "c", "d", "e", "f"} {
		_, err := box.Add(outbox.Event{Customer: "acme", Object: object, ID: 1, Kind: outbox.Creation})
		check(err)
	}
	for _, outcome := range []outbox.Outcome{
		outbox.Rejected,
		outbox.PerMessage(outbox.Accepted, outbox.Rejected, outbox.Failed),
	} {
		plan, err := box.Poll()
		check(err)
		_, err = box.Report(plan.Sends[0], outcome)
		check(err)
		counts, err := box.Counts()
		check(err)
		fmt.Println("sent", len(plan.Sends[0].Messages), "and delivered", counts.Delivered)
	}
	// Output:
	// sent 6 and delivered 0
	// sent 3 and delivered 1
}

func check(err error) {
	if err != nil {
		log.Fatal(err)
	}
}
