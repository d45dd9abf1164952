# Ordered Webhook Outbox

This is a library for a Go service that posts webhooks to its customers' servers. It decides what to send next, so that one bad message can't hold up all the others.

Each event is about an *object*, such as an order, and each object's events are sent in order. Where a customer allows it, the library puts several messages in one request, and *folds* updates, which means that it drops an update when a newer one replaces it. A message that always fails is *parked*: it's set aside for you to look at, and blocks only its own object.

The library makes no requests and saves nothing. Your service holds the payloads, the connections and one timer.

## Build and try it
You need Stet, Go 1.22 or later, and a C compiler for cgo. These commands build the library, and run a demo that delivers to a local server, past an outage and a bad message.

    stet release outbox.stet --lib c -o go/lib
    cd go
    go run ./cmd/demo

To use the library from your own module, add `require outbox v0.0.0` and `replace outbox => PATH/go` to its go.mod, where PATH is this folder.

## Use it
Call `Add` for each event, and `Report` for each request that ends. After any change, and at `plan.WakeAt`, call `Poll` and make the requests that it returns. Goroutines may share an outbox.

This program adds three events about one order, and pretends to deliver them. Save it as go/cmd/hello/main.go, and run `go run ./cmd/hello` in go/.

```go
package main

import (
	"fmt"
	"log"

	"outbox"
)

func main() {
	policy := outbox.DefaultPolicy()
	policy.MaxBatch, policy.FoldsUpdates = 100, true
	box, err := outbox.New(policy)
	check(err)
	defer box.Close()

	for id, kind := range []outbox.Kind{outbox.Creation, outbox.Update, outbox.Update} {
		settled, err := box.Add(outbox.Event{Customer: "acme", Object: "order-7", ID: int64(id), Kind: kind})
		check(err)
		for _, message := range settled.Superseded {
			fmt.Println("drop", message)
		}
	}

	for {
		plan, err := box.Poll()
		check(err)
		if len(plan.Sends) == 0 {
			break // A service waits here for an event, a report or plan.WakeAt.
		}
		for _, request := range plan.Sends {
			fmt.Println("post", request.Messages, "to", request.Customer)
			settled, err := box.Report(request, outbox.Accepted)
			check(err)
			fmt.Println("parked", settled.Parked)
		}
	}
}

func check(err error) {
	if err != nil {
		log.Fatal(err)
	}
}
```

The second update *supersedes* the first, which is never sent. So the program prints this:

```text
drop {order-7 1}
post [{order-7 0}] to acme
parked []
post [{order-7 2}] to acme
parked []
```

For a real service, start from the sample dispatcher in [go/cmd/demo/service.go](go/cmd/demo/service.go), and follow these rules:
- **Give each of an object's events a higher ID than the last,** since the IDs give their order.
- **Use `Update` only for an event that carries the object's whole state,** since updates may be folded. Use `Notice` for a partial change. A `Creation`, a `Deletion` or a `Notice` is never folded.
- **Report every request exactly once.**
- **Tell someone when an event is parked,** since it waits for you with no timer. `Parked` lists such events, `Retry` sends one again, and `Skip` gives one up.

### What to report
| Outcome | When to report it | What happens next |
|-|-|-|
| `Accepted` | The server took every message. | They're delivered, so you can drop their payloads. |
| `Rejected` | The server read the request, refused it and took nothing, as with a 400, 413 or 422. | A batch is sent again in halves, which also gets past a limit on its size. A single message is retried alone. |
| `Failed` | Either the server or a message may be at fault, as with a 500 or a timeout. | The same happens, but the outbox also slows down and tests the server. |
| `Unavailable(retryAfter)` | The request was *turned away* for something that can't be a message's fault, as with a refused connection or a 429. | The customer is paused, and no message is blamed. Pass 0 if the server didn't say how long to wait. |
| `PerMessage(results...)` | The server gave a result for each message. | The accepted ones are delivered, and each of the others is treated as if it had been sent alone. |

Give `PerMessage` one of `Accepted`, `Rejected` or `Failed` for each message, in the request's order. Anything else gives `ErrInvalidOutcome`, and the request stays in flight until you report it properly. The request counts as a success if any message was accepted, else as `Failed` if any failed, and else as `Rejected`.

### The policy
`New` takes the policy for all customers, and `SetPolicy` gives one customer its own.

| Field | Default | What it sets |
|-|-|-|
| `MaxBatch` | 1 | How many messages a request may have, each about a different object |
| `MaxRequests` | 4 | How many of a customer's requests may be in flight at once |
| `FoldsUpdates` | false | Whether an update supersedes a waiting update right before it |
| `UpdatesUnpark` | false | Whether a new update supersedes its object's parked update. It has no effect without `FoldsUpdates` |
| `StrikesToPark` | 5 | How often a message has to fail again, each time after another request has succeeded, to be parked |
| `FirstDelay`, `MaxDelay` | 1 s, 10 min | The shortest and the longest delay. Delays double from one to the other |
| `MaxRejections` | 1,000 | How many requests from the queue may be rejected, since the last success, before more slow it. It may be 0 |

## How it tells a bad message from a broken server
A customer's events wait in a queue. A message that fails or is rejected by itself leaves the queue, and is retried alone with a delay of its own, while the others carry on. A batch that fails or is rejected blames none of its messages. Messages that have failed just once get at least every other retry, so a good one that met a hiccup doesn't wait for all the bad ones.

**After `Failed`,** the next request is a *probe*, which tests the server with one message, a different one if there is any. Probes come from the newest and the oldest end of the queue in turn. While they fail, they go one at a time and their delay doubles, until any success ends it.

A message gets a *strike* each time that it fails again after the server has accepted something else, and it's parked at `StrikesToPark`. So one outage, however long, gives no strikes. A bad message may crash the server or use up its rate limit, so a retry that fails is followed by a probe, and the retry that could park a message is sent apart from other messages that have failed.

**After `Rejected`,** the queue isn't slowed, since the server has answered. A message is parked when it's rejected again after the server has been *shown to work*. That takes an accepted message in a request that began after the first rejection was reported, and was itself reported before the new attempt began.

**After `Unavailable`,** there's a pause and then a whole batch. Batches halve only once the server has done nothing but turn them away for `MaxDelay`, and are whole again after a success. If a retry is turned away and another request is then accepted, the queue waits for two retries in every three, until the server looks at one. That way, retries and new events share a rate limit.

### When an object's updates fail
With folding on, a newer update supersedes one that's failing, and may mend the object. But once the object's updates have `StrikesToPark` strikes between them, the next one that's sent is *kept*. Nothing supersedes it until it's delivered or else parked, and newer updates wait behind it. With the default delays, an object whose every update is bad is parked in about half an hour, if there's other traffic.

With `UpdatesUnpark` on too, adding an update supersedes its object's parked update, and nobody has to call `Retry`. The event right after the parked one has to be an update, either the new one or one that waits.
- `Add` lists the parked update in `Superseded`. If the new update also folds a waiting one, `Add` lists both, oldest first.
- It's then counted as superseded instead of parked. `Retry` and `Skip` give `ErrNotParked`, so expect that error if a person acts on an older list.
- The object starts afresh, as after `Retry`, with no delay, strikes or rejections.
- This happens only as an update is added. Turning the setting on frees nothing, and nor does an `Add` that's refused.

## Limits
The figures are for the default policy, unless they say otherwise.

### Your service has to cover these
- **Nothing is saved.** After a restart or `ErrLost`, add your unresolved events to a new outbox, in order. A report of a request from before then gives `ErrUnknownRequest`, and changes nothing.
- **Delivery is at least once.** A request that timed out may still arrive, even late, so give receivers the ID.
- **The outbox forgets an object once its events are resolved,** and can't spot a repeat after that. It sends such an event even after a newer one, so add each event once.

### Good messages can be parked
Nothing is lost, but each blocks its object until you call `Retry`, or a newer update frees it.

- **A server that keeps failing and recovering looks like a bad message.** If it fails a share *p* of its requests at random, expect up to *p*^(`StrikesToPark` + 1) of its good messages to be parked. Raise `StrikesToPark` for that customer, and report `Unavailable` wherever it applies, since that's never a strike.

  | Requests that fail | Limit, on average | Parked in five simulations, of 10,800 at one a second |
  |-|-|-|
  | Half | 1 in 64 | 90 to 104 |
  | A third | 1 in 729 | 3 to 4 |
  | A tenth | 1 in 1,000,000 | 0 |

- **The limit for such a flaky server doesn't cover rejections.** Rejecting a tenth of requests at random parked 96 of 10,800 good messages. Report such a server's rejections as `Failed`.
- **Two separate spells of rejecting everything can park many,** whatever `StrikesToPark` is. That goes for each message that the first spell rejected and whose retry meets the second. Report `Failed` for a server that does this, since it then takes more than `StrikesToPark` outages.
- **The sample dispatcher reports a 503 as `Failed`, even with Retry-After.** A rate limit that's reported so can park good messages. If a customer's 503 means a rate limit, report it as `Unavailable`.
- **With a low `StrikesToPark`, a message that's rejected and then crashes the server can get good ones parked.** That was seen with 1 and 2, and not with 5, so don't lower it for a server that may crash.
- **A new bad message that crashes the server can spoil a good message's last retry.** With `UpdatesUnpark`, an object whose every update is bad is tried for as long as its updates come, and is a new bad message each time that it's freed. Turn that setting off for such a customer, and report refused connections as `Unavailable`.

### Good messages can wait among bad ones
Probes and retries each slow to one in every `MaxDelay`, until something is accepted.

- **A run of bad messages that are reported as `Failed` slows the probes as an outage does.** Good ones at an end of the queue go soon. One with bad ones on both sides can wait two `MaxDelay`s for each on the side that has fewer, and one more, apart from the time that requests take. New events join the newer side. Report `Rejected` wherever you can tell, or lower `MaxDelay`.

  | Bad messages | A good one waits |
  |-|-|
  | Half of the traffic, at random | Up to an hour, in five simulations of one event a second for three hours |
  | 10 at each end of the queue | 47 minutes |
  | 30 at each end | 7.5 hours |
  | 100 at each end | 31 hours |

  With `MaxBatch` 100, the last three take about an hour longer.
- **After `MaxRejections` rejected requests in a row, more slow the queue as `Failed` does.** Halves count too, so a batch of 100 bad messages is 199 requests. A good message with 1,030 bad ones ahead of it and 30 behind waits nearly 8 hours. Raise `MaxRejections` if you expect such runs.
- **A good message that has failed, or been turned away just once, can wait hours among rejected ones.** Behind 100 of them, with no other traffic, one that had failed waited 30 hours. Add an event that the server will accept, or lower `MaxDelay`.
- **While only bad messages arrive, and each crashes the server or uses up its rate limit, the server doesn't count as working.** With a bad message each minute, a good one that had failed was still waiting after three days of 5-minute crashes, or of one request in 500 s. Stop adding the bad messages until they're mended.
- **Bad messages that time out can put a customer behind,** more so with batching. A higher `MaxRequests` helps.

### Some servers are served slowly
- **Delays have no jitter, so probes can keep missing a server that's up for 10 s of each minute.** Over 3,200 of 3,600 events still waited after two days. Choose a `MaxDelay` that's out of step with the server, such as 607 s.
- **A rate limit with no Retry-After can leave a customer ever further behind.** With one request allowed in 5 s and an event every 6 s, one failure left 4,235 of 14,400 events pending after a day. Tell `Unavailable` how long to wait, or raise `MaxBatch`.
- **Finding a bad message takes dozens of a rate limit's requests.** At one request in 5 s, with an event a second and batches of 100, it's parked and the rest of its batch delivered in about five minutes. With one event in 100 bad, the customer is hours behind after six hours. Ask for a higher limit, or for a result for each message.
- **Behind a rate limit, even good messages at an end of the queue can wait for all the bad ones,** since a probe that's turned away loses its place. Ten beside 90 bad ones take up to a day at one request in 5 s. A lower `MaxDelay` shortens that.
- **`PerMessage` recovers slowly from a spell of rejecting everything.** After 30 s of rejections, a backlog of 100,000 in batches of 100 took 42 minutes with `PerMessage`, and 72 s with `Rejected`. Report `Rejected` if the server rejected every message of a request.
- **A server that turns batches away for their size is held up for at least `MaxDelay` by each one.** Lower its `MaxBatch`, or report those as `Rejected`.
- **A message that's always turned away is never parked,** and its retries can keep a new event waiting for two `MaxDelay`s. Don't report `Unavailable` for something that one message always causes.

### An object can stay blocked
- **A bad message is parked only once other traffic shows that the server works.** Until then it's retried, as may happen in a backlog's last batches. To hear of it sooner, send a quiet customer a harmless event now and then.
- **`UpdatesUnpark` doesn't free a parked creation, deletion or notice,** or a parked update with one of those right after it, since a notice may need the state that it changes. Call `Retry` or `Skip`.
- **With `UpdatesUnpark`, an object's last update stays unsent if it was already waiting when the one before it was parked.** Call `Retry`, which lets the waiting update supersede the parked one.

### Memory grows with objects and customers
These figures are for a million events, with names of 36 bytes and batches of 100.

| Objects | Customers | Once added | At the peak, after every server has failed briefly |
|-:|-:|-:|-:|
| 1 | 1 | 14 MB | 14 MB |
| 1,000,000 | 1 | 240 MB | 240 MB |
| 1,000,000 | 10,000 | 320 MB | 410 MB |
| 1,000,000 | 100,000 | 520 MB | 780 MB |

It can take more. A million customers with one event each take 1.4 GB, and 3.2 GB at the peak. Longer names take more, and Go's copies of the plans come on top. A customer keeps most of its memory after its backlog drains, until the outbox is closed. To get it back, rebuild the outbox as after a restart.

## What's proved and what's tested
`stet prove --thorough` checks the proofs, and `stet test --thorough --scripts` runs the tests, including those in Go.

**These rules are proved** for the Stet library, in every call that doesn't give `ErrLost`:
- **Order.** `Poll` sends an event only when each earlier one about its object has been delivered, superseded or skipped.
- **Delivery.** A report delivers just those of its request's messages that it says were accepted, and touches no other object. A request can be reported just once. A report with the wrong number of results is refused, and changes nothing.
- **Nothing is dropped.** An event is held until it's delivered, superseded, or skipped while it's parked. After that it isn't sent or named again, unless you add it again. Only an update is ever superseded, by folding or unparking, and never one with a creation, a deletion or a notice right after it.
- **Folding.** With folding on, an update is superseded by an update right after it, unless it's in flight, parked or kept. That's decided at just three moments: when the newer one is added, when the older one's request ends without delivering it, and when you `Retry` the older one.
- **Unparking.** `Add` supersedes a parked event just when `FoldsUpdates` and `UpdatesUnpark` are on, and it, the event right after it and the new event are all updates. That frees the object. Any other `Add` leaves the event parked.
- **What you're told.** The events that a call names as superseded or parked are just the ones that it superseded or parked. `Parked` lists just the events that are parked and not yet skipped.
- **Counts.** Each call moves just the counts of what it did. Added = pending + delivered + superseded + parked, and the pending and parked counts agree with the events that are held, except that a skipped event still counts as parked.
- **Parking.** No message is parked on one answer. It takes one of these:
  - *Strikes.* The message has failed or been rejected at least `StrikesToPark` + 1 times, alone or by its own result in `PerMessage`. Between each two of those, a request to the same customer began and had a message accepted.
  - *A second rejection,* after the server has been shown to work.
- **Outages.** Say that a message fails only during outages, in which its server accepts nothing. They may begin or end partway through a request. If it's never rejected, it takes more than `StrikesToPark` outages to park it, however long they last. If it's rejected during them, it takes at least two.
- **Keeping.** An update becomes kept only as it's sent, and only if its object's events have `StrikesToPark` strikes between them. It stays kept until it's delivered or parked.
- **Pauses.** After `Unavailable`, no request to the customer starts until its pause is over. That lasts as long as the server asked, but at least `FirstDelay` and at most `MaxDelay`. No later call cuts that short.
- **Limits.** A new request has from 1 to `MaxBatch` messages, and never takes its customer over `MaxRequests`.
- **Wake-ups.** If a customer has an event that isn't parked or behind a parked one, then the plan has a wake-up, or that customer has a request to report.

The proofs leave two gaps:
- **They don't say that a good message is ever delivered,** that a bad one is ever parked, or how soon a wake-up comes. So it's only tested that a bad message blocks just its own object.
- **They count every failure and rejection that a message or an object has ever had.** So it's only tested that a delivery, `Retry`, `Skip` or an update that frees the object clears them.

The rules are written out in [outbox.stet](outbox.stet), [core/changes.stet](core/changes.stet), [core/customer_specs.stet](core/customer_specs.stet) and [core/history.stet](core/history.stet).

**Every call checks** that an event isn't sent while it's in flight or parked, and that the scheduler's lists agree with the events. The proofs rely on those checks. A failed check, or a lack of memory, gives `ErrLost`, and the outbox has to be rebuilt.

**The rest is only tested:**
- An update does get kept once its object has the strikes.
- An object that's freed starts with no delay, and leaves its customer's delays as they were. One that's freed again and again doesn't keep a rate limit from the others.
- One bad message that crashes the server for less than `MaxDelay`, or uses up its rate limit, gets no other message parked, if its crashes aren't reported as `Rejected`.
- A server with a rate limit gets whole batches, and they halve after `MaxDelay`.
- Probes and retries go in the order given above. A failing server or message is tried less and less often, so a broken server isn't flooded, and an update takes over the delay of one that it supersedes.
- A rejected batch is halved, and the queue isn't slowed until `MaxRejections`. A server that rejects everything is then slowed as a broken one is.
- Failing probes and retries share a rate limit, if it allows a request in each `MaxDelay`.
- New events can't keep a rate limit from retries, halves or older events, in the rhythms that were tried. That rests on the outbox's own random draws, so no wait there has a fixed limit.
- A bad message is parked, and good ones are retried, while batches keep being rejected or failing.
- A policy that isn't valid is refused.
- The Go code passes calls and answers on faithfully. That includes refusing a result that isn't one of the three, and the order of `Add`'s list.

Tests also check the example above, the waits behind bad messages at each end of the queue, the limit for a server that keeps failing and recovering, and the table of memory. The other figures were measured by hand.

The tests in core/tests/ drive one customer a request at a time. Those in tests/ simulate a service, against a plain log of events and against servers that crash or limit the rate. The Go tests use real HTTP, several goroutines and a million events.
