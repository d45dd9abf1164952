# Ordered Webhook Outbox

A library for a Go service that sends webhooks. It decides what to deliver next: it keeps each object's events in order, batches and folds updates where a customer allows that, and parks a message that always fails, so that it blocks only its own object. Your service keeps the payloads, the connections and one timer.

## Build and try it
You need Stet, Go 1.22 or later, and a C compiler for cgo.

    stet release outbox.stet --lib c -o go/lib
    cd go
    go run ./cmd/demo    # delivers past an outage and a bad message, to a local server
    go test ./...

To use it from your own module, add `require outbox v0.0.0` and `replace outbox => PATH/go` to its go.mod.

## Use it
Call `Add` for each event and `Report` for each request that ends. After any change, and at `plan.WakeAt`, call `Poll` and make the requests that it returns. Goroutines may share an outbox. [go/cmd/demo/service.go](go/cmd/demo/service.go) is a whole dispatcher to start from.

```go
policy := outbox.DefaultPolicy()
policy.MaxBatch, policy.FoldsUpdates = 100, true
box, err := outbox.New(policy)
check(err)
defer box.Close()

for id, kind := range []outbox.Kind{outbox.Creation, outbox.Update, outbox.Update} {
	settled, err := box.Add(outbox.Event{Customer: "acme", Object: "order-7", ID: int64(id), Kind: kind})
	check(err)
	for _, message := range settled.Superseded {
		fmt.Println("drop", message)
	}
}

for {
	plan, err := box.Poll()
	check(err)
	if len(plan.Sends) == 0 {
		break // A service waits here for an event, a report or plan.WakeAt.
	}
	for _, request := range plan.Sends {
		fmt.Println("post", request.Messages, "to", request.Customer)
		settled, err := box.Report(request, outbox.Accepted)
		check(err)
		fmt.Println("parked", settled.Parked)
	}
}
```

- **An event's ID gives its order,** so it has to grow for each object. Add each event once: the outbox forgets an object when its events are resolved, and can't spot a repeat after that.
- **Only an `Update` is folded,** and it has to carry the object's whole state. Use `Notice` for a partial change.
- **Report every request exactly once,** as `Accepted`, `Rejected`, `Failed`, `PerMessage(results...)` or `Unavailable(retryAfter)`. The last is only for what can't be a message's fault, such as a refused connection or a 429.
- **Delivery is at least once.** A request that timed out may still arrive, even late, so give receivers the ID.
- **A parked event waits for you.** `Parked` lists them, `Retry` sends one again, and `Skip` gives it up. With `UpdatesUnpark`, a newer update can free its object too.
- **Nothing is saved.** After a restart, add your unresolved events again, in order. A report of a request from before then gives `ErrUnknownRequest`, and changes nothing.

Each customer can have its own policy, from `SetPolicy`.

| Policy | Default | |
|-|-|-|
| `MaxBatch` | 1 | Messages in one request, each about a different object |
| `MaxRequests` | 4 | Requests in flight at once |
| `FoldsUpdates` | false | Whether an update replaces a waiting update right before it |
| `UpdatesUnpark` | false | Whether a new update supersedes its object's parked update. It has no effect without `FoldsUpdates` |
| `StrikesToPark` | 5 | See below |
| `FirstDelay`, `MaxDelay` | 1 s, 10 min | Delays double from the first to the second |
| `MaxRejections` | 1,000 | Requests from the queue that may be rejected, since the last success, before more slow it. It may be 0 |

## When the server says what's wrong
Report **`Rejected`** if the server read the request, refused it and took nothing. The sample dispatcher does so for 400, 413 and 422. Keep `Failed` for a 500, a timeout or anything else that may mean that the server is down.

Report **`PerMessage`** if the server gives a result for each message. Pass one for each, in the request's order: `Accepted`, `Rejected` or `Failed`. Anything else gives `ErrInvalidOutcome`, and the request stays in flight until you report it properly.

```go
// The server answered 422.
settled, err := box.Report(request, outbox.Rejected)

// It took the first message of three, refused the second, and met an error on the third.
settled, err = box.Report(request, outbox.PerMessage(outbox.Accepted, outbox.Rejected, outbox.Failed))
```

- **A rejected batch** is sent again in halves, and none of its messages is blamed. That also gets past a limit on a request's size.
- **With a result for each message,** the accepted ones are delivered, so you can drop their payloads. Each of the others is treated as if it had been sent alone. The request counts as a success if any was accepted, else as `Failed` if any failed, else as `Rejected`.
- **A rejected message** is retried alone, like one that has failed alone (see below), but doesn't slow the queue. It's parked when it's rejected again after the server has been *shown to work*. That takes an accepted message in a request that began after the report that first rejected it, and was reported before the new attempt began. So a bad message in a backlog's last batches may be retried until other traffic comes.

Their limits:
- **Two separate spells of rejecting everything can park a good message,** whatever `StrikesToPark` is. That goes for each one that the first spell rejected and whose retry meets the second, so there may be many. One spell, however long, can't do that by itself. Outages that are reported as `Failed` or `Unavailable` keep their limit of `StrikesToPark`.
- **More than `MaxRejections` bad requests in a row still delay good ones.** A broken server may reject everything, so from then on rejections slow the queue as `Failed` does, until a success. Halves count too, so a batch of 100 bad messages is 199 requests. A good message with 1,030 bad ones ahead of it and 30 behind waits nearly 8 hours.
- **A good message that has failed waits among the rejected ones' retries,** which back off until something is accepted. Behind 100 of them, with no other traffic, that takes 30 hours.

## A broken server, or a bad message?
After a request has `Failed`, the next is a *probe* with one message, a different one if there is any. While probes fail, they go one at a time and back off. A batch that failed is sent again in halves. A message that fails by itself is retried alone, with a backoff of its own, while the others carry on. Those that have failed alone just once get at least every other retry, so a good one that met a hiccup doesn't wait for all the bad ones. A message gets a *strike* each time that it fails again after the server has accepted something else, and it's parked at `StrikesToPark`. So one outage, however long, gives no strikes, and it takes more than `StrikesToPark` separate outages to park a good message. A bad message may crash the server or use up its rate limit, so a retry that fails is followed by a probe, and the retry that could park a message is kept apart from other messages that have failed. Halves go one at a time to make room for it, for up to about a tenth of the time, so new batches can't put it off for ever.

With folding on, a newer update replaces one that's failing, and may mend the object. But once the object's updates have `StrikesToPark` strikes between them, the next one that's sent is *kept*. Nothing supersedes it until it's delivered or else parked on its own strikes, and newer updates wait behind it. With the default delays, an object whose every update is bad is parked in about half an hour, if there's other traffic.

`Unavailable` blames no message, so it's followed by a pause and then a whole batch. Batches halve only once the server has done nothing but turn them away for `MaxDelay`, and are whole again after a success. So **a server that turns batches away for their size is served slowly until its `MaxBatch` is lowered:** each batch that's too large holds it up for at least `MaxDelay`. Report those as `Rejected` if you can tell. Don't report `Unavailable` for something that one message always causes: that message would never be parked, and could hold up others.

**Behind a rate limit, retries share it with new events.** If one is turned away and another request is then accepted, the queue waits for two retries in every three, until the server looks at one. At one request in 5 s, with an event a second and batches of 100, a bad message is parked and the rest of its batch delivered in about five minutes. That takes dozens of requests, so a customer falls behind if bad messages come much faster: with one in 100 events bad, it's hours behind after six. A retry that's always turned away gets those turns too, which can keep a new event waiting for two `MaxDelay`s.

**A run of bad messages that are reported as `Failed` slows the probes as an outage does,** so good ones behind it wait. Probes back off to one for each `MaxDelay`, and come from each end of the queue in turn, where a failed batch's messages keep their order. So good ones at an end go soon, but one with bad ones on both sides can wait two `MaxDelay`s for each on the side that has fewer, and one more, apart from the time that requests take. New events join the newer side. With the default policy:

| Bad messages | A good one waits |
|-|-|
| Half of the traffic, at random | Up to an hour, in five simulations of one event a second for three hours |
| 10 at each end of the queue | 47 minutes |
| 30 at each end | 7.5 hours |
| 100 at each end | 31 hours |

Any success ends the backoff, and a lower `MaxDelay` shortens it. With `MaxBatch` 100, the last three take about an hour longer. **Behind a rate limit, even good ones at an end can wait for all the bad ones,** since a probe that's turned away loses its place. Ten beside 90 bad ones take up to a day at one request in 5 s.

**While only bad messages arrive, and each crashes the server or uses up its rate limit, the server doesn't count as working.** A good message that has failed may wait for as long as that lasts. With the default policy and a bad message each minute, one was still waiting after three days of 5-minute crashes, or of one request in 500 s.

**A server that keeps failing and recovering can get good messages parked,** because that looks just like a bad message. If it fails a share *p* of its requests at random, expect up to *p*^(`StrikesToPark` + 1) of its good messages to be parked. With the default policy and one event a second for three hours:

| Requests that fail | Limit, on average | Parked in five simulations, of 10,800 |
|-|-|-|
| Half | 1 in 64 | 90 to 104 |
| A third | 1 in 729 | 3 to 4 |
| A tenth | 1 in 1,000,000 | 0 |

Nothing is lost, but each blocks its object until you call `Retry`, or a newer update frees it. For such a customer, raise `StrikesToPark`, and report `Unavailable` wherever it applies, since that's never a strike.

## Letting a newer update free a parked object
An update carries the whole state, so the one after a bad update is usually good. With both `FoldsUpdates` and `UpdatesUnpark` on, adding an update to an object whose update is parked supersedes the parked one, and nobody has to call `Retry`. The event right after the parked one has to be an update, either the new one or one that waits.

- **`Add` lists it in `Superseded`.** If the new update also folds a waiting one, `Add` lists both, oldest first.
- **It's counted as superseded instead of parked.** `Parked` no longer lists it, and `Retry` and `Skip` give `ErrNotParked`, so expect that error if a person acts on an older list.
- **The object starts afresh,** as after `Retry`, with no delay, strikes or rejections. The customer's pause and delays stay as they are.
- **It happens only as an update is added.** Turning the setting on frees nothing, and nor does an update that was already waiting when the event was parked, or an `Add` that's refused. Events are parked and kept just as without it.

Its limits:
- **A parked creation, deletion or notice still waits for you,** since those are never folded away.
- **So does a parked update with one of those right after it,** since a `Notice` may need the state that it changes.
- **An object whose every update is bad is tried for as long as its updates come.** Each time that it's freed, its update is a new bad message. If those crash the server, and that's reported as `Failed`, such a first attempt may spoil a good message's last retry and get it parked.

## Memory
It depends on the objects and customers, far more than on the events. These figures are for a million events, with names of 36 bytes and batches of 100.

| Objects | Customers | Once added | At the peak, after every server has failed briefly |
|-:|-:|-:|-:|
| 1 | 1 | 14 MB | 14 MB |
| 1,000,000 | 1 | 240 MB | 240 MB |
| 1,000,000 | 10,000 | 320 MB | 410 MB |
| 1,000,000 | 100,000 | 520 MB | 780 MB |

They aren't limits. A million customers with one event each take 1.4 GB, and 3.2 GB at the peak. Longer names take more, and Go's copies of the plans come on top. A customer keeps most of its memory after its backlog drains, until the outbox is closed.

## What's proved and what's tested
**Proved,** for the Stet library, in every call that doesn't give `ErrLost`:
- **Order.** `Poll` sends an event only when each earlier one about its object has been delivered, superseded or skipped.
- **Delivery.** A report delivers just those of its request's messages that it says were accepted, and touches no other object. A request can be reported just once. A report with the wrong number of results is refused, and changes nothing.
- **Nothing is dropped.** An event is held until it's delivered, superseded, or skipped while it's parked. After that it isn't sent or named again, unless you add it again. Only an update is ever superseded, by folding or unparking, and never one with a creation, a deletion or a notice right after it.
- **Folding.** With folding on, an update is superseded by an update right after it, unless it's in flight, parked or kept. That's decided at just three moments: when the newer one is added, when the older one's request ends without delivering it, and when you `Retry` the older one.
- **Unparking.** `Add` supersedes a parked event just when `FoldsUpdates` and `UpdatesUnpark` are on, and it, the event right after it and the new event are all updates. That frees the object. Any other `Add` leaves the event parked.
- **What you're told.** The events that a call names as superseded or parked are just the ones that it superseded or parked. `Parked` lists just the events that are parked and not yet skipped.
- **Counts.** Each call moves just the counts of what it did. Added = pending + delivered + superseded + parked, and the pending and parked counts agree with the events that are held, except that a skipped event still counts as parked.
- **Parking.** No message is parked on one answer. It takes one of these:
  - *Strikes.* The message has failed or been rejected at least `StrikesToPark` + 1 times, alone or by its own result in `PerMessage`. Between each two of those, a request to the same customer began and had a message accepted.
  - *A second rejection,* after the server has been shown to work.
- **Outages.** Say that a message fails only during outages, in which its server accepts nothing. They may begin or end partway through a request. If it's never rejected, it takes more than `StrikesToPark` outages to park it, however long they last. If it's rejected during them, it takes at least two.
- **Keeping.** An update becomes kept only as it's sent, and only if its object's events have `StrikesToPark` strikes between them. It stays kept until it's delivered or parked.
- **Pauses.** After `Unavailable`, no request to the customer starts until its pause is over. That lasts as long as the server asked, but at least `FirstDelay` and at most `MaxDelay`. No later call cuts that short.
- **Limits.** A new request has from 1 to `MaxBatch` messages, and never takes its customer over `MaxRequests`.
- **Wake-ups.** If a customer has an event that isn't parked or behind a parked one, then the plan has a wake-up, or that customer has a request to report.

The proofs leave two gaps:
- **They don't say that a good message is ever delivered,** that a bad one is ever parked, or how soon a wake-up comes. So it's only tested that a bad message blocks just its own object.
- **They count every failure and rejection that a message or an object has ever had.** So it's only tested that a delivery, `Retry`, `Skip` or an update that frees the object clears them.

The rules are written out in [outbox.stet](outbox.stet), [core/changes.stet](core/changes.stet) and [core/history.stet](core/history.stet).

**Checked on every call:** that an event isn't sent while it's in flight or parked, and that the scheduler's lists agree with the events. The proofs rely on those checks. A failed check, or a lack of memory, gives `ErrLost`, and the outbox has to be rebuilt.

**Also only tested:**
- That an update does get kept once its object has the strikes.
- That an object which an update frees starts with no delay, and that one which is freed again and again doesn't keep a rate limit from the others.
- That one bad message which crashes the server for less than `MaxDelay`, or uses up its rate limit, gets no other message parked, if its crashes aren't reported as `Rejected`. The first attempt of a second one may still spoil a good message's last retry.
- That a server with a rate limit gets whole batches, and that they halve after `MaxDelay`.
- The order of probes and retries, and the backoff of a failing server or message, so that a broken server isn't flooded and a replacing update keeps its delay.
- How rejections set the pace: that a rejected batch is halved, that the queue isn't slowed until `MaxRejections`, and that a server which rejects everything is then slowed as a broken one is.
- That failing probes and retries share a rate limit, if it allows a request in each `MaxDelay`.
- That new events can't keep a rate limit from retries, halves or older events, in the rhythms that were drawn. That rests on the outbox's own draws, so no wait there has a fixed limit.
- That a bad message is parked, and good ones are retried, while batches keep being rejected or failing.
- The waits behind bad messages at each end of the queue, the limit for a flaky server, the table of memory, and which policies are valid. The other figures above were measured by hand.
- All of the Go code, which includes refusing a result that isn't one of the three, and the order of `Add`'s list.

Simulated services run against a plain log of events, and against servers that crash or limit the rate (tests/). The Go tests use real HTTP, several goroutines and a million events.
