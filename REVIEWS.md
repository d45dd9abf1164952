# Reviews

## 2027-01-07, at dd1dc9e
Two bugs. In both, good messages go undelivered for as long as other traffic lasts, and nothing is parked, so nobody is told.

**Tried,** from a Go caller with its own clock, against the release build:
- 4,000 random runs of 2,000 steps against a separate model of order, folding, unparking and counts. They had empty and odd names, extreme IDs and policies, a clock that steps back, and repeated or malformed reports. No wrong answer.
- 30,000 runs with one bad message and traffic that ends, on servers that are slow, crash or limit the rate. No good message was left pending. Then 2,500 with traffic that goes on, which led to bug 1.
- A million events, with up to 100,000 customers, or with no limit on batches or requests: 1 to 11 s. `Close` frees an outbox's memory, though the C allocator may hold on to it.

In the cases below, events are creations of different objects for one customer, a request takes 0.1 s, and the policy is the default, unless they say otherwise. The caller polls after each `Add` and `Report`, and at `WakeAt`.

### Bug 1: behind a rate limit, good messages from a failed batch are never delivered while new events come
**Input.** `MaxBatch` is 100. The server looks at a request only if 5 s have passed since it last looked at one. Otherwise it answers 429 with no Retry-After, which is reported as `Unavailable(0)`. A good event is added every 2 s from 0 s, and one bad one at 30.5 s. A request that the server looks at is `Failed` if it has the bad one, and else `Accepted`.

**Right answer.** Every good message is delivered, and the bad one is parked. That's NOTES.md's rule 2, and README.md says that probes and retries share a rate limit. The traffic is 2.5% of what the server's batches can carry.

**What it did.** The good events of 34 s and 38 s were still pending after seven days, and so was the bad one, while 302,398 others were delivered. In the first day, the two were sent 25,176 and 14,397 times. They went only once new events stopped. With no bad event, nothing waits over 5 s, and with an exact Retry-After, nothing good waits over 40 s.

It doesn't take exact timing, or a bad message. Of 100 mixes of limits (1 to 10 s), traffic (an event each 0.5 to 12 s) and jitter, 12 had good messages stuck for over five hours. So did 7 with no bad message, and just one request that `Failed`. `Unavailable(time.Second)` gave the same.

### Bug 2: while rejected batches' halves overlap, one bad message is never parked, and holds up good ones
**Input.** `MaxBatch` is 100 and `MaxRequests` is 8. The server answers 413 to a request of over 10 messages, which is reported as `Rejected`, as README.md advises. It accepts the others in 1.4 s. Each second for a day, 20 good events are added before one `Poll`. A bad event, which is always `Failed`, is added at 0.2 s. Three good ones are added at 120.2 s, 180.2 s and 240.2 s, and each is `Failed` on its first attempt only.

**Right answer.** The bad one is parked, and the three are retried within seconds. A bad message blocks only its own object (rule 2), and README.md says that a good one that met a hiccup doesn't wait for the bad ones. The server keeps up: no other message waits over 2.5 s.

**What it did.** The bad one was last tried at 31.7 s. Neither it nor the good ones of 180.2 s and 240.2 s were sent again until the traffic stopped, 24 hours later. With no bad event, all three are delivered in 2.5 s. So they are with `MaxBatch` 10, and the bad one is then parked at 64 s.

The same happened with the default `MaxRequests`, acceptances that took 1.1 to 1.9 s at random, and those four events 0.3 s later. It doesn't take a limit on size, either. With `MaxRequests` 16, the bad event, and a backlog of a million of which 1% were `Rejected`, a good message that `Failed` once waited 35 minutes for its first retry.

### For the owner to decide
These follow the written rules, but could hurt. README.md doesn't warn of the first two.
- **A rate limit with no Retry-After can leave a customer ever further behind.** Take bug 1's server, the default policy, and a good event every 6 s. If just the first request is `Failed`, 4,235 of 14,400 are pending after a day. Without that failure, or with Retry-After, it keeps up.
- **One 429 can cost a good message more than a 500.** With `MaxBatch` 100, 20 bad messages have been rejected for a day, with no other traffic. A good one and another bad one are then rejected as a batch. If the good one's next attempt is `Unavailable`, it waits 3.5 hours. If that's `Failed`, it waits 27 minutes.
- **With `UpdatesUnpark`, an object's last update can stay unsent.** An object got an update every 10 s for five minutes, among other traffic, and all `Failed` but the last. An earlier one was kept, and parked at 27 minutes. A day later, the good one still waited behind it.
- **NOTES.md's two open questions.** A parked creation still blocked its object after a new update. With a parked update, a notice and then a new update, the receiver got the notice without the update before it.
- **Two spells of rejecting can park a lot.** With an event a second, 10 minutes of rejections, one acceptance and one more minute of rejections parked 600 good messages. Each needs its own `Retry`.
- **A message that's `Rejected`, and then crashes the server, can get a good one parked** if the requests during the crash are `Failed`. That was seen with `StrikesToPark` 1 and 2, and not with 5.
- **Settled already, and as described:** a good message between two runs of 30 failing ones waits 7.5 hours, as it does between 1,030 and 30 rejected ones. An old update that's added after a newer one was delivered is sent. A server that asks for an hour's pause is tried every 10 minutes.

## 2027-01-07, a second review, at c48cc3a
Two more bugs, both with batching on. The code hasn't changed since the review above, so its bugs stand, and these are numbered after them. The cases have the same defaults as its cases.

**Tried,** from a Go module of its own, against the release build:
- 12,000 runs of six hours, with one bad message and traffic that goes on. They mixed `PerMessage`, folding, slow failures and `SetPolicy` at any moment. The servers crashed, took one request at a time, failed large batches, or limited requests or messages with a Retry-After. No good message was parked, and the bad one always was. In two runs, where large batches took 30 s to fail, good ones waited over three hours.
- Ten outboxes at once, each shared by four goroutines and closed while in use, 200 times. Ten million events with every kind of report, in a steady 8 MB. `Retry` or `Skip` of 990,000 parked events, in under 1 s. Nothing wrong.
- The sample dispatcher over real HTTP, with redirects, cut connections, a server that hangs, 429 and 503.

### Bug 3: one spell of rejecting everything parks good messages, if it begins partway through a batch
**Input.** `MaxBatch` is 100, and 400 good events are added before the first `Poll`. The server handles a request's messages in order, one each millisecond, and each report is `PerMessage`. It rejects every message that it handles from 0.05 s to 60 s, and accepts all others. So each of the first four reports has 50 `Accepted` and then 50 `Rejected`.

**Right answer.** Nothing is parked, and all 400 are delivered. NOTES.md's rule 5 and README.md both say that one spell, however long, can't by itself park a good message.

**What it did.** By 6.1 s, 200 good messages were parked, and each needs its own `Retry`. It's the same with `StrikesToPark` 1,000, and a spell that ended at 1.2 s parked four. If the spell begins at 0 s, none is parked, and all are delivered in 75 s.

Two of the owner's rules meet here. The ticket on rejections (54bfa10) has rule 5's promise under "Must hold". But it also takes an accepted message in the report that first rejected one as showing that the server works, and the program follows that. The proved rule "Outages" doesn't cover this input, since it takes a server to be up or down for a whole request, and README.md doesn't say so.

### Bug 4: good messages at the very front of the queue wait for hours, for bad ones that came after them
**Input.** `MaxBatch` is 100. Ten good events and then 90 bad ones are added before the first `Poll`, and no more come. A request is `Failed` if it has a bad one, and else `Accepted`.

**Right answer.** The good ones are delivered within the first few probes. README.md says that probes "come from each end of the queue in turn", so that a good message "can wait two `MaxDelay`s for each bad one ahead of it". These have none ahead of them. With `MaxBatch` 1, they're delivered in 0.3 s.

**What it did.** After the first batch, none of the ten was sent again for 5 hours and 17 minutes, and nothing was parked. With a new good event each hour, the longest wait was still 79 minutes. Good messages at the very end of the queue wait too:

| Added, in order | `MaxBatch` | The last good one is delivered after | With `MaxBatch` 1 |
|-|-:|-:|-:|
| 10 good, 90 bad | 100 | 5.3 hours | 0.3 s |
| 100 good, 900 bad | 1,000 | 65 hours | 2.5 s |
| 90 bad, 10 good | 100 | 10 hours | 2.5 s |
| 350 bad, 50 good | 100 | 57 hours | 15 s |

The last two are within README.md's bound, but they have no bad message behind them.

### For the owner to decide
These follow the written rules, but could hurt, and README.md doesn't warn of them.
- **After a short spell of rejections, `PerMessage` recovers far more slowly than `Rejected`, and holds up new events.** With `MaxBatch` 100 and a backlog of 100,000, a server rejected everything for 30 s. Reported as `PerMessage`, it took 101,010 requests and 42 minutes to clear, and a new event at minute 2 waited 40 minutes, though README.md says that a rejected message "doesn't slow the queue". Reported as `Rejected`, it took 2,623 requests and 73 s.
- **A few bad messages that time out can put a customer hours behind, and batching makes it worse.** Ten events came each second, and every 200th made its request fail after 10 s, which is the sample dispatcher's timeout. With `MaxBatch` 100, 72,436 were pending after a day, good ones waited up to two hours, and just 156 of the 4,320 bad ones were parked. With `MaxBatch` 1, those figures were 1,333, 22 minutes and 2,987. With `MaxRequests` 8, no good one waited four minutes.
- **The sample dispatcher ignores Retry-After on a 503,** and reports `Failed`. A server that asked for 120 s got 16 requests in 20 s, against four with a 429. Some gateways answer 503 for a rate limit. Simulated at one request a second, that parked 21 of 100 good events that were added at once, and took 4.5 hours. As a 429, all were delivered in two minutes.
- **The limit for a flaky server doesn't hold if it rejects.** With an event a second for three hours, and a tenth of the requests `Rejected` at random, 97 good messages were parked. As `Failed`, none was.
