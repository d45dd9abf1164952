# Notes

## Rules that must always hold
1. An event is never sent while an earlier event about the same object is unresolved.
2. A bad message, whether it fails, is rejected or is parked, blocks only its own object: a working server gets every good message in the end, even if the bad one crashes the server or uses up its rate limit. New events can't put that off for ever.
3. A creation, a deletion or a notice is never folded away, even while it's parked, and an update only gives way to an update right after it.
4. Every event is counted once, as pending, delivered, superseded or parked.
5. A server's outage doesn't get a good message parked, and nor do as many as `StrikesToPark` of them, if they're reported as `Failed` or `Unavailable`. One spell of rejecting everything, however long, can't by itself park one, even if it begins or ends partway through a request.
6. No message is parked on one answer. It has to fail alone `StrikesToPark` + 1 times, with a request that began and succeeded between each two, or be rejected again after the server has been shown to work. The failures and rejections of updates that it replaced don't count.
7. A broken server isn't flooded, and nor is one that rejects everything, after `MaxRejections`. Nothing waits without a wake-up time or a request to report.
8. A report delivers just the messages that it says were accepted, and those are never sent again.
9. Each event that's superseded is named once, by the call that superseded it, and is never sent afterwards.

## Other rules
These add to README.md, and use its terms.

### Events and policies
- Events aren't checked against an object's life, so an update needs no creation, and an object may be created again after its deletion.
- Events behind a parked one are counted as pending, and so is a parked one after `Retry`.
- Customers' and objects' names are any UTF-8 text, compared byte for byte. A customer's counts and policy last until the outbox is closed.
- After a restart, counts start from zero, and a parked event is tried afresh.
- A request has no time limit in the library. Its objects are blocked until it's reported.
- Times are in whole microseconds, so `FirstDelay` has to be at least one.
- Lowering `StrikesToPark` parks a message that's already at the new limit when it next fails.

### The queue
- There's no order between objects. The halves of failed or rejected batches count as older than the rest of the queue, and their messages stay in order, even if a half is turned away.
- What's turned away goes to the back of the queue, or to the front one time in eight, by a draw. But a half stays a half, and a single message that was sent while there were halves is retried alone, like one that has failed alone.
- While a server only turns the queue's requests away, the `MaxDelay` for which batches stay whole runs from the first of those reports. Each probe from then on is half the size of the one before, but the first probe is whole however late it comes. Halves don't wait for `MaxDelay`, and halve from the second probe.

### Delays
- While a server fails, it gets at most two requests for each delay: one probe and one retry. Any success ends those delays, but not a message's own.
- Until `MaxRejections` is reached, a rejected request from the queue ends the queue's probing and delay, but not the retries' delay. Rejected retries don't count toward that limit.
- A message's rejection counts as failing alone: for its delay, its line, its strikes and its object's strikes. A rejected retry slows the retries in each way that a failed one does, even if a newer update saves it from being parked. One that parks its message neither slows them nor ends their delay, so a run of those goes ahead of the queue.

### Sharing a rate limit
- Retries and new events share a rate limit even if it's too tight for both, as the owner has settled.
- After a retry fails, no other starts until the server has accepted something, or failed or rejected a request from the queue, or the queue is empty. `Unavailable` doesn't count.
- While the queue waits for two retries in every three, which two is drawn afresh at each success.
- After one of the queue's requests is turned away, the queue waits for the result of its next, even if another request succeeds meanwhile.
- Once `Failed` probes have backed off to `MaxDelay`, a retry that's turned away puts off the next probe until the next retry may start.

### The order of retries
- Retries come from two lines in turn: messages that have failed alone just once, and the others. An update counts the failures of those that it replaced. Each line goes in the order that it's due, and one goes out of turn only if it's due sooner and the other can't go yet.
- A retry that's turned away goes behind those in its line that are due, and loses no strikes. The first line then sometimes gets an extra turn, by a draw.

### Last chances
- A *last chance* is the retry that would park its message if it `Failed`. One that only a rejection would park isn't a last chance.
- It's never in flight with another retry or with a half, and the queue waits for it if it has halves.
- After a retry has failed, or any message of a half, a last chance waits until a later request is accepted, or for `MaxDelay`. A rejected half doesn't make it wait. The retries that are due after it wait too, except when it's the other line's turn.
- Once a report finds a last chance due while there are halves, they go one at a time until it has been reported. That doesn't happen again for nine times as long as it lasted, or for `MaxDelay` if that's less.

### Failing updates and freed objects
- If an update fails and isn't kept, the update behind it supersedes it, even where it would have been parked. The newer one takes over its delay.
- An object's strikes are counted across the updates that replace one another, as if they were one message. Updates behind a kept one fold into each other.
- An object that's freed by an update, `Retry` or `Skip` starts afresh at the back of the queue, and the customer's pause, delays and count of rejections stay as they are. Its events that were waiting go first.
- `Retry` lets a waiting update supersede the parked one, even without `UpdatesUnpark`. A skipped event is never superseded.
