# Notes

## Open questions about the spec
- **Who should wait when a rate limit is too tight for both the retries and the new events?** For now they share it, since new events mustn't put a good message off for ever. So with many bad messages, the whole customer falls behind. README.md has a figure.

## Rules that must always hold
1. An event is never sent while an earlier event about the same object is unresolved.
2. A bad message, whether it fails, is rejected or is parked, blocks only its own object: a working server gets every good message in the end, even if the bad one crashes the server or uses up its rate limit. New events can't put that off for ever.
3. A creation, a deletion or a notice is never folded away, even while it's parked, and an update only gives way to an update right after it.
4. Every event is counted once, as pending, delivered, superseded or parked.
5. A server's outage doesn't get a good message parked, and nor do as many as `StrikesToPark` of them, if they're reported as `Failed` or `Unavailable`. One spell of rejecting everything, however long, can't by itself park one, even if it begins or ends partway through a request.
6. No message is parked on one answer. It has to fail alone `StrikesToPark` + 1 times, with a request that began and succeeded between each two, or be rejected again after the server has been shown to work. The failures and rejections of updates that it replaced don't count.
7. A broken server isn't flooded, and nor is one that rejects everything, after `MaxRejections`. Nothing waits without a wake-up time or a request to report.
8. A report delivers just the messages that it says were accepted, and those are never sent again.
9. Each event that's superseded is named once, by the call that superseded it, and is never sent afterwards.

## Other rules
The owner has settled these:
- A flaky server may get a good message parked, within README.md's limit.
- A parked event waits for a person, with no timer, until it's retried or skipped. A newer update doesn't replace it until it's retried, except under `UpdatesUnpark`. A skipped event stops blocking its object but is still counted as parked.
- A run of messages that are reported as `Failed` may slow the probes as an outage does. README.md says how long good ones can then wait.
- A message that has only `Failed` takes its turn among the rejected ones, within README.md's limit.
- While only bad messages arrive, and each crashes the server or uses up its rate limit, it doesn't count as working. README.md gives that limit.
- A bad message with no other traffic is retried for ever, with backoff. It isn't parked until other traffic shows that the server works.
- A second bad message's first attempt may spoil a last chance.
- Each customer's policy allows batching and folding, and both are off by default. Only an update that carries the object's whole state is folded, and only into the update right after it. A deletion doesn't fold the updates before it.
- Nothing in the library survives a restart, so the service adds its unresolved events again. Counts start from zero, and a parked event is tried afresh.
- The outbox doesn't remember delivered objects. An event that's added again after its object's events are resolved is sent again, even after a newer one.
- A customer keeps the memory that its largest backlog took.

And in detail:
- A server that asks to be left alone (`Unavailable`) pauses its customer for that long, but for at least `FirstDelay` and at most `MaxDelay`. Nothing is sent to it meanwhile, even if another request succeeds or asks for a shorter pause.
- A request has no time limit in the library. Its objects are blocked until it's reported.
- There's no order between objects. After a request has `Failed`, probes come from the newest and the oldest end of the queue in turn. The halves of failed batches are older than the rest, and their messages keep the order that they had, even if a half is turned away.
- If a server has only turned the queue's requests away since its probing last ended, batches stay whole until `MaxDelay` after the first of those reports. Each probe from then on is half the size of the one before, but the first probe is whole however late it comes. What's turned away goes to the back of the queue, or to the front one time in eight, by a draw, except that a failed batch's half stays a half. Those don't wait for `MaxDelay`, and halve from the second probe. A single message that's turned away while there are halves is retried alone, like one that has failed alone.
- While a server fails, it gets at most two requests for each delay: one probe, and one retry of a message that has failed alone. Any success ends those delays, but not a message's own.
- After a retry fails, no other starts until the server has accepted something, or failed or rejected a request from the queue, or the queue is empty. `Unavailable` doesn't count, so a bad message can't keep a rate limit to itself.
- If a retry is turned away and another request is then accepted, the queue waits for two retries in every three, until the server looks at one. Which two is drawn afresh at each success. After one of the queue's requests is turned away, it waits for the result of its next, even if another request succeeds meanwhile. So new events can't keep a rate limit to themselves.
- Once `Failed` probes have backed off to `MaxDelay`, a retry that's turned away puts off the next probe until the next retry may start, so that the probes can't keep a rate limit to themselves.
- A *last chance*, the retry that would park its message by failing, is never in flight with another retry or with a failed batch's half, and the queue waits for it if it has halves. After one of those has failed, it waits until a later request is accepted, or for `MaxDelay`. The retries that are due after it wait too, except when it's the other line's turn.
- Once a report finds a last chance due while there are halves, they go one at a time until it has been reported. That doesn't happen again for nine times as long as it lasted, or for `MaxDelay` if that's less.
- An update that's in flight isn't folded. If it then fails and isn't kept, the update behind it supersedes it, even where it would have been parked. The newer one keeps the delay but starts with no strikes of its own.
- An object's strikes are counted across the updates that replace one another, as if they were one message. Once that count reaches `StrikesToPark`, the next update that's sent is *kept*: from then on nothing supersedes it until it's parked, even if it's turned away or the policy changes. It's retried until it's delivered, or parked on its own strikes. Newer updates wait behind it, and fold into each other. A delivery, `Retry`, `Skip` or an update that frees the object clears the count, and `Retry` lets a newer update supersede the parked one.
- Retries come from two lines in turn: messages that have failed alone just once, and the others. Each line goes in the order that it's due, and one goes out of turn only if it's due sooner and the other can't go yet. The first line gets at least every other retry while one of its messages is due. An update counts the failures of those that it replaced.
- A message whose retry finds the server `Unavailable` goes behind those in its line that are due, and keeps its strikes. The first line then sometimes gets an extra turn, so that a rate limit can't always fall on the same line.
- Lowering `StrikesToPark` parks a message that's already at the new limit when it next fails.
- Turning folding on doesn't go back over the events that are already waiting.
- Events behind a parked one are counted as pending. A retried event is pending again, with no strikes.
- Events aren't checked against an object's life, so an update needs no creation, and an object may be created again after its deletion.
- Times are kept in whole microseconds, so `FirstDelay` has to be at least one.
- Customers' and objects' names are any UTF-8 text, compared byte for byte. A customer's counts and policy are kept until the outbox is closed.

On rejections:
- A batch that's `Rejected` is sent again in halves, like a failed one, and none of its messages is blamed. A single message is *rejected*, which counts as failing alone: for its delay, its line, its strikes and its object's strikes. A rejection is never a success.
- With a result for each message, the accepted ones are delivered, and each of the others is treated as if it had been sent alone. The request is a success if any was accepted, else `Failed` if any failed, else `Rejected`, and that sets the pace. But if any message of a half failed, a last chance waits as it does after a failed half, since that message may have crashed the server. The wrong number of results, or any other result, is refused, and the request stays in flight.
- The server is *shown to work* only by an accepted message in a request that began after the report that first rejected a message, and was reported before the new attempt began. A newer update still supersedes one that isn't kept, and `Retry` clears a message's rejections.
- A retry that only a rejection would park isn't a last chance. One that `Failed` would park too is still kept apart.
- A rejected request from the queue ends the queue's probing and delay, but not the retries' delay or a pause. Once `MaxRejections` of them have been rejected since the last success, further ones slow the queue as `Failed` does. Batches and halves count as one each, and retries don't count. A rejected half doesn't make a last chance wait.
- A rejected retry slows the retries in each way that a failed one does, even if a newer update saves it from being parked. One that parks its message neither slows them nor ends their delay, so a run of those goes ahead of the queue.

On `UpdatesUnpark`:
- It's off by default. It's valid without `FoldsUpdates`, but has an effect only with it.
- With both on, adding an update supersedes the object's parked update if the event right after that is an update, either the new one or one that waits. It's then counted as superseded and can't be retried or skipped. Any other parked event waits for `Retry` or `Skip`. If the new update also folds a waiting update, `Add` lists both, oldest first. Any other events that were waiting stay, and go first.
- The object starts afresh at the back of the queue, with no delay, strikes or rejections. The customer's pause and delays stay as they are.
- An object whose every update is bad is freed as often as it's parked. Each fresh start is a new bad message's first attempt, so it may spoil a last chance.
- A parked update is superseded only as an update is added, or by `Retry`. Turning a setting on frees nothing, and nor does an update that was already waiting when the event was parked, or an `Add` that's refused. A skipped event is never superseded.
