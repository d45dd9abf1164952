# Notes

## Open questions about the spec
- **May a flaky server get a good message parked?** The spec has probes tell a broken server from a rejected message, but a server that fails at random can look just like a bad message. For now it may: see rule 5, and README.md for how often. The message waits for a person like any other. Retrying parked events on a slow timer would mend that, but a bad message would then be sent for ever.
- **How long may many bad messages delay good ones?** A run of them looks like an outage, so probes back off. With the default policy, good messages wait up to half an hour if half of the traffic is bad, and over seven hours if there are 30 bad ones at each end of the queue. A lower `MaxDelay` shortens that. The alternative is to probe with several untried messages for each delay, which a broken server would get too.
- **What ends a parking?** The spec doesn't say. A parked event waits for a person, who retries or skips it. A newer update doesn't replace it until it's retried. A skipped event stops blocking its object but is still counted as parked, since it was neither delivered nor superseded.
- **What if there's no other message to probe with?** Then a bad message can't be told from a broken server, so it's retried for ever, with backoff, and isn't parked until other traffic shows that the server works.
- **Who allows batching and folding?** Each customer's policy does, and both are off by default. Only an update that carries the object's whole state is folded, and only into the update right after it. A deletion doesn't fold the updates before it.
- **What survives a restart?** Nothing in the library. The service already stores the payloads, so it adds its unresolved events again. Counts start from zero, and a parked event is tried afresh.
- **Should the outbox remember delivered objects, or give memory back?** It does neither. An event that's added again after its object's events are resolved is sent again, even after a newer one. Refusing it would take memory for every object ever seen. And a customer keeps the room that its largest backlog took, which shrinking would trade for copying.

## Rules that must always hold
1. An event is never sent while an earlier event about the same object is unresolved.
2. A bad message, parked or not, blocks only its own object: everything else is still delivered, even if the message crashes the server or uses up its rate limit.
3. A creation or a deletion is never folded away, and an update only gives way to a newer update.
4. Every event is counted once, as pending, delivered, superseded or parked.
5. A server's outage doesn't get a good message parked, and nor do as many as `StrikesToPark` of them. A message is parked only after failing alone `StrikesToPark` + 1 times, with a request that began and was accepted between each two. The failures of updates that it replaced don't count.
6. A broken server isn't flooded, and nothing waits without a wake-up time or a request to report.

## Other rules
- A server that asks to be left alone (`Unavailable`) pauses its customer for that long, but for at least `FirstDelay` and at most `MaxDelay`. Nothing is sent to it meanwhile, even if another request succeeds or asks for a shorter pause.
- A request is accepted or fails as a whole, and has no time limit in the library. Its objects are blocked until it's reported.
- There's no order between objects. After a request has `Failed`, probes come from the newest and the oldest end of the queue in turn. The halves of failed batches are at the oldest end.
- If a server has only turned the queue's requests away since its last success, batches stay whole until `MaxDelay` after the first of those reports. Each probe from then on is half the size of the one before, but the first probe is whole however late it comes. What's turned away goes to the back of the queue, except that a failed batch's half stays a half. Those don't wait for `MaxDelay`, and halve from the second probe. A single message that's turned away while there are halves is retried alone, like one that has failed alone.
- While a server fails, it gets at most two requests for each delay: one probe, and one retry of a message that has failed alone. Any success ends those delays, but not a message's own.
- After a retry fails, no other starts until the server has accepted something, or failed a request from the queue, or the queue is empty. `Unavailable` doesn't count, so a bad message can't keep a rate limit to itself.
- Once `Failed` probes have backed off to `MaxDelay`, a retry that's turned away puts off the next probe until the next retry may start, so that the probes can't keep a rate limit to themselves.
- A *last chance*, the retry that would park its message by failing, is never in flight with another retry or with a failed batch's half, and the queue waits for it if it has halves. After one of those has failed, it waits until a later request is accepted, or for `MaxDelay`. The retries that are due after it wait too, except when it's the other line's turn.
- An update that's in flight isn't folded. If it then fails and isn't kept, the update behind it supersedes it, even where it would have been parked. The newer one keeps the delay but starts with no strikes of its own.
- An object's strikes are counted across the updates that replace one another, as if they were one message. Once that count reaches `StrikesToPark`, the next update that's sent is *kept*: from then on nothing supersedes it, even if it's turned away or the policy changes. It's retried until it's delivered, or parked on its own strikes. Newer updates wait behind it, and fold into each other. A delivery, `Retry` or `Skip` clears the count, and `Retry` lets a newer update supersede the parked one.
- Retries come from two lines in turn: messages that have failed alone just once, and the others. Each line goes in the order that it's due, and one goes out of turn only if it's due sooner and the other can't go yet. The first line gets at least every other retry while one of its messages is due. An update counts the failures of those that it replaced.
- A message whose retry finds the server `Unavailable` goes behind those in its line that are due, and keeps its strikes. The first line then sometimes gets an extra turn, so that a rate limit can't always fall on the same line.
- Lowering `StrikesToPark` parks a message that's already at the new limit when it next fails.
- Turning folding on doesn't go back over the events that are already waiting.
- Events behind a parked one are counted as pending. A retried event is pending again, with no strikes.
- Events aren't checked against an object's life, so an update needs no creation, and an object may be created again after its deletion.
- Times are kept in whole microseconds, so `FirstDelay` has to be at least one.
- Customers' and objects' names are any UTF-8 text, compared byte for byte. A customer's counts and policy are kept until the outbox is closed.
