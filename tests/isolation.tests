// Shows that good messages get past bad ones, on servers where one request affects the next.

import random
import /core/policy { Policy }
import ./draws { Policies, between, pick, random_policy }
import ./server { RateLimit, Server, Traffic, Undelivered, run }

const policies = Policies {
  max_batch: [1, 1, 2, 5, 20, 100],
  max_requests: between(1, 4),
  strikes_to_park: between(1, 5),
  max_delay: [2m],
}

// The server limits the rate, or crashes on a bad message, for less than the longest delay.
fn random_server(edit rng: random.Rng) -> Server {
  latencies = List.filled_by(1 + rng.below(3), _ => pick(edit rng, [1ms, 50ms, 300ms, 3s]))
  spell = pick(edit rng, [200ms, 1s, 5s, 20s, 1m])
  if rng.chance(0.5) {
    Server { latencies, limit: RateLimit { gap: spell, says_when: rng.chance(0.5) } }
  } else {
    Server { latencies, downtime: spell, refuses_while_down: rng.chance(0.5) }
  }
}

// New events come slowly enough for the server to take them one by one.
fn random_traffic(edit rng: random.Rng, server: Server) -> Traffic {
  interval = (server.limit.gap + 3s) * pick(edit rng, [3, 10, 100])
  Traffic { backlog: 1 + rng.below(100), interval, lasts: 48h }
}

test "a bad message that uses up a rate limit, or crashes the server, doesn't block the rest" {
  limit = RateLimit { gap: 1s, says_when: true }
  server = each(Server { limit }, Server { downtime: 1s, refuses_while_down: true })
  traffic = Traffic { backlog: 20, interval: 5m, lasts: 24h }
  expect run(Policy {}, server, traffic, id => id == 0) == Undelivered { pending: [], parked: [0] }
}

test "whatever a bad message does to its server, it's parked and the rest delivered" (seed: u32) {
  var rng = random.new(seed)
  policy = random_policy(edit rng, policies)
  server = random_server(edit rng)
  traffic = random_traffic(edit rng, server)
  bad = rng.below(traffic.backlog)
  expect run(policy, server, traffic, id => id == bad) == Undelivered { pending: [], parked: [bad] }
}

test "if the server says which message is bad, it's parked and the rest delivered" (seed: u32) {
  check_one_named_message(seed)
}

test "a half that's partly accepted, and crashes the server, doesn't get others parked" {
  check_one_named_message(4_082_043_692)
}

fn check_one_named_message(seed: u32) {
  var rng = random.new(seed)
  policy = random_policy(edit rng, Policies { ..policies, max_rejections: [0, 3, 1000] })
  var server = random_server(edit rng)
  server.says_which = List.filled_by(1 + rng.below(3), _ => rng.chance(0.5))
  server.rejects = server.downtime == 0s and rng.chance(0.8)  // A crash isn't a rejection.
  traffic = random_traffic(edit rng, server)
  bad = rng.below(traffic.backlog)
  expect run(policy, server, traffic, id => id == bad) == Undelivered { pending: [], parked: [bad] }
}

test "a working server gets every good message, however many bad ones there are" (seed: u32) {
  var rng = random.new(seed)
  policy = random_policy(edit rng, policies)
  traffic = Traffic { backlog: 1 + rng.below(30), interval: 1m, lasts: 4h }
  share = pick(edit rng, [0.1, 0.5, 0.9])
  good = List.filled_by(traffic.backlog, id => id).filter(_ => rng.chance(share))
  left = run(policy, Server {}, traffic, id => not good.has(id))
  expect good.filter(id => left.pending.has(id) or left.parked.has(id)) == []
}

test "a server that rejects bad messages gets every good one, however few they are" (seed: u32) {
  var rng = random.new(seed)
  policy = random_policy(edit rng, Policies { ..policies, max_rejections: [0, 3, 1000] })
  server = Server { rejects: true, says_which: List.filled_by(2, _ => rng.chance(0.5)) }
  traffic = Traffic { backlog: 1 + rng.below(30), interval: 1m, lasts: 4h }
  share = pick(edit rng, [0.1, 0.5, 0.9])
  good = List.filled_by(traffic.backlog, id => id).filter(_ => rng.chance(share))
  left = run(policy, server, traffic, id => not good.has(id))
  expect good.filter(id => left.pending.has(id) or left.parked.has(id)) == []
}

test "a bad message is found, though the server is down whenever it's the probe" {
  policy = Policy { max_batch: 2, max_requests: 1, strikes_to_park: 4, max_delay: 2m }
  server = Server { latencies: [3s], downtime: 1m, refuses_while_down: true }
  traffic = Traffic { backlog: 13, interval: 30s, lasts: 48h }
  expect run(policy, server, traffic, id => id == 4) == Undelivered { pending: [], parked: [4] }
}

test "a message that crashes the server for half a second doesn't get others parked" {
  traffic = Traffic { backlog: 20, interval: 1s, lasts: 1h }
  expect run(Policy {}, Server { downtime: 500ms }, traffic, id => id == 0)
    == Undelivered { pending: [], parked: [0] }
}
