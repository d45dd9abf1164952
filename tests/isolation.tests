// Shows that good messages get past bad ones, on servers where one request affects the next.

import /core/policy { Policy }
import ./server { Server, Traffic, Undelivered, run }

test "a bad message that uses up a rate limit, or crashes the server, doesn't block the rest" {
  server = each(Server { gap: 1s }, Server { downtime: 1s, refuses_while_down: true })
  traffic = Traffic { backlog: 20, interval: 5m, lasts: 24h }
  expect run(Policy {}, server, traffic, id => id == 0) == Undelivered { pending: [], parked: [0] }
}
