// Has the built server score an order in a group that's made of many large ones. It takes a minute
// or two, so the gate doesn't run it. After `stet build`:
//
//     export PROGRAM=$PWD/tmp/main PORT=8099 URL=http://127.0.0.1:8099 DATA=$(mktemp -d)
//     stet run slow/joined_groups.stet
import exec
import json
import tasks
import web
import /test/service { Answer, Order, Rule, Scorecard, activate, client, start }

// Each parcel locker gets too many orders to move, and has some in every part of the history.
const locker_count = 75
const order_count = locker_count * 2_001

// Each order has an idempotency key, and there are more than the store allows in a day.
fn submit(shop: web.Client, id: Str, account: Str, locker: Int) -> Answer {
  order = Order { id, account, amount_cents: 1, address: "Locker {locker}", payment_token: account }
  shop.request("/orders", web.Request {
    method: "POST",
    headers: [("idempotency-key", id)],
    body: :json(json.encode(order)),
  }).parse_json<Answer>()
}

// Any value meets these rules, whose windows go from a second to days.
fn hundred_totals() -> Scorecard {
  rules = List.filled_by(100, i => Rule {
    name: "{i}",
    measure: "amount_cents",
    scope: "group",
    within_seconds: 1 + i * i * i,
    at_least: 0,
    points: 1,
  })

  Scorecard { name: "totals", review_at: 1, decline_at: 1, rules }
}

fn main() {
  var server = start()
  shop = client("shop")
  _ = tasks.map_index(
    order_count,
    max_tasks: 64,
    i => submit(shop, "parcel-{i}", account: "buyer {i}", locker: i % locker_count).score,
  )

  for locker in 0..locker_count { _ = submit(shop, "link-{locker}", "roamer", locker) }

  _ = activate(client("ada"), hundred_totals())
  answer = submit(shop, "total", "roamer", locker: 0)
  if answer.rules[99].value != order_count + locker_count + 1 { panic("the total is wrong") }
  if exec.stop(server, :term, 10s) is not :exited(0) { panic("the server didn't stop cleanly") }
}
