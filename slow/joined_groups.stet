// Has the built server score an order in a group that's made of many large ones. It takes a minute
// or two, so the gate doesn't run it. After `stet build`:
//
//     export PROGRAM=$PWD/tmp/main PORT=8099 URL=http://127.0.0.1:8099 DATA=$(mktemp -d)
//     stet run slow/joined_groups.stet
import tasks
import web
import /test/service {
  Answer, Order, Scorecard, activate, client, hundred_rules, start, stop, submit,
}

// Each parcel locker gets too many orders to move, and has some in every part of the history.
const locker_count = 75
const order_count = locker_count * 2_001

// Each order has an idempotency key, and there are more than the store allows in a day.
fn send_parcel(shop: web.Client, id: Str, account: Str, locker: Int) -> Answer {
  order = Order { id, account, amount_cents: 1, address: "Locker {locker}", payment_token: account }
  submit(shop, order, key: id)
}

// Any value meets these rules, whose windows go from a second to days.
fn hundred_totals() -> Scorecard {
  rules = hundred_rules(["amount_cents"], (i, rule) => rule.within_seconds = 1 + i * i * i)
  Scorecard { name: "totals", review_at: 1, decline_at: 1, rules }
}

fn main() {
  server = start()
  shop = client("shop")
  _ = tasks.map_index(
    order_count,
    max_tasks: 64,
    i => send_parcel(shop, "parcel-{i}", account: "buyer {i}", locker: i % locker_count).score,
  )

  for locker in 0..locker_count { _ = send_parcel(shop, "link-{locker}", "roamer", locker) }

  _ = activate(client("ada"), hundred_totals())
  answer = send_parcel(shop, "total", "roamer", locker: 0)
  if answer.rules[99].value != order_count + locker_count + 1 { panic("the total is wrong") }
  stop(server)
}
