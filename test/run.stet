// Runs the built server through an attack, with the largest scorecard, orders and request to mark
// that it takes.
import tasks
import ./service {
  Marking, Order, Scorecard, activate, client, hundred_rules, kill, label_fraudulent, mark,
  run_trial, start, stop, submit,
}

// Each of two accounts gets half, which is too many to move when they're linked.
const order_count = 5_000
const max_cents = 100_000_000_000

const measures: List<Text> = [
  "orders", "amount_cents", "accounts", "payment_tokens", "fraudulent_orders", "declined_orders",
]

fn longest(name: Str) -> Text { name.pad_end(200, 'x') }

fn largest_scorecard() -> Scorecard {
  rules = hundred_rules(measures, (i, rule) => {
    rule.name = longest(rule.name)
    rule.within_seconds = 3_155_760_000
    rule.at_least = 1 + i / measures.size * 100
    rule.points = 1_000_000
  })

  Scorecard { name: longest("card"), review_at: 30_000_000, decline_at: 50_000_000, rules }
}

fn largest_order(id: Str, account: Int, token: Int) -> Order {
  Order {
    id: longest(id),
    account: longest("{account}"),
    amount_cents: max_cents,
    address: "{id} ".pad_end(1000, 'x'),
    payment_token: longest("{token}"),
  }
}

fn main() {
  var server = start()
  (shop, analyst, reviewer) = (client("shop"), client("ada"), client("rex"))
  saved = activate(analyst, largest_scorecard())

  outcomes = tasks.map_index(
    order_count,
    max_tasks: 32,
    i => submit(shop, largest_order("{i}", account: i % 2, token: i)).outcome,
  )

  declined = List.filled_by(order_count, i => i).filter(i => outcomes[i] == "decline")
  if not (0 < declined.size < order_count) { panic("some orders should be declined, and not all") }
  label_fraudulent(reviewer, longest("{order_count - 1}"))

  // All of that is really on the disk, and one order joins the two accounts.
  kill(server)
  server = start()
  link = submit(shop, largest_order("link", account: 0, token: 1))
  total = order_count + 1
  if link.rules[..5].map(hit => hit.value) != [total, total * max_cents, 2, order_count, 1] {
    panic("the joined group's counts are wrong")
  }

  if link.rules[5].value != declined.size { panic("the joined group's declines are wrong") }
  if submit(shop, largest_order("link", account: 0, token: 1)) != link {
    panic("a repeat got another answer")
  }

  // These take six bytes for each of their own in JSON. The token splits the group again.
  addresses = List.filled_by(999, i => "{i}".pad_end(1000, '\u{1}'))
  marking = Marking { public: true, addresses, payment_tokens: [longest("1")] }
  if mark(analyst, marking) != 1_000 { panic("a detail wasn't marked") }

  kill(server)
  server = start()
  split = submit(shop, largest_order("split", account: 1, token: 1))
  half = order_count / 2
  if split.rules[..5].map(hit => hit.value) != [half + 1, (half + 1) * max_cents, 1, half, 1] {
    panic("the split group's counts are wrong")
  }

  if split.rules[5].value != declined.count(i => i % 2 == 1) {
    panic("the split group's declines are wrong")
  }

  report = run_trial(analyst, saved)
  if report.orders != total + 1 or report.trial.caught != 1 or report.trial != report.actual {
    panic("the trial doesn't match what happened")
  }

  stop(server)
}
