// Has the built server mark a locker that joins 200,000 accounts while the checkout keeps sending
// orders, and then try ten rules on a history with twenty requests to mark. It takes several
// minutes, so the gate doesn't run it. After `stet build`:
//
//     export PROGRAM=$PWD/tmp/main PORT=8099 URL=http://127.0.0.1:8099 DATA=$(mktemp -d)
//     stet run slow/public_locker.stet
import tasks
import web
import /test/service {
  Marking, Order, Rule, Scorecard, activate, client, label_fraudulent, mark, run_trial, start, stop,
  submit,
}

const order_count = 200_000

// The scores of an order that's linked to the fraud, and of one that's alone.
const linked = 112
const alone = 2

fn rule(measure: Str, scope: Str, at_least: Int, points: Int) -> Rule {
  Rule { name: "{measure} of {scope} {points}", measure, scope, at_least, points }
}

// The last five have no points, and are only there for their work.
fn ten_rules() -> Scorecard {
  var rules: List<Rule> = [
    rule("accounts", "address", at_least: 2, points: 40),
    rule("accounts", "payment_token", at_least: 2, points: 30),
    rule("fraudulent_orders", "group", at_least: 1, points: 70),
    rule("accounts", "group", at_least: 1, points: 1),
    rule("addresses", "group", at_least: 1, points: 1),
  ]

  for measure in ["orders", "amount_cents", "accounts", "addresses", "honest_orders"] {
    rules.push(rule(measure, "group", at_least: 1, points: 0))
  }

  Scorecard { name: "ten", review_at: 30, decline_at: 70, rules }
}

// Sends an order to the locker from an account of its own, and returns its score.
fn send_to_locker(shop: web.Client, id: Str) -> Int {
  order = Order { id, account: id, amount_cents: 1, address: "Locker 7" }
  sent_at = Clock.monotonic()
  answer = submit(shop, order)
  if Clock.monotonic() - sent_at > 2s { panic("an order waited for over two seconds") }
  answer.score
}

fn mark_locker(public: Bool) {
  if mark(client("ada"), Marking { public, addresses: ["Locker 7"] }) != 1 {
    panic("the locker's mark didn't change")
  }
}

// Sends orders one after another, until a hundred have been scored with the mark.
fn keep_ordering(shop: web.Client, till: Int) {
  var sent = 0, marked = 0
  while marked < 100 {
    score = send_to_locker(shop, "till {till} {sent}")
    sent += 1
    if score == alone {
      marked += 1
    } else if score != linked or marked > 0 {
      panic("the mark didn't take effect all at once")
    }
  }
}

fn main() {
  server = start()
  (shop, analyst) = (client("shop"), client("ada"))
  saved = activate(analyst, ten_rules())
  _ = send_to_locker(shop, "fraud")
  label_fraudulent(client("rex"), "fraud")

  // The mark goes on and off twenty times, and is left off.
  for round in 0..20 {
    _ = tasks.map_index(order_count / 20, max_tasks: 64, i => send_to_locker(shop, "{round} {i}"))
    mark_locker(public: round % 2 == 0)
  }

  // Task 0 is the analyst, and each of the others is a till.
  _ = tasks.map_index(33, max_tasks: 33, task => {
    if task > 0 {
      keep_ordering(shop, till: task)
    } else {
      mark_locker(public: true)
      if send_to_locker(shop, "after") != alone { panic("the answer came before the mark") }
    }

    task
  })

  report = run_trial(analyst, saved)
  if report.trial != report.actual { panic("the trial doesn't match what happened") }
  stop(server)
}
