// Has the built server try a hundred rules about the group on 200,000 orders, before and after
// eight small lockers are marked. It takes several minutes, so the gate doesn't run it. After
// `stet build`:
//
//     export PROGRAM=$PWD/tmp/main PORT=8099 URL=http://127.0.0.1:8099 DATA=$(mktemp -d)
//     stet run slow/marked_lockers.stet
import tasks
import /test/service {
  Marking, Order, Scorecard, Version, add_scorecard, client, hundred_rules, mark, run_trial, start,
  stop, submit,
}

const order_count = 200_000

const measures: List<Text> = [
  "orders", "amount_cents", "accounts", "addresses", "payment_tokens", "honest_orders",
  "fraudulent_orders", "declined_orders",
]

fn draft_scorecard() -> Scorecard {
  rules = hundred_rules(measures, (i, rule) => {
    rule.within_seconds = 3_600 * (i + 1)
    rule.at_least = 2
  })

  Scorecard { name: "hundred", review_at: 30, decline_at: 70, rules }
}

fn strangers_order(id: Str, address: Str) -> Order {
  Order { id, account: id, amount_cents: 100, address, payment_token: id }
}

// Returns the quickest of three.
fn time_trial(draft: Version, accepted: Int) -> Duration {
  times = List.filled_by(3, _ => {
    began = Clock.monotonic()
    counts = run_trial(client("ada"), draft).trial.unlabeled
    if counts.review != 392 or counts.accept != accepted { panic("the trial's counts are wrong") }
    Clock.monotonic() - began
  })

  times.sorted()[0]
}

fn main() {
  server = start()
  (shop, analyst) = (client("shop"), client("ada"))
  draft = add_scorecard(analyst, draft_scorecard())
  _ = tasks.map_index(order_count, max_tasks: 64, i => {
    address = if i % 500 == 0 { "Locker {i / 500 % 8 + 1}" } else { "{i} High St" }
    submit(shop, strangers_order("{i}", address)).score
  })

  before = time_trial(draft, accepted: 199_608)
  for n in 1..=8 {
    marking = Marking { public: true, addresses: ["Locker {n}"] }
    if mark(analyst, marking) != 1 { panic("the locker wasn't marked") }
    _ = submit(shop, strangers_order("after {n}", "Locker {n}"))
  }

  after = time_trial(draft, accepted: 199_616)
  Console.print("the trial took {before}, and {after} after the requests")
  if after > before + before / 2 { panic("the requests slowed the trial") }
  stop(server)
}
