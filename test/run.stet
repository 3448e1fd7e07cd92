// Runs the built server through an attack, with the largest scorecard and orders that it takes.
// PROGRAM is the server's path, and URL is the address that it will listen on.
import exec
import json
import settings
import tasks
import web

// Each of two accounts gets half, which is too many to move when they're linked.
const order_count = 5_000
const max_cents = 100_000_000_000

const measures: List<Text> = [
  "orders", "amount_cents", "accounts", "payment_tokens", "fraudulent_orders",
]

fn token_of(role: Str) -> Text { "{role}-secret-0123456789" }

fn start() -> exec.Child {
  program = settings.program("PROGRAM") else panic("PROGRAM isn't set")
  options = exec.Start {
    output: :pipe,
    overrides: exec.any_environment(),
    settings: [
      exec.EnvVar { name: "CHECKOUT_TOKENS", value: "shop:shop-secret-0123456789" },
      exec.EnvVar { name: "ANALYST_TOKENS", value: "ada:ada-secret-0123456789" },
      exec.EnvVar { name: "REVIEWER_TOKENS", value: "rex:rex-secret-0123456789" },
    ],
  }

  :started(server) = exec.start(program, options) else panic("the server didn't start")
  if Exec.stream(server, :output)?.next() is none { panic("the server didn't start") }
  server
}

fn client(name: Str) -> web.Client {
  url = settings.url("URL") else panic("URL isn't set")
  web.Client { site: web.site(url), auth: web.bearer_from_secret(token_of(name), url) }
}

fn longest(name: Str) -> Text { name.pad_end(200, 'x') }

data Rule is json.Json {
  name: Text,
  measure: Text,
  scope: Text,
  within_seconds: Int,
  at_least: Int,
  points: Int,
}

data Scorecard is json.Json { name: Text, review_at: Int, decline_at: Int, rules: List<Rule> }
data Version is json.Json { version: Int }
data Finding is json.Json { verdict: Text }

data Order is json.Json {
  id: Text,
  account: Text,
  amount_cents: Int,
  address: Text,
  payment_token: Text,
}

data Hit { value: Int, points: Int }
data Answer is json.Json { outcome: Text, score: Int, rules: List<Hit> }

data Outcomes { accept: Int, review: Int, decline: Int }
data Tally { caught: Int, missed: Int, wrongly_stopped: Int, unlabeled: Outcomes }
data Report is json.Json { orders: Int, trial: Tally, actual: Tally }

fn largest_scorecard() -> Scorecard {
  rules = List.filled_by(100, i => Rule {
    name: longest("{i}"),
    measure: measures[i % measures.size],
    scope: "group",
    within_seconds: 3_155_760_000,
    at_least: 1 + i / measures.size * 100,
    points: 1_000_000,
  })

  Scorecard { name: longest("card"), review_at: 30_000_000, decline_at: 50_000_000, rules }
}

fn submit(shop: web.Client, id: Str, account: Int, token: Int) -> Answer {
  order = Order {
    id: longest(id),
    account: longest("{account}"),
    amount_cents: max_cents,
    address: "{id} ".pad_end(1000, 'x'),
    payment_token: longest("{token}"),
  }

  shop.post_json<Answer>("/orders", json.encode(order))
}

fn main() {
  var server = start()
  (shop, analyst, reviewer) = (client("shop"), client("ada"), client("rex"))
  saved = analyst.post_json<Version>("/scorecards", json.encode(largest_scorecard()))
  _ = analyst.request("/active-scorecard", web.Request {
    method: "PUT",
    body: :json(json.encode(saved)),
  })

  _ = tasks.map_index(
    order_count,
    max_tasks: 32,
    i => submit(shop, "{i}", account: i % 2, token: i).score,
  )
  finding = web.Request {
    method: "PUT",
    body: :json(json.encode(Finding { verdict: "fraudulent" })),
  }

  _ = reviewer.request("/orders/{longest("{order_count - 1}")}/label", finding)

  // All of that is really on the disk, and one order joins the two accounts.
  _ = exec.stop(server, :kill, 0s)
  server = start()
  link = submit(shop, "link", account: 0, token: 1)
  total = order_count + 1
  if link.rules[..5].map(hit => hit.value) != [total, total * max_cents, 2, order_count, 1] {
    panic("the joined group's counts are wrong")
  }

  if submit(shop, "link", account: 0, token: 1) != link { panic("a repeat got another answer") }

  report = analyst.get_json<Report>("/scorecards/{saved.version}/trial")
  if report.orders != total or report.trial.caught != 1 or report.trial != report.actual {
    panic("the trial doesn't match what happened")
  }

  if exec.stop(server, :term, 10s) is not :exited(0) { panic("the server didn't stop cleanly") }
}
