// Starts the built server and talks to it, for the scripts.
// PROGRAM is the server's path, and URL is the address that it will listen on.
import exec
import json
import settings
import web

fn token_of(role: Str) -> Text { "{role}-secret-0123456789" }

pub fn start() -> exec.Child {
  program = settings.program("PROGRAM") else panic("PROGRAM isn't set")
  options = exec.Start {
    output: :pipe,
    overrides: exec.any_environment(),
    settings: [
      exec.EnvVar { name: "CHECKOUT_TOKENS", value: "shop:shop-secret-0123456789" },
      exec.EnvVar { name: "ANALYST_TOKENS", value: "ada:ada-secret-0123456789" },
      exec.EnvVar { name: "REVIEWER_TOKENS", value: "rex:rex-secret-0123456789" },
    ],
  }

  :started(server) = exec.start(program, options) else panic("the server didn't start")
  if Exec.stream(server, :output)?.next() is none { panic("the server didn't start") }
  server
}

pub fn stop(server: exec.Child) {
  if exec.stop(server, :term, 10s) is not :exited(0) { panic("the server didn't stop cleanly") }
}

pub fn kill(server: exec.Child) { _ = exec.stop(server, :kill, 0s) }

pub fn client(name: Str) -> web.Client {
  url = settings.url("URL") else panic("URL isn't set")
  web.Client { site: web.site(url), auth: web.bearer_from_secret(token_of(name), url) }
}

pub data Rule is json.Json {
  name: Text,
  measure: Text,
  scope: Text,
  within_seconds: Int? = none,
  at_least: Int,
  points: Int,
}

// As many rules as a scorecard may have. They're all about the group, and take the measures in
// turn. `adjust` is given each one with its index, to set its window, bound or points.
pub fn hundred_rules(measures: [Str], adjust: fn(Int, edit Rule)) -> List<Rule> {
  List.filled_by(100, i => {
    var rule = Rule {
      name: "{i}",
      measure: measures[i % measures.size],
      scope: "group",
      at_least: 0,
      points: 1,
    }

    adjust(i, edit rule)
    rule
  })
}

pub data Scorecard is json.Json { name: Text, review_at: Int, decline_at: Int, rules: List<Rule> }
pub data Version is json.Json { version: Int }

pub data Order is json.Json {
  id: Text,
  account: Text,
  amount_cents: Int,
  address: Text,
  payment_token: Text? = none,
}

pub data Hit { value: Int, points: Int }
pub data Answer is json.Json { outcome: Text, score: Int, rules: List<Hit> }

// `key` is an idempotency-key header.
pub fn submit(shop: web.Client, order: Order, key: Str? = none) -> Answer {
  var headers = List<(Str, Str)>()
  if key is some(text) { headers.push(("idempotency-key", text)) }
  request = web.Request { method: "POST", headers, body: :json(json.encode(order)) }
  shop.request("/orders", request).parse_json<Answer>()
}

pub fn add_scorecard(analyst: web.Client, card: Scorecard) -> Version {
  analyst.post_json<Version>("/scorecards", json.encode(card))
}

pub fn activate(analyst: web.Client, card: Scorecard) -> Version {
  saved = add_scorecard(analyst, card)
  _ = analyst.request("/active-scorecard", web.Request {
    method: "PUT",
    body: :json(json.encode(saved)),
  })

  saved
}

data Finding is json.Json { verdict: Text }

pub fn label_fraudulent(reviewer: web.Client, id: Str) {
  _ = reviewer.request("/orders/{id}/label", web.Request {
    method: "PUT",
    body: :json(json.encode(Finding { verdict: "fraudulent" })),
  })
}

pub data Marking is json.Json {
  public: Bool,
  addresses: List<Text> = [],
  payment_tokens: List<Text> = [],
}

data Changed is json.Json { changed: Int }

// Returns how many details changed.
pub fn mark(analyst: web.Client, marking: Marking) -> Int {
  request = web.Request { method: "POST", body: :json(json.encode(marking)), timeout: 10m }
  analyst.request("/public-details", request).parse_json<Changed>().changed
}

pub data Outcomes { accept: Int, review: Int, decline: Int }
pub data Tally { caught: Int, missed: Int, wrongly_stopped: Int, unlabeled: Outcomes }
pub data Report is json.Json { orders: Int, trial: Tally, actual: Tally }

pub fn run_trial(analyst: web.Client, card: Version) -> Report {
  request = web.Request { timeout: 10m }
  analyst.request("/scorecards/{card.version}/trial", request).parse_json<Report>()
}
