// Each scene in this folder runs the real server on a simulated network, disk and clock. These are
// the steps that they share.
import json
import time
import server/scenarios { Reply, TestClient, anonymous, as_user }
import ../main
import ./rules { Rule }

pub const token_settings: List<Text> = [
  "CHECKOUT_TOKENS=shop:shop-secret-0123456789",
  "ANALYST_TOKENS=ada:ada-secret-0123456789",
  "REVIEWER_TOKENS=rex:rex-secret-0123456789,rae:rae-secret-0123456789",
]

// Runs a scene on a server whose data folder is empty, unless `data` gives one. Without
// `autostart`, the scene has to start it.
pub fn with_server(data: [(Str, [u8])] = [], autostart: Bool = true, scene: fn()) {
  scenarios.run(main.main, autostart: autostart, settings: token_settings, files: data, scene)
}

// `key` is an idempotency-key header, here and below. An empty one isn't sent.
pub fn client(name: Str, key: Str = "") -> TestClient {
  signed_in = as_user(name).with_header("authorization", "Bearer {name}-secret-0123456789")
  signed_in.with_header("idempotency-key", key)
}

// The status of /healthz, or none if the server doesn't answer.
pub fn health() -> Int? {
  if anonymous().get("/healthz").end is :status(code) { code } else { none }
}

// Sends an order. With no `account`, it comes from one of its own, which is named by its id.
pub fn submit(
  id: Str,
  account: Str? = none,
  address: Str? = none,
  token: Str? = none,
  cents: Int = 400,
  key: Str = "",
) -> Reply {
  var order = json.object().put("id", id).put("account", account else id).put("amount_cents", cents)
  if address is some(text) { order = order.put("address", text) }
  if token is some(text) { order = order.put("payment_token", text) }
  client("shop", key).post("/orders", order.finish())
}

// The outcome and the score, and then each listed rule with its value.
pub fn decision_in(reply: Reply) -> Text {
  var summary = "{reply.text_at("outcome")} {reply.int_at("score")}"
  for i in 0..reply.int_at("rules.size") {
    summary.add(", {reply.text_at("rules.{i}.name")} {reply.int_at("rules.{i}.value")}")
  }

  summary
}

pub fn expect_refused(reply: Reply, field: Str) {
  expect reply.status() == 400
  expect reply.text_at("field") == field and reply.text_at("message").starts_with("{field}: ")
}

pub fn received_at(id: Str) -> Text { client("ada").get("/orders/{id}").text_at("received_at") }

pub fn time_of(id: Str) -> Moment { time.parse(received_at(id)) else panic("it's a time") }

pub fn ids_listed(path: Str) -> List<Text> {
  page = client("rex").get(path)
  List.filled_by(Size(page.int_at("items.size")), i => page.text_at("items.{i}.id"))
}

pub fn label(id: Str, verdict: Str, reviewer: Str = "rex", key: Str = "") -> Reply {
  body = json.object().put("verdict", verdict).finish()
  client(reviewer, key).put("/orders/{id.percent_encode()}/label", body)
}

// Saves a scorecard that holds an order at 30 points.
pub fn add_scorecard(
  rules: List<Rule>,
  name: Str = "card",
  decline_at: Int = 70,
  key: Str = "",
) -> Reply {
  card = json.object().put("name", name).put("review_at", 30).put("decline_at", decline_at)
  client("ada", key).post("/scorecards", card.put("rules", rules).finish())
}

pub fn activate(version: Int) -> Reply {
  client("ada").put("/active-scorecard", json.object().put("version", version).finish())
}

pub fn use_rules(rules: List<Rule>) {
  expect activate(add_scorecard(rules).int_at("version")).status() == 200
}

pub fn run_trial(version: Int, query: Str = "") -> Reply {
  client("ada").get("/scorecards/{version}/trial{query}")
}

// Saves these rules as a draft, and runs its trial.
pub fn try_rules(rules: List<Rule>, query: Str = "") -> Reply {
  run_trial(add_scorecard(rules).int_at("version"), query)
}

pub fn expect_trial_to_agree() {
  report = run_trial(1)
  expect report.json_at("trial") == report.json_at("actual")
}

pub fn mark(
  public: Bool,
  addresses: List<Text> = [],
  tokens: List<Text> = [],
  key: Str = "",
) -> Reply {
  var body = json.object().put("public", public)
  if not addresses.is_empty() { body = body.put("addresses", addresses) }
  if not tokens.is_empty() { body = body.put("payment_tokens", tokens) }
  client("ada", key).post("/public-details", body.finish())
}

pub fn public_details(query: Str = "") -> List<Text> {
  page = client("rex").get("/public-details{query}")
  List.filled_by(Size(page.int_at("items.size")), i => {
    expect page.text_at("items.{i}.analyst") == "ada"
    "{page.text_at("items.{i}.kind")} {page.text_at("items.{i}.value")}"
  })
}

// A generated test draws from so few that its steps often name the same thing.
pub type Few = Int where 0 <= it <= 2
