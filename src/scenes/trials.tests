// Trying a scorecard on the history. How a trial takes marks, declines and the clock is tested with
// those subjects.
import tasks
import server/scenarios { move_clock }
import ./helpers {
  add_scorecard, client, expect_refused, label, received_at, run_trial, submit, try_rules,
  use_rules, with_server,
}
import ./rules { Rule, address_rules, busy_account, linked_to_fraud }

with scenarios

test "a trial counts what a draft would have caught and wrongly stopped, and changes nothing" {
  with_server(() => {
    for i, account in ["ann", "ann", "thief", "thief", "thief", "cy", "cy"] {
      _ = submit("o{i}", account)
    }

    for id in ["o0", "o1"] { _ = label(id, "honest") }
    for id in ["o2", "o3", "o4"] { _ = label(id, "fraudulent") }
    orders_before = client("ada").get("/orders").body

    very_busy = Rule {
      name: "very busy",
      measure: "orders",
      scope: "account",
      at_least: 3,
      points: 40,
    }

    report = try_rules([busy_account, very_busy])
    expect report.int_at("orders") == 7
    expect report.json_at("trial")
      == `{"caught":2,"missed":1,"wrongly_stopped":1,`
        + `"fraudulent":{"accept":1,"review":1,"decline":1},`
        + `"honest":{"accept":1,"review":1,"decline":0},`
        + `"unlabeled":{"accept":1,"review":1,"decline":0}}`

    expect report.int_at("actual.caught") == 0 and report.int_at("actual.missed") == 3
    expect client("ada").get("/orders").body == orders_before
    expect submit("o7", "thief").text_at("outcome") == "accept"
  })
}

test "a trial doesn't know of a label until it was given" {
  with_server(() => {
    _ = submit("unknown-1", "ann")
    _ = submit("unknown-2", "ann")
    _ = label("unknown-1", "fraudulent")
    _ = submit("known", "ann")
    for id in ["unknown-2", "known"] { _ = label(id, "fraudulent") }
    report = try_rules([linked_to_fraud])
    expect report.int_at("trial.caught") == 1 and report.int_at("trial.missed") == 2
  })
}

test "a trial goes by a label that was wrong at the time" {
  with_server(() => {
    _ = submit("mistaken", "ann")
    _ = label("mistaken", "fraudulent")
    _ = submit("stopped", "ann")
    for id in ["mistaken", "stopped"] { _ = label(id, "honest") }
    _ = submit("cleared", "ann")
    report = try_rules([linked_to_fraud])
    expect report.int_at("trial.wrongly_stopped") == 1
    expect report.int_at("trial.unlabeled.accept") == 1
  })
}

test "a trial doesn't know of a link until an order made it" {
  with_server(() => {
    _ = submit("fraud", "thief", token: "visa")
    _ = label("fraud", "fraudulent")
    _ = submit("before the link", "ann")
    _ = submit("the link", "ann", token: "visa")
    _ = submit("after the link", "ann")
    expect try_rules([linked_to_fraud]).json_at("trial.unlabeled")
      == `{"accept":1,"review":0,"decline":2}`
  })
}

test "a trial of a period counts just its orders, which still have their history" {
  with_server(() => {
    for i in 0..3 {
      _ = submit("o{i}", "ann")
      move_clock(10m)
    }

    (from, before) = (received_at("o1"), received_at("o2"))
    report = try_rules([busy_account], "?from={from}&before={before}")
    expect report.int_at("orders") == 1 and report.int_at("trial.unlabeled.review") == 1
    expect try_rules([], "?from=2099-01-01T00:00:00Z").int_at("orders") == 0
    expect try_rules([], "?from={before}&before={from}").status() == 400
    expect run_trial(9).status() == 404
  })
}

test "trials that overlap with orders, labels and each other all get a consistent answer" {
  with_server(() => {
    use_rules([linked_to_fraud])
    _ = submit("first", "ann")
    replies = simulate(only: [], () => tasks.map_index(7, i => match i {
      0 => label("first", "fraudulent")
      1 | 2 => submit("o{i}", "ann")
      else => run_trial(1)
    }))

    for report in replies[3..] { expect report.json_at("trial") == report.json_at("actual") }
  })
}

test "a trial refuses a parameter that it doesn't know, and other routes ignore it" {
  with_server(() => {
    use_rules(address_rules)
    _ = submit("o1")
    expect_refused(run_trial(1, "?until=2020-01-01T00:00:00Z"), "until")
    expect_refused(run_trial(1, "?From=2020-01-01T00:00:00Z"), "From")
    expect_refused(run_trial(1, "?from=2020-01-01T00:00:00Z&limit=5"), "limit")
    for path in ["/orders", "/review-queue", "/scorecards", "/scorecards/1"] {
      expect client("ada").get("{path}?until=1").status() == 200
    }
  })
}

// A part of a query string, and the name that it has to be refused for.
table Parameter  | sent: Str                       | unknown: Str? {
  from           | "from=2020-01-01T00:00:00Z"     | none
  escaped_before | "%62efore=2099-01-01T00:00:00Z" | none
  nothing        | ""                              | none
  capital        | "Before=2020-01-01T00:00:00Z"   | "Before"
  longer         | "from_=2020-01-01T00:00:00Z"    | "from_"
  shorter        | "fro=2020-01-01T00:00:00Z"      | "fro"
  spaced         | "from+=2020-01-01T00:00:00Z"    | "from "
  second_mark    | "?from=2020-01-01T00:00:00Z"    | "?from"
  escaped_equals | "from%3D2020"                   | "from=2020"
  no_value       | "verbose"                       | "verbose"
  empty_value    | "to="                           | "to"
  not_utf8       | "%ff=1"                         | "\u{fffd}"
}

test "a trial reports just if it knows every parameter, and otherwise names one that it doesn't" (
  drawn: List<Parameter>,
) {
  with_server(() => {
    _ = add_scorecard([])
    parameters = Set.of(drawn).keys()
    reply = run_trial(1, "?{parameters.map(it => it.sent).join("&")}")
    unknown = parameters.filter_map(it => it.unknown)
    expect reply.status() == if unknown.is_empty() { 200 } else { 400 }
    expect unknown.is_empty()
      or unknown.any(name => reply.text_at("message").starts_with("{name}: "))
  })
}

test "an unknown parameter is refused with no name too, and is named before a bad time is" {
  with_server(() => {
    _ = add_scorecard([])
    expect run_trial(1, "?=2020-01-01T00:00:00Z").status() == 400
    expect_refused(run_trial(1, "?from=yesterday&until=today"), "until")
    expect_refused(run_trial(1, "?from=yesterday"), "from")
  })
}

test "a trial refuses an empty time, and names it" {
  with_server(() => {
    _ = add_scorecard([])
    for (name, other) in [("from", "before"), ("before", "from")] {
      for empty in ["{name}=", "{name}"] {
        expect_refused(run_trial(1, "?{empty}"), name)
        expect_refused(run_trial(1, "?{other}=2020-01-01T00:00:00Z&{empty}"), name)
        expect_refused(run_trial(1, "?{name}=2020-01-01T00:00:00Z&{empty}"), name)
        expect_refused(run_trial(1, "?{empty}&{name}=2020-01-01T00:00:00Z"), name)
      }
    }
  })
}
