// Saving, listing and activating scorecards.
import json
import server/scenarios { kill, start }
import ./helpers {
  activate, add_scorecard, client, decision_in, expect_refused, ids_listed, run_trial, submit,
  use_rules, with_server,
}
import ./rules { Rule, busy_account }

with scenarios

test "a scorecard is a draft until it's activated" {
  with_server(() => {
    ada = client("ada")
    expect add_scorecard([busy_account]).int_at("version") == 1
    expect add_scorecard([]).int_at("version") == 2
    expect ada.get("/active-scorecard").status() == 404
    expect activate(3).status() == 404
    expect activate(1).status() == 200

    kill()
    start([])
    expect ada.get("/active-scorecard").json_at("rules.0") == json.encode(busy_account)
    expect ada.get("/scorecards/1").json_at("is_active") == "true"
    expect ada.get("/scorecards/2").json_at("is_active") == "false"
    expect ada.get("/scorecards/3").status() == 404
  })
}

test "an earlier scorecard can be active again, and each order keeps the decision that it got" {
  with_server(() => {
    busy = Rule { ..busy_account, within_seconds: none }
    use_rules([busy])
    expect add_scorecard([busy], decline_at: 30).int_at("version") == 2
    expect decision_in(submit("o1", "ann")) == "accept 0"
    expect decision_in(submit("o2", "ann")) == "review 30, busy 2"
    _ = activate(2)
    expect decision_in(submit("o3", "ann")) == "decline 30, busy 3"
    _ = activate(1)
    expect decision_in(submit("o4", "ann")) == "review 30, busy 4"

    again = submit("o3", "ann")
    expect again.status() == 200 and again.int_at("scorecard") == 2
    expect decision_in(again) == "decline 30, busy 3"
    expect ids_listed("/review-queue") == ["o2", "o4"]

    report = run_trial(2)
    expect report.json_at("trial.unlabeled") == `{"accept":1,"review":0,"decline":3}`
    expect report.json_at("actual.unlabeled") == `{"accept":1,"review":2,"decline":1}`
  })
}

test "scorecards are listed in pages, newest first" {
  with_server(() => {
    for _ in 0..3 { _ = add_scorecard([]) }
    first = client("ada").get("/scorecards?limit=2")
    expect first.int_at("items.size") == 2 and first.int_at("items.0.version") == 3
    last = client("ada").get("/scorecards?from={first.text_at("next")}")
    expect last.int_at("items.0.version") == 1 and last.json_at("next") == "null"
  })
}

test "a misspelled field in a rule is refused, and not ignored" {
  with_server(() => {
    card = `{"name":"card","review_at":30,"decline_at":70,"rules":[{"name":"busy",`
      + `"measure":"orders","scope":"account","within":3600,"at_least":2,"points":30}]}`
    expect client("ada").post("/scorecards", card).status() == 400
  })
}

// Every order meets them all.
fn rules_worth(points: Int, count: Size) -> List<Rule> {
  List.filled_by(count, i => Rule {
    name: "{i}",
    measure: "orders",
    scope: "order",
    at_least: 1,
    points,
  })
}

test "a scorecard has up to a hundred rules, and each can take off up to a million points" {
  with_server(() => {
    expect_refused(add_scorecard(rules_worth(1, count: 101)), "rules")
    expect_refused(add_scorecard(rules_worth(-1_000_001, count: 1)), "rules[0].points")
    expect add_scorecard(rules_worth(-1_000_000, count: 100)).int_at("version") == 1

    _ = activate(1)
    answer = submit("o1", "ann")
    expect answer.text_at("outcome") == "accept" and answer.int_at("score") == -100_000_000
  })
}
