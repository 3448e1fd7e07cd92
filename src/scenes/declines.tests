// The measure `declined_orders`, at the checkout and in a trial.
import json
import tasks
import server/scenarios { kill, move_clock, start, wait }
import ./helpers {
  client, decision_in, expect_trial_to_agree, label, mark, received_at, run_trial, submit,
  try_rules, use_rules, with_server,
}
import ./releases { fourth_release_data }
import ./rules { Rule, large, retry, retry_rules }

with scenarios

fn retry_after_declines() {
  use_rules(retry_rules)
  expect decision_in(submit("o1", "ann", address: "1 High St", token: "t1", cents: 90_000))
    == "decline 70, large 90000"
  expect decision_in(submit("o2", "ann", address: "1 High St", token: "t1"))
    == "review 35, retry 1, address 1"
  expect decision_in(submit("o3", "ann")) == "review 30, retry 1"
  expect decision_in(submit("o4", "bo", address: "1 high st", cents: 60_000))
    == "decline 75, large 60000, address 1"
  expect decision_in(submit("o5", "cy", token: "t1")) == "review 40, ring 2"

  _ = label("o1", "honest")
  _ = label("o2", "fraudulent")
  kill()
  start([])
  expect decision_in(submit("o6", "ann", address: "1 High St"))
    == "decline 75, retry 1, address 2, ring 2"

  expect mark(true, ["1 High St"]).int_at("changed") == 1
  expect decision_in(submit("o7", "bo", address: "1 High St")) == "review 30, retry 1"
  expect decision_in(submit("o8", "cy")) == "review 40, ring 2"
}

test "a declined order counts against later ones, across labels, a restart and a mark" {
  with_server(() => {
    retry_after_declines()
    expect client("ada").get("/scorecards/1").json_at("rules.1") == json.encode(retry)

    report = run_trial(1)
    expect report.int_at("orders") == 8 and report.json_at("trial") == report.json_at("actual")
    expect report.json_at("trial.honest") == `{"accept":0,"review":0,"decline":1}`
    expect report.json_at("trial.fraudulent") == `{"accept":0,"review":1,"decline":0}`
    expect report.json_at("trial.unlabeled") == `{"accept":0,"review":4,"decline":2}`
  })
}

test "another scorecard counts the orders that an earlier one declined" {
  with_server(() => {
    retry_after_declines()
    use_rules([
      Rule { name: "own", measure: "declined_orders", scope: "order", at_most: 0, points: 1 },
      Rule { name: "ever", measure: "declined_orders", scope: "account", at_least: 1, points: 2 },
      Rule {
        name: "just now",
        measure: "declined_orders",
        scope: "account",
        within_seconds: 1,
        at_least: 1,
        points: 4,
      },
    ])

    wait(2s)
    expect decision_in(submit("o9", "ann")) == "accept 3, own 0, ever 2"
  })
}

test "a trial counts the orders that its own scorecard declines, even before its period" {
  with_server(() => {
    use_rules([Rule { ..large, name: "tiny", at_least: none, at_most: 1 }])
    expect decision_in(submit("declined then", "bo", cents: 1)) == "decline 70, tiny 1"
    expect decision_in(submit("declined in the trial", "ann", cents: 90_000)) == "accept 0"
    move_clock(10m)
    for id in ["ann", "bo"] { _ = submit(id, id) }
    _ = label("ann", "fraudulent")
    _ = label("bo", "honest")

    report = try_rules(retry_rules, each("", "?from={received_at("ann")}"))
    expect report.int_at("trial.caught") == 1 and report.int_at("trial.wrongly_stopped") == 0

    // The checkout goes by what was really declined, which the trial didn't change.
    use_rules(retry_rules)
    expect decision_in(submit("ann again", "ann")) == "accept 0"
    expect decision_in(submit("bo again", "bo")) == "review 30, retry 1"
  })
}

test "taking a mark off restores its links, and leaves the outcomes that were given meanwhile" {
  with_server(() => {
    use_rules(retry_rules)
    _ = submit("o1", "ann", address: "Locker 7", cents: 90_000)
    _ = mark(true, ["Locker 7"])
    expect decision_in(submit("o2", "bo", address: "Locker 7", cents: 90_000))
      == "decline 70, large 90000"
    expect decision_in(submit("would have been declined", "bo", address: "Locker 7"))
      == "review 30, retry 1"
    _ = mark(false, ["Locker 7"])
    expect decision_in(submit("o4", "cy", address: "Locker 7")) == "review 45, address 2, ring 2"
    expect_trial_to_agree()
  })
}

test "whatever fails, declined orders that arrive together count once each, and not for themselves" {
  set_time_limit(120s)
  with_server(() => {
    use_rules([large, Rule { ..retry, at_least: 0 }])
    _ = simulate(() => tasks.map_index(3, i => submit("o{i}", "ann", cents: 90_000)))
    repeats = List.filled_by(3, i => submit("o{i}", "ann", cents: 90_000))
    expect repeats.map(reply => reply.int_at("rules.1.value")).sorted() == [0, 1, 2]
    expect decision_in(submit("last", "ann")) == "review 30, retry 3"
  })
}

test "an order that's declined during a request to mark counts after it" {
  with_server(data: fourth_release_data, () => {
    use_rules(retry_rules)
    _ = simulate(only: [], () => tasks.map_index(3, i => {
      if i == 0 { mark(true, ["Locker 7"]) } else { submit("o{i}", "ann", cents: 90_000) }
    }))

    expect decision_in(submit("last", "ann")) == "decline 70, retry 2, ring 2"
  })
}
