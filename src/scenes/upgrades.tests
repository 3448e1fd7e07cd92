// Starting on the data of an earlier release. releases.tests says what each folder holds.
import server/scenarios { becomes_true, checkpoint, move_clock, start, wait, wait_for }
import ./helpers {
  client, decision_in, expect_refused, expect_trial_to_agree, health, mark, public_details,
  received_at, run_trial, submit, time_of, use_rules, with_server,
}
import ./releases {
  fifth_release_data, first_release_data, fourth_release_data, second_release_data,
  seventh_release_data, sixth_release_data, third_release_data,
}
import ./rules { Rule, alone, locker_rules, retry_rules }

with scenarios

test "orders that the first release stored are linked too, and keep their decisions" {
  with_server(data: first_release_data, () => {
    expect decision_in(submit("c", token: "tok_b")) == "decline 70, linked to fraud 1"
    again = submit("b", address: "PO Box 5, Leeds", token: "tok_b", cents: 500)
    expect again.status() == 200 and decision_in(again) == "accept 0"
    expect client("rex").get("/orders/a").text_at("label.verdict") == "fraudulent"

    report = run_trial(1)
    expect report.int_at("orders") == 3
    expect report.json_at("trial.unlabeled") == `{"accept":0,"review":0,"decline":2}`
    expect report.json_at("actual.unlabeled") == `{"accept":1,"review":0,"decline":1}`

    start([])
    expect decision_in(submit("d", address: "P.O. Box 5, Leeds"))
      == "decline 110, shared address 3, linked to fraud 1"
  })
}

test "whatever fails during the upgrade, each stored order counts once" {
  with_server(data: first_release_data, autostart: false, () => {
    // Under a fault, `start` can return before the server listens.
    simulate(() => {
      start([])
      wait_for(5s, () => health() == 200)
    })

    expect becomes_true(5s, () => health() == 200)
    expect decision_in(submit("c", address: "PO Box5 Leeds"))
      == "decline 110, shared address 3, linked to fraud 1"

    since = checkpoint()
    start([])
    expect not since.was_logged("counting")
    use_rules([Rule { name: "all", measure: "orders", scope: "group", at_least: 1, points: 1 }])
    expect decision_in(submit("d", token: "tok_b")) == "accept 1, all 4"
  })
}

// This fails if the keys of addresses change and the Histories keep their saved names. Rename both
// in state/saved_names.stet, and leave the folder as it is.
test "the addresses that the second release stored are still found" {
  with_server(data: second_release_data, () => {
    for i in 0..9 {
      address = client("rex").get("/orders/old-{i}").text_at("address")
      expect decision_in(submit("new-{i}", address: address))
        == "decline 110, shared address 2, linked to fraud 1"
    }
  })
}

// Order old-6 went to this address, with "İstiklal" and "Işık".
test "a Turkish address that was stored is found in capitals" {
  with_server(data: second_release_data, () => {
    expect decision_in(submit("new", address: "ISTIKLAL CD IŞIK ٣ ٤"))
      == "decline 110, shared address 2, linked to fraud 1"

    expect run_trial(1).int_at("trial.unlabeled.decline") == 1
  })
}

test "stored orders with invisible or blank details count, and keep their decisions" {
  with_server(data: third_release_data, () => {
    expect decision_in(submit("d", token: "tok_b")) == "decline 70, linked to fraud 1"
    for again in [
      submit("b", address: "12 Hi\u{200b}gh St", token: "tok_b", cents: 500),
      submit("c", " ", address: "\u{3164}", token: " ", cents: 500),
    ] {
      expect again.status() == 200 and decision_in(again) == "accept 0"
    }

    expect_refused(submit("new", " ", address: "\u{3164}", token: " "), "account")
    expect submit("b", " ", address: "\u{3164}", token: " ", cents: 500).status() == 409

    report = run_trial(1)
    expect report.int_at("orders") == 4
    expect report.json_at("trial.unlabeled") == `{"accept":1,"review":0,"decline":2}`
    expect report.json_at("actual.unlabeled") == `{"accept":2,"review":0,"decline":1}`

    start([])
    expect decision_in(submit("e", address: "12 High St"))
      == "decline 110, shared address 3, linked to fraud 1"
  })
}

test "the fourth release's data opens with nothing public, and its links can be undone" {
  with_server(data: fourth_release_data, () => {
    expect public_details() == []
    expect decision_in(submit("a", address: "Locker 7"))
      == "decline 112, shared address 6, linked to fraud 1, accounts 6, addresses 1"
    expect mark(true, ["Locker 7"]).int_at("changed") == 1
    expect decision_in(submit("b", "old-1", address: "Locker 7")) == alone
    expect decision_in(submit("c", "old-0", address: "Locker 7"))
      == "decline 72, linked to fraud 1, accounts 1, addresses 1"
    expect_trial_to_agree()
  })
}

test "the fifth release's data is counted again, with its marks" {
  with_server(data: fifth_release_data, () => {
    expect public_details() == ["address Locker 7"]
    expect_trial_to_agree()
    use_rules(locker_rules)
    expect decision_in(submit("a", "di", address: "Locker 7")) == alone
    expect mark(false, ["Locker 7"]).int_at("changed") == 1
    expect decision_in(submit("b", "di", address: "Locker 7"))
      == "review 42, shared address 4, accounts 4, addresses 1"
  })
}

test "orders that the fifth release declined count, and those that it held or accepted don't" {
  with_server(data: fifth_release_data, () => {
    move_clock(time_of("old-di") + 59m - Clock.now())
    use_rules(retry_rules)
    for account in ["di", "gus"] { expect decision_in(submit(account)) == "review 30, retry 1" }
    for account in ["ed", "flo"] { expect decision_in(submit(account)) == "accept 0" }

    wait(1m)
    expect decision_in(submit("late", "di")) == "accept 0"
    _ = mark(false, ["Locker 7"])
    expect decision_in(submit("linked", "flo", address: "Locker 7"))
      == "review 45, address 2, ring 2"
  })
}

test "the sixth release's orders stay as far apart as it had them" {
  with_server(data: sixth_release_data, () => {
    shown = List.filled_by(6, i => {
      "{received_at("old-{i}")} {decision_in(client("ada").get("/orders/old-{i}"))}"
    })

    expect shown == [
      "2027-03-01T09:00:00.093Z decline 70, large 90000",
      "2027-03-01T07:00:00.102Z review 30, retry 1",
      "2027-03-01T07:05:00.109Z accept 0",
      "2027-03-01T07:10:00.140Z accept 0",
      "2027-03-01T09:10:00.148Z accept 0",
      "2027-03-01T09:10:00.164Z decline 70, large 90000",
    ]

    told = `{"caught":0,"missed":1,"wrongly_stopped":0,`
      + `"fraudulent":{"accept":1,"review":0,"decline":0},`
      + `"honest":{"accept":1,"review":0,"decline":0},`
      + `"unlabeled":{"accept":1,"review":1,"decline":2}}`
    second = `{"caught":0,"missed":1,"wrongly_stopped":1,`
      + `"fraudulent":{"accept":1,"review":0,"decline":0},`
      + `"honest":{"accept":0,"review":1,"decline":0},`
      + `"unlabeled":{"accept":4,"review":0,"decline":0}}`
    for (version, tried) in [(1, copy told), (2, second)] {
      expect run_trial(version).body == `{"orders":6,"trial":` + tried + `,"actual":` + told + "}"
    }

    // New orders carry on from them, with the counts that it saved or with fresh ones.
    wait(1h)
    if each(false, true) { expect mark(false, ["Locker 7"]).int_at("changed") == 1 }
    expect decision_in(submit("a", "ann")) == "accept 0"
    expect decision_in(submit("b", "di")) == "review 30, retry 1"
    wait(11m)
    expect decision_in(submit("c", "di")) == "accept 0"
  })
}

test "the seventh release's data opens with no recount, and keeps its marks and its groups" {
  with_server(data: seventh_release_data, autostart: false, () => {
    since = checkpoint()
    start([])
    expect not since.was_logged("counting")
    expect public_details() == ["address Locker 7", "payment_token wallet"]
    expect decision_in(submit("a", "cy", address: "Locker 7", token: "wallet"))
      == "accept 2, accounts 2, addresses 2"

    expect mark(false, ["Locker 7"]).int_at("changed") == 1
    expect decision_in(submit("b", "cy"))
      == "decline 72, linked to fraud 1, accounts 3, addresses 2"
    expect_trial_to_agree()
  })
}
