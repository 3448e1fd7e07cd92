// Marking details as public. Some scenes start from the fourth release's data, since it already has
// `locker_rules` active, and a locker that links five accounts to a fraud.
import tasks
import server/scenarios { Reply, kill, move_clock, start, stored_rows, wait }
import ./helpers {
  client, decision_in, expect_refused, expect_trial_to_agree, label, mark, public_details,
  run_trial, submit, use_rules, with_server,
}
import ./releases { fourth_release_data }
import ./rules { alone, locker_rules }

with scenarios

fn mark_a_locker() {
  use_rules(locker_rules)
  expect decision_in(submit("o1", "ann", address: "Locker 7", token: "t_ann")) == alone
  _ = label("o1", "fraudulent")
  second = submit("o2", "bo", address: "locker7", token: "t_bo")
  expect decision_in(second)
    == "decline 112, shared address 2, linked to fraud 1, accounts 2, addresses 1"
  expect decision_in(submit("o3", "bo", address: "2 Elm St", token: "t_bo"))
    == "decline 72, linked to fraud 1, accounts 2, addresses 2"
  for id in ["o2", "o3"] { _ = label(id, "honest") }

  orders_before = client("rex").get("/orders").body
  marked = mark(true, ["LOCKER 7.", "Locker 7"])
  expect marked.status() == 200 and marked.body == `{"changed":1}`
  expect client("rex").get("/orders").body == orders_before

  expect decision_in(submit("o4", "bo", address: "Locker 7", token: "t_bo"))
    == "accept 2, accounts 1, addresses 2"
  again = submit("o2", "bo", address: "locker7", token: "t_bo")
  expect again.status() == 200 and again.body == second.body

  expect decision_in(submit("o5", "ann", address: "Locker 7"))
    == "decline 72, linked to fraud 1, accounts 1, addresses 1"
  expect decision_in(submit("o6", "cy", address: "Locker 7", token: "t_ann"))
    == "decline 102, shared card 2, linked to fraud 1, accounts 2, addresses 1"
  expect decision_in(submit("o7", "di", address: "Locker 7")) == alone
}

fn mark_a_placeholder_and_a_token() {
  expect mark(true, ["N/A", "locker 7"], ["t_ann"]).int_at("changed") == 2
  expect decision_in(submit("o8", "cy", token: "t_ann")) == alone
  expect decision_in(submit("o9", "ed", address: "n/a")) == alone
  expect decision_in(submit("o10", "flo", address: "N/A")) == alone
  expect public_details() == ["address LOCKER 7.", "address N/A", "payment_token t_ann"]
}

fn take_the_lockers_mark_off() {
  expect mark(false, ["locker 7"], ["T_ANN"]).int_at("changed") == 1
  kill()
  start([])
  expect public_details() == ["address N/A", "payment_token t_ann"]
  expect decision_in(submit("o11", "di"))
    == "decline 72, linked to fraud 1, accounts 4, addresses 2"
}

test "a public detail links nobody until its mark is off, and a trial has the marks of each moment" {
  with_server(() => {
    mark_a_locker()
    mark_a_placeholder_and_a_token()
    take_the_lockers_mark_off()

    report = run_trial(1)
    expect report.int_at("orders") == 11 and report.json_at("trial") == report.json_at("actual")
    expect report.json_at("trial.fraudulent") == `{"accept":1,"review":0,"decline":0}`
    expect report.json_at("trial.honest") == `{"accept":0,"review":0,"decline":2}`
    expect report.json_at("trial.unlabeled") == `{"accept":5,"review":0,"decline":3}`

    expect mark(true, ["Locker 7"]).int_at("changed") == 1
    expect run_trial(1).body == report.body
    expect public_details() == ["address N/A", "payment_token t_ann", "address Locker 7"]
  })
}

test "a bad request to mark changes nothing" {
  with_server(() => {
    _ = mark(true, ["N/A"])
    many = List.filled_by(1_001, i => "{i}")
    for reply in [
      client("ada").post("/public-details", `{"addresses":["2 Elm St"]}`),
      client("ada").post("/public-details", `{"public":true,"addresses":[],"payment_tokens":[]}`),
      client("ada").post("/public-details", `{"public":true,"addresses":["1"],"accounts":["ann"]}`),
      mark(true),
      mark(true, many),
      mark(true, many[..500], many[500..]),
      mark(true, ["2 Elm St", ""]),
      mark(false, ["N/A"], [""]),
      mark(true, ["x".repeat(1_001)]),
      mark(true, [], ["x".repeat(201)]),
    ] {
      expect reply.status() == 400
    }

    expect public_details() == ["address N/A"]
  })
}

test "a blank detail can be marked, and a new order still can't have it" {
  with_server(() => {
    expect mark(true, [], [" "]).int_at("changed") == 1
    expect_refused(submit("o1", "ann", token: " "), "payment_token")
  })
}

test "public details are listed in pages, with the time of their request" {
  with_server(() => {
    longest = "ΐ".repeat(500)
    _ = mark(true, ["b", longest], ["a"])
    move_clock(1h)
    _ = mark(true, ["a"])
    expect public_details("?limit=2") == ["address b", "address {longest}"]

    first = client("ada").get("/public-details?limit=2")
    last = client("ada").get("/public-details?from={first.text_at("next")}")
    expect last.int_at("items.size") == 2 and last.json_at("next") == "null"
    expect last.text_at("items.0.at") == first.text_at("items.0.at")
    expect last.text_at("items.1.at").starts_with("2027-03-01T10:00")
  })
}

// Either link alone would join the order to the fraud, so half of a request would show.
fn submit_with_both(id: Str) -> Reply { submit(id, address: "Locker 7", token: "wallet") }

fn mark_both(public: Bool) -> Reply { mark(public, ["Locker 7"], ["wallet"]) }

// Returns true if the order was scored with both marks, and false if it was with neither.
fn had_marks(reply: Reply) -> Bool {
  if decision_in(reply) == alone { return true }
  expect reply.int_at("score") == 142
  false
}

test "orders and labels are taken during a request to mark, which takes effect at one moment" {
  with_server(data: fourth_release_data, () => {
    _ = submit_with_both("first")
    marked = simulate(only: [], () => tasks.map_index(3, i => match i {
      0 => {
        expect mark_both(true).int_at("changed") == 2
        expect had_marks(submit_with_both("after"))
        List<Bool>()
      }
      1 => {
        expect label("old-1", "fraudulent").status() == 200
        List<Bool>()
      }
      else => List.filled_by(4, n => had_marks(submit_with_both("o{n}")))
    }))

    expect marked[2].is_sorted()
    expect decision_in(submit("labeled", "old-1"))
      == "decline 72, linked to fraud 1, accounts 1, addresses 1"
    expect_trial_to_agree()
  })
}

test "requests to mark that arrive together take turns" {
  with_server(data: fourth_release_data, () => {
    changed = simulate(only: [], () => tasks.map_index(3, i => {
      mark(true, ["Locker 7", "Locker 1{i}"]).int_at("changed")
    }))

    expect changed.sorted() == [1, 1, 2] and public_details().size == 4
    expect decision_in(submit("new", address: "Locker 7")) == alone
  })
}

test "whatever fails, a request to mark takes effect wholly or not at all, and an answer stands" {
  set_time_limit(120s)
  with_server(data: fourth_release_data, () => {
    public = each(true, false)
    _ = submit_with_both("first")
    _ = mark_both(not public)
    replies = simulate(() => tasks.map_index(2, i => {
      if i == 0 { mark_both(public) } else { submit_with_both("during") }
    }))

    // A request whose reply was lost may still be running, and this one waits its turn.
    expect mark(false, ["never marked"]).int_at("changed") == 0
    is_marked = had_marks(submit_with_both("after"))
    expect public_details().size == if is_marked { 2 } else { 0 }
    if replies[0].end is :status(200) { expect is_marked == public }
    _ = had_marks(submit_with_both("during"))

    expect mark_both(public).int_at("changed") == if is_marked == public { 0 } else { 2 }
    expect had_marks(submit_with_both("last")) == public
    expect_trial_to_agree()
  })
}

test "the counts that a request replaced are freed" {
  with_server(data: fourth_release_data, () => {
    _ = mark(true, ["Locker 7"])
    wait(2s)
    expect stored_rows("history_4.entries").size == 0
    expect stored_rows("second_history_4.entries").size == 5
  })
}
