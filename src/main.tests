// These tests run the real server on a simulated network, disk and clock.
import json
import tasks
import server/access_test { Customer }
import server/request_search
import server/scenarios {
  DiskFault, Reply, anonymous, becomes_true, checkpoint, consistently, count_writes_containing,
  kill, move_clock, set_disk_fault, start, stored_rows, wait,
}
import ./scenes/helpers {
  Few, client, decision_in, expect_refused, expect_trial_to_agree, health, label, mark,
  public_details, received_at, run_trial, submit, time_of, try_rules, use_rules, with_server,
}
import ./scenes/releases { fourth_release_data }
import ./scenes/rules {
  Rule, alone, busy_account, large, linked_to_fraud, locker_rules, retry, retry_rules,
}

with scenarios

fn mark_a_locker() {
  use_rules(locker_rules)
  expect decision_in(submit("o1", "ann", address: "Locker 7", token: "t_ann")) == alone
  _ = label("o1", "fraudulent")
  second = submit("o2", "bo", address: "locker7", token: "t_bo")
  expect decision_in(second)
    == "decline 112, shared address 2, linked to fraud 1, accounts 2, addresses 1"
  expect decision_in(submit("o3", "bo", address: "2 Elm St", token: "t_bo"))
    == "decline 72, linked to fraud 1, accounts 2, addresses 2"
  for id in ["o2", "o3"] { _ = label(id, "honest") }

  orders_before = client("rex").get("/orders").body
  marked = mark(true, ["LOCKER 7.", "Locker 7"])
  expect marked.status() == 200 and marked.body == `{"changed":1}`
  expect client("rex").get("/orders").body == orders_before

  expect decision_in(submit("o4", "bo", address: "Locker 7", token: "t_bo"))
    == "accept 2, accounts 1, addresses 2"
  again = submit("o2", "bo", address: "locker7", token: "t_bo")
  expect again.status() == 200 and again.body == second.body

  expect decision_in(submit("o5", "ann", address: "Locker 7"))
    == "decline 72, linked to fraud 1, accounts 1, addresses 1"
  expect decision_in(submit("o6", "cy", address: "Locker 7", token: "t_ann"))
    == "decline 102, shared card 2, linked to fraud 1, accounts 2, addresses 1"
  expect decision_in(submit("o7", "di", address: "Locker 7")) == alone
}

fn mark_a_placeholder_and_a_token() {
  expect mark(true, ["N/A", "locker 7"], ["t_ann"]).int_at("changed") == 2
  expect decision_in(submit("o8", "cy", token: "t_ann")) == alone
  expect decision_in(submit("o9", "ed", address: "n/a")) == alone
  expect decision_in(submit("o10", "flo", address: "N/A")) == alone
  expect public_details() == ["address LOCKER 7.", "address N/A", "payment_token t_ann"]
}

fn take_the_lockers_mark_off() {
  expect mark(false, ["locker 7"], ["T_ANN"]).int_at("changed") == 1
  kill()
  start([])
  expect public_details() == ["address N/A", "payment_token t_ann"]
  expect decision_in(submit("o11", "di"))
    == "decline 72, linked to fraud 1, accounts 4, addresses 2"
}

test "a public detail links nobody until its mark is off, and a trial has the marks of each moment" {
  with_server(() => {
    mark_a_locker()
    mark_a_placeholder_and_a_token()
    take_the_lockers_mark_off()

    report = run_trial(1)
    expect report.int_at("orders") == 11 and report.json_at("trial") == report.json_at("actual")
    expect report.json_at("trial.fraudulent") == `{"accept":1,"review":0,"decline":0}`
    expect report.json_at("trial.honest") == `{"accept":0,"review":0,"decline":2}`
    expect report.json_at("trial.unlabeled") == `{"accept":5,"review":0,"decline":3}`

    expect mark(true, ["Locker 7"]).int_at("changed") == 1
    expect run_trial(1).body == report.body
    expect public_details() == ["address N/A", "payment_token t_ann", "address Locker 7"]
  })
}

test "a bad request to mark changes nothing" {
  with_server(() => {
    _ = mark(true, ["N/A"])
    many = List.filled_by(1_001, i => "{i}")
    for reply in [
      client("ada").post("/public-details", `{"addresses":["2 Elm St"]}`),
      client("ada").post("/public-details", `{"public":true,"addresses":[],"payment_tokens":[]}`),
      client("ada").post("/public-details", `{"public":true,"addresses":["1"],"accounts":["ann"]}`),
      mark(true),
      mark(true, many),
      mark(true, many[..500], many[500..]),
      mark(true, ["2 Elm St", ""]),
      mark(false, ["N/A"], [""]),
      mark(true, ["x".repeat(1_001)]),
      mark(true, [], ["x".repeat(201)]),
    ] {
      expect reply.status() == 400
    }

    expect public_details() == ["address N/A"]
  })
}

test "a blank detail can be marked, and a new order still can't have it" {
  with_server(() => {
    expect mark(true, [], [" "]).int_at("changed") == 1
    expect_refused(submit("o1", "ann", token: " "), "payment_token")
  })
}

test "public details are listed in pages, with the time of their request" {
  with_server(() => {
    longest = "ΐ".repeat(500)
    _ = mark(true, ["b", longest], ["a"])
    move_clock(1h)
    _ = mark(true, ["a"])
    expect public_details("?limit=2") == ["address b", "address {longest}"]

    first = client("ada").get("/public-details?limit=2")
    last = client("ada").get("/public-details?from={first.text_at("next")}")
    expect last.int_at("items.size") == 2 and last.json_at("next") == "null"
    expect last.text_at("items.0.at") == first.text_at("items.0.at")
    expect last.text_at("items.1.at").starts_with("2027-03-01T10:00")
  })
}

test "a request to mark that's repeated under its key gets the first reply, and changes nothing" {
  with_server(() => {
    use_rules(locker_rules)
    _ = submit("o1", "ann", address: "Locker 7")
    first = mark(true, ["Locker 7"], key: "k")
    _ = mark(false, ["Locker 7"])
    expect mark(true, ["Locker 7"], key: "k").body == first.body
    expect public_details() == []
    expect decision_in(submit("o2", "bo", address: "Locker 7"))
      == "review 42, shared address 2, accounts 2, addresses 1"
    expect mark(true, ["N/A"]).int_at("changed") == 1 and public_details() == ["address N/A"]
  })
}

// Either link alone would join the order to the fraud, so half of a request would show.
fn submit_with_both(id: Str) -> Reply { submit(id, address: "Locker 7", token: "wallet") }
fn mark_both(public: Bool) -> Reply { mark(public, ["Locker 7"], ["wallet"]) }

// Returns true if the order was scored with both marks, and false if it was with neither.
fn had_marks(reply: Reply) -> Bool {
  if decision_in(reply) == alone { return true }
  expect reply.int_at("score") == 142
  false
}

test "orders and labels are taken during a request to mark, which takes effect at one moment" {
  with_server(data: fourth_release_data, () => {
    _ = submit_with_both("first")
    marked = simulate(only: [], () => tasks.map_index(3, i => match i {
      0 => {
        expect mark_both(true).int_at("changed") == 2
        expect had_marks(submit_with_both("after"))
        List<Bool>()
      }
      1 => {
        expect label("old-1", "fraudulent").status() == 200
        List<Bool>()
      }
      else => List.filled_by(4, n => had_marks(submit_with_both("o{n}")))
    }))

    expect marked[2].is_sorted()
    expect decision_in(submit("labeled", "old-1"))
      == "decline 72, linked to fraud 1, accounts 1, addresses 1"
    expect_trial_to_agree()
  })
}

test "requests to mark that arrive together take turns" {
  with_server(data: fourth_release_data, () => {
    changed = simulate(only: [], () => tasks.map_index(3, i => {
      mark(true, ["Locker 7", "Locker 1{i}"]).int_at("changed")
    }))

    expect changed.sorted() == [1, 1, 2] and public_details().size == 4
    expect decision_in(submit("new", address: "Locker 7")) == alone
  })
}

test "whatever fails, a request to mark takes effect wholly or not at all, and an answer stands" {
  set_time_limit(120s)
  with_server(data: fourth_release_data, () => {
    public = each(true, false)
    _ = submit_with_both("first")
    _ = mark_both(not public)
    replies = simulate(() => tasks.map_index(2, i => {
      if i == 0 { mark_both(public) } else { submit_with_both("during") }
    }))

    // A request whose reply was lost may still be running, and this one waits its turn.
    expect mark(false, ["never marked"]).int_at("changed") == 0
    is_marked = had_marks(submit_with_both("after"))
    expect public_details().size == if is_marked { 2 } else { 0 }
    if replies[0].end is :status(200) { expect is_marked == public }
    _ = had_marks(submit_with_both("during"))

    expect mark_both(public).int_at("changed") == if is_marked == public { 0 } else { 2 }
    expect had_marks(submit_with_both("last")) == public
    expect_trial_to_agree()
  })
}

test "the counts that a request replaced are freed" {
  with_server(data: fourth_release_data, () => {
    _ = mark(true, ["Locker 7"])
    wait(2s)
    expect stored_rows("history_4.entries").size == 0
    expect stored_rows("second_history_4.entries").size == 5
  })
}

fn retry_after_declines() {
  use_rules(retry_rules)
  expect decision_in(submit("o1", "ann", address: "1 High St", token: "t1", cents: 90_000))
    == "decline 70, large 90000"
  expect decision_in(submit("o2", "ann", address: "1 High St", token: "t1", cents: 400))
    == "review 35, retry 1, address 1"
  expect decision_in(submit("o3", "ann", cents: 400)) == "review 30, retry 1"
  expect decision_in(submit("o4", "bo", address: "1 high st", cents: 60_000))
    == "decline 75, large 60000, address 1"
  expect decision_in(submit("o5", "cy", token: "t1", cents: 400)) == "review 40, ring 2"

  _ = label("o1", "honest")
  _ = label("o2", "fraudulent")
  kill()
  start([])
  expect decision_in(submit("o6", "ann", address: "1 High St", cents: 400))
    == "decline 75, retry 1, address 2, ring 2"

  expect mark(true, ["1 High St"]).int_at("changed") == 1
  expect decision_in(submit("o7", "bo", address: "1 High St", cents: 400)) == "review 30, retry 1"
  expect decision_in(submit("o8", "cy", cents: 400)) == "review 40, ring 2"
}

test "a declined order counts against later ones, across labels, a restart and a mark" {
  with_server(() => {
    retry_after_declines()
    expect client("ada").get("/scorecards/1").json_at("rules.1") == json.encode(retry)

    report = run_trial(1)
    expect report.int_at("orders") == 8 and report.json_at("trial") == report.json_at("actual")
    expect report.json_at("trial.honest") == `{"accept":0,"review":0,"decline":1}`
    expect report.json_at("trial.fraudulent") == `{"accept":0,"review":1,"decline":0}`
    expect report.json_at("trial.unlabeled") == `{"accept":0,"review":4,"decline":2}`
  })
}

test "another scorecard counts the orders that an earlier one declined" {
  with_server(() => {
    retry_after_declines()
    use_rules([
      Rule { name: "own", measure: "declined_orders", scope: "order", at_most: 0, points: 1 },
      Rule { name: "ever", measure: "declined_orders", scope: "account", at_least: 1, points: 2 },
      Rule {
        name: "just now",
        measure: "declined_orders",
        scope: "account",
        within_seconds: 1,
        at_least: 1,
        points: 4,
      },
    ])

    wait(2s)
    expect decision_in(submit("o9", "ann", cents: 400)) == "accept 3, own 0, ever 2"
  })
}

test "a trial counts the orders that its own scorecard declines, even before its period" {
  with_server(() => {
    use_rules([Rule { ..large, name: "tiny", at_least: none, at_most: 1 }])
    expect decision_in(submit("declined then", "bo", cents: 1)) == "decline 70, tiny 1"
    expect decision_in(submit("declined in the trial", "ann", cents: 90_000)) == "accept 0"
    move_clock(10m)
    for id in ["ann", "bo"] { _ = submit(id, id) }
    _ = label("ann", "fraudulent")
    _ = label("bo", "honest")

    report = try_rules(retry_rules, each("", "?from={received_at("ann")}"))
    expect report.int_at("trial.caught") == 1 and report.int_at("trial.wrongly_stopped") == 0

    // The checkout goes by what was really declined, which the trial didn't change.
    use_rules(retry_rules)
    expect decision_in(submit("ann again", "ann", cents: 400)) == "accept 0"
    expect decision_in(submit("bo again", "bo", cents: 400)) == "review 30, retry 1"
  })
}

test "taking a mark off restores its links, and leaves the outcomes that were given meanwhile" {
  with_server(() => {
    use_rules(retry_rules)
    _ = submit("o1", "ann", address: "Locker 7", cents: 90_000)
    _ = mark(true, ["Locker 7"])
    expect decision_in(submit("o2", "bo", address: "Locker 7", cents: 90_000))
      == "decline 70, large 90000"
    expect decision_in(submit("would have been declined", "bo", address: "Locker 7", cents: 400))
      == "review 30, retry 1"
    _ = mark(false, ["Locker 7"])
    expect decision_in(submit("o4", "cy", address: "Locker 7", cents: 400))
      == "review 45, address 2, ring 2"
    expect_trial_to_agree()
  })
}

test "whatever fails, declined orders that arrive together count once each, and not for themselves" {
  set_time_limit(120s)
  with_server(() => {
    use_rules([large, Rule { ..retry, at_least: 0 }])
    _ = simulate(() => tasks.map_index(3, i => submit("o{i}", "ann", cents: 90_000)))
    repeats = List.filled_by(3, i => submit("o{i}", "ann", cents: 90_000))
    expect repeats.map(reply => reply.int_at("rules.1.value")).sorted() == [0, 1, 2]
    expect decision_in(submit("last", "ann")) == "review 30, retry 3"
  })
}

test "an order that's declined during a request to mark counts after it" {
  with_server(data: fourth_release_data, () => {
    use_rules(retry_rules)
    _ = simulate(only: [], () => tasks.map_index(3, i => {
      if i == 0 { mark(true, ["Locker 7"]) } else { submit("o{i}", "ann", cents: 90_000) }
    }))

    expect decision_in(submit("last", "ann", cents: 400)) == "decline 70, retry 2, ring 2"
  })
}

fn decline_ann() {
  use_rules([large, retry])
  expect decision_in(submit("o1", "ann", cents: 90_000)) == "decline 70, large 90000"
}

test "a clock that's wrong for one order empties no window" {
  with_server(() => {
    decline_ann()
    wrong_by = each(-2h, 2h)
    move_clock(wrong_by)
    expect decision_in(submit("o2", "bo")) == "accept 0"
    move_clock(-wrong_by)

    wait(1m)
    expect decision_in(submit("o3", "ann")) == "review 30, retry 1"
    wait(1h)
    expect decision_in(submit("o4", "ann")) == "accept 0"

    for _ in 0..2 {
      expect run_trial(1).json_at("trial.unlabeled") == `{"accept":2,"review":1,"decline":1}`
      start([])
    }
  })
}

test "a request to mark keeps the orders' ages, and received_at and a period go by the clock" {
  with_server(() => {
    decline_ann()
    move_clock(24h)
    wait(1m)
    expect mark(true, ["Locker 7"]).int_at("changed") == 1
    expect decision_in(submit("o2", "ann")) == "review 30, retry 1"
    expect 24h + 1m <= time_of("o2") - time_of("o1") < 24h + 61s
    expect run_trial(1, "?from={time_of("o1") + 24h}").json_at("trial.unlabeled")
      == `{"accept":0,"review":1,"decline":0}`
  })
}

test "time doesn't stand still after the clock is set back by under a minute" {
  with_server(() => {
    use_rules([Rule { ..busy_account, within_seconds: 2 }])
    _ = submit("zed", "zed")
    move_clock(-50s)
    for i in 0..5 {
      if i > 0 { wait(10s) }
      expect decision_in(submit("o{i}", "ann")) == "accept 0"
    }

    wait(500ms)
    expect decision_in(submit("o5", "ann")) == "review 30, busy 2"
    expect_trial_to_agree()
  })
}

fn while_stopped(meanwhile: fn()) {
  kill()
  meanwhile()
  start([])
}

test "across a restart, the clock says how much time passed, and none did if it went back" {
  with_server(() => {
    decline_ann()
    while_stopped(() => wait(10m))
    expect decision_in(submit("o2", "ann")) == "review 30, retry 1"
    while_stopped(() => move_clock(-24h))
    expect decision_in(submit("o3", "ann")) == "review 30, retry 1"
    while_stopped(() => wait(2h))
    expect decision_in(submit("o4", "ann")) == "accept 0"
    expect_trial_to_agree()
  })
}

// These are whole tens of seconds, so no order is near a window's edge.
table Span | length: Duration {
  brief    | 10s
  zero     | 0s
  short    | 50s
  medium   | 2m
  long     | 2h
}

const window_seconds = [5, 15, 65, 185, 7_225]

// What happens before an order.
type Interruption = nothing | marking | restart
data Interval { pause: Span, clock_step: Span, is_set_back: Bool, interruption: Interruption }
type Intervals = List<Interval> where 1 <= it.size <= 10

// Each order has its own bit of the amount, so a total says just which orders are in the window.
fn totals_in_windows(ages: [Duration]) -> List<Int> {
  window_seconds.map(seconds => {
    List.filled_by(ages.size, i => if ages[i] < 1s * seconds { 1 << i } else { 0 }).sum()
  })
}

fn amount_rule(seconds: Int, at_least: Int = 0, at_most: Int = 1 << 30) -> Rule {
  Rule {
    name: "{seconds}",
    measure: "amount_cents",
    scope: "account",
    within_seconds: seconds,
    at_least,
    at_most,
    points: 6,
  }
}

test "a window has the orders that are really that young, whatever is done to the clock" (
  intervals: Intervals,
) {
  with_server(() => {
    any_total = window_seconds.map(it => amount_rule(it))
    use_rules(any_total)
    _ = submit("o0", "ann", cents: 1)
    var ages: List<Duration> = [0s]
    for i, Interval { pause, clock_step, is_set_back, interruption } in intervals {
      move_clock(if is_set_back { -clock_step.length } else { clock_step.length })
      wait(pause.length)
      match interruption {
        :nothing => {}
        :marking => expect mark(true, ["Locker {i}"]).int_at("changed") == 1
        :restart => while_stopped(() => {})
      }

      reply = submit("o{i + 1}", "ann", cents: 2 << i)
      by_the_clock = max(time_of("o{i + 1}") - time_of("o{i}"), 0s)
      passed = if interruption is :restart { by_the_clock } else { pause.length }
      ages = ages.map(age => age + passed) + [0s]
      expect List.filled_by(window_seconds.size, n => reply.int_at("rules.{n}.value"))
        == totals_in_windows(ages)
    }

    // Only the last order can reach these totals, and it's held if a trial gives it them all.
    totals = totals_in_windows(ages)
    exact = List.filled_by(totals.size, i => amount_rule(window_seconds[i], totals[i], totals[i]))
    expect try_rules(exact).int_at("trial.unlabeled.review") == 1
  })
}

test "a request to mark whose key is used is answered even if there's no room to count" {
  with_server(data: fourth_release_data, () => {
    expect mark(true, ["Locker 7"], key: "k1").body == `{"changed":1}`
    expect mark(false, ["Locker 7"]).body == `{"changed":1}`
    wait(2s)

    set_disk_fault(:full)
    expect mark(true, ["Locker 8"]).status() == 507
    expect mark(true, ["Locker 7"], key: "k1").body == `{"changed":1}`
    reused = mark(true, ["Locker 8"], key: "k1")
    expect reused.status() == 409 and reused.text_at("error") == "key_reused"
    expect public_details() == []
  })
}

// Runs `work` while several real requests to mark wait for a slow disk, which takes over 5 s.
fn during_other_requests(work: concurrent fn()) {
  set_disk_fault(:slow(200ms))
  began = Clock.monotonic()
  _ = tasks.map_index(9, i => {
    wait(10ms * i)
    if i < 8 { expect mark(true, ["Depot {i}"]).status() == 200 } else { work() }
    i
  })

  expect Clock.monotonic() - began > 5s
  set_disk_fault(:ok)
}

// A request that counts the history begins by saving the keys of its addresses.
fn writes_about_lockers() -> Int { count_writes_containing("locker") }

data KeyedMark { public: Bool, locker: Few, key: Few }
type KeyedMarks = List<KeyedMark> where 1 <= it.size <= 8

fn KeyedMark.send(self) -> Reply { mark(@public, ["Locker {@locker}"], key: "k{@key}") }

test "any request to mark whose key is used gets its answer at once, and starts no count" (
  requests: KeyedMarks,
) {
  with_server(() => {
    _ = submit("o1", "ann")
    var firsts = Map<Few, (KeyedMark, Text)>()
    for request in requests {
      if firsts.has(request.key) { continue }
      reply = request.send()
      expect reply.status() == 200
      firsts[request.key] = (request, reply.body)
    }

    _ = mark(false, ["Locker 0", "Locker 1", "Locker 2"])
    wait(2s)
    writes_before = writes_about_lockers()
    during_other_requests(() => {
      for request in requests {
        (first, body) = firsts.get(request.key) else panic("each key was used")
        sent_at = Clock.monotonic()
        reply = request.send()
        expect Clock.monotonic() - sent_at < 2s
        if request == first {
          expect reply.status() == 200 and reply.body == body
        } else {
          expect reply.status() == 409 and reply.text_at("error") == "key_reused"
        }
      }
    })

    expect writes_about_lockers() == writes_before
    expect public_details().all(it => it.contains("Depot"))
  })
}

// A client that gives up on a long request sends it again, and by then others may be waiting.
test "so does one that came before its key was used, once the first has been answered" {
  with_server(data: fourth_release_data, () => {
    (second, status) = each(("Locker 7", 200), ("Locker 8", 409))
    set_disk_fault(:slow(200ms))
    (first, last, repeat) = (16, 23, 24)
    answered_at = tasks.map_index(repeat + 1, i => {
      // A crowd makes the line. The rest come further apart than a slow sync can hold up a core.
      if i >= first { wait(2s + 1s * (i - first)) }
      if i == first {
        expect mark(true, ["Locker 7"], key: "k").body == `{"changed":1}`
      } else if i == repeat {
        expect public_details().all(it => it.contains("Depot"))
        expect mark(true, [second], key: "k").status() == status
      } else {
        expect mark(true, ["Depot {i}"], key: "depot-{i}").body == `{"changed":1}`
      }

      Clock.monotonic()
    })

    expect answered_at[repeat] - answered_at[first] < 2s
    expect answered_at[last] - answered_at[first] > 5s
    expect count_writes_containing("locker8") == 0

    // The others kept their places in the line.
    expect answered_at[first..=last].is_sorted()
  })
}

test "/healthz gives 503 from when an order can't be saved until saving works again" {
  with_server(() => {
    expect submit("o1", "ann").status() == 201 and health() == 200
    expect submit("o2", "ann", cents: -1).status() == 400
      and submit("o1", "ann", cents: 1).status() == 409
    expect consistently(3s, () => health() == 200)

    set_disk_fault(:error)
    expect submit("o2", "ann").status() == 503
    wait(2s)
    expect consistently(1m, () => health() == 503)

    if each(false, true) { kill() }
    set_disk_fault(:ok)
    if not scenarios.program_is_running() { start([]) }
    expect becomes_true(15s, () => health() == 200)
    expect submit("o3", "ann").status() == 201
  })
}

table Drive | fault: DiskFault {
  working   | :ok
  broken    | :error
  full      | :full
}

table Sent  | id: Str? | cents: Int {
  new_order | none     | 500
  repeat    | "first"  | 500
  id_taken  | "first"  | 1
  malformed | none     | -1
}

type Episodes = List<(Drive, Sent?)> where it.size <= 8

test "/healthz is down just from an order's 503 until the disk works, whatever else happens" (
  episodes: Episodes,
) {
  with_server(() => {
    _ = submit("first", "ann")
    var is_down = false
    for i, (disk, sent) in episodes {
      set_disk_fault(disk.fault, optional: true)
      if disk is :working {
        wait(15s)
        is_down = false
      }

      if sent is some(order)
          and submit(order.id else "o{i}", "ann", cents: order.cents).status() == 503 {
        is_down = true
      }

      wait(2s)
      expect consistently(5s, () => health() == if is_down { 503 } else { 200 })
    }
  })
}

test "orders that fail together take /healthz down, and one that's refused later takes it down again" {
  with_server(() => {
    for round in 0..2 {
      set_disk_fault(:error)
      statuses =
        simulate(only: [], () => tasks.map_index(3, i => submit("o{round}-{i}", "ann").status()))
      expect statuses == [503, 503, 503]
      wait(2s)
      expect health() == 503

      set_disk_fault(:ok)
      expect becomes_true(15s, () => health() == 200)
    }
  })
}

// Each route, and who may call it.
const permissions: List<(Text, Text, List<Text>)> = [
  ("POST", "/orders", ["shop"]),
  ("GET", "/orders", ["ada", "rex"]),
  ("GET", "/orders/o1", ["ada", "rex"]),
  ("GET", "/review-queue", ["ada", "rex"]),
  ("PUT", "/orders/o1/label", ["rex"]),
  ("POST", "/scorecards", ["ada"]),
  ("GET", "/scorecards", ["ada"]),
  ("GET", "/scorecards/1", ["ada"]),
  ("GET", "/scorecards/1/trial", ["ada"]),
  ("PUT", "/active-scorecard", ["ada"]),
  ("GET", "/active-scorecard", ["ada"]),
  ("POST", "/public-details", ["ada"]),
  ("GET", "/public-details", ["ada", "rex"]),
]

test "each route is only for those whose job it is" {
  with_server(() => {
    for (method, path, allowed) in permissions {
      body = if method == "GET" { "" } else { "\{}" }
      expect anonymous().call(method, path, body).status() == 401
      expect client("eve").call(method, path, body).status() == 401
      for name in ["shop", "ada", "rex"] {
        status = client(name).call(method, path, body).status()
        expect status != 401 and (status == 403) == not allowed.has(name)
      }
    }
  })
}

test "the server won't start if one token has two jobs" {
  shared_token =
    each("ANALYST_TOKENS=ada:shop-secret-0123456789", "REVIEWER_TOKENS=rex:ada-secret-0123456789")
  with_server(() => {
    kill()
    since = checkpoint()
    start([shared_token])
    expect since.exit_codes() == [2] and since.was_logged("also in another list")
  })
}

fn set_up_shop(name: Str) -> Customer {
  use_rules([busy_account, linked_to_fraud])
  for i in 0..2 { _ = submit("{name}-{i}", name, token: "visa") }
  _ = label("{name}-0", "fraudulent")
  _ = mark(true, ["Locker {name}"])
  Customer { people: [client("ada"), client("rex"), client("shop")] }
}

// This sends thousands of generated requests, and fails if one causes a panic or gets a 500.
test "no sequence of requests breaks a rule" (seed: request_search.Seed) {
  request_search.run(scene => with_server(scene), seed, set_up_shop)
}
