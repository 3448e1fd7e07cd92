// These tests run the real server on a simulated network, disk and clock.
import json
import tasks
import server/access_test { Customer }
import server/request_search
import server/scenarios {
  DiskFault, anonymous, becomes_true, checkpoint, consistently, kill, move_clock, set_disk_fault,
  start, wait,
}
import ./scenes/helpers {
  client, decision_in, expect_trial_to_agree, health, label, mark, received_at, run_trial, submit,
  time_of, try_rules, use_rules, with_server,
}
import ./scenes/releases { fourth_release_data }
import ./scenes/rules { Rule, busy_account, large, linked_to_fraud, retry, retry_rules }

with scenarios

fn retry_after_declines() {
  use_rules(retry_rules)
  expect decision_in(submit("o1", "ann", address: "1 High St", token: "t1", cents: 90_000))
    == "decline 70, large 90000"
  expect decision_in(submit("o2", "ann", address: "1 High St", token: "t1", cents: 400))
    == "review 35, retry 1, address 1"
  expect decision_in(submit("o3", "ann", cents: 400)) == "review 30, retry 1"
  expect decision_in(submit("o4", "bo", address: "1 high st", cents: 60_000))
    == "decline 75, large 60000, address 1"
  expect decision_in(submit("o5", "cy", token: "t1", cents: 400)) == "review 40, ring 2"

  _ = label("o1", "honest")
  _ = label("o2", "fraudulent")
  kill()
  start([])
  expect decision_in(submit("o6", "ann", address: "1 High St", cents: 400))
    == "decline 75, retry 1, address 2, ring 2"

  expect mark(true, ["1 High St"]).int_at("changed") == 1
  expect decision_in(submit("o7", "bo", address: "1 High St", cents: 400)) == "review 30, retry 1"
  expect decision_in(submit("o8", "cy", cents: 400)) == "review 40, ring 2"
}

test "a declined order counts against later ones, across labels, a restart and a mark" {
  with_server(() => {
    retry_after_declines()
    expect client("ada").get("/scorecards/1").json_at("rules.1") == json.encode(retry)

    report = run_trial(1)
    expect report.int_at("orders") == 8 and report.json_at("trial") == report.json_at("actual")
    expect report.json_at("trial.honest") == `{"accept":0,"review":0,"decline":1}`
    expect report.json_at("trial.fraudulent") == `{"accept":0,"review":1,"decline":0}`
    expect report.json_at("trial.unlabeled") == `{"accept":0,"review":4,"decline":2}`
  })
}

test "another scorecard counts the orders that an earlier one declined" {
  with_server(() => {
    retry_after_declines()
    use_rules([
      Rule { name: "own", measure: "declined_orders", scope: "order", at_most: 0, points: 1 },
      Rule { name: "ever", measure: "declined_orders", scope: "account", at_least: 1, points: 2 },
      Rule {
        name: "just now",
        measure: "declined_orders",
        scope: "account",
        within_seconds: 1,
        at_least: 1,
        points: 4,
      },
    ])

    wait(2s)
    expect decision_in(submit("o9", "ann", cents: 400)) == "accept 3, own 0, ever 2"
  })
}

test "a trial counts the orders that its own scorecard declines, even before its period" {
  with_server(() => {
    use_rules([Rule { ..large, name: "tiny", at_least: none, at_most: 1 }])
    expect decision_in(submit("declined then", "bo", cents: 1)) == "decline 70, tiny 1"
    expect decision_in(submit("declined in the trial", "ann", cents: 90_000)) == "accept 0"
    move_clock(10m)
    for id in ["ann", "bo"] { _ = submit(id, id) }
    _ = label("ann", "fraudulent")
    _ = label("bo", "honest")

    report = try_rules(retry_rules, each("", "?from={received_at("ann")}"))
    expect report.int_at("trial.caught") == 1 and report.int_at("trial.wrongly_stopped") == 0

    // The checkout goes by what was really declined, which the trial didn't change.
    use_rules(retry_rules)
    expect decision_in(submit("ann again", "ann", cents: 400)) == "accept 0"
    expect decision_in(submit("bo again", "bo", cents: 400)) == "review 30, retry 1"
  })
}

test "taking a mark off restores its links, and leaves the outcomes that were given meanwhile" {
  with_server(() => {
    use_rules(retry_rules)
    _ = submit("o1", "ann", address: "Locker 7", cents: 90_000)
    _ = mark(true, ["Locker 7"])
    expect decision_in(submit("o2", "bo", address: "Locker 7", cents: 90_000))
      == "decline 70, large 90000"
    expect decision_in(submit("would have been declined", "bo", address: "Locker 7", cents: 400))
      == "review 30, retry 1"
    _ = mark(false, ["Locker 7"])
    expect decision_in(submit("o4", "cy", address: "Locker 7", cents: 400))
      == "review 45, address 2, ring 2"
    expect_trial_to_agree()
  })
}

test "whatever fails, declined orders that arrive together count once each, and not for themselves" {
  set_time_limit(120s)
  with_server(() => {
    use_rules([large, Rule { ..retry, at_least: 0 }])
    _ = simulate(() => tasks.map_index(3, i => submit("o{i}", "ann", cents: 90_000)))
    repeats = List.filled_by(3, i => submit("o{i}", "ann", cents: 90_000))
    expect repeats.map(reply => reply.int_at("rules.1.value")).sorted() == [0, 1, 2]
    expect decision_in(submit("last", "ann")) == "review 30, retry 3"
  })
}

test "an order that's declined during a request to mark counts after it" {
  with_server(data: fourth_release_data, () => {
    use_rules(retry_rules)
    _ = simulate(only: [], () => tasks.map_index(3, i => {
      if i == 0 { mark(true, ["Locker 7"]) } else { submit("o{i}", "ann", cents: 90_000) }
    }))

    expect decision_in(submit("last", "ann", cents: 400)) == "decline 70, retry 2, ring 2"
  })
}

fn decline_ann() {
  use_rules([large, retry])
  expect decision_in(submit("o1", "ann", cents: 90_000)) == "decline 70, large 90000"
}

test "a clock that's wrong for one order empties no window" {
  with_server(() => {
    decline_ann()
    wrong_by = each(-2h, 2h)
    move_clock(wrong_by)
    expect decision_in(submit("o2", "bo")) == "accept 0"
    move_clock(-wrong_by)

    wait(1m)
    expect decision_in(submit("o3", "ann")) == "review 30, retry 1"
    wait(1h)
    expect decision_in(submit("o4", "ann")) == "accept 0"

    for _ in 0..2 {
      expect run_trial(1).json_at("trial.unlabeled") == `{"accept":2,"review":1,"decline":1}`
      start([])
    }
  })
}

test "a request to mark keeps the orders' ages, and received_at and a period go by the clock" {
  with_server(() => {
    decline_ann()
    move_clock(24h)
    wait(1m)
    expect mark(true, ["Locker 7"]).int_at("changed") == 1
    expect decision_in(submit("o2", "ann")) == "review 30, retry 1"
    expect 24h + 1m <= time_of("o2") - time_of("o1") < 24h + 61s
    expect run_trial(1, "?from={time_of("o1") + 24h}").json_at("trial.unlabeled")
      == `{"accept":0,"review":1,"decline":0}`
  })
}

test "time doesn't stand still after the clock is set back by under a minute" {
  with_server(() => {
    use_rules([Rule { ..busy_account, within_seconds: 2 }])
    _ = submit("zed", "zed")
    move_clock(-50s)
    for i in 0..5 {
      if i > 0 { wait(10s) }
      expect decision_in(submit("o{i}", "ann")) == "accept 0"
    }

    wait(500ms)
    expect decision_in(submit("o5", "ann")) == "review 30, busy 2"
    expect_trial_to_agree()
  })
}

fn while_stopped(meanwhile: fn()) {
  kill()
  meanwhile()
  start([])
}

test "across a restart, the clock says how much time passed, and none did if it went back" {
  with_server(() => {
    decline_ann()
    while_stopped(() => wait(10m))
    expect decision_in(submit("o2", "ann")) == "review 30, retry 1"
    while_stopped(() => move_clock(-24h))
    expect decision_in(submit("o3", "ann")) == "review 30, retry 1"
    while_stopped(() => wait(2h))
    expect decision_in(submit("o4", "ann")) == "accept 0"
    expect_trial_to_agree()
  })
}

// These are whole tens of seconds, so no order is near a window's edge.
table Span | length: Duration {
  brief    | 10s
  zero     | 0s
  short    | 50s
  medium   | 2m
  long     | 2h
}

const window_seconds = [5, 15, 65, 185, 7_225]

// What happens before an order.
type Interruption = nothing | marking | restart
data Interval { pause: Span, clock_step: Span, is_set_back: Bool, interruption: Interruption }
type Intervals = List<Interval> where 1 <= it.size <= 10

// Each order has its own bit of the amount, so a total says just which orders are in the window.
fn totals_in_windows(ages: [Duration]) -> List<Int> {
  window_seconds.map(seconds => {
    List.filled_by(ages.size, i => if ages[i] < 1s * seconds { 1 << i } else { 0 }).sum()
  })
}

fn amount_rule(seconds: Int, at_least: Int = 0, at_most: Int = 1 << 30) -> Rule {
  Rule {
    name: "{seconds}",
    measure: "amount_cents",
    scope: "account",
    within_seconds: seconds,
    at_least,
    at_most,
    points: 6,
  }
}

test "a window has the orders that are really that young, whatever is done to the clock" (
  intervals: Intervals,
) {
  with_server(() => {
    any_total = window_seconds.map(it => amount_rule(it))
    use_rules(any_total)
    _ = submit("o0", "ann", cents: 1)
    var ages: List<Duration> = [0s]
    for i, Interval { pause, clock_step, is_set_back, interruption } in intervals {
      move_clock(if is_set_back { -clock_step.length } else { clock_step.length })
      wait(pause.length)
      match interruption {
        :nothing => {}
        :marking => expect mark(true, ["Locker {i}"]).int_at("changed") == 1
        :restart => while_stopped(() => {})
      }

      reply = submit("o{i + 1}", "ann", cents: 2 << i)
      by_the_clock = max(time_of("o{i + 1}") - time_of("o{i}"), 0s)
      passed = if interruption is :restart { by_the_clock } else { pause.length }
      ages = ages.map(age => age + passed) + [0s]
      expect List.filled_by(window_seconds.size, n => reply.int_at("rules.{n}.value"))
        == totals_in_windows(ages)
    }

    // Only the last order can reach these totals, and it's held if a trial gives it them all.
    totals = totals_in_windows(ages)
    exact = List.filled_by(totals.size, i => amount_rule(window_seconds[i], totals[i], totals[i]))
    expect try_rules(exact).int_at("trial.unlabeled.review") == 1
  })
}

test "/healthz gives 503 from when an order can't be saved until saving works again" {
  with_server(() => {
    expect submit("o1", "ann").status() == 201 and health() == 200
    expect submit("o2", "ann", cents: -1).status() == 400
      and submit("o1", "ann", cents: 1).status() == 409
    expect consistently(3s, () => health() == 200)

    set_disk_fault(:error)
    expect submit("o2", "ann").status() == 503
    wait(2s)
    expect consistently(1m, () => health() == 503)

    if each(false, true) { kill() }
    set_disk_fault(:ok)
    if not scenarios.program_is_running() { start([]) }
    expect becomes_true(15s, () => health() == 200)
    expect submit("o3", "ann").status() == 201
  })
}

table Drive | fault: DiskFault {
  working   | :ok
  broken    | :error
  full      | :full
}

table Sent  | id: Str? | cents: Int {
  new_order | none     | 500
  repeat    | "first"  | 500
  id_taken  | "first"  | 1
  malformed | none     | -1
}

type Episodes = List<(Drive, Sent?)> where it.size <= 8

test "/healthz is down just from an order's 503 until the disk works, whatever else happens" (
  episodes: Episodes,
) {
  with_server(() => {
    _ = submit("first", "ann")
    var is_down = false
    for i, (disk, sent) in episodes {
      set_disk_fault(disk.fault, optional: true)
      if disk is :working {
        wait(15s)
        is_down = false
      }

      if sent is some(order)
          and submit(order.id else "o{i}", "ann", cents: order.cents).status() == 503 {
        is_down = true
      }

      wait(2s)
      expect consistently(5s, () => health() == if is_down { 503 } else { 200 })
    }
  })
}

test "orders that fail together take /healthz down, and one that's refused later takes it down again" {
  with_server(() => {
    for round in 0..2 {
      set_disk_fault(:error)
      statuses =
        simulate(only: [], () => tasks.map_index(3, i => submit("o{round}-{i}", "ann").status()))
      expect statuses == [503, 503, 503]
      wait(2s)
      expect health() == 503

      set_disk_fault(:ok)
      expect becomes_true(15s, () => health() == 200)
    }
  })
}

// Each route, and who may call it.
const permissions: List<(Text, Text, List<Text>)> = [
  ("POST", "/orders", ["shop"]),
  ("GET", "/orders", ["ada", "rex"]),
  ("GET", "/orders/o1", ["ada", "rex"]),
  ("GET", "/review-queue", ["ada", "rex"]),
  ("PUT", "/orders/o1/label", ["rex"]),
  ("POST", "/scorecards", ["ada"]),
  ("GET", "/scorecards", ["ada"]),
  ("GET", "/scorecards/1", ["ada"]),
  ("GET", "/scorecards/1/trial", ["ada"]),
  ("PUT", "/active-scorecard", ["ada"]),
  ("GET", "/active-scorecard", ["ada"]),
  ("POST", "/public-details", ["ada"]),
  ("GET", "/public-details", ["ada", "rex"]),
]

test "each route is only for those whose job it is" {
  with_server(() => {
    for (method, path, allowed) in permissions {
      body = if method == "GET" { "" } else { "\{}" }
      expect anonymous().call(method, path, body).status() == 401
      expect client("eve").call(method, path, body).status() == 401
      for name in ["shop", "ada", "rex"] {
        status = client(name).call(method, path, body).status()
        expect status != 401 and (status == 403) == not allowed.has(name)
      }
    }
  })
}

test "the server won't start if one token has two jobs" {
  shared_token =
    each("ANALYST_TOKENS=ada:shop-secret-0123456789", "REVIEWER_TOKENS=rex:ada-secret-0123456789")
  with_server(() => {
    kill()
    since = checkpoint()
    start([shared_token])
    expect since.exit_codes() == [2] and since.was_logged("also in another list")
  })
}

fn set_up_shop(name: Str) -> Customer {
  use_rules([busy_account, linked_to_fraud])
  for i in 0..2 { _ = submit("{name}-{i}", name, token: "visa") }
  _ = label("{name}-0", "fraudulent")
  _ = mark(true, ["Locker {name}"])
  Customer { people: [client("ada"), client("rex"), client("shop")] }
}

// This sends thousands of generated requests, and fails if one causes a panic or gets a 500.
test "no sequence of requests breaks a rule" (seed: request_search.Seed) {
  request_search.run(scene => with_server(scene), seed, set_up_shop)
}
