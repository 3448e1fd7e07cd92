// Which orders are in a window when the clock is changed, or the server restarts.
import server/scenarios { kill, move_clock, start, wait }
import ./helpers {
  decision_in, expect_trial_to_agree, mark, run_trial, submit, time_of, try_rules, use_rules,
  with_server,
}
import ./rules { Rule, busy_account, large, retry }

with scenarios

fn decline_ann() {
  use_rules([large, retry])
  expect decision_in(submit("o1", "ann", cents: 90_000)) == "decline 70, large 90000"
}

test "a clock that's wrong for one order empties no window" {
  with_server(() => {
    decline_ann()
    wrong_by = each(-2h, 2h)
    move_clock(wrong_by)
    expect decision_in(submit("o2", "bo")) == "accept 0"
    move_clock(-wrong_by)

    wait(1m)
    expect decision_in(submit("o3", "ann")) == "review 30, retry 1"
    wait(1h)
    expect decision_in(submit("o4", "ann")) == "accept 0"

    for _ in 0..2 {
      expect run_trial(1).json_at("trial.unlabeled") == `{"accept":2,"review":1,"decline":1}`
      start([])
    }
  })
}

test "a request to mark keeps the orders' ages, and received_at and a period go by the clock" {
  with_server(() => {
    decline_ann()
    move_clock(24h)
    wait(1m)
    expect mark(true, ["Locker 7"]).int_at("changed") == 1
    expect decision_in(submit("o2", "ann")) == "review 30, retry 1"
    expect 24h + 1m <= time_of("o2") - time_of("o1") < 24h + 61s
    expect run_trial(1, "?from={time_of("o1") + 24h}").json_at("trial.unlabeled")
      == `{"accept":0,"review":1,"decline":0}`
  })
}

test "time doesn't stand still after the clock is set back by under a minute" {
  with_server(() => {
    use_rules([Rule { ..busy_account, within_seconds: 2 }])
    _ = submit("zed", "zed")
    move_clock(-50s)
    for i in 0..5 {
      if i > 0 { wait(10s) }
      expect decision_in(submit("o{i}", "ann")) == "accept 0"
    }

    wait(500ms)
    expect decision_in(submit("o5", "ann")) == "review 30, busy 2"
    expect_trial_to_agree()
  })
}

fn while_stopped(meanwhile: fn()) {
  kill()
  meanwhile()
  start([])
}

test "across a restart, the clock says how much time passed, and none did if it went back" {
  with_server(() => {
    decline_ann()
    while_stopped(() => wait(10m))
    expect decision_in(submit("o2", "ann")) == "review 30, retry 1"
    while_stopped(() => move_clock(-24h))
    expect decision_in(submit("o3", "ann")) == "review 30, retry 1"
    while_stopped(() => wait(2h))
    expect decision_in(submit("o4", "ann")) == "accept 0"
    expect_trial_to_agree()
  })
}

// These are whole tens of seconds, so no order is near a window's edge.
table Span | length: Duration {
  brief    | 10s
  zero     | 0s
  short    | 50s
  medium   | 2m
  long     | 2h
}

const window_seconds = [5, 15, 65, 185, 7_225]

// What happens before an order.
type Interruption = nothing | marking | restart

data Interval { pause: Span, clock_step: Span, is_set_back: Bool, interruption: Interruption }

type Intervals = List<Interval> where 1 <= it.size <= 10

// Each order has its own bit of the amount, so a total says just which orders are in the window.
fn totals_in_windows(ages: [Duration]) -> List<Int> {
  window_seconds.map(seconds => {
    List.filled_by(ages.size, i => if ages[i] < 1s * seconds { 1 << i } else { 0 }).sum()
  })
}

fn amount_rule(seconds: Int, at_least: Int = 0, at_most: Int = 1 << 30) -> Rule {
  Rule {
    name: "{seconds}",
    measure: "amount_cents",
    scope: "account",
    within_seconds: seconds,
    at_least,
    at_most,
    points: 6,
  }
}

test "a window has the orders that are really that young, whatever is done to the clock" (
  intervals: Intervals,
) {
  with_server(() => {
    any_total = window_seconds.map(it => amount_rule(it))
    use_rules(any_total)
    _ = submit("o0", "ann", cents: 1)
    var ages: List<Duration> = [0s]
    for i, Interval { pause, clock_step, is_set_back, interruption } in intervals {
      move_clock(if is_set_back { -clock_step.length } else { clock_step.length })
      wait(pause.length)
      match interruption {
        :nothing => {}
        :marking => expect mark(true, ["Locker {i}"]).int_at("changed") == 1
        :restart => while_stopped(() => {})
      }

      reply = submit("o{i + 1}", "ann", cents: 2 << i)
      by_the_clock = max(time_of("o{i + 1}") - time_of("o{i}"), 0s)
      passed = if interruption is :restart { by_the_clock } else { pause.length }
      ages = ages.map(age => age + passed) + [0s]
      expect List.filled_by(window_seconds.size, n => reply.int_at("rules.{n}.value"))
        == totals_in_windows(ages)
    }

    // Only the last order can reach these totals, and it's held if a trial gives it them all.
    totals = totals_in_windows(ages)
    exact = List.filled_by(totals.size, i => amount_rule(window_seconds[i], totals[i], totals[i]))
    expect try_rules(exact).int_at("trial.unlabeled.review") == 1
  })
}
