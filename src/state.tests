// The routes never break `State.rules`, so these tests break each rule on purpose.
import ./events { OrderId }

fn order(id: OrderId) -> Order { Order { id, account: "ann", amount_cents: 500 } }

fn arrival_of(id: OrderId) -> Event { :ordered(Arrival { order: order(id), at: Moment.epoch() }) }

// Returns whether the rules allow this edit to a State that has one order and one scorecard.
fn is_allowed(make_edit: fn(edit State)) -> Bool {
  var before = State {}
  _ = before.submit(order("o1"), Moment.epoch())
  _ = before.add_scorecard(scorecard.blank)
  var after = copy before, tx = saved_state.fake_tx("", Moment.epoch())
  make_edit(edit after)
  saved_state.run_rules(before, after, edit tx)
  tx.broken_rule is none
}

test "the past is never rewritten" {
  expect is_allowed(state => _ = state.submit(order("o2"), Moment.epoch()))
  expect not is_allowed(state => state.log.remove(0))
  expect not is_allowed(state => state.log.put(0, arrival_of("o2")))
  expect not is_allowed(state => state.log.insert(-1, arrival_of("o2")))
}

test "a scorecard is never changed or removed" {
  expect is_allowed(state => _ = state.add_scorecard(scorecard.blank))
  expect not is_allowed(state => state.scorecards.remove(1))
  expect not is_allowed(state => state.scorecards.put(1, Scorecard {
    ..scorecard.blank,
    decline_at: 3,
  }))
}

test "a decision is never changed or removed" {
  label = Label { verdict: :honest, reviewer: "rex", at: Moment.epoch() }
  expect is_allowed(state => state.label(0, label))
  expect not is_allowed(state => state.cases.remove(0))

  rule = scorecard.Rule { name: "all", measure: :orders, scope: :order, at_least: 1, points: 1 }
  declined = Scorecard { ..scorecard.blank, rules: [rule] }.decide([1])
  expect not is_allowed(state => _ = state.cases.update(0, case => { case.decision = declined }))
  expect not is_allowed(state => _ = state.cases.update(0, case => { case.version = 1 }))
}
