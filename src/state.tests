// The routes never break `State.rules`, so these tests break each rule on purpose.
import ./events { Id }

fn order(id: Id) -> Order { Order { id, account: "ann", amount_cents: 500 } }

fn arrival_of(id: Id) -> Event { :ordered(Arrival { order: order(id), at: Moment.epoch() }) }

// Returns whether the rules allow this edit to a State that has one order and one scorecard.
fn is_allowed(make_edit: fn(edit State)) -> Bool {
  var before = State {}
  _ = before.submit(order("o1"), Moment.epoch())
  _ = before.add_scorecard(scorecard.blank)
  var after = copy before, tx = saved_state.fake_tx("", Moment.epoch())
  make_edit(edit after)
  saved_state.run_rules(before, after, edit tx)
  tx.broken_rule is none
}

test "the past is never rewritten" {
  expect is_allowed(state => _ = state.submit(order("o2"), Moment.epoch()))
  expect not is_allowed(state => state.log.remove(0))
  expect not is_allowed(state => state.log.put(0, arrival_of("o2")))
  expect not is_allowed(state => state.log.insert(-1, arrival_of("o2")))
}

test "a scorecard is never changed or removed" {
  expect is_allowed(state => _ = state.add_scorecard(scorecard.blank))
  expect not is_allowed(state => state.scorecards.remove(1))
  expect not is_allowed(state => state.scorecards.put(1, Scorecard {
    ..scorecard.blank,
    decline_at: 3,
  }))
}

test "a decision is never changed or removed" {
  expect not is_allowed(state => state.cases.remove(0))
  expect not is_allowed(state => _ = state.cases.update(0, case => { case.version = 1 }))
}
