// The routes never break `State.rules`, so these tests break each rule on purpose.
import ./events { OrderId }

fn order(id: OrderId) -> Order { Order { id, account: "ann", amount_cents: 500 } }

fn reading(ms: Int = 0) -> Reading { Reading { run: 1, ms } }

fn arrival_of(id: OrderId) -> Event { :ordered(Arrival { order: order(id), at: Moment.epoch() }) }

// The first rule that this edit breaks, in a State that has one order and one scorecard.
fn broken_rule(make_edit: fn(edit State)) -> Text? {
  var before = State {}
  _ = before.submit(order("o1"), Moment.epoch(), reading())
  _ = before.add_scorecard(scorecard.blank)
  var after = copy before, tx = saved_state.fake_tx("", Moment.epoch())
  make_edit(edit after)
  saved_state.run_rules(before, after, edit tx)
  tx.broken_rule.map(rule => "{rule.text()}")
}

fn is_allowed(make_edit: fn(edit State)) -> Bool { broken_rule(make_edit) is none }

fn breaks(word: Str, make_edit: fn(edit State)) -> Bool {
  broken_rule(make_edit) is some(rule) and rule.contains(word)
}

test "the past is never rewritten" {
  expect is_allowed(state => _ = state.submit(order("o2"), Moment.epoch(), reading()))
  expect breaks("past", state => state.log.remove(0))
  expect breaks("past", state => state.log.put(0, arrival_of("o2")))
  expect breaks("past", state => state.log.insert(-1, arrival_of("o2")))
}

test "a scorecard is never changed or removed" {
  expect is_allowed(state => _ = state.add_scorecard(scorecard.blank))
  expect breaks("scorecard", state => state.scorecards.remove(1))
  expect breaks("scorecard", state => state.scorecards.put(1, Scorecard {
    ..scorecard.blank,
    decline_at: 3,
  }))
}

test "a decision is never changed or removed" {
  label = Label { verdict: :honest, reviewer: "rex", at: Moment.epoch() }
  expect is_allowed(state => state.label(0, label))
  expect breaks("decision", state => state.cases.remove(0))

  rule = scorecard.Rule { name: "all", measure: :orders, scope: :order, at_least: 1, points: 1 }
  declined = Scorecard { ..scorecard.blank, rules: [rule] }.decide([1])
  expect breaks("decision", state => _ =
    state.cases.update(0, case => { case.decision = declined }))
  expect breaks("decision", state => _ = state.cases.update(0, case => { case.version = 1 }))
}

test "nothing is logged unless the whole log is counted" {
  expect breaks("counted", state => state.log.insert(1, arrival_of("o2")))
}

test "a recount of several batches leaves the counts that the orders left as they came" {
  var live = State {}
  for i in 0..2 * batch_size + 1 {
    _ = live.submit(order("o{i}"), Moment.from_ms(i * 7), reading(i * 7))
  }

  live.label(3, Label { verdict: :fraudulent, reviewer: "rex", at: Moment.epoch() })

  var upgraded = State { ..live, history: History() }
  for _ in 0..3 { upgraded.count_batch() }
  expect upgraded.events_behind() == 0

  rules = scorecard.Measure.all.map(measure => {
    scorecard.Rule { name: "{measure}", measure, scope: :group, at_least: 0, points: 1 }
  })

  card = Scorecard { ..scorecard.blank, rules }
  expect upgraded.history.score_newest(card) == live.history.score_newest(card)
}

const wallet = Marking { is_public: true, payment_tokens: ["wallet"] }

// Each order is from an account of its own. Returns how many accounts are in the last one's group.
fn State.pay_by_wallet(edit self, count: Int) -> Int {
  for _ in 0..count {
    id: OrderId = "o{@log.size()}"
    _ = @submit(
      Order { ..order(id), account: id, payment_token: "wallet" },
      Moment.epoch(),
      reading(),
    )
  }

  @accounts_in_last_group()
}

fn State.accounts_in_last_group(self) -> Int {
  rule = scorecard.Rule { name: "all", measure: :accounts, scope: :group, at_least: 0, points: 1 }
  @counts().score_newest(Scorecard { ..scorecard.blank, rules: [rule] }).rules[0].value
}

test "a request gains on orders that come faster than its usual batches, and changes none of them" {
  var state = State {}
  _ = state.pay_by_wallet(3 * batch_size)
  state.plan(wallet)

  var arrived = 0, batches = 1
  while not state.prepare_batch(arrived) {
    arrived = batch_size + 1
    expect state.pay_by_wallet(arrived) == state.log.size()
    batches += 1
    expect batches <= 3
  }

  expect state.pay_by_wallet(1) == state.log.size()
  expect state.mark(wallet, "ada", Moment.epoch()) == 1
  expect state.pay_by_wallet(1) == 1
}

test "counts that are discarded in several batches can be filled again" {
  var state = State {}
  _ = state.pay_by_wallet(2 * batch_size)
  for is_public in [true, false, true] {
    while state.has_leftovers() { state.discard_batch() }
    state.plan(Marking { ..wallet, is_public })
    expect state.mark(Marking { ..wallet, is_public }, "ada", Moment.epoch()) == 1
    expect state.pay_by_wallet(1) == if is_public { 1 } else { state.cases.size() }
  }
}

test "a request that changes nothing isn't logged, and needs no counting" {
  var state = State {}
  _ = state.pay_by_wallet(2 * batch_size)
  state.plan(Marking { ..wallet, is_public: false })
  expect state.prepare_batch(arrived: 0) and not state.has_leftovers()
  expect state.mark(Marking { ..wallet, is_public: false }, "ada", Moment.epoch()) == 0
  expect state.log.size() == 2 * batch_size
}

test "the blank details of old orders can be made public" {
  var state = State {}
  for id in ["ann", "bo"] {
    blank = Order { ..order(id), account: id, address: "\u{3164}", payment_token: " " }
    state.log.insert(state.log.size(), :ordered(Arrival { order: blank, at: Moment.epoch() }))
  }

  state.count_batch()
  expect state.accounts_in_last_group() == 2

  blanks = Marking { is_public: true, addresses: [" "], payment_tokens: [" "] }
  state.plan(blanks)
  expect state.mark(blanks, "ada", Moment.epoch()) == 2
  expect state.accounts_in_last_group() == 1
}
