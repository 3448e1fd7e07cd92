// model.tests compares a Scorer with a plain model. These show how it takes a mark.
import sim
import tasks
import ./events { Address, Id, Label, Order }

// A Scorer with one rule, which any value meets, and the position of its next event.
type Replay { scorer: Scorer, position: Position = 0 }

fn Replay.new(measure: Measure, scope: Scope) -> Replay {
  rule = Rule { name: "any", measure, scope, within_seconds: 60, at_least: 0, points: 1 }
  Replay { scorer: Scorer(Scorecard { ..scorecard.blank, rules: [rule] }) }
}

fn Replay.learn(edit self, event: Event) -> Decision? {
  @position += 1
  @scorer.learn(@position - 1, event)
}

// Returns what the rule measures.
fn Replay.buy(edit self, account: Id, address: Address?, token: Id?, at: Duration = 0s) -> Int? {
  order = Order { id: "any", account, amount_cents: 1, address, payment_token: token }
  decision = try @learn(:ordered(Arrival { order, at: Moment.epoch() + at }))
  decision.rules.first()?.value
}

fn Replay.mark_locker(edit self, is_public: Bool) {
  _ = @learn(:marked(Marking { is_public, addresses: ["LOCKER 7."] }, "ada", Moment.epoch()))
}

test "a mark splits a group, and taking it off links the orders that came meanwhile" {
  var replay = Replay(:accounts, :group)
  _ = replay.buy("ann", "Locker 7", "visa")
  _ = replay.buy("bo", "Locker 7", "visa")
  expect replay.buy("cy", "Locker 7", none) == 3

  replay.mark_locker(true)
  expect replay.buy("cy", none, none) == 1 and replay.buy("bo", none, none) == 2
  expect replay.buy("di", "Locker 7", none) == 1

  replay.mark_locker(false)
  expect replay.buy("ann", none, none) == 4
}

test "a label stays with its own part of a group that's split" {
  var replay = Replay(:fraudulent_orders, :group)
  for account in ["ann", "bo"] { _ = replay.buy(account, "Locker 7", none) }
  _ = replay.learn(:labeled(0, Label { verdict: :fraudulent, reviewer: "rex", at: Moment.epoch() }))
  replay.mark_locker(true)
  expect replay.buy("ann", none, none) == 1 and replay.buy("bo", none, none) == 0
}

test "a rule about a public address isn't met" {
  var replay = Replay(:orders, :address)
  replay.mark_locker(true)
  expect replay.buy("ann", "Locker 7", none) is none
  replay.mark_locker(false)
  expect replay.buy("bo", "Locker 7", none) == 2
}

test "a public address counts once in each group, and once when they join" {
  var replay = Replay(:addresses, :group)
  replay.mark_locker(true)
  expect replay.buy("ann", "Locker 7", "visa", at: 0s) == 1
  expect replay.buy("bo", "Locker 7", none, at: 30s) == 1
  expect replay.buy("bo", "2 Elm St", "visa", at: 40s) == 2
  expect replay.buy("ann", none, none, at: 60s) == 2
  expect replay.buy("ann", none, none, at: 90s) == 1
}

// It has a rule about the group for each measure. Each stranger has details of their own, and every
// one of the lockers is shared by five accounts.
fn Replay.among_strangers(count: Int) -> Replay {
  rules = Measure.all.map(measure => {
    Rule { name: "{measure}", measure, scope: :group, at_least: 0, points: 0 }
  })

  var replay = Replay { scorer: Scorer(Scorecard { ..scorecard.blank, rules }) }
  for i in 0..count { _ = replay.buy("stranger {i}", "{i} High St", "card {i}") }
  for i in 0..40 {
    _ = replay.buy("neighbor {i}", "Locker {i % 8}", "wallet {i % 4}")
  }

  replay
}

test "marking a small locker takes no more memory in a long history" {
  [short, long] = [100, 4_000].map(count => {
    var replay = Replay.among_strangers(count)
    sim.bytes_allocated(() => replay.mark_locker(true))
  }) else panic("there are two")

  expect long <= 2 * short
}

type Digit = Int where 0 <= it <= 9
type Digits = List<Digit> where it.size <= 3
data Request { is_public: Bool, lockers: Digits, wallets: Digits, repeats_placeholder: Bool }
type Requests = List<Request> where 1 <= it.size <= 4

const placeholder = Marking { is_public: true, addresses: ["N/A"] }

fn Request.to_marking(self) -> Marking {
  var marking = Marking { is_public: @is_public }
  for n in @lockers { marking.addresses.push("Locker {n}") }
  for n in @wallets { marking.payment_tokens.push("wallet {n}") }
  if @is_public and @repeats_placeholder { marking.addresses.push("N/A") }
  marking
}

// In a test, the limit on CPU time is a count of calls and loop passes. It has room for the history
// and the neighbors' groups, but not for counting the history at each request.
test "no request's work grows with the orders outside the groups that it splits or joins" (
  requests: Requests,
) {
  tasks.isolated(limits: tasks.Limits { cpu: :total(200ms) }, () => {
    var replay = Replay.among_strangers(0)
    _ = replay.learn(:marked(placeholder, "ada", Moment.epoch()))
    for i in 0..5_000 { _ = replay.buy("stranger {i}", "N/A", "card {i}") }
    for i in 0..200 {
      _ = replay.learn(:marked(requests[i % requests.size].to_marking(), "ada", Moment.epoch()))
    }
  })
}
