// Compares the service with a slow, plain model that's written from README.md. The model keeps a
// list of orders, and works out each window and group afresh.
import random
import ./events { Label, Order, Verdict }
import ./history { History }
import ./replay { replay }
import ./scorecard { Measure, Rule, Scope, Scorecard }
import ./scorer { Scorer }
import ./state { State }

// There are few of each thing, so that orders often share them.
type Name = Int where 0 <= it <= 7
type Cents = Int where 0 <= it <= 999
type Seconds = Int where -3 <= it <= 8

// Each row is one address, typed in three ways. Some are spelled like an account or a token.
const spellings: List<List<Text>> = [
  ["0", " 0.", "0,"],
  ["1", ".1", "1\n"],
  ["P.O. Box 5, Leeds", "PO Box 5, Leeds", "p o box5 leeds"],
  ["Flat 1, 12 High St", "flat1 . 12 HighSt.", "FLAT 1.12 HIGH ST"],
  ["Flat 11, 2 High St", "flat11,2highst", "F lat 11\t2 High S.t."],
  ["Flat 112 High St", "flat112highst", "Flat, 112, High St"],
  ["M1 1AA", "m1,1aa", "M 1 1 A A"],
  ["M11AA", "m 11 aa", "M.11.A.A."],
]

type Spelling = Int where 0 <= it <= 2

data Purchase {
  account: Name,
  address: Name?,
  spelling: Spelling,
  token: Name?,
  cents: Cents,
  delay: Seconds,
}

type Step = buy(Purchase) | resend(u8) | label(u8, Verdict)

data Past { purchase: Purchase, second: Int, verdict: Verdict? = none }

fn are_linked(a: Purchase, b: Purchase) -> Bool {
  a.account == b.account
    or (a.address is not none and a.address == b.address)
    or (a.token is not none and a.token == b.token)
}

fn group_of_last(orders: [Past]) -> List<Past> {
  var members = List<Past>(), others = copy orders, done = 0
  members.push(others.pop() else panic("there's an order"))
  while done < members.size {
    member = copy members[done].purchase
    members.extend(others.filter(it => are_linked(member, it.purchase)))
    others.retain(it => not are_linked(member, it.purchase))
    done += 1
  }

  members
}

// What the rule measures for the last of these orders, whose group is given.
fn expected_value(orders: [Past], group: [Past], rule: Rule) -> Int? {
  last = orders[orders.size - 1]
  var seen: List<Past> = match rule.scope {
    :order => [last]
    :account => orders.filter(it => it.purchase.account == last.purchase.account)
    :address if last.purchase.address is none => return none
    :address => orders.filter(it => it.purchase.address == last.purchase.address)
    :payment_token if last.purchase.token is none => return none
    :payment_token => orders.filter(it => it.purchase.token == last.purchase.token)
    :group => group
  }

  if rule.within_seconds is some(window) { seen.retain(it => last.second - it.second < window) }
  match rule.measure {
    :orders => seen.size
    :amount_cents => seen.sum(it => Int(it.purchase.cents))
    :accounts => Set.of(seen.map(it => it.purchase.account)).size
    :addresses => Set.of(seen.filter_map(it => it.purchase.address)).size
    :payment_tokens => Set.of(seen.filter_map(it => it.purchase.token)).size
    :honest_orders => seen.count(it => it.verdict is some(:honest))
    :fraudulent_orders => seen.count(it => it.verdict is some(:fraudulent))
  }
}

// Every measure of every scope, with and without a window. Each is met by any value above 0, so a
// decision shows them all.
fn every_rule() -> List<Rule> {
  var rules = List<Rule>()
  for measure in Measure.all {
    for scope in Scope.all {
      rule = Rule { name: "{measure} of {scope}", measure, scope, at_least: 1, points: 1 }
      rules.push(Rule { ..rule, name: "recent {rule.name}", within_seconds: 10 })
      rules.push(rule)
    }
  }

  rules
}

const card = Scorecard { name: "all", review_at: 42, decline_at: 52, rules: every_rule() }

fn to_order(number: Int, purchase: Purchase) -> Order {
  var order = Order { id: "{number}", account: "{purchase.account}", amount_cents: purchase.cents }
  if purchase.address is some(name) { order.address = spellings[name][purchase.spelling] }
  if purchase.token is some(name) { order.payment_token = "{name}" }
  order
}

fn check_against_model(steps: [Step], max_orders_moved: Size) {
  var shop = State(History.moving_at_most(max_orders_moved))
  var rebuilt = History.moving_at_most(max_orders_moved)
  var orders = List<Past>(), now = Moment.from_seconds(1_800_000_000), second = 0
  version = shop.add_scorecard(card)
  expect shop.activate(version)

  for step in steps {
    match step {
      :buy(purchase) => {
        now += Duration.from_seconds(purchase.delay)
        second += max(purchase.delay, 0)
        :first(position) = shop.submit(to_order(orders.size, purchase), now) else panic("it's new")
        orders.push(Past { purchase, second })

        listed = shop.case_at(position).decision.rules
        group = group_of_last(orders)
        for rule in card.rules {
          value = listed.first_where(hit => hit.name == rule.name)?.value else 0
          expect (rule.name, value) == (rule.name, expected_value(orders, group, rule) else 0)
        }

        // A History that's filled from the log afterward, in batches, has the same counts.
        if orders.size % 3 == 0 {
          while rebuilt.events_learned < shop.log.size() { rebuilt.catch_up(shop.log, 2) }
          expect rebuilt.score_newest(card) == shop.case_at(position).decision
        }
      }
      :resend(pick) => if not orders.is_empty() {
        at = pick % orders.size
        expect shop.submit(to_order(at, orders[at].purchase), now) is :repeat(_)
      }
      :label(pick, verdict) => if not orders.is_empty() {
        at = pick % orders.size
        (position, _) = shop.find_order("{at}") else panic("it was submitted")
        shop.label(position, Label { verdict, reviewer: "rex", at: now })
        orders[at].verdict = verdict
      }
    }
  }

  // A trial of the active scorecard decides as the checkout was told, down to each rule's value.
  var trial = Scorer(card)
  for (position, event) in shop.log.all().to_list() {
    expect trial.learn(position, event) == shop.cases.get(position)?.decision
  }

  expect replay(shop.log, card).map(it => it.outcome)
    == shop.cases.all().map(row => row.value().decision.outcome)
}

test "every count agrees with the model" (steps: List<Step>) {
  check_against_model(steps, max_orders_moved: each(0, 2, 2_000))
}

// Generated lists are short. In this one, details are seldom shared, so that groups grow large
// before they meet.
test "every count agrees with the model over a long run" {
  var rng = random.new(each(1..=4)), steps = List<Step>()
  for _ in 0..400 {
    account = rng.below(8)
    address = if rng.below(60) == 0 { rng.below(8) } else { account }
    token = if rng.below(60) == 0 { rng.below(8) } else { account }
    steps.push(:buy(Purchase {
      account,
      address,
      spelling: rng.below(3),
      token,
      cents: rng.below(1000),
      delay: rng.below(2),
    }))

    if rng.below(4) == 0 {
      steps.push(:label(u8(rng.below(256)), Verdict.all[rng.below(2)]))
    }
  }

  check_against_model(steps, max_orders_moved: each(10, 2_000))
}
