// Compares the service with a slow, plain model that's written from README.md. The model keeps a
// list of orders, and works out each window and group afresh.
import random
import ./events { Arrival, Event, Label, Marking, Order, PublicFields, Verdict }
import ./history { History, Source }
import ./replay { replay }
import ./scorecard { Hit, Measure, Outcome, Rule, Scope, Scorecard, WindowSeconds }
import ./scorer { Scorer }
import ./state { State, Version }
import ./stopwatch { Reading }
import ./trial { Outcomes, Period, Report, Tally }

// There are few of each thing, so that orders often share them.
type Name = Int where 0 <= it <= 7
type Cents = Int where 0 <= it <= 999
type Seconds = Int where -3 <= it <= 8

// These put an order on a window's edge, a millisecond to either side, or well away from it.
table Fraction | ms: Int {
  whole        | 0
  just_over    | 1
  just_under   | -1
  half         | 500
}

// Each row is one address, typed in four ways. Some are spelled like an account or a token.
const spellings: List<List<Text>> = [
  ["0", " 0.", "0,", "\u{feff}0"],
  ["1", ".1", "1\n", "1\u{3164}"],
  ["P.O. Box 5, Iğdır", "PO BOX 5, IĞDIR", "p o box5 ığdır", "PO B\u{200b}ox 5 İğdir"],
  ["Flat 1, 12 High St", "flat1 . 12 HighSt.", "FLAT 1.12 HIGH ST", "Flat 1\u{1} 12 High St"],
  ["Flat 11, 2 High St", "flat11,2highst", "F lat 11\t2 High S.t.", "Flat 11 \u{200d}2 High St"],
  ["Flat 112 High St", "flat112highst", "Flat, 112, High St", "Flat 1\u{ad}12 High St"],
  ["M1 1AA", "m1,1aa", "M 1 1 A A", "\u{202a}M1 1AA\u{202c}"],
  ["M11AA", "m 11 aa", "M.11.A.A.", "M1\u{200b}1AA"],
]

type Spelling = Int where 0 <= it <= 3

data Purchase {
  account: Name,
  address: Name?,
  spelling: Spelling,
  token: Name?,
  cents: Cents,
  delay: Seconds,
  fraction: Fraction,
  clock_step: Seconds = 0,  // The clock is set ahead by this. A negative delay sets it back too.
  follows_restart: Bool = false,
}

type Few = Int where 0 <= it <= 4
type Length = Int where 1 <= it <= 12
type Weight = Int where -2 <= it <= 4

data DraftRule {
  measure: Measure,
  scope: Scope,
  window: Length?,
  at_least: Few?,
  width: Few?,
  points: Weight,
}

type DraftRules = List<DraftRule> where it.size <= 100
data Draft { review_above: Few, width: Few, rules: DraftRules }

type Names = List<Name> where it.size <= 3
data Request { is_public: Bool, addresses: Names, spelling: Spelling, tokens: Names }

// A request to mark takes several steps, and any others can come between them.
type Step =
  | buy(Purchase)
  | resend(u8)
  | reuse_id(u8, Purchase)
  | label(u8, Verdict)
  | activate(Draft)
  | mark(Request)
  | begin_marking(Request)
  | prepare
  | finish_marking

// `at` is what the clock said, and `ms` is the time that's taken to have passed.
data Past {
  purchase: Purchase,
  at: Moment,
  ms: Int,
  verdict: Verdict? = none,
  outcome: Outcome? = none,
}

data Public { addresses: Set<Name> = Set(), tokens: Set<Name> = Set() }

fn is_private(detail: Name?, public: Set<Name>) -> Bool {
  detail is some(it) and not public.has(it)
}

fn are_linked(a: Purchase, b: Purchase, public: Public) -> Bool {
  a.account == b.account
    or (is_private(a.address, public.addresses) and a.address == b.address)
    or (is_private(a.token, public.tokens) and a.token == b.token)
}

fn group_of_last(orders: [Past], public: Public) -> List<Past> {
  var members = List<Past>(), others = copy orders, done = 0
  members.push(others.pop() else panic("there's an order"))
  while done < members.size {
    member = copy members[done].purchase
    members.extend(others.filter(it => are_linked(member, it.purchase, public)))
    others.retain(it => not are_linked(member, it.purchase, public))
    done += 1
  }

  members
}

// What the rule measures for the last of these orders, whose group is given.
fn expected_value(orders: [Past], group: [Past], public: Public, rule: Rule) -> Int? {
  last = orders[orders.size - 1]
  var counted: List<Past> = match rule.scope {
    :order => [last]
    :account => orders.filter(it => it.purchase.account == last.purchase.account)
    :address if not is_private(last.purchase.address, public.addresses) => return none
    :address => orders.filter(it => it.purchase.address == last.purchase.address)
    :payment_token if not is_private(last.purchase.token, public.tokens) => return none
    :payment_token => orders.filter(it => it.purchase.token == last.purchase.token)
    :group => group
  }

  if rule.within_seconds is some(window) { counted.retain(it => last.ms - it.ms < window * 1000) }
  match rule.measure {
    :orders => counted.size
    :amount_cents => counted.sum(it => Int(it.purchase.cents))
    :accounts => Set.of(counted.map(it => it.purchase.account)).size
    :addresses => Set.of(counted.filter_map(it => it.purchase.address)).size
    :payment_tokens => Set.of(counted.filter_map(it => it.purchase.token)).size
    :honest_orders => counted.count(it => it.verdict is some(:honest))
    :fraudulent_orders => counted.count(it => it.verdict is some(:fraudulent))
    :declined_orders => counted.count(it => it.outcome is some(:decline))
  }
}

// The outcome for the last of these orders, and the rules that it meets.
fn expected_decision(orders: [Past], public: Public, card: Scorecard) -> (Outcome, List<Hit>) {
  group = group_of_last(orders, public)
  hits = card.rules.filter_map(rule => {
    value = try expected_value(orders, group, public, rule)
    if value < (rule.at_least else value) or value > (rule.at_most else value) { return none }
    some(Hit { name: rule.name, value, points: rule.points })
  })

  score = hits.sum(hit => Int(hit.points))
  (Outcome.all[[card.review_at, card.decline_at].count(threshold => score >= threshold)], hits)
}

fn expected_tally(orders: [(Outcome, Verdict?)]) -> Tally {
  [fraudulent, honest, unlabeled] = [some(Verdict.fraudulent), some(:honest), none].map(verdict => {
    Outcomes {
      accept: orders.count(it => it == (:accept, verdict)),
      review: orders.count(it => it == (:review, verdict)),
      decline: orders.count(it => it == (:decline, verdict)),
    }
  }) else panic("there are three")

  Tally {
    caught: fraudulent.review + fraudulent.decline,
    missed: fraudulent.accept,
    wrongly_stopped: honest.review + honest.decline,
    fraudulent,
    honest,
    unlabeled,
  }
}

// Every measure of every scope, with and without a window. Each is met by any value that's at least
// `least`, so a decision shows them all. One more is for a `large` amount, without which no order
// is declined, so that some are and some aren't.
fn every_rule(window: WindowSeconds, least: Few, large: Size = 500) -> Scorecard {
  var rules: List<Rule> = [
    Rule { name: "large", measure: :amount_cents, scope: :order, at_least: large, points: 40 },
  ]

  for measure in Measure.all {
    for scope in Scope.all {
      rule = Rule { name: "{measure} of {scope}", measure, scope, at_least: least, points: 1 }
      rules.push(Rule { ..rule, name: "recent {rule.name}", within_seconds: window })
      rules.push(rule)
    }
  }

  Scorecard { name: "all", review_at: 56, decline_at: 88, rules }
}

fn to_scorecard(draft: Draft) -> Scorecard {
  rules = List.filled_by(draft.rules.size, i => {
    DraftRule { measure, scope, window, at_least, width, points } = draft.rules[i]
    at_most = if at_least is some(least) { width.map(it => least + it) } else { width else 0 }
    Rule { name: "{i}", measure, scope, within_seconds: window, at_least, at_most, points }
  })

  review_at = draft.review_above + 1
  Scorecard { name: "draft", review_at, decline_at: review_at + draft.width, rules }
}

fn to_order(number: Int, purchase: Purchase) -> Order {
  var order = Order { id: "{number}", account: "{purchase.account}", amount_cents: purchase.cents }
  if purchase.address is some(name) { order.address = spellings[name][purchase.spelling] }
  if purchase.token is some(name) { order.payment_token = "{name}" }
  order
}

fn to_marking(request: Request) -> Marking {
  var marking = Marking { is_public: request.is_public }
  for name in request.addresses { marking.addresses.push(spellings[name][request.spelling]) }
  for name in request.tokens { marking.payment_tokens.push("{name}") }
  marking
}

// Returns how many it changed.
fn set_public(edit public: Set<Name>, names: [Name], is_public: Bool) -> Int {
  was = public.size
  if is_public { public.extend(names) } else { public.retain(it => not names.has(it)) }
  (public.size - was).abs()
}

// The service and the model, which take each step side by side.
type Run {
  shop: State,
  empty: History,
  rebuilt: History,
  now: Moment = Moment.from_seconds(1_800_000_000),
  reading: Reading = Reading { run: 0, ms: 0 },
  card: Scorecard = scorecard.blank,
  version: Version? = none,
  orders: List<Past> = [],
  public: Public = Public {},
  known_then: List<(List<Past>, Public)> = [],  // Those two, as they were when each order came.
  unfinished: Request? = none,
}

fn Run.new(max_orders_moved: Size) -> Run {
  history = History.moving_at_most(max_orders_moved)
  Run { shop: State(copy history), empty: copy history, rebuilt: history }
}

fn Run.activate(edit self, card: Scorecard) {
  version = @shop.add_scorecard(card)
  expect @shop.activate(version)
  @card = card
  @version = version
}

fn Run.buy(edit self, purchase: Purchase) {
  delay_ms = purchase.delay * 1000 + purchase.fraction.ms
  (real_ms, clock_ms) = (max(delay_ms, 0), delay_ms + purchase.clock_step * 1000)
  @now += Duration.from_ms(clock_ms)
  @reading.ms += real_ms
  if purchase.follows_restart { @reading = Reading { run: @reading.run + 1, ms: 0 } }

  order = to_order(@orders.size, purchase)
  :first(position) = @shop.submit(order, @now, @reading) else panic("it's new")
  passed_ms = if purchase.follows_restart { max(clock_ms, 0) } else { real_ms }
  @orders.push(Past { purchase, at: @now, ms: (@orders.last()?.ms else 0) + passed_ms })
  @known_then.push((@orders, @public))

  case = @shop.case_at(position)
  expect (case.decision.outcome, case.decision.rules) == expected_decision(@orders, @public, @card)
  expect case.version == @version
  @orders[@orders.size - 1].outcome = case.decision.outcome

  // A History that's filled from the log afterward, in batches, has the same counts.
  if @orders.size % 3 == 0 {
    source = Source { log: @shop.log, cases: @shop.cases, marks: @shop.marks, when: :now }
    while @rebuilt.events_learned < @shop.log.size() { @rebuilt.catch_up(source, batch_size: 2) }

    expect @rebuilt.score_newest(@card) == case.decision
  }
}

fn Run.send_again(edit self, number: Int, purchase: Purchase) {
  order = to_order(number, purchase)
  (position, _) = @shop.find_order(order.id) else panic("it was submitted")
  is_same = order == to_order(number, @orders[number].purchase)
  expect @shop.submit(order, @now, @reading) == if is_same { :repeat(position) } else { :id_taken }
}

// Any request that's unfinished is dropped, as it would be by a crash.
fn Run.begin_marking(edit self, request: Request) {
  while @shop.has_leftovers() { @shop.discard_batch() }
  @shop.plan(to_marking(request))
  @unfinished = request
}

fn Run.finish_marking(edit self) {
  request = @unfinished.take() else return
  changed = set_public(edit @public.addresses, request.addresses, request.is_public)
    + set_public(edit @public.tokens, request.tokens, request.is_public)
  expect @shop.mark(to_marking(request), "ada", @now) == changed
  @rebuilt = copy @empty
}

fn Run.take_steps(edit self, steps: [Step]) {
  for step in steps {
    count = @orders.size
    match step {
      :activate(draft) => @activate(to_scorecard(draft))
      :buy(purchase) => @buy(purchase)
      :mark(request) => {
        @begin_marking(request)
        @finish_marking()
      }
      :begin_marking(request) => @begin_marking(request)
      :prepare => _ = @shop.prepare_batch(arrived: 0)
      :finish_marking => @finish_marking()
      :resend(pick) => if count > 0 { @send_again(pick % count, @orders[pick % count].purchase) }
      :reuse_id(pick, purchase) => if count > 0 { @send_again(pick % count, purchase) }
      :label(pick, verdict) => if count > 0 {
        (position, _) = @shop.find_order("{pick % count}") else panic("it was submitted")
        @shop.label(position, Label { verdict, reviewer: "rex", at: @now })
        @orders[pick % count].verdict = verdict
      }
    }
  }
}

// A trial decides as the checkout would have been told, down to each rule's value.
fn Run.check_trial(self, card: Scorecard, period: Period = Period {}) {
  var expected = List<(Outcome, List<Hit>)>()
  for (known, public) in @known_then {
    // Had this scorecard been active, it would have decided the earlier orders too.
    var orders = copy known
    for i, (outcome, _) in expected { orders[i].outcome = outcome }
    expected.push(expected_decision(orders, public, card))
  }

  var scorer = Scorer(card), decisions = List<(Outcome, List<Hit>)>()
  for (position, event) in @shop.log.all().to_list() {
    if scorer.learn(position, event) is some(it) { decisions.push((it.outcome, it.rules)) }
  }

  expect decisions == expected
  expect replay(@shop.log, card).map(it => it.outcome) == expected.map(it => it.0)

  var counted = List.filled_by(@orders.size, i => i)
  if period.from is some(from) { counted.retain(i => @orders[i].at >= from) }
  if period.before is some(before) { counted.retain(i => @orders[i].at < before) }
  told = @orders.filter_map(it => it.outcome)
  expect trial.run(@shop, card, period) == Report {
    orders: counted.size,
    trial: expected_tally(counted.map(i => (expected[i].0, @orders[i].verdict))),
    actual: expected_tally(counted.map(i => (told[i], @orders[i].verdict))),
  }
}

// A time at or near that of one of the orders.
fn Run.time_near(self, pick: (u8, Fraction)?) -> Moment? {
  (number, fraction) = try pick
  if @orders.is_empty() { return none }
  @orders[number % @orders.size].at + Duration.from_ms(fraction.ms)
}

test "every count agrees with the model" (steps: List<Step>, window: Length) {
  card = every_rule(window, least: 0)
  var run = Run(max_orders_moved: each(0, 2, 2_000))
  run.activate(card)
  run.take_steps(steps.filter(it => it is not :activate(_)))
  run.check_trial(card)
}

test "decisions and a trial's report agree with the model, for any scorecards and period" (
  steps: List<Step>,
  draft: Draft,
  from: (u8, Fraction)?,
  before: (u8, Fraction)?,
) {
  var run = Run(max_orders_moved: 2)
  run.take_steps(steps)
  run.check_trial(to_scorecard(draft))
  run.check_trial(run.card, Period { from: run.time_near(from), before: run.time_near(before) })
}

// Few drafts have an order's outcome hang on those before it. In these two, it always does.
test "decisions and trials agree with the model where one decline leads to the next, or prevents it" (
  steps: List<Step>,
  scopes: (Scope, Scope),
  window: Length?,
) {
  large = Rule { name: "large", measure: :amount_cents, scope: :order, at_least: 500, points: 2 }
  retry = Rule {
    ..large,
    name: "retry",
    measure: :declined_orders,
    within_seconds: window,
    at_least: 1,
  }

  blank = Scorecard { ..scorecard.blank, decline_at: 2 }
  leads = Scorecard { ..blank, rules: [large, Rule { ..retry, scope: scopes.0 }] }
  prevents = Scorecard { ..blank, rules: [large, Rule { ..retry, scope: scopes.1, points: -1 }] }

  var run = Run(max_orders_moved: 2)
  run.activate(each(leads, prevents))
  run.take_steps(steps)
  for card in [leads, prevents] { run.check_trial(card) }
}

// Generated lists are short. In this one, details are seldom shared, so that groups grow large
// before they meet.
test "every count agrees with the model over a long run" {
  (seed, window) = each((1, 10), (2, 1), (3, 10), (4, 60))
  var rng = random.new(seed), steps = List<Step>()
  for _ in 0..400 {
    account = rng.below(8)
    address = if rng.below(60) == 0 { rng.below(8) } else { account }
    token = if rng.below(60) == 0 { rng.below(8) } else { account }
    steps.push(:buy(Purchase {
      account,
      address,
      spelling: rng.below(4),
      token,
      cents: rng.below(1000),
      delay: rng.below(2),
      fraction: Fraction.all[rng.below(4)],
    }))

    if rng.below(4) == 0 {
      steps.push(:label(u8(rng.below(256)), Verdict.all[rng.below(2)]))
    }
  }

  card = every_rule(window, least: 1)
  var run = Run(max_orders_moved: each(10, 2_000))
  run.activate(card)
  run.take_steps(steps)
  run.check_trial(card)
}

// In this one, strangers often share two of the addresses and two of the tokens. Those are public
// for most of the run, so the groups that have them stay apart for a while.
test "every count agrees with the model over a long run, while marks go on and off" {
  var rng = random.new(each(1, 2, 3))
  everything = Request { is_public: true, addresses: [0, 1], spelling: 0, tokens: [0, 1] }
  var steps: List<Step> = [:mark(everything)]
  for _ in 0..250 {
    account = 2 + rng.below(6)
    steps.push(:buy(Purchase {
      account,
      address: if rng.below(3) == 0 { rng.below(2) } else { account },
      spelling: rng.below(4),
      token: match rng.below(60) {
        0 => rng.below(8)
        1..=15 => rng.below(2)
        else => account
      },
      cents: rng.below(1000),
      delay: rng.below(2),
      fraction: Fraction.all[rng.below(4)],
    }))

    match rng.below(40) {
      0 => steps.push(:begin_marking(Request {
        is_public: rng.below(2) == 0,
        addresses: [rng.below(8)],
        spelling: rng.below(4),
        tokens: [rng.below(8)],
      }))
      1 => steps.push(:begin_marking(everything))
      2..=5 => steps.push(:prepare)
      6..=8 => steps.push(:finish_marking)
      9..=16 => steps.push(:label(u8(rng.below(256)), Verdict.all[rng.below(2)]))
      else => {}
    }
  }

  card = every_rule(window: 10, least: 0)
  var run = Run(max_orders_moved: each(3, 2_000))
  run.activate(card)
  run.take_steps(steps)
  run.check_trial(card)
}

// The model is too slow for a history that spans History's blocks. A Scorer's values are proved, so
// it can stand in.
test "the checkout agrees with a trial over thousands of orders, whose groups keep joining" {
  set_time_limit(120s)
  card = every_rule(window: 500, least: 0, large: 50_000)
  var history = History.moving_at_most(each(20, 2_000)), scorer = Scorer(card)
  var rng = random.new(7), now = Moment.from_seconds(1_800_000_000), orders = List<Int>()
  var previous: Outcome? = none
  for position in 0..3_200 {
    event: Event = if rng.below(5) == 0 and rng.choice(orders) is some(order) {
      :labeled(order, Label { verdict: Verdict.all[rng.below(2)], reviewer: "rex", at: now })
    } else {
      now += Duration.from_ms(rng.below(1_000) - 100)
      orders.push(position)
      :ordered(Arrival { order: seldom_linked_order(edit rng), at: now })
    }

    history.learn(position, event, PublicFields {}, previous)
    decided = scorer.learn(position, event)
    previous = decided?.outcome
    if decided is some(decision) and position % 3 == 0 {
      expect history.score_newest(card) == decision
    }
  }
}

// Each account has a few addresses and tokens of its own, and now and then uses another's.
fn seldom_linked_order(edit rng: random.Rng) -> Order {
  account = rng.below(40)
  var order = Order { id: "any", account: "{account}", amount_cents: rng.below(100_000) }
  (resident, holder) = (mostly(account, edit rng), mostly(account, edit rng))
  if rng.below(4) > 0 { order.address = "Flat {rng.below(9)}, {resident} High St" }
  if rng.below(4) > 0 { order.payment_token = "{holder}-{rng.below(9)}" }
  order
}

fn mostly(account: Int, edit rng: random.Rng) -> Int {
  if rng.below(80) == 0 { rng.below(40) } else { account }
}
