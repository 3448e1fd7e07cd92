// What a rule measures, as README.md defines it. This is only for claims, so it's slow and plain,
// and shares no code with the scoring except `address_key`.
import ./events {
  Arrival, Cents, Detail, DetailKind, Event, EventLog, Marking, Position, Verdict, address_key,
}
import ./scorecard { Measure, Outcome, Rule, Scope, Scorecard, points_for }
import ./stopwatch { Reading }

// An order, with the label that it has at some point in the log. `elapsed_ms` adds up the gaps
// between the orders so far. `is_declined` is false until the order has been scored.
pub spec data Past {
  position: Position,
  at: Moment,
  reading: Reading?,
  elapsed_ms: Int,
  cents: Cents,
  account: Detail,
  address: Detail?,
  payment_token: Detail?,
  verdict: Verdict?,
  is_declined: Bool,
}

// The orders that are known from the log's first `count` events, had this scorecard decided them.
pub spec fn known_after(log: EventLog, count: Int, card: Scorecard) -> [Past] {
  claim have_own_positions(result) and every i in 0..result.size { result[i].position < count }

  if count <= 0 { return [] }
  earlier = known_after(log, count - 1, card)
  position = Size.of(count - 1) else return earlier
  event = log.row(position) else return earlier
  with_decision(with_event(earlier, position, event), event, card, public_after(log, count))
}

pub spec fn have_own_positions(orders: [Past]) -> Bool {
  every j in 0..orders.size {
    every i in 0..j { orders[i].position < orders[j].position }
  }
}

pub spec fn with_event(orders: [Past], position: Position, event: Event) -> [Past] {
  match event {
    :ordered(arrival) => orders + [next_order(orders, position, arrival)]
    :labeled(order, label) => with_label(orders, order, label.verdict)
    :marked(_, _, _) => orders
  }
}

// If the event is an order, it's the last of these, and now gets its outcome.
pub spec fn with_decision(orders: [Past], event: Event, card: Scorecard, public: Public) -> [Past] {
  is_declined = event is :ordered(_) and outcome_of(card, orders, public) is :decline
  if is_declined { with_last_declined(orders) } else { orders }
}

pub spec fn with_last_declined(orders: [Past]) -> [Past] {
  last = orders.last() else return []
  orders[..orders.size - 1] + [Past { ..last, is_declined: true }]
}

// The details that are public at some point in the log.
pub type Public = SpecSet<Detail>

pub spec fn public_after(log: EventLog, count: Int) -> Public {
  if count <= 0 { return SpecSet<Detail>() }
  earlier = public_after(log, count - 1)
  position = Size.of(count - 1) else return earlier
  event = log.row(position) else return earlier
  with_marks(earlier, event)
}

pub proof fn later_marks_are_ignored(a: EventLog, b: EventLog, count: Int) {
  require every at in 0..count { a.row(at) == b.row(at) }
  claim identical(public_after(a, count), public_after(b, count))
}

pub proof fn nothing_is_public(log: EventLog, count: Int) {
  require every at: Position { log.row(at) is not some(:marked(_, _, _)) }
  claim identical(public_after(log, count), SpecSet<Detail>())
}

pub spec fn with_marks(public: Public, event: Event) -> Public {
  if event is :marked(marking, _, _) { with_marking(public, marking) } else { public }
}

pub spec fn with_marking(public: Public, marking: Marking) -> Public {
  named = SpecSet.of(named_in(marking))
  if marking.is_public { public.union(named) } else { public.difference(named) }
}

pub spec fn named_in(marking: Marking) -> [Detail] {
  marking.addresses.map(it => (DetailKind.address, key_of(it) else ""))
    + marking.payment_tokens.map(it => (DetailKind.payment_token, Text(it)))
}

pub spec fn is_public(detail: Detail?, public: Public) -> Bool {
  detail is some(it) and public.has(it)
}

pub spec fn next_order(orders: [Past], position: Position, arrival: Arrival) -> Past {
  order = arrival.order
  Past {
    position,
    at: arrival.at,
    reading: arrival.reading,
    elapsed_ms: (orders.last()?.elapsed_ms else 0) + max(ms_since_last(orders, arrival), 0),
    cents: order.amount_cents,
    account: (:account, order.account),
    address: if order.address is some(text) and key_of(text) is some(key) {
      (:address, key)
    } else {
      none
    },
    payment_token: if order.payment_token is some(token) { (:payment_token, token) } else { none },
    verdict: none,
    is_declined: false,
  }
}

// The clock is only asked if the server has restarted, or an earlier release took either order.
spec fn ms_since_last(orders: [Past], arrival: Arrival) -> Int {
  if orders.last()?.reading is some(was) and arrival.reading is some(now) and was.run == now.run {
    return now.ms - was.ms
  }

  (arrival.at - (orders.last()?.at else Moment.epoch())).ms()
}

// Orders that one run of the server took, one after another, are just as far apart as the stopwatch
// says. Nothing here depends on what the clock said.
pub proof fn the_clock_changes_no_age(
  log: EventLog,
  count: Int,
  card: Scorecard,
  run: Int,
  first: Int,
  last: Int,
) {
  spec known = known_after(log, count, card)

  require 0 <= first <= last < known.size
  require every i in first..=last { known[i].reading?.run == run }
  require every i in first..last {
    (known[i].reading?.ms else 0) <= (known[i + 1].reading?.ms else 0)
  }

  decreases last - first

  claim known[last].elapsed_ms - known[first].elapsed_ms
    == (known[last].reading?.ms else 0) - (known[first].reading?.ms else 0)

  if first == last { return }
  gaps_follow_the_stopwatch(log, count, card, last)
  the_clock_changes_no_age(log, count, card, run, first, last - 1)
}

proof fn gaps_follow_the_stopwatch(log: EventLog, count: Int, card: Scorecard, index: Int) {
  decreases count

  spec known = known_after(log, count, card)
  claim if 0 < index < known.size
      and known[index - 1].reading is some(was)
      and known[index].reading is some(now)
      and was.run == now.run {
    known[index].elapsed_ms - known[index - 1].elapsed_ms == max(now.ms - was.ms, 0)
  }

  if count > 0 { gaps_follow_the_stopwatch(log, count - 1, card, index) }
}

// To a proof, this is none if `address_key` doesn't return.
pub fn key_of(address: Str) -> Text? { address_key(address) }

pub spec fn with_label(orders: [Past], position: Position, verdict: Verdict) -> [Past] {
  orders.map(it => if it.position == position { Past { ..it, verdict } } else { it })
}

// Whether the orders link two details, in any number of steps. Each order joins everything that was
// linked to its account, or to one of its other details that isn't public.
pub spec fn are_linked(orders: [Past], public: Public, a: Detail, b: Detail) -> Bool {
  decreases (orders.size, 0)

  last = orders.last() else return a == b
  earlier = orders[..orders.size - 1]
  are_linked(earlier, public, a, b)
    or (last.joins(earlier, public, a) and last.joins(earlier, public, b))
}

pub spec fn Past.joins(self, earlier: [Past], public: Public, detail: Detail) -> Bool {
  decreases (earlier.size, 1)

  are_linked(earlier, public, detail, @account)
    or are_linked(earlier, public, detail, unless_public(@address, public) else @account)
    or are_linked(earlier, public, detail, unless_public(@payment_token, public) else @account)
}

pub spec fn unless_public(detail: Detail?, public: Public) -> Detail? {
  if is_public(detail, public) { none } else { detail }
}

// The groups are just those that there would be if no order had ever had a public detail. So nobody
// is linked by one, and no other link is lost.
pub proof fn public_details_link_nobody(orders: [Past], public: Public, a: Detail, b: Detail) {
  decreases orders.size
  claim are_linked(orders, public, a, b)
    == are_linked(orders.map(it => it.without(public)), SpecSet<Detail>(), a, b)

  last = orders.last() else return
  earlier = orders[..orders.size - 1]
  address = unless_public(last.address, public) else last.account
  token = unless_public(last.payment_token, public) else last.account
  public_details_link_nobody(earlier, public, a, b)
  public_details_link_nobody(earlier, public, a, last.account)
  public_details_link_nobody(earlier, public, a, address)
  public_details_link_nobody(earlier, public, a, token)
  public_details_link_nobody(earlier, public, b, last.account)
  public_details_link_nobody(earlier, public, b, address)
  public_details_link_nobody(earlier, public, b, token)
}

spec fn Past.without(self, public: Public) -> Past {
  var rest = self
  if @address is some(address) and public.has(address) { rest.address = none }
  if @payment_token is some(token) and public.has(token) { rest.payment_token = none }
  rest
}

// What the scorecard makes of the last of these orders.
pub spec fn outcome_of(card: Scorecard, orders: [Past], public: Public) -> Outcome {
  score = score_of(card.rules, orders, public)
  if score < card.review_at {
    :accept
  } else if score < card.decline_at {
    :review
  } else {
    :decline
  }
}

pub spec fn score_of(rules: [Rule], orders: [Past], public: Public) -> Int {
  range_list(0, rules.size).sum(i => points_for(rules[i], value_of(rules[i], orders, public)))
}

// What the rule measures for the last of these orders. It's none if that lacks what the rule is
// about, or if that's public.
pub spec fn value_of(rule: Rule, orders: [Past], public: Public) -> Int? {
  last = try orders.last()
  if rule.scope is :order { return measure_of(rule.measure, [last]) }
  if rule.scope is :address and is_public(last.address, public) { return none }
  if rule.scope is :payment_token and is_public(last.payment_token, public) { return none }
  if not is_in_scope(rule.scope, orders, public, last, last) { return none }
  measure_of(rule.measure, orders.filter(it => is_counted(rule, orders, public, last, it)))
}

pub spec fn is_counted(
  rule: Rule,
  orders: [Past],
  public: Public,
  last: Past,
  other: Past,
) -> Bool {
  age_ms = last.elapsed_ms - other.elapsed_ms
  is_too_old = rule.within_seconds is some(seconds) and age_ms >= seconds * 1000
  is_in_scope(rule.scope, orders, public, last, other) and not is_too_old
}

pub spec fn is_in_scope(
  scope: Scope,
  orders: [Past],
  public: Public,
  last: Past,
  other: Past,
) -> Bool {
  match scope {
    :order => other.position == last.position
    :account => other.account == last.account
    :address => other.address is not none and other.address == last.address
    :payment_token => other.payment_token is not none and other.payment_token == last.payment_token
    :group => are_linked(orders, public, other.account, last.account)
  }
}

pub spec fn measure_of(measure: Measure, orders: [Past]) -> Int {
  match measure {
    :orders => orders.size
    :amount_cents => orders.sum(it => it.cents)
    :accounts | :addresses | :payment_tokens => count_different(measure, orders)
    :honest_orders => orders.count(it => it.verdict is some(:honest))
    :fraudulent_orders => orders.count(it => it.verdict is some(:fraudulent))
    :declined_orders => orders.count(it => it.is_declined)
  }
}

// Each detail counts at the last order that has it.
pub spec fn count_different(measure: Measure, orders: [Past]) -> Int {
  first = orders.first() else return 0
  detail = first.detail(measure)
  is_last = detail is not none and not orders[1..].any(it => it.detail(measure) == detail)
  Int(is_last) + count_different(measure, orders[1..])
}

pub spec fn Past.detail(self, measure: Measure) -> Detail? {
  match measure {
    :accounts => @account
    :addresses => @address
    :payment_tokens => @payment_token
    :orders | :amount_cents | :honest_orders | :fraudulent_orders | :declined_orders => none
  }
}

pub proof fn same_details_same_links(
  now: [Past],
  was: [Past],
  public: Public,
  a: Detail,
  b: Detail,
) {
  require now.size == was.size
  require every i in 0..now.size {
    now[i].account == was[i].account
      and now[i].address == was[i].address
      and now[i].payment_token == was[i].payment_token
  }

  decreases now.size
  claim are_linked(now, public, a, b) == are_linked(was, public, a, b)

  last = now.last() else return
  (earlier_now, earlier_was) = (now[..now.size - 1], was[..was.size - 1])
  address = unless_public(last.address, public) else last.account
  token = unless_public(last.payment_token, public) else last.account
  same_details_same_links(earlier_now, earlier_was, public, a, b)
  same_details_same_links(earlier_now, earlier_was, public, a, last.account)
  same_details_same_links(earlier_now, earlier_was, public, a, address)
  same_details_same_links(earlier_now, earlier_was, public, a, token)
  same_details_same_links(earlier_now, earlier_was, public, b, last.account)
  same_details_same_links(earlier_now, earlier_was, public, b, address)
  same_details_same_links(earlier_now, earlier_was, public, b, token)
}
