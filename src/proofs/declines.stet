// What a trial's `declined_orders` counts, and what it can't affect.
part of replay

// An earlier order counts as declined just if the trial itself declined it.
pub proof fn declines_are_the_trials_own(log: EventLog, count: Size, card: Scorecard) {
  decreases count

  spec known = known_after(log, count, card)
  claim every i in 0..known.size {
    known[i].is_declined == (outcome_at(log, known[i].position, card) is :decline)
  }

  if count > 0 { declines_are_the_trials_own(log, count - 1, card) }
}

// The order that's being scored adds nothing to its own count.
pub proof fn own_outcome_is_not_counted(
  rule: Rule,
  earlier: [Past],
  position: Position,
  arrival: Arrival,
  public: Public,
) {
  require rule.measure is :declined_orders

  spec last = next_order(earlier, position, arrival)
  spec orders = earlier + [last]
  spec others = earlier.filter(it => is_counted(rule, orders, public, last, it))
  claim if value_of(rule, orders, public) is some(value) {
    value == if rule.scope is :order { 0 } else { others.count(it => it.is_declined) }
  }
}

spec fn without_declines(orders: [Past]) -> [Past] {
  orders.map(it => Past { ..it, is_declined: false })
}

// Any other measure has the value that it would have if no order had been declined.
pub proof fn other_measures_ignore_declines(rule: Rule, orders: [Past], public: Public) {
  require rule.measure is not :declined_orders
  claim value_of(rule, orders, public) == value_of(rule, without_declines(orders), public)

  last = orders.last() else return
  measures.same_details_same_links(
    without_declines(orders),
    orders,
    public,
    last.account,
    last.account,
  )
  same_orders_counted(rule, orders, public, last, orders)
  same_measure(rule.measure, orders.filter(it => is_counted(rule, orders, public, last, it)))
}

proof fn same_orders_counted(rule: Rule, orders: [Past], public: Public, last: Past, rest: [Past]) {
  decreases rest.size

  spec plain = without_declines(orders)
  spec plain_last = Past { ..last, is_declined: false }
  claim without_declines(rest).filter(it => is_counted(rule, plain, public, plain_last, it))
    == without_declines(rest.filter(it => is_counted(rule, orders, public, last, it)))

  first = rest.first() else return
  measures.same_details_same_links(plain, orders, public, first.account, last.account)
  same_orders_counted(rule, orders, public, last, rest[1..])
}

proof fn same_measure(measure: Measure, orders: [Past]) {
  require measure is not :declined_orders
  decreases orders.size
  claim measure_of(measure, orders) == measure_of(measure, without_declines(orders))

  if orders.size > 0 { same_measure(measure, orders[1..]) }
}
