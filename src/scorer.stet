// Scores a stream of events with one scorecard, for a trial. Each rule keeps running totals, which
// an order joins when it comes and leaves when it's too old, so each order takes about the same
// time however long the history is. It has to agree with history.stet, and model.tests checks that.
import graph { UnionFind }
import ./events { Arrival, Cents, Event, Position, Verdict, address_key }
import ./scorecard { Decision, Measure, Rule, Scope, Scorecard }

// A number that stands for one account, address or payment token. A group goes by the number of
// one of its members.
type Subject = Size

data Seen {
  position: Position,
  elapsed_ms: Int,
  cents: Cents,
  account: Subject,
  address: Subject?,
  payment_token: Subject?,
  verdict: Verdict? = none,
}

// One rule's totals over the orders in its window.
type Window {
  measure: Measure,
  scope: Scope,
  seconds: Int?,
  oldest: Size = 0,  // The index of the first order that's still inside.
  totals: Map<Subject, Int> = Map(),

  // How many of those orders have each detail, for a measure that counts a detail once.
  uses: Map<(Subject, Subject), Int> = Map(),
}

pub type Scorer {
  card: Scorecard,
  windows: List<Window>,
  orders: List<Seen> = [],
  subjects: Map<(Scope, Text), Subject> = Map(),
  groups: UnionFind = UnionFind(),
  elapsed_ms: Int = 0,  // This only goes forward, even if the clock was set back.
  last_arrival: Moment = Moment.epoch(),
}

pub fn Scorer.new(card: Scorecard) -> Scorer {
  windows = card.rules.map(rule => {
    Window { measure: rule.measure, scope: rule.scope, seconds: rule.within_seconds }
  })

  Scorer { card, windows }
}

// Takes the next event of the log, and returns a decision if it's an order.
pub fn Scorer.learn(edit self, position: Position, event: Event) -> Decision? {
  claim (result is not none) == (event is :ordered(_))

  match event {
    :ordered(arrival) => @add_order(position, arrival)
    :labeled(order, label) => {
      @relabel(order, label.verdict)
      none
    }
  }
}

fn Scorer.add_order(edit self, position: Position, arrival: Arrival) -> Decision {
  @elapsed_ms += max((arrival.at - @last_arrival).ms(), 0)
  @last_arrival = arrival.at

  order = arrival.order
  seen = Seen {
    position,
    elapsed_ms: @elapsed_ms,
    cents: order.amount_cents,
    account: @subject_for(:account, order.account),
    address: order.address.map(address => @subject_for(:address, address_key(address))),
    payment_token: order.payment_token.map(token => @subject_for(:payment_token, token)),
  }

  if seen.address is some(address) { @link(seen.account, address) }
  if seen.payment_token is some(token) { @link(seen.account, token) }
  @orders.push(seen)

  var values = List<Int?>()
  for edit window in @windows {
    window.count(seen, 1, edit @groups)
    window.expire(@orders, @elapsed_ms, edit @groups)
    values.push(window.value_for(seen, edit @groups))
  }

  @card.decide(values)
}

fn Scorer.subject_for(edit self, kind: Scope, name: Str) -> Subject {
  next = @subjects.size
  @subjects.get_or_insert((kind, name), next)
}

// Two groups have no order or detail in common, so their totals just add up.
fn Scorer.link(edit self, a: Subject, b: Subject) {
  (group_a, group_b) = (@groups.find(a), @groups.find(b))
  if group_a == group_b { return }
  _ = @groups.union(a, b)

  kept = @groups.find(a)
  absorbed = if kept == group_a { group_b } else { group_a }
  for edit window in @windows {
    if window.scope is :group and window.totals.swap_remove(absorbed) is some(total) {
      _ = add(edit window.totals, kept, total)
    }
  }
}

fn Scorer.relabel(edit self, position: Position, verdict: Verdict) {
  index = @orders.partition_point(seen => seen.position < position)
  was = copy @orders[index]
  if was.position != position { panic("a label names an order") }
  @orders[index].verdict = verdict

  for edit window in @windows {
    if index >= window.oldest {
      window.count(was, -1, edit @groups)
      window.count(@orders[index], 1, edit @groups)
    }
  }
}

// Counts an order in with a `sign` of 1, or back out with -1.
fn Window.count(edit self, seen: Seen, sign: Int, edit groups: UnionFind) {
  subject = seen.subject(@scope, edit groups) else return
  if seen.detail(@measure) is some(detail) {
    // A group's number may change, but a detail is in just one group, so it can stand in for that.
    holder = if @scope is :group { detail } else { subject }
    uses = add(edit @uses, (holder, detail), sign)
    if uses > 0 and uses - sign > 0 { return }  // Another order has it too.
  }

  _ = add(edit @totals, subject, sign * seen.weight(@measure))
}

fn Window.expire(edit self, orders: [Seen], now_ms: Int, edit groups: UnionFind) {
  seconds = @seconds else return
  while now_ms - orders[@oldest].elapsed_ms >= seconds * 1000 {
    @count(orders[@oldest], -1, edit groups)
    @oldest += 1
  }
}

fn Window.value_for(self, seen: Seen, edit groups: UnionFind) -> Int? {
  if @scope is :order { return seen.weight(@measure) }
  @totals.get(try seen.subject(@scope, edit groups)) else 0
}

// What the order shares with others in this scope, if anything.
fn Seen.subject(self, scope: Scope, edit groups: UnionFind) -> Subject? {
  match scope {
    :order => none
    :account => @account
    :address => @address
    :payment_token => @payment_token
    :group => groups.find(@account)
  }
}

// The detail that this measure counts once, however many orders have it.
fn Seen.detail(self, measure: Measure) -> Subject? {
  match measure {
    :accounts => @account
    :addresses => @address
    :payment_tokens => @payment_token
    :orders | :amount_cents | :honest_orders | :fraudulent_orders => none
  }
}

// What the order comes to by itself.
fn Seen.weight(self, measure: Measure) -> Int {
  match measure {
    :orders => 1
    :amount_cents => @cents
    :accounts | :addresses | :payment_tokens => if @detail(measure) is none { 0 } else { 1 }
    :honest_orders => if @verdict is some(:honest) { 1 } else { 0 }
    :fraudulent_orders => if @verdict is some(:fraudulent) { 1 } else { 0 }
  }
}

// Returns the new total. A total of 0 isn't kept, so a short window takes little memory.
fn add<K: Key + Copy + Owned>(edit totals: Map<K, Int>, key: K, amount: Int) -> Int {
  total = (totals.get(key) else 0) + amount
  if total == 0 { _ = totals.swap_remove(key) } else { totals[key] = total }
  total
}
