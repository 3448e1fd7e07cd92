// Scoring the newest order, by measuring each rule from History's indexes.
part of history

// Scores the order that was added last. Each count includes that order, which has no outcome yet.
pub fn History.score_newest(self, card: Scorecard) -> Decision {
  [newest] = @entries.all().reversed().limit(1).values() else panic("no order has been added")
  card.decide(card.rules.map(rule => @measure(rule, newest)))
}

fn History.measure(self, rule: Rule, newest: Entry) -> Int? {
  subjects: List<Subject> = match rule.scope {
    :order => return newest.measure_alone(rule.measure)
    :account => [newest.details.account]
    :address if newest.details.public.address => return none
    :address => [try newest.details.address]
    :payment_token if newest.details.public.payment_token => return none
    :payment_token => [try newest.details.payment_token]
    :group => @parts_of(newest.group)
  }

  // A group's parts have no order or detail in common, so their values add up.
  start = @window_start(rule)
  subjects.sum(subject => @measure_since(rule, subject, start))
}

fn Entry.measure_alone(self, measure: Measure) -> Int {
  match measure {
    :orders | :accounts => 1
    :amount_cents => @cents
    :addresses => if @details.address is none { 0 } else { 1 }
    :payment_tokens => if @details.payment_token is none { 0 } else { 1 }
    // It's scored before it has an outcome, and before anyone can label it.
    :honest_orders | :fraudulent_orders | :declined_orders => 0
  }
}

// The position of the first order in the rule's window. One that's exactly as old as the window is
// outside it.
fn History.window_start(self, rule: Rule) -> Position {
  seconds = rule.within_seconds else return 0
  inside = @entries.all_by(it => it.time).after(@elapsed_ms - seconds * 1000)
  [first] = inside.limit(1).keys() else panic("the newest order is in every window")
  first
}

fn History.measure_since(self, rule: Rule, subject: Subject, start: Position) -> Int {
  match rule.measure {
    :orders => @orders_of(subject).from((subject, start)).count()
    :amount_cents if rule.scope is :group => @total_for_part(subject, start)
    :amount_cents => @total_for_detail(subject, start)
    :accounts => @count_details(:account, subject, start)
    :addresses => @count_details(:address, subject, start)
    :payment_tokens => @count_details(:payment_token, subject, start)
    :honest_orders => @count_labeled(:honest, subject, start)
    :fraudulent_orders => @count_labeled(:fraudulent, subject, start)
    :declined_orders => @count_declined(subject, start)
  }
}

// Skips to each block in which the detail has an order.
fn History.total_for_detail(self, detail: Subject, start: Position) -> Int {
  var edge = start.round_up(block_size), total = @total_between(detail, start, edge)
  loop {
    [next] = @orders_of(detail).from((detail, edge)).limit(1).keys() else return total
    block = next / block_size
    total += @entries.sum_by(it => it.detail_cents, (detail, block))
    edge = (block + 1) * block_size
  }
}

// Takes the largest block that begins at each edge.
fn History.total_for_part(self, part: Subject, start: Position) -> Int {
  var edge = start.round_up(block_size), total = @total_between(part, start, edge)
  while edge < @events_learned {
    size = group_block_sizes.first_where(it => edge % it == 0) else panic("a block begins here")
    total += @entries.sum_by(it => it.group_cents, (part, size, edge / size))
    edge += size
  }

  total
}

// Reads the orders one by one, so it's only for those before a window's first whole block.
fn History.total_between(self, subject: Subject, start: Position, end: Position) -> Int {
  orders = @orders_of(subject).from((subject, start)).before((subject, end))
  orders.map(row => Int(row.value().cents)).sum()
}

fn History.count_details(self, kind: DetailKind, subject: Subject, start: Position) -> Int {
  of_kind = @sightings.all_by(it => it.recency).under((subject, kind.code))
  of_kind.from((subject, kind.code, start)).count()
}

fn History.count_labeled(self, verdict: Verdict, subject: Subject, start: Position) -> Int {
  labeled = @entries.all_by(it => it.verdict).under((subject, verdict.name))
  labeled.from((subject, verdict.name, start)).count()
}

fn History.count_declined(self, subject: Subject, start: Position) -> Int {
  @entries.all_by(it => it.declined).under(subject).from((subject, start)).count()
}
