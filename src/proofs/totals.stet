// Why a Window's running totals are those of the orders inside it.
part of scorer

spec fn Scorer.is_sound(self) -> Bool {
  all_cover(@windows, @orders, @groups)
    and are_grouped(@orders, @groups)
    and are_in_order(@orders)
    and @elapsed_ms == (@orders.last()?.elapsed_ms else 0)
    and @windows.size == @card.rules.size
    and every i in 0..@windows.size { @windows[i].follows(@card.rules[i]) }
}

spec fn Window.follows(self, rule: Rule) -> Bool {
  @measure == rule.measure and @scope == rule.scope and @seconds == rule.within_seconds
}

spec fn have_same_rules(a: [Window], b: [Window]) -> Bool {
  a.size == b.size and every i in 0..a.size { a[i].has_same_rule(b[i]) }
}

spec fn are_in_order(orders: [TrialOrder]) -> Bool {
  every j in 0..orders.size {
    every i in 0..j { orders[i].elapsed_ms <= orders[j].elapsed_ms }
  }
}

spec fn all_cover(windows: [Window], orders: [TrialOrder], groups: Groups) -> Bool {
  every i in 0..windows.size { windows[i].covers(orders, groups) }
}

// It has the totals of just those orders that weren't too old when the last one came.
spec fn Window.covers(self, orders: [TrialOrder], groups: Groups) -> Bool {
  @adds_up(orders, groups) and every i in 0..orders.size {
    (i < @oldest) == @is_too_old(orders[i], orders[orders.size - 1].elapsed_ms)
  }
}

spec fn Window.total(self, subject: Subject) -> Int { @totals.get(subject) else 0 }
spec fn Window.uses_of(self, key: Use) -> Int { @uses.get(key) else 0 }
spec fn Window.public_uses_of(self, key: Use) -> Int { @public_uses.of(key.0, key.1) }

spec fn Window.adds_up(self, orders: [TrialOrder], groups: Groups) -> Bool {
  @oldest <= orders.size
    and (every key: Use {
      @uses_of(key) == uses_in(@scope, @measure, orders, @oldest, key)
    })
    and (every key: Use {
      @public_uses_of(key) == public_uses_in(@scope, @measure, groups, orders, @oldest, key)
    })
    and every subject: Subject {
      @total(subject) == total_in(@scope, @measure, groups, orders, @oldest, subject)
    }
}

spec fn Window.has_same_rule(self, other: Window) -> Bool {
  @measure == other.measure and @scope == other.scope and @seconds == other.seconds
}

spec fn Window.has_same_reach(self, other: Window) -> Bool {
  @has_same_rule(other) and @oldest == other.oldest
}

spec fn Window.is_too_old(self, order: TrialOrder, now_ms: Int) -> Bool {
  @seconds is some(seconds) and now_ms - order.elapsed_ms >= seconds * 1000
}

// What the window's rule measures for the last of the orders.
spec fn Window.value_in(self, orders: [TrialOrder], groups: Groups) -> Int? {
  order = try orders.last()
  if @scope is :order { return order.weight(@measure) }
  if order.is_public_in(@scope) { return none }
  subject = try order.subject_in(@scope, groups)
  total_in(@scope, @measure, groups, orders, @oldest, subject)
    + public_details_in(@scope, @measure, groups, orders, @oldest, subject)
}

// All of an order's details that aren't public are in one group.
spec fn TrialOrder.is_grouped(self, groups: Groups) -> Bool {
  group = groups.of(@account)
  groups.of(@linking_address() else @account) == group
    and groups.of(@linking_token() else @account) == group
}

spec fn are_grouped(orders: [TrialOrder], groups: Groups) -> Bool {
  every i in 0..orders.size { orders[i].is_grouped(groups) }
}

spec fn TrialOrder.subject_in(self, scope: Scope, groups: Groups) -> Subject? {
  match scope {
    :order => none
    :account => @account
    :address => @address
    :payment_token => @payment_token
    :group => groups.of(@account)
  }
}

spec fn TrialOrder.use_in(self, scope: Scope, measure: Measure) -> Use? {
  if @public_detail(scope, measure) is not none { return none }
  detail = try @detail(measure)
  match scope {
    :order => none
    :account => (@account, detail)
    :address => (try @address, detail)
    :payment_token => (try @payment_token, detail)
    :group => (detail, detail)
  }
}

// The order's group, and the public detail that it counts there.
spec fn TrialOrder.public_use_in(self, scope: Scope, measure: Measure, groups: Groups) -> Use? {
  detail = try @public_detail(scope, measure)
  (groups.of(@account), detail)
}

spec fn TrialOrder.weight_in(self, scope: Scope, measure: Measure) -> Int {
  if @public_detail(scope, measure) is none { @weight(measure) } else { 0 }
}

// These go over the orders from the index `start` on.
spec fn uses_in(scope: Scope, measure: Measure, orders: [TrialOrder], start: Int, key: Use) -> Int {
  decreases orders.size - start
  claim result >= 0

  if not (0 <= start < orders.size) { return 0 }
  Int(orders[start].use_in(scope, measure) == key) + uses_in(scope, measure, orders, start + 1, key)
}

spec fn total_in(
  scope: Scope,
  measure: Measure,
  groups: Groups,
  orders: [TrialOrder],
  start: Int,
  subject: Int,
) -> Int {
  decreases orders.size - start

  if not (0 <= start < orders.size) { return 0 }
  order = orders[start]
  later = total_in(scope, measure, groups, orders, start + 1, subject)
  counts = order.subject_in(scope, groups) == subject
    and not is_used(scope, measure, orders, start + 1, order)
  if counts { order.weight_in(scope, measure) + later } else { later }
}

spec fn public_uses_in(
  scope: Scope,
  measure: Measure,
  groups: Groups,
  orders: [TrialOrder],
  start: Int,
  key: Use,
) -> Int {
  decreases orders.size - start
  claim result >= 0 and (scope is :group or result == 0)

  if not (0 <= start < orders.size) { return 0 }
  Int(orders[start].public_use_in(scope, measure, groups) == key)
    + public_uses_in(scope, measure, groups, orders, start + 1, key)
}

// Each public detail counts at the group's last order that has it.
spec fn public_details_in(
  scope: Scope,
  measure: Measure,
  groups: Groups,
  orders: [TrialOrder],
  start: Int,
  group: Int,
) -> Int {
  decreases orders.size - start

  if not (0 <= start < orders.size) { return 0 }
  counts = orders[start].public_use_in(scope, measure, groups) is some(key)
    and key.0 == group
    and public_uses_in(scope, measure, groups, orders, start + 1, key) == 0
  Int(counts) + public_details_in(scope, measure, groups, orders, start + 1, group)
}

proof fn counting_public_details(
  scope: Scope,
  measure: Measure,
  groups: Groups,
  orders: [TrialOrder],
  start: Int,
  group: Subject,
  details: SpecMap<Subject, Int>,
) {
  require every it: Subject {
    details.has(it) == (public_uses_in(scope, measure, groups, orders, start, (group, it)) > 0)
  }

  decreases orders.size - start
  claim details.size() == public_details_in(scope, measure, groups, orders, start, group)

  if not (0 <= start < orders.size) { return }
  if orders[start].public_use_in(scope, measure, groups) is some(key)
      and key.0 == group
      and public_uses_in(scope, measure, groups, orders, start + 1, key) == 0 {
    counting_public_details(
      scope,
      measure,
      groups,
      orders,
      start + 1,
      group,
      details.without(key.1),
    )
  } else {
    counting_public_details(scope, measure, groups, orders, start + 1, group, details)
  }
}

proof fn reading_public_details(
  window: Window,
  orders: [TrialOrder],
  groups: Groups,
  group: Subject,
) {
  spec details = window.public_uses.items(group)
  claim if window.adds_up(orders, groups) {
    details.size()
      == public_details_in(window.scope, window.measure, groups, orders, window.oldest, group)
  }

  Window { scope, measure, oldest, .. } = window
  if window.adds_up(orders, groups) {
    counting_public_details(scope, measure, groups, orders, oldest, group, details)
  }
}

spec fn is_used(
  scope: Scope,
  measure: Measure,
  orders: [TrialOrder],
  start: Int,
  order: TrialOrder,
) -> Bool {
  order.use_in(scope, measure) is some(key) and uses_in(scope, measure, orders, start, key) > 0
}

proof fn adding_a_use(scope: Scope, measure: Measure, orders: [TrialOrder], start: Int, key: Use) {
  require 0 <= start < orders.size
  decreases orders.size - start
  claim uses_in(scope, measure, orders, start, key)
    == uses_in(scope, measure, orders[..orders.size - 1], start, key)
      + Int(orders[orders.size - 1].use_in(scope, measure) == key)

  if start < orders.size - 1 { adding_a_use(scope, measure, orders, start + 1, key) }
}

proof fn adding_to_a_total(
  scope: Scope,
  measure: Measure,
  groups: Groups,
  orders: [TrialOrder],
  start: Int,
  subject: Int,
) {
  require 0 <= start < orders.size, are_grouped(orders, groups)
  decreases orders.size - start

  spec earlier = orders[..orders.size - 1]
  spec order = orders[orders.size - 1]
  spec counts = order.subject_in(scope, groups) == subject
    and not is_used(scope, measure, earlier, start, order)
  claim total_in(scope, measure, groups, orders, start, subject)
    == total_in(scope, measure, groups, earlier, start, subject)
      + if counts { order.weight_in(scope, measure) } else { 0 }

  if start < earlier.size {
    adding_to_a_total(scope, measure, groups, orders, start + 1, subject)
    if orders[start].use_in(scope, measure) is some(key) {
      adding_a_use(scope, measure, orders, start + 1, key)
    }
  }
}

proof fn adding_an_order(
  scope: Scope,
  measure: Measure,
  groups: Groups,
  orders: [TrialOrder],
  start: Size,
) {
  require orders.size > 0

  spec earlier = orders[..orders.size - 1]
  spec order = orders[orders.size - 1]
  claim every key: Use {
    if start < orders.size {
      uses_in(scope, measure, orders, start, key)
        == uses_in(scope, measure, earlier, start, key) + Int(order.use_in(scope, measure) == key)
    }
  }

  claim every key: Use {
    if start < orders.size {
      public_uses_in(scope, measure, groups, orders, start, key)
        == public_uses_in(scope, measure, groups, earlier, start, key)
          + Int(order.public_use_in(scope, measure, groups) == key)
    }
  }

  claim every subject: Subject {
    if start < orders.size and are_grouped(orders, groups) {
      counts = order.subject_in(scope, groups) == subject
        and not is_used(scope, measure, earlier, start, order)
      total_in(scope, measure, groups, orders, start, subject)
        == total_in(scope, measure, groups, earlier, start, subject)
          + if counts { order.weight_in(scope, measure) } else { 0 }
    }
  } by {
    adding_to_a_total(scope, measure, groups, orders, start, subject)
  }
}

spec fn are_together(groups: Groups, a: Subject, b: Subject) -> Bool {
  groups.of(a) == groups.of(b)
}

// The groups of a and b are now one, and the others are as they were.
spec fn are_joined(now: Groups, was: Groups, a: Subject, b: Subject) -> Bool {
  every x: Subject {
    every y: Subject {
      joins_x = are_together(was, x, a) or are_together(was, x, b)
      joins_y = are_together(was, y, a) or are_together(was, y, b)
      are_together(now, x, y) == (are_together(was, x, y) or (joins_x and joins_y))
    }
  }
}

spec fn is_merge(now: Groups, was: Groups, absorbed: Subject, kept: Subject) -> Bool {
  every it: Subject {
    group = was.of(it)
    now.of(it) == if group == absorbed { kept } else { group }
  }
}

spec fn Window.is_merge_of(self, was: Window, absorbed: Subject, kept: Subject) -> Bool {
  moved = if @scope is :group { was.total(absorbed) } else { 0 }
  @has_same_reach(was)
    and identical(@uses, was.uses)
    and (every it: Use {
      gained = if it.0 == kept { was.public_uses_of((absorbed, it.1)) } else { 0 }
      @public_uses_of(it) == if it.0 == absorbed { 0 } else { was.public_uses_of(it) + gained }
    })
    and every it: Subject {
      @total(it)
        == was.total(it)
          + (if it == kept { moved } else { 0 })
          - if it == absorbed { moved } else { 0 }
    }
}

proof fn merging_a_public_use(
  scope: Scope,
  measure: Measure,
  orders: [TrialOrder],
  start: Int,
  now: Groups,
  was: Groups,
  absorbed: Subject,
  kept: Subject,
  key: Use,
) {
  require is_merge(now, was, absorbed, kept), absorbed != kept
  decreases orders.size - start

  spec had = public_uses_in(scope, measure, was, orders, start, key)
  spec moved = public_uses_in(scope, measure, was, orders, start, (absorbed, key.1))
  claim public_uses_in(scope, measure, now, orders, start, key)
    == if key.0 == absorbed { 0 } else if key.0 == kept { had + moved } else { had }

  if 0 <= start < orders.size {
    merging_a_public_use(scope, measure, orders, start + 1, now, was, absorbed, kept, key)
  }
}

proof fn merging(
  merged: Window,
  window: Window,
  orders: [TrialOrder],
  now: Groups,
  was: Groups,
  absorbed: Subject,
  kept: Subject,
) {
  require is_merge(now, was, absorbed, kept),
    merged.is_merge_of(window, absorbed, kept),
    absorbed != kept
  claim if window.covers(orders, was) { merged.covers(orders, now) }

  Window { scope, measure, oldest, .. } = window
  if window.covers(orders, was) {
    prove every it: Subject {
      merged.total(it) == total_in(scope, measure, now, orders, oldest, it)
    }

    prove every key: Use {
      merged.public_uses_of(key) == public_uses_in(scope, measure, now, orders, oldest, key)
    } by {
      merging_a_public_use(scope, measure, orders, oldest, now, was, absorbed, kept, key)
    }
  }
}

spec fn Window.is_recount_of(
  self,
  window: Window,
  index: Int,
  was: TrialOrder,
  now: TrialOrder,
  groups: Groups,
) -> Bool {
  change = if index < @oldest { 0 } else { now.weight(@measure) - was.weight(@measure) }
  @has_same_reach(window)
    and (every it: Use { @uses_of(it) == window.uses_of(it) })
    and (every it: Use { @public_uses_of(it) == window.public_uses_of(it) })
    and every it: Subject {
      @total(it) == window.total(it) + if was.subject_in(@scope, groups) == it { change } else { 0 }
    }
}

// It's the same order, but may have another label or outcome.
spec fn TrialOrder.is_revision_of(self, was: TrialOrder) -> Bool {
  self == TrialOrder { ..was, verdict: @verdict, is_declined: @is_declined }
}

spec fn differ_in_a_revision(now: [TrialOrder], was: [TrialOrder], index: Int) -> Bool {
  now.size == was.size
    and 0 <= index < now.size
    and now[index].is_revision_of(was[index])
    and every i in 0..now.size { i == index or now[i] == was[i] }
}

proof fn revising_a_use(
  scope: Scope,
  measure: Measure,
  now: [TrialOrder],
  was: [TrialOrder],
  index: Int,
  start: Int,
  key: Use,
) {
  require differ_in_a_revision(now, was, index)
  decreases now.size - start
  claim uses_in(scope, measure, now, start, key) == uses_in(scope, measure, was, start, key)

  if 0 <= start < now.size {
    revising_a_use(scope, measure, now, was, index, start + 1, key)
  }
}

proof fn revising_a_total(
  scope: Scope,
  measure: Measure,
  groups: Groups,
  now: [TrialOrder],
  was: [TrialOrder],
  index: Int,
  start: Int,
  it: Subject,
) {
  require differ_in_a_revision(now, was, index), start >= 0
  decreases now.size - start

  spec counts = start <= index and was[index].subject_in(scope, groups) == it
  claim total_in(scope, measure, groups, now, start, it)
    == total_in(scope, measure, groups, was, start, it)
      + if counts { now[index].weight(measure) - was[index].weight(measure) } else { 0 }

  if start < now.size {
    revising_a_total(scope, measure, groups, now, was, index, start + 1, it)
    if was[start].use_in(scope, measure) is some(key) {
      revising_a_use(scope, measure, now, was, index, start + 1, key)
    }
  }
}

proof fn revising(
  recounted: Window,
  window: Window,
  now: [TrialOrder],
  was: [TrialOrder],
  groups: Groups,
  index: Int,
) {
  require differ_in_a_revision(now, was, index)
  require recounted.is_recount_of(window, index, was[index], now[index], groups)
  claim if window.covers(was, groups) { recounted.covers(now, groups) }

  Window { scope, measure, oldest, .. } = window
  if window.covers(was, groups) {
    prove every key: Use {
      recounted.uses_of(key) == uses_in(scope, measure, now, oldest, key)
    }

    prove every key: Use {
      recounted.public_uses_of(key) == public_uses_in(scope, measure, groups, now, oldest, key)
    }

    prove every it: Subject {
      recounted.total(it) == total_in(scope, measure, groups, now, oldest, it)
    } by {
      revising_a_total(scope, measure, groups, now, was, index, oldest, it)
    }
  }
}
