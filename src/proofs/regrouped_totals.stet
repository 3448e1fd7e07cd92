// Why a Window's totals are right again once some orders have been counted out and back in.
part of scorer

type Indexes = SpecSet<Size>

spec fn is_among(indexes: Indexes, index: Int) -> Bool {
  Size.of(index) is some(it) and indexes.has(it)
}

// It has the totals of a rule about the group, with the orders at these indexes left out.
spec fn Window.adds_up_without(self, orders: [TrialOrder], groups: Groups, out: Indexes) -> Bool {
  (every key: Use {
    @uses_of(key) == uses_without(@measure, orders, out, @oldest, key)
  })
    and (every key: Use {
      @public_uses_of(key) == public_uses_without(@measure, groups, orders, out, @oldest, key)
    })
    and every group: Subject {
      @total(group) == total_without(@measure, groups, orders, out, @oldest, group)
    }
}

spec fn uses_without(
  measure: Measure,
  orders: [TrialOrder],
  out: Indexes,
  start: Int,
  key: Use,
) -> Int {
  decreases orders.size - start
  claim result >= 0

  if not (0 <= start < orders.size) { return 0 }
  Int(not is_among(out, start) and orders[start].use_in(:group, measure) == key)
    + uses_without(measure, orders, out, start + 1, key)
}

spec fn public_uses_without(
  measure: Measure,
  groups: Groups,
  orders: [TrialOrder],
  out: Indexes,
  start: Int,
  key: Use,
) -> Int {
  decreases orders.size - start

  if not (0 <= start < orders.size) { return 0 }
  Int(not is_among(out, start) and orders[start].public_use_in(:group, measure, groups) == key)
    + public_uses_without(measure, groups, orders, out, start + 1, key)
}

spec fn total_without(
  measure: Measure,
  groups: Groups,
  orders: [TrialOrder],
  out: Indexes,
  start: Int,
  group: Subject,
) -> Int {
  decreases orders.size - start

  if not (0 <= start < orders.size) { return 0 }
  order = orders[start]
  later = total_without(measure, groups, orders, out, start + 1, group)
  if is_among(out, start) or groups.of(order.account) != group { return later }
  order.weight_beside(measure, orders, out, start + 1) + later
}

// What the order adds to those from `start` on. It's nothing if one of them has its detail.
spec fn TrialOrder.weight_beside(
  self,
  measure: Measure,
  orders: [TrialOrder],
  out: Indexes,
  start: Int,
) -> Int {
  if @use_in(:group, measure) is some(key) and uses_without(measure, orders, out, start, key) > 0 {
    return 0
  }

  @weight_in(:group, measure)
}

proof fn none_left_out(
  measure: Measure,
  groups: Groups,
  orders: [TrialOrder],
  out: Indexes,
  start: Int,
) {
  require every it: Size { not out.has(it) }
  decreases orders.size - start
  claim every key: Use {
    uses_without(measure, orders, out, start, key) == uses_in(:group, measure, orders, start, key)
  }

  claim every key: Use {
    public_uses_without(measure, groups, orders, out, start, key)
      == public_uses_in(:group, measure, groups, orders, start, key)
  }

  claim every group: Subject {
    total_without(measure, groups, orders, out, start, group)
      == total_in(:group, measure, groups, orders, start, group)
  }

  if 0 <= start < orders.size { none_left_out(measure, groups, orders, out, start + 1) }
}

// `more` is `fewer` and the order at this index.
proof fn one_more_left_out(
  measure: Measure,
  groups: Groups,
  orders: [TrialOrder],
  fewer: Indexes,
  more: Indexes,
  index: Size,
  start: Size,
) {
  require index < orders.size, not fewer.has(index), are_grouped(orders, groups)
  require every it: Size { more.has(it) == (fewer.has(it) or it == index) }
  require orders.size <= 1 << 56
  decreases orders.size - start

  spec order = orders[index]
  claim every key: Use {
    uses_without(measure, orders, fewer, start, key)
      == uses_without(measure, orders, more, start, key)
        + Int(start <= index and order.use_in(:group, measure) == key)
  }

  claim every key: Use {
    public_uses_without(measure, groups, orders, fewer, start, key)
      == public_uses_without(measure, groups, orders, more, start, key)
        + Int(start <= index and order.public_use_in(:group, measure, groups) == key)
  }

  claim every group: Subject {
    counts = start <= index and groups.of(order.account) == group
    total_without(measure, groups, orders, fewer, start, group)
      == total_without(measure, groups, orders, more, start, group)
        + if counts { order.weight_beside(measure, orders, more, start) } else { 0 }
  }

  if start < orders.size {
    one_more_left_out(measure, groups, orders, fewer, more, index, start + 1)
  }
}

// Both leave out the same orders, and the others are the same, and in the same groups.
spec fn have_same_rest(
  now: ([TrialOrder], Groups, Indexes),
  was: ([TrialOrder], Groups, Indexes),
) -> Bool {
  now.0.size == was.0.size and every i in 0..now.0.size {
    is_among(now.2, i) == is_among(was.2, i)
      and (is_among(now.2, i)
        or (now.0[i] == was.0[i] and now.1.of(now.0[i].account) == was.1.of(was.0[i].account)))
  }
}

proof fn same_rest_same_totals(
  measure: Measure,
  now: ([TrialOrder], Groups, Indexes),
  was: ([TrialOrder], Groups, Indexes),
  start: Int,
) {
  require have_same_rest(now, was)
  decreases now.0.size - start
  claim every key: Use {
    uses_without(measure, now.0, now.2, start, key)
      == uses_without(measure, was.0, was.2, start, key)
  }

  claim every key: Use {
    public_uses_without(measure, now.1, now.0, now.2, start, key)
      == public_uses_without(measure, was.1, was.0, was.2, start, key)
  }

  claim every group: Subject {
    total_without(measure, now.1, now.0, now.2, start, group)
      == total_without(measure, was.1, was.0, was.2, start, group)
  }

  if 0 <= start < now.0.size { same_rest_same_totals(measure, now, was, start + 1) }
}

spec fn differ_in_marks(now: [TrialOrder], was: [TrialOrder]) -> Bool {
  now.size == was.size
    and every i in 0..now.size { now[i] == TrialOrder { ..was[i], public: now[i].public } }
}

// Outside a group's windows, neither the marks nor the groups matter to what's counted.
proof fn marking_a_use(
  scope: Scope,
  measure: Measure,
  now: [TrialOrder],
  was: [TrialOrder],
  start: Int,
  key: Use,
) {
  require differ_in_marks(now, was), scope is not :group
  decreases now.size - start
  claim uses_in(scope, measure, now, start, key) == uses_in(scope, measure, was, start, key)

  if 0 <= start < now.size { marking_a_use(scope, measure, now, was, start + 1, key) }
}

proof fn marking_a_total(
  scope: Scope,
  measure: Measure,
  groups: Groups,
  old_groups: Groups,
  now: [TrialOrder],
  was: [TrialOrder],
  start: Int,
  it: Subject,
) {
  require differ_in_marks(now, was), scope is not :group
  decreases now.size - start
  claim total_in(scope, measure, groups, now, start, it)
    == total_in(scope, measure, old_groups, was, start, it)

  if 0 <= start < now.size {
    marking_a_total(scope, measure, groups, old_groups, now, was, start + 1, it)
    if was[start].use_in(scope, measure) is some(key) {
      marking_a_use(scope, measure, now, was, start + 1, key)
    }
  }
}

spec fn Window.has_left(
  self,
  was: Window,
  orders: [TrialOrder],
  indexes: Set<Size>,
  groups: Groups,
) -> Bool {
  @has_same_reach(was)
    and if @scope is not :group {
      identical(self, was)
    } else if not @is_quicker_afresh(orders, indexes)
        and was.adds_up(orders, groups)
        and are_grouped(orders, groups) {
          @adds_up_without(orders, groups, SpecSet.of(indexes.keys()))
        } else {
          true
        }
}

spec fn Window.has_entered(
  self,
  was: Window,
  orders: [TrialOrder],
  indexes: Set<Size>,
  groups: Groups,
) -> Bool {
  is_ready = @is_quicker_afresh(orders, indexes)
    or was.adds_up_without(orders, groups, SpecSet.of(indexes.keys()))
  @has_same_reach(was)
    and if @scope is not :group {
      identical(self, was)
    } else if is_ready and @oldest <= orders.size and are_grouped(orders, groups) {
      @adds_up(orders, groups)
    } else {
      true
    }
}

proof fn regrouping(
  before: Window,
  between: Window,
  after: Window,
  indexes: Set<Size>,
  now: [TrialOrder],
  groups: Groups,
  was: [TrialOrder],
  old_groups: Groups,
) {
  spec out = SpecSet.of(indexes.keys())

  require differ_in_marks(now, was), are_grouped(now, groups), are_grouped(was, old_groups)
  require have_same_rest((now, groups, out), (was, old_groups, out))
  require between.has_left(before, was, indexes, old_groups),
    after.has_entered(between, now, indexes, groups)

  claim if before.covers(was, old_groups) { after.covers(now, groups) }

  Window { scope, measure, oldest, .. } = before
  same_rest_same_totals(measure, (now, groups, out), (was, old_groups, out), oldest)
  if before.covers(was, old_groups) and scope is not :group {
    prove every it: Subject {
      before.total(it) == total_in(scope, measure, groups, now, oldest, it)
    } by {
      marking_a_total(scope, measure, groups, old_groups, now, was, oldest, it)
    }
  }
}
