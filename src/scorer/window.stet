// Each rule's running totals, which an order joins when it comes and leaves when it's too old.
part of scorer

// A subject, and a detail that it was seen with.
type Use = (Subject, Subject)

// One rule's totals over the orders in its window.
type Window {
  measure: Measure,
  scope: Scope,
  seconds: Int?,
  oldest: Size = 0,  // The index of the first order that's still inside.
  totals: Map<Subject, Int> = Map(),

  // How many of those orders have each detail, for a measure that counts a detail once.
  uses: Map<Use, Int> = Map(),

  // A public detail can be in several groups, and counts once in each. So it's left out of a
  // group's total, and each group tallies its orders that have one.
  public_uses: Tallies = Tallies(),
}

// Moves each window on to the last of the orders, and returns what its rule measures for that one.
fn slide_all(edit windows: List<Window>, orders: [TrialOrder], groups: Groups) -> List<Int?> {
  require orders.size > 0
  spec was_sound = all_cover(old windows, orders[..orders.size - 1], groups)
    and are_grouped(orders, groups)
    and are_in_order(orders)

  claim have_same_rules(windows, old windows)
  claim result.size == windows.size
  claim if was_sound { all_cover(windows, orders, groups) }
  claim if was_sound {
    every i in 0..windows.size { result[i] == windows[i].value_in(orders, groups) }
  }

  var values = List<Int?>()
  for done, edit window in windows {
    invariant values.size == done

    values.push(window.slide(orders, groups))
  }

  values
}

fn Window.slide(edit self, orders: [TrialOrder], groups: Groups) -> Int? {
  require orders.size > 0
  claim @has_same_rule(old self)
  claim if (old self).covers(orders[..orders.size - 1], groups)
      and are_grouped(orders, groups)
      and are_in_order(orders) {
    @covers(orders, groups) and result == @value_in(orders, groups)
  }

  order = orders[orders.size - 1]
  proof adding_an_order(@scope, @measure, groups, orders, @oldest)
  @count(order, 1, groups)

  @expire(orders, order.elapsed_ms, groups)
  prove every it: Subject {
    if @adds_up(orders, groups) {
      @public_uses.items(it).size()
        == public_details_in(@scope, @measure, groups, orders, @oldest, it)
    }
  } by {
    reading_public_details(self, orders, groups, it)
  }

  @value_for(order, groups)
}

fn Window.expire(edit self, orders: [TrialOrder], now_ms: Int, groups: Groups) {
  claim @has_same_rule(old self)
  claim if (old self).adds_up(orders, groups) { @adds_up(orders, groups) }
  claim @oldest >= old @oldest
  claim every i in old @oldest..@oldest { i < orders.size and @is_too_old(orders[i], now_ms) }
  claim if @oldest < orders.size { not @is_too_old(orders[@oldest], now_ms) }

  seconds = @seconds else return
  while now_ms - orders[@oldest].elapsed_ms >= seconds * 1000 {
    @count(orders[@oldest], -1, groups)
    @oldest += 1
  }
}

// Two groups have no order in common, nor any detail that's in their totals, so those just add up.
fn Window.merge(edit self, absorbed: Subject, kept: Subject) {
  require absorbed != kept
  claim @is_merge_of(old self, absorbed, kept)

  if @scope is :group and @totals.swap_remove(absorbed) is some(total) {
    _ = add(edit @totals, kept, total)
  }

  @public_uses.merge(absorbed, kept)
}

// Counts the order at this index under its new label or outcome.
fn Window.recount(edit self, index: Int, was: TrialOrder, now: TrialOrder, groups: Groups) {
  proved require now.is_revision_of(was)
  claim @is_recount_of(old self, index, was, now, groups)

  if index < @oldest or now.weight(@measure) == was.weight(@measure) { return }
  @count(was, -1, groups)
  @count(now, 1, groups)
}

// Counts an order in with a `sign` of 1, or back out with -1.
fn Window.count(edit self, order: TrialOrder, sign: Int, groups: Groups) {
  require sign == 1 or sign == -1
  spec counted_for = order.subject_in(old @scope, groups)
  spec key = order.use_in(old @scope, old @measure)
  spec public_key = order.public_use_in(old @scope, old @measure, groups)
  spec has_other =
    key is some(it) and (old self).uses_of(it) > 0 and (old self).uses_of(it) + sign > 0
  spec weight = if has_other { 0 } else { order.weight_in(old @scope, old @measure) }
  spec change = if sign == 1 { weight } else { -weight }

  claim @has_same_reach(old self)
  claim every it: Use {
    @uses_of(it) == (old self).uses_of(it) + if key == it { sign } else { 0 }
  }

  claim every it: Use {
    @public_uses_of(it) == (old self).public_uses_of(it) + if public_key == it { sign } else { 0 }
  }

  claim every it: Subject {
    @total(it) == (old self).total(it) + if counted_for == it { change } else { 0 }
  }

  subject = order.subject(@scope, groups) else return
  if order.public_detail(@scope, @measure) is some(detail) {
    return @public_uses.add(subject, detail, sign)
  }

  if order.detail(@measure) is some(detail) {
    // A group's number may change, but a detail is in just one group, so it can stand in for that.
    holder = if @scope is :group { detail } else { subject }
    uses = add(edit @uses, (holder, detail), sign)
    if uses > 0 and uses - sign > 0 { return }  // Another order has it too.
  }

  _ = add(edit @totals, subject, sign * order.weight(@measure))
}

fn Window.value_for(self, order: TrialOrder, groups: Groups) -> Int? {
  claim if @scope is :order {
    result == order.weight(@measure)
  } else if not order.is_public_in(@scope) and order.subject_in(@scope, groups) is some(subject) {
    result == @total(subject) + @public_uses.items(subject).size()
  } else {
    result is none
  }

  if @scope is :order { return order.weight(@measure) }
  if order.is_public_in(@scope) { return none }
  subject = try order.subject(@scope, groups)
  (@totals.get(subject) else 0) + @public_uses.count_different(subject)
}
