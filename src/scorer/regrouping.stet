// How a Scorer takes a request to mark, which can split groups or join them.
part of scorer

// The groups that the request touches are taken apart, and put together again from their orders.
// No other order is looked at.
fn Scorer.mark(edit self, marking: Marking) {
  claim identical(@known_public, with_marking(old @known_public, marking))
  claim if (old self).is_right() { @is_right() }

  spec was = self
  changed = @set_public(marking)
  touched = @groups_with(changed)
  indexes = @orders_in(touched)
  leave_all(edit @windows, @orders, indexes, @groups)
  spec left = @windows

  take_marks_at(edit @orders, indexes, @public)
  prove if was.is_right() { @is_ready_to_regroup(was, indexes, touched) } by {
    marks_are_confined(self, was, changed, indexes, touched)
  }

  @regroup(touched, indexes, proof_only(was))
  enter_all(edit @windows, @orders, indexes, @groups)
  prove every i in 0..@windows.size {
    if was.is_right() { @windows[i].covers(@orders, @groups) }
  } by {
    if was.is_right() {
      regrouping(
        was.windows[i],
        left[i],
        @windows[i],
        indexes,
        @orders,
        @groups,
        was.orders,
        was.groups,
      )
    }
  }
}

// Returns the details whose marks changed.
fn Scorer.set_public(edit self, marking: Marking) -> List<Subject> {
  spec was_right =
    are_distinct(old @subjects) and stand_for_public(old @public, old @known_public, old @subjects)
  claim identical(@known_public, with_marking(old @known_public, marking))
  claim are_kept(@subjects, old @subjects)
  claim every it: Subject { result.has(it) or @public.has(it) == (old @public).has(it) }
  claim if was_right {
    are_distinct(@subjects) and stand_for_public(@public, @known_public, @subjects)
  }

  var changed = List<Subject>()
  details = marking.details()
  for done, (kind, name) in details {
    invariant if was_right {
      are_distinct(@subjects) and stand_for_public(@public, @known_public, @subjects)
    }

    invariant every it: Detail {
      @known_public.has(it)
        == if details[..done].has(it) { marking.is_public } else { (old @known_public).has(it) }
    }

    subject = @subject_for(kind, name)
    if @public.has(subject) != marking.is_public { changed.push(subject) }
    if marking.is_public {
      _ = @public.add(subject)
      @known_public = proof_only(@known_public.with_key((kind, name)))
    } else {
      _ = @public.swap_remove(subject)
      @known_public = proof_only(@known_public.without((kind, name)))
    }
  }

  @known_public = proof_only(with_marking(old @known_public, marking))
  changed
}

// The groups of these details, and of the orders that have one.
fn Scorer.groups_with(self, details: [Subject]) -> Set<Subject> {
  claim are_leaders(result, @groups)
  claim every detail in details { @is_covered(detail, result) }

  var found = Set<Subject>()
  for done, detail in details {
    invariant are_leaders(found, @groups)
    invariant every i in 0..done { @is_covered(details[i], found) }

    spec before = found
    found.add(@groups.of(detail))
    indexes = @orders_with.get(detail) else continue
    for at, index in indexes {
      invariant are_leaders(found, @groups)
      invariant found.has(@groups.of(detail))
        and every it: Subject { found.has(it) or not before.has(it) }
      invariant every i in indexes[..at] {
        i < @orders.size and found.has(@groups.of(@orders[i].account))
      }

      found.add(@groups.of(@orders[index].account))
    }
  }

  found
}

// The indexes of these groups' orders.
fn Scorer.orders_in(self, groups: Set<Subject>) -> Set<Size> {
  claim if are_filed(@orders, @orders_with) and are_leaders(groups, @groups) {
    every i in 0..@orders.size { result.has(i) == groups.has(@groups.of(@orders[i].account)) }
  }

  var found = Set<Size>()
  for group in groups {
    invariant if are_filed(@orders, @orders_with) and are_leaders(groups, @groups) {
      every i in 0..@orders.size {
        found.has(i)
          == (groups.has(@groups.of(@orders[i].account))
            and not _rest.has(@groups.of(@orders[i].account)))
      }
    }

    @add_orders_of(@groups.members(group), edit found)
  }

  found
}

fn Scorer.add_orders_of(self, accounts: [Subject], edit found: Set<Size>) {
  claim if are_filed(@orders, @orders_with) {
    every i in 0..@orders.size {
      found.has(i) == ((old found).has(i) or accounts.has(@orders[i].account))
    }
  }

  for account in accounts {
    spec before = found
    indexes = @orders_with.get(account) else continue
    for at, index in indexes {
      invariant every i in 0..@orders.size {
        found.has(i) == (before.has(i) or (indexes[..at].has(i) and @orders[i].account == account))
      }

      if @orders[index].account == account { found.add(index) }
    }
  }
}

fn take_marks_at(edit orders: List<TrialOrder>, indexes: Set<Size>, public: Set<Subject>) {
  claim have_taken_marks(orders, old orders, indexes, public)

  for index in indexes {
    invariant every i in 0..orders.size {
      if indexes.has(i) and not _rest.has(i) {
        orders[i].has_marks(public)
      } else {
        orders[i] == (old orders)[i]
      }
    }

    orders[index].take_marks(public)
  }
}

// Takes these groups apart, and has their orders link what they do now.
fn Scorer.regroup(edit self, touched: Set<Subject>, indexes: Set<Size>, was: ProofOnly<Scorer>) {
  proved require identical(@groups, was.groups)
  spec is_ready = (old self).is_ready_to_regroup(was, indexes, touched)
  claim if is_ready {
    are_grouped(@orders, @groups) and differ_within(@groups, was.groups, touched)
  }

  claim if is_ready { has_links(@known, @known_public, @subjects, @groups) }

  dissolve_all(edit @groups, touched)
  proof dissolving_starts_regrouping(self, was, indexes, touched)

  for index in indexes {
    invariant if is_ready { @is_regrouping(was.groups, touched) }
    invariant every i in 0..@orders.size {
      if indexes.has(i) and not _rest.has(i) { @orders[i].is_grouped(@groups) }
    }

    spec before = self
    @orders[index].join_details(edit @groups)
    proof joining_keeps_regrouping(self, before, was, indexes, touched, index)
  }

  proof regrouping_gives_the_links(self, was, indexes, touched)
}

fn dissolve_all(edit groups: Groups, touched: Set<Subject>) {
  claim are_dissolved(groups, old groups, touched)

  for group in touched {
    invariant every it: Subject {
      was_in = (old groups).of(it)
      groups.of(it) == if touched.has(was_in) and not _rest.has(was_in) { it } else { was_in }
    }

    groups.dissolve(group)
  }
}

fn TrialOrder.join_details(self, edit groups: Groups) {
  claim has_joined(groups, old groups, self) and has_renamed_only(groups, old groups, self)

  if @linking_address() is some(address) { _ = groups.join(@account, address) }
  if @linking_token() is some(token) { _ = groups.join(@account, token) }
}

fn leave_all(edit windows: List<Window>, orders: [TrialOrder], indexes: Set<Size>, groups: Groups) {
  claim windows.size == old windows.size
  claim every i in 0..windows.size {
    windows[i].has_left((old windows)[i], orders, indexes, groups)
  }

  for edit window in windows { window.leave_groups(orders, indexes, groups) }
}

fn enter_all(edit windows: List<Window>, orders: [TrialOrder], indexes: Set<Size>, groups: Groups) {
  claim windows.size == old windows.size
  claim every i in 0..windows.size {
    windows[i].has_entered((old windows)[i], orders, indexes, groups)
  }

  for edit window in windows { window.enter_groups(orders, indexes, groups) }
}

// Counts out the orders at these indexes, which are about to have other groups. That's only needed
// for a rule about the group, and not if `enter_groups` is going to count its window afresh.
fn Window.leave_groups(edit self, orders: [TrialOrder], indexes: Set<Size>, groups: Groups) {
  claim @has_left(old self, orders, indexes, groups)

  if @scope is not :group or @is_quicker_afresh(orders, indexes) { return }
  proof none_left_out(@measure, groups, orders, Indexes(), @oldest)
  @count_each(orders, indexes, -1, groups)
}

// Counts those orders in again, under their new groups.
fn Window.enter_groups(edit self, orders: [TrialOrder], indexes: Set<Size>, groups: Groups) {
  claim @has_entered(old self, orders, indexes, groups)

  if @scope is not :group { return }
  if @is_quicker_afresh(orders, indexes) {
    @count_afresh(orders, groups)
  } else {
    @count_each(orders, indexes, 1, groups)
    proof none_left_out(@measure, groups, orders, Indexes(), @oldest)
  }
}

// Whether counting the whole window takes fewer steps than counting those orders out and in.
// `leave_groups` and `enter_groups` must get the same answer, or an order could be counted in
// without having been counted out. So this mustn't look at the marks, the groups or the totals,
// which change between them.
fn Window.is_quicker_afresh(self, orders: [TrialOrder], indexes: Set<Size>) -> Bool {
  orders.size - @oldest < 2 * indexes.size
}

fn Window.count_each(
  edit self,
  orders: [TrialOrder],
  indexes: Set<Size>,
  sign: Int,
  groups: Groups,
) {
  require sign == 1 or sign == -1
  spec all = SpecSet.of(indexes.keys())
  spec first_out = if sign == 1 { all } else { Indexes() }
  spec last_out = if sign == 1 { Indexes() } else { all }
  spec was_right = (old self).scope is :group
    and are_grouped(orders, groups)
    and (old self).adds_up_without(orders, groups, first_out)
  claim @has_same_reach(old self)
  claim if was_right { @adds_up_without(orders, groups, last_out) }

  spec var out = first_out
  for index in indexes {
    invariant @has_same_reach(old self)
    invariant every it: Size {
      out.has(it) == (indexes.has(it) and _rest.has(it) == (sign == 1))
    }

    invariant if was_right { @adds_up_without(orders, groups, out) }

    spec next = if sign == 1 { out.without(index) } else { out.with_key(index) }
    spec fewer = if sign == 1 { next } else { out }
    spec more = if sign == 1 { out } else { next }
    order = orders[index]
    if index >= @oldest { @count(order, sign, groups) }
    prove if was_right { @adds_up_without(orders, groups, next) } by {
      one_more_left_out(@measure, groups, orders, fewer, more, index, @oldest)
    }

    spec out = next
  }

  proof same_rest_same_totals(@measure, (orders, groups, last_out), (orders, groups, out), @oldest)
}

fn Window.count_afresh(edit self, orders: [TrialOrder], groups: Groups) {
  claim @has_same_reach(old self)
  claim if @oldest <= orders.size and are_grouped(orders, groups) { @adds_up(orders, groups) }

  self = Window { measure: @measure, scope: @scope, seconds: @seconds, oldest: @oldest }
  for index in @oldest..orders.size {
    invariant if @oldest <= orders.size and are_grouped(orders, groups) {
      @adds_up(orders[..index], groups)
    }

    proof adding_an_order(@scope, @measure, groups, orders[..index + 1], @oldest)
    @count(orders[index], 1, groups)
  }
}
