// Why the groups are right after a request to mark, though only those that it touches are redone.
part of scorer

spec fn TrialOrder.has(self, subject: Subject) -> Bool {
  @account == subject or @address == subject or @payment_token == subject
}

spec fn is_filed(orders_with: [List<Size>], subject: Subject, index: Int) -> Bool {
  subject < orders_with.size and Size.of(index) is some(it) and orders_with[subject].has(it)
}

spec fn are_filed(orders: [TrialOrder], orders_with: [List<Size>]) -> Bool {
  every i in 0..orders.size {
    every subject: Subject {
      if orders[i].has(subject) { is_filed(orders_with, subject, i) }
    }
  }
}

// The order's account, and its details that aren't public, are all in these groups or all outside.
spec fn TrialOrder.is_within(self, touched: Set<Subject>, groups: Groups) -> Bool {
  touched.has(groups.of(@account))
    and touched.has(groups.of(@linking_address() else @account))
    and touched.has(groups.of(@linking_token() else @account))
}

// The indexes are those of the touched groups' orders, whose new marks link them to no other group.
// No other order's marks have changed.
spec fn is_confined(
  now: [TrialOrder],
  was: [TrialOrder],
  indexes: Set<Size>,
  touched: Set<Subject>,
  groups: Groups,
) -> Bool {
  differ_in_marks(now, was) and every i in 0..now.size {
    if Size.of(i) is some(index) and indexes.has(index) {
      now[i].is_within(touched, groups)
    } else {
      now[i] == was[i] and not touched.has(groups.of(now[i].account))
    }
  }
}

// The touched groups' members are only in groups with each other, and the rest are as they were.
spec fn differ_within(now: Groups, was: Groups, touched: Set<Subject>) -> Bool {
  every it: Subject {
    if touched.has(was.of(it)) { touched.has(was.of(now.of(it))) } else { now.of(it) == was.of(it) }
  }
}

// Two details are only in one group if the orders link them.
spec fn has_no_false_link(known: [Past], public: Public, numbers: Numbers, groups: Groups) -> Bool {
  unused_are_alone(numbers, groups) and every a: Detail {
    every b: Detail {
      if share_a_group(numbers, groups, a, b) { are_linked(known, public, a, b) }
    }
  }
}

proof fn new_numbers_link_nothing(
  known: [Past],
  public: Public,
  now: Numbers,
  was: Numbers,
  groups: Groups,
) {
  require are_kept(now, was), are_distinct(now), has_links(known, public, was, groups)
  claim has_links(known, public, now, groups)
}

proof fn links_are_mutual(known: [Past], public: Public, a: Detail, b: Detail) {
  decreases known.size
  claim are_linked(known, public, a, a)
    and are_linked(known, public, a, b) == are_linked(known, public, b, a)

  if known.size > 0 { links_are_mutual(known[..known.size - 1], public, a, b) }
}

proof fn links_carry_over(known: [Past], public: Public, a: Detail, b: Detail, c: Detail) {
  decreases known.size
  claim if are_linked(known, public, a, b) {
    are_linked(known, public, a, c) == are_linked(known, public, b, c)
  }

  last = known.last() else return
  earlier = known[..known.size - 1]
  address = unless_public(last.address, public) else last.account
  token = unless_public(last.payment_token, public) else last.account
  links_carry_over(earlier, public, a, b, c)
  links_carry_over(earlier, public, a, b, last.account)
  links_carry_over(earlier, public, a, b, address)
  links_carry_over(earlier, public, a, b, token)
  links_carry_over(earlier, public, a, c, last.account)
  links_carry_over(earlier, public, a, c, address)
  links_carry_over(earlier, public, a, c, token)
  links_carry_over(earlier, public, b, c, last.account)
  links_carry_over(earlier, public, b, c, address)
  links_carry_over(earlier, public, b, c, token)
}

proof fn an_order_links_its_details(known: [Past], public: Public, index: Int) {
  require 0 <= index < known.size
  decreases known.size

  spec past = known[index]
  claim are_linked(
    known,
    public,
    past.account,
    unless_public(past.address, public) else past.account,
  )
  claim are_linked(
    known,
    public,
    past.account,
    unless_public(past.payment_token, public) else past.account,
  )

  earlier = known[..known.size - 1]
  if index < earlier.size { an_order_links_its_details(earlier, public, index) }
  links_are_mutual(earlier, public, past.account, past.account)
}

proof fn joining_makes_no_false_link(
  known: [Past],
  public: Public,
  numbers: Numbers,
  index: Int,
  order: TrialOrder,
  now: Groups,
  was: Groups,
) {
  require 0 <= index < known.size,
    order.stands_for(known[index], numbers, public),
    are_distinct(numbers)
  require has_joined(now, was, order), has_no_false_link(known, public, numbers, was)
  claim has_no_false_link(known, public, numbers, now)

  past = known[index]
  an_order_links_its_details(known, public, index)
  prove every a: Detail {
    if numbers.get(a) is some(it) and order.joins(was, it) {
      are_linked(known, public, past.account, a)
    }
  } by {
    // Whatever was in a group with the address is linked to the account through it.
    links_carry_over(
      known,
      public,
      past.account,
      unless_public(past.address, public) else past.account,
      a,
    )

    // And the same for the token.
    links_carry_over(
      known,
      public,
      past.account,
      unless_public(past.payment_token, public) else past.account,
      a,
    )
  }

  // So any two that the order joins are linked through its account.
  prove every a: Detail {
    every b: Detail {
      if share_a_group(numbers, now, a, b) { are_linked(known, public, a, b) }
    }
  } by {
    links_carry_over(known, public, past.account, a, b)
  }
}

proof fn no_link_is_lost(
  known: [Past],
  public: Public,
  numbers: Numbers,
  orders: [TrialOrder],
  groups: Groups,
  a: Detail,
  b: Detail,
) {
  require all_stand_for(orders, known, numbers, public), are_grouped(orders, groups)
  decreases known.size
  claim if are_linked(known, public, a, b) { share_a_group(numbers, groups, a, b) }

  last = known.last() else return
  (earlier, earlier_orders) = (known[..known.size - 1], orders[..known.size - 1])
  address = unless_public(last.address, public) else last.account
  token = unless_public(last.payment_token, public) else last.account
  prove orders[known.size - 1].stands_for(last, numbers, public)
    and orders[known.size - 1].is_grouped(groups)
  no_link_is_lost(earlier, public, numbers, earlier_orders, groups, a, b)
  no_link_is_lost(earlier, public, numbers, earlier_orders, groups, a, last.account)
  no_link_is_lost(earlier, public, numbers, earlier_orders, groups, a, address)
  no_link_is_lost(earlier, public, numbers, earlier_orders, groups, a, token)
  no_link_is_lost(earlier, public, numbers, earlier_orders, groups, b, last.account)
  no_link_is_lost(earlier, public, numbers, earlier_orders, groups, b, address)
  no_link_is_lost(earlier, public, numbers, earlier_orders, groups, b, token)
}

// Each order's details that linked were all inside, or else all outside with their marks unchanged.
spec fn stay_apart(known: [Past], now: Public, was: Public, inside: SpecSet<Detail>) -> Bool {
  every i in 0..known.size { stays_apart(known[i], now, was, inside) }
}

spec fn stays_apart(past: Past, now: Public, was: Public, inside: SpecSet<Detail>) -> Bool {
  (address, token) = (unless_public(past.address, was), unless_public(past.payment_token, was))
  inside.has(address else past.account) == inside.has(past.account)
    and inside.has(token else past.account) == inside.has(past.account)
    and (inside.has(past.account)
      or (unless_public(past.address, now) == address
        and unless_public(past.payment_token, now) == token))
}

proof fn outside_links_stay(
  known: [Past],
  now: Public,
  was: Public,
  inside: SpecSet<Detail>,
  a: Detail,
  b: Detail,
) {
  require stay_apart(known, now, was, inside)
  decreases known.size
  claim if are_linked(known, was, a, b) {
    inside.has(a) == inside.has(b) and (inside.has(a) or are_linked(known, now, a, b))
  }

  last = known.last() else return
  earlier = known[..known.size - 1]
  address = unless_public(last.address, was) else last.account
  token = unless_public(last.payment_token, was) else last.account
  outside_links_stay(earlier, now, was, inside, a, b)
  outside_links_stay(earlier, now, was, inside, a, last.account)
  outside_links_stay(earlier, now, was, inside, a, address)
  outside_links_stay(earlier, now, was, inside, a, token)
  outside_links_stay(earlier, now, was, inside, b, last.account)
  outside_links_stay(earlier, now, was, inside, b, address)
  outside_links_stay(earlier, now, was, inside, b, token)
}

spec fn are_dissolved(now: Groups, was: Groups, touched: Set<Subject>) -> Bool {
  every it: Subject {
    now.of(it) == if touched.has(was.of(it)) { it } else { was.of(it) }
  }
}

// The orders have their new marks in `now`, and had their old ones in `was`.
spec fn Scorer.is_ready_to_regroup(
  self,
  was: Scorer,
  indexes: Set<Size>,
  touched: Set<Subject>,
) -> Bool {
  all_stand_for(@orders, @known, @subjects, @known_public)
    and all_stand_for(was.orders, @known, @subjects, was.known_public)
    and has_links(@known, was.known_public, @subjects, was.groups)
    and are_grouped(was.orders, was.groups)
    and is_confined(@orders, was.orders, indexes, touched, was.groups)
}

proof fn dissolving_leaves_no_false_link(
  now: Scorer,
  was: Scorer,
  indexes: Set<Size>,
  touched: Set<Subject>,
) {
  require now.is_ready_to_regroup(was, indexes, touched),
    are_dissolved(now.groups, was.groups, touched)
  claim has_no_false_link(now.known, now.known_public, now.subjects, now.groups)

  inside = SpecSet.of(now.subjects.keys())
    .filter(it => now.subjects.get(it) is some(number) and touched.has(was.groups.of(number)))
  prove every it: Detail {
    inside.has(it) == (now.subjects.get(it) is some(number) and touched.has(was.groups.of(number)))
  }

  prove every i in 0..now.known.size {
    stays_apart(now.known[i], now.known_public, was.known_public, inside)
  } by {
    prove was.orders[i].stands_for(now.known[i], now.subjects, was.known_public)
    prove was.orders[i].is_grouped(was.groups)
  }

  prove every a: Detail {
    every b: Detail {
      if share_a_group(now.subjects, now.groups, a, b) {
        are_linked(now.known, now.known_public, a, b)
      }
    }
  } by {
    links_are_mutual(now.known, now.known_public, a, b)
    outside_links_stay(now.known, now.known_public, was.known_public, inside, a, b)
  }
}

spec fn are_leaders(subjects: Set<Subject>, groups: Groups) -> Bool {
  every it: Subject {
    if subjects.has(it) { groups.of(it) == it }
  }
}

// The detail's group is among these, and so is that of each order that's filed under it.
spec fn Scorer.is_covered(self, detail: Subject, touched: Set<Subject>) -> Bool {
  touched.has(@groups.of(detail)) and every i in 0..@orders.size {
    if is_filed(@orders_with, detail, i) { touched.has(@groups.of(@orders[i].account)) }
  }
}

spec fn have_taken_marks(
  now: [TrialOrder],
  was: [TrialOrder],
  indexes: Set<Size>,
  public: Set<Subject>,
) -> Bool {
  differ_in_marks(now, was) and every i in 0..now.size {
    if Size.of(i) is some(index) and indexes.has(index) {
      now[i].has_marks(public)
    } else {
      now[i] == was[i]
    }
  }
}

proof fn marks_are_confined(
  now: Scorer,
  was: Scorer,
  changed: [Subject],
  indexes: Set<Size>,
  touched: Set<Subject>,
) {
  require was.is_right(), now.known == was.known, are_kept(now.subjects, was.subjects)
  require are_distinct(now.subjects), stand_for_public(now.public, now.known_public, now.subjects)
  require every it: Subject { changed.has(it) or now.public.has(it) == was.public.has(it) }
  require every detail in changed { was.is_covered(detail, touched) }
  require every i in 0..was.orders.size {
    indexes.has(i) == touched.has(was.groups.of(was.orders[i].account))
  }

  require have_taken_marks(now.orders, was.orders, indexes, now.public)
  claim now.is_ready_to_regroup(was, indexes, touched)

  new_numbers_link_nothing(now.known, was.known_public, now.subjects, was.subjects, was.groups)
  prove every i in 0..was.orders.size { was.orders[i].has_marks(was.public) } by {
    prove was.orders[i].stands_for(was.known[i], was.subjects, was.known_public)
  }

  prove all_stand_for(was.orders, now.known, now.subjects, was.known_public)
  prove every i in 0..now.orders.size {
    now.orders[i].has_marks(now.public)
      and (now.orders[i].is_within(touched, was.groups) or not indexes.has(i))
  } by {
    order = was.orders[i]
    prove if order.address is some(it) and changed.has(it) {
      is_filed(was.orders_with, it, i) and was.is_covered(it, touched)
    }

    prove if order.payment_token is some(it) and changed.has(it) {
      is_filed(was.orders_with, it, i) and was.is_covered(it, touched)
    }
  }
}

// Only the groups of this order's details have another number, which is that of one of them.
spec fn has_renamed_only(now: Groups, was: Groups, order: TrialOrder) -> Bool {
  every it: Subject {
    if order.joins(was, it) { order.joins(was, now.of(it)) } else { now.of(it) == was.of(it) }
  }
}

proof fn joining_stays_within(
  order: TrialOrder,
  now: Groups,
  before: Groups,
  first: Groups,
  touched: Set<Subject>,
) {
  require order.is_within(touched, first),
    has_renamed_only(now, before, order),
    differ_within(before, first, touched)
  claim differ_within(now, first, touched)
}

proof fn grouping_gives_the_links(
  known: [Past],
  public: Public,
  numbers: Numbers,
  orders: [TrialOrder],
  groups: Groups,
) {
  require all_stand_for(orders, known, numbers, public), are_grouped(orders, groups)
  require are_distinct(numbers), has_no_false_link(known, public, numbers, groups)
  claim has_links(known, public, numbers, groups)

  prove every a: Detail {
    every b: Detail {
      are_linked(known, public, a, b) == share_a_group(numbers, groups, a, b)
    }
  } by {
    no_link_is_lost(known, public, numbers, orders, groups, a, b)
  }
}

// While groups are put together again, they have no false link, and only the touched ones change.
spec fn Scorer.is_regrouping(self, first: Groups, touched: Set<Subject>) -> Bool {
  has_no_false_link(@known, @known_public, @subjects, @groups)
    and differ_within(@groups, first, touched)
}

proof fn dissolving_starts_regrouping(
  now: Scorer,
  was: Scorer,
  indexes: Set<Size>,
  touched: Set<Subject>,
) {
  require are_dissolved(now.groups, was.groups, touched)
  claim if now.is_ready_to_regroup(was, indexes, touched) { now.is_regrouping(was.groups, touched) }

  if now.is_ready_to_regroup(was, indexes, touched) {
    dissolving_leaves_no_false_link(now, was, indexes, touched)
  }
}

// The order at this index has just joined its details, and `before` is the Scorer until then.
proof fn joining_keeps_regrouping(
  now: Scorer,
  before: Scorer,
  was: Scorer,
  indexes: Set<Size>,
  touched: Set<Subject>,
  index: Size,
) {
  require identical(now, Scorer { ..before, groups: now.groups })
  require indexes.has(index), index < now.orders.size

  spec order = now.orders[index]
  spec is_ready =
    now.is_ready_to_regroup(was, indexes, touched) and before.is_regrouping(was.groups, touched)

  require has_joined(now.groups, before.groups, order),
    has_renamed_only(now.groups, before.groups, order)

  claim if is_ready { now.is_regrouping(was.groups, touched) }

  if not is_ready { return }
  joining_stays_within(order, now.groups, before.groups, was.groups, touched)
  Scorer { known, known_public, subjects, groups, .. } = now
  joining_makes_no_false_link(known, known_public, subjects, index, order, groups, before.groups)
}

proof fn regrouping_gives_the_links(
  now: Scorer,
  was: Scorer,
  indexes: Set<Size>,
  touched: Set<Subject>,
) {
  require every i in 0..now.orders.size {
    if indexes.has(i) { now.orders[i].is_grouped(now.groups) }
  }

  spec is_ready =
    now.is_ready_to_regroup(was, indexes, touched) and now.is_regrouping(was.groups, touched)
  claim if is_ready {
    are_grouped(now.orders, now.groups)
      and has_links(now.known, now.known_public, now.subjects, now.groups)
  }

  if not is_ready { return }
  grouping_gives_the_links(now.known, now.known_public, now.subjects, now.orders, now.groups)
}
