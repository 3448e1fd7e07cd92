// Why a Scorer's totals, which are kept by number, are the values that measures.stet defines.
part of scorer

type Numbers = Map<Detail, Subject>

pub spec fn Scorer.is_right(self) -> Bool {
  @is_sound() and @is_true_to(@known) and are_filed(@orders, @orders_with)
}

spec fn Scorer.is_true_to(self, known: [Past]) -> Bool {
  all_stand_for(@orders, known, @subjects, @known_public)
    and stand_for_public(@public, @known_public, @subjects)
    and has_links(known, @known_public, @subjects, @groups)
    and @last_arrival == (known.last()?.at else Moment.epoch())
    and @last_reading == known.last()?.reading
}

spec fn all_stand_for(
  orders: [TrialOrder],
  known: [Past],
  numbers: Numbers,
  public: Public,
) -> Bool {
  orders.size == known.size
    and every i in 0..orders.size { orders[i].stands_for(known[i], numbers, public) }
}

spec fn TrialOrder.stands_for(self, past: Past, numbers: Numbers, public: Public) -> Bool {
  @position == past.position
    and @elapsed_ms == past.elapsed_ms
    and @cents == past.cents
    and @verdict == past.verdict
    and @is_declined == past.is_declined
    and numbers.get(past.account) == @account
    and is_number_of(@address, past.address, numbers)
    and is_number_of(@payment_token, past.payment_token, numbers)
    and @public.address == is_public(past.address, public)
    and @public.payment_token == is_public(past.payment_token, public)
}

spec fn stand_for_public(subjects: Set<Subject>, public: Public, numbers: Numbers) -> Bool {
  (every it: Subject {
    if subjects.has(it) { it < numbers.size }
  })
    and every it: Detail {
      public.has(it) == (numbers.get(it) is some(subject) and subjects.has(subject))
    }
}

spec fn TrialOrder.has_marks(self, public: Set<Subject>) -> Bool {
  @public.address == (@address is some(it) and public.has(it))
    and @public.payment_token == (@payment_token is some(it) and public.has(it))
}

spec fn are_kept(now: Numbers, was: Numbers) -> Bool {
  now.size >= was.size and every it: Detail {
    if was.get(it) is some(number) {
      now.get(it) == number
    } else {
      (now.get(it) else was.size) >= was.size
    }
  }
}

spec fn is_number_of(subject: Subject?, detail: Detail?, numbers: Numbers) -> Bool {
  if detail is some(it) {
    subject is not none and numbers.get(it) == subject
  } else {
    subject is none
  }
}

// Each detail has its own number, and two are in one group just if the orders link them.
spec fn has_links(known: [Past], public: Public, numbers: Numbers, groups: Groups) -> Bool {
  are_distinct(numbers) and unused_are_alone(numbers, groups) and every a: Detail {
    every b: Detail {
      are_linked(known, public, a, b) == share_a_group(numbers, groups, a, b)
    }
  }
}

spec fn share_a_group(numbers: Numbers, groups: Groups, a: Detail, b: Detail) -> Bool {
  a == b or (numbers.get(a) is some(x) and numbers.get(b) is some(y) and are_together(groups, x, y))
}

spec fn are_distinct(numbers: Numbers) -> Bool {
  every a: Detail {
    if numbers.get(a) is some(number) {
      number < numbers.size and every b: Detail { a == b or numbers.get(b) != number }
    }
  }
}

spec fn unused_are_alone(numbers: Numbers, groups: Groups) -> Bool {
  every x: Subject {
    every y: Subject {
      if x >= numbers.size and are_together(groups, x, y) { x == y }
    }
  }
}

spec fn TrialOrder.joins(self, groups: Groups, subject: Subject) -> Bool {
  are_together(groups, subject, @account)
    or are_together(groups, subject, @linking_address() else @account)
    or are_together(groups, subject, @linking_token() else @account)
}

// The groups of this order's details are now one, and the others are as they were.
spec fn has_joined(now: Groups, was: Groups, order: TrialOrder) -> Bool {
  every x: Subject {
    every y: Subject {
      are_together(now, x, y)
        == (are_together(was, x, y) or (order.joins(was, x) and order.joins(was, y)))
    }
  }
}

proof fn linking(
  known: [Past],
  public: Public,
  past: Past,
  order: TrialOrder,
  numbers: Numbers,
  was: Groups,
  now: Groups,
) {
  require has_joined(now, was, order)
  claim if has_links(known, public, numbers, was) and order.stands_for(past, numbers, public) {
    has_links(known + [past], public, numbers, now)
  }

  if has_links(known, public, numbers, was) and order.stands_for(past, numbers, public) {
    prove every a: Detail {
      every b: Detail {
        are_linked(known + [past], public, a, b) == share_a_group(numbers, now, a, b)
      }
    }
  }
}

proof fn labels_link_nothing(known: [Past], public: Public, position: Position, verdict: Verdict) {
  spec labeled = with_label(known, position, verdict)
  claim every a: Detail {
    every b: Detail {
      are_linked(labeled, public, a, b) == are_linked(known, public, a, b)
    }
  } by {
    measures.same_details_same_links(labeled, known, public, a, b)
  }
}

proof fn declines_link_nothing(known: [Past], public: Public) {
  spec declined = with_last_declined(known)
  claim every a: Detail {
    every b: Detail {
      are_linked(declined, public, a, b) == are_linked(known, public, a, b)
    }
  }
}

// The orders from the index `start` on that the rule counts.
spec fn counted_from(rule: Rule, known: [Past], public: Public, start: Int) -> [Past] {
  decreases known.size - start
  claim if 0 <= start <= known.size and known.last() is some(last) {
    result == known[start..].filter(it => is_counted(rule, known, public, last, it))
  }

  if not (0 <= start < known.size) { return [] }
  later = counted_from(rule, known, public, start + 1)
  if is_counted_at(rule, known, public, start) { [known[start]] + later } else { later }
}

spec fn is_counted_at(rule: Rule, known: [Past], public: Public, index: Int) -> Bool {
  0 <= index < known.size and is_counted(rule, known, public, known[known.size - 1], known[index])
}

// The window's orders of this subject are those that the rule counts.
spec fn Window.picks(self, scorer: Scorer, known: [Past], rule: Rule, subject: Int) -> Bool {
  @follows(rule)
    and all_stand_for(scorer.orders, known, scorer.subjects, scorer.known_public)
    and are_distinct(scorer.subjects)
    and are_grouped(scorer.orders, scorer.groups)
    and every i in 0..known.size {
      is_counted_at(rule, known, scorer.known_public, i)
        == (i >= @oldest and scorer.orders[i].subject_in(@scope, scorer.groups) == subject)
    }
}

spec fn has_detail_of(orders: [Past], measure: Measure, past: Past) -> Bool {
  past.detail(measure) is not none and orders.any(it => it.detail(measure) == past.detail(measure))
}

proof fn one_more_order(
  measure: Measure,
  past: Past,
  later: [Past],
  order: TrialOrder,
  numbers: Numbers,
  public: Public,
) {
  require order.stands_for(past, numbers, public)
  claim measure_of(measure, [past] + later)
    == measure_of(measure, later)
      + if has_detail_of(later, measure, past) { 0 } else { order.weight(measure) }
}

proof fn same_use_same_detail(
  scope: Scope,
  measure: Measure,
  scorer: Scorer,
  a: TrialOrder,
  past_a: Past,
  b: TrialOrder,
  past_b: Past,
) {
  require a.stands_for(past_a, scorer.subjects, scorer.known_public),
    b.stands_for(past_b, scorer.subjects, scorer.known_public),
    are_distinct(scorer.subjects)
  require a.subject_in(scope, scorer.groups) is not none

  spec key = a.use_in(scope, measure)
  spec public_key = a.public_use_in(scope, measure, scorer.groups)
  spec is_same = a.subject_in(scope, scorer.groups) == b.subject_in(scope, scorer.groups)
    and past_a.detail(measure) == past_b.detail(measure)
  claim (key is none and public_key is none) == (past_a.detail(measure) is none)
  claim if key is not none
      and a.subject_in(scope, scorer.groups) == b.subject_in(scope, scorer.groups) {
    (key == b.use_in(scope, measure)) == is_same
  }

  claim if public_key is not none {
    (public_key == b.public_use_in(scope, measure, scorer.groups)) == is_same
  }
}

proof fn uses_are_right(
  scorer: Scorer,
  known: [Past],
  window: Window,
  rule: Rule,
  subject: Int,
  index: Int,
  start: Int,
) {
  require window.picks(scorer, known, rule, subject),
    is_counted_at(rule, known, scorer.known_public, index),
    index < start
  decreases known.size - start

  spec order = scorer.orders[index]
  spec is_used_publicly = order.public_use_in(rule.scope, rule.measure, scorer.groups) is some(key)
    and public_uses_in(rule.scope, rule.measure, scorer.groups, scorer.orders, start, key) > 0
  claim (is_used(rule.scope, rule.measure, scorer.orders, start, order) or is_used_publicly)
    == has_detail_of(
      counted_from(rule, known, scorer.known_public, start),
      rule.measure,
      known[index],
    )

  if start < known.size {
    (a, b) = (scorer.orders[index], scorer.orders[start])
    uses_are_right(scorer, known, window, rule, subject, index, start + 1)
    same_use_same_detail(rule.scope, rule.measure, scorer, a, known[index], b, known[start])
  }
}

proof fn total_is_right(
  scorer: Scorer,
  known: [Past],
  window: Window,
  rule: Rule,
  subject: Int,
  start: Int,
) {
  require window.picks(scorer, known, rule, subject), start >= 0
  decreases known.size - start

  spec first = max(start, window.oldest)
  claim total_in(rule.scope, rule.measure, scorer.groups, scorer.orders, first, subject)
      + public_details_in(rule.scope, rule.measure, scorer.groups, scorer.orders, first, subject)
    == measure_of(rule.measure, counted_from(rule, known, scorer.known_public, start))

  if start < known.size {
    total_is_right(scorer, known, window, rule, subject, start + 1)
  }

  if is_counted_at(rule, known, scorer.known_public, start) {
    later = counted_from(rule, known, scorer.known_public, start + 1)
    uses_are_right(scorer, known, window, rule, subject, start, start + 1)
    one_more_order(
      rule.measure,
      known[start],
      later,
      scorer.orders[start],
      scorer.subjects,
      scorer.known_public,
    )
  }
}

proof fn scope_is_right(scorer: Scorer, known: [Past], scope: Scope, index: Int) {
  require scorer.is_true_to(known), 0 <= index < known.size, scope is not :order

  spec last = known.size - 1
  spec subject = scorer.orders[index].subject_in(scope, scorer.groups)
  claim measures.is_in_scope(scope, known, scorer.known_public, known[last], known[index])
    == (subject is not none and subject == scorer.orders[last].subject_in(scope, scorer.groups))
}

proof fn window_has_the_value(scorer: Scorer, known: [Past], window: Window, rule: Rule) {
  require scorer.is_true_to(known), are_grouped(scorer.orders, scorer.groups), known.size > 0
  require window.follows(rule), window.covers(scorer.orders, scorer.groups)
  claim window.value_in(scorer.orders, scorer.groups) == value_of(rule, known, scorer.known_public)

  last = known.size - 1
  if rule.scope is not :order { scope_is_right(scorer, known, rule.scope, last) }
  if scorer.orders[last].subject_in(rule.scope, scorer.groups) is some(subject) {
    total_is_right(scorer, known, window, rule, subject, 0)
  }
}
