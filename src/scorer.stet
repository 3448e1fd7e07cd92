// Scores a stream of events with one scorecard, for a trial. Each rule keeps running totals, which
// an order joins when it comes and leaves when it's too old, so each order takes about the same
// time however long the history is. It has to agree with history.stet, and model.tests checks that.
part proofs/totals, proofs/values, proofs/regrouped_links, proofs/regrouped_totals

import ./events {
  Arrival, Cents, Detail, DetailKind, Event, Marking, Position, PublicFields, Verdict, address_key,
}
import ./groups { Groups }
import ./measures {
  Past, Public, are_linked, have_own_positions, is_counted, is_public, measure_of, named_in,
  next_order, outcome_of, unless_public, value_of, with_event, with_label, with_last_declined,
  with_marking, with_marks,
}
import ./tallies { Tallies, add }
import ./scorecard { Decision, Measure, Rule, Scope, Scorecard }
import ./stopwatch { Reading, ms_between }

// A number that stands for one account, address or payment token. A group goes by the number of
// one of its members.
type Subject = Size

// An order as a Scorer keeps it, with a number for each of its details.
data TrialOrder {
  position: Position,
  elapsed_ms: Int,
  cents: Cents,
  account: Subject,
  address: Subject?,
  payment_token: Subject?,
  verdict: Verdict? = none,
  is_declined: Bool = false,  // By this scorecard, whatever the checkout was told.

  // This says what's public now, and not what was when the order came.
  public: PublicFields = PublicFields {},
}

// A subject, and a detail that it was seen with.
type Use = (Subject, Subject)

// One rule's totals over the orders in its window.
type Window {
  measure: Measure,
  scope: Scope,
  seconds: Int?,
  oldest: Size = 0,  // The index of the first order that's still inside.
  totals: Map<Subject, Int> = Map(),

  // How many of those orders have each detail, for a measure that counts a detail once.
  uses: Map<Use, Int> = Map(),

  // A public detail can be in several groups, and counts once in each. So it's left out of a
  // group's total, and each group tallies its orders that have one.
  public_uses: Tallies = Tallies(),
}

pub type Scorer {
  pub readonly card: Scorecard,
  windows: List<Window>,
  orders: List<TrialOrder> = [],
  subjects: Map<Detail, Subject> = Map(),
  orders_with: List<List<Size>> = [],  // By subject, the indexes of the orders that have it.
  public: Set<Subject> = Set(),
  groups: Groups = Groups(),
  elapsed_ms: Int = 0,  // The sum of the gaps between orders.
  last_arrival: Moment = Moment.epoch(),
  last_reading: Reading? = none,
  pub readonly known: ProofOnly<List<Past>> = proof_only([]),
  pub readonly known_public: ProofOnly<Public> = proof_only(SpecSet<Detail>()),
}

pub fn Scorer.new(card: Scorecard) -> Scorer {
  claim result.is_right() and result.known.is_empty() and result.card == card
  claim identical(result.known_public, SpecSet<Detail>())

  windows = card.rules.map(rule => {
    Window { measure: rule.measure, scope: rule.scope, seconds: rule.within_seconds }
  })

  Scorer { card, windows }
}

// Takes the next event of the log, and returns a decision if it's an order.
pub fn Scorer.learn(edit self, position: Position, event: Event) -> Decision? {
  spec undecided = with_event(old @known, position, event)
  spec is_declined = result?.outcome is some(:decline)
  claim (result is not none) == (event is :ordered(_))
  claim @known == if is_declined { with_last_declined(undecided) } else { undecided }
  claim identical(@known_public, with_marks(old @known_public, event))
  claim if (old self).is_right() and have_own_positions(old @known) {
    @is_right()
      and if result is some(decision) {
        decision.outcome == outcome_of(@card, undecided, @known_public)
      }
  }

  match event {
    :ordered(arrival) => {
      decision = @card.decide(@measure(position, arrival))
      if decision.outcome is :decline { @decline_newest() }
      decision
    }
    :labeled(order, label) => {
      @relabel(order, label.verdict)
      none
    }
    :marked(marking, _, _) => {
      @mark(marking)
      none
    }
  }
}

// Adds an order, and returns what each rule measures for it.
fn Scorer.measure(edit self, position: Position, arrival: Arrival) -> List<Int?> {
  claim @known == old @known + [next_order(old @known, position, arrival)]
  claim if (old self).is_right() {
    @is_right()
      and every i in 0..result.size { result[i] == value_of(@card.rules[i], @known, @known_public) }
  }

  @add_order(position, arrival)
  spec linked = self
  values = slide_all(edit @windows, @orders, @groups)
  prove every i in 0..values.size {
    if (old self).is_right() { values[i] == value_of(@card.rules[i], @known, @known_public) }
  } by {
    window_has_the_value(linked, @known, @windows[i], @card.rules[i])
  }

  values
}

fn Scorer.add_order(edit self, position: Position, arrival: Arrival) {
  claim @orders.size > 0 and @orders[..@orders.size - 1] == old @orders
  claim @orders[@orders.size - 1].elapsed_ms == @elapsed_ms
  claim have_same_rules(@windows, old @windows)
  claim if (old self).is_sound() {
    all_cover(@windows, old @orders, @groups)
      and are_grouped(@orders, @groups)
      and are_in_order(@orders)
  }

  claim @known == old @known + [next_order(old @known, position, arrival)]
  claim if (old self).is_right() { @is_true_to(@known) }
  claim if are_filed(old @orders, old @orders_with) { are_filed(@orders, @orders_with) }

  spec past = next_order(@known, position, arrival)
  @elapsed_ms += ms_between((@last_arrival, @last_reading), (arrival.at, arrival.reading))
  @last_arrival = arrival.at
  @last_reading = arrival.reading

  sent = arrival.order
  var order = TrialOrder {
    position,
    elapsed_ms: @elapsed_ms,
    cents: sent.amount_cents,
    account: @subject_for(:account, sent.account),
    address: sent.address.map(address => @subject_for(:address, address_key(address))),
    payment_token: sent.payment_token.map(token => @subject_for(:payment_token, token)),
  }

  order.take_marks(@public)
  prove if (old self).is_right() { all_stand_for(@orders, @known, @subjects, @known_public) }
  if order.linking_address() is some(address) { @link(order.account, address) }
  if order.linking_token() is some(token) { @link(order.account, token) }
  proof linking(@known, @known_public, past, order, @subjects, old @groups, @groups)
  file_order(edit @orders_with, order, @orders.size)
  @orders.push(order)
  @known = proof_only(@known + [past])
}

fn file_order(edit orders_with: List<List<Size>>, order: TrialOrder, index: Size) {
  claim every subject: Subject {
    every i: Size {
      is_filed(orders_with, subject, i)
        == (is_filed(old orders_with, subject, i) or (i == index and order.has(subject)))
    }
  }

  file_under(edit orders_with, order.account, index)
  if order.address is some(address) { file_under(edit orders_with, address, index) }
  if order.payment_token is some(token) { file_under(edit orders_with, token, index) }
}

fn file_under(edit orders_with: List<List<Size>>, subject: Subject, index: Size) {
  claim every it: Subject {
    every i: Size {
      is_filed(orders_with, it, i)
        == (is_filed(old orders_with, it, i) or (i == index and it == subject))
    }
  }

  orders_with.grow_to(subject + 1, [])
  orders_with[subject].push(index)
}

fn Scorer.subject_for(edit self, kind: DetailKind, name: Str) -> Subject {
  claim @subjects.get((kind, name)) == result
  claim are_kept(@subjects, old @subjects)
  claim if has_links(@known, @known_public, old @subjects, @groups) {
    has_links(@known, @known_public, @subjects, @groups)
  }

  claim if are_distinct(old @subjects) { are_distinct(@subjects) }
  claim if stand_for_public(@public, @known_public, old @subjects) {
    stand_for_public(@public, @known_public, @subjects)
  }

  next = @subjects.size
  @subjects.get_or_insert((kind, name), next)
}

fn Scorer.link(edit self, a: Subject, b: Subject) {
  claim are_joined(@groups, old @groups, a, b)
  claim have_same_rules(@windows, old @windows)
  claim if all_cover(old @windows, @orders, old @groups) { all_cover(@windows, @orders, @groups) }

  (absorbed, kept) = @groups.join(a, b) else return
  for edit window in @windows { window.merge(absorbed, kept) }

  prove every i in 0..@windows.size {
    if (old @windows)[i].covers(@orders, old @groups) { @windows[i].covers(@orders, @groups) }
  } by {
    merging(@windows[i], (old @windows)[i], @orders, @groups, old @groups, absorbed, kept)
  }
}

fn Scorer.relabel(edit self, position: Position, verdict: Verdict) {
  claim @known == with_label(old @known, position, verdict)
  claim if (old self).is_sound() { @is_sound() }
  claim if are_filed(old @orders, @orders_with) { are_filed(@orders, @orders_with) }
  claim if (old self).is_true_to(old @known) and have_own_positions(old @known) {
    @is_true_to(@known)
  }

  proof labels_link_nothing(@known, @known_public, position, verdict)
  @known = proof_only(with_label(@known, position, verdict))
  index = @orders.partition_point(order => order.position < position)
  if @orders[index].position != position { panic("a label names an order") }
  @revise(index, TrialOrder { ..@orders[index], verdict })
}

fn Scorer.decline_newest(edit self) {
  require @orders.size > 0
  claim @known == with_last_declined(old @known)
  claim if (old self).is_right() { @is_right() }

  proof declines_link_nothing(@known, @known_public)
  @known = proof_only(with_last_declined(@known))
  newest = @orders.size - 1
  @revise(newest, TrialOrder { ..@orders[newest], is_declined: true })
}

// Replaces the order at this index, which has been labeled or declined.
fn Scorer.revise(edit self, index: Int, now: TrialOrder) {
  require 0 <= index < @orders.size
  proved require now.is_revision_of(@orders[index])
  claim differ_in_a_revision(@orders, old @orders, index) and @orders[index] == now
  claim if (old self).is_sound() { @is_sound() }
  claim if are_filed(old @orders, @orders_with) { are_filed(@orders, @orders_with) }

  was = replace(edit @orders[index], now)
  for edit window in @windows { window.recount(index, was, now, @groups) }

  prove every i in 0..@windows.size {
    if (old @windows)[i].covers(old @orders, @groups) { @windows[i].covers(@orders, @groups) }
  } by {
    revising(@windows[i], (old @windows)[i], @orders, old @orders, @groups, index)
  }
}

// The groups that the request touches are taken apart, and put together again from their orders.
// No other order is looked at.
fn Scorer.mark(edit self, marking: Marking) {
  claim identical(@known_public, with_marking(old @known_public, marking))
  claim if (old self).is_right() { @is_right() }

  spec was = self
  changed = @set_public(marking)
  touched = @groups_with(changed)
  indexes = @orders_in(touched)
  leave_all(edit @windows, @orders, indexes, @groups)
  spec left = @windows

  take_marks_at(edit @orders, indexes, @public)
  prove if was.is_right() { @is_ready_to_regroup(was, indexes, touched) } by {
    marks_are_confined(self, was, changed, indexes, touched)
  }

  @regroup(touched, indexes, proof_only(was))
  enter_all(edit @windows, @orders, indexes, @groups)
  prove every i in 0..@windows.size {
    if was.is_right() { @windows[i].covers(@orders, @groups) }
  } by {
    if was.is_right() {
      regrouping(
        was.windows[i],
        left[i],
        @windows[i],
        indexes,
        @orders,
        @groups,
        was.orders,
        was.groups,
      )
    }
  }
}

// Returns the details whose marks changed.
fn Scorer.set_public(edit self, marking: Marking) -> List<Subject> {
  spec was_right =
    are_distinct(old @subjects) and stand_for_public(old @public, old @known_public, old @subjects)
  claim identical(@known_public, with_marking(old @known_public, marking))
  claim are_kept(@subjects, old @subjects)
  claim every it: Subject { result.has(it) or @public.has(it) == (old @public).has(it) }
  claim if was_right {
    are_distinct(@subjects) and stand_for_public(@public, @known_public, @subjects)
  }

  var changed = List<Subject>()
  details = marking.details()
  for done, (kind, name) in details {
    invariant if was_right {
      are_distinct(@subjects) and stand_for_public(@public, @known_public, @subjects)
    }

    invariant every it: Detail {
      @known_public.has(it)
        == if details[..done].has(it) { marking.is_public } else { (old @known_public).has(it) }
    }

    subject = @subject_for(kind, name)
    if @public.has(subject) != marking.is_public { changed.push(subject) }
    if marking.is_public {
      _ = @public.add(subject)
      @known_public = proof_only(@known_public.with_key((kind, name)))
    } else {
      _ = @public.swap_remove(subject)
      @known_public = proof_only(@known_public.without((kind, name)))
    }
  }

  @known_public = proof_only(with_marking(old @known_public, marking))
  changed
}

// The groups of these details, and of the orders that have one.
fn Scorer.groups_with(self, details: [Subject]) -> Set<Subject> {
  claim are_leaders(result, @groups)
  claim every detail in details { @is_covered(detail, result) }

  var found = Set<Subject>()
  for done, detail in details {
    invariant are_leaders(found, @groups)
    invariant every i in 0..done { @is_covered(details[i], found) }

    spec before = found
    found.add(@groups.of(detail))
    indexes = @orders_with.get(detail) else continue
    for at, index in indexes {
      invariant are_leaders(found, @groups)
      invariant found.has(@groups.of(detail))
        and every it: Subject { found.has(it) or not before.has(it) }
      invariant every i in indexes[..at] {
        i < @orders.size and found.has(@groups.of(@orders[i].account))
      }

      found.add(@groups.of(@orders[index].account))
    }
  }

  found
}

// The indexes of these groups' orders.
fn Scorer.orders_in(self, groups: Set<Subject>) -> Set<Size> {
  claim if are_filed(@orders, @orders_with) and are_leaders(groups, @groups) {
    every i in 0..@orders.size { result.has(i) == groups.has(@groups.of(@orders[i].account)) }
  }

  var found = Set<Size>()
  for group in groups {
    invariant if are_filed(@orders, @orders_with) and are_leaders(groups, @groups) {
      every i in 0..@orders.size {
        found.has(i)
          == (groups.has(@groups.of(@orders[i].account))
            and not _rest.has(@groups.of(@orders[i].account)))
      }
    }

    @add_orders_of(@groups.members(group), edit found)
  }

  found
}

fn Scorer.add_orders_of(self, accounts: [Subject], edit found: Set<Size>) {
  claim if are_filed(@orders, @orders_with) {
    every i in 0..@orders.size {
      found.has(i) == ((old found).has(i) or accounts.has(@orders[i].account))
    }
  }

  for account in accounts {
    spec before = found
    indexes = @orders_with.get(account) else continue
    for at, index in indexes {
      invariant every i in 0..@orders.size {
        found.has(i) == (before.has(i) or (indexes[..at].has(i) and @orders[i].account == account))
      }

      if @orders[index].account == account { found.add(index) }
    }
  }
}

fn take_marks_at(edit orders: List<TrialOrder>, indexes: Set<Size>, public: Set<Subject>) {
  claim have_taken_marks(orders, old orders, indexes, public)

  for index in indexes {
    invariant every i in 0..orders.size {
      if indexes.has(i) and not _rest.has(i) {
        orders[i].has_marks(public)
      } else {
        orders[i] == (old orders)[i]
      }
    }

    orders[index].take_marks(public)
  }
}

// Takes these groups apart, and has their orders link what they do now.
fn Scorer.regroup(edit self, touched: Set<Subject>, indexes: Set<Size>, was: ProofOnly<Scorer>) {
  proved require identical(@groups, was.groups)
  spec is_ready = (old self).is_ready_to_regroup(was, indexes, touched)
  claim if is_ready {
    are_grouped(@orders, @groups) and differ_within(@groups, was.groups, touched)
  }

  claim if is_ready { has_links(@known, @known_public, @subjects, @groups) }

  for group in touched {
    invariant every it: Subject {
      is_done = touched.has(was.groups.of(it)) and not _rest.has(was.groups.of(it))
      @groups.of(it) == if is_done { it } else { was.groups.of(it) }
    }

    @groups.dissolve(group)
  }

  prove if is_ready { has_no_false_link(@known, @known_public, @subjects, @groups) } by {
    dissolving_leaves_no_false_link(self, was, indexes, touched)
  }

  for index in indexes {
    invariant if is_ready { has_no_false_link(@known, @known_public, @subjects, @groups) }
    invariant if is_ready { differ_within(@groups, was.groups, touched) }
    invariant every i in 0..@orders.size {
      if indexes.has(i) and not _rest.has(i) { @orders[i].is_grouped(@groups) }
    }

    spec before = @groups
    @orders[index].join_details(edit @groups)
    prove if is_ready { differ_within(@groups, was.groups, touched) } by {
      joining_stays_within(@orders[index], @groups, before, was.groups, touched)
    }

    prove if is_ready { has_no_false_link(@known, @known_public, @subjects, @groups) } by {
      joining_makes_no_false_link(
        @known,
        @known_public,
        @subjects,
        index,
        @orders[index],
        @groups,
        before,
      )
    }
  }

  prove if is_ready { are_grouped(@orders, @groups) }
  prove if is_ready { has_links(@known, @known_public, @subjects, @groups) } by {
    grouping_gives_the_links(@known, @known_public, @subjects, @orders, @groups)
  }
}

fn TrialOrder.join_details(self, edit groups: Groups) {
  claim has_joined(groups, old groups, self) and has_renamed_only(groups, old groups, self)

  if @linking_address() is some(address) { _ = groups.join(@account, address) }
  if @linking_token() is some(token) { _ = groups.join(@account, token) }
}

// Moves each window on to the last of the orders, and returns what its rule measures for that one.
fn slide_all(edit windows: List<Window>, orders: [TrialOrder], groups: Groups) -> List<Int?> {
  require orders.size > 0
  spec was_sound = all_cover(old windows, orders[..orders.size - 1], groups)
    and are_grouped(orders, groups)
    and are_in_order(orders)

  claim have_same_rules(windows, old windows)
  claim result.size == windows.size
  claim if was_sound { all_cover(windows, orders, groups) }
  claim if was_sound {
    every i in 0..windows.size { result[i] == windows[i].value_in(orders, groups) }
  }

  var values = List<Int?>()
  for done, edit window in windows {
    invariant values.size == done

    values.push(window.slide(orders, groups))
  }

  values
}

fn Window.slide(edit self, orders: [TrialOrder], groups: Groups) -> Int? {
  require orders.size > 0
  claim @has_same_rule(old self)
  claim if (old self).covers(orders[..orders.size - 1], groups)
      and are_grouped(orders, groups)
      and are_in_order(orders) {
    @covers(orders, groups) and result == @value_in(orders, groups)
  }

  order = orders[orders.size - 1]
  proof adding_an_order(@scope, @measure, groups, orders, @oldest)
  @count(order, 1, groups)

  @expire(orders, order.elapsed_ms, groups)
  prove every it: Subject {
    if @adds_up(orders, groups) {
      @public_uses.items(it).size()
        == public_details_in(@scope, @measure, groups, orders, @oldest, it)
    }
  } by {
    reading_public_details(self, orders, groups, it)
  }

  @value_for(order, groups)
}

fn Window.expire(edit self, orders: [TrialOrder], now_ms: Int, groups: Groups) {
  claim @has_same_rule(old self)
  claim if (old self).adds_up(orders, groups) { @adds_up(orders, groups) }
  claim @oldest >= old @oldest
  claim every i in old @oldest..@oldest { i < orders.size and @is_too_old(orders[i], now_ms) }
  claim if @oldest < orders.size { not @is_too_old(orders[@oldest], now_ms) }

  seconds = @seconds else return
  while now_ms - orders[@oldest].elapsed_ms >= seconds * 1000 {
    @count(orders[@oldest], -1, groups)
    @oldest += 1
  }
}

// Two groups have no order in common, nor any detail that's in their totals, so those just add up.
fn Window.merge(edit self, absorbed: Subject, kept: Subject) {
  require absorbed != kept
  claim @is_merge_of(old self, absorbed, kept)

  if @scope is :group and @totals.swap_remove(absorbed) is some(total) {
    _ = add(edit @totals, kept, total)
  }

  @public_uses.merge(absorbed, kept)
}

fn leave_all(edit windows: List<Window>, orders: [TrialOrder], indexes: Set<Size>, groups: Groups) {
  claim windows.size == old windows.size
  claim every i in 0..windows.size {
    windows[i].has_left((old windows)[i], orders, indexes, groups)
  }

  for edit window in windows { window.leave_groups(orders, indexes, groups) }
}

fn enter_all(edit windows: List<Window>, orders: [TrialOrder], indexes: Set<Size>, groups: Groups) {
  claim windows.size == old windows.size
  claim every i in 0..windows.size {
    windows[i].has_entered((old windows)[i], orders, indexes, groups)
  }

  for edit window in windows { window.enter_groups(orders, indexes, groups) }
}

// The orders at these indexes are about to have other groups. Only a rule about the group minds.
fn Window.leave_groups(edit self, orders: [TrialOrder], indexes: Set<Size>, groups: Groups) {
  claim @has_left(old self, orders, indexes, groups)

  if @scope is not :group or @is_quicker_afresh(orders, indexes) { return }
  proof none_left_out(@measure, groups, orders, Indexes(), @oldest)
  @count_each(orders, indexes, -1, groups)
}

// Now they have them.
fn Window.enter_groups(edit self, orders: [TrialOrder], indexes: Set<Size>, groups: Groups) {
  claim @has_entered(old self, orders, indexes, groups)

  if @scope is not :group { return }
  if @is_quicker_afresh(orders, indexes) {
    @count_afresh(orders, groups)
  } else {
    @count_each(orders, indexes, 1, groups)
    proof none_left_out(@measure, groups, orders, Indexes(), @oldest)
  }
}

// Whether counting the whole window takes fewer steps than counting those orders out and in.
fn Window.is_quicker_afresh(self, orders: [TrialOrder], indexes: Set<Size>) -> Bool {
  orders.size - @oldest < 2 * indexes.size
}

fn Window.count_each(
  edit self,
  orders: [TrialOrder],
  indexes: Set<Size>,
  sign: Int,
  groups: Groups,
) {
  require sign == 1 or sign == -1
  spec all = SpecSet.of(indexes.keys())
  spec first_out = if sign == 1 { all } else { Indexes() }
  spec last_out = if sign == 1 { Indexes() } else { all }
  spec was_right = (old self).scope is :group
    and are_grouped(orders, groups)
    and (old self).adds_up_without(orders, groups, first_out)
  claim @has_same_reach(old self)
  claim if was_right { @adds_up_without(orders, groups, last_out) }

  spec var out = first_out
  for index in indexes {
    invariant @has_same_reach(old self)
    invariant every it: Size {
      out.has(it) == (indexes.has(it) and _rest.has(it) == (sign == 1))
    }

    invariant if was_right { @adds_up_without(orders, groups, out) }

    spec next = if sign == 1 { out.without(index) } else { out.with_key(index) }
    spec fewer = if sign == 1 { next } else { out }
    spec more = if sign == 1 { out } else { next }
    order = orders[index]
    if index >= @oldest { @count(order, sign, groups) }
    prove if was_right { @adds_up_without(orders, groups, next) } by {
      one_more_left_out(@measure, groups, orders, fewer, more, index, @oldest)
    }

    spec out = next
  }

  proof same_rest_same_totals(@measure, (orders, groups, last_out), (orders, groups, out), @oldest)
}

fn Window.count_afresh(edit self, orders: [TrialOrder], groups: Groups) {
  claim @has_same_reach(old self)
  claim if @oldest <= orders.size and are_grouped(orders, groups) { @adds_up(orders, groups) }

  self = Window { measure: @measure, scope: @scope, seconds: @seconds, oldest: @oldest }
  for index in @oldest..orders.size {
    invariant if @oldest <= orders.size and are_grouped(orders, groups) {
      @adds_up(orders[..index], groups)
    }

    proof adding_an_order(@scope, @measure, groups, orders[..index + 1], @oldest)
    @count(orders[index], 1, groups)
  }
}

// Counts the order at this index under its new label or outcome.
fn Window.recount(edit self, index: Int, was: TrialOrder, now: TrialOrder, groups: Groups) {
  proved require now.is_revision_of(was)
  claim @is_recount_of(old self, index, was, now, groups)

  if index < @oldest or now.weight(@measure) == was.weight(@measure) { return }
  @count(was, -1, groups)
  @count(now, 1, groups)
}

// Counts an order in with a `sign` of 1, or back out with -1.
fn Window.count(edit self, order: TrialOrder, sign: Int, groups: Groups) {
  require sign == 1 or sign == -1
  spec counted_for = order.subject_in(old @scope, groups)
  spec key = order.use_in(old @scope, old @measure)
  spec public_key = order.public_use_in(old @scope, old @measure, groups)
  spec has_other =
    key is some(it) and (old self).uses_of(it) > 0 and (old self).uses_of(it) + sign > 0
  spec weight = if has_other { 0 } else { order.weight_in(old @scope, old @measure) }
  spec change = if sign == 1 { weight } else { -weight }

  claim @has_same_reach(old self)
  claim every it: Use {
    @uses_of(it) == (old self).uses_of(it) + if key == it { sign } else { 0 }
  }

  claim every it: Use {
    @public_uses_of(it) == (old self).public_uses_of(it) + if public_key == it { sign } else { 0 }
  }

  claim every it: Subject {
    @total(it) == (old self).total(it) + if counted_for == it { change } else { 0 }
  }

  subject = order.subject(@scope, groups) else return
  if order.public_detail(@scope, @measure) is some(detail) {
    return @public_uses.add(subject, detail, sign)
  }

  if order.detail(@measure) is some(detail) {
    // A group's number may change, but a detail is in just one group, so it can stand in for that.
    holder = if @scope is :group { detail } else { subject }
    uses = add(edit @uses, (holder, detail), sign)
    if uses > 0 and uses - sign > 0 { return }  // Another order has it too.
  }

  _ = add(edit @totals, subject, sign * order.weight(@measure))
}

fn Window.value_for(self, order: TrialOrder, groups: Groups) -> Int? {
  claim if @scope is :order {
    result == order.weight(@measure)
  } else if not order.is_public_in(@scope) and order.subject_in(@scope, groups) is some(subject) {
    result == @total(subject) + @public_uses.items(subject).size()
  } else {
    result is none
  }

  if @scope is :order { return order.weight(@measure) }
  if order.is_public_in(@scope) { return none }
  subject = try order.subject(@scope, groups)
  (@totals.get(subject) else 0) + @public_uses.count_different(subject)
}

fn TrialOrder.take_marks(edit self, public: Set<Subject>) {
  @public = PublicFields {
    address: @address is some(address) and public.has(address),
    payment_token: @payment_token is some(token) and public.has(token),
  }
}

fn TrialOrder.linking_address(self) -> Subject? {
  if @public.address { none } else { @address }
}

fn TrialOrder.linking_token(self) -> Subject? {
  if @public.payment_token { none } else { @payment_token }
}

// The orders of a public address or token are still totaled, for when its mark is taken off.
fn TrialOrder.is_public_in(self, scope: Scope) -> Bool {
  (scope is :address and @public.address) or (scope is :payment_token and @public.payment_token)
}

// The detail that this rule counts in `Window.public_uses`, if any.
fn TrialOrder.public_detail(self, scope: Scope, measure: Measure) -> Subject? {
  match (scope, measure) {
    (:group, :addresses) if @public.address => @address
    (:group, :payment_tokens) if @public.payment_token => @payment_token
    else => none
  }
}

// What the order shares with others in this scope, if anything.
fn TrialOrder.subject(self, scope: Scope, groups: Groups) -> Subject? {
  claim result == @subject_in(scope, groups)

  match scope {
    :order => none
    :account => @account
    :address => @address
    :payment_token => @payment_token
    :group => groups.of(@account)
  }
}

// The detail that this measure counts once, however many orders have it.
fn TrialOrder.detail(self, measure: Measure) -> Subject? {
  match measure {
    :accounts => @account
    :addresses => @address
    :payment_tokens => @payment_token
    :orders | :amount_cents | :honest_orders | :fraudulent_orders | :declined_orders => none
  }
}

// What the order comes to by itself.
fn TrialOrder.weight(self, measure: Measure) -> Int {
  match measure {
    :orders => 1
    :amount_cents => @cents
    :accounts | :addresses | :payment_tokens => if @detail(measure) is none { 0 } else { 1 }
    :honest_orders => if @verdict is some(:honest) { 1 } else { 0 }
    :fraudulent_orders => if @verdict is some(:fraudulent) { 1 } else { 0 }
    :declined_orders => if @is_declined { 1 } else { 0 }
  }
}
