// Scores a stream of events with one scorecard, for a trial. Each rule keeps running totals, so
// each order takes about the same time however long the history is. It has to agree with
// history.stet, and model.tests checks that.
part scorer/trial_order, scorer/window, scorer/regrouping
part proofs/totals, proofs/values, proofs/regrouped_links, proofs/regrouped_totals

import ./events {
  Arrival, Cents, Detail, DetailKind, Event, Marking, Position, PublicFields, Verdict, address_key,
}
import ./groups { Groups }
import ./measures {
  Past, Public, are_linked, have_own_positions, is_counted, is_public, measure_of, named_in,
  next_order, outcome_of, unless_public, value_of, with_event, with_label, with_last_declined,
  with_marking, with_marks,
}
import ./tallies { Tallies, add }
import ./scorecard { Decision, Measure, Rule, Scope, Scorecard }
import ./stopwatch { Reading, ms_between }

// A number that stands for one account, address or payment token. A group goes by the number of
// one of its members.
type Subject = Size

pub type Scorer {
  pub readonly card: Scorecard,
  windows: List<Window>,
  orders: List<TrialOrder> = [],
  subjects: Map<Detail, Subject> = Map(),
  orders_with: List<List<Size>> = [],  // By subject, the indexes of the orders that have it.
  public: Set<Subject> = Set(),
  groups: Groups = Groups(),
  elapsed_ms: Int = 0,  // The sum of the gaps between orders.
  last_arrival: Moment = Moment.epoch(),
  last_reading: Reading? = none,
  pub readonly known: ProofOnly<List<Past>> = proof_only([]),
  pub readonly known_public: ProofOnly<Public> = proof_only(SpecSet<Detail>()),
}

pub fn Scorer.new(card: Scorecard) -> Scorer {
  claim result.is_right() and result.known.is_empty() and result.card == card
  claim identical(result.known_public, SpecSet<Detail>())

  windows = card.rules.map(rule => {
    Window { measure: rule.measure, scope: rule.scope, seconds: rule.within_seconds }
  })

  Scorer { card, windows }
}

// Takes the next event of the log, and returns a decision if it's an order.
pub fn Scorer.learn(edit self, position: Position, event: Event) -> Decision? {
  spec undecided = with_event(old @known, position, event)
  spec is_declined = result?.outcome is some(:decline)
  claim (result is not none) == (event is :ordered(_))
  claim @known == if is_declined { with_last_declined(undecided) } else { undecided }
  claim identical(@known_public, with_marks(old @known_public, event))
  claim if (old self).is_right() and have_own_positions(old @known) {
    @is_right()
      and if result is some(decision) {
        decision.outcome == outcome_of(@card, undecided, @known_public)
      }
  }

  match event {
    :ordered(arrival) => {
      decision = @card.decide(@measure(position, arrival))
      if decision.outcome is :decline { @decline_newest() }
      decision
    }
    :labeled(order, label) => {
      @relabel(order, label.verdict)
      none
    }
    :marked(marking, _, _) => {
      @mark(marking)
      none
    }
  }
}

// Adds an order, and returns what each rule measures for it.
fn Scorer.measure(edit self, position: Position, arrival: Arrival) -> List<Int?> {
  claim @known == old @known + [next_order(old @known, position, arrival)]
  claim if (old self).is_right() {
    @is_right()
      and every i in 0..result.size { result[i] == value_of(@card.rules[i], @known, @known_public) }
  }

  @add_order(position, arrival)
  spec linked = self
  values = slide_all(edit @windows, @orders, @groups)
  prove every i in 0..values.size {
    if (old self).is_right() { values[i] == value_of(@card.rules[i], @known, @known_public) }
  } by {
    window_has_the_value(linked, @known, @windows[i], @card.rules[i])
  }

  values
}

fn Scorer.add_order(edit self, position: Position, arrival: Arrival) {
  claim @orders.size > 0 and @orders[..@orders.size - 1] == old @orders
  claim @orders[@orders.size - 1].elapsed_ms == @elapsed_ms
  claim have_same_rules(@windows, old @windows)
  claim if (old self).is_sound() {
    all_cover(@windows, old @orders, @groups)
      and are_grouped(@orders, @groups)
      and are_in_order(@orders)
  }

  claim @known == old @known + [next_order(old @known, position, arrival)]
  claim if (old self).is_right() { @is_true_to(@known) }
  claim if are_filed(old @orders, old @orders_with) { are_filed(@orders, @orders_with) }

  spec past = next_order(@known, position, arrival)
  @elapsed_ms += ms_between((@last_arrival, @last_reading), (arrival.at, arrival.reading))
  @last_arrival = arrival.at
  @last_reading = arrival.reading

  sent = arrival.order
  var order = TrialOrder {
    position,
    elapsed_ms: @elapsed_ms,
    cents: sent.amount_cents,
    account: @subject_for(:account, sent.account),
    address: sent.address.map(address => @subject_for(:address, address_key(address))),
    payment_token: sent.payment_token.map(token => @subject_for(:payment_token, token)),
  }

  order.take_marks(@public)
  prove if (old self).is_right() { all_stand_for(@orders, @known, @subjects, @known_public) }
  if order.linking_address() is some(address) { @link(order.account, address) }
  if order.linking_token() is some(token) { @link(order.account, token) }
  proof linking(@known, @known_public, past, order, @subjects, old @groups, @groups)
  file_order(edit @orders_with, order, @orders.size)
  @orders.push(order)
  @known = proof_only(@known + [past])
}

fn file_order(edit orders_with: List<List<Size>>, order: TrialOrder, index: Size) {
  claim every subject: Subject {
    every i: Size {
      is_filed(orders_with, subject, i)
        == (is_filed(old orders_with, subject, i) or (i == index and order.has(subject)))
    }
  }

  file_under(edit orders_with, order.account, index)
  if order.address is some(address) { file_under(edit orders_with, address, index) }
  if order.payment_token is some(token) { file_under(edit orders_with, token, index) }
}

fn file_under(edit orders_with: List<List<Size>>, subject: Subject, index: Size) {
  claim every it: Subject {
    every i: Size {
      is_filed(orders_with, it, i)
        == (is_filed(old orders_with, it, i) or (i == index and it == subject))
    }
  }

  orders_with.grow_to(subject + 1, [])
  orders_with[subject].push(index)
}

fn Scorer.subject_for(edit self, kind: DetailKind, name: Str) -> Subject {
  claim @subjects.get((kind, name)) == result
  claim are_kept(@subjects, old @subjects)
  claim if has_links(@known, @known_public, old @subjects, @groups) {
    has_links(@known, @known_public, @subjects, @groups)
  }

  claim if are_distinct(old @subjects) { are_distinct(@subjects) }
  claim if stand_for_public(@public, @known_public, old @subjects) {
    stand_for_public(@public, @known_public, @subjects)
  }

  next = @subjects.size
  @subjects.get_or_insert((kind, name), next)
}

fn Scorer.link(edit self, a: Subject, b: Subject) {
  claim are_joined(@groups, old @groups, a, b)
  claim have_same_rules(@windows, old @windows)
  claim if all_cover(old @windows, @orders, old @groups) { all_cover(@windows, @orders, @groups) }

  (absorbed, kept) = @groups.join(a, b) else return
  for edit window in @windows { window.merge(absorbed, kept) }

  prove every i in 0..@windows.size {
    if (old @windows)[i].covers(@orders, old @groups) { @windows[i].covers(@orders, @groups) }
  } by {
    merging(@windows[i], (old @windows)[i], @orders, @groups, old @groups, absorbed, kept)
  }
}

fn Scorer.relabel(edit self, position: Position, verdict: Verdict) {
  claim @known == with_label(old @known, position, verdict)
  claim if (old self).is_sound() { @is_sound() }
  claim if are_filed(old @orders, @orders_with) { are_filed(@orders, @orders_with) }
  claim if (old self).is_true_to(old @known) and have_own_positions(old @known) {
    @is_true_to(@known)
  }

  proof labels_link_nothing(@known, @known_public, position, verdict)
  @known = proof_only(with_label(@known, position, verdict))
  index = @orders.partition_point(order => order.position < position)
  if @orders[index].position != position { panic("a label names an order") }
  @revise(index, TrialOrder { ..@orders[index], verdict })
}

fn Scorer.decline_newest(edit self) {
  require @orders.size > 0
  claim @known == with_last_declined(old @known)
  claim if (old self).is_right() { @is_right() }

  proof declines_link_nothing(@known, @known_public)
  @known = proof_only(with_last_declined(@known))
  newest = @orders.size - 1
  @revise(newest, TrialOrder { ..@orders[newest], is_declined: true })
}

// Replaces the order at this index, which has been labeled or declined.
fn Scorer.revise(edit self, index: Int, now: TrialOrder) {
  require 0 <= index < @orders.size
  proved require now.is_revision_of(@orders[index])
  claim differ_in_a_revision(@orders, old @orders, index) and @orders[index] == now
  claim if (old self).is_sound() { @is_sound() }
  claim if are_filed(old @orders, @orders_with) { are_filed(@orders, @orders_with) }

  was = replace(edit @orders[index], now)
  for edit window in @windows { window.recount(index, was, now, @groups) }

  prove every i in 0..@windows.size {
    if (old @windows)[i].covers(old @orders, @groups) { @windows[i].covers(@orders, @groups) }
  } by {
    revising(@windows[i], (old @windows)[i], @orders, old @orders, @groups, index)
  }
}
