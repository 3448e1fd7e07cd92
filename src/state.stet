// The stored data, how it takes orders, labels and scorecards, and the rules that every change
// follows.
part state/marking, state/recount, state/saved_names, proofs/in_step

import server/rules
import server/saved_state { Tx }
import server/store
import ./events { Arrival, Detail, DetailKind, Event, EventLog, Label, Marking, Order, Position }
import ./history { History, Source }
import ./marks { Marks, When }
import ./measures { named_in, public_after }
import ./scorecard { Decision, Scorecard }
import ./stopwatch { Reading }

// Scorecards are numbered from 1. To change one, an analyst saves another.
pub type Version = Int

// What became of an order. `version` is none if no scorecard was active.
pub data Case { version: Version?, decision: Decision, label: Label? = none }

// Held orders that nobody has labeled yet.
pub data CaseIndexes { awaiting_review: store.Index<Position> }

pub CaseIndexes is store.Indexes<Position, Case> {
  fn add_keys(edit self, position: Position, case: Case) {
    if case.decision.outcome is :review and case.label is none { @awaiting_review.add(position) }
  }
}

pub type Cases = store.Table<Position, Case, store.InMemory, CaseIndexes>

pub type State {
  pub readonly log: EventLog = store.Table(),
  pub readonly cases: Cases = store.Table(),
  pub readonly marks: Marks = Marks(),
  pub readonly scorecards: store.Table<Version, Scorecard> = store.Table(),
  pub readonly active: Version? = none,

  // One of these scores the orders. The other is a spare, which is filled for the marks that a
  // request plans, and takes over in the change that applies them.
  history: History = History(),
  second_history: History = History(),
  uses_second: Bool = false,

  save_attempts: Int = 0,  // It's only here to be written.
}

fn State.counts(self) -> edit History {
  if @uses_second { @second_history } else { @history }
}

fn State.spare(self) -> edit History {
  if @uses_second { @history } else { @second_history }
}

pub fn State.new(take history: History) -> State { State { second_history: copy history, history } }

pub const database = saved_state.Database<State>.new()

// How many orders a recount takes in one change. An order edits about 36 rows and index keys, and
// the store warns of a change with over 10,000.
const batch_size = 200

pub type Submitted = first(Position) | repeat(Position) | id_taken | blank(DetailKind)

pub fn State.submit(edit self, order: Order, now: Moment, reading: Reading) -> Submitted {
  claim if (old self).is_in_step() { @is_in_step() }

  // Submitting an order again changes nothing, so it can't raise a count. Nor does a blank one.
  claim (result is :first(_)) == (not (old self).has_order(order.id) and not order.has_blank())
  claim if result is not :first(_) { identical(self, old self) }

  // A detail that's said to be blank is blank.
  claim if result is :blank(kind) { order.is_blank_at(kind) }

  // Once an order has been taken, its id is known.
  claim if not order.has_blank() { @has_order(order.id) }

  // A new order is logged as it was sent, and gets a case that names the active scorecard.
  claim if result is :first(at) {
    at == old @log.size()
      and @log.row(at) == :ordered(Arrival { order, at: now, reading })
      and @cases.row(at) is some(case)
      and case.version == old @active
      and case.label is none
  }

  // It's scored by that scorecard, on the counts that the whole log gives, itself included.
  claim if result is :first(at) {
    @counts().events_learned == @log.size()
      and @cases.row(at)?.decision == @counts().score_newest((old self).active_scorecard())
  }

  // The same order leads back to the first one, and a different order can't have its id.
  claim every at: Position {
    if (old @log).row(at) is some(:ordered(first)) and first.order.id == order.id {
      result == if first.order == order { :repeat(at) } else { :id_taken }
    }
  }

  if @find_order(order.id) is some((position, earlier)) {
    return if earlier.order == order { :repeat(position) } else { :id_taken }
  }

  if order.blank_detail() is some(kind) { return :blank(kind) }

  position = @record(:ordered(Arrival { order, at: now, reading }))
  decision = @counts().score_newest(@active_scorecard())
  spec undecided = self
  @cases.insert(position, Case { version: @active, decision })
  proof cases_leave_it_in_step(self, undecided)
  :first(position)
}

// Labels the order at this position, unless it has that verdict already.
pub fn State.label(edit self, position: Position, label: Label) {
  claim if (old self).is_in_step() { @is_in_step() }

  // Today's verdict, which a trial's report goes by, is the one that was given last.
  claim @cases.row(position)?.label?.verdict == label.verdict
  claim @cases.differs_only_at(old @cases, position)

  // It only changes along with the log, from which later orders are scored.
  claim if (old @cases).row(position)?.label?.verdict == label.verdict {
    identical(self, old self)
  } else {
    @log.size() == old @log.size() + 1 and @log.row(old @log.size()) == :labeled(position, label)
  }

  var case = @case_at(position)
  if case.label?.verdict == label.verdict { return }
  _ = @record(:labeled(position, label))
  case.label = label
  spec unlabeled = self
  @cases.put(position, case)
  proof cases_leave_it_in_step(self, unlabeled)
}

// History learns each event as it's logged, and nothing else.
fn State.record(edit self, event: Event) -> Position {
  // No blank detail gets in to link strangers. Earlier releases did log some.
  proved require if event is :ordered(arrival) { not arrival.order.has_blank() }
  proved require event is not :marked(_, _, _)
  require @events_behind() == 0

  claim if (old self).is_in_step() { @is_in_step() }
  claim @counts().events_learned == @log.size()

  position = @log.size()
  @log.insert(position, event)
  proof measures.later_marks_are_ignored(old @log, @log, position)
  proof history.is_still_built(@counts(), (old self).source(:now), @source(:now))
  proof history.is_still_built(@spare(), (old self).source(:as_planned), @source(:as_planned))
  source = Source { log: @log, cases: @cases, marks: @marks, when: :now }
  @counts().learn_next(source)
  position
}

pub fn State.find_order(self, id: Str) -> (Position, Arrival)? {
  (position, event) = try @log.find(it => it.order_id, id)
  :ordered(arrival) = event else panic("only orders have ids")
  (position, arrival)
}

pub spec fn State.has_order(self, id: Str) -> Bool {
  any at: Position {
    @log.row(at) is some(:ordered(arrival)) and arrival.order.id == id
  }
}

pub fn State.arrival_at(self, position: Position) -> Arrival {
  some(:ordered(arrival)) = @log.get(position) else panic("every case has an order")
  arrival
}

pub fn State.case_at(self, position: Position) -> Case {
  @cases.get(position) else panic("every order has a case")
}

fn State.active_scorecard(self) -> Scorecard {
  claim if @active is some(chosen) { @scorecards.row(chosen) == result } else { result.rules == [] }

  version = @active else return scorecard.blank
  @scorecards.get(version) else panic("a scorecard is never removed")
}

pub fn State.add_scorecard(edit self, card: Scorecard) -> Version {
  claim if (old self).is_in_step() { @is_in_step() }

  // It's saved as it was sent, under a new version, and is only a draft.
  claim @scorecards.row(result) == card and (old @scorecards).row(result) is none
  claim @active == old @active

  version = @scorecards.size() + 1
  @scorecards.insert(version, card)
  version
}

// Returns false if there's no such version.
pub fn State.activate(edit self, version: Version) -> Bool {
  claim if (old self).is_in_step() { @is_in_step() }
  claim result == (@scorecards.row(version) is not none)
  claim @active == if result { some(version) } else { old @active }

  if not @scorecards.has(version) { return false }
  @active = version
  true
}

// A change that edits nothing never reaches the disk, so it can't show that saving works.
pub fn State.try_saving(edit self) {
  claim @looks_like(old self) and if (old self).is_in_step() { @is_in_step() }

  @save_attempts += 1
}

pub State is saved_state.Stored {
  // This runs after every change. If a rule is broken, nothing is saved.
  fn rules(before: State, after: State, edit tx: Tx) {
    // A new table won't compile until it's listed here.
    State {
      log,
      cases,
      marks: _,
      scorecards,
      active: _,
      history: _,
      second_history: _,
      uses_second: _,
      save_attempts: _,
    } = after

    only_grows = log.all_changes(before.log, (position, was, _) => {
      was is none and position >= before.log.size()
    })

    kept_log = tx.keeps_rule("the past is never rewritten", only_grows)
    proved require kept_log

    decisions_stand = cases.all_changes(before.cases, (_, old_case, new_case) => {
      was = old_case else return true
      new_case is some(now) and now.decision == was.decision and now.version == was.version
    })

    kept_decisions = tx.keeps_rule("a decision is never changed or removed", decisions_stand)
    proved require kept_decisions

    cards_are_fixed = scorecards.all_old_rows(before.scorecards, _ => false)
    kept_cards = tx.keeps_rule("a scorecard is never changed or removed", cards_are_fixed)
    proved require kept_cards

    is_counted = log.size() == before.log.size() or after.counts().events_learned == log.size()
    kept_counts = tx.keeps_rule("nothing is logged unless the whole log is counted", is_counted)
    proved require kept_counts
  }
}
