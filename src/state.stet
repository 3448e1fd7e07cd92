// The stored data, the changes that can be made to it, and the rules that every change follows.
import server/rules
import server/saved_state { Tx }
import server/store
import ./events { Arrival, Detail, DetailKind, Event, EventLog, Label, Marking, Order, Position }
import ./history { History }
import ./marks { Marks }
import ./measures { named_in, public_after }
import ./scorecard { Decision, Scorecard }
import ./stopwatch { Reading }

// Scorecards are numbered from 1. To change one, an analyst saves another.
pub type Version = Int

// What became of an order. `version` is none if no scorecard was active.
pub data Case { version: Version?, decision: Decision, label: Label? = none }

// Held orders that nobody has labeled yet.
pub data CaseIndexes { awaiting_review: store.Index<Position> }

pub CaseIndexes is store.Indexes<Position, Case> {
  fn add_keys(edit self, position: Position, case: Case) {
    if case.decision.outcome is :review and case.label is none { @awaiting_review.add(position) }
  }
}

pub type Cases = store.Table<Position, Case, store.InMemory, CaseIndexes>

pub type State {
  pub readonly log: EventLog = store.Table(),
  pub readonly cases: Cases = store.Table(),
  pub readonly marks: Marks = Marks(),
  pub readonly scorecards: store.Table<Version, Scorecard> = store.Table(),
  pub readonly active: Version? = none,

  // One of these scores the orders. The other is a spare, which is filled for the marks that a
  // request plans, and takes over in the change that applies them.
  history: History = History(),
  second_history: History = History(),
  uses_second: Bool = false,

  save_attempts: Int = 0,  // It's only here to be written.
}

fn State.counts(self) -> edit History {
  if @uses_second { @second_history } else { @history }
}

fn State.spare(self) -> edit History {
  if @uses_second { @history } else { @second_history }
}

// History is worked out from the log and the cases. When the way of doing that changes, give both a
// new saved name and remove the old fields. They then start out empty, and `catch_up` fills one.
pub State is store.Tables {
  may edit
  history as "history_4"
  second_history as "second_history_4"
  removed = [
    "history.entries", "history.subjects", "history.sightings", "history.last_subject",
    "history.annexed_by", "history.max_orders_moved", "history.elapsed_ms", "history.last_arrival",
    "history_2.entries", "history_2.subjects", "history_2.sightings", "history_2.last_subject",
    "history_2.events_learned", "history_2.annexed_by", "history_2.max_orders_moved",
    "history_2.total_orders_moved", "history_2.elapsed_ms", "history_2.last_arrival",
    "history_3.entries", "history_3.subjects", "history_3.sightings", "history_3.last_subject",
    "history_3.events_learned", "history_3.annexed_by", "history_3.max_orders_moved",
    "history_3.total_orders_moved", "history_3.elapsed_ms", "history_3.last_arrival",
    "second_history.entries", "second_history.subjects", "second_history.sightings",
    "second_history.last_subject", "second_history.events_learned", "second_history.annexed_by",
    "second_history.max_orders_moved", "second_history.total_orders_moved",
    "second_history.elapsed_ms", "second_history.last_arrival",
  ]
}

pub fn State.new(take history: History) -> State { State { second_history: copy history, history } }

pub const database = saved_state.Database<State>.new()

// An order edits about 36 rows and index keys, and the store warns of a change with over 10,000.
const batch_size = 200

// Orders wait for a batch, so even when they come fast it's kept to a fraction of a second.
const max_batch_size = 1_000

// Brings History up to date with the log, which has to be done before any order or label is taken.
// Each batch is saved, so a start that's cut short is carried on by the next.
pub fn catch_up() {
  claim if succeeds { last State.events_behind returned left and left <= 0 }

  behind = database.state().events_behind()
  if behind > 0 {
    Log.line("counting {behind} stored orders and labels again before listening")
  }

  while database.state().events_behind() > 0 {
    database.change(rules.no_caller(), (state, _) => state.count_batch())
  }
}

// Gets the spare History ready for `State.mark`. Each batch is a change of its own, so orders and
// labels are taken between them. Nothing else may use the spare meanwhile.
pub fn prepare(marking: Marking) {
  discard_leftovers()
  database.change(rules.no_caller(), (state, _) => state.plan(marking))

  var logged = database.state().log.size()
  loop {
    arrived = database.state().log.size() - logged
    logged += arrived
    if database.change(rules.no_caller(), (state, _) => state.prepare_batch(arrived)) { return }
  }
}

pub fn discard_leftovers() {
  while database.state().has_leftovers() {
    database.change(rules.no_caller(), (state, _) => state.discard_batch())
  }
}

fn State.count_batch(edit self) {
  claim if (old self).is_in_step() { @is_in_step() }
  claim if (old self).counts().events_learned < @log.size() {
    @counts().events_learned > (old self).counts().events_learned
  }

  @counts().catch_up(@log, @cases, @marks, :now, batch_size)
}

fn State.events_behind(self) -> Int {
  claim (result <= 0) == (@counts().events_learned >= @log.size())

  @log.size() - @counts().events_learned
}

// What's public is what the logged requests say, each taken whole. The counts are those that the
// log and the saved outcomes give with just those details public throughout, whatever was public
// before and wherever a rebuild's batches ended. A State can't have a claim, so each method that
// edits one claims to keep this true.
spec fn State.is_in_step(self) -> Bool {
  @marks.are(public_after(@log, @log.size()))
    and @counts().is_built_from(@log, @cases, @marks, :now)
    and if @marks.has_plan() {
      @spare().is_built_from(@log, @cases, @marks, :as_planned)
        and @spare().events_learned <= @log.size()
    }
}

// It's true of a new store, and of one from before there were marks whose History has been dropped.
pub proof fn empty_history_is_in_step(log: EventLog) {
  require every at: Position { log.row(at) is not some(:marked(_, _, _)) }
  claim State { log }.is_in_step()

  measures.nothing_is_public(log, log.size())
}

// It stays true through an upgrade that drops both Histories, whichever was in use.
pub proof fn dropped_counts_are_in_step(was: State) {
  claim if was.marks.are(public_after(was.log, was.log.size())) {
    State { ..was, history: History(), second_history: History() }.is_in_step()
  }
}

// Everything that a caller could notice is the same.
spec fn State.looks_like(self, was: State) -> Bool {
  identical(@log, was.log)
    and identical(@cases, was.cases)
    and identical(@counts(), was.counts())
    and @marks.agree(:now, was.marks, :now)
}

proof fn counts_still_stand(now: State, was: State) {
  require now.looks_like(was)
  claim if was.is_in_step() {
    now.counts().is_built_from(now.log, now.cases, now.marks, :now)
  }

  history.is_still_built(
    was.counts(),
    (was.log, was.cases, was.marks, :now),
    (now.log, now.cases, now.marks, :now),
  )
}

// The counts have taken nothing from the cases' labels, or from the last event's decision.
proof fn cases_leave_it_in_step(now: State, was: State) {
  require identical(now, State { ..was, cases: now.cases }),
    was.counts().events_learned == was.log.size()
  require history.have_same_decisions(now.cases, was.cases, end: was.log.size() - 1)
  claim if was.is_in_step() { now.is_in_step() }

  history.is_still_built(
    was.counts(),
    (was.log, was.cases, was.marks, :now),
    (now.log, now.cases, now.marks, :now),
  )
  if was.spare().events_learned <= was.log.size() {
    history.is_still_built(
      was.spare(),
      (was.log, was.cases, was.marks, :as_planned),
      (now.log, now.cases, now.marks, :as_planned),
    )
  }
}

pub fn State.find_order(self, id: Str) -> (Position, Arrival)? {
  (position, event) = try @log.find(it => it.order_id, id)
  :ordered(arrival) = event else panic("only orders have ids")
  (position, arrival)
}

pub spec fn State.has_order(self, id: Str) -> Bool {
  any at: Position {
    @log.row(at) is some(:ordered(arrival)) and arrival.order.id == id
  }
}

pub type Submitted = first(Position) | repeat(Position) | id_taken | blank(DetailKind)

pub fn State.submit(edit self, order: Order, now: Moment, reading: Reading) -> Submitted {
  claim if (old self).is_in_step() { @is_in_step() }

  // Submitting an order again changes nothing, so it can't raise a count. Nor does a blank one.
  claim (result is :first(_)) == (not (old self).has_order(order.id) and not order.has_blank())
  claim if result is not :first(_) { identical(self, old self) }

  // A detail that's said to be blank is blank.
  claim if result is :blank(kind) { order.is_blank_at(kind) }

  // Once an order has been taken, its id is known.
  claim if not order.has_blank() { @has_order(order.id) }

  // A new order is logged as it was sent, and gets a case that names the active scorecard.
  claim if result is :first(at) {
    at == old @log.size()
      and @log.row(at) == :ordered(Arrival { order, at: now, reading })
      and @cases.row(at) is some(case)
      and case.version == old @active
      and case.label is none
  }

  // It's scored by that scorecard, on the counts that the whole log gives, itself included.
  claim if result is :first(at) {
    @counts().events_learned == @log.size()
      and @cases.row(at)?.decision == @counts().score_newest((old self).active_scorecard())
  }

  // The same order leads back to the first one, and a different order can't have its id.
  claim every at: Position {
    if (old @log).row(at) is some(:ordered(first)) and first.order.id == order.id {
      result == if first.order == order { :repeat(at) } else { :id_taken }
    }
  }

  if @find_order(order.id) is some((position, earlier)) {
    return if earlier.order == order { :repeat(position) } else { :id_taken }
  }

  if order.blank_detail() is some(kind) { return :blank(kind) }

  position = @record(:ordered(Arrival { order, at: now, reading }))
  decision = @counts().score_newest(@active_scorecard())
  spec undecided = self
  @cases.insert(position, Case { version: @active, decision })
  proof cases_leave_it_in_step(self, undecided)
  :first(position)
}

// Labels the order at this position, unless it has that verdict already.
pub fn State.label(edit self, position: Position, label: Label) {
  claim if (old self).is_in_step() { @is_in_step() }

  // Today's verdict, which a trial's report goes by, is the one that was given last.
  claim @cases.row(position)?.label?.verdict == label.verdict
  claim @cases.differs_only_at(old @cases, position)

  // It only changes along with the log, from which later orders are scored.
  claim if (old @cases).row(position)?.label?.verdict == label.verdict {
    identical(self, old self)
  } else {
    @log.size() == old @log.size() + 1 and @log.row(old @log.size()) == :labeled(position, label)
  }

  var case = @case_at(position)
  if case.label?.verdict == label.verdict { return }
  _ = @record(:labeled(position, label))
  case.label = label
  spec unlabeled = self
  @cases.put(position, case)
  proof cases_leave_it_in_step(self, unlabeled)
}

// Whether an earlier request to mark has left a plan, or counts that are no longer needed.
pub fn State.has_leftovers(self) -> Bool { @marks.has_plan() or not @spare().is_empty() }

pub fn State.discard_batch(edit self) {
  claim @looks_like(old self) and if (old self).is_in_step() { @is_in_step() }

  @marks.drop_plan()
  @spare().discard_some(batch_size)
  proof counts_still_stand(self, old self)
}

// The first step of a request to mark.
pub fn State.plan(edit self, marking: Marking) {
  require not @has_leftovers()
  claim @looks_like(old self) and if (old self).is_in_step() { @is_in_step() }

  @marks.make_plan(marking)
  proof counts_still_stand(self, old self)
  proof history.empty_is_built(@spare(), @log, @cases, @marks, :as_planned)
}

// The second step, which is repeated until it returns true, while orders and labels keep coming.
// `arrived` is how many came since the last time. It does extra for those, so that it gains on
// them.
pub fn State.prepare_batch(edit self, arrived: Size) -> Bool {
  claim @looks_like(old self) and if (old self).is_in_step() { @is_in_step() }

  if not @marks.has_plan() { return true }
  size = min(batch_size + 2 * arrived, max_batch_size)
  @spare().catch_up(@log, @cases, @marks, :as_planned, size)
  @spare().events_learned == @log.size()
}

// The last step, in which the request takes effect. Returns how many details it changed.
pub fn State.mark(edit self, marking: Marking, analyst: Str, now: Moment) -> Int {
  claim if (old self).is_in_step() { @is_in_step() }

  // Each detail that's named ends up as it was asked to, and no other changes.
  claim every it: Detail {
    @marks.has(it, :now)
      == if named_in(marking).has(it) { marking.is_public } else { (old @marks).has(it, :now) }
  }

  // No decision changes. If a mark does, the request is logged for trials, and is fully counted.
  claim identical(@cases, old @cases)
  claim if result == 0 {
    identical(self, old self)
  } else {
    @log.size() == old @log.size() + 1
      and @log.row(old @log.size()) == :marked(marking, analyst, now)
      and @counts().events_learned == @log.size()
  }

  changed = @marks.apply(marking, @log.size(), analyst, now)
  if changed == 0 { return 0 }

  // The spare lacks only this event, and any that came since the last batch.
  @log.insert(@log.size(), :marked(marking, analyst, now))
  @uses_second = not @uses_second
  proof measures.later_marks_are_ignored(old @log, @log, old @log.size())
  proof history.is_still_built(
    @counts(),
    (old @log, @cases, old @marks, :as_planned),
    (@log, @cases, @marks, :now),
  )
  edit counts = @counts()
  while counts.events_learned != @log.size() {
    invariant if (old self).is_in_step() { counts.is_built_from(@log, @cases, @marks, :now) }

    counts.learn_next(@log, @cases, @marks, :now)
  }

  changed
}

// History learns each event as it's logged, and nothing else.
fn State.record(edit self, event: Event) -> Position {
  // No blank detail gets in to link strangers. Earlier releases did log some.
  proved require if event is :ordered(arrival) { not arrival.order.has_blank() }
  proved require event is not :marked(_, _, _)
  require @events_behind() == 0

  claim if (old self).is_in_step() { @is_in_step() }
  claim @counts().events_learned == @log.size()

  position = @log.size()
  @log.insert(position, event)
  proof measures.later_marks_are_ignored(old @log, @log, position)
  proof history.is_still_built(
    @counts(),
    (old @log, @cases, @marks, :now),
    (@log, @cases, @marks, :now),
  )
  proof history.is_still_built(
    @spare(),
    (old @log, @cases, @marks, :as_planned),
    (@log, @cases, @marks, :as_planned),
  )
  @counts().learn_next(@log, @cases, @marks, :now)
  position
}

pub fn State.arrival_at(self, position: Position) -> Arrival {
  some(:ordered(arrival)) = @log.get(position) else panic("every case has an order")
  arrival
}

pub fn State.case_at(self, position: Position) -> Case {
  @cases.get(position) else panic("every order has a case")
}

fn State.active_scorecard(self) -> Scorecard {
  claim if @active is some(chosen) { @scorecards.row(chosen) == result } else { result.rules == [] }

  version = @active else return scorecard.blank
  @scorecards.get(version) else panic("a scorecard is never removed")
}

pub fn State.add_scorecard(edit self, card: Scorecard) -> Version {
  claim if (old self).is_in_step() { @is_in_step() }

  // It's saved as it was sent, under a new version, and is only a draft.
  claim @scorecards.row(result) == card and (old @scorecards).row(result) is none
  claim @active == old @active

  version = @scorecards.size() + 1
  @scorecards.insert(version, card)
  version
}

// Returns false if there's no such version.
pub fn State.activate(edit self, version: Version) -> Bool {
  claim if (old self).is_in_step() { @is_in_step() }
  claim result == (@scorecards.row(version) is not none)
  claim @active == if result { some(version) } else { old @active }

  if not @scorecards.has(version) { return false }
  @active = version
  true
}

// A change that edits nothing never reaches the disk, so it can't show that saving works.
pub fn State.try_saving(edit self) {
  claim @looks_like(old self) and if (old self).is_in_step() { @is_in_step() }

  @save_attempts += 1
}

pub State is saved_state.Stored {
  // This runs after every change. If a rule is broken, nothing is saved.
  fn rules(before: State, after: State, edit tx: Tx) {
    // A new table won't compile until it's listed here.
    State {
      log,
      cases,
      marks: _,
      scorecards,
      active: _,
      history: _,
      second_history: _,
      uses_second: _,
      save_attempts: _,
    } = after

    only_grows = log.all_changes(before.log, (position, was, _) => {
      was is none and position >= before.log.size()
    })

    kept_log = tx.keeps_rule("the past is never rewritten", only_grows)
    proved require kept_log

    decisions_stand = cases.all_changes(before.cases, (_, old_case, new_case) => {
      was = old_case else return true
      new_case is some(now) and now.decision == was.decision and now.version == was.version
    })

    kept_decisions = tx.keeps_rule("a decision is never changed or removed", decisions_stand)
    proved require kept_decisions

    cards_are_fixed = scorecards.all_old_rows(before.scorecards, _ => false)
    kept_cards = tx.keeps_rule("a scorecard is never changed or removed", cards_are_fixed)
    proved require kept_cards

    is_counted = log.size() == before.log.size() or after.counts().events_learned == log.size()
    kept_counts = tx.keeps_rule("nothing is logged unless the whole log is counted", is_counted)
    proved require kept_counts
  }
}
