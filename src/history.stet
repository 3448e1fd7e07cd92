// What's known about the orders so far, arranged so that a rule can be measured from indexes. An
// attack can put a great many orders on one account, and each of them still has to be scored fast.
// This serves the checkout, whose scorecard can change at any time. A trial uses scorer.stet.
//
// A History is for one set of public details. To change that set, another is counted from the log.
import server/store
import ./events {
  Arrival, Cents, DetailKind, Event, EventLog, Position, PublicFields, Verdict, address_key,
}
import ./marks { Marks, When }
import ./scorecard { Decision, Measure, Outcome, Rule, Scope, Scorecard }
import ./state { Cases }
import ./stopwatch { Reading, ms_between }

// A number that stands for one account, address, payment token or group.
type Subject = Int

// The subjects that stand for one order's details.
data OrderSubjects {
  account: Subject,
  address: Subject? = none,
  payment_token: Subject? = none,
  public: PublicFields = PublicFields {},
}

fn OrderSubjects.list(self) -> List<(DetailKind, Subject)> {
  var all: List<(DetailKind, Subject)> = [(:account, @account)]
  if @address is some(address) { all.push((:address, address)) }
  if @payment_token is some(token) { all.push((:payment_token, token)) }
  all
}

fn OrderSubjects.is_public(self, kind: DetailKind) -> Bool {
  match kind {
    :account => false
    :address => @public.address
    :payment_token => @public.payment_token
  }
}

// The details that can link the order to others. A public one has no orders, and so is in no group.
fn OrderSubjects.links(self) -> List<Subject> {
  @list().filter_map(((kind, subject)) => if @is_public(kind) { none } else { some(subject) })
}

// An order. `elapsed_ms` is History's own time when it came.
data Entry {
  elapsed_ms: Int,
  cents: Cents,
  details: OrderSubjects,
  group: Subject,
  verdict: Verdict? = none,
  is_declined: Bool = false,
}

fn Entry.filed_under(self) -> List<Subject> { @details.links() + [@group] }

// The store can count a range of keys without reading its rows, but it can only total one key. So
// amounts are also kept for each block of this many positions.
const block_size = 1024

// A group can have hundreds of parts with orders in every block, so its amounts are kept for larger
// blocks too. Doing that for every detail would take over half as much memory again.
const group_block_sizes = [block_size * 512, block_size * 64, block_size * 8, block_size]

data EntryIndexes {
  time: store.Index<Int>,
  subject: store.Index<(Subject, Position)>,
  verdict: store.Index<(Subject, Text, Position)>,
  declined: store.Index<(Subject, Position)>,
  detail_cents: store.Index<(Subject, Int)>,      // By block.
  group_cents: store.Index<(Subject, Int, Int)>,  // By the size of a block, and then by block.
}

EntryIndexes is store.Indexes<Position, Entry> {
  fn add_keys(edit self, position: Position, entry: Entry) {
    @time.add(entry.elapsed_ms)
    for subject in entry.filed_under() {
      @subject.add((subject, position))
      if entry.verdict is some(verdict) { @verdict.add((subject, verdict.name, position)) }
      if entry.is_declined { @declined.add((subject, position)) }
    }

    for detail in entry.details.links() {
      @detail_cents.add_amount((detail, position / block_size), entry.cents)
    }

    for size in group_block_sizes {
      @group_cents.add_amount((entry.group, size, position / size), entry.cents)
    }
  }
}

type Orders = store.Iter<Position, Entry, store.InMemory, store.ByIndex<(Subject, Position)>>

// The latest order in which a subject was seen with some detail, such as an account with a token.
// Counting the recent sightings counts each such detail once.
data Sighting { kind: DetailKind, latest: Position, is_public: Bool = false }
data SightingIndexes { recency: store.Index<(Subject, u8, Position)>, public: store.Index<Subject> }

SightingIndexes is store.Indexes<(Subject, Subject), Sighting> {
  fn add_keys(edit self, key: (Subject, Subject), sighting: Sighting) {
    @recency.add((key.0, sighting.kind.code, sighting.latest))
    if sighting.is_public { @public.add(key.0) }
  }
}

data AnnexIndexes { owner: store.Index<Subject> }

AnnexIndexes is store.Indexes<Subject, Subject> {
  fn add_keys(edit self, _part: Subject, owner: Subject) { @owner.add(owner) }
}

pub type History {
  entries: store.Table<Position, Entry, store.InMemory, EntryIndexes> = store.Table(),
  subjects: store.Table<(u8, Text), Subject> = store.Table(),
  sightings: store.Table<(Subject, Subject), Sighting, store.InMemory, SightingIndexes> =
    store.Table(),
  last_subject: Subject = 0,
  pub readonly events_learned: Size = 0,

  // When two groups are joined, the smaller one's orders are moved to the larger. If there are too
  // many to move in one change, it's annexed: it keeps its orders, and they count for the larger.
  annexed_by: store.Table<Subject, Subject, store.InMemory, AnnexIndexes> = store.Table(),
  max_orders_moved: Size = 2_000,

  // The orders that have been moved, and the public sightings of groups that were annexed. It tells
  // a recount how much a batch has written.
  rows_moved: Int = 0,

  // Windows are measured in a time of History's own, which is the sum of the gaps between orders.
  elapsed_ms: Int = 0,
  last_arrival: Moment = Moment.epoch(),
  last_reading: Reading? = none,
}

pub History is store.Tables {
  may edit
  rows_moved as "total_orders_moved"
}

pub fn History.new() -> History { History {} }

// For tests, in which a small group has to stand for a huge one.
pub fn History.moving_at_most(max_orders_moved: Size) -> History { History { max_orders_moved } }

pub fn History.is_empty(self) -> Bool {
  @events_learned == 0
    and @entries.size() == 0
    and @subjects.size() == 0
    and @sightings.size() == 0
    and @annexed_by.size() == 0
    and @last_subject == 0
    and @rows_moved == 0
    and @elapsed_ms == 0
    and @last_arrival == Moment.epoch()
    and @last_reading is none
}

// Removes about as many rows as `batch_size` orders add, since the store can't drop a table at
// once. The counts mean nothing from then on, until it's empty.
pub fn History.discard_some(edit self, batch_size: Size) {
  _ = @entries.remove_range(:all, batch_size)
  _ = @subjects.remove_range(:all, batch_size * 3)
  _ = @sightings.remove_range(:all, batch_size * 12)
  _ = @annexed_by.remove_range(:all, batch_size)
  @events_learned = 0
  @last_subject = 0
  @rows_moved = 0
  @elapsed_ms = 0
  @last_arrival = Moment.epoch()
  @last_reading = none
}

// It's just what comes of learning the log's first events one by one, each once and in order, with
// the outcomes that these cases have and these marks throughout. To a proof, tables that have been
// emptied aren't the same as new ones, so it may have started from either.
pub spec fn History.is_built_from(
  self,
  log: EventLog,
  cases: Cases,
  marks: Marks,
  when: When,
) -> Bool {
  any start: History { @is_built_on(start, log, cases, marks, when) }
}

spec fn History.is_built_on(
  self,
  start: History,
  log: EventLog,
  cases: Cases,
  marks: Marks,
  when: When,
) -> Bool {
  start.is_empty()
    and history_after(start, log, cases, @events_learned, marks, when) is some(expected)
    and identical(self, expected)
}

spec fn history_after(
  start: History,
  log: EventLog,
  cases: Cases,
  count: Int,
  marks: Marks,
  when: When,
) -> History? {
  if count <= 0 { return start }
  position = try Size.of(count - 1)
  event = try log.row(position)
  earlier = try history_after(start, log, cases, count - 1, marks, when)
  previous = cases.row(position - 1)?.decision.outcome
  learned(earlier, position, event, marks.fields_of(event, when), previous)
}

pub spec fn have_same_decisions(a: Cases, b: Cases, end: Int) -> Bool {
  every at: Position { at >= end or a.row(at)?.decision == b.row(at)?.decision }
}

// This lets a claim call History's code. To a proof, it's none if that code doesn't return.
fn learned(
  known: History,
  position: Position,
  event: Event,
  public: PublicFields,
  previous: Outcome?,
) -> History? {
  var next = copy known
  next.learn(position, event, public, previous)
  next
}

pub proof fn empty_is_built(
  history: History,
  log: EventLog,
  cases: Cases,
  marks: Marks,
  when: When,
) {
  claim if history.is_empty() { history.is_built_from(log, cases, marks, when) }
}

// It makes no difference what comes later, which labels the cases have, or how marks are stored.
pub proof fn is_still_built(
  history: History,
  was: (EventLog, Cases, Marks, When),
  now: (EventLog, Cases, Marks, When),
) {
  require now.2.agree(now.3, was.2, was.3)
  require every at in 0..history.events_learned {
    was.0.row(at) is none or now.0.row(at) == was.0.row(at)
  }

  require have_same_decisions(now.1, was.1, end: history.events_learned - 1)

  claim if history.is_built_from(was.0, was.1, was.2, was.3) {
    history.is_built_from(now.0, now.1, now.2, now.3)
  }

  prove every start: History {
    if history.is_built_on(start, was.0, was.1, was.2, was.3) {
      history.is_built_on(start, now.0, now.1, now.2, now.3)
    }
  } by {
    same_events_same_history(start, history.events_learned, was, now)
  }
}

proof fn same_events_same_history(
  start: History,
  count: Int,
  was: (EventLog, Cases, Marks, When),
  now: (EventLog, Cases, Marks, When),
) {
  require now.2.agree(now.3, was.2, was.3)
  require every at in 0..count { was.0.row(at) is none or now.0.row(at) == was.0.row(at) }
  require have_same_decisions(now.1, was.1, end: count - 1)
  decreases count

  spec before = history_after(start, was.0, was.1, count, was.2, was.3)
  claim before is none or identical(history_after(start, now.0, now.1, count, now.2, now.3), before)

  if count > 0 { same_events_same_history(start, count - 1, was, now) }
}

// Learns the events that it's missing, but stops once it has written `batch_size` orders, so that
// they fit in one change. Moved rows count too, since one event can move thousands.
pub fn History.catch_up(
  edit self,
  log: EventLog,
  cases: Cases,
  marks: Marks,
  when: When,
  batch_size: Size,
) {
  claim if (old self).is_built_from(log, cases, marks, when) {
    @is_built_from(log, cases, marks, when)
  }

  // Every batch gets further, and none goes past the end.
  claim if old @events_learned < log.size() and batch_size > 0 {
    old @events_learned < @events_learned <= log.size()
  } else {
    @events_learned == old @events_learned
  }

  stop_at = @events_learned + @rows_moved + batch_size
  while @events_learned < log.size() and @events_learned + @rows_moved < stop_at {
    // This holds after every event, so it doesn't matter where a batch ends.
    invariant if (old self).is_built_from(log, cases, marks, when) {
      @is_built_from(log, cases, marks, when)
    }

    invariant old @events_learned < @events_learned <= log.size()
      or (@events_learned == old @events_learned and @rows_moved == old @rows_moved)

    @learn_next(log, cases, marks, when)
  }
}

// Learns the first event that it's missing.
pub fn History.learn_next(edit self, log: EventLog, cases: Cases, marks: Marks, when: When) {
  claim @events_learned == old @events_learned + 1
  claim if (old self).is_built_from(log, cases, marks, when) {
    @is_built_from(log, cases, marks, when)
  }

  event = log.get(@events_learned) else panic("the log has no gaps")
  previous = cases.get(@events_learned - 1)?.decision.outcome
  @learn(@events_learned, event, marks.public_in(event, when), previous)
  prove every start: History {
    if (old self).is_built_on(start, log, cases, marks, when) {
      @is_built_on(start, log, cases, marks, when)
    }
  }
}

// Adds the next event of the log. An order has no outcome until it's been added and scored, so that
// comes with the event after it, as `previous`.
pub fn History.learn(
  edit self,
  position: Position,
  event: Event,
  public: PublicFields,
  previous: Outcome?,
) {
  require position == @events_learned
  claim @events_learned == position + 1

  if previous is some(:decline) {
    is_known = @entries.update(position - 1, entry => { entry.is_declined = true })
    if not is_known { panic("only an order is declined") }
  }

  @events_learned += 1
  match event {
    :ordered(arrival) => @add_order(position, arrival, public)
    :labeled(order, label) => {
      is_known = @entries.update(order, entry => { entry.verdict = label.verdict })
      if not is_known { panic("a label comes after its order") }
    }
    :marked(_, _, _) => {}
  }
}

fn History.add_order(edit self, position: Position, arrival: Arrival, public: PublicFields) {
  @elapsed_ms += ms_between((@last_arrival, @last_reading), (arrival.at, arrival.reading))
  @last_arrival = arrival.at
  @last_reading = arrival.reading

  order = arrival.order
  var details = OrderSubjects { account: @subject_for(:account, order.account), public }
  if order.address is some(address) {
    details.address = @subject_for(:address, address_key(address))
  }

  if order.payment_token is some(token) {
    details.payment_token = @subject_for(:payment_token, token)
  }

  group = @link(details)
  for (kind, detail) in details.list() {
    sighting = Sighting { kind, latest: position, is_public: details.is_public(kind) }
    for subject in details.links() { @sightings.put((subject, detail), sighting) }

    // A detail stays in one part of its group, or the group would count it once for each part. A
    // public one is kept by the part that owns the others.
    @sightings.put((@part_of(detail) else group, detail), sighting)
  }

  entry = Entry { elapsed_ms: @elapsed_ms, cents: order.amount_cents, details, group }
  @entries.insert(position, entry)
}

fn History.new_subject(edit self) -> Subject {
  @last_subject += 1
  @last_subject
}

fn History.subject_for(edit self, kind: DetailKind, name: Str) -> Subject {
  if @subjects.get((kind.code, name)) is some(known) { return known }
  subject = @new_subject()
  @subjects.insert((kind.code, name), subject)
  subject
}

// Joins the groups that these details belong to, and returns the group that results.
fn History.link(edit self, details: OrderSubjects) -> Subject {
  groups = Set.of(details.links().filter_map(detail => @group_of(detail))).keys()

  // The largest stays where it is, so an order only moves when its group at least doubles.
  largest = groups.max_by(group => @orders_of(group).count()) else return @new_subject()
  for group in groups {
    if group == largest { continue }
    if @orders_of(group).count() <= @max_orders_moved {
      @move_group(group, largest)
    } else {
      @annex_group(group, largest)
    }
  }

  largest
}

// Returns none for a detail that no order has had yet.
fn History.group_of(self, detail: Subject) -> Subject? {
  part = try @part_of(detail)
  @annexed_by.get(part) else part
}

// The part of its group that has this detail's first order.
fn History.part_of(self, detail: Subject) -> Subject? {
  @orders_of(detail).limit(1).values().first()?.group
}

// A group, and those that it has annexed.
fn History.parts_of(self, group: Subject) -> List<Subject> {
  @annexed_by.all_with_key(it => it.owner, group).keys() + [group]
}

// The source has no other parts, since only a group that's too large to move can annex one.
fn History.move_group(edit self, source: Subject, target: Subject) {
  for position in @orders_of(source).keys() {
    _ = @entries.update(position, entry => { entry.group = target })
    @rows_moved += 1
  }

  for (key, sighting) in @sightings.all().under(source).to_list() {
    @move_sighting(key, sighting, target)
  }
}

fn History.annex_group(edit self, source: Subject, target: Subject) {
  for part in @parts_of(source) { @annexed_by.put(part, target) }
  for (key, sighting) in @sightings.all_with_key(it => it.public, source).to_list() {
    @move_sighting(key, sighting, target)
    @rows_moved += 1
  }
}

// Both groups may have seen a public detail, and then the later sighting stands.
fn History.move_sighting(edit self, key: (Subject, Subject), sighting: Sighting, target: Subject) {
  @sightings.remove(key)
  if @sightings.get((target, key.1)) is some(other) and other.latest > sighting.latest { return }
  @sightings.put((target, key.1), sighting)
}

fn History.orders_of(self, subject: Subject) -> Orders {
  @entries.all_by(it => it.subject).under(subject)
}

// Scores the order that was added last. Each count includes that order, which has no outcome yet.
pub fn History.score_newest(self, card: Scorecard) -> Decision {
  [newest] = @entries.all().reversed().limit(1).values() else panic("no order has been added")
  card.decide(card.rules.map(rule => @measure(rule, newest)))
}

fn History.measure(self, rule: Rule, newest: Entry) -> Int? {
  subjects: List<Subject> = match rule.scope {
    :order => return newest.measure_alone(rule.measure)
    :account => [newest.details.account]
    :address if newest.details.public.address => return none
    :address => [try newest.details.address]
    :payment_token if newest.details.public.payment_token => return none
    :payment_token => [try newest.details.payment_token]
    :group => @parts_of(newest.group)
  }

  // A group's parts have no order or detail in common, so their values add up.
  start = @window_start(rule)
  subjects.sum(subject => @measure_since(rule, subject, start))
}

fn Entry.measure_alone(self, measure: Measure) -> Int {
  match measure {
    :orders | :accounts => 1
    :amount_cents => @cents
    :addresses => if @details.address is none { 0 } else { 1 }
    :payment_tokens => if @details.payment_token is none { 0 } else { 1 }
    // It's scored before it has an outcome, and before anyone can label it.
    :honest_orders | :fraudulent_orders | :declined_orders => 0
  }
}

// The position of the first order in the rule's window. One that's exactly as old as the window is
// outside it.
fn History.window_start(self, rule: Rule) -> Position {
  seconds = rule.within_seconds else return 0
  inside = @entries.all_by(it => it.time).after(@elapsed_ms - seconds * 1000)
  [first] = inside.limit(1).keys() else panic("the newest order is in every window")
  first
}

fn History.measure_since(self, rule: Rule, subject: Subject, start: Position) -> Int {
  match rule.measure {
    :orders => @orders_of(subject).from((subject, start)).count()
    :amount_cents if rule.scope is :group => @total_for_part(subject, start)
    :amount_cents => @total_for_detail(subject, start)
    :accounts => @count_details(:account, subject, start)
    :addresses => @count_details(:address, subject, start)
    :payment_tokens => @count_details(:payment_token, subject, start)
    :honest_orders => @count_labeled(:honest, subject, start)
    :fraudulent_orders => @count_labeled(:fraudulent, subject, start)
    :declined_orders => @count_declined(subject, start)
  }
}

// Skips to each block in which the detail has an order.
fn History.total_for_detail(self, detail: Subject, start: Position) -> Int {
  var edge = start.round_up(block_size), total = @total_between(detail, start, edge)
  loop {
    [next] = @orders_of(detail).from((detail, edge)).limit(1).keys() else return total
    block = next / block_size
    total += @entries.sum_by(it => it.detail_cents, (detail, block))
    edge = (block + 1) * block_size
  }
}

// Takes the largest block that begins at each edge.
fn History.total_for_part(self, part: Subject, start: Position) -> Int {
  var edge = start.round_up(block_size), total = @total_between(part, start, edge)
  while edge < @events_learned {
    size = group_block_sizes.first_where(it => edge % it == 0) else panic("a block begins here")
    total += @entries.sum_by(it => it.group_cents, (part, size, edge / size))
    edge += size
  }

  total
}

// Reads the orders one by one, so it's only for those before a window's first whole block.
fn History.total_between(self, subject: Subject, start: Position, end: Position) -> Int {
  orders = @orders_of(subject).from((subject, start)).before((subject, end))
  orders.map(row => Int(row.value().cents)).sum()
}

fn History.count_details(self, kind: DetailKind, subject: Subject, start: Position) -> Int {
  of_kind = @sightings.all_by(it => it.recency).under((subject, kind.code))
  of_kind.from((subject, kind.code, start)).count()
}

fn History.count_labeled(self, verdict: Verdict, subject: Subject, start: Position) -> Int {
  labeled = @entries.all_by(it => it.verdict).under((subject, verdict.name))
  labeled.from((subject, verdict.name, start)).count()
}

fn History.count_declined(self, subject: Subject, start: Position) -> Int {
  @entries.all_by(it => it.declined).under(subject).from((subject, start)).count()
}
