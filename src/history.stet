// What's known about the orders so far, arranged so that a rule can be measured from indexes. An
// attack can put a great many orders on one account, and each of them still has to be scored fast.
// This serves the checkout, whose scorecard can change at any time. A trial uses scorer.stet.
//
// A History is for one set of public details. To change that set, another is counted from the log.
part history/linking, history/measuring, history/recount, proofs/built

import server/store
import ./events {
  Arrival, Cents, DetailKind, Event, EventLog, Position, PublicFields, Verdict, address_key,
}
import ./marks { Marks, When }
import ./scorecard { Decision, Measure, Outcome, Rule, Scope, Scorecard }
import ./state { Cases }
import ./stopwatch { Reading, ms_between }

// A number that stands for one account, address, payment token or group.
type Subject = Int

// The subjects that stand for one order's details.
data OrderSubjects {
  account: Subject,
  address: Subject? = none,
  payment_token: Subject? = none,
  public: PublicFields = PublicFields {},
}

fn OrderSubjects.list(self) -> List<(DetailKind, Subject)> {
  var all: List<(DetailKind, Subject)> = [(:account, @account)]
  if @address is some(address) { all.push((:address, address)) }
  if @payment_token is some(token) { all.push((:payment_token, token)) }
  all
}

fn OrderSubjects.is_public(self, kind: DetailKind) -> Bool {
  match kind {
    :account => false
    :address => @public.address
    :payment_token => @public.payment_token
  }
}

// The details that can link the order to others. A public one has no orders, and so is in no group.
fn OrderSubjects.links(self) -> List<Subject> {
  @list().filter_map(((kind, subject)) => if @is_public(kind) { none } else { some(subject) })
}

// An order. `elapsed_ms` is History's own time when it came.
data Entry {
  elapsed_ms: Int,
  cents: Cents,
  details: OrderSubjects,
  group: Subject,
  verdict: Verdict? = none,
  is_declined: Bool = false,
}

fn Entry.filed_under(self) -> List<Subject> { @details.links() + [@group] }

// The store can count a range of keys without reading its rows, but it can only total one key. So
// amounts are also kept for each block of this many positions.
const block_size = 1024

// A group can have hundreds of parts with orders in every block, so its amounts are kept for larger
// blocks too. Doing that for every detail would take over half as much memory again.
const group_block_sizes = [block_size * 512, block_size * 64, block_size * 8, block_size]

data EntryIndexes {
  time: store.Index<Int>,
  subject: store.Index<(Subject, Position)>,
  verdict: store.Index<(Subject, Text, Position)>,
  declined: store.Index<(Subject, Position)>,
  detail_cents: store.Index<(Subject, Int)>,      // By block.
  group_cents: store.Index<(Subject, Int, Int)>,  // By the size of a block, and then by block.
}

EntryIndexes is store.Indexes<Position, Entry> {
  fn add_keys(edit self, position: Position, entry: Entry) {
    @time.add(entry.elapsed_ms)
    for subject in entry.filed_under() {
      @subject.add((subject, position))
      if entry.verdict is some(verdict) { @verdict.add((subject, verdict.name, position)) }
      if entry.is_declined { @declined.add((subject, position)) }
    }

    for detail in entry.details.links() {
      @detail_cents.add_amount((detail, position / block_size), entry.cents)
    }

    for size in group_block_sizes {
      @group_cents.add_amount((entry.group, size, position / size), entry.cents)
    }
  }
}

type Orders = store.Iter<Position, Entry, store.InMemory, store.ByIndex<(Subject, Position)>>

// The latest order in which a subject was seen with some detail, such as an account with a token.
// Counting the recent sightings counts each such detail once.
data Sighting { kind: DetailKind, latest: Position, is_public: Bool = false }
data SightingIndexes { recency: store.Index<(Subject, u8, Position)>, public: store.Index<Subject> }

SightingIndexes is store.Indexes<(Subject, Subject), Sighting> {
  fn add_keys(edit self, key: (Subject, Subject), sighting: Sighting) {
    @recency.add((key.0, sighting.kind.code, sighting.latest))
    if sighting.is_public { @public.add(key.0) }
  }
}

data AnnexIndexes { owner: store.Index<Subject> }

AnnexIndexes is store.Indexes<Subject, Subject> {
  fn add_keys(edit self, _part: Subject, owner: Subject) { @owner.add(owner) }
}

pub type History {
  entries: store.Table<Position, Entry, store.InMemory, EntryIndexes> = store.Table(),
  subjects: store.Table<(u8, Text), Subject> = store.Table(),
  sightings: store.Table<(Subject, Subject), Sighting, store.InMemory, SightingIndexes> =
    store.Table(),
  last_subject: Subject = 0,
  pub readonly events_learned: Size = 0,

  // When two groups are joined, the smaller one's orders are moved to the larger. If there are too
  // many to move in one change, it's annexed: it keeps its orders, and they count for the larger.
  annexed_by: store.Table<Subject, Subject, store.InMemory, AnnexIndexes> = store.Table(),
  max_orders_moved: Size = 2_000,

  // The orders that have been moved, and the public sightings of groups that were annexed. It tells
  // a recount how much a batch has written.
  rows_moved: Int = 0,

  // Windows are measured in a time of History's own, which is the sum of the gaps between orders.
  elapsed_ms: Int = 0,
  last_arrival: Moment = Moment.epoch(),
  last_reading: Reading? = none,
}

pub History is store.Tables {
  may edit
  rows_moved as "total_orders_moved"
}

pub fn History.new() -> History { History {} }

// For tests, in which a small group has to stand for a huge one.
pub fn History.moving_at_most(max_orders_moved: Size) -> History { History { max_orders_moved } }

// Adds the next event of the log. An order has no outcome until it's been added and scored, so that
// comes with the event after it, as `previous`.
pub fn History.learn(
  edit self,
  position: Position,
  event: Event,
  public: PublicFields,
  previous: Outcome?,
) {
  require position == @events_learned
  claim @events_learned == position + 1

  if previous is some(:decline) {
    is_known = @entries.update(position - 1, entry => { entry.is_declined = true })
    if not is_known { panic("only an order is declined") }
  }

  @events_learned += 1
  match event {
    :ordered(arrival) => @add_order(position, arrival, public)
    :labeled(order, label) => {
      is_known = @entries.update(order, entry => { entry.verdict = label.verdict })
      if not is_known { panic("a label comes after its order") }
    }
    :marked(_, _, _) => {}
  }
}

fn History.add_order(edit self, position: Position, arrival: Arrival, public: PublicFields) {
  @elapsed_ms += ms_between((@last_arrival, @last_reading), (arrival.at, arrival.reading))
  @last_arrival = arrival.at
  @last_reading = arrival.reading

  order = arrival.order
  var details = OrderSubjects { account: @subject_for(:account, order.account), public }
  if order.address is some(address) {
    details.address = @subject_for(:address, address_key(address))
  }

  if order.payment_token is some(token) {
    details.payment_token = @subject_for(:payment_token, token)
  }

  group = @link(details)
  for (kind, detail) in details.list() {
    sighting = Sighting { kind, latest: position, is_public: details.is_public(kind) }
    for subject in details.links() { @sightings.put((subject, detail), sighting) }

    // A detail stays in one part of its group, or the group would count it once for each part. A
    // public one is kept by the part that owns the others.
    @sightings.put((@part_of(detail) else group, detail), sighting)
  }

  entry = Entry { elapsed_ms: @elapsed_ms, cents: order.amount_cents, details, group }
  @entries.insert(position, entry)
}

fn History.new_subject(edit self) -> Subject {
  @last_subject += 1
  @last_subject
}

fn History.subject_for(edit self, kind: DetailKind, name: Str) -> Subject {
  if @subjects.get((kind.code, name)) is some(known) { return known }
  subject = @new_subject()
  @subjects.insert((kind.code, name), subject)
  subject
}

fn History.orders_of(self, subject: Subject) -> Orders {
  @entries.all_by(it => it.subject).under(subject)
}
