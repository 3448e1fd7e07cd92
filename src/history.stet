// What's known about the orders so far, arranged so that a rule can be measured from indexes. An
// attack can put a great many orders on one account, and each of them still has to be scored fast.
import unicode
import server/store
import ./events { Arrival, Cents, Order, Position }
import ./scorecard { Decision, Measure, Rule, Scope, Scorecard }

// A number that stands for one account, address or payment token.
type Subject = Int

// The code is saved in keys, so it must never change.
table Kind      | code: u8 {
  account       | 1
  address       | 2
  payment_token | 3
}

data Entry {
  elapsed_ms: Int,  // History's own time when the order came.
  cents: Cents,
  account: Subject,
  address: Subject?,
  payment_token: Subject?,
}

fn Entry.details(self) -> List<(Kind, Subject)> {
  var details: List<(Kind, Subject)> = [(:account, @account)]
  if @address is some(address) { details.push((:address, address)) }
  if @payment_token is some(token) { details.push((:payment_token, token)) }
  details
}

fn Entry.subjects(self) -> List<Subject> { @details().map(((_, subject)) => subject) }

data EntryIndexes { time: store.Index<Int>, subject: store.Index<(Subject, Position)> }

EntryIndexes is store.Indexes<Position, Entry> {
  fn add_keys(edit self, position: Position, entry: Entry) {
    @time.add(entry.elapsed_ms)
    for subject in entry.subjects() { @subject.add((subject, position)) }
  }
}

// The latest order in which a subject was seen with some detail, such as an account with a token.
// Counting the recent sightings counts each such detail once.
data Sighting { kind: Kind, latest: Position }
data SightingIndexes { recency: store.Index<(Subject, u8, Position)> }

SightingIndexes is store.Indexes<(Subject, Subject), Sighting> {
  fn add_keys(edit self, key: (Subject, Subject), sighting: Sighting) {
    @recency.add((key.0, sighting.kind.code, sighting.latest))
  }
}

pub type History {
  entries: store.Table<Position, Entry, store.InMemory, EntryIndexes> = store.Table(),
  subjects: store.Table<(u8, Text), Subject> = store.Table(),
  sightings: store.Table<(Subject, Subject), Sighting, store.InMemory, SightingIndexes> =
    store.Table(),
  last_subject: Subject = 0,

  // Windows are measured in a time that only goes forward, so a clock that's set back can't stall
  // them.
  elapsed_ms: Int = 0,
  last_arrival: Moment = Moment.epoch(),
}

pub History is store.Tables { may edit }

pub fn History.new() -> History { History {} }

// Adds the next order of the log.
pub fn History.add_order(edit self, position: Position, arrival: Arrival) {
  @elapsed_ms += max((arrival.at - @last_arrival).ms(), 0)
  @last_arrival = arrival.at

  order = arrival.order
  var entry = Entry {
    elapsed_ms: @elapsed_ms,
    cents: order.amount_cents,
    account: @subject_for(:account, order.account),
    address: none,
    payment_token: none,
  }

  if order.address is some(address) { entry.address = @subject_for(:address, address_key(address)) }
  if order.payment_token is some(token) {
    entry.payment_token = @subject_for(:payment_token, token)
  }

  details = entry.details()
  for subject in entry.subjects() {
    for (kind, detail) in details {
      @sightings.put((subject, detail), Sighting { kind, latest: position })
    }
  }

  @entries.insert(position, entry)
}

fn History.subject_for(edit self, kind: Kind, name: Str) -> Subject {
  if @subjects.get((kind.code, name)) is some(known) { return known }
  @last_subject += 1
  @subjects.insert((kind.code, name), @last_subject)
  @last_subject
}

// Two addresses are the same if they differ only in case, spacing, commas and full stops.
fn address_key(address: Str) -> Text {
  unicode.words(unicode.name_key(address).replace(",", " ").replace(".", " ")).join(" ")
}

// Scores the order that was added last. Each count includes that order.
pub fn History.score_newest(self, card: Scorecard) -> Decision {
  [newest] = @entries.all().reversed().limit(1).values() else panic("no order has been added")
  card.decide(card.rules.map(rule => @measure(rule, newest)))
}

fn History.measure(self, rule: Rule, newest: Entry) -> Int? {
  subject = match rule.scope {
    :order => return newest.measure_alone(rule.measure)
    :account => newest.account
    :address => try newest.address
    :payment_token => try newest.payment_token
  }

  @measure_since(rule.measure, subject, @window_start(rule))
}

fn Entry.measure_alone(self, measure: Measure) -> Int {
  match measure {
    :orders | :accounts => 1
    :amount_cents => @cents
    :addresses => if @address is none { 0 } else { 1 }
    :payment_tokens => if @payment_token is none { 0 } else { 1 }
  }
}

// The position of the first order in the rule's window. One that's exactly as old as the window is
// outside it.
fn History.window_start(self, rule: Rule) -> Position {
  seconds = rule.within_seconds else return 0
  inside = @entries.all_by(it => it.time).after(@elapsed_ms - seconds * 1000)
  [first] = inside.limit(1).keys() else panic("the newest order is in every window")
  first
}

fn History.measure_since(self, measure: Measure, subject: Subject, start: Position) -> Int {
  orders = @entries.all_by(it => it.subject).under(subject).from((subject, start))
  match measure {
    :orders => orders.count()
    :amount_cents => orders.map(row => row.value().cents).sum()
    :accounts => @count_details(:account, subject, start)
    :addresses => @count_details(:address, subject, start)
    :payment_tokens => @count_details(:payment_token, subject, start)
  }
}

fn History.count_details(self, kind: Kind, subject: Subject, start: Position) -> Int {
  of_kind = @sightings.all_by(it => it.recency).under((subject, kind.code))
  of_kind.from((subject, kind.code, start)).count()
}
