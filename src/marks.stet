// Which addresses and tokens are public now, and which will be once a request has been worked out.
import server/store
import ./events { Detail, Event, Marking, Position, address_key }
import ./scorecard { Scope }

// Who made a detail public, and how they spelled it. `place` is the position of their request, and
// then of the value within it.
pub data Mark { kind: Scope, value: Text, analyst: Text, at: Moment, place: (Position, Int) }

data MarkIndexes { place: store.Index<(Position, Int)> }

MarkIndexes is store.Indexes<(Text, Text), Mark> {
  fn add_keys(edit self, _key: (Text, Text), mark: Mark) { @place.add(mark.place) }
}

pub type Marks {
  public: store.Table<(Text, Text), Mark, store.InMemory, MarkIndexes> = store.Table(),

  // The details that a request is going to change, and whether each will then be public.
  plan: store.Table<(Text, Text), Bool> = store.Table(),
}

pub Marks is store.Tables { may edit }

pub fn Marks.new() -> Marks { Marks {} }

fn saved_key(detail: Detail) -> (Text, Text) { (detail.0.name, detail.1) }

pub type When = now | as_planned

pub fn Marks.is_public(self, detail: Detail, when: When) -> Bool {
  key = saved_key(detail)
  if when is :as_planned and @plan.get(key) is some(planned) { planned } else { @public.has(key) }
}

// Which of an order's details are public.
pub data PublicFields { address: Bool = false, payment_token: Bool = false }

pub fn Marks.public_in(self, event: Event, when: When) -> PublicFields {
  :ordered(arrival) = event else return PublicFields {}
  order = arrival.order
  PublicFields {
    address: order.address is some(text) and @is_public((:address, address_key(text)), when),
    payment_token: order.payment_token is some(token) and @is_public((:payment_token, token), when),
  }
}

pub fn Marks.has_plan(self) -> Bool { @plan.size() > 0 }

// There's no plan afterward if every detail is already as the request asks.
pub fn Marks.make_plan(edit self, marking: Marking) {
  require not @has_plan()

  for detail in marking.details() {
    if @is_public(detail, :now) != marking.is_public {
      @plan.put(saved_key(detail), marking.is_public)
    }
  }
}

pub fn Marks.drop_plan(edit self) { @plan.clear() }

// Carries out the plan, which has to be this request's. Returns how many details it changed.
pub fn Marks.apply(
  edit self,
  marking: Marking,
  position: Position,
  analyst: Str,
  at: Moment,
) -> Int {
  values = marking.values()
  var changed = 0
  for index, detail in marking.details() {
    if @is_public(detail, :now) == marking.is_public { continue }
    key = saved_key(detail)
    if @plan.get(key) != marking.is_public { panic("each change was planned") }
    @plan.remove(key)
    changed += 1
    if marking.is_public {
      mark = Mark { kind: detail.0, value: values[index], analyst, at, place: (position, index) }
      @public.insert(key, mark)
    } else {
      @public.remove(key)
    }
  }

  if @has_plan() { panic("nothing else was planned") }
  changed
}

pub fn Marks.oldest_first(
  self,
) -> store.Iter<(Text, Text), Mark, store.InMemory, store.ByIndex<(Position, Int)>> {
  @public.all_by(it => it.place)
}
