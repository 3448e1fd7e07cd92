// Which addresses and tokens are public now, and which will be once a request has been worked out.
import server/store
import ./events { Arrival, Detail, DetailKind, Event, Marking, Position, PublicFields, address_key }
import ./measures { Public, key_of, named_in }

// Who made a detail public, and how they spelled it. `place` is the position of their request, and
// then of the value within it.
pub data Mark { kind: DetailKind, value: Text, analyst: Text, at: Moment, place: (Position, Int) }

data MarkIndexes { place: store.Index<(Position, Int)> }

MarkIndexes is store.Indexes<(Text, Text), Mark> {
  fn add_keys(edit self, _key: (Text, Text), mark: Mark) { @place.add(mark.place) }
}

pub type Marks {
  public: store.Table<(Text, Text), Mark, store.InMemory, MarkIndexes> = store.Table(),

  // The details that a request is going to change, and whether each will then be public.
  plan: store.Table<(Text, Text), Bool> = store.Table(),
}

pub Marks is store.Tables { may edit }

pub fn Marks.new() -> Marks {
  claim result.are(SpecSet<Detail>()) and not result.has_plan()

  Marks {}
}

fn saved_key(detail: Detail) -> (Text, Text) { (detail.0.name, detail.1) }

pub type When = now | as_planned

pub spec fn Marks.has(self, detail: Detail, when: When) -> Bool {
  key = (detail.0.name, detail.1)
  if when is :as_planned and @plan.row(key) is some(planned) { return planned }
  @public.row(key) is not none
}

// Just these details are public now.
pub spec fn Marks.are(self, public: Public) -> Bool {
  every it: Detail { @has(it, :now) == public.has(it) }
}

pub spec fn Marks.agree(self, when: When, other: Marks, other_when: When) -> Bool {
  every it: Detail { @has(it, when) == other.has(it, other_when) }
}

fn Marks.is_public(self, detail: Detail, when: When) -> Bool {
  claim result == @has(detail, when)

  key = saved_key(detail)
  if when is :as_planned and @plan.get(key) is some(planned) { planned } else { @public.has(key) }
}

pub spec fn Marks.fields_of(self, event: Event, when: When) -> PublicFields {
  :ordered(Arrival { order, .. }) = event else return PublicFields {}
  PublicFields {
    address: order.address is some(text)
      and key_of(text) is some(key)
      and @has((:address, key), when),
    payment_token: order.payment_token is some(token) and @has((:payment_token, token), when),
  }
}

pub fn Marks.public_in(self, event: Event, when: When) -> PublicFields {
  claim result == @fields_of(event, when)

  :ordered(arrival) = event else return PublicFields {}
  order = arrival.order
  PublicFields {
    address: order.address is some(text) and @is_public((:address, address_key(text)), when),
    payment_token: order.payment_token is some(token) and @is_public((:payment_token, token), when),
  }
}

pub fn Marks.has_plan(self) -> Bool { @plan.size() > 0 }

// There's no plan afterward if every detail is already as the request asks.
pub fn Marks.make_plan(edit self, marking: Marking) {
  require not @has_plan()
  claim @agree(:now, old self, :now)

  for detail in marking.details() {
    if @is_public(detail, :now) != marking.is_public {
      @plan.put(saved_key(detail), marking.is_public)
    }
  }
}

pub fn Marks.drop_plan(edit self) {
  claim @agree(:now, old self, :now) and not @has_plan()

  @plan.clear()
}

// Carries out the plan, which has to be this request's. Returns how many details it changed.
pub fn Marks.apply(
  edit self,
  marking: Marking,
  position: Position,
  analyst: Str,
  at: Moment,
) -> Int {
  // Each detail that's named ends up as it was asked to, and no other changes.
  claim every it: Detail {
    @has(it, :now)
      == if named_in(marking).has(it) { marking.is_public } else { (old self).has(it, :now) }
  }

  claim result == (@public.size() - old @public.size()).abs()
  claim if result == 0 { identical(self, old self) } else { (old self).has_plan() }
  claim @agree(:now, old self, :as_planned) and not @has_plan()

  values = marking.values()
  var changed = 0
  details = marking.details()
  for index, detail in details {
    invariant every it: Detail {
      @has(it, :now)
        == if details[..index].has(it) { marking.is_public } else { (old self).has(it, :now) }
    }

    invariant changed >= 0
    invariant @public.size()
      == old @public.size() + if marking.is_public { changed } else { -changed }
    invariant if changed == 0 { identical(self, old self) } else { (old self).has_plan() }
    invariant @agree(:as_planned, old self, :as_planned)

    if @is_public(detail, :now) == marking.is_public { continue }
    key = saved_key(detail)
    if @plan.get(key) != marking.is_public { panic("each change was planned") }
    @plan.remove(key)
    changed += 1
    if marking.is_public {
      mark = Mark { kind: detail.0, value: values[index], analyst, at, place: (position, index) }
      @public.insert(key, mark)
    } else {
      @public.remove(key)
    }
  }

  if @has_plan() { panic("nothing else was planned") }
  changed
}

pub fn Marks.oldest_first(
  self,
) -> store.Iter<(Text, Text), Mark, store.InMemory, store.ByIndex<(Position, Int)>> {
  @public.all_by(it => it.place)
}
