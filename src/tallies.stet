// Counts that go up and down as orders enter and leave a trial's windows.

// Returns the new total. A total of 0 isn't kept, so a short window takes little memory.
pub fn add<K: Key + Copy + Owned>(edit totals: Map<K, Int>, key: K, amount: Int) -> Int {
  claim result == ((old totals).get(key) else 0) + amount
  claim every other: K {
    (totals.get(other) else 0) == if other == key { result } else { (old totals).get(other) else 0 }
  }

  claim every other: K {
    totals.has(other) == if other == key { result != 0 } else { (old totals).has(other) }
  }

  total = (totals.get(key) else 0) + amount
  if total == 0 { _ = totals.swap_remove(key) } else { totals[key] = total }
  total
}

// How many times each owner has each item. Both go by numbers.
pub type Tallies { by_owner: Map<Size, Map<Size, Int>> = Map() }
  claim every owner: Size {
    if @by_owner.get(owner) is some(counts) { has_no_zero(counts) }
  }

spec fn has_no_zero(counts: Map<Size, Int>) -> Bool {
  every item: Size { counts.get(item) != 0 }
}

pub spec fn Tallies.of(self, owner: Size, item: Size) -> Int {
  counts = @by_owner.get(owner) else return 0
  counts.get(item) else 0
}

pub spec fn Tallies.items(self, owner: Size) -> SpecMap<Size, Int> {
  counts = @by_owner.get(owner) else return SpecMap<Size, Int>()
  SpecMap.of(counts)
}

pub fn Tallies.new() -> Tallies {
  claim every key: (Size, Size) { result.of(key.0, key.1) == 0 }

  Tallies {}
}

pub fn Tallies.count_different(self, owner: Size) -> Size {
  claim result == @items(owner).size()

  @by_owner.get(owner)?.size else 0
}

pub fn Tallies.add(edit self, owner: Size, item: Size, amount: Int) {
  claim every key: (Size, Size) {
    @of(key.0, key.1) == (old self).of(key.0, key.1) + if key == (owner, item) { amount } else { 0 }
  }

  edit counts = @by_owner.get_or_insert(owner, Map())
  _ = add(edit counts, item, amount)
  if counts.is_empty() { _ = @by_owner.swap_remove(owner) }
}

// Gives all that one owner has to another. Whichever of them has fewer items, those are moved.
pub fn Tallies.merge(edit self, absorbed: Size, kept: Size) {
  require absorbed != kept
  claim every key: (Size, Size) {
    (owner, item) = key
    gained = if owner == kept { (old self).of(absorbed, item) } else { 0 }
    @of(owner, item) == if owner == absorbed { 0 } else { (old self).of(owner, item) + gained }
  }

  var moved = @by_owner.swap_remove(absorbed) else return
  edit counts = @by_owner.get_or_insert(kept, Map())
  if counts.size < moved.size { swap(edit counts, edit moved) }
  add_all(edit counts, moved)
}

fn add_all(edit counts: Map<Size, Int>, more: Map<Size, Int>) {
  claim if has_no_zero(old counts) { has_no_zero(counts) }
  claim every item: Size {
    (counts.get(item) else 0) == ((old counts).get(item) else 0) + (more.get(item) else 0)
  }

  for item, count in more { _ = add(edit counts, item, count) }
}
