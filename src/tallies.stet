// Counts that go up and down as orders enter and leave a trial's windows.

// Returns the new total. A total of 0 isn't kept, so a short window takes little memory.
pub fn add<K: Key + Copy + Owned>(edit totals: Map<K, Int>, key: K, amount: Int) -> Int {
  claim result == ((old totals).get(key) else 0) + amount
  claim every other: K {
    (totals.get(other) else 0) == if other == key { result } else { (old totals).get(other) else 0 }
  }

  total = (totals.get(key) else 0) + amount
  if total == 0 { _ = totals.swap_remove(key) } else { totals[key] = total }
  total
}

// How many times each owner has each item. Both go by numbers.
pub type Tallies { by_owner: Map<Size, Map<Size, Int>> = Map() }

pub fn Tallies.new() -> Tallies { Tallies {} }

pub fn Tallies.count_different(self, owner: Size) -> Size { @by_owner.get(owner)?.size else 0 }

pub fn Tallies.add(edit self, owner: Size, item: Size, amount: Int) {
  edit counts = @by_owner.get_or_insert(owner, Map())
  _ = add(edit counts, item, amount)
  if counts.is_empty() { _ = @by_owner.swap_remove(owner) }
}

// Gives all that one owner has to another. Whichever of them has fewer items, those are moved.
pub fn Tallies.merge(edit self, absorbed: Size, kept: Size) {
  require absorbed != kept

  var moved = @by_owner.swap_remove(absorbed) else return
  edit counts = @by_owner.get_or_insert(kept, Map())
  if counts.size < moved.size { swap(edit counts, edit moved) }
  for item, count in moved { _ = add(edit counts, item, count) }
}
