// Numbers in groups, which can be joined, and taken apart again. A group goes by the number of one
// of its members, its leader. Each number starts out alone.
pub type Groups {
  leaders: List<Size> = [],  // By member. The numbers past its end are alone.
  followers: Map<Size, List<Size>> = Map(),
}
  claim every it: Size {
    leader_in(@leaders, leader_in(@leaders, it)) == leader_in(@leaders, it)
  }
  claim every leader: Size {
    every it: Size {
      is_follower(@followers, leader, it) == (it != leader and leader_in(@leaders, it) == leader)
    }
  }

spec fn leader_in(leaders: [Size], member: Size) -> Size { leaders.get(member) else member }

spec fn is_follower(followers: Map<Size, List<Size>>, leader: Size, member: Size) -> Bool {
  followers.get(leader) is some(members) and members.has(member)
}

pub fn Groups.new() -> Groups {
  claim every it: Size { result.of(it) == it }

  Groups {}
}

pub fn Groups.of(self, member: Size) -> Size { @leaders.get(member) else member }

// Returns the group that was absorbed and the one that was kept, or none if they were one already.
pub fn Groups.join(edit self, a: Size, b: Size) -> (Size, Size)? {
  spec both = ((old self).of(a), (old self).of(b))
  claim (result is none) == (both.0 == both.1)
  claim result is none or result == both or result == (both.1, both.0)
  claim every it: Size {
    group = (old self).of(it)
    @of(it) == if result is some((absorbed, kept)) and group == absorbed { kept } else { group }
  }

  // The larger is kept, so a member only moves when its group at least doubles.
  var kept = @of(a), absorbed = @of(b)
  if kept == absorbed { return none }
  if (@followers.get(kept)?.size else 0) < (@followers.get(absorbed)?.size else 0) {
    swap(edit kept, edit absorbed)
  }

  moved = @followers.swap_remove(absorbed) else []
  set_leader(edit @leaders, absorbed, kept)
  for done, member in moved {
    invariant every it: Size {
      leader_in(@leaders, it)
        == if it == absorbed or moved[..done].has(it) { kept } else { leader_in(old @leaders, it) }
    }

    set_leader(edit @leaders, member, kept)
  }

  edit followers = @followers.get_or_insert(kept, [])
  followers.push(absorbed)
  followers.extend(moved)
  (absorbed, kept)
}

pub fn Groups.members(self, group: Size) -> List<Size> {
  claim every it: Size { result.has(it) == (it == group or @of(it) == group) }

  [group] + (@followers.get(group) else [])
}

// Leaves each of the group's members alone.
pub fn Groups.dissolve(edit self, group: Size) {
  claim every it: Size {
    @of(it) == if (old self).of(it) == group { it } else { (old self).of(it) }
  }

  followers = @followers.swap_remove(group) else []
  for done, member in followers {
    invariant every it: Size {
      leader_in(@leaders, it)
        == if followers[..done].has(it) { it } else { leader_in(old @leaders, it) }
    }

    set_leader(edit @leaders, member, member)
  }
}

fn set_leader(edit leaders: List<Size>, member: Size, leader: Size) {
  claim every it: Size {
    leader_in(leaders, it) == if it == member { leader } else { leader_in(old leaders, it) }
  }

  while leaders.size <= member {
    invariant every it: Size { leader_in(leaders, it) == leader_in(old leaders, it) }

    leaders.push(leaders.size)
  }

  leaders[member] = leader
}
