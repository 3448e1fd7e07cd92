// Joining the groups that a new order links.
part of history

// Joins the groups that these details belong to, and returns the group that results.
fn History.link(edit self, details: OrderSubjects) -> Subject {
  groups = Set.of(details.links().filter_map(detail => @group_of(detail))).keys()

  // The largest stays where it is, so an order only moves when its group at least doubles.
  largest = groups.max_by(group => @orders_of(group).count()) else return @new_subject()
  for group in groups {
    if group == largest { continue }
    if @orders_of(group).count() <= @max_orders_moved {
      @move_group(group, largest)
    } else {
      @annex_group(group, largest)
    }
  }

  largest
}

// Returns none for a detail that no order has had yet.
fn History.group_of(self, detail: Subject) -> Subject? {
  part = try @part_of(detail)
  @annexed_by.get(part) else part
}

// The part of its group that has this detail's first order.
fn History.part_of(self, detail: Subject) -> Subject? {
  @orders_of(detail).limit(1).values().first()?.group
}

// A group, and those that it has annexed.
fn History.parts_of(self, group: Subject) -> List<Subject> {
  @annexed_by.all_with_key(it => it.owner, group).keys() + [group]
}

// The source has no other parts, since only a group that's too large to move can annex one.
fn History.move_group(edit self, source: Subject, target: Subject) {
  for position in @orders_of(source).keys() {
    _ = @entries.update(position, entry => { entry.group = target })
    @rows_moved += 1
  }

  for (key, sighting) in @sightings.all().under(source).to_list() {
    @move_sighting(key, sighting, target)
  }
}

fn History.annex_group(edit self, source: Subject, target: Subject) {
  for part in @parts_of(source) { @annexed_by.put(part, target) }
  for (key, sighting) in @sightings.all_with_key(it => it.public, source).to_list() {
    @move_sighting(key, sighting, target)
    @rows_moved += 1
  }
}

// Both groups may have seen a public detail, and then the later sighting stands.
fn History.move_sighting(edit self, key: (Subject, Subject), sighting: Sighting, target: Subject) {
  @sightings.remove(key)
  if @sightings.get((target, key.1)) is some(other) and other.latest > sighting.latest { return }
  @sightings.put((target, key.1), sighting)
}
