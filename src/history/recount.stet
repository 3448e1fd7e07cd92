// Filling a History from the log, and emptying it again, a batch at a time.
part of history

// All that a History is counted from: the events, the outcomes that their cases have, and the marks
// as they are now or as they're planned.
pub data Source { log: read EventLog, cases: read Cases, marks: read Marks, when: When }

// Learns the events that it's missing, but stops once it has written `batch_size` orders, so that
// they fit in one change. Moved rows count too, since one event can move thousands.
pub fn History.catch_up(edit self, source: Source, batch_size: Size) {
  claim if (old self).is_built_from(source) { @is_built_from(source) }

  // Every batch gets further, and none goes past the end.
  claim if old @events_learned < source.log.size() and batch_size > 0 {
    old @events_learned < @events_learned <= source.log.size()
  } else {
    @events_learned == old @events_learned
  }

  stop_at = @events_learned + @rows_moved + batch_size
  while @events_learned < source.log.size() and @events_learned + @rows_moved < stop_at {
    // This holds after every event, so it doesn't matter where a batch ends.
    invariant if (old self).is_built_from(source) { @is_built_from(source) }

    invariant old @events_learned < @events_learned <= source.log.size()
      or (@events_learned == old @events_learned and @rows_moved == old @rows_moved)

    @learn_next(source)
  }
}

// Learns the first event that it's missing.
pub fn History.learn_next(edit self, source: Source) {
  claim @events_learned == old @events_learned + 1
  claim if (old self).is_built_from(source) { @is_built_from(source) }

  event = source.log.get(@events_learned) else panic("the log has no gaps")
  previous = source.cases.get(@events_learned - 1)?.decision.outcome
  @learn(@events_learned, event, source.marks.public_in(event, source.when), previous)
  prove every start: History {
    if (old self).is_built_on(start, source) { @is_built_on(start, source) }
  }
}

// Removes about as many rows as `batch_size` orders add, since the store can't drop a table at
// once. The counts mean nothing from then on, until it's empty.
pub fn History.discard_some(edit self, batch_size: Size) {
  _ = @entries.remove_range(:all, batch_size)
  _ = @subjects.remove_range(:all, batch_size * 3)
  _ = @sightings.remove_range(:all, batch_size * 12)
  _ = @annexed_by.remove_range(:all, batch_size)
  @events_learned = 0
  @last_subject = 0
  @rows_moved = 0
  @elapsed_ms = 0
  @last_arrival = Moment.epoch()
  @last_reading = none
}

pub fn History.is_empty(self) -> Bool {
  @events_learned == 0
    and @entries.size() == 0
    and @subjects.size() == 0
    and @sightings.size() == 0
    and @annexed_by.size() == 0
    and @last_subject == 0
    and @rows_moved == 0
    and @elapsed_ms == 0
    and @last_arrival == Moment.epoch()
    and @last_reading is none
}
