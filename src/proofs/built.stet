// What it means for a History to be built from the log, and what keeps that true.
part of history

// It's just what comes of learning the log's first events one by one, each once and in order, with
// the source's outcomes, and with its marks throughout. To a proof, tables that have been emptied
// aren't the same as new ones, so it may have started from either.
pub spec fn History.is_built_from(self, source: Source) -> Bool {
  any start: History { @is_built_on(start, source) }
}

spec fn History.is_built_on(self, start: History, source: Source) -> Bool {
  start.is_empty()
    and history_after(start, source, @events_learned) is some(expected)
    and identical(self, expected)
}

spec fn history_after(start: History, source: Source, count: Int) -> History? {
  if count <= 0 { return start }
  position = try Size.of(count - 1)
  event = try source.log.row(position)
  earlier = try history_after(start, source, count - 1)
  previous = source.cases.row(position - 1)?.decision.outcome
  learned(earlier, position, event, source.marks.fields_of(event, source.when), previous)
}

// This lets a claim call History's code. To a proof, it's none if that code doesn't return.
fn learned(
  known: History,
  position: Position,
  event: Event,
  public: PublicFields,
  previous: Outcome?,
) -> History? {
  var next = copy known
  next.learn(position, event, public, previous)
  next
}

pub spec fn have_same_decisions(a: Cases, b: Cases, end: Int) -> Bool {
  every at: Position { at >= end or a.row(at)?.decision == b.row(at)?.decision }
}

pub proof fn empty_is_built(history: History, source: Source) {
  claim if history.is_empty() { history.is_built_from(source) }
}

// It makes no difference what comes later, which labels the cases have, or how marks are stored.
pub proof fn is_still_built(history: History, was: Source, now: Source) {
  require now.marks.agree(now.when, was.marks, was.when)
  require every at in 0..history.events_learned {
    was.log.row(at) is none or now.log.row(at) == was.log.row(at)
  }

  require have_same_decisions(now.cases, was.cases, end: history.events_learned - 1)

  claim if history.is_built_from(was) { history.is_built_from(now) }

  prove every start: History {
    if history.is_built_on(start, was) { history.is_built_on(start, now) }
  } by {
    same_events_same_history(start, history.events_learned, was, now)
  }
}

proof fn same_events_same_history(start: History, count: Int, was: Source, now: Source) {
  require now.marks.agree(now.when, was.marks, was.when)
  require every at in 0..count {
    was.log.row(at) is none or now.log.row(at) == was.log.row(at)
  }

  require have_same_decisions(now.cases, was.cases, end: count - 1)
  decreases count

  spec before = history_after(start, was, count)
  claim before is none or identical(history_after(start, now, count), before)

  if count > 0 { same_events_same_history(start, count - 1, was, now) }
}
