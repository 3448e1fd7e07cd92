// What it means for a History to be built from the log, and what keeps that true.
part of history

// It's just what comes of learning the log's first events one by one, each once and in order, with
// the outcomes that these cases have and these marks throughout. To a proof, tables that have been
// emptied aren't the same as new ones, so it may have started from either.
pub spec fn History.is_built_from(
  self,
  log: EventLog,
  cases: Cases,
  marks: Marks,
  when: When,
) -> Bool {
  any start: History { @is_built_on(start, log, cases, marks, when) }
}

spec fn History.is_built_on(
  self,
  start: History,
  log: EventLog,
  cases: Cases,
  marks: Marks,
  when: When,
) -> Bool {
  start.is_empty()
    and history_after(start, log, cases, @events_learned, marks, when) is some(expected)
    and identical(self, expected)
}

spec fn history_after(
  start: History,
  log: EventLog,
  cases: Cases,
  count: Int,
  marks: Marks,
  when: When,
) -> History? {
  if count <= 0 { return start }
  position = try Size.of(count - 1)
  event = try log.row(position)
  earlier = try history_after(start, log, cases, count - 1, marks, when)
  previous = cases.row(position - 1)?.decision.outcome
  learned(earlier, position, event, marks.fields_of(event, when), previous)
}

// This lets a claim call History's code. To a proof, it's none if that code doesn't return.
fn learned(
  known: History,
  position: Position,
  event: Event,
  public: PublicFields,
  previous: Outcome?,
) -> History? {
  var next = copy known
  next.learn(position, event, public, previous)
  next
}

pub spec fn have_same_decisions(a: Cases, b: Cases, end: Int) -> Bool {
  every at: Position { at >= end or a.row(at)?.decision == b.row(at)?.decision }
}

pub proof fn empty_is_built(
  history: History,
  log: EventLog,
  cases: Cases,
  marks: Marks,
  when: When,
) {
  claim if history.is_empty() { history.is_built_from(log, cases, marks, when) }
}

// It makes no difference what comes later, which labels the cases have, or how marks are stored.
pub proof fn is_still_built(
  history: History,
  was: (EventLog, Cases, Marks, When),
  now: (EventLog, Cases, Marks, When),
) {
  require now.2.agree(now.3, was.2, was.3)
  require every at in 0..history.events_learned {
    was.0.row(at) is none or now.0.row(at) == was.0.row(at)
  }

  require have_same_decisions(now.1, was.1, end: history.events_learned - 1)

  claim if history.is_built_from(was.0, was.1, was.2, was.3) {
    history.is_built_from(now.0, now.1, now.2, now.3)
  }

  prove every start: History {
    if history.is_built_on(start, was.0, was.1, was.2, was.3) {
      history.is_built_on(start, now.0, now.1, now.2, now.3)
    }
  } by {
    same_events_same_history(start, history.events_learned, was, now)
  }
}

proof fn same_events_same_history(
  start: History,
  count: Int,
  was: (EventLog, Cases, Marks, When),
  now: (EventLog, Cases, Marks, When),
) {
  require now.2.agree(now.3, was.2, was.3)
  require every at in 0..count { was.0.row(at) is none or now.0.row(at) == was.0.row(at) }
  require have_same_decisions(now.1, was.1, end: count - 1)
  decreases count

  spec before = history_after(start, was.0, was.1, count, was.2, was.3)
  claim before is none or identical(history_after(start, now.0, now.1, count, now.2, now.3), before)

  if count > 0 { same_events_same_history(start, count - 1, was, now) }
}
