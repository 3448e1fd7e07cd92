// Scores the past again. It starts from an empty History and learns one event at a time, so when an
// order is scored, nothing that came after it has been read.
import ./events { Event, EventLog, Position }
import ./history { History }
import ./scorecard { Decision, Outcome, Scorecard }

pub data Replayed { position: Position, outcome: Outcome }

pub fn replay(log: EventLog, card: Scorecard) -> List<Replayed> {
  // Every order is scored, once.
  claim result.map(it => it.position)
    == range_list(0, log.size()).filter(at => log.row(at) is some(:ordered(_)))

  // Each is scored from what was known when it came.
  claim every it in result { decision_at(log, it.position, card)?.outcome == it.outcome }

  var known = History(), replayed = List<Replayed>()
  for position in 0..log.size() {
    invariant history_after(log, position) is some(expected) and identical(known, expected)

    event = log.get(position) else panic("the log has no gaps")

    // allow(lost-edit): this History is only for scoring the past, and mustn't be saved.
    known.learn(position, event)
    if event is :ordered(_) {
      replayed.push(Replayed { position, outcome: known.score_newest(card).outcome })
    }
  }

  replayed
}

// The decision for the order at this position, from the log up to it.
pub spec fn decision_at(log: EventLog, position: Int, card: Scorecard) -> Decision? {
  scored(try history_after(log, position + 1), card)
}

// The History that has learned the log's first `count` events, and no others.
pub spec fn history_after(log: EventLog, count: Int) -> History? {
  if count <= 0 { return empty_history() }
  position = try Size.of(count - 1)
  learned(try history_after(log, count - 1), position, try log.row(position))
}

// These let a claim call History's code. To a proof, each is none if that code doesn't return.
fn empty_history() -> History? { History() }

fn learned(known: History, position: Position, event: Event) -> History? {
  var next = copy known
  next.learn(position, event)
  next
}

fn scored(known: History, card: Scorecard) -> Decision? { known.score_newest(card) }

// Whatever is logged after an order, it makes no difference to that order's decision.
pub proof fn future_is_ignored(a: EventLog, b: EventLog, position: Size, card: Scorecard) {
  require every at in 0..=position { a.row(at) == b.row(at) }
  claim decision_at(a, position, card) == decision_at(b, position, card)

  same_start_same_history(a, b, position + 1)
}

pub proof fn same_start_same_history(a: EventLog, b: EventLog, count: Int) {
  require every at in 0..count { a.row(at) == b.row(at) }
  claim identical(history_after(a, count), history_after(b, count))

  if count > 0 { same_start_same_history(a, b, count - 1) }
}
