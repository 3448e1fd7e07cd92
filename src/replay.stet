// Scores the past again. A new Scorer learns one event at a time, so when an order is scored,
// nothing that came after it has been read.
import ./events { Event, EventLog, Position }
import ./scorecard { Decision, Outcome, Scorecard }
import ./scorer { Scorer }

pub data Replayed { position: Position, outcome: Outcome }

pub fn replay(log: EventLog, card: Scorecard) -> List<Replayed> {
  // Every order is scored, once.
  claim result.map(it => it.position)
    == range_list(0, log.size()).filter(at => log.row(at) is some(:ordered(_)))

  // Each is scored from what was known when it came.
  claim every it in result { decision_at(log, it.position, card)?.outcome == it.outcome }

  var known = Scorer(card), replayed = List<Replayed>()
  for position in 0..log.size() {
    invariant scorer_after(log, position, card) is some(expected) and identical(known, expected)

    event = log.get(position) else panic("the log has no gaps")
    if known.learn(position, event) is some(decision) {
      replayed.push(Replayed { position, outcome: decision.outcome })
    }
  }

  replayed
}

// The decision for the order at this position, from the log up to it.
pub spec fn decision_at(log: EventLog, position: Position, card: Scorecard) -> Decision? {
  decided(try scorer_after(log, position, card), position, try log.row(position))
}

// The Scorer that has learned the log's first `count` events, and no others.
spec fn scorer_after(log: EventLog, count: Int, card: Scorecard) -> Scorer? {
  if count <= 0 { return new_scorer(card) }
  position = try Size.of(count - 1)
  learned(try scorer_after(log, count - 1, card), position, try log.row(position))
}

// These let a claim call the Scorer's code. To a proof, each is none if that code doesn't return.
fn new_scorer(card: Scorecard) -> Scorer? { Scorer(card) }

fn learned(known: Scorer, position: Position, event: Event) -> Scorer? {
  var next = copy known
  _ = next.learn(position, event)
  next
}

fn decided(known: Scorer, position: Position, event: Event) -> Decision? {
  var next = copy known
  next.learn(position, event)
}

// Whatever is logged after an order, it makes no difference to that order's decision.
pub proof fn future_is_ignored(a: EventLog, b: EventLog, position: Size, card: Scorecard) {
  require every at in 0..=position { a.row(at) == b.row(at) }
  claim decision_at(a, position, card) == decision_at(b, position, card)
}
