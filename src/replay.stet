// Scores the past again. A new Scorer learns one event at a time, so when an order is scored,
// nothing that came after it has been read.
part proofs/declines

import ./events { Arrival, EventLog, Position }
import ./measures {
  Past, Public, is_counted, known_after, measure_of, next_order, outcome_of, public_after, value_of,
  with_event,
}
import ./scorecard { Measure, Outcome, Rule, Scorecard }
import ./scorer { Scorer }

pub data Replayed { position: Position, outcome: Outcome }

pub fn replay(log: EventLog, card: Scorecard) -> List<Replayed> {
  // Every order is scored, once.
  claim result.map(it => it.position)
    == range_list(0, log.size()).filter(at => log.row(at) is some(:ordered(_)))

  // Each is scored from what was known when it came.
  claim every it in result { it.outcome == outcome_at(log, it.position, card) }

  var scorer = Scorer(card), replayed = List<Replayed>()
  for position in 0..log.size() {
    invariant scorer.is_right()
      and scorer.card == card
      and scorer.known == known_after(log, position, card)
      and identical(scorer.known_public, public_after(log, position))

    event = log.get(position) else panic("the log has no gaps")
    if scorer.learn(position, event) is some(decision) {
      replayed.push(Replayed { position, outcome: decision.outcome })
    }
  }

  replayed
}

// The outcome for the order at this position, from the log up to it and the outcomes that this
// scorecard gives the orders before it. It's only asked about orders, so the defaults are never
// used.
pub spec fn outcome_at(log: EventLog, position: Int, card: Scorecard) -> Outcome {
  at = Size.of(position) else return :accept
  event = log.row(at) else return :accept
  orders = with_event(known_after(log, at, card), at, event)
  outcome_of(card, orders, public_after(log, at + 1))
}

// Whatever is logged after an order, it makes no difference to that order's outcome.
pub proof fn future_is_ignored(a: EventLog, b: EventLog, position: Size, card: Scorecard) {
  require every at in 0..=position { a.row(at) == b.row(at) }
  claim outcome_at(a, position, card) == outcome_at(b, position, card)
}
