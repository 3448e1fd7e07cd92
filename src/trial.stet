// A trial counts what a scorecard would have caught and wrongly stopped. Today's labels say who was
// right, but they play no part in the scoring, which replay.stet does from the log alone.
import json { Json }
import server/http
import ./events { Verdict }
import ./replay { replay }
import ./scorecard { Outcome, Scorecard }
import ./state { State }

// Which orders to count, by when they came. Earlier ones are still history for these.
pub data Period is http.Query { from: Moment? = none, before: Moment? = none }

fn Period.has(self, at: Moment) -> Bool {
  (@from else at) <= at and not (@before is some(end) and at >= end)
}

pub data Outcomes { accept: Int, review: Int, decline: Int }

// An order is stopped if it's held for review or declined.
pub data Tally {
  caught: Int,
  missed: Int,
  wrongly_stopped: Int,
  fraudulent: Outcomes,
  honest: Outcomes,
  unlabeled: Outcomes,
}

// `actual` is what the checkout was really told about the same orders.
pub data Report is Json { orders: Int, trial: Tally, actual: Tally }

data Judged { outcome: Outcome, verdict: Verdict? }

pub fn run(state: State, card: Scorecard, period: Period) -> Report {
  var trial = List<Judged>(), actual = List<Judged>()
  for replayed in replay(state.log, card) {
    if not period.has(state.arrival_at(replayed.position).at) { continue }
    case = state.case_at(replayed.position)
    trial.push(Judged { outcome: replayed.outcome, verdict: case.label?.verdict })
    actual.push(Judged { outcome: case.decision.outcome, verdict: case.label?.verdict })
  }

  Report { orders: trial.size, trial: tally(trial), actual: tally(actual) }
}

fn tally(orders: [Judged]) -> Tally {
  Tally {
    caught: orders.count(it => it.verdict is some(:fraudulent) and it.outcome is not :accept),
    missed: orders.count(it => it.verdict is some(:fraudulent) and it.outcome is :accept),
    wrongly_stopped: orders.count(it => it.verdict is some(:honest) and it.outcome is not :accept),
    fraudulent: outcomes(orders, :fraudulent),
    honest: outcomes(orders, :honest),
    unlabeled: outcomes(orders, none),
  }
}

fn outcomes(orders: [Judged], verdict: Verdict?) -> Outcomes {
  Outcomes {
    accept: orders.count(it => it.verdict == verdict and it.outcome is :accept),
    review: orders.count(it => it.verdict == verdict and it.outcome is :review),
    decline: orders.count(it => it.verdict == verdict and it.outcome is :decline),
  }
}
