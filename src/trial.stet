// A trial counts what a scorecard would have caught and wrongly stopped. Today's labels say who was
// right, but they play no part in the scoring, which replay.stet does from the log alone.
import error
import json { Json }
import server/http
import ./events { Verdict }
import ./replay { outcome_at, replay }
import ./scorecard { Outcome, Scorecard }
import ./state { Case, State, Version }

// Which orders to count, by when they came. Earlier ones are still history for these.
pub data Period { from: Moment? = none, before: Moment? = none }

// An empty time is refused, or a script whose date is missing would get all of history.
pub Period is http.Query { null_is_none = false }

fn Period.has(self, at: Moment) -> Bool {
  (@from else at) <= at and not (@before is some(end) and at >= end)
}

pub data Outcomes { accept: Int, review: Int, decline: Int }

// An order is stopped if it's held for review or declined.
pub data Tally {
  caught: Int,
  missed: Int,
  wrongly_stopped: Int,
  fraudulent: Outcomes,
  honest: Outcomes,
  unlabeled: Outcomes,
}

// `actual` is what the checkout was really told about the same orders.
pub data Report is Json { orders: Int, trial: Tally, actual: Tally }

data Judged { outcome: Outcome, verdict: Verdict? }

pub fn run_saved(state: State, version: Version, period: Period) -> Report {
  claim if state.scorecards.row(version) is some(card) {
    succeeds and result.is_right_for(state, card, period)
  } else {
    fails error.Error { status: 404, .. }
  }

  run(state, error.found(state.scorecards.get(version)), period)
}

pub fn run(state: State, card: Scorecard, period: Period) -> Report {
  claim result.is_right_for(state, card, period)

  // No order is lost between the columns, or is in two of them.
  claim result.trial.total() == result.orders and result.actual.total() == result.orders

  var trial = List<Judged>(), actual = List<Judged>()
  orders = replay(state.log, card)
  for done, replayed in orders {
    spec counted = in_period(state, orders[..done].map(it => it.position), period)

    invariant trial == counted.map(at => tried(state, card, at))
    invariant actual == counted.map(at => told(state, at))

    if not period.has(state.arrival_at(replayed.position).at) { continue }
    case = state.case_at(replayed.position)
    trial.push(Judged { outcome: replayed.outcome, verdict: case.label?.verdict })
    actual.push(Judged { outcome: case.decision.outcome, verdict: case.label?.verdict })
  }

  Report { orders: trial.size, trial: tally(trial), actual: tally(actual) }
}

fn tally(orders: [Judged]) -> Tally {
  claim result.counts(orders) and result.total() == orders.size

  Tally {
    caught: orders.count(it => it.verdict is some(:fraudulent) and it.outcome is not :accept),
    missed: orders.count(it => it.verdict is some(:fraudulent) and it.outcome is :accept),
    wrongly_stopped: orders.count(it => it.verdict is some(:honest) and it.outcome is not :accept),
    fraudulent: outcomes(orders, :fraudulent),
    honest: outcomes(orders, :honest),
    unlabeled: outcomes(orders, none),
  }
}

fn outcomes(orders: [Judged], verdict: Verdict?) -> Outcomes {
  Outcomes {
    accept: orders.count(it => it.verdict == verdict and it.outcome is :accept),
    review: orders.count(it => it.verdict == verdict and it.outcome is :review),
    decline: orders.count(it => it.verdict == verdict and it.outcome is :decline),
  }
}

// The report counts each order of the period once, under its outcome and today's label.
pub spec fn Report.is_right_for(self, state: State, card: Scorecard, period: Period) -> Bool {
  orders = range_list(0, state.log.size()).filter(at => state.log.row(at) is some(:ordered(_)))
  counted = in_period(state, orders, period)
  @orders == counted.size
    and @trial.counts(counted.map(at => tried(state, card, at)))
    and @actual.counts(counted.map(at => told(state, at)))
}

spec fn in_period(state: State, orders: [Int], period: Period) -> [Int] {
  orders.filter(at => came_in(state, at, period))
}

spec fn came_in(state: State, at: Int, period: Period) -> Bool {
  position = Size.of(at) else return false
  some(:ordered(arrival)) = state.log.row(position) else return false
  (if period.from is some(from) { arrival.at >= from })
    and if period.before is some(before) { arrival.at < before }
}

spec fn case_of(state: State, at: Int) -> Case? { state.cases.row(try Size.of(at)) }

spec fn tried(state: State, card: Scorecard, at: Int) -> Judged {
  Judged { outcome: outcome_at(state.log, at, card), verdict: case_of(state, at)?.label?.verdict }
}

// `run` panics if an order has no case, so the default is never used.
spec fn told(state: State, at: Int) -> Judged {
  case = case_of(state, at)
  Judged { outcome: case?.decision.outcome else :accept, verdict: case?.label?.verdict }
}

spec fn Tally.counts(self, orders: [Judged]) -> Bool {
  @fraudulent.counts(orders, :fraudulent)
    and @honest.counts(orders, :honest)
    and @unlabeled.counts(orders, none)
    and @caught == @fraudulent.review + @fraudulent.decline
    and @missed == @fraudulent.accept
    and @wrongly_stopped == @honest.review + @honest.decline
}

spec fn Outcomes.counts(self, orders: [Judged], verdict: Verdict?) -> Bool {
  @accept == orders.count_of(Judged { outcome: :accept, verdict })
    and @review == orders.count_of(Judged { outcome: :review, verdict })
    and @decline == orders.count_of(Judged { outcome: :decline, verdict })
}

pub spec fn Tally.total(self) -> Int { @fraudulent.total() + @honest.total() + @unlabeled.total() }
spec fn Outcomes.total(self) -> Int { @accept + @review + @decline }
