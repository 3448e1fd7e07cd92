// The routes for orders.
import error
import format
import json { Json }
import settings
import server/http { Request, Response }
import server/rules
import server/verbs { Verbs }
import ./access { Checkout, Reader, Reviewer }
import ./events { DetailKind, Label, Order, Position, Verdict }
import ./health
import ./paging { Page, PageQuery }
import ./scorecard { Decision }
import ./state { Case, database, State, Version }
import ./stopwatch { Reading, Stopwatch }

pub fn add_routes(edit router: http.Router<Text>) {
  router.write("POST /orders", submit)
  router.read("GET /orders", list)
  router.read("GET /orders/:id*", show)
  router.read("GET /review-queue", list_awaiting_review)
  router.write("PUT /orders/:id*/label", label)
}

data Answer { id: Text, scorecard: Version?, decision: format.Flat<Decision> }
Answer is Json { writes_null = true }

fn submit(checkout: Checkout, request: Request, order: Order) -> Response {
  // An order's id already tells a repeat, and the store's own check of keys can refuse a new order.
  caller = rules.caller(checkout.caller).ignore_idempotency_key()
  stopwatch = settings.Given<Stopwatch>.get()

  // It's read inside the change, so that the readings are in the order of the log.
  database.write(request, caller, (state, tx) => {
    take_order(edit state, order, tx.now, stopwatch.reading())
  }) catch why {
    health.note_refusal(why)
    fail why
  }
}

fn take_order(edit state: State, order: Order, now: Moment, reading: Reading) -> Response {
  // An order with a new id is taken, and is told the decision that's saved for it.
  claim if not (old state).has_order(order.id) and not order.has_blank() {
    succeeds and tells(result, 201, order, state.cases.row(old state.log.size()))
  }

  // If it has a blank detail it's refused, and nothing is stored.
  claim if not (old state).has_order(order.id) and order.has_blank() {
    fails error.Error { status: 400, .. } and identical(state, old state)
  }

  // A repeat is told that same decision, which State.rules keeps from ever changing. A different
  // order with that id is refused.
  claim every at: Position {
    if (old state).log.row(at) is some(:ordered(first)) and first.order.id == order.id {
      if first.order == order {
        succeeds and tells(result, 200, order, (old state).cases.row(at))
      } else {
        fails error.Error { status: 409, .. }
      }
    }
  }

  claim if (old state).has_order(order.id) { identical(state, old state) }

  match state.submit(order, now, reading) {
    :first(at) => reply(201, order, state.case_at(at))
    :repeat(at) => reply(200, order, state.case_at(at))
    :id_taken => fail error.conflict("A different order has this id.", code: "id_taken")
    :blank(kind) => fail error.with_field(error.bad_request("{why_blank(kind)}"), kind.name)
  }
}

table why_blank(kind: DetailKind) -> Literal {
  :account or :payment_token => "must have more than spacing and invisible characters"
  :address                   => "must have a visible letter or a digit"
}

fn reply(status: http.Success, order: Order, case: Case) -> Response {
  answer = Answer { id: order.id, scorecard: case.version, decision: format.Flat(case.decision) }
  http.json_of(status, answer)
}

// The reply is made from the order's id, the scorecard and the decision alone.
spec fn tells(sent: Response, status: http.Success, order: Order, saved: Case?) -> Bool {
  case = saved else return false
  answer = Answer { id: order.id, scorecard: case.version, decision: format.Flat(case.decision) }
  identical(sent, http.json_of(status, answer))
}

data OrderView {
  order: format.Flat<Order>,
  received_at: Moment,
  scorecard: Version?,
  decision: format.Flat<Decision>,
  label: Label?,
}

OrderView is Json { writes_null = true }

fn view(state: State, position: Position, case: Case) -> OrderView {
  arrival = state.arrival_at(position)
  OrderView {
    order: format.Flat(arrival.order),
    received_at: arrival.at,
    scorecard: case.version,
    decision: format.Flat(case.decision),
    label: case.label,
  }
}

fn show(_: Reader, request: Request, id: http.WithSlashes) -> OrderView {
  database.read(request, state => {
    (position, _) = error.found(state.find_order(id.text))
    view(state, position, state.case_at(position))
  })
}

fn list(_: Reader, request: Request, query: PageQuery) -> Page<OrderView> {
  database.read(request, state => {
    newest_first = state.cases.all().reversed()
    page = newest_first.page(query.from, query.limit, (at, case) => some(view(state, at, case)))
    Page { items: page.items, next: page.next }
  })
}

fn list_awaiting_review(_: Reader, request: Request, query: PageQuery) -> Page<OrderView> {
  database.read(request, state => {
    oldest_first = state.cases.all_by(it => it.awaiting_review)
    page = oldest_first.page(query.from, query.limit, (at, case) => some(view(state, at, case)))
    Page { items: page.items, next: page.next }
  })
}

data Finding is Json { verdict: Verdict }

fn label(reviewer: Reviewer, request: Request, id: http.WithSlashes, finding: Finding) -> Response {
  database.write(request, reviewer.caller, (state, tx) => {
    (position, _) = error.found(state.find_order(id.text))
    state.label(position, Label { verdict: finding.verdict, reviewer: tx.user_id, at: tx.now })
    http.json_of(200, state.case_at(position).label)
  })
}
