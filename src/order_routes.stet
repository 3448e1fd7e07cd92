// The routes for orders.
import error
import format
import json { Json }
import server/http { Request, Response }
import server/verbs { Verbs }
import ./access { Checkout, Reviewer }
import ./events { Label, Order, Verdict }
import ./scorecard { Decision }
import ./state { database, Version }

pub fn add_routes(edit router: http.Router<Text>) {
  router.write("POST /orders", submit)
  router.write("PUT /orders/:id*/label", label)
}

data Answer { id: Text, scorecard: Version?, decision: format.Flat<Decision> }
Answer is Json { writes_null = true }

fn submit(checkout: Checkout, request: Request, order: Order) -> Response {
  database.write(request, checkout.caller, (state, tx) => {
    submitted = state.submit(order, tx.now)
    position = match submitted {
      :first(at) | :repeat(at) => at
      :id_taken => fail error.conflict("A different order has this id.", code: "id_taken")
    }

    case = state.case_at(position)
    answer = Answer { id: order.id, scorecard: case.version, decision: format.Flat(case.decision) }
    http.json_of(if submitted is :first(_) { 201 } else { 200 }, answer)
  })
}

data Finding is Json { verdict: Verdict }

fn label(reviewer: Reviewer, request: Request, id: http.WithSlashes, finding: Finding) -> Response {
  database.write(request, reviewer.caller, (state, tx) => {
    (position, _) = error.found(state.find_order(id.text))
    state.label(position, Label { verdict: finding.verdict, reviewer: tx.user_id, at: tx.now })
    http.json_of(200, state.case_at(position).label)
  })
}
