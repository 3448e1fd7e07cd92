// The routes for orders.
import error
import json { Json }
import server/http { Request, Response }
import server/verbs { Verbs }
import ./access { Checkout }
import ./events { Order }
import ./state { database }

pub fn add_routes(edit router: http.Router<Text>) { router.write("POST /orders", submit) }

data Answer is Json { id: Text }

fn submit(checkout: Checkout, request: Request, order: Order) -> Response {
  database.write(request, checkout.caller, (state, tx) => {
    status: u16 = match state.submit(order, tx.now) {
      :first(_) => 201
      :repeat(_) => 200
      :id_taken => fail error.conflict("A different order has this id.", code: "id_taken")
    }

    http.json_of(status, Answer { id: order.id })
  })
}
