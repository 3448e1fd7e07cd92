// These tests run the real server on a simulated network, disk and clock.
import json
import tasks
import server/scenarios { Reply, TestClient, anonymous, as_user, kill, start, stored_rows }

with scenarios

fn with_server(scene: fn()) {
  scenarios.run(main, settings: ["CHECKOUT_TOKENS=shop:shop-secret-0123456789"], scene)
}

fn client(name: Str) -> TestClient {
  as_user(name).with_header("authorization", "Bearer {name}-secret-0123456789")
}

fn submit(id: Str, account: Str = "ann", cents: Int = 500) -> Reply {
  order = json.object().put("id", id).put("account", account).put("amount_cents", cents)
  client("shop").post("/orders", order.finish())
}

test "an order that's sent again gets the first answer, even after a crash" {
  with_server(() => {
    first = submit("o1")
    expect first.status() == 201

    kill()
    start([])
    again = submit("o1")
    expect again.status() == 200 and again.body == first.body
  })
}

test "a different order can't take an id that's in use" {
  with_server(() => {
    _ = submit("o1")
    expect submit("o1", cents: 501).status() == 409
    expect submit("o1", account: "bo").text_at("error") == "id_taken"
  })
}

test "of several copies of an order that arrive together, one is the first" {
  with_server(() => {
    statuses = simulate(only: [], () => tasks.map_index(3, _ => submit("o1").status()))
    expect statuses.sorted() == [200, 200, 201]
  })
}

test "a malformed order is refused" {
  with_server(() => {
    body = each(
      `{"id":"","account":"ann","amount_cents":1}`,
      `{"id":"o1","amount_cents":1}`,
      `{"id":"o1","account":"ann","amount_cents":-1}`,
      `{"id":"o1","account":"ann","amount_cents":100000000001}`,
      `{"id":"o1","account":"ann","amount_cents":1,"address":" "}`,
      `{"id":"o1","account":"ann","amount_cents":1,"payment_token":""}`,
      `{"id":"o1","account":"ann","amount_cents":1,"received_at":"2020-01-01T00:00:00Z"}`,
    )

    expect client("shop").post("/orders", body).status() == 400
  })
}

test "a stranger can't submit an order" {
  with_server(() => {
    expect each(anonymous(), client("eve")).post("/orders", "\{}").status() == 401
  })
}
