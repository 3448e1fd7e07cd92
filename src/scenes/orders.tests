// Taking orders, answering their repeats, and showing them.
import tasks
import server/scenarios { kill, start, wait }
import ./helpers {
  Few, activate, add_scorecard, client, expect_refused, ids_listed, label, submit, use_rules,
  with_server,
}
import ./rules { Rule, busy_account, linked_to_fraud }

with scenarios

test "orders are accepted until a scorecard is active, and count toward its rules" {
  with_server(() => {
    _ = add_scorecard([busy_account])
    expect submit("o1", "ann").body
      == `{"id":"o1","scorecard":null,"outcome":"accept","score":0,"rules":[]}`

    _ = activate(1)
    expect submit("o2", "ann").body
      == `{"id":"o2","scorecard":1,"outcome":"review","score":30,`
        + `"rules":[{"name":"busy","value":2,"points":30}]}`

    wait(1h)
    expect submit("o3", "ann").text_at("outcome") == "accept"
  })
}

test "orders that arrive together each count those before them" {
  with_server(() => {
    use_rules([busy_account])
    _ = submit("first", "ann")
    replies = simulate(only: [], () => tasks.map_index(3, i => submit("o{i}", "ann")))
    expect replies.map(reply => reply.int_at("rules.0.value")).sorted() == [2, 3, 4]
  })
}

test "an order that's sent again gets the first answer and raises no count, even after a crash" {
  with_server(() => {
    use_rules([busy_account])
    _ = submit("o1", "ann")
    first = submit("o2", "ann")
    expect first.status() == 201

    kill()
    start([])
    use_rules([Rule { ..busy_account, points: 70 }])
    again = submit("o2", "ann")
    expect again.status() == 200 and again.body == first.body
    expect submit("o3", "ann").int_at("rules.0.value") == 3
  })
}

test "of several copies of an order that arrive together, one is the first" {
  with_server(() => {
    statuses = simulate(only: [], () => tasks.map_index(3, _ => submit("o1", "ann").status()))
    expect statuses.sorted() == [200, 200, 201]
  })
}

// This runs many times, each with a different crash, power loss or disk fault.
test "whatever fails, an answer stands, and a retry doesn't count twice" {
  with_server(() => {
    use_rules([busy_account])
    replies = simulate(() => tasks.map_index(3, i => submit("o{i}", "ann")))
    for i, reply in replies {
      again = submit("o{i}", "ann")
      expect again.status() == 200 or again.status() == 201
      if reply.end is :status(201) { expect again.status() == 200 and again.body == reply.body }
    }

    expect submit("last", "ann").int_at("rules.0.value") == 4
  })
}

test "a different order can't take an id that's in use" {
  with_server(() => {
    use_rules([busy_account])
    _ = submit("o1", "ann")
    expect submit("o1", "ann", cents: 501).status() == 409
    expect submit("o1", "bo").text_at("error") == "id_taken"
    expect submit("o2", "ann").int_at("rules.0.value") == 2
  })
}

test "an idempotency key can't get a new order refused, or pass a repeat off as new" {
  with_server(() => {
    expect submit("o1", "ann", key: "cart-7").status() == 201
    expect submit("o2", "ann", key: "cart-7").status() == 201
    expect submit("o1", "ann", key: "cart-7").status() == 200
  })
}

data Attempt { id: Few, cents: Few, key: Few }

// No key, a usual one, and one that the store would refuse.
const keys: List<Text> = ["", "cart-7", `""`]

test "an order's answer goes by its id and what it says, whatever key comes with it" (
  attempts: List<Attempt>,
) {
  with_server(() => {
    use_rules([busy_account])
    var firsts = Map<Few, (Few, Text)>()
    for attempt in attempts {
      reply = submit("o{attempt.id}", "ann", cents: attempt.cents, key: keys[attempt.key])
      match firsts.get(attempt.id) {
        none => {
          expect reply.status() == 201
          firsts[attempt.id] = (attempt.cents, reply.body)
        }
        some((cents, body)) if cents == attempt.cents => {
          expect reply.status() == 200 and reply.body == body
        }
        some(_) => expect reply.status() == 409 and reply.text_at("error") == "id_taken"
      }
    }
  })
}

test "a malformed order is refused" {
  with_server(() => {
    body = each(
      `{"id":"","account":"ann","amount_cents":1}`,
      `{"id":"o1","amount_cents":1}`,
      `{"id":"o1","account":"ann","amount_cents":-1}`,
      `{"id":"o1","account":"ann","amount_cents":100000000001}`,
      `{"id":"o1","account":"ann","amount_cents":1,"address":" "}`,
      `{"id":"o1","account":"ann","amount_cents":1,"address":"., -"}`,
      `{"id":"o1","account":"ann","amount_cents":1,"payment_token":""}`,
      `{"id":"o1","account":"ann","amount_cents":1,"received_at":"2020-01-01T00:00:00Z"}`,
    )

    expect client("shop").post("/orders", body).status() == 400
  })
}

test "an id that no path could name is refused" {
  with_server(() => {
    for id in ["..", ".", "a/../b", `a\.`, "..;a", "a\nb", "a\u{0}"] {
      expect submit(id, "ann").status() == 400
    }
  })
}

test "an id has up to 200 bytes, and may have a control character that's not in ASCII" {
  with_server(() => {
    expect submit("é".repeat(100), "ann").status() == 201
    expect_refused(submit("é".repeat(100) + "x", "ann"), "id")
    expect_refused(submit("a\u{7f}", "ann"), "id")
    expect submit("a\u{9f}", "ann").status() == 201
  })
}

test "an order for nothing is taken" {
  with_server(() => { expect submit("o1", "ann", cents: 0).status() == 201 })
}

test "a reviewer sees an order as it was sent, with its decision and its label" {
  with_server(() => {
    use_rules([busy_account])
    _ = submit("o1", "ann")
    answer = submit("a/2", "ann", address: "1 High St.", cents: 7)
    _ = label("a/2", "honest")

    shown = client("rex").get("/orders/a%2F2")
    expect shown.text_at("address") == "1 High St." and shown.int_at("amount_cents") == 7
    expect shown.text_at("received_at").starts_with("2027-03-01T09:00")
    expect shown.json_at("rules") == answer.json_at("rules") and shown.int_at("score") == 30
    expect shown.text_at("label.verdict") == "honest"
    expect client("rex").get("/orders/o1").json_at("label") == "null"
    expect client("rex").get("/orders/o3").status() == 404
  })
}

test "orders are listed in pages, newest first, and from the start if `from` isn't a cursor" {
  with_server(() => {
    for n in 1..=51 { _ = submit("o{n}", "ann") }
    newest_first = List.filled_by(51, i => "o{51 - i}")
    expect ids_listed("/orders") == newest_first[..50]

    first = client("rex").get("/orders")
    last = "/orders?from={first.text_at("next")}"
    expect ids_listed(last) == ["o1"] and client("rex").get(last).json_at("next") == "null"
    for other in ["junk", "2099-01-01T00:00:00Z"] {
      expect client("rex").get("/orders?from={other}").body == first.body
    }

    expect ids_listed("/orders?limit=200") == newest_first
    for limit in [0, 201] {
      expect_refused(client("rex").get("/orders?limit={limit}"), "limit")
    }
  })
}

test "the queue has the held orders, oldest first, until they're labeled" {
  with_server(() => {
    use_rules([busy_account, linked_to_fraud])
    for id in ["accepted", "held-1", "held-2", "held-3"] { _ = submit(id, "ann") }
    _ = label("held-2", "fraudulent")
    _ = submit("declined", "ann")
    expect ids_listed("/review-queue") == ["held-1", "held-3"]
    expect ids_listed("/orders?limit=3") == ["declined", "held-3", "held-2"]

    next = client("rex").get("/review-queue?limit=1").text_at("next")
    _ = label("held-1", "honest")
    expect ids_listed("/review-queue?from={next}") == ["held-3"]
  })
}
