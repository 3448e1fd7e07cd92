// Labeling orders as honest or fraudulent.
import server/scenarios { kill, start }
import ./helpers { label, submit, use_rules, with_server }
import ./rules { linked_to_fraud }

with scenarios

test "a label counts against later orders, until it's corrected" {
  with_server(() => {
    use_rules([linked_to_fraud])
    first = submit("o1", "ann")
    expect label("o1", "fraudulent").text_at("reviewer") == "rex"
    expect label("o1", "fraudulent", "rae").text_at("reviewer") == "rex"
    expect submit("o1", "ann").body == first.body

    kill()
    start([])
    second = submit("o2", "ann")
    expect second.text_at("outcome") == "decline" and second.int_at("rules.0.value") == 1
    expect label("o1", "honest", "rae").text_at("reviewer") == "rae"
    expect submit("o3", "ann").text_at("outcome") == "accept"
  })
}

test "a label needs an order and a verdict" {
  with_server(() => {
    expect label("o1", "honest").status() == 404
    _ = submit("o1", "ann")
    expect label("o1", "unsure").status() == 400
  })
}

test "an order whose id needs escaping can be labeled" {
  with_server(() => {
    for id in [
      "2027/#1?",
      "é +%",
      `a\b`,
      "/",
      "a//b",
      "...",
      "%2e%2e",
      "%00",
      " ",
      "a;b",
      "\u{85}",
    ] {
      expect submit(id, "ann").status() == 201 and label(id, "honest").status() == 200
    }
  })
}
