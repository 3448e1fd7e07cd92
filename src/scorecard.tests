const card = Scorecard {
  name: "first",
  review_at: 30,
  decline_at: 70,
  rules: [
    Rule { name: "busy", measure: :orders, scope: :account, at_least: 3, points: 30 },
    Rule {
      name: "tiny",
      measure: :amount_cents,
      scope: :order,
      at_least: 1,
      at_most: 99,
      points: 40,
    },
    Rule { name: "one card", measure: :payment_tokens, scope: :address, at_most: 1, points: -1 },
  ],
}

test "a decision lists the rules that were met, with their values and points" {
  expect json.encode(card.decide([3, 100, 1]))
    == `{"outcome":"accept","score":29,"rules":[`
      + `{"name":"busy","value":3,"points":30},{"name":"one card","value":1,"points":-1}]}`
}

test "a score that reaches a threshold gets its outcome" {
  expect card.decide([2, 0, 2]).outcome is :accept
  expect card.decide([3, 0, 2]).outcome is :review
  expect card.decide([3, 99, 1]).outcome is :review
  expect card.decide([3, 1, 2]).outcome is :decline
}

test "a rule with nothing to measure isn't met" { expect card.decide([0, 0, none]).rules == [] }

fn is_valid(review_at: Int, decline_at: Int, bounds: [Str]) -> Bool {
  rules = bounds.map(bound => `{"name":"a","measure":"orders","scope":"order","points":1` + bound)
  text = "\{\"name\":\"a\",\"review_at\":{review_at},\"decline_at\":{decline_at},"
    + "\"rules\":[{rules.join(",")}]}"

  json.try_decode<Scorecard>(text) is not none
}

test "thresholds are above 0, and in order" {
  expect is_valid(1, 1, []) and not is_valid(0, 1, []) and not is_valid(2, 1, [])
}

test "a rule needs bounds that some value can meet" {
  expect is_valid(1, 2, [`,"at_least":2,"at_most":2}`])
  expect not is_valid(1, 2, [each(`}`, `,"at_least":3,"at_most":2}`, `,"at_most":-1}`)])
}

test "two rules can't have the same name" {
  expect not is_valid(1, 2, [`,"at_least":1}`, `,"at_least":2}`])
}
