// The rules that several subjects' scenes use.
import json { Json }

// A rule as an analyst sends it. It isn't the server's own type, so a change to the API shows here.
pub data Rule is Json {
  name: Text,
  measure: Text,
  scope: Text,
  within_seconds: Int? = none,
  at_least: Int? = none,
  at_most: Int? = none,
  points: Int,
}

pub const busy_account = Rule {
  name: "busy",
  measure: "orders",
  scope: "account",
  within_seconds: 3_600,
  at_least: 2,
  points: 30,
}

pub const linked_to_fraud = Rule {
  name: "linked to fraud",
  measure: "fraudulent_orders",
  scope: "group",
  at_least: 1,
  points: 70,
}

pub const shared_address = Rule {
  name: "shared address",
  measure: "accounts",
  scope: "address",
  at_least: 2,
  points: 40,
}

pub const address_rules: List<Rule> = [shared_address, linked_to_fraud]

pub const locker_rules: List<Rule> = [
  shared_address,
  Rule {
    name: "shared card",
    measure: "accounts",
    scope: "payment_token",
    at_least: 2,
    points: 30,
  },
  linked_to_fraud,
  Rule { name: "accounts", measure: "accounts", scope: "group", at_least: 1, points: 1 },
  Rule { name: "addresses", measure: "addresses", scope: "group", at_least: 1, points: 1 },
]

// What `locker_rules` make of an order that has one address, and is linked to nobody.
pub const alone = "accept 2, accounts 1, addresses 1"

pub const large = Rule {
  name: "large",
  measure: "amount_cents",
  scope: "order",
  at_least: 50_000,
  points: 70,
}

pub const retry = Rule {
  name: "retry",
  measure: "declined_orders",
  scope: "account",
  within_seconds: 3_600,
  at_least: 1,
  points: 30,
}

pub const retry_rules: List<Rule> = [
  large,
  retry,
  Rule { name: "address", measure: "declined_orders", scope: "address", at_least: 1, points: 5 },
  Rule { name: "ring", measure: "declined_orders", scope: "group", at_least: 2, points: 40 },
]
