// A scorecard is a list of weighted rules. This module turns what they measure into a decision.
import json { Json }
import server/store

// Which orders a rule looks at: the one being scored, or all that share something with it. A
// group is all the accounts that are linked by shared addresses and tokens, in any number of steps.
pub type Scope = order | account | address | payment_token | group

// What a rule counts in those orders. Accounts, addresses and tokens count once each.
pub type Measure =
  | orders
  | amount_cents
  | accounts
  | addresses
  | payment_tokens
  | honest_orders
  | fraudulent_orders
  | declined_orders

pub type Name = Text
  where it.size <= 200 and not it.is_blank(), "must have a word in it, and at most 200 bytes"

pub type Points = Int where -1_000_000 <= it <= 1_000_000
pub type Bound = Int where it >= 0

// Up to a hundred years.
pub type WindowSeconds = Int where 1 <= it <= 3_155_760_000

pub data Rule is Json {
  name: Name,
  measure: Measure,
  scope: Scope,
  within_seconds: WindowSeconds? = none,  // With none, the rule looks at all of history.
  at_least: Bound? = none,
  at_most: Bound? = none,
  points: Points,
} where has_range(at_least, at_most), "needs at_least or at_most, and at_least can't be the larger"

fn has_range(at_least: Bound?, at_most: Bound?) -> Bool {
  match (at_least, at_most) {
    (none, none) => false
    (some(least), some(most)) => least <= most
    else => true
  }
}

pub type Rules = List<Rule>
  where it.size <= 100 and has_distinct_names(it),
    "must be at most 100 rules, each with its own name"

fn has_distinct_names(rules: [Rule]) -> Bool {
  rules.all(rule => rules.count(other => other.name == rule.name) == 1)
}

// It's above 0, so that an order is only ever stopped for a reason that can be listed.
pub type Threshold = Int where it >= 1

pub data Scorecard is Json { name: Name, review_at: Threshold, decline_at: Threshold, rules: Rules }
  where review_at <= decline_at, "review_at can't be above decline_at"

// What's used until a scorecard is activated. It has no rules, so it accepts every order.
pub const blank = Scorecard { name: "blank", review_at: 1, decline_at: 1, rules: [] }

pub type Outcome = accept | review | decline

// A rule that an order met, and the value that met it.
pub data Hit { name: Name, value: Int, points: Points }

pub type Decision {
  pub readonly outcome: Outcome,
  pub readonly score: Int,
  pub readonly rules: List<Hit>,
}
  // The listed points add up to the score.
  claim @score == @rules.sum(hit => hit.points)

  // An order is never stopped unless a listed rule counts against it.
  claim @outcome is :accept or @rules.any(hit => hit.points > 0)

pub Decision is Json
pub Decision is store.Row

// `values` has what each rule measured. It's none if the order lacks what the rule is about, such
// as an address.
pub fn Scorecard.decide(self, values: [Int?]) -> Decision {
  require values.size == @rules.size

  claim result.rules == hits_among(@rules, values, @rules.size)
  claim result.score == range_list(0, @rules.size).sum(i => points_for(@rules[i], values[i]))
  claim (result.outcome is :accept) == (result.score < @review_at)
  claim (result.outcome is :decline) == (result.score >= @decline_at)

  var hits = List<Hit>(), score = 0
  for index, rule in @rules {
    if values[index] is some(value) and rule.is_met_by(value) {
      hits.push(Hit { name: rule.name, value, points: rule.points })
      score += rule.points
    }
  }

  Decision { outcome: @outcome_for(score), score, rules: hits }
}

fn Rule.is_met_by(self, value: Int) -> Bool {
  if @at_least is some(least) and value < least { return false }
  if @at_most is some(most) and value > most { return false }
  true
}

fn Scorecard.outcome_for(self, score: Int) -> Outcome {
  if score >= @decline_at { :decline } else if score >= @review_at { :review } else { :accept }
}

pub spec fn points_for(rule: Rule, measured: Int?) -> Int {
  value = measured else return 0
  if (rule.at_least else value) <= value <= (rule.at_most else value) { rule.points } else { 0 }
}

// Those of the first `count` rules whose value is within their bounds.
spec fn hits_among(rules: [Rule], values: [Int?], count: Int) -> [Hit] {
  if not (0 < count <= min(rules.size, values.size)) { return [] }
  earlier = hits_among(rules, values, count - 1)
  rule = rules[count - 1]
  value = values[count - 1] else return earlier
  is_within = (rule.at_least else value) <= value <= (rule.at_most else value)
  if is_within {
    earlier + [Hit { name: rule.name, value, points: rule.points }]
  } else {
    earlier
  }
}
