import sim
import ./events { Address, Id, Label, Order }
import ./scorecard { WindowSeconds }

// Adds an order for which the clock says `at`, counting from the start. Lockers and wallets are
// public.
fn History.buy(
  edit self,
  account: Id,
  at: Duration = 0s,
  address: Address? = none,
  token: Id? = none,
  cents: Cents = 100,
  previous: Outcome? = none,
  reading: Reading? = none,
) {
  position = @events_learned
  order = Order { id: "o{position}", account, amount_cents: cents, address, payment_token: token }
  public = PublicFields {
    address: address is some(text) and text.starts_with("Locker"),
    payment_token: token is some(text) and text.starts_with("wallet"),
  }

  @learn(
    position,
    :ordered(Arrival { order, at: Moment.from_seconds(1_800_000_000) + at, reading }),
    public,
    previous,
  )
}

fn History.label(edit self, order: Position, verdict: Verdict) {
  label = Label { verdict, reviewer: "rex", at: @last_arrival }
  @learn(@events_learned, :labeled(order, label), PublicFields {}, previous: none)
}

// What a rule measures for the newest order.
fn History.value(self, measure: Measure, scope: Scope, within: WindowSeconds? = none) -> Int? {
  rule = Rule { name: "any", measure, scope, within_seconds: within, at_least: 0, points: 1 }
  card = Scorecard { name: "card", review_at: 1, decline_at: 2, rules: [rule] }
  @score_newest(card).rules.first()?.value
}

test "a window has the newest order, and not one that's exactly as old as the window" {
  var history = History()
  history.buy("ann", at: 0s, cents: 1)
  history.buy("ann", at: 1ms, cents: 20)
  history.buy("bo", at: 30s, cents: 300)
  history.buy("ann", at: 60s, cents: 4000)
  expect history.value(:orders, :account, within: 60) == 2
  expect history.value(:amount_cents, :account, within: 60) == 4020
  expect history.value(:amount_cents, :account) == 4021
  expect history.value(:amount_cents, :order) == 4000
}

test "a detail counts once, for as long as its latest use is in the window" {
  var history = History()
  history.buy("ann", at: 0s, token: "visa")
  history.buy("ann", at: 0s, token: "amex")
  history.buy("ann", at: 50s, token: "visa")
  history.buy("ann", at: 90s, token: "gift")
  expect history.value(:payment_tokens, :account) == 3
  expect history.value(:payment_tokens, :account, within: 60) == 2
}

test "an address is the same however it's typed" {
  var history = History()
  history.buy("ann", address: "12 Rue d'Été, Paris")
  history.buy("bo", address: "1 2 Rue d'Été, Paris")
  history.buy("cy", address: " 12  RUE D'ÉTÉ\nparis.")
  expect history.value(:accounts, :address) == 2
}

test "a missing detail is shared with nobody" {
  var history = History()
  history.buy("ann")
  history.buy("bo")
  expect history.value(:orders, each(:address, :payment_token)) is none
  expect history.value(:addresses, each(:order, :account)) == 0
}

test "an account and a token that are spelled alike are unrelated" {
  var history = History()
  history.buy("x")
  history.buy("ann", token: "x")
  expect history.value(:orders, :payment_token) == 1
}

test "orders with no reading keep aging after a clock that ran far ahead is put right" {
  var history = History()
  history.buy("ann", at: 24h * 3650)
  history.buy("ann", at: 0s)
  expect history.value(:orders, :account, within: 60) == 2
  history.buy("ann", at: 60s)
  expect history.value(:orders, :account, within: 60) == 1
}

test "orders with readings age by those alone, even if the clock ran far ahead between them" {
  var history = History()
  history.buy("ann", at: 0s, reading: Reading { run: 1, ms: 0 })
  history.buy("ann", at: 24h * 3650, reading: Reading { run: 1, ms: 1 })
  expect history.value(:orders, :account, within: 60) == 2
  history.buy("ann", at: 0s, reading: Reading { run: 1, ms: 60_000 })
  expect history.value(:orders, :account, within: 60) == 2
}

test "accounts are linked through any number of shared details" {
  var history = History()
  history.buy("ann", address: "1 High St", token: "visa")
  history.buy("bo", address: "2 Low Rd", token: "visa")
  history.buy("stranger", address: "3 Far Way", token: "amex")
  history.buy("cy", address: "2 Low Rd")
  expect history.value(:accounts, :group) == 3
  expect history.value(:addresses, :group) == 2
  expect history.value(:accounts, :address) == 2
}

test "one order can join three groups, whose earlier orders keep their times" {
  var history = History()
  history.buy("ann", at: 0s, cents: 1)
  history.buy("bo", at: 0s, address: "2 Low Rd", cents: 20)
  history.buy("bo", at: 10s, token: "amex", cents: 300)
  history.buy("cy", at: 20s, token: "visa", cents: 4000)
  history.buy("ann", at: 65s, address: "2 Low Rd", token: "visa", cents: 50_000)
  expect history.value(:amount_cents, :group) == 54_321
  expect history.value(:amount_cents, :group, within: 60) == 54_300
  expect history.value(:payment_tokens, :group, within: 50) == 1
  expect history.value(:accounts, :group) == 3
}

test "accounts with no address or token aren't linked" {
  var history = History()
  history.buy("ann")
  history.buy("bo")
  expect history.value(:accounts, :group) == 1
}

test "an order counts under its latest label, which follows it into a larger group" {
  var history = History()
  history.buy("ann", token: "visa")
  history.buy("bo")
  history.buy("bo")
  history.label(0, :honest)
  history.label(0, :fraudulent)
  history.label(1, :honest)
  history.buy("bo", token: "visa")
  expect history.value(:fraudulent_orders, :group) == 1
  expect history.value(:honest_orders, :group) == 1
  expect history.value(:fraudulent_orders, :account) == 0
}

test "a window goes by when an order came, and not by when it was labeled" {
  var history = History()
  history.buy("ann", at: 0s)
  history.buy("ann", at: 100s)
  history.label(0, :fraudulent)
  history.buy("ann", at: 101s)
  expect history.value(:fraudulent_orders, :account, within: 60) == 0
  expect history.value(:fraudulent_orders, :account, within: 102) == 1
}

test "an order's outcome comes with the next event, and only a decline counts" {
  var history = History()
  history.buy("ann")
  for outcome in Outcome.all { history.buy("ann", previous: outcome) }
  expect history.entries.all().values().map(it => it.is_declined) == [false, false, true, false]
  expect history.value(:declined_orders, each(:account, :group)) == 1
  expect history.value(:declined_orders, :order) == 0
}

test "a declined order counts from when it came, whether its group is moved or annexed" {
  var history = History.moving_at_most(each(0, 2_000))
  history.buy("ann", at: 0s, token: "visa")
  history.buy("bo", at: 30s, previous: :decline)
  history.buy("bo", at: 30s, previous: :decline)
  history.buy("bo", at: 60s, token: "visa", previous: :review)
  expect history.value(:declined_orders, :group) == 2
  expect history.value(:declined_orders, :group, within: 60) == 1
  expect history.value(:declined_orders, :payment_token, within: 61) == 1
  expect history.value(:declined_orders, :address) is none
}

// Adds an order at each position, a second apart. Each has its own bit of the total.
fn History.buy_at(edit self, positions: [Int], account: fn(Int) -> Id) {
  for i, position in positions {
    @events_learned = Size(position)
    @buy(account(i), at: 1s * i, token: account(i), cents: 1 << i)
  }
}

test "an amount is exact wherever its window begins among the blocks" {
  var history = History()
  history.buy_at([0, 1, 1023, 1024, 1025, 2047, 2048, 9000, 9001, 20_480], _ => "ann")

  scope: Scope = each(:account, :group)
  for seconds in 1..=10 {
    expect history.value(:amount_cents, scope, within: seconds) == 1024 - (1024 >> seconds)
  }
}

test "a group's amount is exact among blocks of every size, whether it was moved or annexed" {
  edges = [1, 2, 7, 8, 9, 63, 64, 72, 511, 512, 1024].map(block => block * block_size)
  positions = edges.flat_map(edge => List.filled_by(3, i => edge - 1 + i))
  var history = History.moving_at_most(each(0, 2_000))
  history.buy_at(positions, i => "{i % 2}")

  // The order that links the two is the first of a block, or isn't.
  history.events_learned = each(1025 * block_size, 1536 * block_size, 2_000_001)
  count = positions.size
  history.buy("0", at: 1s * count, token: "1", cents: 1 << count)
  all = 2 << count
  for seconds in 1..=count + 1 {
    expect history.value(:amount_cents, :group, within: seconds) == all - (all >> seconds)
  }

  expect history.value(:amount_cents, :group) == all - 1
}

test "groups that are too large to move are still counted as one" {
  var history = History.moving_at_most(0)
  for account in ["ann", "bo", "cy", "cy", "cy", "cy", "di"] {
    history.buy(account, token: account)
  }

  history.buy("ann", token: "bo")
  history.buy("cy", token: "di")
  expect history.value(:orders, :group) == 6

  history.buy("bo", token: "di")
  history.label(1, :fraudulent)
  history.buy("ann")
  expect history.annexed_by.size() == 3
  expect history.value(:orders, :group) == 11 and history.value(:accounts, :group) == 4
  expect history.value(:fraudulent_orders, :group) == 1
}

test "a public detail links nobody, and meets no rule of its own scope" {
  var history = History()
  history.buy("ann", address: "Locker 7", token: "wallet")
  history.buy("bo", address: "Locker 7", token: "wallet")
  expect history.value(:orders, :group) == 1
  expect history.value(:orders, each(:address, :payment_token)) is none
}

test "an order with a public detail still counts for the rest, and so does the detail" {
  var history = History()
  history.buy("ann", address: "Locker 7", token: "visa")
  history.buy("bo", address: "Locker 7", token: "visa")
  history.buy("bo", address: "Locker 8", token: "visa")
  expect history.value(:orders, each(:group, :payment_token)) == 3
  expect history.value(:addresses, each(:account, :group, :payment_token)) == 2
  expect history.value(:addresses, :order) == 1
}

test "groups that join count a public detail once, from its latest use in either" {
  var history = History.moving_at_most(each(0, 2_000))
  (early, late) = each(("ann", "bo"), ("bo", "ann"))
  history.buy("ann", at: 0s, token: "visa")
  history.buy(early, at: 0s, address: "Locker 7")
  history.buy(late, at: 30s, address: "Locker 7")
  history.buy("bo", at: 60s, token: "visa")
  expect history.value(:addresses, :group) == 1
  expect history.value(:addresses, :group, within: 31) == 1
  expect history.value(:addresses, :group, within: 30) == 0

  history.buy(each("ann", "bo"), at: 60s, address: "Locker 7")
  expect history.value(:addresses, :group) == 1
}

test "a batch ends early if its events move many orders" {
  var log = EventLog()
  accounts = ["ann", "ann", "ann", "bo", "bo", "bo", "ann", "bo", "bo", "bo"]
  for position, account in accounts {
    // The order at 6 joins the two accounts, which moves three orders.
    token = if position == 6 { "bo" } else { account }
    order = Order { id: "o{position}", account, amount_cents: 1, payment_token: token }
    log.insert(position, :ordered(Arrival { order, at: Moment.epoch() }))
  }

  (cases, marks) = (Cases(), Marks())
  var history = History()
  for learned in [4, 7, 10, 10] {
    history.catch_up(Source { log, cases, marks, when: :now }, batch_size: 4)
    expect history.events_learned == learned
  }

  expect history.value(:orders, :group) == 10
}

// Ann's group is made of this many accounts that were too large to move. Each has an order in each
// of this many blocks.
fn joined_group(parts: Int, blocks: Int) -> History {
  var history = History.moving_at_most(0)
  for block in 0..blocks {
    history.events_learned = Size(block * block_size)
    for part in 0..parts { history.buy("{part}", at: 1s * block, token: "{part}") }
  }

  for part in 0..parts {
    history.buy("ann", at: 1s * blocks, address: "1 High St", token: "{part}")
  }

  history
}

// Each lookup in the store allocates, so this stands for the longest that such a rule takes.
fn History.most_work(self, measure: Measure, scope: Scope) -> Int {
  var most = 0
  windows: List<WindowSeconds?> = [none, 1, 7, 40, 100, 600]
  for within in windows {
    most = max(most, sim.bytes_allocated(() => _ = @value(measure, scope, within)))
  }

  most
}

// Both grow with the history, and an order that takes over a second is refused.
test "no rule's work is a group's parts multiplied by its blocks" {
  both = joined_group(parts: 10, blocks: 600)
  (wide, long) = (joined_group(parts: 10, blocks: 40), joined_group(parts: 1, blocks: 600))
  var too_slow = List<Text>()
  for measure in Measure.all {
    for scope in Scope.all {
      apart = wide.most_work(measure, scope) + long.most_work(measure, scope)
      if both.most_work(measure, scope) > 2 * apart { too_slow.push("{measure} of {scope}") }
    }
  }

  expect too_slow == []
}
