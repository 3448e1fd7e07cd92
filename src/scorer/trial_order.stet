// What a Scorer keeps of each order, and what each rule asks of it.
part of scorer

// An order as a Scorer keeps it, with a number for each of its details.
data TrialOrder {
  position: Position,
  elapsed_ms: Int,
  cents: Cents,
  account: Subject,
  address: Subject?,
  payment_token: Subject?,
  verdict: Verdict? = none,
  is_declined: Bool = false,  // By this scorecard, whatever the checkout was told.

  // This says what's public now, and not what was when the order came.
  public: PublicFields = PublicFields {},
}

fn TrialOrder.take_marks(edit self, public: Set<Subject>) {
  @public = PublicFields {
    address: @address is some(address) and public.has(address),
    payment_token: @payment_token is some(token) and public.has(token),
  }
}

fn TrialOrder.linking_address(self) -> Subject? {
  if @public.address { none } else { @address }
}

fn TrialOrder.linking_token(self) -> Subject? {
  if @public.payment_token { none } else { @payment_token }
}

// The orders of a public address or token are still totaled, for when its mark is taken off.
fn TrialOrder.is_public_in(self, scope: Scope) -> Bool {
  (scope is :address and @public.address) or (scope is :payment_token and @public.payment_token)
}

// The detail that this rule counts in `Window.public_uses`, if any.
fn TrialOrder.public_detail(self, scope: Scope, measure: Measure) -> Subject? {
  match (scope, measure) {
    (:group, :addresses) if @public.address => @address
    (:group, :payment_tokens) if @public.payment_token => @payment_token
    else => none
  }
}

// What the order shares with others in this scope, if anything.
fn TrialOrder.subject(self, scope: Scope, groups: Groups) -> Subject? {
  claim result == @subject_in(scope, groups)

  match scope {
    :order => none
    :account => @account
    :address => @address
    :payment_token => @payment_token
    :group => groups.of(@account)
  }
}

// The detail that this measure counts once, however many orders have it.
fn TrialOrder.detail(self, measure: Measure) -> Subject? {
  match measure {
    :accounts => @account
    :addresses => @address
    :payment_tokens => @payment_token
    :orders | :amount_cents | :honest_orders | :fraudulent_orders | :declined_orders => none
  }
}

// What the order comes to by itself.
fn TrialOrder.weight(self, measure: Measure) -> Int {
  match measure {
    :orders => 1
    :amount_cents => @cents
    :accounts | :addresses | :payment_tokens => if @detail(measure) is none { 0 } else { 1 }
    :honest_orders => if @verdict is some(:honest) { 1 } else { 0 }
    :fraudulent_orders => if @verdict is some(:fraudulent) { 1 } else { 0 }
    :declined_orders => if @is_declined { 1 } else { 0 }
  }
}
