// Who may do what. Each job has its own list of tokens, and no job includes another.
import error
import settings
import server/auth
import server/config
import server/http { SignedIn }
import server/verbs { NoDatabase }

const checkout_role = 1
const analyst_role = 2
const reviewer_role = 3

pub type Credentials { checkouts: config.Tokens, analysts: config.Tokens, reviewers: config.Tokens }

const shared_token = "has a token that's also in another list"

pub fn Credentials.from_env() -> Credentials {
  checkouts = config.tokens_from_env("CHECKOUT_TOKENS")
  analysts = config.tokens_from_env("ANALYST_TOKENS")
  reviewers = config.tokens_from_env("REVIEWER_TOKENS")
  if analysts.overlaps(checkouts) { fail settings.invalid("ANALYST_TOKENS", shared_token) }
  if reviewers.overlaps(checkouts) or reviewers.overlaps(analysts) {
    fail settings.invalid("REVIEWER_TOKENS", shared_token)
  }

  Credentials { checkouts, analysts, reviewers }
}

pub fn Credentials.sign_in(self, request: http.SignInRequest) -> auth.SignIn<Text> {
  if auth.verify_token(request.bearer(), @checkouts) is some(proof) {
    return auth.by_proof(proof, checkout_role)
  }

  if auth.verify_token(request.bearer(), @analysts) is some(proof) {
    return auth.by_proof(proof, analyst_role)
  }

  auth.by_proof(auth.verify_token(request.bearer(), @reviewers), reviewer_role)
}

// Submits orders.
pub check Checkout { pub readonly caller: SignedIn<Text> }

pub Checkout is verbs.Caller<Text> {
  checks = ["checkout"]
  fn admit(take by: SignedIn<Text>, _given: (), edit _tx: NoDatabase) -> Checkout {
    if by.role != checkout_role { fail error.forbidden() }
    Checkout { caller: by }
  }
}

// Writes, tries and activates scorecards.
pub check Analyst { pub readonly caller: SignedIn<Text> }

pub Analyst is verbs.Caller<Text> {
  checks = ["analyst"]
  fn admit(take by: SignedIn<Text>, _given: (), edit _tx: NoDatabase) -> Analyst {
    if by.role != analyst_role { fail error.forbidden() }
    Analyst { caller: by }
  }
}

// Labels orders.
pub check Reviewer { pub readonly caller: SignedIn<Text> }

pub Reviewer is verbs.Caller<Text> {
  checks = ["reviewer"]
  fn admit(take by: SignedIn<Text>, _given: (), edit _tx: NoDatabase) -> Reviewer {
    if by.role != reviewer_role { fail error.forbidden() }
    Reviewer { caller: by }
  }
}

// An analyst or a reviewer, who may both read orders. The checkout may not.
pub check Reader {}

pub Reader is verbs.Caller<Text> {
  checks = ["analyst or reviewer"]
  fn admit(take by: SignedIn<Text>, _given: (), edit _tx: NoDatabase) -> Reader {
    if by.role != analyst_role and by.role != reviewer_role { fail error.forbidden() }
    Reader {}
  }
}
