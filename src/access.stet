// Who may do what. Each job has its own list of tokens, and no job includes another.
import error
import server/auth
import server/config
import server/http { SignedIn }
import server/verbs { NoDatabase }

const checkout_role = 1

pub type Credentials { checkouts: config.Tokens }

pub fn Credentials.from_env() -> Credentials {
  Credentials { checkouts: config.tokens_from_env("CHECKOUT_TOKENS") }
}

pub fn Credentials.sign_in(self, request: http.SignInRequest) -> auth.SignIn<Text> {
  auth.by_proof(auth.verify_token(request.bearer(), @checkouts), checkout_role)
}

// Submits orders.
pub check Checkout { pub readonly caller: SignedIn<Text> }

pub Checkout is verbs.Caller<Text> {
  checks = ["checkout"]
  fn admit(take by: SignedIn<Text>, _given: (), edit _tx: NoDatabase) -> Checkout {
    if by.role != checkout_role { fail error.forbidden() }
    Checkout { caller: by }
  }
}
