// The routes for public details, such as a parcel locker's address, which link nobody.
import error
import json { Json }
import tasks
import server/http { Attempt, Request, Response }
import server/slots
import server/verbs { Verbs }
import ./access { Analyst, Reader }
import ./events { DetailKind, Id, MarkedAddress, Marking }
import ./paging { Page, PageQuery }
import ./state { database }

pub fn add_routes(edit router: http.Router<Text>) {
  // The largest request takes 6 MB if every byte is escaped. Each one counts the whole log again,
  // and may compute for 40 times `cpu` in all, so the default would stop it after 10 s.
  router.with(http.Options { max_body: 8 << 20, time_limit: 24h, cpu: 60s }, group => {
    group.write("POST /public-details", mark)
  })

  router.read("GET /public-details", list)
  router.background(keep_spare_empty)
}

data MarkRequest is Json {
  public: Bool,
  addresses: List<MarkedAddress> = [],
  payment_tokens: List<Id> = [],
}
  where 1 <= addresses.size + payment_tokens.size <= 1_000,
    "addresses and payment_tokens must have 1 to 1000 values between them"

data Changed is Json { changed: Int }

fn mark(analyst: Analyst, request: Request, asked: MarkRequest) -> Response {
  MarkRequest { public, addresses, payment_tokens } = asked
  marking = Marking { is_public: public, addresses, payment_tokens }

  // Its key may have been used before it came, or be used while it waits.
  answer = with_spare_unless(
    () => answer_for_used_key(analyst, request),
    () => :passed(count_and_mark(analyst, request, marking)),
  ) else fail error.new(503, "The request was stopped while it waited for its turn.", code: "busy")

  answer.to_response()
}

fn count_and_mark(analyst: Analyst, request: Request, marking: Marking) -> Response {
  state.prepare(marking)
  database.write(request, analyst.caller, (state, tx) => {
    http.json_of(200, Changed { changed: state.mark(marking, tx.user_id, tx.now) })
  })
}

// The first reply to a repeat, or a refusal such as `key_reused`. It's none if the request has no
// idempotency key, or an unused one. Once it has given an answer, the request can't write again.
fn answer_for_used_key(analyst: Analyst, request: Request) -> Attempt<Response>? {
  {
    if request.header("idempotency-key") is none { return none }
    reply = write_nothing(analyst, request)
    if reply.is_repeat { :passed(reply) } else { none }
  } catch why {
    :refused(why)
  }
}

// The store only looks at a request's key as it writes, and runs the change only if the key is
// unused. A request gets one write, unless that both rolls back and refuses it. So this change does
// both, and leaves the key unused for the real one. Any 4xx would do, since it's never sent.
fn write_nothing(analyst: Analyst, request: Request) -> Response {
  database.write(request, analyst.caller, (_, tx) => {
    tx.rollback()
    http.empty(409)
  })
}

// State has one spare History, so only one task can use it at a time.
const spare_count = 1

// Waits in line for the spare History, and returns the result of `work`, or none if the task is
// stopped. But as soon as `early_result` has one, it returns that instead. It asks before the wait,
// now and then during it, and when its turn comes, but never again once it has a result.
fn with_spare_unless<R, E>(early_result: concurrent fn() -> R?, work: fn() -> R fails E) -> R?
    fails E {
  var early: R? = none
  finished = slots.run_when_free(
    "spare",
    // This is asked how many may have a turn at once, and none gives up the place in line.
    () => {
      if early is none { early = early_result() }
      if early is none { spare_count } else { none }
    },
    forever,
    () => early_result() else work(),
  )

  finished else early
}

// Frees the counts that a request replaced, or that it left unfinished, however it ended.
fn keep_spare_empty() {
  while tasks.sleep(1s) is :woke { _ = with_spare_unless(() => none, state.discard_leftovers) }
}

data MarkView is Json { kind: DetailKind, value: Text, analyst: Text, at: Moment }

fn list(_: Reader, request: Request, query: PageQuery) -> Page<MarkView> {
  database.read(request, state => {
    page = state.marks.oldest_first().page(query.from, query.limit, (_, it) => {
      some(MarkView { kind: it.kind, value: it.value, analyst: it.analyst, at: it.at })
    })

    Page { items: page.items, next: page.next }
  })
}
