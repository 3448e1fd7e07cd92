// The routes for public details, such as a parcel locker's address, which link nobody.
import error
import json { Json }
import tasks
import server/http { Attempt, Request, Response }
import server/slots
import server/verbs { Verbs }
import ./access { Analyst, Reader }
import ./events { DetailKind, Id, MarkedAddress, Marking }
import ./paging { Page, PageQuery }
import ./state { database }

pub fn add_routes(edit router: http.Router<Text>) {
  // The largest request takes 6 MB if every byte is escaped. Each one counts the whole log again,
  // and may compute for 40 times `cpu` in all, so the default would stop it after 10 s.
  router.with(http.Options { max_body: 8 << 20, time_limit: 24h, cpu: 60s }, group => {
    group.write("POST /public-details", mark)
  })

  router.read("GET /public-details", list)
  router.background(keep_spare_empty)
}

// There's one spare History, so requests take turns with it, in the order that they came. While
// this waits, it keeps asking `is_wanted`. It returns none if that says no, or if the task is
// stopped.
fn with_spare<R, E>(is_wanted: fn() -> Bool, work: fn() -> R fails E) -> R? fails E {
  slots.run_when_free("spare", () => if is_wanted() { 1 } else { none }, forever, work)
}

data MarkRequest is Json {
  public: Bool,
  addresses: List<MarkedAddress> = [],
  payment_tokens: List<Id> = [],
}
  where 1 <= addresses.size + payment_tokens.size <= 1_000,
    "addresses and payment_tokens must have 1 to 1000 values between them"

data Changed is Json { changed: Int }

fn mark(analyst: Analyst, request: Request, asked: MarkRequest) -> Response {
  MarkRequest { public, addresses, payment_tokens } = asked
  marking = Marking { is_public: public, addresses, payment_tokens }

  // Its key may have been used before it came, or be used while it waits.
  var known: Attempt<Response>? = none
  served = with_spare(
    () => {
      if known is none { known = answer_for_key(analyst, request) }
      known is none
    },
    () => answer_for_key(analyst, request) else :passed(count_and_mark(analyst, request, marking)),
  )

  answer = served
    else known
    else fail error.new(503, "The request was stopped while it waited for its turn.", code: "busy")
  answer.to_response()
}

// The first reply to a repeat, or a refusal such as `key_reused`. It's none if the request has no
// idempotency key, or an unused one. Only a write looks at the key, so this makes an empty one.
fn answer_for_key(analyst: Analyst, request: Request) -> Attempt<Response>? {
  {
    if request.header("idempotency-key") is none { return none }
    reply = database.write(request, analyst.caller, (_, tx) => {
      tx.rollback()
      http.empty(409)  // That and this refusal leave the request free to write again.
    })

    if reply.is_repeat { :passed(reply) } else { none }
  } catch why {
    :refused(why)
  }
}

fn count_and_mark(analyst: Analyst, request: Request, marking: Marking) -> Response {
  state.prepare(marking)
  database.write(request, analyst.caller, (state, tx) => {
    http.json_of(200, Changed { changed: state.mark(marking, tx.user_id, tx.now) })
  })
}

// Frees the counts that a request replaced, or that it left unfinished, however it ended.
fn keep_spare_empty() {
  while tasks.sleep(1s) is :woke { _ = with_spare(() => true, state.discard_leftovers) }
}

data MarkView is Json { kind: DetailKind, value: Text, analyst: Text, at: Moment }

fn list(_: Reader, request: Request, query: PageQuery) -> Page<MarkView> {
  database.read(request, state => {
    page = state.marks.oldest_first().page(query.from, query.limit, (_, it) => {
      some(MarkView { kind: it.kind, value: it.value, analyst: it.analyst, at: it.at })
    })

    Page { items: page.items, next: page.next }
  })
}
