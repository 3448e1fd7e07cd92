// The routes for public details, such as a parcel locker's address, which link nobody.
import error
import json { Json }
import semaphore
import tasks
import server/http { Request, Response }
import server/verbs { Verbs }
import ./access { Analyst, Reader }
import ./events { Id, MarkedAddress, Marking }
import ./paging { Page, PageQuery }
import ./scorecard { Scope }
import ./state { database }

pub fn add_routes(edit router: http.Router<Text>) {
  // The largest request takes 6 MB if every byte is escaped. Each one counts the whole log again,
  // and may compute for 40 times `cpu` in all, so the default would stop it after 10 s.
  router.with(http.Options { max_body: 8 << 20, time_limit: 24h, cpu: 60s }, group => {
    group.write("POST /public-details", mark)
  })

  router.read("GET /public-details", list)
  router.background(keep_spare_empty)
}

// There's one spare History, so requests take turns with it.
pub locked port SpareTurn = semaphore.Semaphore

data MarkRequest is Json {
  public: Bool,
  addresses: List<MarkedAddress> = [],
  payment_tokens: List<Id> = [],
}
  where 1 <= addresses.size + payment_tokens.size <= 1_000,
    "addresses and payment_tokens must have 1 to 1000 values between them"

data Changed is Json { changed: Int }

fn mark(analyst: Analyst, request: Request, asked: MarkRequest) -> Response {
  MarkRequest { public, addresses, payment_tokens } = asked
  marking = Marking { is_public: public, addresses, payment_tokens }
  semaphore.with_permit(SpareTurn, () => {
    state.prepare(marking)
    database.write(request, analyst.caller, (state, tx) => {
      http.json_of(200, Changed { changed: state.mark(marking, tx.user_id, tx.now) })
    })
  }) catch tasks.CancelReason(_) {
    fail error.new(503, "The request was stopped while it waited for its turn.", code: "busy")
  }
}

// Frees the counts that a request replaced, or that it left unfinished, however it ended.
fn keep_spare_empty() {
  while tasks.sleep(1s) is :woke {
    semaphore.with_permit(SpareTurn, state.discard_leftovers) catch tasks.CancelReason(_) { return }
  }
}

data MarkView is Json { kind: Scope, value: Text, analyst: Text, at: Moment }

fn list(_: Reader, request: Request, query: PageQuery) -> Page<MarkView> {
  database.read(request, state => {
    page = state.marks.oldest_first().page(query.from, query.limit, (_, it) => {
      some(MarkView { kind: it.kind, value: it.value, analyst: it.analyst, at: it.at })
    })

    Page { items: page.items, next: page.next }
  })
}
