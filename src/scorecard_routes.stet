// The routes for analysts. A scorecard is saved as a draft, and affects nobody until it's
// activated.
import error
import format
import json { Json }
import semaphore
import tasks
import url
import server/http { Request, Response }
import server/verbs { Verbs }
import ./access { Analyst }
import ./paging { Page, PageQuery }
import ./scorecard { Scorecard }
import ./state { database, State, Version }
import ./trial { Period, Report }

pub fn add_routes(edit router: http.Router<Text>) {
  // allow(mass-assignment): every field of a scorecard is the analyst's to set.
  router.write("POST /scorecards", add)
  router.read("GET /scorecards", list)
  router.read("GET /scorecards/:version", show)
  router.write("PUT /active-scorecard", activate)
  router.read("GET /active-scorecard", show_active)

  // A trial reads the whole log, and keeps a little of every order in memory.
  router.with(
    http.Options { time_limit: 10m, cpu: 60s, memory: 8 << 30, priority: :low },
    group => { group.read("GET /scorecards/:version/trial", run_trial) },
  )
}

data ScorecardView is Json { version: Version, is_active: Bool, card: format.Flat<Scorecard> }

// Fails with 404 if there's no such version.
fn view(state: State, version: Version) -> ScorecardView {
  card = error.found(state.scorecards.get(version))
  ScorecardView { version, is_active: state.active == version, card: format.Flat(card) }
}

fn add(analyst: Analyst, request: Request, card: Scorecard) -> Response {
  database.write(request, analyst.caller, (state, _) => {
    version = state.add_scorecard(card)
    http.json_of(201, view(state, version))
  })
}

fn list(_: Analyst, request: Request, query: PageQuery) -> Page<ScorecardView> {
  database.read(request, state => {
    newest_first = state.scorecards.all().reversed()
    page = newest_first.page(query.from, query.limit, (version, _) => some(view(state, version)))
    Page { items: page.items, next: page.next }
  })
}

fn show(_: Analyst, request: Request, version: Version) -> ScorecardView {
  database.read(request, state => view(state, version))
}

data Choice is Json { version: Version }

fn activate(analyst: Analyst, request: Request, choice: Choice) -> Response {
  database.write(request, analyst.caller, (state, _) => {
    if not state.activate(choice.version) { fail error.not_found() }
    http.json_of(200, view(state, choice.version))
  })
}

fn show_active(_: Analyst, request: Request) -> ScorecardView {
  database.read(request, state => view(state, error.found(state.active)))
}

// Trials take turns, so that they can't use up the memory that the checkout's orders need.
pub locked port TrialSlots = semaphore.Semaphore
pub const trials_at_once = 2

fn run_trial(_: Analyst, request: Request, version: Version, asked: http.Later<Period>) -> Report {
  // What's sent is the report for the version and the period that were asked for.
  claim if succeeds {
    last http.Later<Period>.read(asked) returned wanted
      and trial.run_saved(_, version, wanted) returned result
  }

  // It never reports while ignoring a parameter.
  claim if succeeds and request.target().cut('?').1 is some(query) {
    every parameter in url.parse_query(query) {
      parameter.name == "from" or parameter.name == "before"
    }
  }

  refuse_unknown_parameters(request)
  period = asked.read()
  if period.from is some(from) and period.before is some(before) and from >= before {
    fail error.bad_request("`from` has to be earlier than `before`.")
  }

  semaphore.with_permit(TrialSlots, () => database.read(request, state => {
    trial.run_saved(state, version, period)
  })) catch tasks.CancelReason(_) {
    fail error.new(503, "The trial was stopped while it waited for its turn.", code: "busy")
  }
}

// The library ignores a name that Period doesn't have, so a misspelled one would widen the period.
fn refuse_unknown_parameters(request: Request) {
  query = request.target().cut('?').1 else return
  for parameter in url.parse_query(query) {
    if parameter.name != "from" and parameter.name != "before" {
      refusal = error.bad_request("isn't a parameter that a trial knows")
      fail error.with_field(refusal, parameter.name)
    }
  }
}
