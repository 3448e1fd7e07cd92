// An HTTP service that scores a shop's orders for the risk of fraud. NOTES.md lists the rules that
// must always hold, and README.md says what checks each one.

import cores
import semaphore
import settings
import system
import server/config
import server/http
import server/saved_state
import server/slots
import ./access
import ./health { Saving }
import ./history
import ./mark_routes
import ./order_routes
import ./scorecard_routes { TrialSlots, trials_at_once }
import ./state { database }
import ./stopwatch { Stopwatch }

// The counts only take in an event as it's logged, or from the log in a recount.
claim never uses history.History.learn except [
  state.State.record,
  state.State.count_batch,
  state.State.prepare_batch,
  state.State.mark,
]

// Each change has one handler, whose first parameter says whose job it is.
claim never uses state.State.submit except [order_routes.submit]
claim never uses state.State.label except [order_routes.label]
claim never uses state.State.add_scorecard except [scorecard_routes.add]
claim never uses state.State.activate except [scorecard_routes.activate]
claim never uses state.State.mark except [mark_routes.mark]

fn add_routes(edit router: http.Router<Text>) {
  order_routes.add_routes(edit router)
  scorecard_routes.add_routes(edit router)
  mark_routes.add_routes(edit router)
  health.add_routes(edit router)
}

// HOSTS lists the names that the server answers to, and DATA is the folder for its data.
fn main() {
  // No request is taken until the counts have caught up with the log.
  claim before http.serve { state.catch_up returned _ }

  system.private_file_modes()  // so that this machine's other users can't read what it saves
  host = settings.host("HOST") else "127.0.0.1"
  port = settings.port("PORT") else 8080
  credentials = access.Credentials.from_env()
  http_config = http.Config { max_body: 262_144 }

  // Check the settings first, since opening the data may upgrade it, and that can't be undone.
  http_config.validate(host)
  with saved_state.Store = database.open(),
      settings.Given = settings.give(Stopwatch.start()),
      Saving = health.Failures.new(),
      TrialSlots = semaphore.Semaphore.new(trials_at_once),
      slots.Slots = slots.SlotTable.new() {
    state.catch_up()
    cores.each(config.core_count(port), _ => {
      http.serve(
        host,
        port,
        http_config,
        request => credentials.sign_in(request),
        http.coded_errors,
        add_routes,
        store: database.upkeep(),
      )
    })
  }
}
