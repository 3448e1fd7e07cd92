// Tells a monitor when orders can't be saved. Once one has failed, the server keeps trying to save
// something else, since a load balancer sends no more orders until it's healthy.
import error
import tasks
import server/http
import server/rules
import ./state { database }

pub fn add_routes(edit router: http.Router<Text>) {
  router.health("/healthz", () => not Saving.is_failing())
  router.background(keep_trying_to_save)
}

// These are counts, so that a save can't vouch for an order that failed after it began.
pub locked type Failures { so_far: Int = 0, before_last_save: Int = 0 }

pub locked port Saving = Failures { is_failing, count, add, clear_first }

pub fn Failures.new() -> Failures { Failures {} }
fn Failures.is_failing(self) -> Bool { @so_far != @before_last_save }
fn Failures.count(self) -> Int { @so_far }
fn Failures.add(edit self) { @so_far += 1 }
fn Failures.clear_first(edit self, count: Int) { @before_last_save = count }

// Takes the reason that the store gave for not taking an order.
pub fn note_refusal(why: error.Error) {
  if why.status == 503 { Saving.add() }
}

fn keep_trying_to_save() {
  while tasks.sleep(2s) is :woke {
    if not Saving.is_failing() { continue }
    failures = Saving.count()

    // The store logs why it failed.
    database.change(rules.no_caller(), (state, _) => state.try_saving()) catch _ { continue }
    Saving.clear_first(failures)
  }
}
