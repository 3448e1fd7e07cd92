// Scenes about the server as a whole: who may call it, and when it starts. Each other subject has a
// file in scenes/.
import server/access_test { Customer }
import server/request_search
import server/scenarios { anonymous, checkpoint, kill, start }
import ./scenes/helpers { client, label, mark, submit, token_settings, use_rules, with_server }
import ./scenes/rules { busy_account, linked_to_fraud }

with scenarios

// Each route, and who may call it.
const permissions: List<(Text, Text, List<Text>)> = [
  ("POST", "/orders", ["shop"]),
  ("GET", "/orders", ["ada", "rex"]),
  ("GET", "/orders/o1", ["ada", "rex"]),
  ("GET", "/review-queue", ["ada", "rex"]),
  ("PUT", "/orders/o1/label", ["rex"]),
  ("POST", "/scorecards", ["ada"]),
  ("GET", "/scorecards", ["ada"]),
  ("GET", "/scorecards/1", ["ada"]),
  ("GET", "/scorecards/1/trial", ["ada"]),
  ("PUT", "/active-scorecard", ["ada"]),
  ("GET", "/active-scorecard", ["ada"]),
  ("POST", "/public-details", ["ada"]),
  ("GET", "/public-details", ["ada", "rex"]),
]

test "each route is only for those whose job it is" {
  with_server(() => {
    for (method, path, allowed) in permissions {
      body = if method == "GET" { "" } else { "\{}" }
      expect anonymous().call(method, path, body).status() == 401
      expect client("eve").call(method, path, body).status() == 401
      for name in ["shop", "ada", "rex"] {
        status = client(name).call(method, path, body).status()
        expect status != 401 and (status == 403) == not allowed.has(name)
      }
    }
  })
}

test "the server won't start if one token has two jobs" {
  shared_token =
    each("ANALYST_TOKENS=ada:shop-secret-0123456789", "REVIEWER_TOKENS=rex:ada-secret-0123456789")
  with_server(() => {
    kill()
    since = checkpoint()
    start([shared_token])
    expect since.exit_codes() == [2] and since.was_logged("also in another list")
  })
}

test "the server won't start without all three lists of tokens, and makes no data folder" {
  missing = each("CHECKOUT_TOKENS", "ANALYST_TOKENS", "REVIEWER_TOKENS")
  others = token_settings.filter(it => not it.starts_with(missing))

  // A scene's usual data folder is there from the start.
  scenarios.run(main, autostart: false, settings: others + ["DATA=unmade"], () => {
    since = checkpoint()
    start([])
    expect since.exit_codes() == [2] and since.was_logged(missing)
    expect not has_data_folder()

    start(token_settings)
    expect has_data_folder()
  })
}

fn has_data_folder() -> Bool {
  scenarios.main_host().edit_disk(disk => disk.folders.has("unmade"))
}

fn set_up_shop(name: Str) -> Customer {
  use_rules([busy_account, linked_to_fraud])
  for i in 0..2 { _ = submit("{name}-{i}", name, token: "visa") }
  _ = label("{name}-0", "fraudulent")
  _ = mark(true, ["Locker {name}"])
  Customer { people: [client("ada"), client("rex"), client("shop")] }
}

// This sends thousands of generated requests, and fails if one causes a panic or gets a 500.
test "no sequence of requests breaks a rule" (seed: request_search.Seed) {
  request_search.run(scene => with_server(scene), seed, set_up_shop)
}
