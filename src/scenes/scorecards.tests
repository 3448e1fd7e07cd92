// Saving, listing and activating scorecards.
import json
import server/scenarios { kill, start }
import ./helpers { activate, add_scorecard, client, with_server }
import ./rules { busy_account }

with scenarios

test "a scorecard is a draft until it's activated" {
  with_server(() => {
    ada = client("ada")
    expect add_scorecard([busy_account]).int_at("version") == 1
    expect add_scorecard([]).int_at("version") == 2
    expect ada.get("/active-scorecard").status() == 404
    expect activate(3).status() == 404
    expect activate(1).status() == 200

    kill()
    start([])
    expect ada.get("/active-scorecard").json_at("rules.0") == json.encode(busy_account)
    expect ada.get("/scorecards/1").json_at("is_active") == "true"
    expect ada.get("/scorecards/2").json_at("is_active") == "false"
    expect ada.get("/scorecards/3").status() == 404
  })
}

test "scorecards are listed in pages, newest first" {
  with_server(() => {
    for _ in 0..3 { _ = add_scorecard([]) }
    first = client("ada").get("/scorecards?limit=2")
    expect first.int_at("items.size") == 2 and first.int_at("items.0.version") == 3
    last = client("ada").get("/scorecards?from={first.text_at("next")}")
    expect last.int_at("items.0.version") == 1 and last.json_at("next") == "null"
  })
}

test "a misspelled field in a rule is refused, and not ignored" {
  with_server(() => {
    card = `{"name":"card","review_at":30,"decline_at":70,"rules":[{"name":"busy",`
      + `"measure":"orders","scope":"account","within":3600,"at_least":2,"points":30}]}`
    expect client("ada").post("/scorecards", card).status() == 400
  })
}
