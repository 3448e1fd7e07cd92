// Which addresses and tokens are the same, and which are blank. events.tests tries far more of
// them.
import server/scenarios
import ./helpers {
  client, decision_in, expect_refused, ids_listed, label, run_trial, submit, use_rules, with_server,
}
import ./rules { address_rules }

with scenarios

test "one address is linked however it's typed, but is shown and repeated as it was sent" {
  with_server(() => {
    use_rules(address_rules)
    expect decision_in(submit("box-1", address: "P.O. Box 5, Leeds")) == "accept 0"
    second = submit("box-2", address: "PO Box 5, Leeds")
    expect decision_in(second) == "review 40, shared address 2"
    expect decision_in(submit("box-3", address: "p o box5 leeds")) == "review 40, shared address 3"

    expect decision_in(submit("mill-1", address: "10 Mill Lane, London SW1A 1AA")) == "accept 0"
    _ = label("mill-1", "fraudulent")
    expect decision_in(submit("mill-2", address: "10 Mill Lane, London SW1A1AA"))
      == "decline 110, shared address 2, linked to fraud 1"

    for flat in ["Flat 1, 12 High St", "Flat 11, 2 High St", "Flat 112 High St"] {
      expect decision_in(submit(flat, address: flat)) == "accept 0"
    }

    expect decision_in(submit("flat", address: "flat1 . 12 HighSt."))
      == "review 40, shared address 2"

    again = submit("box-2", address: "PO Box 5, Leeds")
    expect again.status() == 200 and again.body == second.body
    expect submit("box-2", address: "P.O. Box 5, Leeds").status() == 409
    expect client("rex").get("/orders/box-2").text_at("address") == "PO Box 5, Leeds"

    report = run_trial(1)
    expect report.int_at("orders") == 9 and report.json_at("trial") == report.json_at("actual")
    expect report.json_at("trial.fraudulent") == `{"accept":1,"review":0,"decline":0}`
    expect report.json_at("trial.unlabeled") == `{"accept":4,"review":3,"decline":1}`
  })
}

test "an address that's only a number is taken, in any script" {
  with_server(() => {
    for number in ["123", "١٢٣", "１２３"] {
      expect submit(number, address: number).status() == 201
    }
  })
}

fn send_invisible_characters() {
  expect decision_in(submit("high", address: "12 High St")) == "accept 0"
  _ = label("high", "fraudulent")
  for i, address in [
    "12 Hi\u{200b}gh St",
    "1\u{ad}2 High St",
    "\u{202a}12 High St\u{202c}",
    "12 High St\u{3164}",
    "12 High St\u{1}",
  ] {
    expect decision_in(submit("high-{i}", address: address))
      == "decline 110, shared address {i + 2}, linked to fraud 1"
  }

  expect decision_in(submit("split", address: "1 2 High St")) == "accept 0"
  expect decision_in(submit("split-0", address: "1 \u{200b}2 High St"))
    == "review 40, shared address 2"
  expect decision_in(submit("split-1", address: "1\u{200b}\t2 High St"))
    == "review 40, shared address 3"
}

test "invisible characters don't hide an address, which is shown and repeated as it was sent" {
  with_server(() => {
    use_rules(address_rules)
    send_invisible_characters()

    again = submit("high-0", address: "12 Hi\u{200b}gh St")
    expect again.status() == 200
    expect decision_in(again) == "decline 110, shared address 2, linked to fraud 1"
    expect submit("high-0", address: "12 High St").status() == 409
    expect client("rex").get("/orders/high-0").text_at("address") == "12 Hi\u{200b}gh St"
  })
}

fn send_turkish_addresses() {
  expect decision_in(submit("izmir", address: "Işık Sk 3, İzmir")) == "accept 0"
  expect decision_in(submit("izmir-0", address: "IŞIK SK 3, İZMİR"))
    == "review 40, shared address 2"
  expect decision_in(submit("izmir-1", address: "işik sk 3, i\u{307}zmir"))
    == "review 40, shared address 3"
  expect decision_in(submit("no-cedilla", address: "Isik Sk 3, Izmir")) == "accept 0"
}

test "a Turkish address is the same in capitals, but not without its accents" {
  with_server(() => {
    use_rules(address_rules)
    send_turkish_addresses()
  })
}

fn send_blank_details() {
  expect_refused(submit("x", token: " "), "payment_token")
  expect_refused(submit("x", token: "\t\u{200b}"), "payment_token")
  expect_refused(submit("x", " "), "account")
  expect_refused(submit("x", address: "\u{3164}"), "address")
  expect client("rex").get("/orders/x").status() == 404

  taken = submit("x", token: "tok_1")
  expect taken.status() == 201 and decision_in(taken) == "accept 0"
  _ = label("x", "fraudulent")
  expect decision_in(submit("padded", token: " tok_1")) == "accept 0"
}

test "a new order with a blank detail is refused, and other tokens are compared exactly" {
  with_server(() => {
    use_rules(address_rules)
    send_blank_details()
  })
}

test "an empty field or an address with no letter is refused before a taken id or another blank is" {
  with_server(() => {
    expect submit("o1", "ann").status() == 201
    expect_refused(submit("o1", "ann", address: "-"), "address")
    taken = submit("o1", "ann", address: "\u{3164}")
    expect taken.status() == 409 and taken.text_at("error") == "id_taken"

    expect_refused(submit("o2", " ", address: "-"), "address")
    expect_refused(submit("o2", " ", address: "\u{3164}"), "account")
    expect_refused(submit("o2", " ", token: ""), "payment_token")
    expect ids_listed("/orders") == ["o1"]
  })
}

test "a trial agrees with the checkout on invisible characters, Turkish letters and padded tokens" {
  with_server(() => {
    use_rules(address_rules)
    send_invisible_characters()
    send_turkish_addresses()
    send_blank_details()

    for query in ["?from=2020-01-01T00:00:00Z", ""] {
      report = run_trial(1, query)
      expect report.int_at("orders") == 15 and report.json_at("trial") == report.json_at("actual")
      expect report.json_at("trial.fraudulent") == `{"accept":2,"review":0,"decline":0}`
      expect report.json_at("trial.unlabeled") == `{"accept":4,"review":4,"decline":5}`
    }
  })
}
