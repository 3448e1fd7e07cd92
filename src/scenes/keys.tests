// Requests that repeat an idempotency key. An order ignores its key, which orders.tests shows.
import tasks
import server/scenarios { Reply, count_writes_containing, set_disk_fault, wait }
import ./helpers {
  Few, add_scorecard, client, decision_in, label, mark, public_details, submit, use_rules,
  with_server,
}
import ./releases { fourth_release_data }
import ./rules { locker_rules }

with scenarios

test "a scorecard that's repeated under its key is saved once, and no other can use that key" {
  with_server(() => {
    for _ in 0..2 {
      saved = add_scorecard([], key: "k1")
      expect saved.status() == 201 and saved.int_at("version") == 1
    }

    reused = add_scorecard([], name: "other", key: "k1")
    expect reused.status() == 409 and reused.text_at("error") == "key_reused"
    expect add_scorecard([]).int_at("version") == 2
  })
}

test "a label that's repeated under its key gets the first reply, and undoes no correction" {
  with_server(() => {
    _ = submit("o1", "ann")
    first = label("o1", "fraudulent", key: "k2")
    _ = label("o1", "honest")
    again = label("o1", "fraudulent", key: "k2")
    expect again.status() == 200 and again.body == first.body
    expect client("rex").get("/orders/o1").text_at("label.verdict") == "honest"
  })
}

test "a request to mark that's repeated under its key gets the first reply, and changes nothing" {
  with_server(() => {
    use_rules(locker_rules)
    _ = submit("o1", "ann", address: "Locker 7")
    first = mark(true, ["Locker 7"], key: "k")
    _ = mark(false, ["Locker 7"])
    expect mark(true, ["Locker 7"], key: "k").body == first.body
    expect public_details() == []
    expect decision_in(submit("o2", "bo", address: "Locker 7"))
      == "review 42, shared address 2, accounts 2, addresses 1"
    expect mark(true, ["N/A"]).int_at("changed") == 1 and public_details() == ["address N/A"]
  })
}

test "a request to mark whose key is used is answered even if there's no room to count" {
  with_server(data: fourth_release_data, () => {
    expect mark(true, ["Locker 7"], key: "k1").body == `{"changed":1}`
    expect mark(false, ["Locker 7"]).body == `{"changed":1}`
    wait(2s)

    set_disk_fault(:full)
    expect mark(true, ["Locker 8"]).status() == 507
    expect mark(true, ["Locker 7"], key: "k1").body == `{"changed":1}`
    reused = mark(true, ["Locker 8"], key: "k1")
    expect reused.status() == 409 and reused.text_at("error") == "key_reused"
    expect public_details() == []
  })
}

// Runs `work` while several real requests to mark wait for a slow disk, which takes over 5 s.
fn during_other_requests(work: concurrent fn()) {
  set_disk_fault(:slow(200ms))
  began = Clock.monotonic()
  _ = tasks.map_index(9, i => {
    wait(10ms * i)
    if i < 8 { expect mark(true, ["Depot {i}"]).status() == 200 } else { work() }
    i
  })

  expect Clock.monotonic() - began > 5s
  set_disk_fault(:ok)
}

// A request that counts the history begins by saving the keys of its addresses.
fn writes_about_lockers() -> Int { count_writes_containing("locker") }

data KeyedMark { public: Bool, locker: Few, key: Few }

type KeyedMarks = List<KeyedMark> where 1 <= it.size <= 8

fn KeyedMark.send(self) -> Reply { mark(@public, ["Locker {@locker}"], key: "k{@key}") }

test "any request to mark whose key is used gets its answer at once, and starts no count" (
  requests: KeyedMarks,
) {
  with_server(() => {
    _ = submit("o1", "ann")
    var firsts = Map<Few, (KeyedMark, Text)>()
    for request in requests {
      if firsts.has(request.key) { continue }
      reply = request.send()
      expect reply.status() == 200
      firsts[request.key] = (request, reply.body)
    }

    _ = mark(false, ["Locker 0", "Locker 1", "Locker 2"])
    wait(2s)
    writes_before = writes_about_lockers()
    during_other_requests(() => {
      for request in requests {
        (first, body) = firsts.get(request.key) else panic("each key was used")
        sent_at = Clock.monotonic()
        reply = request.send()
        expect Clock.monotonic() - sent_at < 2s
        if request == first {
          expect reply.status() == 200 and reply.body == body
        } else {
          expect reply.status() == 409 and reply.text_at("error") == "key_reused"
        }
      }
    })

    expect writes_about_lockers() == writes_before
    expect public_details().all(it => it.contains("Depot"))
  })
}

// A client that gives up on a long request sends it again, and by then others may be waiting.
test "a request to mark whose key is used while it waits is answered without waiting its turn" {
  with_server(data: fourth_release_data, () => {
    (second, status) = each(("Locker 7", 200), ("Locker 8", 409))
    set_disk_fault(:slow(200ms))
    (first, last, repeat) = (16, 23, 24)
    answered_at = tasks.map_index(repeat + 1, i => {
      // A crowd makes the line. The rest come further apart than a slow sync can hold up a core.
      if i >= first { wait(2s + 1s * (i - first)) }
      if i == first {
        expect mark(true, ["Locker 7"], key: "k").body == `{"changed":1}`
      } else if i == repeat {
        expect public_details().all(it => it.contains("Depot"))
        expect mark(true, [second], key: "k").status() == status
      } else {
        expect mark(true, ["Depot {i}"], key: "depot-{i}").body == `{"changed":1}`
      }

      Clock.monotonic()
    })

    expect answered_at[repeat] - answered_at[first] < 2s
    expect answered_at[last] - answered_at[first] > 5s
    expect count_writes_containing("locker8") == 0

    // The others kept their places in the line.
    expect answered_at[first..=last].is_sorted()
  })
}
