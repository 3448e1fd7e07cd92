// What /healthz says while the disk fails.
import tasks
import server/scenarios { DiskFault, becomes_true, consistently, kill, set_disk_fault, start, wait }
import ./helpers { add_scorecard, health, label, submit, with_server }

with scenarios

test "/healthz gives 503 from when an order can't be saved until saving works again" {
  with_server(() => {
    expect submit("o1", "ann").status() == 201 and health() == 200
    expect submit("o2", "ann", cents: -1).status() == 400
      and submit("o1", "ann", cents: 1).status() == 409
    expect consistently(3s, () => health() == 200)

    set_disk_fault(:error)
    expect submit("o2", "ann").status() == 503
    wait(2s)
    expect consistently(1m, () => health() == 503)

    if each(false, true) { kill() }
    set_disk_fault(:ok)
    if not scenarios.program_is_running() { start([]) }
    expect becomes_true(15s, () => health() == 200)
    expect submit("o3", "ann").status() == 201
  })
}

test "a label or a scorecard that can't be saved doesn't take /healthz down" {
  with_server(() => {
    _ = submit("o1", "ann")
    set_disk_fault(:error)
    expect label("o1", "honest").status() == 503 and add_scorecard([]).status() == 503
    wait(3s)
    expect health() == 200

    expect submit("o2", "ann").status() == 503
    wait(3s)
    expect health() == 503
  })
}

table Drive | fault: DiskFault {
  working   | :ok
  broken    | :error
  full      | :full
}

table Sent  | id: Str? | cents: Int {
  new_order | none     | 400
  repeat    | "first"  | 400
  id_taken  | "first"  | 1
  malformed | none     | -1
}

type Episodes = List<(Drive, Sent?)> where it.size <= 8

test "/healthz is down just from an order's 503 until the disk works, whatever else happens" (
  episodes: Episodes,
) {
  with_server(() => {
    _ = submit("first", "ann")
    var is_down = false
    for i, (disk, sent) in episodes {
      set_disk_fault(disk.fault, optional: true)
      if disk is :working {
        wait(15s)
        is_down = false
      }

      if sent is some(order)
          and submit(order.id else "o{i}", "ann", cents: order.cents).status() == 503 {
        is_down = true
      }

      wait(2s)
      expect consistently(5s, () => health() == if is_down { 503 } else { 200 })
    }
  })
}

test "orders that fail together take /healthz down, and one that's refused later takes it down again" {
  with_server(() => {
    for round in 0..2 {
      set_disk_fault(:error)
      statuses =
        simulate(only: [], () => tasks.map_index(3, i => submit("o{round}-{i}", "ann").status()))
      expect statuses == [503, 503, 503]
      wait(2s)
      expect health() == 503

      set_disk_fault(:ok)
      expect becomes_true(15s, () => health() == 200)
    }
  })
}
