// Workers that wait for bundles, and their leases on those that they get.
import tasks
import server/scenarios {
  checkpoint, close, move_clock, power_loss, set_disk_fault, wait, write_bytes,
}
import ./helpers {
  ask, expect_status, first_bundle, receive, report, report_four_stations, restart, send,
  start_again, start_with, take_next, with_network,
}

with scenarios

// ## Waiting in line

test "workers wait for the report that completes a bundle, and are served in order" {
  with_network(() => {
    for i in 1..=5 { expect ask("NEXT 30", on: "worker-{i}") == "" }
    report(["ash 10", "birch 11", "cedar 12"])
    expect receive("worker-1") == ""

    report(["elm 13"])
    expect receive("worker-1") == first_bundle
    for i in 2..=4 { expect receive("worker-{i}").starts_with("BUNDLE {i} ") }
    expect receive("worker-5") == ""
    wait(30s)
    expect receive("worker-5") == "NONE"
  })
}

test "a waiting worker is woken at once, however long it has waited" {
  with_network(() => {
    report(["ash 10", "birch 11", "cedar 12"])
    expect ask("NEXT {Int.max_value()}", on: "worker") == ""
    wait(6m)
    since = checkpoint()
    expect ask("REPORT elm T09 13", on: "station") == "OK"
    expect receive("worker") == first_bundle
    expect checkpoint().at - since.at < 300
  })
}

test "a worker that arrives with the report doesn't get ahead of one that's waiting" {
  with_network(() => {
    // Under these rules, ash's report makes just one bundle ready.
    start_with(["--radius", "12000", "--min-neighbors", "2"])
    report(["birch 11", "cedar 12"])
    expect ask("NEXT 30", on: "early") == ""
    replies = simulate(
      only: [],
      () => tasks.all(
        () => ask("REPORT ash T09 10\nNEXT 0", on: "station"),
        () => ask("NEXT 0", on: "late"),
      ),
    )
    expect replies == ("OK\nNONE", "NONE")
    expect receive("early").starts_with("BUNDLE 1 ash ")
  })
}

test "a worker is only turned away if those ahead of it need every bundle" {
  with_network(() => {
    ahead = each(0, 1, 3, 4)
    report(["ash 10", "birch 11", "cedar 12"])
    for i in 0..ahead { expect ask("NEXT 30", on: "early-{i}") == "" }
    set_disk_fault(each(:ok, :slow(10ms)))

    // The report makes four bundles ready.
    lines = "{each("", "STATUS\n")}REPORT elm T09 13\nNEXT 0"
    reply = simulate(only: [], () => ask(lines, on: "late"))
    expect reply.contains(if ahead < 4 { "OK\nBUNDLE " } else { "OK\nNONE" })
    for i in 0..ahead { expect receive("early-{i}").starts_with("BUNDLE ") }
  })
}

test "a worker that hangs up while it waits takes nothing" {
  with_network(() => {
    expect ask("NEXT 60", on: "gone") == ""
    close("gone")
    report_four_stations()
    expect ask("NEXT 0") == first_bundle
  })
}

test "workers that ask at once never get the same bundle" {
  with_network(() => {
    report_four_stations()
    replies = simulate(only: [], () => tasks.map_index(5, i => ask("NEXT 0", on: "worker-{i}")))
    expect replies.map(reply => Text(reply.first_bytes(8))).sorted()
      == ["BUNDLE 1", "BUNDLE 2", "BUNDLE 3", "BUNDLE 4", "NONE"]
  })
}

// ## Leases

// Releases four bundles, and flags all but the first.
fn abandon_first_bundle() {
  report_four_stations()
  for _ in 1..=4 { _ = ask("NEXT 0", on: "gone") }
  for id in 2..=4 { expect ask("FLAG {id} good", on: "gone") == "OK" }
  close("gone")
}

test "a bundle that isn't flagged in time goes to a waiting worker" {
  with_network(() => {
    abandon_first_bundle()
    restart()
    expect ask("NEXT 120", on: "worker") == ""
    wait(50s)
    expect receive("worker") == ""
    wait(10s)
    expect receive("worker") == first_bundle
    expect_status("short=0 ready=0 lent=1")
  })
}

test "an overdue bundle comes first and unchanged, unless its flag has turned up" {
  with_network(() => {
    abandon_first_bundle()
    report(["fir 14"])
    wait(62s)
    restart()
    expect_status("short=0 ready=6 lent=0")
    if each(true, false) { expect ask("NEXT 0") == first_bundle } else { send(["FLAG 1 good"]) }

    take_next("5 fir")
  })
}

// Returns the reply to a NEXT, whenever it comes.
fn wait_for_next(worker: Str) -> Text { write_bytes(worker, "NEXT 60\n", 90s).bytes().utf8_lossy() }

test "a bundle that took longer than its lease to hand out doesn't go to the next worker too" {
  with_network(() => {
    start_with(["--lease", "3s"])
    report_four_stations()
    set_disk_fault(:slow(4s))
    expect wait_for_next("first").starts_with("BUNDLE 1 ")
    set_disk_fault(:ok)
    wait(1500ms)
    expect wait_for_next("second").starts_with("BUNDLE 2 ")
    wait(10s)
    expect wait_for_next("second").starts_with("BUNDLE 1 ")
  })
}

test "a lease runs from the hand-over, however long that took and whatever follows it" {
  with_network(() => {
    lease = each(1s, 3s, 20s)
    delay = each(100ms, 400ms, 700ms, 2500ms, 6s)
    start_with(["--lease={lease}", "--radius=12000", "--min-neighbors=2"])

    // Just one bundle is ready, and it may be on offer for the second time.
    report(["ash 10", "birch 11", "cedar 12"])
    if each(false, true) {
      expect wait_for_next("gone").starts_with("BUNDLE 1 ")
      wait(lease + 2s)
    }

    // The disk recovers during the first write, or only once the worker has its bundle.
    set_disk_fault(:slow(delay))
    is_brief = each(true, false)
    (bundle, _) = tasks.all(
      () => wait_for_next("first"),
      () => if is_brief {
        wait(delay / 2)
        set_disk_fault(:ok)
      },
    )
    handed_over = Clock.now() - 100ms  // That's how long the reply is listened to.
    set_disk_fault(:ok)
    if is_brief and each(false, true) {
      power_loss()
      start_again()
    }

    expect bundle.starts_with("BUNDLE 1 ") and wait_for_next("second") == bundle
    lasted = Clock.now() - 100ms - handed_over
    expect lease - 1s < lasted <= max(lease, delay) + 1s + 50ms
  })
}

test "setting the clock back doesn't strand a bundle" {
  with_network(() => {
    abandon_first_bundle()
    move_clock(-24h)
    wait(3s)
    expect ask("NEXT 0") == first_bundle
  })
}

test "a lease lasts a minute, and a small step back of the clock doesn't end it" {
  with_network(() => {
    abandon_first_bundle()
    move_clock(-30s)
    wait(86s)
    expect ask("NEXT 0") == "NONE"
    wait(5s)
    expect ask("NEXT 0") == first_bundle
  })
}
