// Runs the broker twice, with figures that differ and totals that don't. Nothing that it sends or
// logs may tell the two runs apart.
import server/scenarios { checkpoint, send_sigterm }
import ./steps {
  crash_while_publishing, first_shops, log_in, receive, report, report_from,
  restart_after_a_power_cut, restart_after_a_torn_write, send, start_broker, with_broker,
}

with scenarios

// Runs a new broker, and returns all that it logs or prints from its start to its shutdown.
fn all_that_is_logged(scenario: fn()) -> List<Text> {
  var logged = List<Text>()
  with_broker(autostart: false, () => {
    since = checkpoint()
    start_broker()
    scenario()
    send_sigterm()
    logged = since.log_lines() + [since.output()]
  })

  logged
}

fn log_of_a_round(a: Int, b: Int) -> List<Text> {
  all_that_is_logged(() => {
    log_in("a b ann tess")
    expect send("ann", "SUBSCRIBE east a b") == "OK 1"
    report(1, [("a", a), ("b", b)])
    expect send("tess", "PUBLISH 1") == "OK"
    expect receive("ann") == "TOTAL 1 east 500 2\nEND 1\n"
  })
}

test "the log is the same whether or not two shops report the same figure" {
  expect log_of_a_round(250, 250) == log_of_a_round(200, 300)
}

// Has every member try every request at each stage of a round, and returns all that they're sent,
// and then the log. Shops a to e report `drafts` and then `figures`, and f misses the round.
fn all_that_is_sent(drafts: [Int], figures: [Int]) -> List<Text> {
  members = "a b c d e f ann bob tess"
  var sent = List<Text>()
  logged = all_that_is_logged(() => {
    log_in(members)
    expect send("ann", "SUBSCRIBE west a b") == "OK 1"
    expect send("bob", "SUBSCRIBE all a b c d e f") == "OK 1"
    expect send("bob", "SUBSCRIBE east c d") == "OK 1"
    for reported in [drafts, figures] {
      for i, cents in reported { sent.push(send(first_shops[i], "REPORT 1 {cents}")) }
    }

    sent.append(try_everything(members, round: 1))
    crash_while_publishing(1)
    restart_after_a_power_cut()
    log_in(members)
    sent.push(send("a", "REPORT 1 100"))
    sent.append(try_everything(members, round: 1))
    sent.push(send("tess", "PUBLISH 1\nPUBLISH 1"))
    sent.push(send("a", "REPORT 1 100"))
    sent.append(try_everything(members, round: 2))
    sent.push(send("tess", "PUBLISH 2 EMPTY"))
    sent.append(try_everything(members, round: 3))
  })

  sent + logged
}

// None of these requests changes a figure or ends the round.
fn try_everything(members: Str, round: Int) -> List<Text> {
  requests = [
    "ROUND",
    "REPORT {round + 1} 100",
    "SUBSCRIBE alone a",
    "SUBSCRIBE west a b",
    "SUBSCRIBE spare a b",
    "MATCH alone a",
    "MATCH pair a b",
    "SUBSCRIBE wrong a a",
    "SUBSCRIBE wrong a z",
    "LIST",
    "UNSUBSCRIBE spare",
    "UNSUBSCRIBE a",
    "REPLAY 1",
    "LATEST west",
    "LATEST east",
    "LATEST two",
    "PUBLISH {round + 1}",
  ]

  replies = members.words().map(member => send(member, requests.join("\n")))
  expect replies.all(lines => lines.lines().size >= requests.size)
  replies
}

test "nothing that's sent or logged depends on the figures, except the totals that are released" {
  set_time_limit(120s)
  sent = all_that_is_sent([100, 200, 300, 400, 500], [100, 200, 300, 400, 500])
  expect sent.any(it => it.contains("TOTAL 1 west 300 2\n"))
  expect sent.any(it => it.contains("TOTAL 1 all 1500 5\nWITHHELD 1 east\n"))

  // Every figure differs, and so does the total that's withheld.
  (drafts, figures) = each(
    ([1, 2, 3, 4, 5], [101, 199, 302, 403, 495]),
    ([1_000_000_000_000; 5], [0, 300, 0, 0, 1200]),
    ([0; 5], [150, 150, 600, 600, 0]),
  )
  expect all_that_is_sent(drafts, figures) == sent
}

// In each round, shop a's figure is up by that round's shift and c's is down by it. No sum that's
// released has one without the other, but that of the panel which is withheld would.
fn all_that_matching_shows(shifts: [Int]) -> List<Text> {
  members = "a c ann bob tess"
  var sent = List<Text>()
  logged = all_that_is_logged(() => {
    log_in(members)
    expect send("ann", "MATCH all a b c d e f") == "OK 1"
    for i, shift in shifts {
      round = i + 1
      if round == 3 { expect send("ann", "MATCH two a b") == "OK 3" }
      report_from(round, if round == 3 { "d e f" } else { "b d e f" })
      report(round, [("a", 500 + shift), ("c", 500 - shift)])
      sent.push(send("tess", "PUBLISH {round}"))
      sent.push(receive("ann"))
      restart_after_a_power_cut()
      log_in(members)
    }

    sent.append(try_everything(members, round: 4))
  })

  sent + logged
}

test "nothing that's sent or logged depends on the kept figures, except the sums that are released" {
  set_time_limit(120s)
  sent = all_that_matching_shows([0, 0, 0])
  expect sent.has("MATCHED 3 all 163000 109000 4\nWITHHELD 3 two\nEND 3\n")
  expect all_that_matching_shows(each([1, 2, 3], [500, -500, 7])) == sent
}

// Nothing is released of round 1 but by LATEST. Shop d misses it, and a's and b's shifts cancel.
fn all_that_latest_shows(shift: Int, e_cents: Int) -> List<Text> {
  var sent = List<Text>()
  logged = all_that_is_logged(() => {
    log_in("a b c e ann tess")
    report(1, [("a", 500 + shift), ("b", 500 - shift), ("c", 300), ("e", e_cents)])
    expect send("tess", "PUBLISH 1") == "OK"
    for (name, shops) in [("all", "a b c d"), ("west", "a b"), ("two", "e f"), ("east", "b c")] {
      expect send("ann", "SUBSCRIBE {name} {shops}") == "OK 2"
      sent.push(send("ann", "LATEST {name}"))
    }
  })

  sent + logged
}

test "nothing that LATEST sends or logs depends on the figures, except the sums that it releases" {
  sent = all_that_latest_shows(0, 7)
  expect sent[..4] == [
    "TOTAL 1 all 1300 3\nOK",
    "WITHHELD 1 west\nOK",
    "WITHHELD 1 two\nOK",
    "WITHHELD 1 east\nOK",
  ]
  expect all_that_latest_shows(each(1, 500, -500), each(0, 1_000_000_000_000)) == sent
}

// Shop a has reported 250, and reports again while the disk is failing.
fn all_that_a_fault_shows(fault: scenarios.DiskFault, cents: Int) -> List<Text> {
  var reply = ""
  logged = all_that_is_logged(() => {
    log_in("a")
    report(1, [("a", 250)])
    scenarios.set_disk_fault(fault)
    reply = send("a", "REPORT 1 {cents}")
    scenarios.kill()
    scenarios.set_disk_fault(:ok)
    start_broker()
  })

  logged + [reply]
}

test "what a failing disk puts in the log doesn't depend on the figure that was being saved" {
  fault: scenarios.DiskFault = each(:error, :full)
  shown = all_that_a_fault_shows(fault, 251)
  expect all_that_a_fault_shows(fault, each(250, 0, 1_000_000_000_000)) == shown
}

fn log_after_a_torn_write(cents: Int) -> List<Text> {
  all_that_is_logged(() => {
    log_in("a")
    report(1, [("a", cents)])
    restart_after_a_torn_write()
  })
}

test "what's logged about a write that a crash cut short doesn't depend on the figures" {
  logged = log_after_a_torn_write(0)
  expect logged.any(line => line.contains("state.torn"))
  expect log_after_a_torn_write(1_000_000_000_000) == logged
}
