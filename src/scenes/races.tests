// Several members act at the same time.
import tasks
import server/scenarios { write_bytes }
import ./model_driver { sample_request, Verb }
import ./steps {
  ask_afresh, log_in, receive, report, report_all, report_from, run_round, send, token_of,
  with_broker, with_two_late_subscribers,
}

with scenarios

// Sends each line on its own member's connection, all at once and in every order.
fn send_at_once(requests: [(Str, Str)]) -> List<Text> {
  simulate(only: [], () => tasks.map(requests, ((name, line)) => send(name, line)))
}

test "when two analysts ask at once for groups that are only safe apart, one gets theirs" {
  with_broker(() => {
    log_in("ann bob")
    requests = [("ann", "SUBSCRIBE x a b"), ("bob", "SUBSCRIBE y a b c")]
    replies = send_at_once(requests)
    expect replies.sorted() == ["ERR exposes c", "OK 1"]
  })
}

test "a report that races with publishing is in the total exactly if it was accepted" {
  with_broker(() => {
    log_in("a b c ann tess")
    expect send("ann", "SUBSCRIBE east a b c") == "OK 1"
    report(1, [("a", 1), ("b", 20)])

    replies = send_at_once([("c", "REPORT 1 300"), ("tess", "PUBLISH 1")])
    expect replies == ["OK", "OK"] or replies == ["ERR closed", "OK"]
    total = if replies[0] == "OK" { "321 3" } else { "21 2" }
    expect receive("ann") == "TOTAL 1 east {total}\nEND 1\n"
  })
}

test "when the only report races with publishing, the round is never published without it" {
  with_broker(() => {
    log_in("a ann tess")
    expect send("ann", "SUBSCRIBE east a b") == "OK 1"

    replies = send_at_once([("a", "REPORT 1 5"), ("tess", "PUBLISH 1")])
    seen = (replies[1], receive("ann"))
    expect replies[0] == "OK"
    expect seen == ("ERR no-reports", "") or seen == ("OK", "WITHHELD 1 east\nEND 1\n")
  })
}

test "a subscription that races with publishing starts from the round that its reply names" {
  with_broker(() => {
    log_in("a b c ann bob tess")
    expect send("bob", "SUBSCRIBE all a b c d") == "OK 1"
    report(1, [("a", 1), ("b", 20), ("c", 300)])

    replies = send_at_once([("ann", "SUBSCRIBE east a b"), ("tess", "PUBLISH 1")])
    seen = "{replies[0]}\n{receive("ann")}"
    expect seen == "OK 2\n" or seen == "OK 1\nWITHHELD 1 east\nEND 1\n"
    expect receive("bob") == "TOTAL 1 all 321 3\nEND 1\n"
  })
}

test "unsubscribing as a round is published lets out exactly one of two totals that conflict" {
  with_broker(() => {
    log_in("a b c ann bob tess")
    expect send("bob", "SUBSCRIBE all a b c d") == "OK 1"
    expect send("ann", "SUBSCRIBE east a b") == "OK 1"
    report(1, [("a", 1), ("b", 20), ("c", 300)])

    replies = send_at_once([("bob", "UNSUBSCRIBE all"), ("tess", "PUBLISH 1")])
    expect replies[0].lines().has("OK") and replies[1] == "OK"

    // It's as if Bob left either before the PUBLISH or after it.
    seen = (ask_afresh("bob", "REPLAY 1"), receive("ann"))
    expect seen == ("OK", "TOTAL 1 east 21 2\nEND 1\n")
      or seen == ("TOTAL 1 all 321 3\nEND 1\nOK", "WITHHELD 1 east\nEND 1\n")
  })
}

test "a total isn't withheld for the sake of one that nobody is given" {
  with_broker(() => {
    log_in("a b c ann bob tess")
    expect send("bob", "SUBSCRIBE all a b c d") == "OK 1"
    expect send("ann", "SUBSCRIBE east a b") == "OK 1"
    report(1, [("a", 1), ("b", 20), ("c", 300)])

    // Bob asks to leave after the round has closed, and before its totals are saved.
    scenarios.set_disk_fault(:slow(2s))
    expect write_bytes("tess", "PUBLISH 1\n", 1s).bytes() == ""
    expect write_bytes("bob", "UNSUBSCRIBE all\n", 500ms).bytes() == ""
    scenarios.set_disk_fault(:ok)
    scenarios.wait(10s)

    expect receive("tess") == "OK\n"
    expect receive("ann") == "WITHHELD 1 east\nEND 1\n"
    expect receive("bob") == "TOTAL 1 all 321 3\nEND 1\nOK\n"
  })
}

test "a MATCH that races with publishing and a report looks back from the round that its reply names" {
  with_broker(() => {
    log_in("ann")
    _ = run_round(1)
    report_from(2, "a b d e f")

    log_in("c tess")
    replies = send_at_once([("ann", "MATCH m a b c"), ("c", "REPORT 2 600"), ("tess", "PUBLISH 2")])
    sums = if replies[1] == "OK" { "642 321 3" } else { "42 21 2" }
    seen = "{replies[0]}\n{receive("ann")}"
    expect seen == "OK 3\n" or seen == "OK 2\nMATCHED 2 m {sums}\nEND 2\n"
  })
}

test "when two analysts ask at once for last totals that are only safe apart, one gets theirs" {
  with_two_late_subscribers(() => {
    replies = send_at_once([("ann", "LATEST east"), ("bob", "LATEST all")])
    expect replies == ["TOTAL 1 east 21 2\nOK", "WITHHELD 1 all\nOK"]
      or replies == ["WITHHELD 1 east\nOK", "TOTAL 1 all 321 3\nOK"]
    expect [send("ann", "LATEST east"), send("bob", "LATEST all")] == replies
  })
}

test "a LATEST that races with publishing either counts against its matched lines or comes after" {
  with_broker(() => {
    log_in("bob")
    _ = run_round(1)
    expect ask_afresh("ann", "MATCH m a b c d") == "OK 2"
    expect send("bob", "SUBSCRIBE t a b c d") == "OK 2"
    report_all(2, missing: "d")

    log_in("tess")
    replies = send_at_once([("bob", "LATEST t"), ("tess", "PUBLISH 2")])
    expect replies[1] == "OK"
    expect ask_afresh("ann", "REPLAY 2")
      == if replies[0].contains("TOTAL 1 t 4321 4\nOK") {
        "WITHHELD 2 m\nEND 2\nOK"
      } else {
        expect replies[0] == "TOTAL 2 t 642 3\nEND 2\nTOTAL 2 t 642 3\nOK"
        "MATCHED 2 m 642 321 3\nEND 2\nOK"
      }
  })
}

test "LATEST waits for a round that's being published, and then gives that round's total" {
  with_broker(() => {
    log_in("ann")
    round = each(1, 2)
    if round == 2 { _ = run_round(1) }
    expect send("ann", "SUBSCRIBE t a b") == "OK {round}"
    report_all(round)

    log_in("tess")
    scenarios.set_disk_fault(:slow(2s))
    expect write_bytes("tess", "PUBLISH {round}\n", 1s).bytes() == ""
    expect write_bytes("ann", "ROUND\nLATEST t\n", 500ms).bytes() == "OK {round} open\n"
    scenarios.set_disk_fault(:ok)
    scenarios.wait(10s)

    line = "TOTAL {round} t {21 * round} 2\n"
    expect receive("ann") == "{line}END {round}\n{line}OK\n"
  })
}

test "no connection is sent a last total while its sum is still being saved" {
  with_two_late_subscribers(() => {
    expect send("laptop", "LOGIN {token_of("ann")}") == "OK analyst ann"
    scenarios.set_disk_fault(:slow(2s))
    expect write_bytes("ann", "LATEST east\n", 500ms).bytes() == ""
    scenarios.close("ann")
    expect write_bytes("laptop", "LATEST east\n", 500ms).bytes() == ""
    scenarios.set_disk_fault(:ok)
    scenarios.wait(10s)
    expect receive("laptop") == "TOTAL 1 east 21 2\nOK\n"
  })
}

test "when a round is published twice at once, its totals are sent once" {
  with_broker(() => {
    log_in("a b ann tess")
    expect send("laptop", "LOGIN {token_of("tess")}") == "OK team tess"
    expect send("ann", "SUBSCRIBE east a b") == "OK 1"
    report(1, [("a", 1), ("b", 20)])

    replies = send_at_once([("tess", "PUBLISH 1"), ("laptop", "PUBLISH 1")])
    expect replies.sorted() == ["ERR published", "OK"]
    expect receive("ann") == "TOTAL 1 east 21 2\nEND 1\n"
    expect send("a", "ROUND") == "OK 2 open"
  })
}

// ## Fair turns

test "an earlier reply isn't held back while a slow request runs" {
  with_broker(() => {
    (name, request) =
      each(("ann", "SUBSCRIBE east a b"), ("ann", "UNSUBSCRIBE west"), ("tess", "PUBLISH 1 EMPTY"))
    log_in("ann tess")
    expect send("ann", "SUBSCRIBE west c d") == "OK 1"
    scenarios.set_disk_fault(:slow(2s))
    expect write_bytes(name, "ROUND\n{request}\n", 1s).bytes() == "OK 1 open\n"
    scenarios.set_disk_fault(:ok)
  })
}

test "an analyst who subscribes on many connections at once doesn't keep another waiting" {
  with_broker(() => {
    log_in("bob")
    for i in 0..20 {
      expect send("desk{i}", "LOGIN {token_of("ann")}") == "OK analyst ann"
    }

    // Each turn now takes 2 s, as a large audit would. Bob waits for one of Ann's, and his own.
    scenarios.set_disk_fault(:slow(2s))
    for i in 0..20 { _ = write_bytes("desk{i}", "SUBSCRIBE x{i} a b\n", 10ms) }
    expect write_bytes("bob", "SUBSCRIBE y c d\n", 5s).bytes() == "OK 1\n"
    scenarios.set_disk_fault(:ok)
  })
}

test "whatever an analyst asks on all their connections, anyone else waits for just one of them" {
  set_time_limit(120s)
  flood = each(Verb.all)
  (name, request) = each(
    ("a", "REPORT 1 5"),
    ("bob", "SUBSCRIBE y c d"),
    ("bob", "UNSUBSCRIBE x"),
    ("tess", "PUBLISH 1 EMPTY"),
  )
  with_broker(() => {
    log_in("a bob tess")
    expect send("bob", "SUBSCRIBE x a b") == "OK 1"
    for i in 0..20 {
      expect send("desk{i}", "LOGIN {token_of("ann")}") == "OK analyst ann"
      expect send("desk{i}", "SUBSCRIBE held{i} a b") == "OK 1"
    }

    scenarios.set_disk_fault(:slow(2s))
    for i in 0..20 {
      line = match flood {
        :subscribe => "SUBSCRIBE new{i} a b"
        :subscribe_matched => "MATCH new{i} a b"
        :unsubscribe => "UNSUBSCRIBE held{i}"
        :latest => "LATEST held{i}"
        else => sample_request(flood, 1).line()
      }

      _ = write_bytes("desk{i}", "{line}\n", 10ms)
    }

    // Each change may wait for the save before it, and then takes 2 s. PUBLISH makes two.
    patience = if name == "tess" { 9s } else { 5s }
    expect write_bytes(name, "{request}\n", patience).bytes().starts_with("OK")
    scenarios.set_disk_fault(:ok)
  })
}

test "an analyst who has many last totals saved at once doesn't keep another waiting" {
  (name, request) = each(("bob", "LATEST x"), ("bob", "UNSUBSCRIBE x"), ("tess", "PUBLISH 2 EMPTY"))
  with_broker(() => {
    log_in("ann bob tess")
    _ = run_round(1)
    expect send("bob", "SUBSCRIBE x a b c d e f") == "OK 2"
    groups = ["a b", "c d", "e f", "a b c d", "a b e f", "c d e f"]
    for i, shops in groups {
      expect send("desk{i}", "LOGIN {token_of("ann")}") == "OK analyst ann"
      expect send("desk{i}", "SUBSCRIBE held{i} {shops}") == "OK 2"
    }

    // Each change takes 2 s. PUBLISH makes two, and LATEST may have to wait for two turns.
    scenarios.set_disk_fault(:slow(2s))
    for i in 0..groups.size { _ = write_bytes("desk{i}", "LATEST held{i}\n", 10ms) }
    patience = if request == "UNSUBSCRIBE x" { 5s } else { 7s }
    expect write_bytes(name, "{request}\n", patience).bytes().ends_with("OK\n")
    scenarios.set_disk_fault(:ok)
  })
}
