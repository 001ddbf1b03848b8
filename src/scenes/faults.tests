// A scene that calls `simulate` runs many times, each with a different fault inside that call: a
// crash, a power loss, a full disk or a failed sync, at each write and sync in turn.
import server/scenarios { checkpoint }
import ./steps {
  ask_afresh, everyone, log_in, receive, report, report_all, report_without_d,
  restart_after_a_power_cut, restart_after_a_torn_write, send, start_broker, token_of,
  with_bob_ahead_of_ann, with_broker, with_two_late_subscribers, without_bob, write_tokens,
}

with scenarios

test "whatever fails, a subscription that exists counts against later groups" {
  with_broker(() => {
    log_in("ann")
    reply = simulate(() => send("ann", "SUBSCRIBE north a b c"))

    conflicting = ask_afresh("bob", "SUBSCRIBE small a b")
    if ask_afresh("ann", "LIST") == "OK north" {
      expect conflicting == "ERR exposes c"
    } else {
      expect conflicting == "OK 1" and reply != "OK 1"
    }
  })
}

test "whatever fails, a round never gets two different totals" {
  with_broker(() => {
    log_in("a b ann tess")
    expect send("ann", "SUBSCRIBE east a b c") == "OK 1"
    report(1, [("a", 1), ("b", 20)])
    (reply, seen) = simulate(() => (send("tess", "PUBLISH 1"), receive("ann")))

    // If a total had been sent, a second one with this figure would expose it.
    is_counted = ask_afresh("c", "REPORT 1 300") == "OK"
    retry = ask_afresh("tess", "PUBLISH 1")
    expect retry == "ERR published" or (retry == "OK" and reply != "OK" and seen == "")

    bulletin = "TOTAL 1 east {if is_counted { "321 3" } else { "21 2" }}\nEND 1\n"
    expect seen == "" or seen == bulletin
    expect ask_afresh("ann", "REPLAY 1") == "{bulletin}OK"
  })
}

test "whatever fails, the next round is matched with this one's figures and audited against its sums" {
  with_broker(() => {
    expect ask_afresh("ann", "MATCH m a b c d e f") == "OK 1"
    expect ask_afresh("ann", "SUBSCRIBE t a b c d e f") == "OK 1"
    report_all(1)
    log_in("tess")
    reply = simulate(() => send("tess", "PUBLISH 1"))
    retry = ask_afresh("tess", "PUBLISH 1")
    expect retry == "ERR published" or (retry == "OK" and reply != "OK")

    report_all(2, missing: "b")
    expect ask_afresh("tess", "PUBLISH 2") == "OK"
    expect ask_afresh("ann", "REPLAY 2")
      == "MATCHED 2 m 8602 4301 3\nTOTAL 2 t 1308602 5\nEND 2\nOK"
  })
}

test "whatever fails, a last total that was sent counts against later ones" {
  with_two_late_subscribers(() => {
    // She asks twice, since a sum that couldn't be saved mustn't then pass for one that's on
    // record.
    seen = simulate(
      () => send("ann", "LATEST east") + send("laptop", "LOGIN {token_of("ann")}\nLATEST east")
    )

    restart_after_a_power_cut()
    later = (ask_afresh("bob", "LATEST all"), ask_afresh("ann", "LATEST east"))
    expect later == ("WITHHELD 1 all\nOK", "TOTAL 1 east 21 2\nOK")
      or (later == ("TOTAL 1 all 321 3\nOK", "WITHHELD 1 east\nOK") and not seen.contains("TOTAL"))
  })
}

test "whatever fails in a start, nobody is served until a former analyst's subscriptions have ended" {
  with_bob_ahead_of_ann(() => {
    report_without_d(2)
    write_tokens(without_bob(everyone()))
    simulate(() => start_broker())

    expect ask_afresh("tess", "PUBLISH 2") == "OK"
    expect ask_afresh("ann", "REPLAY 2") == "TOTAL 2 east 21 2\nEND 2\nOK"
  })
}

test "whatever fails in a start that resumes, nobody is served until the old figures are gone" {
  with_bob_ahead_of_ann(() => {
    report_without_d(2)
    simulate(() => start_broker("--resume-at 3"))
    expect ask_afresh("tess", "ROUND") == "OK 3 open"

    restart_after_a_power_cut()
    expect ask_afresh("tess", "PUBLISH 3") == "ERR no-reports"
    expect ask_afresh("bob", "LATEST all") == "ERR no-figures"
  })
}

// A size, an offset or a checksum from the store's files would depend on the figures in them.
test "whatever fails while figures are saved, published and erased, no number is logged" {
  with_broker(() => {
    since = checkpoint()
    expect ask_afresh("ann", "SUBSCRIBE east a b") == "OK 1"
    expect ask_afresh("a", "REPORT 1 1") == "OK"
    restart_after_a_torn_write()

    log_in("b tess")
    _ = simulate(() => (send("b", "REPORT 1 20"), send("tess", "PUBLISH 1")))
    scenarios.wait(24h, jumps: 10)
    start_broker()
    expect since.log_lines().filter(line => line.words().any(word => word.to_int() is not none))
      == []
  })
}

test "no shop's figure is logged, even when it can't be saved" {
  with_broker(() => {
    log_in("a b")
    since = checkpoint()
    expect send("a", "REPORT 1 987654321") == "OK"
    scenarios.set_disk_fault(:error)
    expect send("b", "REPORT 1 987654321") == "ERR down"
    expect since.was_logged("the store failed")
    expect since.places_reached("987654321").is_empty()
  })
}
