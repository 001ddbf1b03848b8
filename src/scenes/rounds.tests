// A round, from its reports to its totals.
import server/scenarios
import ./steps {
  ask_afresh, crash_while_publishing, log_in, receive, report, report_all,
  restart_after_a_power_cut, run_round, send, token_of, with_broker,
}

with scenarios

// ## Reporting

test "only a shop can report, and only for the open round" {
  with_broker(() => {
    log_in("a ann tess")
    expect send("a", "ROUND") == "OK 1 open"
    expect send("a", "REPORT 1 250") == "OK"
    expect send("a", "REPORT 2 250") == "ERR not-open"
    expect send(each("ann", "tess"), "REPORT 1 250") == "ERR forbidden"
  })
}

test "a figure has to be a whole number of cents within the limit" {
  with_broker(() => {
    log_in("a")
    expect send("a", "REPORT 1 1000000000000") == "OK"
    cents = each("-1", "2.50", "1000000000001", "99999999999999999999")
    expect send("a", "REPORT 1 {cents}") == "ERR bad-request"
  })
}

// ## Publishing

test "each analyst is sent their own totals, as each round is published" {
  with_broker(() => {
    log_in("a b c d ann bob tess")
    expect send("ann", "SUBSCRIBE west c d") == "OK 1"
    expect send("ann", "SUBSCRIBE east a b") == "OK 1"
    expect send("bob", "SUBSCRIBE all a b c d") == "OK 1"
    report(1, [("a", 9), ("a", 1), ("b", 20), ("c", 300), ("d", 4000)])
    expect receive("ann") == ""

    expect send("tess", "PUBLISH 1") == "OK"
    expect receive("ann") == "TOTAL 1 east 21 2\nTOTAL 1 west 4300 2\nEND 1\n"
    expect receive("bob") == "TOTAL 1 all 4321 4\nEND 1\n"
    expect receive("a") == "" and receive("tess") == ""

    // Last round's figures don't stand in for the shops that miss this one.
    expect send("ann", "UNSUBSCRIBE east") == "OK"
    report(2, [("a", 2), ("b", 30)])
    expect send("tess", "PUBLISH 2") == "OK"
    expect receive("ann") == "TOTAL 2 west 0 0\nEND 2\n"
    expect receive("bob") == "TOTAL 2 all 32 2\nEND 2\n"
  })
}

test "when a shop misses a round, the newer of two conflicting groups is withheld for that round" {
  with_broker(() => {
    log_in("a b c d ann bob tess")
    expect send("bob", "SUBSCRIBE all a b c d") == "OK 1"
    expect send("ann", "SUBSCRIBE east a b") == "OK 1"
    report(1, [("a", 1), ("b", 20), ("c", 300)])
    expect send("tess", "PUBLISH 1") == "OK"
    expect receive("bob") == "TOTAL 1 all 321 3\nEND 1\n"
    expect receive("ann") == "WITHHELD 1 east\nEND 1\n"

    // A total that nobody is sent can't be combined with anything.
    expect send("bob", "UNSUBSCRIBE all") == "OK"
    report(2, [("a", 2), ("b", 30), ("c", 400)])
    expect send("tess", "PUBLISH 2") == "OK"
    expect receive("bob") == ""
    expect receive("ann") == "TOTAL 2 east 32 2\nEND 2\n"
  })
}

test "only the team can publish, and each round only once" {
  with_broker(() => {
    log_in("a ann tess")
    for caller in ["a", "ann"] { expect send(caller, "PUBLISH 1") == "ERR forbidden" }
    expect send("tess", "PUBLISH 2") == "ERR not-open"
    expect send("tess", "PUBLISH 1 EMPTY") == "OK"
    expect send("tess", "PUBLISH 1") == "ERR published"
    expect send("a", "REPORT 1 5") == "ERR closed"
    expect send("a", "ROUND") == "OK 2 open"
  })
}

test "an analyst can listen in silence, on several connections" {
  with_broker(() => {
    log_in("ann")
    expect send("ann", "SUBSCRIBE east a b") == "OK 1"
    expect send("laptop", "LOGIN {token_of("ann")}") == "OK analyst ann"
    scenarios.wait(24h, jumps: 10)

    log_in("tess")
    expect send("tess", "PUBLISH 1 EMPTY") == "OK"
    for name in ["ann", "laptop"] { expect receive(name) == "TOTAL 1 east 0 0\nEND 1\n" }
  })
}

test "a figure is erased from the disk within a day of the next round's being published" {
  with_broker(() => {
    cents = 0x4B_43_49_55_51  // It's saved as the bytes of "QUICK".
    expect ask_afresh("a", "REPORT 1 {cents}") == "OK"
    for round in 1..=2 {
      expect ask_afresh("tess", "PUBLISH {round} EMPTY") == "OK"
      if each(false, true) { expect ask_afresh("a", "REPORT {round + 1} 5") == "OK" }
      scenarios.wait(24h, jumps: 10)
      expect (scenarios.count_files_containing("QUICK") > 0) == (round == 1)
    }
  })
}

// ## Rounds with no reports

test "a round in which no shop has reported is only published with EMPTY" {
  with_broker(() => {
    log_in("ann tess")
    expect send("ann", "MATCH m a b c") == "OK 1"
    _ = run_round(1)
    expect send("tess", "PUBLISH 2") == "ERR no-reports"
    expect receive("ann") == ""
    expect send("tess", "ROUND") == "OK 2 open"
    expect send("tess", "PUBLISH 3") == "ERR not-open"
    expect send("tess", "PUBLISH 1") == "ERR published"
    expect send("ann", "LATEST m") == "TOTAL 1 m 321 3\nOK"

    report_all(2)
    expect send("tess", "PUBLISH 2 EMPTY") == "OK"
    expect receive("ann") == "MATCHED 2 m 642 321 3\nEND 2\n"
    expect send("tess", "PUBLISH 3 EMPTY") == "OK"
    expect receive("ann") == "MATCHED 3 m 0 0 0\nEND 3\n"

    // A figure of 0 is a report like any other.
    expect ask_afresh("f", "REPORT 4 0") == "OK"
    expect send("tess", "PUBLISH 4") == "OK"
    expect send("tess", "PUBLISH 5 NOW") == "ERR bad-request"
    expect ask_afresh("ann", "PUBLISH 5 EMPTY") == "ERR forbidden"
  })
}

test "a round with no reports that a crash left closed is published without EMPTY" {
  with_broker(() => {
    log_in("tess")
    crash_while_publishing(1)
    restart_after_a_power_cut()
    log_in("tess")
    expect send("tess", "ROUND") == "OK 1 closed"
    expect send("tess", "PUBLISH 1") == "OK"
  })
}

// ## Replaying

test "released totals can be replayed after unsubscribing, and after a power failure" {
  with_broker(() => {
    log_in("a b ann tess")
    expect send("ann", "SUBSCRIBE east a b") == "OK 1"
    report(1, [("a", 1), ("b", 20)])
    expect send("tess", "PUBLISH 1") == "OK"
    report(2, [("a", 2)])
    expect send("tess", "PUBLISH 2") == "OK"
    expect receive("ann") == "TOTAL 1 east 21 2\nEND 1\nWITHHELD 2 east\nEND 2\n"
    expect send("ann", "UNSUBSCRIBE east") == "OK"
    expect send("tess", "PUBLISH 3 EMPTY") == "OK"

    restart_after_a_power_cut()
    log_in("ann")
    expect receive("ann") == ""
    expect send("ann", "REPLAY 1") == "TOTAL 1 east 21 2\nEND 1\nWITHHELD 2 east\nEND 2\nOK"
    expect send("ann", "REPLAY 2") == "WITHHELD 2 east\nEND 2\nOK"
    expect send("ann", "REPLAY 4") == "OK"
    expect send("ann", "REPLAY 5") == "ERR not-open"
  })
}

test "a replay has nothing of other analysts', or from before a subscription" {
  with_broker(() => {
    log_in("a b ann bob tess")
    expect send("bob", "SUBSCRIBE east a b") == "OK 1"
    report(1, [("a", 1), ("b", 20)])
    expect send("tess", "PUBLISH 1") == "OK"

    expect send("ann", "SUBSCRIBE east a b") == "OK 2"
    expect send("ann", "REPLAY 1") == "OK"
    for caller in ["a", "tess"] { expect send(caller, "REPLAY 1") == "ERR forbidden" }
  })
}
