// LATEST, which gives the last published round's total.
import server/scenarios
import ./steps {
  ask_afresh, crash_while_publishing, everyone, journal_before_latest, journal_before_matching,
  log_in, publish, receive, report_all, report_from, restart_after_a_power_cut, run_round, send,
  token_of, with_bob_ahead_of_ann, with_broker, with_two_late_subscribers, without_bob,
  write_tokens,
}

with scenarios

test "a new subscriber gets the last round's total on just that connection, until the next round" {
  with_broker(() => {
    log_in("ann")
    expect send("laptop", "LOGIN {token_of("ann")}") == "OK analyst ann"
    expect run_round(1) == ""
    expect send("ann", "SUBSCRIBE t a b c") == "OK 2"
    expect send("ann", "LATEST t") == "TOTAL 1 t 321 3\nOK"
    expect receive("laptop") == ""
    expect send("ann", "REPLAY 1") == "OK"

    report_from(2, "a")
    restart_after_a_power_cut()
    log_in("ann")
    expect send("ann", "LATEST t") == "TOTAL 1 t 321 3\nOK"
    report_from(2, "b c d e f")
    expect publish(2) == "TOTAL 2 t 642 3\nEND 2\n"
    expect send("ann", "LATEST t") == "TOTAL 2 t 642 3\nOK"
  })
}

test "LATEST gives a matched subscription its group's plain total" {
  with_broker(() => {
    log_in("ann")
    _ = run_round(1, missing: "b")
    expect send("ann", "MATCH m a b c d") == "OK 2"
    expect send("ann", "LATEST m") == "TOTAL 1 m 4301 3\nOK"
    expect run_round(2) == "MATCHED 2 m 8602 4301 3\nEND 2\n"
  })
}

test "LATEST gives 0 if none of the group reported, and has no figures if no shop did" {
  with_broker(() => {
    log_in("ann")
    _ = run_round(1, missing: "e f")
    expect send("ann", "SUBSCRIBE w e f") == "OK 2"
    expect send("ann", "LATEST w") == "TOTAL 1 w 0 0\nOK"
    expect ask_afresh("tess", "PUBLISH 2 EMPTY") == "OK"
    expect receive("ann") == "TOTAL 2 w 0 0\nEND 2\n"
    expect send("ann", "LATEST w") == "ERR no-figures"
  })
}

test "LATEST needs an analyst, one of their own subscriptions and a published round" {
  with_broker(() => {
    log_in("ann")
    expect send("ann", "SUBSCRIBE t a b") == "OK 1"
    expect send("ann", "LATEST t") == "ERR no-figures"
    expect send("ann", "LATEST x") == "ERR not-subscribed"

    _ = run_round(1)
    expect ask_afresh("bob", "LATEST t") == "ERR not-subscribed"
    for caller in ["a", "tess"] { expect ask_afresh(caller, "LATEST t") == "ERR forbidden" }
    for line in ["LATEST", "LATEST t 1", "LATEST T"] {
      expect ask_afresh("ann", line) == "ERR bad-request"
    }

    expect send("ann", "UNSUBSCRIBE t") == "OK"
    expect send("ann", "LATEST t") == "ERR not-subscribed"
  })
}

test "LATEST passes over a round that a crash left closed, until that's published" {
  with_broker(() => {
    log_in("ann")
    _ = run_round(1)
    report_all(2)
    crash_while_publishing(2)

    restart_after_a_power_cut()
    log_in("ann")
    expect send("ann", "SUBSCRIBE t c d") == "OK 3"
    expect send("ann", "LATEST t") == "TOTAL 1 t 4300 2\nOK"
    expect ask_afresh("tess", "PUBLISH 2") == "OK"
    expect receive("ann") == ""
    expect send("ann", "LATEST t") == "TOTAL 2 t 8600 2\nOK"
  })
}

test "LATEST works at once on data from before it" {
  with_broker(journal: journal_before_latest, () => {
    log_in("ann bob")
    expect send("ann", "SUBSCRIBE east a b") == "OK 2"
    expect send("ann", "SUBSCRIBE west c d e f") == "OK 2"
    expect send("ann", "LATEST east") == "TOTAL 1 east 21 2\nOK"
    expect send("ann", "LATEST west") == "TOTAL 1 west 654300 4\nOK"
    expect send("bob", "LATEST all") == "TOTAL 1 all 654321 6\nOK"
  })
}

test "LATEST has no figures from a round that was published before they were kept" {
  with_broker(journal: journal_before_matching, () => {
    expect ask_afresh("ann", "LATEST t") == "ERR no-figures"
  })
}

test "LATEST is withheld if it would expose a shop, with a total that the round released" {
  with_bob_ahead_of_ann(() => {
    expect send("ann", "LATEST east") == "WITHHELD 1 east\nOK"
    write_tokens(without_bob(everyone()))
    restart_after_a_power_cut()
    log_in("ann")
    expect send("ann", "MATCH alone c d") == "OK 2"
    expect send("ann", "LATEST east") == "WITHHELD 1 east\nOK"
    expect send("ann", "LATEST alone") == "WITHHELD 1 alone\nOK"
  })
}

test "LATEST is withheld if it would expose a shop, with a matched line that the round released" {
  with_broker(() => {
    log_in("ann")
    expect send("ann", "MATCH m a b c d") == "OK 1"
    _ = run_round(1, missing: "d")
    expect run_round(2) == "MATCHED 2 m 642 321 3\nEND 2\n"
    expect send("ann", "LATEST m") == "WITHHELD 2 m\nOK"
  })
}

test "a total that LATEST gave counts against later ones, after unsubscribing and a power failure" {
  with_two_late_subscribers(() => {
    expect send("ann", "LATEST east") == "TOTAL 1 east 21 2\nOK"
    expect send("ann", "UNSUBSCRIBE east") == "OK"
    if each(false, true) {
      restart_after_a_power_cut()
      log_in("ann bob")
    }

    expect send("bob", "LATEST all") == "WITHHELD 1 all\nOK"

    expect send("ann", "SUBSCRIBE again a b") == "OK 2"
    expect send("ann", "LATEST again") == "TOTAL 1 again 21 2\nOK"
  })
}

test "a total that LATEST gave counts against the next round's matched lines" {
  with_broker(() => {
    log_in("ann")
    _ = run_round(1)
    expect send("ann", "MATCH m a b c d") == "OK 2"
    report_all(2, missing: "d")
    if each(false, true) {
      crash_while_publishing(2)
      restart_after_a_power_cut()
      log_in("ann")
    }

    // The whole panel's sum for round 1 would differ from this by just d's figure.
    expect send("ann", "LATEST m") == "TOTAL 1 m 4321 4\nOK"
    expect ask_afresh("tess", "PUBLISH 2") == "OK"
    expect receive("ann") == "MATCHED 2 m 42 21 2\nEND 2\n"
  })
}
