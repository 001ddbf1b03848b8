// Matched lines, which sum the same shops in two rounds running.
import server/scenarios
import ./steps {
  ask_afresh, crash_while_publishing, everyone, first_shops, journal_before_matching, log_in,
  receive, report_all, restart_after_a_power_cut, run_round, send, start_broker, tokens_with,
  with_broker, without_bob, write_tokens,
}

with scenarios

test "a matched line sums the same shops in two rounds, and is cut while one would be exposed" {
  with_broker(() => {
    lines: List<Text> = [
      "MATCHED 1 all 0 0 0\nEND 1\n",
      "MATCHED 2 all 1308642 654321 6\nEND 2\n",
      "MATCHED 3 all 162903 108602 4\nEND 3\n",
      "MATCHED 4 all 217204 162903 4\nEND 4\n",
      "MATCHED 5 all 3271605 2617284 6\nEND 5\n",
    ]

    log_in("ann")
    expect send("ann", "MATCH all a b c d e f") == "OK 1"
    expect run_round(1) == lines[0]
    expect run_round(2) == lines[1]
    expect run_round(3, missing: "b") == lines[2]

    restart_after_a_power_cut()
    log_in("ann")
    expect run_round(4) == lines[3]
    expect run_round(5) == lines[4]
    expect send("ann", "REPLAY 1") == lines.join("") + "OK"
  })
}

test "a panel is audited against the plain totals of both rounds" {
  with_broker(() => {
    log_in("ann")
    expect send("ann", "MATCH m a b c d e f") == "OK 1"
    expect send("ann", "SUBSCRIBE t a b c d e f") == "OK 1"
    expect run_round(1) == "MATCHED 1 m 0 0 0\nTOTAL 1 t 654321 6\nEND 1\n"
    expect run_round(2, missing: "b") == "MATCHED 2 m 8602 4301 3\nTOTAL 2 t 1308602 5\nEND 2\n"
  })
}

test "a total that was sent to an analyst who has left still counts against matched lines" {
  with_broker(() => {
    log_in("ann bob")
    expect send("bob", "SUBSCRIBE t a b c") == "OK 1"
    expect run_round(1) == ""
    expect receive("bob") == "TOTAL 1 t 321 3\nEND 1\n"

    write_tokens(without_bob(everyone()))
    restart_after_a_power_cut()
    log_in("ann")
    expect send("ann", "MATCH x a b c") == "OK 2"
    expect send("ann", "MATCH y a b c d e") == "OK 2"
    expect run_round(2, missing: "c e") == "WITHHELD 2 x\nMATCHED 2 y 8042 4021 3\nEND 2\n"
  })
}

test "a plain total comes before a matched line, even one whose grant is older" {
  with_broker(() => {
    log_in("ann bob")
    expect send("ann", "MATCH old a b c d") == "OK 1"
    expect send("bob", "SUBSCRIBE east a b") == "OK 1"
    _ = run_round(1)
    expect run_round(2, missing: "d") == "MATCHED 2 old 42 21 2\nEND 2\n"
    expect receive("bob") == "TOTAL 1 east 21 2\nEND 1\nTOTAL 2 east 42 2\nEND 2\n"
  })
}

test "a matched group is decided once, oldest first, in a round that a crash left closed" {
  with_broker(() => {
    log_in("ann bob")
    expect send("bob", "MATCH z a b c d") == "OK 1"
    expect send("ann", "MATCH east a b") == "OK 1"
    expect send("ann", "MATCH same d c b a") == "OK 1"
    _ = run_round(1)
    report_all(2, missing: "d")
    crash_while_publishing(2)

    restart_after_a_power_cut()
    log_in("ann bob")
    expect send("bob", "MATCH late e f") == "OK 3"
    expect ask_afresh("tess", "PUBLISH 2") == "OK"
    expect receive("bob") == "MATCHED 2 z 642 321 3\nEND 2\n"
    expect receive("ann") == "WITHHELD 2 east\nMATCHED 2 same 642 321 3\nEND 2\n"
  })
}

test "the two kinds of subscription share their names, grants and refusals" {
  with_broker(() => {
    log_in("a ann bob")
    expect send("ann", "SUBSCRIBE t a b c d") == "OK 1"
    expect send("ann", "MATCH m a b c") == "ERR exposes d"
    expect send("ann", "MATCH t a b") == "ERR name-taken"
    expect send("ann", "MATCH m a b") == "OK 1"
    expect send("ann", "LIST") == "OK m t"
    expect send("ann", "UNSUBSCRIBE m") == "OK"
    expect send("bob", "SUBSCRIBE u a b e") == "ERR exposes e"
    expect send("a", "MATCH m a b") == "ERR forbidden"
    expect send("ann", "MATCH m") == "ERR bad-request"
  })
}

test "the shop that's cut is the last to be enrolled, whatever its name or place in the request" {
  with_broker(() => {
    write_tokens(tokens_with(first_shops + ["aa"]))
    restart_after_a_power_cut()
    log_in("ann")
    expect send("ann", "MATCH m aa d c b a") == "OK 1"
    expect ask_afresh("aa", "REPORT 1 7") == "OK"
    expect send("ann", "SUBSCRIBE t aa a b c d") == "OK 1"
    _ = run_round(1)
    expect ask_afresh("aa", "REPORT 2 14") == "OK"
    expect run_round(2, missing: "a") == "MATCHED 2 m 640 320 2\nTOTAL 2 t 8654 4\nEND 2\n"
  })
}

test "shops that are new at one start are enrolled in the order of their names" {
  with_broker(autostart: false, () => {
    write_tokens(tokens_with(first_shops.reversed()))
    start_broker()
    log_in("ann bob")
    expect send("ann", "MATCH all f e d c b a") == "OK 1"
    _ = run_round(1)
    expect run_round(2) == "MATCHED 2 all 1308642 654321 6\nEND 2\n"

    // It's f that's cut, and b that's named of the three shops that the last group would expose.
    expect run_round(3, missing: "a") == "MATCHED 3 all 162960 108640 4\nEND 3\n"
    expect send("bob", "SUBSCRIBE x c b") == "OK 4"
    expect send("bob", "SUBSCRIBE y d c") == "OK 4"
    expect send("bob", "SUBSCRIBE z d b") == "ERR exposes b"
  })
}

test "a group of three that one shop misses once can stay cut to two" {
  with_broker(() => {
    log_in("ann")
    expect send("ann", "MATCH m a b c") == "OK 1"
    _ = run_round(1)
    expect run_round(2, missing: "c") == "MATCHED 2 m 42 21 2\nEND 2\n"
    expect run_round(3) == "MATCHED 3 m 63 42 2\nEND 3\n"
    expect run_round(4) == "MATCHED 4 m 84 63 2\nEND 4\n"
    expect run_round(5) == "MATCHED 5 m 105 84 2\nEND 5\n"
    expect send("ann", "LATEST m") == "WITHHELD 5 m\nOK"
  })
}

test "data from before matched totals opens, and its next round has empty panels" {
  with_broker(journal: journal_before_matching, () => {
    log_in("ann")
    expect send("ann", "MATCH m a b c d") == "OK 2"
    for round in 2..=3 { _ = run_round(round) }
    expect send("ann", "REPLAY 1")
      == "TOTAL 1 t 4321 4\nEND 1\n"
        + "MATCHED 2 m 0 0 0\nTOTAL 2 t 8642 4\nEND 2\n"
        + "MATCHED 3 m 12963 8642 4\nTOTAL 3 t 12963 4\nEND 3\nOK"
  })
}
