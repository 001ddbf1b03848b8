// These tests run the real main on a simulated network, disk and clock.
import server/scenarios { checkpoint, send_sigterm, write_bytes }
import ./scenes/steps {
  ask_afresh, crash_while_publishing, everyone, log_in, receive, report, report_all,
  restart_after_a_power_cut, run_round, send, start_broker, token_of, tokens_with, with_broker,
  write_tokens,
}

with scenarios

// ## Signing in

test "a token says who is calling" {
  with_broker(() => {
    expect send("a", "LOGIN {token_of("a")}") == "OK shop a"
    expect send("ann", "LOGIN {token_of("ann")}") == "OK analyst ann"
    expect send("tess", "LOGIN {token_of("tess")}") == "OK team tess"
  })
}

test "nothing runs before a good token, or after a line that isn't a request" {
  with_broker(() => {
    (lines, expected) = each(
      ("ROUND\nROUND\n", "ERR bad-request\n"),
      ("LOGIN guess\nROUND\n", "ERR bad-token\n"),
      ("LOGIN {"x".repeat(300)}\nROUND\n", "ERR too-long\n"),
      ("LOGIN {token_of("a")}\nHELLO\nROUND\n", "OK shop a\nERR bad-request\n"),
    )
    reply = write_bytes("stranger", lines, 1s)
    expect reply.bytes().utf8_lossy() == expected
    expect reply.is_closed()
  })
}

test "a member can have two tokens, as while one is being replaced" {
  with_broker(() => {
    write_tokens("{everyone()}a 1 another-0123456789abcdef\n")
    start_broker()
    log_in("a")
    expect send("till", "LOGIN another-0123456789abcdef") == "OK shop a"
  })
}

test "a member can have 20 connections, and one that ends makes room for another" {
  with_broker(() => {
    (name, role) = each(("a", "shop"), ("ann", "analyst"), ("tess", "team"))
    login = "LOGIN {token_of(name)}"
    for i in 0..20 { expect send("desk{i}", login) == "OK {role} {name}" }
    reply = write_bytes("extra", "{login}\nROUND\n", 1s)
    expect reply.bytes() == "ERR try-later\n" and reply.is_closed()
    log_in("b bob")

    // One hangs up, and the broker ends two others.
    scenarios.close("desk0")
    expect send("desk1", "HELLO") == "ERR bad-request"
    expect send("desk2", "x".repeat(400_000)) == "ERR too-long"
    for i in 0..3 { expect send("new{i}", login) == "OK {role} {name}" }
    expect send("another", login) == "ERR try-later"
  })
}

// ## Reporting

test "only a shop can report, and only for the open round" {
  with_broker(() => {
    log_in("a ann tess")
    expect send("a", "ROUND") == "OK 1 open"
    expect send("a", "REPORT 1 250") == "OK"
    expect send("a", "REPORT 2 250") == "ERR not-open"
    expect send(each("ann", "tess"), "REPORT 1 250") == "ERR forbidden"
  })
}

test "a figure has to be a whole number of cents within the limit" {
  with_broker(() => {
    log_in("a")
    expect send("a", "REPORT 1 1000000000000") == "OK"
    cents = each("-1", "2.50", "1000000000001", "99999999999999999999")
    expect send("a", "REPORT 1 {cents}") == "ERR bad-request"
  })
}

// ## Subscribing

test "a group is checked against every analyst's groups" {
  with_broker(() => {
    log_in("ann bob")
    expect send("ann", "SUBSCRIBE alone c") == "ERR exposes c"
    expect send("ann", "SUBSCRIBE north a b c") == "OK 1"
    expect send("bob", "SUBSCRIBE small a b") == "ERR exposes c"
    expect send("bob", "SUBSCRIBE same c b a") == "OK 1"
    expect send("bob", "SUBSCRIBE south d e") == "OK 1"
    expect send("ann", "SUBSCRIBE all a b c d e f") == "ERR exposes f"
    expect send("ann", "LIST") == "OK north"
    expect send("bob", "LIST") == "OK same south"
  })
}

test "a grant still counts after unsubscribing, and after a power failure" {
  with_broker(() => {
    log_in("ann")
    expect send("ann", "SUBSCRIBE north a b c") == "OK 1"
    expect send("ann", "UNSUBSCRIBE north") == "OK"
    expect send("ann", "LIST") == "OK"
    expect send("ann", "SUBSCRIBE north a b") == "ERR exposes c"

    restart_after_a_power_cut()
    log_in("ann")
    expect send("ann", "SUBSCRIBE north a b") == "ERR exposes c"
    expect send("ann", "SUBSCRIBE north a b c") == "OK 1"
  })
}

test "grants keep their meaning when shops join and leave" {
  with_broker(() => {
    log_in("ann")
    expect send("ann", "SUBSCRIBE north b c d") == "OK 1"

    write_tokens(everyone().replace("a 1 ", "z 1 "))
    restart_after_a_power_cut()
    log_in("ann")
    expect send("ann", "SUBSCRIBE small b c") == "ERR exposes d"
    expect send("ann", "SUBSCRIBE large b c d z") == "ERR exposes z"
  })
}

test "a subscription needs an analyst, known shops and a free name" {
  with_broker(() => {
    log_in("a tess ann bob")
    for caller in ["a", "tess"] {
      expect send(caller, "SUBSCRIBE north a b") == "ERR forbidden"
    }

    expect send("ann", "SUBSCRIBE north a bob") == "ERR unknown-shop bob"
    expect send("ann", "SUBSCRIBE north a b a") == "ERR repeated-shop a"
    expect send("ann", "SUBSCRIBE north a b") == "OK 1"
    expect send("ann", "SUBSCRIBE north c d") == "ERR name-taken"
    expect send("bob", "UNSUBSCRIBE north") == "ERR not-subscribed"

    // The group that was refused for its name wasn't granted.
    expect send("bob", "SUBSCRIBE north c d e") == "OK 1"
    expect send("bob", "SUBSCRIBE nobody") == "ERR bad-request"
  })
}

test "an analyst who reaches a quota is told which" {
  set_time_limit(120s)
  with_broker(() => {
    write_tokens(tokens_with(List.filled_by(202, i => "s{i}")))
    start_broker()
    log_in("ann")
    for i in 0..100 {
      expect send("ann", "SUBSCRIBE p{i} s{2 * i} s{2 * i + 1}") == "OK 1"
    }

    expect send("ann", "SUBSCRIBE again s0 s1") == "ERR too-many-subscriptions"
    expect send("ann", "MATCH again s0 s1") == "ERR too-many-subscriptions"
    expect send("ann", "UNSUBSCRIBE p0") == "OK"
    expect send("ann", "MATCH more s200 s201") == "ERR too-many-groups"
    expect send("ann", "SUBSCRIBE more s200 s201") == "ERR too-many-groups"
    expect send("ann", "SUBSCRIBE again s0 s1") == "OK 1"

    // A group that's held both ways is one grant.
    expect send("ann", "UNSUBSCRIBE p1") == "OK"
    expect send("ann", "MATCH both s0 s1") == "OK 1"
  })
}

// ## Publishing

test "each analyst is sent their own totals, as each round is published" {
  with_broker(() => {
    log_in("a b c d ann bob tess")
    expect send("ann", "SUBSCRIBE west c d") == "OK 1"
    expect send("ann", "SUBSCRIBE east a b") == "OK 1"
    expect send("bob", "SUBSCRIBE all a b c d") == "OK 1"
    report(1, [("a", 9), ("a", 1), ("b", 20), ("c", 300), ("d", 4000)])
    expect receive("ann") == ""

    expect send("tess", "PUBLISH 1") == "OK"
    expect receive("ann") == "TOTAL 1 east 21 2\nTOTAL 1 west 4300 2\nEND 1\n"
    expect receive("bob") == "TOTAL 1 all 4321 4\nEND 1\n"
    expect receive("a") == "" and receive("tess") == ""

    // Last round's figures don't stand in for the shops that miss this one.
    expect send("ann", "UNSUBSCRIBE east") == "OK"
    report(2, [("a", 2), ("b", 30)])
    expect send("tess", "PUBLISH 2") == "OK"
    expect receive("ann") == "TOTAL 2 west 0 0\nEND 2\n"
    expect receive("bob") == "TOTAL 2 all 32 2\nEND 2\n"
  })
}

test "when a shop misses a round, the newer of two conflicting groups is withheld for that round" {
  with_broker(() => {
    log_in("a b c d ann bob tess")
    expect send("bob", "SUBSCRIBE all a b c d") == "OK 1"
    expect send("ann", "SUBSCRIBE east a b") == "OK 1"
    report(1, [("a", 1), ("b", 20), ("c", 300)])
    expect send("tess", "PUBLISH 1") == "OK"
    expect receive("bob") == "TOTAL 1 all 321 3\nEND 1\n"
    expect receive("ann") == "WITHHELD 1 east\nEND 1\n"

    // A total that nobody is sent can't be combined with anything.
    expect send("bob", "UNSUBSCRIBE all") == "OK"
    report(2, [("a", 2), ("b", 30), ("c", 400)])
    expect send("tess", "PUBLISH 2") == "OK"
    expect receive("bob") == ""
    expect receive("ann") == "TOTAL 2 east 32 2\nEND 2\n"
  })
}

test "only the team can publish, and each round only once" {
  with_broker(() => {
    log_in("a ann tess")
    for caller in ["a", "ann"] { expect send(caller, "PUBLISH 1") == "ERR forbidden" }
    expect send("tess", "PUBLISH 2") == "ERR not-open"
    expect send("tess", "PUBLISH 1 EMPTY") == "OK"
    expect send("tess", "PUBLISH 1") == "ERR published"
    expect send("a", "REPORT 1 5") == "ERR closed"
    expect send("a", "ROUND") == "OK 2 open"
  })
}

test "an analyst can listen in silence, on several connections" {
  with_broker(() => {
    log_in("ann")
    expect send("ann", "SUBSCRIBE east a b") == "OK 1"
    expect send("laptop", "LOGIN {token_of("ann")}") == "OK analyst ann"
    scenarios.wait(24h, jumps: 10)

    log_in("tess")
    expect send("tess", "PUBLISH 1 EMPTY") == "OK"
    for name in ["ann", "laptop"] { expect receive(name) == "TOTAL 1 east 0 0\nEND 1\n" }
  })
}

test "a figure is erased from the disk within a day of the next round's being published" {
  with_broker(() => {
    cents = 0x4B_43_49_55_51  // It's saved as the bytes of "QUICK".
    expect ask_afresh("a", "REPORT 1 {cents}") == "OK"
    for round in 1..=2 {
      expect ask_afresh("tess", "PUBLISH {round} EMPTY") == "OK"
      if each(false, true) { expect ask_afresh("a", "REPORT {round + 1} 5") == "OK" }
      scenarios.wait(24h, jumps: 10)
      expect (scenarios.count_files_containing("QUICK") > 0) == (round == 1)
    }
  })
}

// ## Replaying

test "released totals can be replayed after unsubscribing, and after a power failure" {
  with_broker(() => {
    log_in("a b ann tess")
    expect send("ann", "SUBSCRIBE east a b") == "OK 1"
    report(1, [("a", 1), ("b", 20)])
    expect send("tess", "PUBLISH 1") == "OK"
    report(2, [("a", 2)])
    expect send("tess", "PUBLISH 2") == "OK"
    expect receive("ann") == "TOTAL 1 east 21 2\nEND 1\nWITHHELD 2 east\nEND 2\n"
    expect send("ann", "UNSUBSCRIBE east") == "OK"
    expect send("tess", "PUBLISH 3 EMPTY") == "OK"

    restart_after_a_power_cut()
    log_in("ann")
    expect receive("ann") == ""
    expect send("ann", "REPLAY 1") == "TOTAL 1 east 21 2\nEND 1\nWITHHELD 2 east\nEND 2\nOK"
    expect send("ann", "REPLAY 2") == "WITHHELD 2 east\nEND 2\nOK"
    expect send("ann", "REPLAY 4") == "OK"
    expect send("ann", "REPLAY 5") == "ERR not-open"
  })
}

test "a replay has nothing of other analysts', or from before a subscription" {
  with_broker(() => {
    log_in("a b ann bob tess")
    expect send("bob", "SUBSCRIBE east a b") == "OK 1"
    report(1, [("a", 1), ("b", 20)])
    expect send("tess", "PUBLISH 1") == "OK"

    expect send("ann", "SUBSCRIBE east a b") == "OK 2"
    expect send("ann", "REPLAY 1") == "OK"
    for caller in ["a", "tess"] { expect send(caller, "REPLAY 1") == "ERR forbidden" }
  })
}

// ## Rounds with no reports

test "a round in which no shop has reported is only published with EMPTY" {
  with_broker(() => {
    log_in("ann tess")
    expect send("ann", "MATCH m a b c") == "OK 1"
    _ = run_round(1)
    expect send("tess", "PUBLISH 2") == "ERR no-reports"
    expect receive("ann") == ""
    expect send("tess", "ROUND") == "OK 2 open"
    expect send("tess", "PUBLISH 3") == "ERR not-open"
    expect send("tess", "PUBLISH 1") == "ERR published"
    expect send("ann", "LATEST m") == "TOTAL 1 m 321 3\nOK"

    report_all(2)
    expect send("tess", "PUBLISH 2 EMPTY") == "OK"
    expect receive("ann") == "MATCHED 2 m 642 321 3\nEND 2\n"
    expect send("tess", "PUBLISH 3 EMPTY") == "OK"
    expect receive("ann") == "MATCHED 3 m 0 0 0\nEND 3\n"

    // A figure of 0 is a report like any other.
    expect ask_afresh("f", "REPORT 4 0") == "OK"
    expect send("tess", "PUBLISH 4") == "OK"
    expect send("tess", "PUBLISH 5 NOW") == "ERR bad-request"
    expect ask_afresh("ann", "PUBLISH 5 EMPTY") == "ERR forbidden"
  })
}

test "a round with no reports that a crash left closed is published without EMPTY" {
  with_broker(() => {
    log_in("tess")
    crash_while_publishing(1)
    restart_after_a_power_cut()
    log_in("tess")
    expect send("tess", "ROUND") == "OK 1 closed"
    expect send("tess", "PUBLISH 1") == "OK"
  })
}

// ## Stopping

test "a shutdown doesn't wait for an idle client" {
  with_broker(() => {
    log_in("a ann")
    since = checkpoint()
    send_sigterm()
    expect since.exit_codes() == [0]
    elapsed_ms = checkpoint().at - since.at
    expect elapsed_ms < 1000
  })
}
