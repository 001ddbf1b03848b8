// Which groups are granted, and which are refused.
import server/scenarios
import ./steps {
  everyone, log_in, restart_after_a_power_cut, send, start_broker, tokens_with, with_broker,
  write_tokens,
}

with scenarios

test "a group is checked against every analyst's groups" {
  with_broker(() => {
    log_in("ann bob")
    expect send("ann", "SUBSCRIBE alone c") == "ERR exposes c"
    expect send("ann", "SUBSCRIBE north a b c") == "OK 1"
    expect send("bob", "SUBSCRIBE small a b") == "ERR exposes c"
    expect send("bob", "SUBSCRIBE same c b a") == "OK 1"
    expect send("bob", "SUBSCRIBE south d e") == "OK 1"
    expect send("ann", "SUBSCRIBE all a b c d e f") == "ERR exposes f"
    expect send("ann", "LIST") == "OK north"
    expect send("bob", "LIST") == "OK same south"
  })
}

test "a grant still counts after unsubscribing, and after a power failure" {
  with_broker(() => {
    log_in("ann")
    expect send("ann", "SUBSCRIBE north a b c") == "OK 1"
    expect send("ann", "UNSUBSCRIBE north") == "OK"
    expect send("ann", "LIST") == "OK"
    expect send("ann", "SUBSCRIBE north a b") == "ERR exposes c"

    restart_after_a_power_cut()
    log_in("ann")
    expect send("ann", "SUBSCRIBE north a b") == "ERR exposes c"
    expect send("ann", "SUBSCRIBE north a b c") == "OK 1"
  })
}

test "grants keep their meaning when shops join and leave" {
  with_broker(() => {
    log_in("ann")
    expect send("ann", "SUBSCRIBE north b c d") == "OK 1"

    write_tokens(everyone().replace("a 1 ", "z 1 "))
    restart_after_a_power_cut()
    log_in("ann")
    expect send("ann", "SUBSCRIBE small b c") == "ERR exposes d"
    expect send("ann", "SUBSCRIBE large b c d z") == "ERR exposes z"
  })
}

test "a subscription needs an analyst, known shops and a free name" {
  with_broker(() => {
    log_in("a tess ann bob")
    for caller in ["a", "tess"] {
      expect send(caller, "SUBSCRIBE north a b") == "ERR forbidden"
    }

    expect send("ann", "SUBSCRIBE north a bob") == "ERR unknown-shop bob"
    expect send("ann", "SUBSCRIBE north a b a") == "ERR repeated-shop a"
    expect send("ann", "SUBSCRIBE north a b") == "OK 1"
    expect send("ann", "SUBSCRIBE north c d") == "ERR name-taken"
    expect send("bob", "UNSUBSCRIBE north") == "ERR not-subscribed"

    // The group that was refused for its name wasn't granted.
    expect send("bob", "SUBSCRIBE north c d e") == "OK 1"
    expect send("bob", "SUBSCRIBE nobody") == "ERR bad-request"
  })
}

test "an analyst who reaches a quota is told which" {
  set_time_limit(120s)
  with_broker(() => {
    write_tokens(tokens_with(List.filled_by(202, i => "s{i}")))
    start_broker()
    log_in("ann")
    for i in 0..100 {
      expect send("ann", "SUBSCRIBE p{i} s{2 * i} s{2 * i + 1}") == "OK 1"
    }

    expect send("ann", "SUBSCRIBE again s0 s1") == "ERR too-many-subscriptions"
    expect send("ann", "MATCH again s0 s1") == "ERR too-many-subscriptions"
    expect send("ann", "UNSUBSCRIBE p0") == "OK"
    expect send("ann", "MATCH more s200 s201") == "ERR too-many-groups"
    expect send("ann", "SUBSCRIBE more s200 s201") == "ERR too-many-groups"
    expect send("ann", "SUBSCRIBE again s0 s1") == "OK 1"

    // A group that's held both ways is one grant.
    expect send("ann", "UNSUBSCRIBE p1") == "OK"
    expect send("ann", "MATCH both s0 s1") == "OK 1"
  })
}
