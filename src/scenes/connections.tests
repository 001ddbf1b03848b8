// How a connection begins and ends.
import server/scenarios { checkpoint, send_sigterm, write_bytes }
import ./steps { everyone, log_in, send, start_broker, token_of, with_broker, write_tokens }

with scenarios

// ## Signing in

test "a token says who is calling" {
  with_broker(() => {
    expect send("a", "LOGIN {token_of("a")}") == "OK shop a"
    expect send("ann", "LOGIN {token_of("ann")}") == "OK analyst ann"
    expect send("tess", "LOGIN {token_of("tess")}") == "OK team tess"
  })
}

test "nothing runs before a good token, or after a line that isn't a request" {
  with_broker(() => {
    (lines, expected) = each(
      ("ROUND\nROUND\n", "ERR bad-request\n"),
      ("LOGIN guess\nROUND\n", "ERR bad-token\n"),
      ("LOGIN {"x".repeat(300)}\nROUND\n", "ERR too-long\n"),
      ("LOGIN {token_of("a")}\nHELLO\nROUND\n", "OK shop a\nERR bad-request\n"),
    )
    reply = write_bytes("stranger", lines, 1s)
    expect reply.bytes().utf8_lossy() == expected
    expect reply.is_closed()
  })
}

test "a member can have two tokens, as while one is being replaced" {
  with_broker(() => {
    write_tokens("{everyone()}a 1 another-0123456789abcdef\n")
    start_broker()
    log_in("a")
    expect send("till", "LOGIN another-0123456789abcdef") == "OK shop a"
  })
}

test "a member can have 20 connections, and one that ends makes room for another" {
  with_broker(() => {
    (name, role) = each(("a", "shop"), ("ann", "analyst"), ("tess", "team"))
    login = "LOGIN {token_of(name)}"
    for i in 0..20 { expect send("desk{i}", login) == "OK {role} {name}" }
    reply = write_bytes("extra", "{login}\nROUND\n", 1s)
    expect reply.bytes() == "ERR try-later\n" and reply.is_closed()
    log_in("b bob")

    // One hangs up, and the broker ends two others.
    scenarios.close("desk0")
    expect send("desk1", "HELLO") == "ERR bad-request"
    expect send("desk2", "x".repeat(400_000)) == "ERR too-long"
    for i in 0..3 { expect send("new{i}", login) == "OK {role} {name}" }
    expect send("another", login) == "ERR try-later"
  })
}

// ## Stopping

test "a shutdown doesn't wait for an idle client" {
  with_broker(() => {
    log_in("a ann")
    since = checkpoint()
    send_sigterm()
    expect since.exit_codes() == [0]
    elapsed_ms = checkpoint().at - since.at
    expect elapsed_ms < 1000
  })
}
