// How a connection begins, how its lines are read, and how it ends.
import server/scenarios { checkpoint, send_sigterm, write_bytes }
import ./steps {
  ask_afresh, everyone, log_in, publish, send, start_broker, token_of, tokens_with, with_broker,
  write_tokens,
}

with scenarios

// ## Signing in

test "a token says who is calling" {
  with_broker(() => {
    expect send("a", "LOGIN {token_of("a")}") == "OK shop a"
    expect send("ann", "LOGIN {token_of("ann")}") == "OK analyst ann"
    expect send("tess", "LOGIN {token_of("tess")}") == "OK team tess"
  })
}

test "nothing runs before a good token, or after a line that isn't a request" {
  with_broker(() => {
    (lines, expected) = each(
      ("ROUND\nROUND\n", "ERR bad-request\n"),
      ("LOGIN guess\nROUND\n", "ERR bad-token\n"),
      ("LOGIN {"x".repeat(300)}\nROUND\n", "ERR too-long\n"),
      ("LOGIN {token_of("a")}\nHELLO\nROUND\n", "OK shop a\nERR bad-request\n"),
    )
    reply = write_bytes("stranger", lines, 1s)
    expect reply.bytes().utf8_lossy() == expected
    expect reply.is_closed()
  })
}

test "a member can have two tokens, as while one is being replaced" {
  with_broker(() => {
    write_tokens("{everyone()}a 1 another-0123456789abcdef\n")
    start_broker()
    log_in("a")
    expect send("till", "LOGIN another-0123456789abcdef") == "OK shop a"
  })
}

test "a token of over 250 bytes is loaded, but is too long to sign in with" {
  longest = token_of("a").pad_end(250, 'x')
  too_long = token_of("b").pad_end(251, 'x')
  with_broker(autostart: false, () => {
    write_tokens(tokens_with([]) + "a 1 {longest}\nb 1 {too_long}\n")
    start_broker()
    expect send("a", "LOGIN {longest}") == "OK shop a"
    expect send("b", "LOGIN {too_long}") == "ERR too-long"
  })
}

test "a member can have 20 connections, and one that ends makes room for another" {
  with_broker(() => {
    (name, role) = each(("a", "shop"), ("ann", "analyst"), ("tess", "team"))
    login = "LOGIN {token_of(name)}"
    for i in 0..20 { expect send("desk{i}", login) == "OK {role} {name}" }
    reply = write_bytes("extra", "{login}\nROUND\n", 1s)
    expect reply.bytes() == "ERR try-later\n" and reply.is_closed()
    log_in("b bob")

    // One hangs up, and the broker ends two others.
    scenarios.close("desk0")
    expect send("desk1", "HELLO") == "ERR bad-request"
    expect send("desk2", "x".repeat(400_000)) == "ERR too-long"
    for i in 0..3 { expect send("new{i}", login) == "OK {role} {name}" }
    expect send("another", login) == "ERR try-later"
  })
}

// ## Reading a line

test "a request may have any spacing and leading zeros, but its keywords have to be in capitals" {
  with_broker(() => {
    log_in("a b ann")
    expect send("ann", "SUBSCRIBE\tt  a b\r") == "OK 1"
    expect send("a", "  REPORT 01 007") == "OK"
    expect send("b", "REPORT 1 20") == "OK"
    for (name, line) in [("b", "report 1 5"), ("b", ""), ("tess", "PUBLISH 1 empty")] {
      expect ask_afresh(name, line) == "ERR bad-request"
    }

    expect publish(1) == "TOTAL 1 t 27 2\nEND 1\n"
  })
}

// ## Ending

test "a shop or a team member is disconnected after a minute of silence, and an analyst isn't" {
  names = ["a", "tess", "ann"]
  with_broker(() => {
    for name in names {
      log_in(name)
      expect send("{name}-idle", "LOGIN {token_of(name)}").starts_with("OK ")
    }

    scenarios.wait(55s)
    for name in names { expect send(name, "ROUND") == "OK 1 open" }

    scenarios.wait(10s)
    for name in ["a", "tess"] {
      reply = write_bytes("{name}-idle", "", 1s)
      expect reply.bytes() == "" and reply.is_closed()
    }

    expect send("ann-idle", "ROUND") == "OK 1 open"
  })
}

test "a shutdown doesn't wait for an idle client" {
  with_broker(() => {
    log_in("a ann")
    since = checkpoint()
    send_sigterm()
    expect since.exit_codes() == [0]
    elapsed_ms = checkpoint().at - since.at
    expect elapsed_ms < 1000
  })
}
