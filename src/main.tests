// These tests run the real main on a simulated network, disk and clock.
import server/scenarios { checkpoint, send_sigterm, start, write_bytes }

with scenarios

const arguments = "--listen 127.0.0.1:8090 --tokens tokens --data data"

fn token_of(name: Str) -> Text { "{name}-0123456789abcdef" }

// The shops are a to f, the analysts are ann and bob, and tess is on the team.
fn everyone() -> Text {
  shops = "a b c d e f".words().map(shop => "{shop} 1 {token_of(shop)}\n").join("")
  shops + "ann 2 {token_of("ann")}\nbob 2 {token_of("bob")}\ntess 3 {token_of("tess")}\n"
}

fn with_broker(scenario: fn()) {
  tokens = everyone()
  scenarios.run(main, settings: arguments.words().list(), files: [("tokens", tokens)], scenario)
}

// Sends a line on the named connection, which stays open, and returns what comes back.
fn send(connection: Str, line: Str) -> Text {
  write_bytes(connection, "{line}\n", 10s).bytes().utf8_lossy().trim_end()
}

// Opens a connection for each of these members, under their own name.
fn log_in(names: Str) {
  for name in names.words() {
    expect send(name, "LOGIN {token_of(name)}").starts_with("OK ")
  }
}

// ## Signing in

test "a token says who is calling" {
  with_broker(() => {
    expect send("a", "LOGIN {token_of("a")}") == "OK shop a"
    expect send("ann", "LOGIN {token_of("ann")}") == "OK analyst ann"
    expect send("tess", "LOGIN {token_of("tess")}") == "OK team tess"
  })
}

test "nothing runs before a good token, or after a line that isn't a request" {
  with_broker(() => {
    (lines, expected) = each(
      ("ROUND\nROUND\n", "ERR bad-request\n"),
      ("LOGIN guess\nROUND\n", "ERR bad-token\n"),
      ("LOGIN {"x".repeat(300)}\nROUND\n", "ERR too-long\n"),
      ("LOGIN {token_of("a")}\nHELLO\nROUND\n", "OK shop a\nERR bad-request\n"),
    )
    reply = write_bytes("stranger", lines, 1s)
    expect reply.bytes().utf8_lossy() == expected
    expect reply.is_closed()
  })
}

test "the broker doesn't start with a bad name, an unknown role or two roles for one name" {
  line = each("Big/Shop 1", "g 4", "a 2")
  tokens = "{everyone()}{line} another-0123456789abcdef\n"
  scenarios.run(main, autostart: false, files: [("tokens", tokens)], () => {
    expect scenarios.run_command(arguments).exit_code == 2
  })
}

// ## Reporting

test "only a shop can report, and only for the open round" {
  with_broker(() => {
    log_in("a ann tess")
    expect send("a", "ROUND") == "OK 1 open"
    expect send("a", "REPORT 1 250") == "OK"
    expect send("a", "REPORT 2 250") == "ERR not-open"
    expect send(each("ann", "tess"), "REPORT 1 250") == "ERR forbidden"
  })
}

test "a figure has to be a whole number of cents within the limit" {
  with_broker(() => {
    log_in("a")
    expect send("a", "REPORT 1 1000000000000") == "OK"
    cents = each("-1", "2.50", "1000000000001", "99999999999999999999")
    expect send("a", "REPORT 1 {cents}") == "ERR bad-request"
  })
}

test "a shutdown doesn't wait for an idle client" {
  with_broker(() => {
    log_in("a ann")
    since = checkpoint()
    send_sigterm()
    expect since.exit_codes() == [0]
    elapsed_ms = checkpoint().at - since.at
    expect elapsed_ms < 1000
  })
}
