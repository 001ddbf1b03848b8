// The steps that the scenes in this folder share. A scene runs the real main on a simulated
// network, disk and clock.
import server/scenarios { checkpoint, power_loss, send_sigterm, start, write_bytes }
import ../broker_model { Members }
import ../main

// ## Members

pub const first_shops: List<Text> = ["a", "b", "c", "d", "e", "f"]
const first_figures: List<Int> = [1, 20, 300, 4000, 50_000, 600_000]

pub fn token_of(name: Str) -> Text { "{name}-0123456789abcdef" }

pub fn tokens_of(members: Members) -> Text {
  members.shops.map(name => "{name} 1 {token_of(name)}\n").join("")
    + members.analysts.map(name => "{name} 2 {token_of(name)}\n").join("")
    + members.team.map(name => "{name} 3 {token_of(name)}\n").join("")
}

pub fn members_with(shops: [Text]) -> Members {
  Members { shops, analysts: ["ann", "bob"], team: ["tess"] }
}

pub fn tokens_with(shops: [Text]) -> Text { tokens_of(members_with(shops)) }

pub fn everyone() -> Text { tokens_with(first_shops) }

pub fn without_bob(tokens: Str) -> Text { tokens.replace("bob 2 {token_of("bob")}\n", "") }

// The next start reads this.
pub fn write_tokens(tokens: Str) { scenarios.write_file("tokens", tokens) }

// ## Starting and crashing

pub const arguments = "--listen 127.0.0.1:8090 --tokens tokens --data data"
const journal_path = "data/state.1"

// This journal was written by the last build that had no MATCH. In it, Ann sent
// `SUBSCRIBE t a b c d`, every shop reported, and round 1 was published.
pub const journal_before_matching: [u8] = embed "before_matching.journal"

// This journal was written by the last build that had no LATEST. In it, Bob sent
// `SUBSCRIBE all a b c d e f`, every shop reported, and round 1 was published.
pub const journal_before_latest: [u8] = embed "before_latest.journal"

// Runs the scenario on a new machine that has everyone's tokens, and no data unless it's given a
// journal. `simulate` only brings the broker back after a fault if `autostart` is on.
pub fn with_broker(journal: [u8]? = none, autostart: Bool = true, scenario: fn()) {
  tokens = everyone()
  var files: List<(Str, [u8])> = [("tokens", tokens.bytes)]
  if journal is some(bytes) { files.push((journal_path, bytes)) }
  scenarios.run(main.main, autostart, settings: arguments.words().list(), files: files, scenario)
}

// Stops the broker cleanly if it's running, and starts it. No start keeps an earlier one's options.
pub fn start_broker(options: Str = "") {
  start("{arguments} {options}".words().map(word => Text(word)))
}

pub fn restart_after_a_power_cut(options: Str = "") {
  power_loss()
  start_broker(options)
}

// Leaves the start of a line at the end of the store's journal, which is padded with zeros.
pub fn restart_after_a_torn_write() {
  scenarios.kill()
  journal = scenarios.read_file_bytes(journal_path) else never
  end = journal.find_last_where(byte => byte != 0) else never
  scenarios.write_file(journal_path, concat([journal[..end + 1], "\n12345"]))
  start_broker()
}

// Cuts the power between a PUBLISH's two changes, which leaves the round closed.
pub fn crash_while_publishing(round: Int) {
  is_closed = ask_afresh("tess", "ROUND") == "OK {round} closed"
  expect send("afresh", "LOGIN {token_of("tess")}") == "OK team tess"
  scenarios.set_disk_fault(:slow(2s))
  patience = if is_closed { 1s } else { 3s }
  expect write_bytes("afresh", "PUBLISH {round} EMPTY\n", patience).bytes() == ""
  power_loss()
  scenarios.set_disk_fault(:ok)
  scenarios.close("afresh")
}

// Stops the broker, and returns the last line of a start that has to exit with code 2.
pub fn refusal_of(tokens: Str, options: Str = "") -> Text {
  if scenarios.program_is_running() { send_sigterm() }
  write_tokens(tokens)
  refused = scenarios.start_command("{arguments} {options}")
  expect refused.wait_for_exit(10s) == 2
  refused.stderr().lines().last() else never
}

// Returns the lines about subscriptions that the broker logs during these steps.
pub fn subscriptions_logged_by(steps: fn()) -> List<Text> {
  since = checkpoint()
  steps()
  since.log_lines().filter(line => line.contains("subscription"))
}

// ## Backups

pub type Backup = Map<Text, List<u8>>

pub fn copy_data() -> Backup {
  scenarios.main_host().edit_disk(disk => {
    var files = copy disk.files
    files.retain((path, _) => path.starts_with("data/"))
    files
  })
}

// Stops the broker, and replaces its data folder.
pub fn put_back(backup: Backup) {
  send_sigterm()
  for path in copy_data().keys() { scenarios.remove_file(path) }
  for path, contents in backup { scenarios.write_file(path, contents) }
}

// ## Connections

// Opens a new connection for each of these members, under their own name.
pub fn log_in(names: Str) {
  for name in names.words() {
    scenarios.connect_to(name, 8090)
    expect send(name, "LOGIN {token_of(name)}").starts_with("OK ")
  }
}

// Sends a line on the named connection, which stays open, and returns what comes back.
pub fn send(connection: Str, line: Str) -> Text {
  write_bytes(connection, "{line}\n", 10s).bytes().utf8_lossy().trim_end()
}

// Returns what a connection has been sent since it last looked.
pub fn receive(connection: Str) -> Text { write_bytes(connection, "", 1s).bytes().utf8_lossy() }

// Signs in on a new connection, and returns the reply to one request.
pub fn ask_afresh(name: Str, line: Str) -> Text {
  expect send("afresh", "LOGIN {token_of(name)}").starts_with("OK ")
  reply = send("afresh", line)
  scenarios.close("afresh")
  reply
}

// ## Rounds

// Each of these shops reports on the connection that it has open.
pub fn report(round: Int, figures: [(Str, Int)]) {
  for (shop, cents) in figures { expect send(shop, "REPORT {round} {cents}") == "OK" }
}

// Each of these shops reports its first figure times the round's number.
pub fn report_from(round: Int, shops: Str) {
  for shop in shops.words() {
    cents = round * first_figures[first_shops.find(shop) else never]
    expect ask_afresh(shop, "REPORT {round} {cents}") == "OK"
  }
}

// Every shop does so, except those that miss the round.
pub fn report_all(round: Int, missing: Str = "") {
  report_from(round, first_shops.filter(shop => not missing.words().has(shop)).join(" "))
}

// Returns what Ann is sent.
pub fn publish(round: Int) -> Text {
  expect ask_afresh("tess", "PUBLISH {round}") == "OK"
  receive("ann")
}

// Runs a round in which no shop has reported yet, and returns what Ann is sent.
pub fn run_round(round: Int, missing: Str = "") -> Text {
  report_all(round, missing)
  publish(round)
}

// ## Where several scenes begin

// Shop d misses the round, so the totals of "all" and "east" would differ by just c's figure.
pub fn report_without_d(round: Int) { report(round, [("a", 1), ("b", 20), ("c", 300)]) }

// Starts from the end of a round in which Bob's older grant cost Ann her total.
pub fn with_bob_ahead_of_ann(scenario: fn()) {
  with_broker(() => {
    log_in("a b c ann bob tess")
    expect send("bob", "SUBSCRIBE all a b c d") == "OK 1"
    expect send("ann", "SUBSCRIBE east a b") == "OK 1"
    report_without_d(1)
    expect send("tess", "PUBLISH 1") == "OK"
    expect receive("bob") == "TOTAL 1 all 321 3\nEND 1\n"
    expect receive("ann") == "WITHHELD 1 east\nEND 1\n"
    scenario()
  })
}

// Shop d has missed round 1. Then Bob subscribed to "all", and Ann to "east", which conflict in it.
pub fn with_two_late_subscribers(scenario: fn()) {
  with_broker(() => {
    log_in("ann bob")
    _ = run_round(1, missing: "d")
    expect send("bob", "SUBSCRIBE all a b c d") == "OK 2"
    expect send("ann", "SUBSCRIBE east a b") == "OK 2"
    scenario()
  })
}
