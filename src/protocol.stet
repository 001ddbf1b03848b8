// Parses the lines that clients send, and formats totals. README.md describes the protocol.
import ./roster { Role }
import ./state { Bulletin }
import ./tally { Outcome }
import ./values { Cents, Kind, Name, Round }

pub type Request =
  | round
  | report(round: Round, cents: Cents)
  | subscribe(kind: Kind, name: Name, shops: List<Name>)
  | unsubscribe(name: Name)
  | list
  | replay(from: Round)
  | latest(name: Name)
  | publish(round: Round, allows_empty: Bool)

pub table may_send(role: Role, request: Request) -> Bool {
  _        | :round         => true
  :shop    | :report(_, _)  => true
  :team    | :publish(_, _) => true
  :analyst | :replay(_)     => true
  :analyst | :latest(_)     => true
  :analyst | :subscribe(_, _, _) or :unsubscribe(_) or :list => true
  _        | _              => false
}

// Returns the token from a connection's first line.
pub fn parse_login(line: [u8]) -> Text? {
  ["LOGIN", token] = (try line.utf8()).words().list() else return none
  token
}

pub fn parse(line: [u8]) -> Request? {
  words = (try line.utf8()).words().list()
  match words {
    ["ROUND"] => :round
    ["REPORT", round, cents] => :report(try parse_round(round), try parse_cents(cents))
    ["SUBSCRIBE", name, _, ..] => :subscribe(:plain, try Name.of(name), try parse_names(words[2..]))
    ["MATCH", name, _, ..] => :subscribe(:matched, try Name.of(name), try parse_names(words[2..]))
    ["UNSUBSCRIBE", name] => :unsubscribe(try Name.of(name))
    ["LIST"] => :list
    ["REPLAY", round] => :replay(try parse_round(round))
    ["LATEST", name] => :latest(try Name.of(name))
    ["PUBLISH", round] => :publish(try parse_round(round), false)
    ["PUBLISH", round, "EMPTY"] => :publish(try parse_round(round), true)
    else => none
  }
}

fn parse_names(words: [Str]) -> List<Name>? {
  var names = List<Name>()
  for word in words { names.push(try Name.of(word)) }

  names
}

pub fn parse_round(word: Str) -> Round? { Round.of(try word.parse_digits(10)) }

fn parse_cents(word: Str) -> Cents? { Cents.of(try word.parse_digits(10)) }

pub fn format_bulletin(round: Round, bulletin: Bulletin) -> Text {
  lines = bulletin.entries.map(entry => format_line(round, entry.name, entry.outcome))
  lines.join("") + "END {round}\n"
}

pub fn format_line(round: Round, name: Name, outcome: Outcome) -> Text {
  match outcome {
    :total(cents, shops) => "TOTAL {round} {name} {cents} {shops}\n"
    :matched(cents, earlier_cents, shops) =>
      "MATCHED {round} {name} {cents} {earlier_cents} {shops}\n"
    :withheld => "WITHHELD {round} {name}\n"
  }
}
