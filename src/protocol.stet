// Parses the lines that clients send. README.md describes the protocol.
import ./roster { Role }
import ./values { Cents, Name, Round }

pub type Request = round | report(round: Round, cents: Cents)

pub table may_send(role: Role, request: Request) -> Bool {
  _     | :round        => true
  :shop | :report(_, _) => true
  _     | _             => false
}

// Returns the token from a connection's first line.
pub fn parse_login(line: [u8]) -> Text? {
  ["LOGIN", token] = (try line.utf8()).words().list() else return none
  token
}

pub fn parse(line: [u8]) -> Request? {
  match (try line.utf8()).words().list() {
    ["ROUND"] => :round
    ["REPORT", round, cents] => :report(try parse_round(round), try parse_cents(cents))
    else => none
  }
}

fn parse_round(word: Str) -> Round? { Round.of(try word.parse_digits(10)) }

fn parse_cents(word: Str) -> Cents? { Cents.of(try word.parse_digits(10)) }
