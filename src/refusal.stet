// Why a request was refused. A refused request changes nothing.

pub type Refusal =
  | forbidden  // The caller's role may not make this request.
  | not_open   // The round hasn't opened yet.
  | closed     // The round takes no more reports.

pub fn Refusal.reply(self) -> Text {
  match self {
    :forbidden => "ERR forbidden"
    :not_open => "ERR not-open"
    :closed => "ERR closed"
  }
}
