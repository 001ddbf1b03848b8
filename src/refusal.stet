// Why a request was refused. A refused request changes nothing, except that a PUBLISH that gets
// `try_later` may have closed its round.
import ./values { Name }

pub type Refusal =
  | forbidden   // The caller's role may not make this request.
  | not_open    // The round hasn't opened yet.
  | closed      // The round takes no more reports.
  | published   // The round has been published already.
  | no_reports  // No shop has reported for the round, and the team didn't say EMPTY.
  | unknown_shop(Name)
  | repeated_shop(Name)
  | exposes(Name)  // This shop's figure could be solved for.
  | name_taken
  | not_subscribed
  | no_figures  // None are kept from the last published round, or none has been published.
  | too_many_subscriptions
  | too_many_groups
  | try_later

pub fn Refusal.reply(self) -> Text {
  match self {
    :forbidden => "ERR forbidden"
    :not_open => "ERR not-open"
    :closed => "ERR closed"
    :published => "ERR published"
    :no_reports => "ERR no-reports"
    :unknown_shop(shop) => "ERR unknown-shop {shop}"
    :repeated_shop(shop) => "ERR repeated-shop {shop}"
    :exposes(shop) => "ERR exposes {shop}"
    :name_taken => "ERR name-taken"
    :not_subscribed => "ERR not-subscribed"
    :no_figures => "ERR no-figures"
    :too_many_subscriptions => "ERR too-many-subscriptions"
    :too_many_groups => "ERR too-many-groups"
    :try_later => "ERR try-later"
  }
}
