// Gives a subscription's total for the last published round. That's one more sum of the round's
// figures, so it has to be audited against those on record, and it goes on record itself.
part of state

pub data Latest { round: Round, outcome: Outcome }

// Returns the subscription's shops that reported in the last published round.
pub fn State.latest_shops(self, analyst: Name, name: Name) -> Group {
  subscription = @subscriptions.get((analyst, name)) else fail Refusal.not_subscribed
  if @earlier_reports.is_empty() { fail Refusal.no_figures }

  grant = @grants.get(subscription.grant) else panic("a grant is never removed")
  reports = @reports_by_shop(@earlier_reports)
  grant.group.filter(shop => reports[shop] is not none)
}

// A sum that isn't on record yet needs a ruling on its shops, given the record as it is now.
// Without that, this changes nothing and returns none.
pub fn State.release_latest(edit self, analyst: Name, name: Name, ruling: Ruling?) -> Latest? {
  shops = @latest_shops(analyst, name)
  round: Round = @round - 1
  record = @recorded_sums()
  if not record.has(shops) {
    given = try ruling
    if given.groups != record or given.group != shops { return none }
    if not given.is_safe { return Latest { round, outcome: :withheld } }
    @earlier_sums.insert(record.size, Sum { shops })
  }

  cents = add_up_reports(shops, @reports_by_shop(@earlier_reports))
  Latest { round, outcome: :total(cents, shops.size) }
}
