// Takes a round's reports, closes it, and saves its totals.
part of state

// A second report for the same round replaces the first.
pub fn State.report(edit self, shop: Name, round: Round, cents: Cents) {
  if round > @round { fail Refusal.not_open }
  if round < @round or @is_closed { fail Refusal.closed }
  @reports.put(shop, Report(cents))
}

// What a round's tally needs. `grants` are those that have a subscriber, oldest first, and `groups`
// are their groups.
pub type Sheet { round: Round, grants: List<Size>, groups: List<Group>, reports: List<Report?> }

// Only this module can see the outcomes, so nobody is sent one before it's saved.
pub type TalliedSheet { sheet: Sheet, outcomes: List<Outcome> }
  claim is_tally_of(@outcomes, @sheet.groups, figures_in(@sheet.reports))

pub fn Sheet.tally(self) -> TalliedSheet {
  TalliedSheet { sheet: self, outcomes: tally_reports(@groups, @reports) }
}

// Stops the round from taking reports and new subscriptions. It may be closed already.
pub fn State.close(edit self, round: Round) -> Sheet {
  if round > @round { fail Refusal.not_open }
  if round < @round { fail Refusal.published }
  @is_closed = true

  var reports = List<Report?>.filled(@shop_count(), none)
  for row in @reports.all() {
    shop = @shops.get(row.key()) else panic("only an enrolled shop can sign in and report")
    reports[shop.number] = row.value()
  }

  due = @subscriptions.all().values().filter(it => it.first_round <= round)
  grants = Set.of(due.map(it => it.grant)).keys().sorted()
  groups = grants.map(number => @grants.get(number)?.group else panic("a grant is never removed"))
  Sheet { round, grants, groups, reports }
}

// Saves the outcomes of the sheet's groups for their subscribers, and opens the next round. Anyone
// who has unsubscribed since the round closed is left out, which can only release less.
pub fn State.publish(edit self, tallied: TalliedSheet) {
  TalliedSheet { sheet, outcomes } = tallied
  if sheet.round != @round { fail Refusal.published }
  if not @is_closed { panic("a sheet's round stays closed until it's published") }
  var bulletins = Map<Name, List<Entry>>()
  for row in @subscriptions.all() {
    (analyst, name) = row.key()
    subscription = row.value()
    if subscription.first_round > @round { continue }
    at = sheet.grants.find(subscription.grant) else panic("it was due when the round closed")
    bulletins.get_or_insert(analyst, []).push(Entry { name, outcome: outcomes[at] })
  }

  for analyst, entries in bulletins {
    invariant @bulletins.has_same_origin(old @bulletins)
    invariant every key: (Name, Int) {
      identical(@bulletins.row(key), (old @bulletins).row(key))
        or (key.1 == @round and (old @bulletins).row(key) is none)
    }

    @bulletins.insert((analyst, @round), Bulletin { entries })
  }

  @reports.clear()
  @round += 1
  @is_closed = false
}

pub fn State.first_bulletin_from(self, analyst: Name, round: Round) -> (Round, Bulletin)? {
  var later = @bulletins.all().under(analyst).from((analyst, round))
  row = try later.next()
  (row.key().1, row.value())
}
