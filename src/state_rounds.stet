// Takes a round's reports, closes it, and saves its totals.
part of state

// A second report for the same round replaces the first.
pub fn State.report(edit self, shop: Name, round: Round, cents: Cents) {
  require @shops.has(shop)
  claim succeeds == (round == @round and not @is_closed)
  claim if succeeds { figure_in(@reports.row(shop)) == cents }
  claim every other: Name {
    other == shop or @reports.row(other) == (old @reports).row(other)
  }

  if round > @round { fail Refusal.not_open }
  if round < @round or @is_closed { fail Refusal.closed }
  @reports.put(shop, Report(cents))
}

// What each shop has reported for this round, by the shop's number.
spec fn State.figures(self) -> [Cents?] {
  range_list(0, @shops.count_in(:all)).map(shop => @figure_from(shop))
}

spec fn State.figure_from(self, shop: Int) -> Cents? {
  (name, _) = try @shops.entries().first_where(((_, it)) => it.number == shop)
  figure_in(@reports.row(name))
}

fn State.reports_by_shop(self) -> List<Report?> {
  claim figures_in(result) == @figures()

  List.filled_by(@shop_count(), shop => @reports.get(@shop_name(shop)))
}

// What a round's tally needs. `grants` are those that have a subscriber, oldest first, and `groups`
// are their groups.
pub type Sheet { round: Round, grants: List<Size>, groups: List<Group>, reports: List<Report?> }

// Only this module can see the outcomes, so nobody is sent one before it's saved.
pub type TalliedSheet { sheet: Sheet, outcomes: List<Outcome> }
  claim is_tally_of(@outcomes, @sheet.groups, figures_in(@sheet.reports))

pub fn Sheet.tally(self) -> TalliedSheet {
  TalliedSheet { sheet: self, outcomes: tally_reports(@groups, @reports) }
}

// Stops the round from taking reports and new subscriptions. It may be closed already.
pub fn State.close(edit self, round: Round) -> Sheet {
  claim succeeds == (round == @round)
  claim if succeeds {
    @is_closed and result.round == round and @agrees_with(result)
  }

  // It has every grant that's due a total and no other, so none is withheld for an unused one.
  claim if succeeds {
    result.grants.is_sorted() and every grant: Size { result.grants.has(grant) == @is_due(grant) }
  }

  if round > @round { fail Refusal.not_open }
  if round < @round { fail Refusal.published }
  @is_closed = true

  grants = @due_grants()
  groups = grants.map(number => @grants.get(number)?.group else panic("a grant is never removed"))
  Sheet { round, grants, groups, reports: @reports_by_shop() }
}

fn State.due_grants(self) -> List<Size> {
  claim result.is_sorted() and every grant: Size { result.has(grant) == @is_due(grant) }

  var grants = Set<Size>()
  for done, subscription in @subscriptions.all().values() {
    invariant every grant: Size {
      grants.has(grant) == any (_, it) in @subscriptions.entries()[..done] {
        it.grant == grant and it.first_round <= @round
      }
    }

    if subscription.first_round <= @round { _ = grants.add(subscription.grant) }
  }

  grants.keys().sorted()
}

spec fn State.is_due(self, grant: Size) -> Bool {
  any (_, it) in @subscriptions.entries() { it.grant == grant and it.first_round <= @round }
}

// The sheet has this round's figures, and the group that each of its grants is really for.
spec fn State.agrees_with(self, sheet: Sheet) -> Bool {
  figures_in(sheet.reports) == @figures()
    and sheet.groups.size == sheet.grants.size
    and every i, grant in sheet.grants { @grants.row(grant)?.group == sheet.groups[i] }
}

// Saves the outcomes of the sheet's groups for their subscribers, and opens the next round. Anyone
// who has unsubscribed since the round closed is left out, which can only release less.
pub fn State.publish(edit self, tallied: TalliedSheet) {
  TalliedSheet { sheet, outcomes } = tallied
  if sheet.round != @round { fail Refusal.published }
  if not @is_closed { panic("a sheet's round stays closed until it's published") }
  var bulletins = Map<Name, List<Entry>>()
  for row in @subscriptions.all() {
    (analyst, name) = row.key()
    subscription = row.value()
    if subscription.first_round > @round { continue }
    at = sheet.grants.find(subscription.grant) else panic("it was due when the round closed")
    bulletins.get_or_insert(analyst, []).push(Entry { name, outcome: outcomes[at] })
  }

  for analyst, entries in bulletins {
    invariant @bulletins.has_same_origin(old @bulletins)
    invariant every key: (Name, Int) {
      identical(@bulletins.row(key), (old @bulletins).row(key))
        or (key.1 == @round and (old @bulletins).row(key) is none)
    }

    @bulletins.insert((analyst, @round), Bulletin { entries })
  }

  @reports.clear()
  @round += 1
  @is_closed = false
}

pub fn State.first_bulletin_from(self, analyst: Name, round: Round) -> (Round, Bulletin)? {
  var later = @bulletins.all().under(analyst).from((analyst, round))
  row = try later.next()
  (row.key().1, row.value())
}
