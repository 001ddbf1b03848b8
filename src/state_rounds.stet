// Takes a round's reports, closes it, and saves its totals. After a restore, it skips rounds.
part of state

// A second report for the same round replaces the first.
pub fn State.report(edit self, shop: Name, round: Round, cents: Cents) {
  require @shops.has(shop)
  claim succeeds == (round == @round and not @is_closed)
  claim if succeeds { @reports.figure_from(shop) == cents }
  claim every other: Name {
    other == shop or @reports.figure_from(other) == (old @reports).figure_from(other)
  }

  if round > @round { fail Refusal.not_open }
  if round < @round or @is_closed { fail Refusal.closed }
  @reports.put(shop, cents)
}

// What each shop has reported for this round, by the shop's number.
spec fn State.figures(self) -> [Cents?] { @figures_by_shop(@reports) }

// What each shop reported for the round before this one, by the shop's number.
spec fn State.earlier_figures(self) -> [Cents?] { @figures_by_shop(@earlier_reports) }

spec fn State.figures_by_shop(self, round: Reports) -> [Cents?] {
  range_list(0, @shops.count_in(:all)).map(shop => @figure_from(shop, round))
}

spec fn State.figure_from(self, shop: Int, round: Reports) -> Cents? {
  (name, _) = try @shops.entries().first_where(((_, it)) => it.number == shop)
  round.figure_from(name)
}

fn State.reports_by_shop(self, round: Reports) -> List<Report?> {
  claim figures_in(result) == @figures_by_shop(round)

  List.filled_by(@shop_count(), shop => round.get(@shop_name(shop)))
}

// Stops the round from taking reports and new subscriptions. It may be closed already.
pub fn State.close(edit self, round: Round, allows_empty: Bool = false) -> Sheet {
  // Shops don't lose a round before any of them has reported, unless the team means them to.
  claim succeeds == (round == @round and (allows_empty or old @is_closed or @reports.has_any()))
  claim if fails { identical(self, old self) }
  claim if succeeds {
    @is_closed and result.round == round and @agrees_with(result)
  }

  // It has every grant that's due a total and no other, so none is withheld for an unused one.
  claim if succeeds {
    result.plain_grants.is_sorted()
      and every grant: Size { result.plain_grants.has(grant) == @is_due(grant, :plain) }
  }

  if round > @round { fail Refusal.not_open }
  if round < @round { fail Refusal.published }
  if not @is_closed and @reports.is_empty() and not allows_empty { fail Refusal.no_reports }
  @is_closed = true
  @sheet()
}

// Saves the outcomes of the sheet's groups for their subscribers, and opens the next round. Each
// group still has to have a subscriber.
pub fn State.publish(edit self, tallied: TalliedSheet) {
  claim if tallied.sheet.round == old @round { succeeds } else { fails :published }
  claim if succeeds { @round == old @round + 1 and not @is_closed }
  claim if succeeds { lines_are_exact(old self, self) }
  claim if succeeds { round_keeps_secrets(old self, self) }
  claim if succeeds { nobody_is_left_out(old self, self) }
  claim if succeeds { withholding_is_needed(old self, self) }
  claim if succeeds { earlier_round_keeps_secrets(old self, self) }
  claim if succeeds { cutting_is_needed(old self, self) }
  claim if succeeds { sums_are_recorded(old self, self) }
  claim if succeeds { @earlier_reports.has_figures_of(old @reports) }

  // Each subscription gets the outcome of its own grant, so nothing is withheld but by the tally.
  claim if succeeds {
    every key: (Name, Int) {
      every entry in new_entries(old self, self, key) {
        (old self).is_entry_of(tallied, key.0, entry)
      }
    }
  }

  if tallied.sheet.round != @round { fail Refusal.published }
  if not @is_closed or not @is_current(tallied.sheet) { panic("a closed round doesn't change") }
  bulletins = @entries_by_analyst(tallied)
  add_bulletins(edit @bulletins, @round, bulletins)
  @earlier_reports.replace_with(@reports)
  replace_record(edit @earlier_sums, tallied.sums)
  @reports.clear()
  @round += 1
  @is_closed = false

  prove is_publication(old self, self, tallied)
  proof tallied_sums_are_exact(old self, self, tallied)
  proof tallied_sums_are_the_new_ones(old self, self, tallied)
  proof tallied_sums_keep_secrets(old self, self, tallied)
  proof tallied_withholding_is_needed(old self, self, tallied)
  proof tallied_cutting_is_needed(old self, self, tallied)
}

fn State.entries_by_analyst(self, tallied: TalliedSheet) -> Map<Name, List<Entry>> {
  claim every analyst, entries in result {
    every entry in entries { @is_entry_of(tallied, analyst, entry) }
  }

  claim every ((analyst, name), subscription) in @subscriptions.entries() {
    subscription.first_round > @round or has_entry(result.get(analyst) else [], name)
  }

  var bulletins = Map<Name, List<Entry>>()
  for done, ((analyst, name), subscription) in @subscriptions.all().to_list() {
    invariant every (key, it) in @subscriptions.entries()[..done] {
      it.first_round > @round or has_entry(bulletins.get(key.0) else [], key.1)
    }

    if subscription.first_round > @round { continue }
    outcome = tallied.outcome_for(subscription) else panic("it was due when the round closed")
    bulletins.get_or_insert(analyst, []).push(Entry { name, outcome })
  }

  bulletins
}

// The entry is for one of the analyst's subscriptions that's due, and has its grant's outcome.
spec fn State.is_entry_of(self, tallied: TalliedSheet, analyst: Name, entry: Entry) -> Bool {
  subscription = @subscriptions.row((analyst, entry.name)) else return false
  subscription.first_round <= @round and tallied.outcome_for(subscription) == entry.outcome
}

fn add_bulletins(
  edit saved: store.Table<(Name, Int), Bulletin, store.OnDisk>,
  round: Round,
  bulletins: Map<Name, List<Entry>>,
) {
  claim saved.has_same_origin(old saved)
  claim every key: (Name, Int) {
    if key.1 == round and bulletins.get(key.0) is some(entries) {
      (old saved).row(key) is none and saved.row(key)?.entries == entries
    } else {
      identical(saved.row(key), (old saved).row(key))
    }
  }

  for analyst, entries in bulletins {
    invariant every key: (Name, Int) {
      if key.1 == round and not _rest.has(key.0) and bulletins.get(key.0) is some(added) {
        (old saved).row(key) is none and saved.row(key)?.entries == added
      } else {
        identical(saved.row(key), (old saved).row(key))
      }
    }

    saved.insert((analyst, round), Bulletin { entries })
  }
}

// Treats the rounds before this one as published. A backup doesn't know which sums of them were
// released after it was made, so any other sum of their figures might expose a shop.
pub fn State.resume_at(edit self, round: Round) {
  claim @is_done_with_rounds_before(round)
  claim @round == max(old @round, round)
  claim if old @round < round { not @is_closed and not @reports.has_any() }

  // Figures of this round or a later one stay, and so does all that was granted or released.
  claim if old @round > round { identical(self, old self) }
  claim if old @round == round {
    @is_closed == old @is_closed and identical(@reports, old @reports)
  }

  claim identical(@shops, old @shops) and identical(@grants, old @grants)
  claim identical(@subscriptions, old @subscriptions) and identical(@bulletins, old @bulletins)

  if @round > round { return }
  @resumptions += 1
  @earlier_reports.clear()
  @earlier_sums.clear()
  if @round < round {
    @reports.clear()
    @round = round
    @is_closed = false
  }
}

pub fn State.first_bulletin_from(self, analyst: Name, round: Round) -> (Round, Bulletin)? {
  claim if result is some((found, bulletin)) { @bulletins.row((analyst, found)) == bulletin }

  var later = @bulletins.all().under(analyst).from((analyst, round))
  row = try later.next()
  (row.key().1, row.value())
}
