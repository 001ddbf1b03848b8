// Gathers all that a round's lines are worked out from, so that the tally can run outside a change.
part of state

// Each list of grants has those with a subscriber of that kind, oldest first.
pub type Sheet {
  round: Round,
  reports: List<Report?>,
  earlier_reports: List<Report?>,
  earlier_sums: List<Group>,
  plain_grants: List<Size>,
  groups: List<Group>,  // Each plain grant's shops.
  matched_grants: List<Size>,
  panels: List<Group>,  // Each matched grant's shops that reported in both rounds.
}

fn State.sheet(self) -> Sheet {
  claim result.round == @round and @agrees_with(result)

  reports = @reports_by_shop(@reports)
  earlier_reports = @reports_by_shop(@earlier_reports)
  plain_grants = @due_grants(:plain)
  matched_grants = @due_grants(:matched)
  panels = @groups_of(matched_grants).map(group => shops_in_both(group, reports, earlier_reports))
  Sheet {
    round: @round,
    reports,
    earlier_reports,
    earlier_sums: @recorded_sums(),
    groups: @groups_of(plain_grants),
    plain_grants,
    matched_grants,
    panels,
  }
}

// The sheet was made by an earlier change, which a proof of this one can't see.
fn State.is_current(self, sheet: Sheet) -> Bool {
  claim if result { @agrees_with(sheet) }

  current = @sheet()
  have_same_figures(sheet.reports, current.reports)
    and have_same_figures(sheet.earlier_reports, current.earlier_reports)
    and sheet.earlier_sums == current.earlier_sums
    and sheet.plain_grants == current.plain_grants
    and sheet.groups == current.groups
    and sheet.matched_grants == current.matched_grants
    and sheet.panels == current.panels
}

// The sheet has both rounds' figures, the record, and the real shops of each grant that's due.
spec fn State.agrees_with(self, sheet: Sheet) -> Bool {
  figures_in(sheet.reports) == @figures()
    and figures_in(sheet.earlier_reports) == @earlier_figures()
    and (every shops: Group {
      sheet.earlier_sums.has(shops) == is_on_record(@earlier_sums, shops)
    })
    and @are_due(sheet.plain_grants, :plain)
    and sheet.groups.size == sheet.plain_grants.size
    and (every i, grant in sheet.plain_grants { @grants.row(grant)?.group == sheet.groups[i] })
    and @are_due(sheet.matched_grants, :matched)
    and sheet.panels.size == sheet.matched_grants.size
    and (every i, grant in sheet.matched_grants { @panel(grant) == sheet.panels[i] })
}

// Each of these grants is due a line of this kind, and they're oldest first, with no repeats.
spec fn State.are_due(self, grants: [Size], kind: Kind) -> Bool {
  grants.is_sorted()
    and grants.all_distinct(grant => grant)
    and every grant in grants { @is_due(grant, kind) }
}

fn State.due_grants(self, kind: Kind) -> List<Size> {
  claim result.is_sorted() and every grant: Size { result.has(grant) == @is_due(grant, kind) }
  claim result.all_distinct(grant => grant)

  var grants = Set<Size>()
  for done, subscription in @subscriptions.all().values() {
    invariant every grant: Size {
      grants.has(grant) == any (_, it) in @subscriptions.entries()[..done] {
        it.grant == grant and it.kind == kind and it.first_round <= @round
      }
    }

    if subscription.kind == kind and subscription.first_round <= @round {
      _ = grants.add(subscription.grant)
    }
  }

  grants.keys().sorted()
}

spec fn State.is_due(self, grant: Size, kind: Kind) -> Bool {
  any (_, it) in @subscriptions.entries() {
    it.grant == grant and it.kind == kind and it.first_round <= @round
  }
}

fn State.groups_of(self, grants: [Size]) -> List<Group> {
  claim result.size == grants.size
  claim every i, grant in grants { @grants.row(grant)?.group == result[i] }

  grants.map(number => @grants.get(number)?.group else panic("a grant is never removed"))
}

spec fn State.panel(self, grant: Int) -> Group? {
  panel_of((try @grants.row(grant)).group, @figures(), @earlier_figures())
}

fn shops_in_both(group: [Shop], reports: [Report?], earlier_reports: [Report?]) -> Group {
  claim result == panel_of(group, figures_in(reports), figures_in(earlier_reports))

  group.filter(shop => reports[shop] is not none and earlier_reports[shop] is not none)
}

// ## The tally

// Only this module can see the outcomes, so nobody is sent one before it's saved. `sums` has the
// shops in each sum that they release of this round's figures.
pub type TalliedSheet {
  sheet: Sheet,
  plain_outcomes: List<Outcome>,
  matched_outcomes: List<Outcome>,
  sums: List<Group>,
}
  claim is_tally_of(@plain_outcomes, @sheet.groups, figures_in(@sheet.reports))
  claim is_matching_of(
    @matched_outcomes,
    @sheet.panels,
    figures_in(@sheet.reports),
    @sheet.totals(@plain_outcomes),
    figures_in(@sheet.earlier_reports),
    @sheet.earlier_sums,
  )
  claim @sums == @sheet.totals(@plain_outcomes) + used_panels(@sheet.panels, @matched_outcomes)

// The shops in each plain total that's released.
spec fn Sheet.totals(self, outcomes: [Outcome]) -> [Group] {
  released(@groups, figures_in(@reports), outcomes)
}

pub fn Sheet.tally(self) -> TalliedSheet {
  var audit = Audit(@reports.size)
  plain_outcomes = tally_reports(@groups, @reports, edit audit)
  matched_outcomes = match_reports(@panels, @reports, edit audit, @earlier_reports, @earlier_sums)
  TalliedSheet { sheet: self, plain_outcomes, matched_outcomes, sums: audit.groups }
}

fn TalliedSheet.outcome_for(self, subscription: Subscription) -> Outcome? {
  match subscription.kind {
    :plain => @plain_outcomes.get(try @sheet.plain_grants.find(subscription.grant))
    :matched => @matched_outcomes.get(try @sheet.matched_grants.find(subscription.grant))
  }
}
