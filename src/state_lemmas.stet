// Why saving a tally keeps the rules in state_rules.stet.
part of state

// The change gives each subscription that's due its outcome in a tally of this very round.
spec fn is_publication(before: State, after: State, tallied: TalliedSheet) -> Bool {
  before.agrees_with(tallied.sheet)
    and nobody_is_left_out(before, after)
    and every key: (Name, Int) {
      every entry in new_entries(before, after, key) { before.is_entry_of(tallied, key.0, entry) }
    }
}

proof fn tallied_sums_are_exact(before: State, after: State, tallied: TalliedSheet) {
  require is_publication(before, after, tallied)
  claim lines_are_exact(before, after)
}

// Each grant in the tally has a subscriber, who is given its outcome.
proof fn a_due_grant_is_given_its_line(
  before: State,
  after: State,
  tallied: TalliedSheet,
  grant: Size,
  kind: Kind,
) {
  require is_publication(before, after, tallied), before.is_due(grant, kind)
  claim any key: (Name, Int) {
    any entry in new_entries(before, after, key) {
      before.subscriptions.row((key.0, entry.name)) is some(it)
        and it.grant == grant
        and it.kind == kind
        and tallied.outcome_for(it) == entry.outcome
    }
  }
}

proof fn tallied_totals_are_the_new_ones(before: State, after: State, tallied: TalliedSheet) {
  require is_publication(before, after, tallied)
  claim every shops: Group {
    is_new_total(before, after, shops) == tallied.sheet.totals(tallied.plain_outcomes).has(shops)
  }

  groups = tallied.sheet.groups
  figures = before.figures()

  prove every at, outcome in tallied.plain_outcomes {
    outcome is :withheld or is_new_total(before, after, reporters(groups[at], figures))
  } by {
    a_due_grant_is_given_its_line(before, after, tallied, tallied.sheet.plain_grants[at], :plain)
  }

  prove every shops in released(groups, figures, tallied.plain_outcomes) {
    is_new_total(before, after, shops)
  }

  prove every shops: Group {
    if is_new_total(before, after, shops) {
      released(groups, figures, tallied.plain_outcomes).has(shops)
    }
  }
}

proof fn tallied_panels_are_the_new_ones(before: State, after: State, tallied: TalliedSheet) {
  spec sheet = tallied.sheet

  require is_publication(before, after, tallied)

  claim every at, outcome in tallied.matched_outcomes {
    if shops_used(outcome, sheet.panels[at]) is some(shops) {
      is_new_panel_of(before, after, shops, sheet.matched_grants[at])
    }
  }

  claim every shops: Group {
    is_new_panel(before, after, shops)
      == used_panels(sheet.panels, tallied.matched_outcomes).has(shops)
  }

  prove every at, outcome in tallied.matched_outcomes {
    if shops_used(outcome, sheet.panels[at]) is some(shops) {
      is_new_panel_of(before, after, shops, sheet.matched_grants[at])
    }
  } by {
    a_due_grant_is_given_its_line(before, after, tallied, sheet.matched_grants[at], :matched)
  }

  prove every shops in used_panels(sheet.panels, tallied.matched_outcomes) {
    is_new_panel(before, after, shops)
  }

  prove every shops: Group {
    if is_new_panel(before, after, shops) {
      used_panels(sheet.panels, tallied.matched_outcomes).has(shops)
    }
  }
}

proof fn tallied_sums_are_the_new_ones(before: State, after: State, tallied: TalliedSheet) {
  require is_publication(before, after, tallied)
  claim every shops: Group { is_new_sum(before, after, shops) == tallied.sums.has(shops) }

  tallied_totals_are_the_new_ones(before, after, tallied)
  tallied_panels_are_the_new_ones(before, after, tallied)
}

proof fn tallied_sums_keep_secrets(before: State, after: State, tallied: TalliedSheet) {
  require is_publication(before, after, tallied)
  claim round_keeps_secrets(before, after)
  claim earlier_round_keeps_secrets(before, after)

  tallied_sums_are_the_new_ones(before, after, tallied)
  prove every pool: List<Group> {
    if every shops in pool { is_new_sum(before, after, shops) } { keeps_secrets(pool) }
  } by {
    secrecy.any_pool_keeps_secrets(tallied.sums, pool)
  }

  sheet = tallied.sheet
  tallied_panels_are_the_new_ones(before, after, tallied)
  if sheet.panels.is_empty() { return }
  audited = sheet.earlier_sums + used_panels(sheet.panels, tallied.matched_outcomes)

  prove every pool: List<Group> {
    if every shops in pool { is_earlier_sum(before, after, shops) } { keeps_secrets(pool) }
  } by {
    secrecy.any_pool_keeps_secrets(audited, pool)
  }
}

proof fn tallied_withholding_is_needed(before: State, after: State, tallied: TalliedSheet) {
  require is_publication(before, after, tallied)
  claim withholding_is_needed(before, after)

  groups = tallied.sheet.groups
  figures = before.figures()
  tallied_totals_are_the_new_ones(before, after, tallied)
  prove every at, outcome in tallied.plain_outcomes {
    outcome is :withheld or is_new_total(before, after, reporters(groups[at], figures))
  }

  prove every at, outcome in tallied.plain_outcomes {
    outcome is :total(_, _) or would_expose(before, after, reporters(groups[at], figures))
  } by {
    pool = released(groups, figures, tallied.plain_outcomes[..at])
    prove every shops in pool { is_new_total(before, after, shops) }
    prove outcome is :total(_, _) or not keeps_secrets(pool + [reporters(groups[at], figures)])
  }
}

proof fn tallied_cutting_is_needed(before: State, after: State, tallied: TalliedSheet) {
  require is_publication(before, after, tallied)
  claim cutting_is_needed(before, after)

  prove every at, outcome in tallied.matched_outcomes {
    is_cut_as_needed(before, after, tallied.sheet.matched_grants[at], outcome)
  } by {
    one_cut_is_needed(before, after, tallied, at)
  }
}

proof fn one_cut_is_needed(before: State, after: State, tallied: TalliedSheet, at: Size) {
  spec sheet = tallied.sheet

  require is_publication(before, after, tallied), at < sheet.matched_grants.size

  claim is_cut_as_needed(before, after, sheet.matched_grants[at], tallied.matched_outcomes[at])

  tallied_totals_are_the_new_ones(before, after, tallied)
  tallied_panels_are_the_new_ones(before, after, tallied)
  grant = sheet.matched_grants[at]
  older = used_panels(sheet.panels, tallied.matched_outcomes[..at])
  sums = tallied.sheet.totals(tallied.plain_outcomes) + older
  earlier_sums = sheet.earlier_sums + older
  prove every i in 0..at { sheet.matched_grants[i] < grant }
  prove every shops in older { is_older_panel(before, after, shops, grant) }
  prove comes_before(before, after, PoolOfTwoRounds { sums, earlier_sums }, grant)
}
