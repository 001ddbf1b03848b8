// The rules that every change to the saved data keeps. `stet prove` shows that no change in the
// program can break one, including any that's added later.
part of state

// A rule that goes through `keeps_rule` also runs after every change, and nothing is saved if it's
// broken. The rest never run, since checking secrecy would take an audit at each change.
pub State is saved_state.Stored {
  fn rules(before: State, after: State, edit tx: saved_state.Tx) {
    // These two bind every change. Unless this function states some rule itself, the prover can't
    // pass those of the functions below on to each change.
    if not tx.skips_proof {
      proved require identical(after.grants, before.grants) or keeps_secrets(after.granted())
      proved require never_goes_back(before, after)
    }

    rules_of_every_change(before, after, edit tx)
    if after.resumptions != before.resumptions {
      rules_of_resuming(before, after, edit tx)
    } else if after.round != before.round {
      rules_of_publishing(before, after, edit tx)
    } else {
      rules_of_other_changes(before, after, edit tx)
    }
  }
}

fn rules_of_every_change(before: State, after: State, edit tx: saved_state.Tx) {
  numbers_stay =
    tx.keeps_rule("a shop keeps its number", after.shops.all_old_rows(before.shops, _ => false))
  proved require numbers_stay

  grants_stay = tx.keeps_rule(
    "a grant is never changed or removed",
    after.grants.all_old_rows(before.grants, _ => false),
  )
  proved require grants_stay

  bulletins_stay = tx.keeps_rule(
    "a released total is never changed or removed",
    after.bulletins.all_old_rows(before.bulletins, _ => false),
  )
  proved require bulletins_stay

  first_open_round = if before.is_closed { before.round + 1 } else { before.round }
  subscriptions_start_later = tx.keeps_rule(
    "a subscription starts with the first round that's open",
    after.subscriptions.all_changes(before.subscriptions, (_, _, new) => {
      new is none or new?.first_round == first_open_round
    }),
  )
  proved require subscriptions_start_later
}

fn rules_of_publishing(before: State, after: State, edit tx: saved_state.Tx) {
  is_in_order = tx.keeps_rule(
    "a round is closed and then published, and the next one follows",
    before.is_closed and after.round - 1 == before.round,
  )
  proved require is_in_order

  releases_one_round = tx.keeps_rule(
    "publishing a round releases no other round's totals",
    after.bulletins.all_changes(before.bulletins, ((_, round), _, _) => round == before.round),
  )
  proved require releases_one_round

  starts_empty = tx.keeps_rule("no figure carries into the next round", after.reports.is_empty())
  proved require starts_empty

  if not tx.skips_proof {
    proved require round_keeps_secrets(before, after)
    proved require earlier_round_keeps_secrets(before, after)
    proved require lines_are_exact(before, after)
    proved require withholding_is_needed(before, after)
    proved require cutting_is_needed(before, after)
    proved require nobody_is_left_out(before, after)
    proved require sums_are_recorded(before, after)
    proved require after.earlier_reports.has_figures_of(before.reports)
  }
}

fn rules_of_resuming(before: State, after: State, edit tx: saved_state.Tx) {
  nothing_is_released(before, after, edit tx)

  starts_afresh = tx.keeps_rule(
    "resuming keeps nothing of the round before",
    after.earlier_reports.is_empty() and after.earlier_sums.size() == 0,
  )
  proved require starts_afresh

  if after.round == before.round {
    round_carries_on(before, after, edit tx)
  } else {
    skips_ahead = tx.keeps_rule(
      "resuming only skips to a later round, which opens with no figures",
      after.round > before.round and not after.is_closed and after.reports.is_empty(),
    )
    proved require skips_ahead
  }
}

// These bind reports, subscriptions, LATEST, closing a round, and a start that doesn't resume.
fn rules_of_other_changes(before: State, after: State, edit tx: saved_state.Tx) {
  nothing_is_released(before, after, edit tx)
  round_carries_on(before, after, edit tx)

  earlier_figures_stay = tx.keeps_rule(
    "a published round's figures stay until the next is",
    after.earlier_reports.have_stayed(before.earlier_reports, were_final: true),
  )
  proved require earlier_figures_stay

  record_stays = tx.keeps_rule(
    "the record of a round's sums stays as long as its figures",
    after.earlier_sums.all_old_rows(before.earlier_sums, _ => false),
  )
  proved require record_stays

  if not tx.skips_proof {
    proved require record_only_grows_safely(before, after)
  }
}

// Totals from two tallies of one round wouldn't have been audited together.
fn nothing_is_released(before: State, after: State, edit tx: saved_state.Tx) {
  releases_nothing = tx.keeps_rule(
    "a round's totals are released at once, as it ends",
    after.bulletins.all_changes(before.bulletins, (_, _, _) => false),
  )
  proved require releases_nothing
}

// A tally runs between two changes, so what it was given has to hold still meanwhile.
fn round_carries_on(before: State, after: State, edit tx: saved_state.Tx) {
  stays_closed = tx.keeps_rule("a round never reopens", after.is_closed or not before.is_closed)
  proved require stays_closed

  figures_stay = tx.keeps_rule(
    "a figure stays for its round, and is final once that closes",
    after.reports.have_stayed(before.reports, were_final: before.is_closed),
  )
  proved require figures_stay
}

// ## What the rules that never run say

// Every group that was ever granted to anyone.
spec fn State.granted(self) -> [Group] { @grants.entries().map(((_, grant)) => grant.group) }

// What a change adds under this analyst and round.
spec fn new_entries(before: State, after: State, key: (Name, Int)) -> [Entry] {
  if before.bulletins.row(key) is none and after.bulletins.row(key) is some(bulletin) {
    bulletin.entries
  } else {
    []
  }
}

// **Secrecy of a round.** No shop can be solved for, whichever of its totals and matched lines the
// analysts pool.
spec fn round_keeps_secrets(before: State, after: State) -> Bool {
  every pool: List<Group> {
    if every shops in pool { is_new_sum(before, after, shops) } { keeps_secrets(pool) }
  }
}

// **Secrecy of the round before.** The same holds when matched lines add to what's been released of
// it. No later round does.
spec fn earlier_round_keeps_secrets(before: State, after: State) -> Bool {
  adds_nothing = every shops: Group { not is_new_panel(before, after, shops) }
  adds_nothing or every pool: List<Group> {
    if every shops in pool { is_earlier_sum(before, after, shops) } { keeps_secrets(pool) }
  }
}

// **Secrecy of the kept round.** Until the next round ends, no sum leaves the record. If one is
// added, as LATEST's are, no shop can be solved for from all that's then on it.
spec fn record_only_grows_safely(before: State, after: State) -> Bool {
  keeps_all = every shops: Group {
    if is_on_record(before.earlier_sums, shops) { is_on_record(after.earlier_sums, shops) }
  }

  adds_nothing = every shops: Group {
    if is_on_record(after.earlier_sums, shops) { is_on_record(before.earlier_sums, shops) }
  }

  keeps_all
    and (adds_nothing or every pool: Pool {
      if after.has_on_record(pool.sums) { keeps_secrets(pool.sums) }
    })
}

// A bare list would say the same. But `an_added_sum_was_safe` has to apply the rule above to one
// pool, and the prover only finds that step if the pool is a record.
spec data Pool { sums: List<Group> }

// **Secrecy across a restore.** Once the broker is done with a round, it never again holds a figure
// of it, and so has none to put in a sum.
spec fn never_goes_back(before: State, after: State) -> Bool {
  every round: Int {
    if before.is_done_with_rounds_before(round) { after.is_done_with_rounds_before(round) }
  }
}

// It takes no reports for those rounds, and has none of their figures.
spec fn State.is_done_with_rounds_before(self, round: Int) -> Bool {
  @round > round or (@round == round and not @earlier_reports.has_any())
}

// What's on record for the next round is just what this one released.
spec fn sums_are_recorded(before: State, after: State) -> Bool {
  every shops: Group {
    is_on_record(after.earlier_sums, shops) == is_new_sum(before, after, shops)
  }
}

// The change releases the sum of these shops' figures for this round.
spec fn is_new_sum(before: State, after: State, shops: Group) -> Bool {
  is_new_total(before, after, shops) or is_new_panel(before, after, shops)
}

// The sum of their figures for the round before has been released already, or is now.
spec fn is_earlier_sum(before: State, after: State, shops: Group) -> Bool {
  is_on_record(before.earlier_sums, shops) or is_new_panel(before, after, shops)
}

spec fn is_new_panel(before: State, after: State, shops: Group) -> Bool {
  any grant: Size { is_new_panel_of(before, after, shops, grant) }
}

// The change gives one of this grant's subscribers a matched line whose shops are these.
spec fn is_new_panel_of(before: State, after: State, shops: Group, grant: Size) -> Bool {
  any key: (Name, Int) {
    any entry in new_entries(before, after, key) {
      before.holding(key.0, entry.name) is some(held)
        and held.kind is :matched
        and held.grant == grant
        and before.panel(grant) is some(panel)
        and shops_used(entry.outcome, panel) == shops
    }
  }
}

// The change gives some analyst a total whose reporting shops are these.
spec fn is_new_total(before: State, after: State, shops: Group) -> Bool {
  any key: (Name, Int) {
    any entry in new_entries(before, after, key) {
      entry.outcome is :total(_, _)
        and before.holding(key.0, entry.name) is some(Holding { kind: :plain, group, .. })
        and shops == reporters(group, before.figures())
    }
  }
}

// **Exactness.** An analyst is only given entries for their own subscriptions, and each total is
// the sum of what that subscription's shops reported. A matched line's sums are of its panel.
spec fn lines_are_exact(before: State, after: State) -> Bool {
  every key: (Name, Int) {
    every entry in new_entries(before, after, key) { before.is_exact(key.0, entry) }
  }
}

spec fn State.is_exact(self, analyst: Name, entry: Entry) -> Bool {
  Holding { kind, grant, group } = @holding(analyst, entry.name) else return false
  figures = @figures()
  if kind is :matched {
    panel = @panel(grant) else return false
    return matching_rules.is_exact(entry.outcome, panel, figures, @earlier_figures())
  }

  match entry.outcome {
    :total(cents, shops) => cents == group.sum(shop => figure_of(shop, figures))
      and shops == reporters(group, figures).size
    :matched(_, _, _) => false
    :withheld => true
  }
}

// **No needless withholding.** A plain total is only withheld if it would expose a shop, together
// with plain totals that some analyst is really given.
spec fn withholding_is_needed(before: State, after: State) -> Bool {
  every key: (Name, Int) {
    every entry in new_entries(before, after, key) {
      entry.outcome is :total(_, _)
        or (before.holding(key.0, entry.name) is some(held)
          and (held.kind is :matched
            or would_expose(before, after, reporters(held.group, before.figures()))))
    }
  }
}

spec fn would_expose(before: State, after: State, withheld: Group) -> Bool {
  any pool: List<Group> {
    not keeps_secrets(pool + [withheld])
      and every shops in pool { is_new_total(before, after, shops) }
  }
}

// **No needless cutting.** A panel is only cut, or its line withheld, if each earlier try would
// expose a shop, together with sums that are really released and that come before it.
spec fn cutting_is_needed(before: State, after: State) -> Bool {
  every key: (Name, Int) {
    every entry in new_entries(before, after, key) {
      if before.holding(key.0, entry.name) is some(Holding { kind: :matched, grant, .. }) {
        is_cut_as_needed(before, after, grant, entry.outcome)
      }
    }
  }
}

spec fn is_cut_as_needed(before: State, after: State, grant: Size, outcome: Outcome) -> Bool {
  panel = before.panel(grant) else return false
  any pool: PoolOfTwoRounds {
    comes_before(before, after, pool, grant)
      and matching_rules.is_first_safe_try(size_in(outcome), panel, pool.sums, pool.earlier_sums)
  }
}

// The shops in some sums of this round's figures, and in some of the round before's.
spec data PoolOfTwoRounds { sums: List<Group>, earlier_sums: List<Group> }

// A grant's own line is left out, since a panel that's cut by one would justify itself.
spec fn comes_before(before: State, after: State, pool: PoolOfTwoRounds, grant: Size) -> Bool {
  are_released = every shops in pool.sums {
    is_new_total(before, after, shops) or is_older_panel(before, after, shops, grant)
  }

  are_released and every shops in pool.earlier_sums {
    is_on_record(before.earlier_sums, shops) or is_older_panel(before, after, shops, grant)
  }
}

spec fn is_older_panel(before: State, after: State, shops: Group, grant: Size) -> Bool {
  any older: Size {
    older < grant and is_new_panel_of(before, after, shops, older)
  }
}

// **Delivery.** Each subscription that was made before the round closed gets an entry for it.
spec fn nobody_is_left_out(before: State, after: State) -> Bool {
  every ((analyst, name), subscription) in before.subscriptions.entries() {
    subscription.first_round > before.round
      or has_entry(new_entries(before, after, (analyst, before.round)), name)
  }
}

spec fn has_entry(entries: [Entry], name: Name) -> Bool {
  any entry in entries { entry.name == name }
}
