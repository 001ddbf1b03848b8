// The rules that every change to the saved data keeps. `stet prove` shows that no change in the
// program can break one, including any that's added later.
part of state

pub State is saved_state.Stored {
  // This also runs after every change, and nothing is saved if a rule is broken.
  fn rules(before: State, after: State, edit tx: saved_state.Tx) {
    State { reports, shops, grants, subscriptions, bulletins, .. } = after
    is_same_round = after.round == before.round
    is_publishing = before.is_closed and after.round - 1 == before.round

    numbers_stay = shops.all_old_rows(before.shops, _ => false)
    kept_numbers = tx.keeps_rule("a shop keeps its number", numbers_stay)
    proved require kept_numbers

    grants_stay = grants.all_old_rows(before.grants, _ => false)
    kept_grants = tx.keeps_rule("a grant is never changed or removed", grants_stay)
    proved require kept_grants

    bulletins_stay = bulletins.all_old_rows(before.bulletins, _ => false)
    kept_bulletins = tx.keeps_rule("a released total is never changed or removed", bulletins_stay)
    proved require kept_bulletins

    // Totals from two tallies of one round wouldn't have been audited together.
    released_at_once = bulletins.all_changes(before.bulletins, ((_, round), _, _) => {
      is_publishing and round == before.round
    })

    kept_at_once =
      tx.keeps_rule("a round's totals are released at once, as it ends", released_at_once)
    proved require kept_at_once

    in_order = is_publishing or (is_same_round and (after.is_closed or not before.is_closed))
    kept_order = tx.keeps_rule("a round is closed and then published, and never reopens", in_order)
    proved require kept_order

    // A tally runs between two changes, so what it was given has to hold still meanwhile.
    figures_stay = not is_same_round or reports.all_changes(before.reports, (_, _, report) => {
      not before.is_closed and report is not none
    })

    kept_figures =
      tx.keeps_rule("a figure stays for its round, and is final once that closes", figures_stay)
    proved require kept_figures

    first_open_round = if before.is_closed { before.round + 1 } else { before.round }
    start_later = subscriptions.all_changes(before.subscriptions, (_, _, new) => {
      new is none or new?.first_round == first_open_round
    })

    kept_start =
      tx.keeps_rule("a subscription starts with the first round that's open", start_later)
    proved require kept_start

    starts_empty = is_same_round or reports.size() == 0
    kept_empty = tx.keeps_rule("no figure carries into the next round", starts_empty)
    proved require kept_empty

    // The rest are only proved, since checking them would take an audit at each change.
    if not tx.skips_proof {
      // **Secrecy of the grants.** Together, they expose no shop.
      proved require identical(grants, before.grants) or keeps_secrets(after.granted())
    }
  }
}

// Every group that was ever granted to anyone.
spec fn State.granted(self) -> [Group] { @grants.entries().map(((_, grant)) => grant.group) }
