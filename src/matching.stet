// Works out a round's matched lines, after its plain totals. A line sums the same shops in this
// round and in the one before, so it's audited against what's been released of each.
import ./audit { Audit }
import ./matching_rules {
  is_exact, is_first_safe_try, is_matching_of, first_shops, is_try, used_panels, would_expose,
}
import ./secrecy
import ./tally { add_up, Outcome }
import ./values { Cents, Group }

const max_shops_cut = 2
const min_shops_left = 2

// Returns each panel's outcome. `audit` has the shops of each sum of this round's figures so far,
// and `earlier_sums` those of the round before. Where panels conflict, the older one, which comes
// first, gets its line.
pub fn tally_panels(
  panels: [Group],
  figures: [Cents?],
  edit audit: Audit,
  earlier_figures: [Cents?],
  earlier_sums: [Group],
) -> List<Outcome> {
  claim is_matching_of(result, panels, figures, old audit.groups, earlier_figures, earlier_sums)
  claim audit.groups == old audit.groups + used_panels(panels, result)
  claim terminates

  // A round with only plain totals doesn't pay for a second audit.
  if panels.is_empty() { return [] }

  var earlier_audit = Audit(earlier_figures.size), outcomes = List<Outcome>()
  earlier_audit.admit_again(earlier_sums)
  spec sums = audit.groups
  for done, panel in panels {
    invariant outcomes.size == done
    invariant audit.groups == sums + used_panels(panels, outcomes)
    invariant earlier_audit.groups == earlier_sums + used_panels(panels, outcomes)

    // Each line so far is exact, and used the first try that was safe after the older ones.
    invariant every i, outcome in outcomes {
      is_exact(outcome, panels[i], figures, earlier_figures)
    }

    invariant every i, outcome in outcomes {
      older = used_panels(panels, outcomes[..i])
      is_first_safe_try(
        matching_rules.size_in(outcome),
        panels[i],
        sums + older,
        earlier_sums + older,
      )
    }

    outcomes.push(match admit_first_safe_try(panel, edit audit, edit earlier_audit) {
      some(shops) => :matched(add_up(shops, figures), add_up(shops, earlier_figures), shops.size)
      none => :withheld
    })
  }

  outcomes
}

// Returns the shops that were admitted. This never sees a figure, so a cut says nothing about one.
fn admit_first_safe_try(panel: Group, edit audit: Audit, edit earlier_audit: Audit) -> Group? {
  claim is_first_safe_try(result?.size, panel, old audit.groups, old earlier_audit.groups)
  claim match result {
    some(shops) => shops == first_shops(panel, shops.size)
      and audit.groups == old audit.groups + [shops]
      and earlier_audit.groups == old earlier_audit.groups + [shops]
    none => audit.groups == old audit.groups and earlier_audit.groups == old earlier_audit.groups
  }

  for cut in 0..max_shops_cut + 1 {
    invariant audit.groups == old audit.groups and earlier_audit.groups == old earlier_audit.groups
    invariant every size: Size {
      if is_try(size, panel) and size > panel.size - cut {
        would_expose(first_shops(panel, size), audit.groups, earlier_audit.groups)
      }
    }

    if cut > 0 and panel.size - cut < min_shops_left { return none }
    shops: Group = panel[..panel.size - cut]
    if admit_to_both(shops, edit audit, edit earlier_audit) { return shops }
  }

  none
}

// A try that either round refuses is left out of both audits, so it counts against nothing later.
fn admit_to_both(shops: Group, edit audit: Audit, edit earlier_audit: Audit) -> Bool {
  claim result == not would_expose(shops, old audit.groups, old earlier_audit.groups)
  claim if result {
    audit.groups == old audit.groups + [shops]
      and earlier_audit.groups == old earlier_audit.groups + [shops]
  } else {
    audit.groups == old audit.groups and earlier_audit.groups == old earlier_audit.groups
  }

  var extended = copy audit
  if extended.admit(shops) is :exposes(_) { return false }
  if earlier_audit.admit(shops) is :exposes(_) { return false }
  audit = extended
  proof secrecy.any_pool_keeps_secrets(audit.groups, audit.groups)
  proof secrecy.any_pool_keeps_secrets(earlier_audit.groups, earlier_audit.groups)
  true
}
