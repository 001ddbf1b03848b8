// Works out a round's matched lines, after its plain totals. A line sums the same shops in this
// round and in the one before, so it's audited against what's been released of each.
import ./audit { Audit }
import ./tally { add_up, Outcome }
import ./values { Cents, Group }

const max_shops_cut = 2
const min_shops_left = 2

// Returns each panel's outcome. `audit` has the shops of each sum of this round's figures so far,
// and `earlier_sums` those of the round before. Where panels conflict, the older one, which comes
// first, gets its line.
pub fn tally_panels(
  panels: [Group],
  figures: [Cents?],
  edit audit: Audit,
  earlier_figures: [Cents?],
  earlier_sums: [Group],
) -> List<Outcome> {
  // A round with only plain totals doesn't pay for a second audit.
  if panels.is_empty() { return [] }

  var earlier_audit = Audit(earlier_figures.size), outcomes = List<Outcome>()
  earlier_audit.admit_again(earlier_sums)
  for panel in panels {
    outcomes.push(match admit_first_safe_try(panel, edit audit, edit earlier_audit) {
      some(shops) => :matched(add_up(shops, figures), add_up(shops, earlier_figures), shops.size)
      none => :withheld
    })
  }

  outcomes
}

// Returns the shops that were admitted. This never sees a figure, so a cut says nothing about one.
fn admit_first_safe_try(panel: Group, edit audit: Audit, edit earlier_audit: Audit) -> Group? {
  for cut in 0..max_shops_cut + 1 {
    if cut > 0 and panel.size - cut < min_shops_left { return none }
    shops: Group = panel[..panel.size - cut]
    if admit_to_both(shops, edit audit, edit earlier_audit) { return shops }
  }

  none
}

// A try that either round refuses is left out of both audits, so it counts against nothing later.
fn admit_to_both(shops: Group, edit audit: Audit, edit earlier_audit: Audit) -> Bool {
  var extended = copy audit
  if extended.admit(shops) is :exposes(_) { return false }
  if earlier_audit.admit(shops) is :exposes(_) { return false }
  audit = extended
  true
}
