// Works out a round's totals. Groups that were safe together may not be once some shops are
// missing, so they're audited again as they really are.
import ./audit { Audit }
import ./secrecy { hides_every_shop, keeps_secrets }
import ./tally_rules { figure_of, is_right, released }
import ./values { Cents, Group, Shop }

// `shops` is how many shops are in the sum.
pub type Outcome =
  | total(cents: Int, shops: Size)
  | withheld
  | matched(cents: Int, earlier_cents: Int, shops: Size)

// Returns each group's outcome, and leaves the released totals' shops in `audit`, which starts
// empty. `figures` has an entry for every shop, which is none if it missed the round. Where groups
// conflict, the earlier one gets its total.
pub fn tally(groups: [Group], figures: [Cents?], edit audit: Audit) -> List<Outcome> {
  require audit.groups.is_empty() and audit.shop_count == figures.size
  claim result.size == groups.size and audit.groups == released(groups, figures, result)
  claim terminates

  // **Secrecy.** No shop's figure can be solved for from the totals that are released.
  claim hides_every_shop(released(groups, figures, result))
  claim keeps_secrets(released(groups, figures, result))

  claim every i, outcome in result { is_right(outcome, groups, figures, result[..i]) }

  var outcomes = List<Outcome>()
  for done, group in groups {
    invariant outcomes.size == done and audit.shop_count == figures.size
    invariant audit.groups == released(groups, figures, outcomes)
    invariant every i, outcome in outcomes { is_right(outcome, groups, figures, outcomes[..i]) }

    // The audit never sees a figure, so being withheld says nothing about one.
    present = group.filter(shop => figures[shop] is not none)
    outcomes.push(match audit.admit(present) {
      :admitted => :total(add_up(group, figures), present.size)
      :exposes(_) => :withheld
    })
  }

  proof secrecy.any_pool_keeps_secrets(audit.groups, audit.groups)
  outcomes
}

pub fn add_up(group: [Shop], figures: [Cents?]) -> Int {
  claim result == group.sum(shop => figure_of(shop, figures))

  var sum = 0
  for shop in group {
    if figures[shop] is some(cents) { sum += cents }
  }

  sum
}
