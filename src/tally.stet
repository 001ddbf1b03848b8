// Works out a round's totals. Groups that were safe together may not be once some shops are
// missing, so they're audited again as they really are.
import ./audit { Audit }
import ./secrecy { hides_every_shop, is_exposed, keeps_secrets }
import ./values { Cents, Group, Shop }

// `shops` is how many shops are in the sum.
pub type Outcome =
  | total(cents: Int, shops: Size)
  | withheld
  | matched(cents: Int, earlier_cents: Int, shops: Size)

pub spec fn has_reported(shop: Int, figures: [Cents?]) -> Bool {
  figures.get(shop) is some(some(_))
}

pub spec fn figure_of(shop: Int, figures: [Cents?]) -> Int {
  if figures.get(shop) is some(some(cents)) { cents } else { 0 }
}

pub spec fn reporters(group: [Shop], figures: [Cents?]) -> Group {
  group.filter(shop => has_reported(shop, figures))
}

// The shops that are really in each total that these outcomes give away.
pub spec fn released(groups: [Group], figures: [Cents?], outcomes: [Outcome]) -> [Group] {
  claim result.size <= outcomes.size
  claim every i, outcome in outcomes {
    outcome is :withheld or result.has(reporters(groups.get(i) else [], figures))
  }

  claim every shops in result {
    any i, outcome in outcomes {
      outcome is not :withheld and shops == reporters(groups.get(i) else [], figures)
    }
  }

  outcome = outcomes.last() else return []
  last = outcomes.size - 1
  earlier = released(groups, figures, outcomes[..last])
  if outcome is :withheld {
    earlier
  } else {
    earlier + [reporters(groups.get(last) else [], figures)]
  }
}

// Returns each group's outcome, and leaves the released totals' shops in `audit`, which starts
// empty. `figures` has an entry for every shop, which is none if it missed the round. Where groups
// conflict, the earlier one gets its total.
pub fn tally(groups: [Group], figures: [Cents?], edit audit: Audit) -> List<Outcome> {
  require audit.groups.is_empty() and audit.shop_count == figures.size
  claim result.size == groups.size and audit.groups == released(groups, figures, result)
  claim terminates

  // **Secrecy.** No shop's figure can be solved for from the totals that are released.
  claim hides_every_shop(released(groups, figures, result))
  claim keeps_secrets(released(groups, figures, result))

  claim every i, outcome in result { is_right(outcome, groups, figures, result[..i]) }

  var outcomes = List<Outcome>()
  for done, group in groups {
    invariant outcomes.size == done and audit.shop_count == figures.size
    invariant audit.groups == released(groups, figures, outcomes)
    invariant every i, outcome in outcomes { is_right(outcome, groups, figures, outcomes[..i]) }

    // The audit never sees a figure, so being withheld says nothing about one.
    present = group.filter(shop => figures[shop] is not none)
    outcomes.push(match audit.admit(present) {
      :admitted => :total(add_up(group, figures), present.size)
      :exposes(_) => :withheld
    })
  }

  proof secrecy.any_pool_keeps_secrets(audit.groups, audit.groups)
  outcomes
}

// Whether `outcome` is right for the group that comes after the `earlier` outcomes.
pub spec fn is_right(
  outcome: Outcome,
  groups: [Group],
  figures: [Cents?],
  earlier: [Outcome],
) -> Bool {
  group = groups.get(earlier.size) else return false
  match outcome {
    // **Exactness.** A total is the sum of its reporting shops' figures.
    :total(cents, shops) => cents == group.sum(shop => figure_of(shop, figures))
      and shops == reporters(group, figures).size

    // **No needless withholding.** It would have exposed a shop, given the totals before it.
    :withheld => any shop in 0..figures.size {
      is_exposed(shop, released(groups, figures, earlier) + [reporters(group, figures)])
    }
    :matched(_, _, _) => false
  }
}

pub fn add_up(group: [Shop], figures: [Cents?]) -> Int {
  claim result == group.sum(shop => figure_of(shop, figures))

  var sum = 0
  for shop in group {
    if figures[shop] is some(cents) { sum += cents }
  }

  sum
}
