// What a round's plain totals have to be. Only claims use this, and it shares no code with
// tally.stet, which works them out.
import ./secrecy { hides_every_shop, is_exposed, keeps_secrets }
import ./tally { Outcome }
import ./values { Cents, Group, Shop }

pub spec fn has_reported(shop: Int, figures: [Cents?]) -> Bool {
  figures.get(shop) is some(some(_))
}

pub spec fn figure_of(shop: Int, figures: [Cents?]) -> Int {
  if figures.get(shop) is some(some(cents)) { cents } else { 0 }
}

pub spec fn reporters(group: [Shop], figures: [Cents?]) -> Group {
  group.filter(shop => has_reported(shop, figures))
}

// The shops that are really in each total that these outcomes give away.
pub spec fn released(groups: [Group], figures: [Cents?], outcomes: [Outcome]) -> [Group] {
  claim result.size <= outcomes.size
  claim every i, outcome in outcomes {
    outcome is :withheld or result.has(reporters(groups.get(i) else [], figures))
  }

  claim every shops in result {
    any i, outcome in outcomes {
      outcome is not :withheld and shops == reporters(groups.get(i) else [], figures)
    }
  }

  outcome = outcomes.last() else return []
  last = outcomes.size - 1
  earlier = released(groups, figures, outcomes[..last])
  if outcome is :withheld {
    earlier
  } else {
    earlier + [reporters(groups.get(last) else [], figures)]
  }
}

// Whether `outcome` is right for the group that comes after the `earlier` outcomes.
pub spec fn is_right(
  outcome: Outcome,
  groups: [Group],
  figures: [Cents?],
  earlier: [Outcome],
) -> Bool {
  group = groups.get(earlier.size) else return false
  match outcome {
    // **Exactness.** A total is the sum of its reporting shops' figures.
    :total(cents, shops) => cents == group.sum(shop => figure_of(shop, figures))
      and shops == reporters(group, figures).size

    // **No needless withholding.** It would have exposed a shop, given the totals before it.
    :withheld => any shop in 0..figures.size {
      is_exposed(shop, released(groups, figures, earlier) + [reporters(group, figures)])
    }
    :matched(_, _, _) => false
  }
}

pub spec fn is_tally_of(outcomes: [Outcome], groups: [Group], figures: [Cents?]) -> Bool {
  outcomes.size == groups.size
    and hides_every_shop(released(groups, figures, outcomes))
    and every i, outcome in outcomes { is_right(outcome, groups, figures, outcomes[..i]) }
}

// If the same shops report, then whatever their figures are, the same totals are withheld, and the
// rest have the same counts.
pub proof fn figures_only_change_the_sums(
  groups: [Group],
  figures: [Cents?],
  outcomes: [Outcome],
  other_figures: [Cents?],
  other_outcomes: [Outcome],
) {
  require is_tally_of(outcomes, groups, figures), is_tally_of(other_outcomes, groups, other_figures)
  require every group in groups { reporters(group, figures) == reporters(group, other_figures) }
  claim every i, outcome in outcomes { count_in(outcome) == count_in(other_outcomes[i]) }

  prove every n in 0..=groups.size {
    released(groups, figures, outcomes[..n]) == released(groups, other_figures, other_outcomes[..n])
      and every i in 0..n { count_in(outcomes[i]) == count_in(other_outcomes[i]) }
  } by {
    if n > 0 { total_exposes_nobody(groups, figures, outcomes, n - 1) }
  }
}

// What an outcome says apart from its sum.
spec fn count_in(outcome: Outcome) -> Size? {
  if outcome is :total(_, shops) { shops } else { none }
}

proof fn total_exposes_nobody(groups: [Group], figures: [Cents?], outcomes: [Outcome], at: Int) {
  require is_tally_of(outcomes, groups, figures), 0 <= at < groups.size
  claim outcomes[at] is :withheld
    or keeps_secrets(released(groups, figures, outcomes[..at]) + [reporters(groups[at], figures)])

  all = released(groups, figures, outcomes)
  secrecy.any_pool_keeps_secrets(all, released(groups, figures, outcomes[..at + 1]))
}
