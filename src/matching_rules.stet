// What a round's matched lines have to be. Only claims use this, and it shares no code or limit
// with matching.stet, which works them out.
import ./secrecy { hides_every_shop, keeps_secrets }
import ./tally { Outcome }
import ./tally_rules { figure_of, has_reported }
import ./values { Cents, Group, Shop }

pub spec fn panel_of(group: [Shop], figures: [Cents?], earlier_figures: [Cents?]) -> Group {
  group.filter(shop => has_reported(shop, figures) and has_reported(shop, earlier_figures))
}

pub spec fn first_shops(panel: [Shop], size: Int) -> Group {
  if 0 <= size < panel.size { panel[..size] } else { panel }
}

// What a line says apart from its sums.
pub spec fn size_in(outcome: Outcome) -> Size? {
  if outcome is :matched(_, _, shops) { shops } else { none }
}

// The tries are the whole panel, and then the panel without its last shop or two, if two are left.
pub spec fn is_try(size: Int, panel: [Shop]) -> Bool {
  size == panel.size or (size >= 2 and (size == panel.size - 1 or size == panel.size - 2))
}

// Whether this try comes before the one that was used. If none was, they all do.
pub spec fn is_passed_over(size: Int, panel: [Shop], used: Size?) -> Bool {
  is_try(size, panel) and if used is some(smaller) { size > smaller } else { true }
}

// `sums` has the shops in each sum of this round's figures, and `earlier_sums` of the last round's.
pub spec fn would_expose(shops: Group, sums: [Group], earlier_sums: [Group]) -> Bool {
  not keeps_secrets(sums + [shops]) or not keeps_secrets(earlier_sums + [shops])
}

// **No needless cutting.** The try that's used is safe, and each one before it would expose a shop.
pub spec fn is_first_safe_try(
  used: Size?,
  panel: [Shop],
  sums: [Group],
  earlier_sums: [Group],
) -> Bool {
  is_safe = if used is some(size) {
    is_try(size, panel) and not would_expose(first_shops(panel, size), sums, earlier_sums)
  } else {
    true
  }

  is_safe and every size: Size {
    if is_passed_over(size, panel, used) {
      would_expose(first_shops(panel, size), sums, earlier_sums)
    }
  }
}

// **Exactness.** Both sums are of the same shops, which are one of the panel's tries.
pub spec fn is_exact(
  outcome: Outcome,
  panel: [Shop],
  figures: [Cents?],
  earlier_figures: [Cents?],
) -> Bool {
  match outcome {
    :matched(cents, earlier_cents, size) => is_try(size, panel)
      and cents == first_shops(panel, size).sum(shop => figure_of(shop, figures))
      and earlier_cents == first_shops(panel, size).sum(shop => figure_of(shop, earlier_figures))
    :withheld => true
    :total(_, _) => false
  }
}

// The shops that are really in this line, if it's released.
pub spec fn shops_used(outcome: Outcome, panel: [Shop]) -> Group? {
  first_shops(panel, try size_in(outcome))
}

// The same for each line that these outcomes give away.
pub spec fn used_panels(panels: [Group], outcomes: [Outcome]) -> [Group] {
  claim every i, outcome in outcomes {
    if shops_used(outcome, panels.get(i) else []) is some(shops) { result.has(shops) }
  }

  claim every shops in result {
    any i, outcome in outcomes { shops_used(outcome, panels.get(i) else []) == shops }
  }

  outcome = outcomes.last() else return []
  last = outcomes.size - 1
  older = used_panels(panels, outcomes[..last])
  if shops_used(outcome, panels.get(last) else []) is some(shops) { older + [shops] } else { older }
}

// `sums` has the shops in each of this round's plain totals.
pub spec fn is_matching_of(
  outcomes: [Outcome],
  panels: [Group],
  figures: [Cents?],
  sums: [Group],
  earlier_figures: [Cents?],
  earlier_sums: [Group],
) -> Bool {
  // **Secrecy.** No figure of either round can be solved for from all that's released of it.
  is_secret = hides_every_shop(sums + used_panels(panels, outcomes))
    and (panels.is_empty() or hides_every_shop(earlier_sums + used_panels(panels, outcomes)))

  is_secret
    and are_first_safe_tries(outcomes, panels, sums, earlier_sums)
    and every i, outcome in outcomes { is_exact(outcome, panels[i], figures, earlier_figures) }
}

pub spec fn are_first_safe_tries(
  outcomes: [Outcome],
  panels: [Group],
  sums: [Group],
  earlier_sums: [Group],
) -> Bool {
  outcomes.size == panels.size and every i, outcome in outcomes {
    older = used_panels(panels, outcomes[..i])
    is_first_safe_try(size_in(outcome), panels[i], sums + older, earlier_sums + older)
  }
}

// That rule doesn't mention the figures, and leaves no choice. So whatever they are, the same lines
// are withheld, and the rest have the same shops.
pub proof fn figures_change_no_panel(
  panels: [Group],
  sums: [Group],
  earlier_sums: [Group],
  outcomes: [Outcome],
  other_outcomes: [Outcome],
) {
  require are_first_safe_tries(outcomes, panels, sums, earlier_sums)
  require are_first_safe_tries(other_outcomes, panels, sums, earlier_sums)
  claim every i, outcome in outcomes { size_in(outcome) == size_in(other_outcomes[i]) }

  first_panels_agree(panels, sums, earlier_sums, outcomes, other_outcomes, panels.size)
}

proof fn first_panels_agree(
  panels: [Group],
  sums: [Group],
  earlier_sums: [Group],
  outcomes: [Outcome],
  others: [Outcome],
  count: Int,
) {
  require are_first_safe_tries(outcomes, panels, sums, earlier_sums)
  require are_first_safe_tries(others, panels, sums, earlier_sums), 0 <= count <= panels.size
  claim used_panels(panels, outcomes[..count]) == used_panels(panels, others[..count])
  claim every i in 0..count { size_in(outcomes[i]) == size_in(others[i]) }

  if count == 0 { return }
  at = count - 1
  first_panels_agree(panels, sums, earlier_sums, outcomes, others, at)
}
