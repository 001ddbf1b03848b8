// A shop's figure, once it has been reported. Other modules can store a report and pass it on, but
// can't read or print its figure. So a reply can't name one, and a tally is the only way out.
import server/store
import ./secrecy { hides_every_shop, keeps_secrets }
import ./tally { is_right, Outcome, released, reporters }
import ./values { Cents, Group }

pub type Report { cents: Cents }

pub Report is store.Row

pub fn Report.new(cents: Cents) -> Report {
  claim figure_in(result) == cents

  Report { cents }
}

pub spec fn figure_in(report: Report?) -> Cents? { report?.cents }

pub spec fn figures_in(reports: [Report?]) -> [Cents?] { reports.map(report => figure_in(report)) }

// `reports` has an entry for every shop, which is none if it missed the round.
pub fn tally_reports(groups: [Group], reports: [Report?]) -> List<Outcome> {
  claim is_tally_of(result, groups, figures_in(reports))

  tally.tally(groups, reports.map(report => report?.cents))
}

pub spec fn is_tally_of(outcomes: [Outcome], groups: [Group], figures: [Cents?]) -> Bool {
  outcomes.size == groups.size
    and hides_every_shop(released(groups, figures, outcomes))
    and every i, outcome in outcomes { is_right(outcome, groups, figures, outcomes[..i]) }
}

// If the same shops report, then whatever their figures are, the same totals are withheld, and the
// rest have the same counts.
pub proof fn figures_only_change_the_sums(
  groups: [Group],
  figures: [Cents?],
  outcomes: [Outcome],
  other_figures: [Cents?],
  other_outcomes: [Outcome],
) {
  require is_tally_of(outcomes, groups, figures), is_tally_of(other_outcomes, groups, other_figures)
  require every group in groups { reporters(group, figures) == reporters(group, other_figures) }
  claim every i, outcome in outcomes { count_in(outcome) == count_in(other_outcomes[i]) }

  prove every n in 0..=groups.size {
    released(groups, figures, outcomes[..n]) == released(groups, other_figures, other_outcomes[..n])
      and every i in 0..n { count_in(outcomes[i]) == count_in(other_outcomes[i]) }
  } by {
    if n > 0 { total_exposes_nobody(groups, figures, outcomes, n - 1) }
  }
}

// What an outcome says apart from its sum.
spec fn count_in(outcome: Outcome) -> Size? {
  if outcome is :total(_, shops) { shops } else { none }
}

proof fn total_exposes_nobody(groups: [Group], figures: [Cents?], outcomes: [Outcome], at: Int) {
  require is_tally_of(outcomes, groups, figures), 0 <= at < groups.size
  claim outcomes[at] is :withheld
    or keeps_secrets(released(groups, figures, outcomes[..at]) + [reporters(groups[at], figures)])

  all = released(groups, figures, outcomes)
  prove every n in 0..=groups.size {
    every group in released(groups, figures, outcomes[..n]) { all.has(group) }
  }

  secrecy.any_pool_keeps_secrets(all, released(groups, figures, outcomes[..at + 1]))
}
