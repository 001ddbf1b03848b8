// A shop's figure, once it has been reported. Other modules can store a report and pass it on, but
// can't read or print its figure. So a reply can't name one, and a tally is the only way out.
import server/store
import ./secrecy { hides_every_shop }
import ./tally { is_right, Outcome, released }
import ./values { Cents, Group }

pub type Report { cents: Cents }

pub Report is store.Row

pub fn Report.new(cents: Cents) -> Report {
  claim figure_in(result) == cents

  Report { cents }
}

pub spec fn figure_in(report: Report?) -> Cents? { report?.cents }

pub spec fn figures_in(reports: [Report?]) -> [Cents?] { reports.map(report => figure_in(report)) }

// `reports` has an entry for every shop, which is none if it missed the round.
pub fn tally_reports(groups: [Group], reports: [Report?]) -> List<Outcome> {
  claim is_tally_of(result, groups, figures_in(reports))

  tally.tally(groups, reports.map(report => report?.cents))
}

pub spec fn is_tally_of(outcomes: [Outcome], groups: [Group], figures: [Cents?]) -> Bool {
  outcomes.size == groups.size
    and hides_every_shop(released(groups, figures, outcomes))
    and every i, outcome in outcomes { is_right(outcome, groups, figures, outcomes[..i]) }
}
