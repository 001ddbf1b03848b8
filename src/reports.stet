// The shops' figures, once they've been reported. Other modules can store them and pass them on,
// but can't read, print or compare one. Each pub function here whose answer depends on a figure has
// a claim in main.stet that says who may call it.
import server/store
import ./audit { Audit }
import ./matching
import ./matching_rules { is_matching_of, used_panels }
import ./tally { Outcome }
import ./tally_rules { figure_of, is_tally_of, released }
import ./values { Cents, Group, Name, Shop }

// A seal has no `==`, so neither has a report, or anything that holds one.
sealed Hidden

pub type Report { cents: Hidden<Cents> }

fn Report.figure(self) -> Cents { reveal @cents }

// The store can't save a seal, and has to compare rows, so a row never leaves this module.
type SavedReport { cents: Cents }

pub SavedReport is store.Row

// Each shop's figure for one round.
pub type Reports { reports: store.Table<Name, SavedReport> = store.Table() }

pub Reports is store.Tables

pub fn Reports.new() -> Reports { Reports {} }

pub spec fn Reports.figure_from(self, shop: Name) -> Cents? { @reports.row(shop)?.cents }

pub fn Reports.get(self, shop: Name) -> Report? {
  claim figure_in(result) == @figure_from(shop)

  saved = try @reports.get(shop)
  Report { cents: Hidden(saved.cents) }
}

pub fn Reports.put(edit self, shop: Name, cents: Cents) {
  @reports.put(shop, SavedReport { cents })
}

pub fn Reports.clear(edit self) { @reports.clear() }

// Removes these figures, and keeps a copy of the other round's in their place.
pub fn Reports.replace_with(edit self, other: Reports) {
  claim @has_figures_of(other)

  @reports.clear()
  for (shop, report) in other.reports.all().to_list() { @reports.put(shop, report) }
}

pub spec fn Reports.has_figures_of(self, other: Reports) -> Bool {
  every shop: Name { @figure_from(shop) == other.figure_from(shop) }
}

pub fn Reports.is_empty(self) -> Bool { @reports.size() == 0 }

pub spec fn Reports.has_any(self) -> Bool {
  any shop: Name { @figure_from(shop) is not none }
}

// Whether no figure has been removed since `before`, nor added or replaced if they were final.
pub inline fn Reports.have_stayed(self, before: Reports, were_final: Bool) -> Bool {
  @reports.all_changes(before.reports, (_, _, report) => not were_final and report is not none)
}

pub fn have_same_figures(reports: [Report?], others: [Report?]) -> Bool {
  claim result == (figures_in(reports) == figures_in(others))

  revealed(reports) == revealed(others)
}

fn revealed(reports: [Report?]) -> List<Cents?> {
  claim result == figures_in(reports)

  reports.map(report => report?.figure())
}

pub spec fn figure_in(report: Report?) -> Cents? { report?.figure() }

pub spec fn figures_in(reports: [Report?]) -> [Cents?] { reports.map(report => figure_in(report)) }

// `reports` has an entry for every shop, which is none if it missed the round.
pub fn tally_reports(groups: [Group], reports: [Report?], edit audit: Audit) -> List<Outcome> {
  claim is_tally_of(result, groups, figures_in(reports))
  claim audit.groups == released(groups, figures_in(reports), result)

  tally.tally(groups, revealed(reports), edit audit)
}

pub fn match_reports(
  panels: [Group],
  reports: [Report?],
  edit audit: Audit,
  earlier_reports: [Report?],
  earlier_sums: [Group],
) -> List<Outcome> {
  claim is_matching_of(
    result,
    panels,
    figures_in(reports),
    old audit.groups,
    figures_in(earlier_reports),
    earlier_sums,
  )
  claim audit.groups == old audit.groups + used_panels(panels, result)

  matching.tally_panels(
    panels,
    revealed(reports),
    edit audit,
    revealed(earlier_reports),
    earlier_sums,
  )
}

// This audits nothing, so its caller has to have.
pub fn add_up_reports(shops: [Shop], reports: [Report?]) -> Int {
  claim result == shops.sum(shop => figure_of(shop, figures_in(reports)))

  tally.add_up(shops, revealed(reports))
}
