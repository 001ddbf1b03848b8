// Gathers what a round's matched lines are worked out from.
part of state

// `grants` are those that have a matched subscriber, oldest first, and `panels` are their groups'
// shops that reported in both rounds.
data MatchedSheet {
  grants: List<Size>,
  panels: List<Group>,
  earlier_reports: List<Report?>,
  earlier_sums: List<Group>,
}

fn State.matched_sheet(self) -> MatchedSheet {
  grants = @due_grants(:matched)
  reports = @reports_by_shop(@reports)
  earlier_reports = @reports_by_shop(@earlier_reports)
  MatchedSheet {
    grants,
    panels: @groups_of(grants).map(group => shops_in_both(group, reports, earlier_reports)),
    earlier_reports,
    earlier_sums: @earlier_sums.all().values().map(sum => sum.shops),
  }
}

fn shops_in_both(group: [Shop], reports: [Report?], earlier_reports: [Report?]) -> Group {
  group.filter(shop => reports[shop] is not none and earlier_reports[shop] is not none)
}
