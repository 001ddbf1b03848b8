// Gathers what a round's matched lines are worked out from.
part of state

// `grants` are those that have a matched subscriber, oldest first, and `panels` are their groups'
// shops that reported in both rounds.
data MatchedSheet {
  grants: List<Size>,
  panels: List<Group>,
  earlier_reports: List<Report?>,
  earlier_sums: List<Group>,
}

fn State.matched_sheet(self) -> MatchedSheet {
  claim @agrees_with_matched(result)

  grants = @due_grants(:matched)
  reports = @reports_by_shop(@reports)
  earlier_reports = @reports_by_shop(@earlier_reports)
  MatchedSheet {
    grants,
    panels: @groups_of(grants).map(group => shops_in_both(group, reports, earlier_reports)),
    earlier_reports,
    earlier_sums: @recorded_sums(),
  }
}

// The sheet has just the grants that are due a line, their real panels, and all that's been kept of
// the round before.
spec fn State.agrees_with_matched(self, sheet: MatchedSheet) -> Bool {
  figures_in(sheet.earlier_reports) == @earlier_figures()
    and sheet.grants.is_sorted()
    and sheet.grants.all_distinct(grant => grant)
    and sheet.panels.size == sheet.grants.size
    and (every i, grant in sheet.grants {
      @is_due(grant, :matched) and @panel(grant) == sheet.panels[i]
    })
    and every shops: Group {
      sheet.earlier_sums.has(shops) == is_on_record(@earlier_sums, shops)
    }
}

// What each shop reported for the round before this one, by the shop's number.
spec fn State.earlier_figures(self) -> [Cents?] { @figures_by_shop(@earlier_reports) }

spec fn State.panel(self, grant: Int) -> Group? {
  panel_of((try @grants.row(grant)).group, @figures(), @earlier_figures())
}

fn shops_in_both(group: [Shop], reports: [Report?], earlier_reports: [Report?]) -> Group {
  claim result == panel_of(group, figures_in(reports), figures_in(earlier_reports))

  group.filter(shop => reports[shop] is not none and earlier_reports[shop] is not none)
}
