// Gives a subscription's total for the last published round. That's one more sum of the round's
// figures, so it has to be audited against those on record, and it goes on record itself.
part of state

pub data Latest { round: Round, outcome: Outcome }

// Returns the subscription's shops that reported in the last published round.
pub fn State.latest_shops(self, analyst: Name, name: Name) -> Group {
  claim if succeeds {
    @holding(analyst, name)?.group is some(group) and result == reporters(group, @earlier_figures())
  }

  subscription = @subscriptions.get((analyst, name)) else fail Refusal.not_subscribed
  if @earlier_reports.is_empty() { fail Refusal.no_figures }

  grant = @grants.get(subscription.grant) else panic("a grant is never removed")
  reports = @reports_by_shop(@earlier_reports)
  grant.group.filter(shop => reports[shop] is not none)
}

// A sum that isn't on record yet needs a ruling on its shops, given the record as it is now.
// Without that, this changes nothing and returns none.
pub fn State.release_latest(edit self, analyst: Name, name: Name, ruling: Ruling?) -> Latest? {
  claim if @subscriptions.row((analyst, name)) is none {
    fails :not_subscribed
  } else if @earlier_reports.is_empty() {
    fails :no_figures
  } else {
    succeeds
  }

  claim if succeeds and result is some(line) { @is_latest(analyst, name, line) }
  claim record_only_grows_safely(old self, self)

  // Nothing changes but the record, and that only gains the sum that's given.
  claim identical(self, State { ..old self, earlier_sums: @earlier_sums })
  claim every shops: Group {
    if is_on_record(@earlier_sums, shops) and not is_on_record(old @earlier_sums, shops) {
      succeeds
        and result?.outcome is some(:total(_, _))
        and @holding(analyst, name)?.group is some(group)
        and shops == reporters(group, @earlier_figures())
    }
  }

  shops = @latest_shops(analyst, name)
  round: Round = @round - 1
  record = @recorded_sums()
  if not record.has(shops) {
    given = try ruling
    if given.groups != record or given.group != shops { return none }
    if not given.is_safe { return Latest { round, outcome: :withheld } }
    @add_to_record(given)
  }

  cents = add_up_reports(shops, @reports_by_shop(@earlier_reports))
  Latest { round, outcome: :total(cents, shops.size) }
}

spec fn State.is_latest(self, analyst: Name, name: Name, line: Latest) -> Bool {
  group = @holding(analyst, name)?.group else return false
  figures = @earlier_figures()
  shops = reporters(group, figures)
  line.round == @round - 1 and match line.outcome {
    // **Exactness.** And whatever is audited later is audited against this sum.
    :total(cents, count) => cents == group.sum(shop => figure_of(shop, figures))
      and count == shops.size
      and is_on_record(@earlier_sums, shops)

    // **No needless withholding.** It was never released, and would expose a shop.
    :withheld => not is_on_record(@earlier_sums, shops)
      and any pool: List<Group> { @has_on_record(pool) and not keeps_secrets(pool + [shops]) }
    :matched(_, _, _) => false
  }
}

// **Asking again.** While the round, its figures and the subscription's group stay as they are, so
// does the line, whatever has gone on record meanwhile.
pub proof fn asking_again_gives_the_same_line(
  first: State,
  later: State,
  analyst: Name,
  name: Name,
  line: Latest,
  later_line: Latest,
) {
  spec group = first.holding(analyst, name)?.group else []
  spec figures = first.earlier_figures()
  spec later_figures = later.earlier_figures()

  require first.is_latest(analyst, name, line), later.is_latest(analyst, name, later_line)
  require later.round == first.round, record_only_grows_safely(first, later)
  require later.holding(analyst, name)?.group == group,
    are_the_same_for(group, figures, later_figures)

  claim later_line == line

  same_figures_add_up_alike(group, figures, later_figures)

  // A total stays on record, so it's given again. A withheld sum can't have gone on record since.
  an_added_sum_was_safe(first, later, reporters(group, figures))
}

// The lists may differ in length, since shops can join.
spec fn are_the_same_for(group: [Shop], figures: [Cents?], others: [Cents?]) -> Bool {
  every shop in group {
    (figures.get(shop) else none) == (others.get(shop) else none)
  }
}

proof fn same_figures_add_up_alike(group: [Shop], figures: [Cents?], others: [Cents?]) {
  require are_the_same_for(group, figures, others)
  claim reporters(group, figures) == reporters(group, others)
  claim group.sum(shop => figure_of(shop, figures)) == group.sum(shop => figure_of(shop, others))

  if group.size > 0 {
    same_figures_add_up_alike(group[..group.size - 1], figures, others)
  }
}
