import sim
import tasks

fn name_of(text: Str) -> Name { Name.of(text) else panic("a test's names are valid") }

fn shop_names(count: Size) -> List<Name> { List.filled_by(count, i => name_of("shop{i}")) }

fn state_with_shops(count: Size) -> State {
  var state = State {}
  state.enroll(shop_names(count))
  state
}

fn report_of(cents: Cents) -> Report? {
  var reports = Reports()
  reports.put("shop0", cents)
  reports.get("shop0")
}

fn audit_of(state: State, groups: [Group]) -> Audit {
  var audit = Audit(state.shop_count())
  for group in groups { expect audit.admit(group) == :admitted }
  audit
}

test "a grant needs an audit of that group and every earlier one" {
  var state = state_with_shops(4)
  _ = state.subscribe("ann", "x", [0, 1], audit_of(state, [[0, 1]]))

  audited: List<Group> = each([[0, 1, 2]], [[0, 1]], [[0, 1], [2, 3]], [[2, 3], [0, 1, 2, 3]])
  expect state.subscribe("bob", "y", [0, 1, 2], audit_of(state, audited)) fails :try_later
}

test "the quotas are exact, and unsubscribing frees a subscription but not a grant" {
  var state = state_with_shops(1_002), audit = audit_of(state, [])
  for i in 0..=500 {
    pair: Group = [2 * i, 2 * i + 1]
    expect audit.admit(pair) == :admitted
    if i == 100 {
      expect state.subscribe("analyst0", "more", pair, audit) fails :too_many_subscriptions
      state.unsubscribe("analyst0", "pair0")
      expect state.subscribe("analyst0", "more", pair, audit) fails :too_many_groups
    }

    analyst = name_of("analyst{i / 100}")
    if i == 500 {
      expect state.subscribe(analyst, "more", pair, audit) fails :too_many_groups
    } else {
      expect state.subscribe(analyst, name_of("pair{i}"), pair, audit) == 1
    }

    // A group that has been granted already takes no more room.
    if i == 499 {
      expect state.subscribe("analyst0", "again", pair, audit) == 1
    }
  }
}

test "the grants of an analyst who has left still count toward their quota" {
  var state = state_with_shops(202), audit = audit_of(state, [])
  for i in 0..100 {
    expect audit.admit([2 * i, 2 * i + 1]) == :admitted
    _ = state.subscribe("bob", name_of("pair{i}"), [2 * i, 2 * i + 1], audit)
  }

  expect state.end_subscriptions_except(Set()).get("bob") == 100
  expect state.subscribe("bob", "again", [0, 1], audit) == 1
  expect audit.admit([200, 201]) == :admitted
  expect state.subscribe("bob", "more", [200, 201], audit) fails :too_many_groups
}

test "there's room for 10,000 shops, however often they're enrolled" {
  var state = state_with_shops(10_000)
  state.enroll(shop_names(10_000))
  expect state.enroll(["extra"]) fails :too_many_shops
}

test "a closed round takes no reports or subscribers, but lets one leave" {
  var state = state_with_shops(4)
  audit = audit_of(state, [[0, 1]])
  for name in ["stays", "leaves"] { _ = state.subscribe("ann", name_of(name), [0, 1], audit) }
  state.report("shop1", 1, 20)

  sheet = state.close(1)
  expect state.report("shop0", 1, 5) fails :closed
  expect state.subscribe("ann", "late", [2, 3], audit_of(state, [[0, 1], [2, 3]])) == 2
  state.unsubscribe("ann", "leaves")
  for closed in [sheet, state.close(1)] {
    expect closed.round == 1 and closed.plain_grants == [0] and closed.groups == [[0, 1]]
    expect have_same_figures(closed.reports, [none, report_of(20), none, none])
  }

  state.publish(sheet.tally())
  expect state.first_bulletin_from("ann", 1)
    == (1, Bulletin { entries: [Entry { name: "stays", outcome: :withheld }] })
  expect state.publish(sheet.tally()) fails :published
}

test "a tally of other figures, of other groups or of a dropped group isn't published" {
  var state = state_with_shops(4)
  _ = state.subscribe("ann", "x", [0, 1], audit_of(state, [[0, 1]]))
  _ = state.subscribe("ann", "m", [0, 1], audit_of(state, [[0, 1]]), :matched)
  for shop in shop_names(4) { state.report(shop, 1, 20) }

  var sheet = state.close(1)
  match each(0..7) {
    0 => sheet.reports[0] = report_of(21)
    1 => sheet.groups[0] = [2, 3]
    2 => sheet.earlier_reports[0] = report_of(21)
    3 => sheet.panels[0] = [0, 1]
    4 => sheet.earlier_sums.push([2, 3])
    5 => state.unsubscribe("ann", "m")
    else => state.unsubscribe("ann", "x")
  }

  sim.allow_panics(1)
  expect tasks.isolated(() => {
    var draft = copy state
    draft.publish(sheet.tally())
  }) fails tasks.StopReport { .. }
}

test "a round's figures are kept until the next round is published, and no longer" {
  var state = state_with_shops(2)
  state.report("shop0", 1, 5)
  state.report("shop1", 1, 60)
  state.publish(state.close(1).tally())
  state.report("shop1", 2, 70)
  expect have_same_figures(state.kept_reports(), [report_of(5), report_of(60)])

  state.publish(state.close(2).tally())
  expect have_same_figures(state.kept_reports(), [none, report_of(70)])

  state.publish(state.close(3, allows_empty: true).tally())
  expect state.reports.is_empty() and state.earlier_reports.is_empty()
}

fn State.kept_reports(self) -> List<Report?> { @reports_by_shop(@earlier_reports) }

test "the shops in the last round's released sums are on record until this round ends" {
  var state = state_with_shops(5)
  _ = state.subscribe("ann", "x", [0, 1, 2], audit_of(state, [[0, 1, 2]]))
  _ = state.subscribe("ann", "withheld", [3, 4], audit_of(state, [[0, 1, 2], [3, 4]]))
  for shop in ["shop0", "shop2", "shop3"] { state.report(name_of(shop), 1, 20) }
  state.publish(state.close(1).tally())
  state.unsubscribe("ann", "x")
  expect state.earlier_sums.all().values() == [Sum { shops: [0, 2] }]

  expect not is_allowed(state, it => it.earlier_sums.clear())
  expect not is_allowed(state, it => it.earlier_sums.put(0, Sum { shops: [3, 4] }))
  expect is_allowed(state, it => it.earlier_sums.put(1, Sum { shops: [0, 2, 3, 4] }))

  // Nobody reports, so the group that's left has a total of no shops.
  state.publish(state.close(2, allows_empty: true).tally())
  expect state.earlier_sums.all().values() == [Sum { shops: [] }]
}

// Shop 3 has missed round 1, so the totals of "all" and "east" would differ by just shop 2's
// figure.
fn state_with_late_subscriptions() -> State {
  var state = state_with_shops(4)
  for i, cents in [1, 20, 300] { state.report(name_of("shop{i}"), 1, cents) }
  state.publish(state.close(1).tally())
  _ = state.subscribe("ann", "all", [0, 1, 2, 3], audit_of(state, [[0, 1, 2, 3]]))
  _ = state.subscribe("ann", "east", [0, 1], audit_of(state, [[0, 1, 2, 3], [0, 1]]))
  state
}

test "the last round's total goes on record once, and one that's withheld doesn't" {
  var state = state_with_late_subscriptions()
  for_all = audit_of(state, []).rule_on([0, 1, 2])
  for_east = audit_of(state, [[0, 1, 2]]).rule_on([0, 1])
  for _ in 0..2 {
    expect state.release_latest("ann", "all", for_all)
      == Latest { round: 1, outcome: :total(321, 3) }
    expect state.release_latest("ann", "east", for_east) == Latest { round: 1, outcome: :withheld }
    expect state.recorded_sums() == [[0, 1, 2]]
  }
}

test "a sum that isn't on record needs a ruling on those very shops, and on the whole record" {
  var state = state_with_late_subscriptions()
  _ = state.release_latest("ann", "all", audit_of(state, []).rule_on([0, 1, 2]))
  expect state.release_latest("ann", "all", none)?.outcome == :total(321, 3)

  ruling: Ruling? = each(
    none,
    audit_of(state, []).rule_on([0, 1]),
    audit_of(state, [[1, 2, 0]]).rule_on([0, 1]),
    audit_of(state, [[0, 1, 2]]).rule_on([0, 1, 2]),
  )
  expect state.release_latest("ann", "east", ruling) is none
  expect state.recorded_sums() == [[0, 1, 2]]
}

// ## The rules, which these tests break on purpose

fn is_allowed(before: State, make_edit: fn(edit State)) -> Bool {
  var after = copy before, tx = saved_state.fake_tx("", Moment.epoch())
  make_edit(edit after)
  saved_state.run_rules(before, after, edit tx)
  tx.broken_rule is none
}

test "a grant or a shop's number can be added, but not changed or removed" {
  var before = state_with_shops(4)
  _ = before.subscribe("ann", "x", [0, 1], audit_of(before, [[0, 1]]))

  grant = Grant { group: [2, 3], analyst: "ann" }
  expect is_allowed(before, state => state.grants.put(1, grant))
  expect not is_allowed(before, state => state.grants.put(0, grant))
  expect not is_allowed(before, state => state.grants.remove(0))
  expect not is_allowed(before, state => state.shops.put("shop0", Enrollment { number: 9 }))
}

test "totals can only be added as their round ends, and then stay as they are" {
  bulletin = Bulletin { entries: [Entry { name: "x", outcome: :withheld }] }
  var before = State { round: 2, is_closed: true }
  before.bulletins.put(("ann", 1), Bulletin { entries: [] })

  (analyst, round, next_round, is_expected) =
    each(("ann", 2, 3, true), ("ann", 2, 2, false), ("ann", 1, 3, false), ("bob", 1, 3, false))
  expect is_expected == is_allowed(before, state => {
    state.bulletins.put((name_of(analyst), round), bulletin)
    state.round = next_round
  })

  expect not is_allowed(before, state => state.bulletins.remove(("ann", 1)))
  expect not is_allowed(before, state => { state.round = 1 })
}

test "a round has to close before it ends, and can't reopen or be skipped" {
  (was_closed, round, is_closed, is_expected) = each(
    (false, 2, true, true),
    (true, 2, true, true),
    (true, 3, false, true),
    (true, 2, false, false),
    (false, 3, false, false),
    (true, 4, false, false),
  )
  expect is_expected == is_allowed(State { round: 2, is_closed: was_closed }, state => {
    state.round = round
    state.is_closed = is_closed
  })
}

test "only resuming skips a round or drops the kept one, and it can't go back or keep a figure" {
  var before = state_with_shops(2)
  before.report("shop0", 1, 5)
  before.publish(before.close(1).tally())
  before.report("shop0", 2, 6)
  before.is_closed = each(false, true)

  round: Round = each(2, 4)
  expect is_allowed(before, state => state.resume_at(round))
  expect not is_allowed(before, state => {
    state.resume_at(round)
    match each(0..6) {
      0 => state.resumptions = before.resumptions
      1 => state.round = 1
      2 => state.earlier_reports.put("shop0", 5)
      3 => state.earlier_sums.put(0, Sum { shops: [0, 1] })
      4 => state.bulletins.put(("ann", 2), Bulletin { entries: [] })
      else => if round == 2 { state.reports.clear() } else { state.reports.put("shop0", 6) }
    }
  })
}

test "a figure can only be given or replaced while its round is open, and goes when it ends" {
  var before = state_with_shops(2)
  before.report("shop0", 1, 5)
  before.is_closed = each(false, true)

  for shop in shop_names(2) {
    is_put = is_allowed(before, state => state.reports.put(shop, 7))
    expect is_put == not before.is_closed
  }

  expect not is_allowed(before, state => state.reports.clear())
  expect not is_allowed(before, state => { state.round = 2 })
  expect before.is_closed == is_allowed(before, state => {
    state.reports.clear()
    state.round = 2
  })
}

test "the last round's figures can't be added to, replaced or removed until this one ends" {
  var before = state_with_shops(2)
  before.report("shop0", 1, 5)
  before.publish(before.close(1).tally())
  before.is_closed = each(false, true)

  for shop in shop_names(2) {
    expect not is_allowed(before, state => state.earlier_reports.put(shop, 7))
  }

  expect not is_allowed(before, state => state.earlier_reports.clear())
}

test "a subscription can't join a round that has closed, or skip one that's open" {
  var before = state_with_shops(2)
  _ = before.subscribe("ann", "x", [0, 1], audit_of(before, [[0, 1]]))
  before.is_closed = each(false, true)

  first_round: Round = each(1, 2, 3)
  is_put = is_allowed(before, state => {
    state.subscriptions.put(("bob", "x"), Subscription { grant: 0, first_round })
  })

  expect is_put == (first_round == if before.is_closed { 2 } else { 1 })
  expect is_allowed(before, state => state.subscriptions.remove(("ann", "x")))
}
