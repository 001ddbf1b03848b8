// Proves that the figures make no difference to what the saved data answers. Nothing calls this.
//
// No method of State can read or compare a figure, whether or not it's listed here (reports.stet).
// For those that are, this adds that it doesn't matter which shops have reported either, except
// that LATEST goes by which of them reported in the kept round, and PUBLISH without EMPTY by
// whether any has in this one.
part of state

// Whoever asks, and whatever they ask, two states that only differ in their reports give the same
// answer or the same refusal. Afterward, they still only differ in their reports. That leaves the
// cents that LATEST gives, and the totals that publishing saves (`figures_only_change_the_sums`).
pub fn figures_change_no_answer(
  edit one: State,
  edit other: State,
  caller: Name,
  request: Request,
  group: Group,
  audit: Audit,
  ruling: Ruling?,
) -> ProofOnly<Bool> fails nothing {
  proved require differ_only_in_reports(one, other)
  proved require request is not :latest(_) or have_same_kept_reporters(one, other)
  proved require request is not :publish(_, false)
    or one.reports.has_any() == other.reports.has_any()
  claim result

  is_same = match request {
    :round => one.round == other.round and one.is_closed == other.is_closed
    :report(round, cents) =>
      agree(edit one, edit other, (edit it) => it.report(caller, round, cents))
    :subscribe(kind, name, shops) => agree(edit one, edit other, (edit it) => it.group_of(shops))
      and subscribing_agrees(edit one, edit other, caller, name, group, audit, kind)
    :unsubscribe(name) => agree(edit one, edit other, (edit it) => it.unsubscribe(caller, name))
    :list => one.subscription_names(caller) == other.subscription_names(caller)
    :replay(from) =>
      one.first_bulletin_from(caller, from) == other.first_bulletin_from(caller, from)
    :latest(name) => latest_agrees(edit one, edit other, caller, name, ruling)
    :publish(round, allows_empty) => closing_agrees(edit one, edit other, round, allows_empty)
  }

  proof_only(is_same and differ_only_in_reports(one, other))
}

// The same for what a subscription's audit is given, and for the shop that its refusal names.
pub proof fn figures_change_no_audit(one: State, other: State, skipped: Size, shop: Shop) {
  require differ_only_in_reports(one, other)
  claim one.shop_count() == other.shop_count() and one.shop_name(shop) == other.shop_name(shop)
  claim one.granted_groups(skipped) == other.granted_groups(skipped)
}

// Every saved figure may differ: the open round's, and the kept round's.
spec fn differ_only_in_reports(one: State, other: State) -> Bool {
  identical(other, State { ..one, reports: other.reports, earlier_reports: other.earlier_reports })
}

spec fn have_same_kept_reporters(one: State, other: State) -> Bool {
  every shop: Name {
    (one.earlier_reports.figure_from(shop) is none)
      == (other.earlier_reports.figure_from(shop) is none)
  }
}

fn subscribing_agrees(
  edit one: State,
  edit other: State,
  analyst: Name,
  name: Name,
  group: Group,
  audit: Audit,
  kind: Kind,
) -> Bool {
  proved require differ_only_in_reports(one, other)
  claim result and differ_only_in_reports(one, other)

  agree(edit one, edit other, (edit it) => it.subscribe(analyst, name, group, audit, kind))
}

fn closing_agrees(edit one: State, edit other: State, round: Round, allows_empty: Bool) -> Bool {
  proved require differ_only_in_reports(one, other)
  proved require allows_empty or one.reports.has_any() == other.reports.has_any()
  claim result and differ_only_in_reports(one, other)

  agree(edit one, edit other, (edit it) => it.close(round, allows_empty).groups)
}

// The same shops are audited, and the line is the same but for its cents.
fn latest_agrees(
  edit one: State,
  edit other: State,
  analyst: Name,
  name: Name,
  ruling: Ruling?,
) -> Bool {
  proved require differ_only_in_reports(one, other) and have_same_kept_reporters(one, other)
  claim result and differ_only_in_reports(one, other)

  agree(edit one, edit other, (edit it) => it.latest_shops(analyst, name))
    and agree(
      edit one,
      edit other,
      (edit it) => without_cents(it.release_latest(analyst, name, ruling)),
    )
}

fn without_cents(line: Latest?) -> Latest? {
  if line is some(Latest { round, outcome: :total(_, shops) }) {
    Latest { round, outcome: :total(0, shops) }
  } else {
    line
  }
}

type Answer<T> = given(T) | refused(Refusal)

fn agree<T: Equal>(
  edit one: State,
  edit other: State,
  ask: fn(edit State) -> T fails Refusal,
) -> Bool {
  answer(edit one, ask) == answer(edit other, ask)
}

fn answer<T>(edit state: State, ask: fn(edit State) -> T fails Refusal) -> Answer<T> {
  :given(ask(edit state) catch refusal { return :refused(refusal) })
}
