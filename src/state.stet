// The saved data, and the changes that can be made to it. A change runs on a draft, which is
// discarded if the change is refused. state_rules.stet has the rules that every change keeps.
part state_latest, state_lemmas, state_privacy, state_record, state_rounds, state_rules, state_sheet

import server/saved_state
import server/store
import ./audit { Audit, Ruling }
import ./matching_rules { is_matching_of, panel_of, shops_used, size_in, used_panels }
import ./protocol { Request }
import ./refusal { Refusal }
import ./reports {
  add_up_reports, figures_in, have_same_figures, match_reports, Report, Reports, tally_reports,
}
import ./secrecy { keeps_secrets }
import ./tally { Outcome }
import ./tally_rules { figure_of, is_tally_of, released, reporters }
import ./values { Cents, Group, Kind, max_shops, Name, Round, Shop }

// Grants are permanent, so no one analyst may use them all up.
const max_grants = 500
const max_grants_per_analyst = 100
const max_subscriptions_per_analyst = 100

data Enrollment { number: Shop }

// Grants are numbered from 0, oldest first. `analyst` is the first who asked for the group.
data Grant { group: Group, analyst: Name }
data Subscription { grant: Size, first_round: Round, kind: Kind = :plain }

// What one analyst was given in one round, with an entry for each of their subscriptions.
pub data Bulletin { entries: List<Entry> }
pub data Entry { name: Name, outcome: Outcome }

data ShopIndexes { number: store.Index<Int> }

ShopIndexes is store.Indexes<Name, Enrollment> {
  fn add_keys(edit self, _name: Name, shop: Enrollment) { @number.add_unique(shop.number) }
}

pub type State {
  pub readonly round: Round = 1,  // The first round that hasn't been published.
  pub readonly is_closed: Bool = false,  // Whether the team has begun to publish it.
  resumptions: Int = 0,  // Goes up when the broker resumes, which is how the rules can tell.
  reports: Reports = Reports(),  // Each shop's figure for that round.
  earlier_reports: Reports = Reports(),  // The same for the round before.
  earlier_sums: store.Table<Int, Sum> = store.Table(),  // What's been released of those figures.
  shops: store.Table<Name, Enrollment, store.InMemory, ShopIndexes> = store.Table(),
  grants: store.Table<Int, Grant> = store.Table(),
  subscriptions: store.Table<(Name, Name), Subscription> = store.Table(),  // By analyst and name.
  // By analyst and round.
  bulletins: store.Table<(Name, Int), Bulletin, store.OnDisk> = store.Table(),
}

pub State is store.Tables { reports as store.flat }

pub const database = saved_state.Database<State>.new()

// ## Shops

pub type CannotEnroll = too_many_shops | possible_renaming(former: Name, new: Name)

// Numbers the shops that are new, given all that are listed. One that has left keeps its number,
// since grants still name it.
pub fn State.enroll(edit self, names: [Name]) {
  // A new name might be a former shop's, which could then report twice in one round.
  claim every new: Name {
    if @shops.row(new) != (old @shops).row(new) { not (old self).has_unlisted_reporter(names) }
  }

  if @possible_renaming(names) is some(renaming) { fail renaming }

  for name in names {
    invariant every other: Name {
      (old @shops).row(other) is none or @shops.row(other) == (old @shops).row(other)
    }

    if @shops.has(name) { continue }
    if @shops.size() >= max_shops { fail CannotEnroll.too_many_shops }
    @shops.insert(name, Enrollment { number: @shops.size() })
  }
}

fn State.possible_renaming(self, names: [Name]) -> CannotEnroll? {
  claim (result is not none)
    == (@has_unlisted_reporter(names) and any name in names { @shops.row(name) is none })

  if @is_closed { return none }
  new = try names.first_where(name => not @shops.has(name))
  listed = Set.of(names)
  enrolled = @shops.all().keys()
  former = try enrolled.first_where(name => not listed.has(name) and @reports.get(name) is not none)
  :possible_renaming(former, new)
}

// A shop that isn't one of these has a figure in a round that's still open.
spec fn State.has_unlisted_reporter(self, names: [Name]) -> Bool {
  not @is_closed and any shop: Name {
    @shops.row(shop) is not none and not names.has(shop) and @reports.figure_from(shop) is not none
  }
}

pub fn State.shop_count(self) -> Size { @shops.size() }

pub fn State.shop_name(self, shop: Shop) -> Name {
  claim every name: Name { (@shops.row(name)?.number == shop) == (name == result) }

  (name, _) = @shops.find(it => it.number, shop) else panic("every number is an enrolled shop's")
  name
}

// The group is in order, so the same shops always make the same group.
pub fn State.group_of(self, names: [Name]) -> Group {
  // It has just the shops that were named, and counts each of them once.
  claim if succeeds {
    result.is_sorted() and result.all_distinct(shop => shop) and every shop: Shop {
      result.has(shop) == any name in names { @shops.row(name)?.number == shop }
    }
  }

  var shops = Set<Shop>()
  for done, name in names {
    invariant every shop: Shop {
      shops.has(shop) == any named in names[..done] { @shops.row(named)?.number == shop }
    }

    enrollment = @shops.get(name) else fail Refusal.unknown_shop(name)
    if not shops.add(enrollment.number) { fail Refusal.repeated_shop(name) }
  }

  shops.keys().sorted()
}

// ## Subscriptions

// Returns the groups that were ever granted, oldest first, without the first `skipped` of them.
pub fn State.granted_groups(self, skipped: Size = 0) -> List<Group> {
  @grants.all().from(skipped).values().map(grant => grant.group)
}

// Returns the first round that the subscription covers. `audit` has to hold every granted group,
// and then `group` if that's new. This is the only way to make a grant.
pub fn State.subscribe(
  edit self,
  analyst: Name,
  name: Name,
  group: Group,
  audit: Audit,
  kind: Kind = :plain,
) -> Round {
  claim if succeeds {
    keeps_secrets(@granted())
      and @holding(analyst, name) is some(held)
      and held.kind == kind
      and held.group == group
  }

  claim @has_other_subscriptions_of(old self, (analyst, name))

  if @subscriptions.has((analyst, name)) { fail Refusal.name_taken }
  if @subscriptions.count_under(analyst) >= max_subscriptions_per_analyst {
    fail Refusal.too_many_subscriptions
  }

  numbers = @grants.all().keys()
  var groups = @grants.all().values().map(grant => grant.group)
  at = groups.find(group)
  grant = if at is some(i) { numbers[i] } else { groups.size }
  if at is none {
    @check_room_for_grant(analyst)
    @grants.insert(grant, Grant { group, analyst })
    groups.push(group)
  }

  // Another grant may have been saved since the audit was made.
  if audit.groups != groups or audit.shop_count != @shop_count() { fail Refusal.try_later }
  proof secrecy.any_pool_keeps_secrets(audit.groups, @granted())
  first_round = if @is_closed { @round + 1 } else { @round }
  @subscriptions.insert((analyst, name), Subscription { grant, first_round, kind })
  first_round
}

// A subscription, together with its grant's group.
spec data Holding { kind: Kind, grant: Size, group: Group }

spec fn State.holding(self, analyst: Name, name: Name) -> Holding? {
  Subscription { kind, grant, .. } = try @subscriptions.row((analyst, name))
  Holding { kind, grant, group: (try @grants.row(grant)).group }
}

// Every subscription but this one is as it was.
spec fn State.has_other_subscriptions_of(self, before: State, changed: (Name, Name)) -> Bool {
  every key: (Name, Name) {
    key == changed or @subscriptions.row(key) == before.subscriptions.row(key)
  }
}

fn State.check_room_for_grant(self, analyst: Name) {
  own = @grants.all().values().count(grant => grant.analyst == analyst)
  if own >= max_grants_per_analyst or @grants.size() >= max_grants { fail Refusal.too_many_groups }
}

pub fn State.unsubscribe(edit self, analyst: Name, name: Name) {
  claim succeeds == ((old @subscriptions).row((analyst, name)) is not none)
  claim @subscriptions.row((analyst, name)) is none
  claim @has_other_subscriptions_of(old self, (analyst, name))

  if not @subscriptions.has((analyst, name)) { fail Refusal.not_subscribed }
  @subscriptions.remove((analyst, name))
}

// Ends the subscriptions of every name but these, and returns how many each such name had.
pub fn State.end_subscriptions_except(edit self, analysts: Set<Name>) -> Map<Name, Int> {
  claim every key: (Name, Name) {
    @subscriptions.row(key)
      == if analysts.has(key.0) { (old @subscriptions).row(key) } else { none }
  }

  claim identical(self, State { ..old self, subscriptions: @subscriptions })

  var ended = Map<Name, Int>()
  for key in @subscriptions.all().keys() {
    if analysts.has(key.0) { continue }
    @subscriptions.remove(key)
    ended.increment(key.0)
  }

  ended
}

pub fn State.subscription_names(self, analyst: Name) -> List<Name> {
  claim every name: Name {
    result.has(name) == (@subscriptions.row((analyst, name)) is not none)
  }

  @subscriptions.all().under(analyst).keys().map(((_, name)) => name)
}
