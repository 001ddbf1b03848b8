// A growing list of groups whose totals can all be released together.
import random
import sha256
import ./elimination { Elimination }
import ./secrecy { hides_every_shop, is_exposed, is_hidden, keeps_secrets }
import ./values { Group, Shop }

// A random shift is at most this, so the sum of one for every shop fits an Int.
const max_shift = 1 << 48

pub type Audit {
  pub readonly shop_count: Size,
  pub readonly groups: List<Group> = [],
  elimination: Elimination = Elimination(),
  seed: u64 = 0,  // A hash of the groups.
}
  // **Secrecy.** Any shop's figure could be different, and these groups' totals the same.
  claim hides_every_shop(@groups)
  claim @elimination.is_of(@groups)

pub type Verdict = admitted | exposes(Shop)

pub fn Audit.new(shop_count: Size) -> Audit {
  claim result.shop_count == shop_count and result.groups.is_empty()

  proof secrecy.no_groups_hide_every_shop()
  Audit { shop_count }
}

// Adds the group, unless that would expose a shop.
pub fn Audit.admit(edit self, group: Group) -> Verdict {
  claim @shop_count == old @shop_count
  claim match result {
    :admitted => @groups == old @groups + [group]
    :exposes(shop) =>
      @groups == old @groups and shop < @shop_count and is_exposed(shop, old @groups + [group])
  }

  var groups = copy @groups
  groups.push(group)
  elimination = @elimination.extended(groups, @shop_count)
  seed = next_seed(@seed, group)
  if find_exposed(groups, elimination, draw_shifts(seed, @shop_count)) is some(shop) {
    return :exposes(shop)
  }

  @groups = groups
  @elimination = elimination
  @seed = seed
  :admitted
}

// Whether one more group's total can be released, after those of `groups`.
pub type Ruling {
  pub readonly groups: List<Group>,
  pub readonly group: Group,
  pub readonly is_safe: Bool,
}
  claim if @is_safe {
    hides_every_shop(@groups + [@group])
  } else {
    not keeps_secrets(@groups + [@group])
  }

pub fn Audit.rule_on(self, group: Group) -> Ruling {
  var extended = copy self
  Ruling { groups: @groups, group, is_safe: extended.admit(group) is :admitted }
}

// Adds groups that have passed an audit together before.
pub fn Audit.admit_again(edit self, groups: [Group]) {
  claim @shop_count == old @shop_count and @groups == old @groups + groups

  for group in groups {
    if @admit(group) is :exposes(_) { panic("these groups were audited before they were saved") }
  }
}

// The draw depends on every group, so an analyst can't pick groups that make it cancel.
fn next_seed(seed: u64, group: Group) -> u64 {
  var bytes = List<u8>()
  bytes.put_le64(seed)
  for shop in group { bytes.put_le64(u64(shop)) }

  sha256.sha256(bytes).load_le64(0)
}

// These needn't be secret. They can't change a verdict, only how soon it's found.
fn draw_shifts(seed: u64, shop_count: Size) -> List<Int> {
  claim result.size == shop_count

  var rng = random.new(seed)
  List.filled_by(shop_count, _ => 1 + rng.below(max_shift))
}

// `drawn` has a shift for each shop. Once they're balanced so as to change no total, every shop
// that still moves is safe. That's nearly always all the safe ones, and the rest are settled
// singly.
fn find_exposed(groups: [Group], elimination: Elimination, drawn: [Int]) -> Shop? {
  proved require elimination.is_of(groups)
  claim match result {
    some(shop) => shop < drawn.size and is_exposed(shop, groups)
    none => hides_every_shop(groups)
  }

  shifts = elimination.balanced(groups, drawn)
  confirm(shifts.size == drawn.size and secrecy.shifts_change_no_total(groups, shifts))
  for shop, shift in shifts {
    if shift.is_zero() and exposes(shop, groups, elimination, drawn.size) { return shop }
  }

  none
}

fn exposes(shop: Shop, groups: [Group], elimination: Elimination, shop_count: Size) -> Bool {
  proved require elimination.is_of(groups), shop < shop_count
  claim if result { is_exposed(shop, groups) } else { is_hidden(shop, groups) }

  match elimination.evidence_on(shop, groups, shop_count) {
    :isolated_by(multiples) => {
      confirm(secrecy.multiples_isolate(shop, groups, multiples, shop_count))
      true
    }
    :moved_by(shifts) => {
      confirm(not shifts[shop].is_zero() and secrecy.shifts_change_no_total(groups, shifts))
      false
    }
  }
}

// The evidence is proved to pass. It's checked anyway, so that secrecy doesn't rest on that proof.
fn confirm(is_right: Bool) {
  proved require is_right

  if not is_right { panic("the elimination's evidence was wrong") }
}
