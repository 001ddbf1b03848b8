// A growing list of groups whose totals can all be released together.
import random
import ./elimination { Elimination }
import ./secrecy { hides_every_shop, is_exposed }
import ./values { Group, Shop }

// One draw nearly always settles it. This only keeps a bug from looping forever.
const max_draws = 1_000

pub type Audit {
  pub readonly shop_count: Size,
  pub readonly groups: List<Group> = [],
  elimination: Elimination = Elimination(),
}
  // **Secrecy.** Any shop's figure could be different, and these groups' totals the same.
  claim hides_every_shop(@groups)

pub type Verdict = admitted | exposes(Shop)

pub fn Audit.new(shop_count: Size) -> Audit {
  claim result.shop_count == shop_count and result.groups.is_empty()

  proof secrecy.no_groups_hide_every_shop()
  Audit { shop_count }
}

// Adds the group, unless that would expose a shop.
pub fn Audit.admit(edit self, group: Group) -> Verdict {
  claim @shop_count == old @shop_count
  claim match result {
    :admitted => @groups == old @groups + [group]
    :exposes(shop) =>
      @groups == old @groups and shop < @shop_count and is_exposed(shop, old @groups + [group])
  }

  var groups = copy @groups
  groups.push(group)
  elimination = @elimination.extended(groups, @shop_count)
  if find_exposed(groups, @shop_count, elimination) is some(shop) { return :exposes(shop) }
  @groups = groups
  @elimination = elimination
  :admitted
}

fn find_exposed(groups: [Group], shop_count: Size, elimination: Elimination) -> Shop? {
  claim match result {
    some(shop) => shop < shop_count and is_exposed(shop, groups)
    none => hides_every_shop(groups)
  }

  // The draws needn't be secret. They can't change the answer, only how soon it's found.
  var rng = random.new(0)
  for _ in 0..max_draws {
    shifts = elimination.draw_shifts(groups, shop_count, edit rng)
    if shifts.find_where(shift => shift.is_zero()) is some(shop) {
      multiples = elimination.multiples_for(shop, groups.size)
      if secrecy.multiples_isolate(shop, groups, multiples, shop_count) { return shop }
    } else {
      if secrecy.shifts_hide_every_shop(groups, shifts) { return none }
      panic("the elimination's shifts changed a total")
    }
  }

  panic("the elimination found no evidence either way")
}
