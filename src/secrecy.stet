// What it means for totals to expose a shop, and the evidence that settles it either way.
//
// Finding that evidence takes elimination, but checking it only takes sums. So these checks are
// small enough to prove, and nothing has to trust the elimination.
import big { Integer }
import ./values { Group, Shop }

// Whole numbers of any size, such as a figure for each shop. Any beyond the list's end are `rest`.
pub spec data Numbers { values: List<Int>, rest: Int = 0 }

pub spec fn Numbers.at(self, index: Int) -> Int { @values.get(index) else @rest }

pub spec fn total(group: [Shop], figures: Numbers) -> Int { group.sum(shop => figures.at(shop)) }

// What you get by multiplying each group's total by its multiple, and adding them up.
pub spec fn combination(groups: [Group], multiples: Numbers, figures: Numbers) -> Int {
  range_list(0, groups.size).sum(i => multiples.at(i) * total(groups[i], figures))
}

// Figures that are 1 for this shop, and 0 for the rest.
pub spec fn only(shop: Shop) -> Numbers {
  opaque

  claim every other: Shop {
    result.at(other) == if other == shop { 1 } else { 0 }
  }

  Numbers { values: range_list(0, shop + 1).map(i => if i == shop { 1 } else { 0 }) }
}

// How many times a shop's figure is counted when the totals are combined.
pub spec fn weight_in(groups: [Group], multiples: Numbers, shop: Shop) -> Int {
  combination(groups, multiples, only(shop))
}

// A way to combine totals, and divide the answer. That covers fractional multiples too.
pub spec data Recipe { multiples: Numbers, divisor: Int }

// The recipe gives the shop's figure, whatever the figures are.
pub spec fn solves_for(shop: Int, groups: [Group], recipe: Recipe) -> Bool {
  recipe.divisor != 0 and every figures: Numbers {
    combination(groups, recipe.multiples, figures) == recipe.divisor * figures.at(shop)
  }
}

pub spec fn is_exposed(shop: Int, groups: [Group]) -> Bool {
  any recipe: Recipe { solves_for(shop, groups, recipe) }
}

// This covers every shop, even one that's enrolled later.
pub spec fn keeps_secrets(groups: [Group]) -> Bool {
  every shop: Shop { not is_exposed(shop, groups) }
}

pub spec fn numbers(integers: [Integer]) -> Numbers {
  claim result.values.size == integers.size
  claim every i in 0..integers.size { result.at(i) == integers[i].value() }

  Numbers { values: integers.map(integer => integer.value()) }
}

// ## Evidence that no shop is exposed

// Adding these shifts to the figures would change no group's total. So someone who only sees the
// totals can't tell the true figures from the shifted ones.
pub spec fn are_unseen(shifts: Numbers, groups: [Group]) -> Bool {
  every group in groups { total(group, shifts) == 0 }
}

pub spec fn is_hidden(shop: Int, groups: [Group]) -> Bool {
  any shifts: Numbers { shifts.at(shop) != 0 and are_unseen(shifts, groups) }
}

pub spec fn hides_every_shop(groups: [Group]) -> Bool {
  every shop: Shop { is_hidden(shop, groups) }
}

pub fn shifts_change_no_total(groups: [Group], shifts: [Integer]) -> Bool {
  claim result == are_unseen(numbers(shifts), groups)
  claim if result {
    every shop: Shop { shop < shifts.size or is_hidden(shop, groups) }
  }

  for group in groups {
    if not sum_over(group, shifts).is_zero() { return false }
  }

  proof outsiders_are_hidden(groups, shifts.size)
  true
}

fn sum_over(group: [Shop], shifts: [Integer]) -> Integer {
  claim result.value() == total(group, numbers(shifts))
  claim every shop in group { shop < shifts.size }

  var sum = Integer.from_int(0)
  for shop in group { sum = sum.add(shifts[shop]) }

  sum
}

proof fn outsiders_are_hidden(groups: [Group], shop_count: Size) {
  require every group in groups {
    every shop in group { shop < shop_count }
  }

  claim every shop: Shop { shop < shop_count or is_hidden(shop, groups) }

  shifts = Numbers { values: range_list(0, shop_count).map(_ => 0), rest: 1 }
  prove every group in groups { total(group, shifts) == 0 } by {
    sum_bounds(group, shop => shifts.at(shop), 0, 0)
  }

  prove are_unseen(shifts, groups)
  prove every shop: Shop { shop < shop_count or shifts.at(shop) != 0 }
}

pub proof fn no_groups_hide_every_shop() {
  claim hides_every_shop([])

  outsiders_are_hidden([], 0)
}

// Analysts may pool any of the groups, in any order and with repeats.
pub proof fn any_pool_keeps_secrets(groups: [Group], pool: [Group]) {
  require hides_every_shop(groups), every group in pool { groups.has(group) }
  claim keeps_secrets(pool)

  // Every combination of unseen shifts' totals is 0, so it can't be a multiple of the shop's shift.
  prove every shop: Shop { not is_exposed(shop, pool) }
}

// ## Evidence that a shop is exposed

// Combining the totals with these multiples cancels every figure but this shop's.
pub spec fn isolates(shop: Shop, groups: [Group], multiples: Numbers, shop_count: Size) -> Bool {
  every other in 0..shop_count {
    (weight_in(groups, multiples, other) != 0) == (other == shop)
  }
}

pub fn multiples_isolate(
  shop: Shop,
  groups: [Group],
  multiples: [Integer],
  shop_count: Size,
) -> Bool {
  claim result == isolates(shop, groups, numbers(multiples), shop_count)
  claim if result { is_exposed(shop, groups) }

  weights = weights_of(groups, multiples, shop_count)
  if weights[shop].is_zero() { return false }
  for other, weight in weights {
    if other != shop and not weight.is_zero() { return false }
  }

  proof lone_weight_exposes(shop, groups, numbers(multiples), numbers(weights))
  true
}

// Returns how many times each shop's figure is counted when the totals are combined.
pub fn weights_of(groups: [Group], multiples: [Integer], shop_count: Size) -> List<Integer> {
  claim result.size == shop_count
  claim every shop in 0..shop_count {
    result[shop].value() == weight_in(groups, numbers(multiples), shop)
  }

  claim every figures: Numbers {
    weighted(numbers(result), figures) == combination(groups, numbers(multiples), figures)
  }

  var weights = List.filled(shop_count, Integer.from_int(0))
  for done, group in groups {
    invariant every figures: Numbers {
      weighted(numbers(weights), figures)
        == combination(groups[..done], numbers(multiples), figures)
    }

    if not multiples[done].is_zero() { add_weight(edit weights, group, multiples[done]) }
  }

  prove every shop in 0..shop_count {
    weighted(numbers(weights), only(shop)) == weights[shop].value()
  } by {
    weighted_only(numbers(weights), shop)
  }

  weights
}

fn add_weight(edit weights: List<Integer>, group: [Shop], weight: Integer) {
  claim weights.size == old weights.size
  claim every figures: Numbers {
    weighted(numbers(weights), figures)
      == weighted(numbers(old weights), figures) + weight.value() * total(group, figures)
  }

  for shop in group {
    spec before = numbers(weights)
    weights[shop] = weights[shop].add(weight)
    proof one_weight_changes(before, numbers(weights), shop, weight.value())
  }
}

pub spec fn weighted(weights: Numbers, figures: Numbers) -> Int {
  range_list(0, weights.values.size).sum(shop => weights.at(shop) * figures.at(shop))
}

proof fn weighted_only(weights: Numbers, shop: Shop) {
  require shop < weights.values.size
  claim weighted(weights, only(shop)) == weights.at(shop)

  sum_differs_at(
    range_list(0, weights.values.size),
    shop,
    i => weights.at(i) * only(shop).at(i),
    _ => 0,
  )
}

proof fn one_weight_changes(before: Numbers, after: Numbers, shop: Int, added: Int) {
  require 0 <= shop < before.values.size, after.values.size == before.values.size
  require after.at(shop) == before.at(shop) + added
  require every i in 0..before.values.size { i == shop or after.at(i) == before.at(i) }
  claim every figures: Numbers {
    weighted(after, figures) == weighted(before, figures) + added * figures.at(shop)
  } by {
    sum_differs_at(
      range_list(0, before.values.size),
      shop,
      i => after.at(i) * figures.at(i),
      i => before.at(i) * figures.at(i),
    )
  }
}

proof fn lone_weight_exposes(shop: Int, groups: [Group], multiples: Numbers, weights: Numbers) {
  require 0 <= shop < weights.values.size, weights.at(shop) != 0
  require every i in 0..weights.values.size { i == shop or weights.at(i) == 0 }
  require every figures: Numbers {
    weighted(weights, figures) == combination(groups, multiples, figures)
  }

  claim is_exposed(shop, groups)

  prove every figures: Numbers {
    weighted(weights, figures) == weights.at(shop) * figures.at(shop)
  } by {
    sum_differs_at(
      range_list(0, weights.values.size),
      shop,
      i => weights.at(i) * figures.at(i),
      _ => 0,
    )
  }

  prove solves_for(shop, groups, Recipe { multiples, divisor: weights.at(shop) })
}
