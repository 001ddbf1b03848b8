// Lemmas which say that a combination of totals is linear, in its figures and in its multiples.
import ./secrecy { combination, Numbers, only, total }
import ./values { Group, Shop }

// For figures that are `a` times `x` plus `b` times `y`.
pub proof fn figures_mix(
  groups: [Group],
  multiples: Numbers,
  mix: Numbers,
  a: Int,
  x: Numbers,
  b: Int,
  y: Numbers,
) {
  require every shop: Shop { mix.at(shop) == a * x.at(shop) + b * y.at(shop) }
  claim combination(groups, multiples, mix)
    == a * combination(groups, multiples, x) + b * combination(groups, multiples, y)

  last = groups.last() else return
  figures_mix(groups[..groups.size - 1], multiples, mix, a, x, b, y)
  total_mixes(last, mix, a, x, b, y)
  last_group_adds_its_total(groups, multiples)
}

proof fn total_mixes(group: [Shop], mix: Numbers, a: Int, x: Numbers, b: Int, y: Numbers) {
  require every shop: Shop { mix.at(shop) == a * x.at(shop) + b * y.at(shop) }
  claim total(group, mix) == a * total(group, x) + b * total(group, y)

  if group.size > 0 { total_mixes(group[..group.size - 1], mix, a, x, b, y) }
}

proof fn last_group_adds_its_total(groups: [Group], multiples: Numbers) {
  spec last = groups.size - 1

  require last >= 0

  claim every figures: Numbers {
    combination(groups, multiples, figures)
      == combination(groups[..last], multiples, figures)
        + multiples.at(last) * total(groups[last], figures)
  }
}

// For multiples that are `a` times `x` plus `b` times `y`, all over `divisor`.
pub proof fn multiples_mix(
  groups: [Group],
  mix: Numbers,
  divisor: Int,
  a: Int,
  x: Numbers,
  b: Int,
  y: Numbers,
) {
  require every i in 0..groups.size { divisor * mix.at(i) == a * x.at(i) + b * y.at(i) }
  claim every figures: Numbers {
    divisor * combination(groups, mix, figures)
      == a * combination(groups, x, figures) + b * combination(groups, y, figures)
  }

  if groups.is_empty() { return }
  multiples_mix(groups[..groups.size - 1], mix, divisor, a, x, b, y)
  last_group_adds_its_total(groups, mix)
  last_group_adds_its_total(groups, x)
  last_group_adds_its_total(groups, y)
}

pub proof fn same_figures(groups: [Group], x: Numbers, y: Numbers) {
  require every shop: Shop { x.at(shop) == y.at(shop) }
  claim every multiples: Numbers {
    combination(groups, multiples, x) == combination(groups, multiples, y)
  } by {
    figures_mix(groups, multiples, x, 1, y, 0, y)
  }
}

pub proof fn same_multiples(groups: [Group], x: Numbers, y: Numbers) {
  require every i in 0..groups.size { x.at(i) == y.at(i) }
  claim every figures: Numbers {
    combination(groups, x, figures) == combination(groups, y, figures)
  }
}

// Groups that have no multiple add nothing.
pub proof fn later_groups_add_nothing(groups: [Group], multiples: Numbers, count: Int) {
  require multiples.values.size <= count <= groups.size, multiples.rest == 0
  claim every figures: Numbers {
    combination(groups, multiples, figures) == combination(groups[..count], multiples, figures)
  }
}

pub proof fn lone_multiple_picks_its_group(groups: [Group], multiples: Numbers, at: Int) {
  require 0 <= at < groups.size, every i in 0..groups.size { i == at or multiples.at(i) == 0 }
  claim every figures: Numbers {
    combination(groups, multiples, figures) == multiples.at(at) * total(groups[at], figures)
  } by {
    sum_differs_at(
      range_list(0, groups.size),
      at,
      i => multiples.at(i) * total(groups[i], figures),
      _ => 0,
    )
  }
}
