// Why each step of the elimination is right.
part of elimination

// ## Adding a group

proof fn rows_ignore_last_group(elimination: Elimination, groups: [Group]) {
  require groups.size > 0, elimination.is_of(groups[..groups.size - 1])
  claim elimination.is_reduced(groups) and elimination.covers(groups, groups.size - 1)

  earlier = groups[..groups.size - 1]
  prove every row in elimination.rows {
    every figures: Numbers { row.value(groups, figures) == row.value(earlier, figures) }
  }
}

// The multiples are `scale` times the last group, less the rows that cancel its first `count`
// pivots.
spec fn Elimination.is_remainder(self, groups: [Group], multiples: Numbers, count: Int) -> Bool {
  last = groups.last() else return false
  are_canceled = every q, row in @rows {
    combination(groups, multiples, only(row.pivot))
      == if q < count { 0 } else { @scale.value() * total(last, only(row.pivot)) }
  }

  are_canceled and every shifts: Numbers {
    if @is_balanced(groups, shifts) {
      combination(groups, multiples, shifts) == @scale.value() * total(last, shifts)
    }
  }
}

proof fn one_pivot_is_canceled(
  elimination: Elimination,
  groups: [Group],
  before: Numbers,
  after: Numbers,
  at: Int,
) {
  require groups.size > 0, 0 <= at < elimination.rows.size, elimination.is_reduced(groups)
  require elimination.is_remainder(groups, before, at)

  spec row = elimination.rows[at]
  spec times = total(groups[groups.size - 1], only(row.pivot))

  require every i in 0..groups.size {
    after.at(i) == before.at(i) - times * numbers(row.multiples).at(i)
  }

  claim elimination.is_remainder(groups, after, at + 1)

  linearity.multiples_mix(groups, after, 1, 1, before, -times, numbers(row.multiples))
}

proof fn last_group_is_covered(
  elimination: Elimination,
  groups: [Group],
  remainder: Numbers,
  weights: Numbers,
) {
  require groups.size > 0,
    elimination.is_reduced(groups),
    elimination.covers(groups, groups.size - 1)
  require elimination.is_remainder(groups, remainder, elimination.rows.size)
  require every shop in 0..weights.values.size { weights.at(shop) == 0 }
  require every figures: Numbers {
    secrecy.weighted(weights, figures) == combination(groups, remainder, figures)
  }

  claim elimination.covers(groups, groups.size)
}

// The row is what remains of the last group, and counts its pivot `weight` times.
spec fn Elimination.can_add(self, groups: [Group], added: Row, weight: Int) -> Bool {
  @is_reduced(groups)
    and @covers(groups, groups.size - 1)
    and added.multiples.size == groups.size
    and @is_remainder(groups, numbers(added.multiples), @rows.size)
    and weight == added.value(groups, only(added.pivot))
    and weight != 0
}

spec fn Row.has_mixed_multiples(
  self,
  row: Row,
  times: Int,
  other: Row,
  other_times: Int,
  divisor: Int,
) -> Bool {
  @pivot == row.pivot
    and @multiples.size <= max(row.multiples.size, other.multiples.size)
    and every i in 0..other.multiples.size {
      divisor * numbers(@multiples).at(i)
        == times * numbers(row.multiples).at(i) - other_times * numbers(other.multiples).at(i)
    }
}

spec fn Row.is_mix(
  self,
  groups: [Group],
  row: Row,
  times: Int,
  other: Row,
  other_times: Int,
  divisor: Int,
) -> Bool {
  @pivot == row.pivot and @multiples.size <= groups.size and every figures: Numbers {
    divisor * @value(groups, figures)
      == times * row.value(groups, figures) - other_times * other.value(groups, figures)
  }
}

// This is `row`, with the added row's pivot canceled out of it.
spec fn Row.is_without_pivot(
  self,
  groups: [Group],
  row: Row,
  added: Row,
  weight: Int,
  divisor: Int,
) -> Bool {
  @is_mix(groups, row, weight, added, row.value(groups, only(added.pivot)), divisor)
}

proof fn mixing_multiples(
  mixed: Row,
  groups: [Group],
  row: Row,
  times: Integer,
  other: Row,
  other_times: Integer,
  divisor: Integer,
) {
  spec a = times.value()
  spec b = other_times.value()
  spec d = divisor.value()

  require mixed.has_mixed_multiples(row, a, other, b, d)
  require row.multiples.size <= groups.size, other.multiples.size == groups.size

  claim mixed.is_mix(groups, row, a, other, b, d)

  linearity.multiples_mix(
    groups,
    numbers(mixed.multiples),
    d,
    a,
    numbers(row.multiples),
    -b,
    numbers(other.multiples),
  )
}

proof fn adding_a_row(
  before: Elimination,
  after: Elimination,
  groups: [Group],
  added: Row,
  weight: Int,
  divisor: Int,
) {
  spec count = before.rows.size
  spec scale = before.scale.value()

  require before.can_add(groups, added, weight), divisor != 0
  require after.rows.size == count + 1, divisor * after.scale.value() == weight * scale
  require after.rows[count].is_mix(groups, added, scale, added, 0, divisor)
  require every r, row in before.rows {
    after.rows[r].is_without_pivot(groups, row, added, weight, divisor)
  }

  claim after.is_reduced(groups)
  claim after.covers(groups, groups.size)

  prove every r, row in after.rows {
    every q, other in after.rows {
      divisor * row.value(groups, only(other.pivot)) == if q == r { weight * scale } else { 0 }
    }
  }

  prove every shifts: Numbers {
    if after.is_balanced(groups, shifts) { are_unseen(shifts, groups) }
  } by {
    prove added.value(groups, shifts) == 0
    prove every r, row in before.rows { weight * row.value(groups, shifts) == 0 }

    prove before.is_balanced(groups, shifts)
  }
}

spec fn Row.dot(self, totals: [Int], count: Int) -> Int {
  range_list(0, count).sum(i => numbers(@multiples).at(i) * (totals.get(i) else 0))
}

proof fn combining_totals(row: Row, groups: [Group], totals: [Int], figures: Numbers) {
  require row.multiples.size <= groups.size, totals.size == groups.size
  require every i, group in groups { totals[i] == total(group, figures) }
  claim row.dot(totals, row.multiples.size) == row.value(groups, figures)

  linearity.later_groups_add_nothing(groups, numbers(row.multiples), row.multiples.size)
}

// ## Balancing shifts

// The shifts are `scale` times those wanted, except that the first `count` pivots have made up for
// what that does to their rows.
spec fn Elimination.has_balanced(
  self,
  groups: [Group],
  wanted: Numbers,
  shifts: Numbers,
  count: Int,
) -> Bool {
  scale = @scale.value()
  others_follow = every shop: Shop {
    shifts.at(shop) == scale * wanted.at(shop)
      or any r, row in @rows { r < count and row.pivot == shop }
  }

  others_follow and every r, row in @rows {
    drift = row.value(groups, wanted)
    if r < count {
      row.value(groups, shifts) == 0
        and shifts.at(row.pivot) == scale * wanted.at(row.pivot) - drift
    } else {
      row.value(groups, shifts) == scale * drift
    }
  }
}

proof fn nothing_is_balanced_yet(
  elimination: Elimination,
  groups: [Group],
  wanted: Numbers,
  shifts: Numbers,
) {
  spec scale = elimination.scale.value()

  require every shop: Shop { shifts.at(shop) == scale * wanted.at(shop) }

  claim elimination.has_balanced(groups, wanted, shifts, 0)

  prove every row in elimination.rows {
    row.value(groups, shifts) == scale * row.value(groups, wanted)
  } by {
    linearity.figures_mix(groups, numbers(row.multiples), shifts, scale, wanted, 0, wanted)
  }
}

proof fn one_pivot_makes_up(
  elimination: Elimination,
  groups: [Group],
  wanted: Numbers,
  before: Numbers,
  after: Numbers,
  at: Int,
) {
  require 0 <= at < elimination.rows.size, elimination.is_reduced(groups)
  require elimination.has_balanced(groups, wanted, before, at)

  spec pivot = elimination.rows[at].pivot
  spec drift = elimination.rows[at].value(groups, wanted)

  require every shop: Shop {
    after.at(shop) == before.at(shop) - drift * only(pivot).at(shop)
  }

  claim elimination.has_balanced(groups, wanted, after, at + 1)

  prove every row in elimination.rows {
    row.value(groups, after) == row.value(groups, before) - drift * row.value(groups, only(pivot))
  } by {
    linearity.figures_mix(groups, numbers(row.multiples), after, 1, before, -drift, only(pivot))
  }
}
