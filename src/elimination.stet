// Exact Gauss-Jordan elimination over the integers, one group at a time.
//
// This only proposes evidence, which secrecy.stet then checks. So a mistake here can make a request
// fail, but can't expose a shop.
//
// A reduced row has a number for every shop, and there are far more shops than groups. So a row is
// kept as the multiples of the groups that make it, and its numbers are worked out when needed.
import big { Integer }
import ./secrecy
import ./values { Group, Shop }

// Combining the groups with `multiples` counts `pivot` `scale` times, and no other row's pivot.
// Later groups, which have no multiple here, aren't needed for that.
data Row { pivot: Shop, multiples: List<Integer> }

// `scale` is the determinant of the pivots' columns. Scaling by it avoids fractions (Bareiss).
pub type Elimination { rows: List<Row> = [], scale: Integer = Integer.from_int(1) }

pub fn Elimination.new() -> Elimination { Elimination {} }

// Returns the elimination of `groups`, given this one of all but the last of them.
pub fn Elimination.extended(self, groups: [Group], shop_count: Size) -> Elimination {
  remainder = @remainder_of_last(groups)
  weights = secrecy.weights_of(groups, remainder, shop_count)

  // If nothing remains, the earlier totals already give the new one.
  pivot = weights.find_where(weight => not weight.is_zero()) else return self
  scale = weights[pivot]
  holders = indexes_of_groups_with(pivot, groups)
  var rows = @rows.map(row => {
    var overlap = Integer.from_int(0)
    for i in holders { overlap = overlap.add(row.multiple(i)) }

    if overlap.is_zero() and scale == @scale { return row }
    multiples = List.filled_by(groups.size, i => {
      divide_exactly(row.multiple(i).mul(scale).sub(remainder[i].mul(overlap)), @scale)
    })

    Row { pivot: row.pivot, multiples }
  })

  rows.push(Row { pivot, multiples: remainder })
  Elimination { rows, scale }
}

// Returns the multiples that cancel every pivot out of the last group.
fn Elimination.remainder_of_last(self, groups: [Group]) -> List<Integer> {
  last = groups.size - 1
  members = Set.of(groups[last])
  var remainder = List.filled(groups.size, Integer.from_int(0))
  remainder[last] = @scale
  for row in @rows {
    if not members.has(row.pivot) { continue }
    for i, multiple in row.multiples { remainder[i] = remainder[i].sub(multiple) }
  }

  remainder
}

// Returns shifts that change no total. The shops that aren't pivots move by `scale` times `wanted`,
// and the pivots make up for them.
pub fn Elimination.balanced(self, groups: [Group], wanted: [Int]) -> List<Integer> {
  drifts = groups.map(group => group.sum(shop => wanted[shop]))
  var shifts = wanted.map(shift => @scale.mul_int(shift))
  for row in @rows {
    shifts[row.pivot] = shifts[row.pivot].sub(row.combine(drifts))
  }

  shifts
}

// Either multiples of the totals that give a shop's figure, or shifts that move it and no total.
pub type Evidence = isolated_by(List<Integer>) | moved_by(List<Integer>)

pub fn Elimination.evidence_on(self, shop: Shop, groups: [Group], shop_count: Size) -> Evidence {
  row = @rows.first_where(row => row.pivot == shop)
    else return :moved_by(@balanced(groups, shift_of_one(shop, shop_count)))

  // A pivot has to make up for any other shop that its row counts.
  multiples = List.filled_by(groups.size, i => row.multiple(i))
  for other, weight in secrecy.weights_of(groups, multiples, shop_count) {
    if other != shop and not weight.is_zero() {
      return :moved_by(@balanced(groups, shift_of_one(other, shop_count)))
    }
  }

  :isolated_by(multiples)
}

fn shift_of_one(moved: Shop, shop_count: Size) -> List<Int> {
  List.filled_by(shop_count, shop => if shop == moved { 1 } else { 0 })
}

// Combines these totals, one for each group, with the row's multiples.
fn Row.combine(self, totals: [Int]) -> Integer {
  var sum = Integer.from_int(0)
  for i, multiple in @multiples {
    if totals[i] != 0 { sum = sum.add(multiple.mul_int(totals[i])) }
  }

  sum
}

fn Row.multiple(self, group: Int) -> Integer { @multiples.get(group) else Integer.from_int(0) }

fn indexes_of_groups_with(shop: Shop, groups: [Group]) -> List<Int> {
  var indexes = List<Int>()
  for i, group in groups {
    if group.has(shop) { indexes.push(i) }
  }

  indexes
}

fn divide_exactly(dividend: Integer, divisor: Integer) -> Integer {
  division = dividend.div_rem_truncated(divisor) else panic("a scale is never 0")
  if not division.remainder.is_zero() { panic("the last scale divides every new multiple") }
  division.quotient
}
