// Exact Gauss-Jordan elimination over the integers, one group at a time.
//
// This only proposes evidence, which secrecy.stet then checks. So a mistake here can make a request
// fail, but can't expose a shop.
//
// A reduced row has a number for every shop, and there are far more shops than groups. So a row is
// kept as the multiples of the groups that make it, and its numbers are worked out when needed.
import big { Integer }
import ./secrecy
import ./values { Group, Shop }

// Combining the groups with `multiples` counts `pivot` `scale` times, and no other row's pivot.
// Later groups, which have no multiple here, aren't needed for that.
data Row { pivot: Shop, multiples: List<Integer> }

// `scale` is the determinant of the pivots' columns. Scaling by it avoids fractions (Bareiss).
pub type Elimination { rows: List<Row> = [], scale: Integer = Integer.from_int(1) }

pub fn Elimination.new() -> Elimination { Elimination {} }

// Returns the elimination of `groups`, given this one of all but the last of them.
pub fn Elimination.extended(self, groups: [Group], shop_count: Size) -> Elimination {
  remainder = @remainder_of_last(groups, shop_count)
  weights = secrecy.weights_of(groups, remainder, shop_count)

  // If nothing remains, the earlier totals already give the new one.
  pivot = weights.find_where(weight => not weight.is_zero()) else return self
  added = Row { pivot, multiples: remainder }

  // Dividing by the old scale keeps the numbers small. It always comes out even, by Bareiss's
  // theorem, but that isn't proved here, so only the speed depends on it.
  @with_row(groups, added, weights[pivot], divisor: @scale)
    else @with_row(groups, added, weights[pivot], divisor: Integer.from_int(1))
    else panic("1 divides everything")
}

// Returns the multiples that cancel every pivot out of the last group.
fn Elimination.remainder_of_last(self, groups: [Group], shop_count: Size) -> List<Integer> {
  last = groups.size - 1
  var counts = List.filled(shop_count, 0)
  for shop in groups[last] { counts[shop] += 1 }

  var remainder = List.filled(groups.size, Integer.from_int(0))
  remainder[last] = @scale
  for row in @rows {
    if counts[row.pivot] != 0 { row.subtract_from(edit remainder, counts[row.pivot]) }
  }

  remainder
}

fn Row.subtract_from(self, edit multiples: List<Integer>, times: Int) {
  for i, multiple in @multiples { multiples[i] = multiples[i].sub(multiple.mul_int(times)) }
}

// Adds a row that counts its pivot `weight` times, and cancels that pivot out of the other rows.
// Every number is then divided by `divisor`, and this returns none if one doesn't come out even.
fn Elimination.with_row(
  self,
  groups: [Group],
  added: Row,
  weight: Integer,
  divisor: Integer,
) -> Elimination? {
  counts = groups.map(group => group.count(shop => shop == added.pivot))
  var rows = List<Row>()
  for row in @rows {
    rows.push(try row.mixed(weight, added, row.combine(counts), divisor))
  }

  rows.push(try added.mixed(@scale, added, Integer.from_int(0), divisor))
  Elimination { rows, scale: try divide_exactly(weight.mul(@scale), divisor) }
}

// Returns (`times` * this row - `other_times` * `other`) / `divisor`.
fn Row.mixed(self, times: Integer, other: Row, other_times: Integer, divisor: Integer) -> Row? {
  if other_times.is_zero() and times.compare(divisor) == 0 { return self }
  var multiples = List<Integer>()
  for i, others in other.multiples {
    multiples.push(
      try divide_exactly(@multiple(i).mul(times).sub(others.mul(other_times)), divisor)
    )
  }

  Row { pivot: @pivot, multiples }
}

// Returns shifts that change no total. The shops that aren't pivots move by `scale` times `wanted`,
// and the pivots make up for them.
pub fn Elimination.balanced(self, groups: [Group], wanted: [Int]) -> List<Integer> {
  drifts = groups.map(group => group.sum(shop => wanted[shop]))
  var shifts = wanted.map(shift => @scale.mul_int(shift))
  for row in @rows {
    shifts[row.pivot] = shifts[row.pivot].sub(row.combine(drifts))
  }

  shifts
}

// Either multiples of the totals that give a shop's figure, or shifts that move it and no total.
pub type Evidence = isolated_by(List<Integer>) | moved_by(List<Integer>)

pub fn Elimination.evidence_on(self, shop: Shop, groups: [Group], shop_count: Size) -> Evidence {
  row = @rows.first_where(row => row.pivot == shop)
    else return :moved_by(@balanced(groups, shift_of_one(shop, shop_count)))

  // A pivot has to make up for any other shop that its row counts.
  multiples = List.filled_by(groups.size, i => row.multiple(i))
  for other, weight in secrecy.weights_of(groups, multiples, shop_count) {
    if other != shop and not weight.is_zero() {
      return :moved_by(@balanced(groups, shift_of_one(other, shop_count)))
    }
  }

  :isolated_by(multiples)
}

fn shift_of_one(moved: Shop, shop_count: Size) -> List<Int> {
  List.filled_by(shop_count, shop => if shop == moved { 1 } else { 0 })
}

// Combines these totals, one for each group, with the row's multiples.
fn Row.combine(self, totals: [Int]) -> Integer {
  var sum = Integer.from_int(0)
  for i, multiple in @multiples {
    if totals[i] != 0 { sum = sum.add(multiple.mul_int(totals[i])) }
  }

  sum
}

fn Row.multiple(self, group: Int) -> Integer { @multiples.get(group) else Integer.from_int(0) }

fn divide_exactly(dividend: Integer, divisor: Integer) -> Integer? {
  division = try dividend.div_rem_truncated(divisor)
  if division.remainder.is_zero() { division.quotient } else { none }
}
