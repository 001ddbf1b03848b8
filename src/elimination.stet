// Exact Gauss-Jordan elimination over the integers, one group at a time.
//
// It gives evidence for each verdict, which secrecy.stet then checks. The claims here prove that
// the evidence always passes, and elimination_lemmas.stet has the reasoning.
//
// A reduced row has a number for every shop, and there are far more shops than groups. So a row is
// kept as the multiples of the groups that make it, and its numbers are worked out when needed.
part elimination_lemmas

import big { Integer }
import ./linearity
import ./secrecy { are_unseen, combination, isolates, Numbers, numbers, only, total }
import ./values { Group, Shop }

// Combining the groups with `multiples` counts `pivot` `scale` times, and no other row's pivot.
// Later groups, which have no multiple here, aren't needed for that.
data Row { pivot: Shop, multiples: List<Integer> }

// `scale` is the determinant of the pivots' columns. Scaling by it avoids fractions (Bareiss).
pub type Elimination { rows: List<Row> = [], scale: Integer = Integer.from_int(1) }

// What a row comes to, for these figures.
spec fn Row.value(self, groups: [Group], figures: Numbers) -> Int {
  combination(groups, numbers(@multiples), figures)
}

// Each row counts its own pivot `scale` times, and no other row's.
spec fn Elimination.is_reduced(self, groups: [Group]) -> Bool {
  @scale.value() != 0 and every r, row in @rows {
    row.multiples.size <= groups.size and every q, other in @rows {
      row.value(groups, only(other.pivot)) == if q == r { @scale.value() } else { 0 }
    }
  }
}

spec fn Elimination.is_balanced(self, groups: [Group], shifts: Numbers) -> Bool {
  every row in @rows { row.value(groups, shifts) == 0 }
}

// The rows say all that the first `count` totals do, so shifts that change no row change no total.
spec fn Elimination.covers(self, groups: [Group], count: Int) -> Bool {
  0 <= count <= groups.size and every shifts: Numbers {
    if @is_balanced(groups, shifts) { are_unseen(shifts, groups[..count]) }
  }
}

pub spec fn Elimination.is_of(self, groups: [Group]) -> Bool {
  @is_reduced(groups) and @covers(groups, groups.size)
}

pub fn Elimination.new() -> Elimination {
  claim result.is_of([])

  Elimination {}
}

// Returns the elimination of `groups`, given this one of all but the last of them.
pub fn Elimination.extended(self, groups: [Group], shop_count: Size) -> Elimination {
  proved require groups.size > 0 and @is_of(groups[..groups.size - 1])
  claim result.is_of(groups)

  proof rows_ignore_last_group(self, groups)
  remainder = @remainder_of_last(groups, shop_count)
  weights = secrecy.weights_of(groups, remainder, shop_count)

  // If nothing remains, the earlier totals already give the new one.
  pivot = weights.find_where(weight => not weight.is_zero()) else {
    proof last_group_is_covered(self, groups, numbers(remainder), numbers(weights))
    return self
  }

  added = Row { pivot, multiples: remainder }

  // Dividing by the old scale keeps the numbers small. It always comes out even, by Bareiss's
  // theorem, but that isn't proved here, so only the speed depends on it.
  if @with_row(groups, added, weights[pivot], divisor: @scale) is some(smaller) { return smaller }
  undivided = @with_row(groups, added, weights[pivot], divisor: Integer.from_int(1))
  undivided else cannot_happen()
}

// Returns the multiples that cancel every pivot out of the last group.
fn Elimination.remainder_of_last(self, groups: [Group], shop_count: Size) -> List<Integer> {
  proved require groups.size > 0 and @is_reduced(groups)
  claim result.size == groups.size and @is_remainder(groups, numbers(result), @rows.size)

  last = groups.size - 1
  counts = counts_in(groups[last], shop_count)
  var remainder = List.filled(groups.size, Integer.from_int(0))
  remainder[last] = @scale
  proof linearity.lone_multiple_picks_its_group(groups, numbers(remainder), last)
  for done, row in @rows {
    invariant remainder.size == groups.size and @is_remainder(groups, numbers(remainder), done)

    spec before = numbers(remainder)
    row.subtract_from(edit remainder, counts[row.pivot])
    proof one_pivot_is_canceled(self, groups, before, numbers(remainder), done)
  }

  remainder
}

// Returns how many times each shop is in the group.
fn counts_in(group: [Shop], shop_count: Size) -> List<Int> {
  claim result.size == shop_count
  claim every shop in 0..shop_count { result[shop] == total(group, only(shop)) }

  var counts = List.filled(shop_count, 0)
  for shop in group { counts[shop] += 1 }

  counts
}

fn Row.subtract_from(self, edit multiples: List<Integer>, times: Int) {
  claim multiples.size == old multiples.size
  claim every i in 0..multiples.size {
    multiples[i].value() == (old multiples)[i].value() - times * numbers(@multiples).at(i)
  }

  if times == 0 { return }
  for i, multiple in @multiples { multiples[i] = multiples[i].sub(multiple.mul_int(times)) }
}

// Adds a row that counts its pivot `weight` times, and cancels that pivot out of the other rows.
// Every number is then divided by `divisor`, and this returns none if one doesn't come out even.
fn Elimination.with_row(
  self,
  groups: [Group],
  added: Row,
  weight: Integer,
  divisor: Integer,
) -> Elimination? {
  proved require @can_add(groups, added, weight.value()), divisor.value() != 0
  claim if result is some(next) { next.is_of(groups) } else { divisor.value() != 1 }

  counts = groups.map(group => count_in(group, added.pivot))
  var rows = List<Row>()
  for done, row in @rows {
    // The new pivot has been canceled out of each row so far.
    invariant rows.size == done and every r in 0..done {
      rows[r].is_without_pivot(groups, @rows[r], added, weight.value(), divisor.value())
    }

    overlap = row.combine(counts)
    proof combining_totals(row, groups, counts, only(added.pivot))
    mixed = try row.mixed(weight, added, overlap, divisor)
    proof mixing_multiples(mixed, groups, row, weight, added, overlap, divisor)
    rows.push(mixed)
  }

  zero = Integer.from_int(0)
  last = try added.mixed(@scale, added, zero, divisor)
  proof mixing_multiples(last, groups, added, @scale, added, zero, divisor)
  rows.push(last)
  next = Elimination { rows, scale: try divide_exactly(weight.mul(@scale), divisor) }
  proof adding_a_row(self, next, groups, added, weight.value(), divisor.value())
  next
}

fn count_in(group: [Shop], shop: Shop) -> Int {
  claim result == total(group, only(shop))

  group.count(member => member == shop)
}

// Returns (`times` * this row - `other_times` * `other`) / `divisor`.
fn Row.mixed(self, times: Integer, other: Row, other_times: Integer, divisor: Integer) -> Row? {
  claim if result is some(row) {
    row.has_mixed_multiples(self, times.value(), other, other_times.value(), divisor.value())
  } else {
    divisor.value() != 1
  }

  if other_times.is_zero() and times.compare(divisor) == 0 { return self }
  var multiples = List<Integer>()
  for i, others in other.multiples {
    invariant multiples.size == i and every j in 0..i {
      divisor.value() * multiples[j].value()
        == times.value() * numbers(@multiples).at(j)
          - other_times.value() * other.multiples[j].value()
    }

    multiples.push(
      try divide_exactly(@multiple(i).mul(times).sub(others.mul(other_times)), divisor)
    )
  }

  Row { pivot: @pivot, multiples }
}

// Returns shifts that change no total. The shops that aren't pivots move by `scale` times `wanted`,
// and the pivots make up for them.
pub fn Elimination.balanced(self, groups: [Group], wanted: [Int]) -> List<Integer> {
  proved require @is_of(groups)
  claim result.size == wanted.size and are_unseen(numbers(result), groups)
  claim @has_balanced(groups, Numbers { values: wanted }, numbers(result), @rows.size)

  spec start = Numbers { values: wanted }
  drifts = groups.map(group => drift_of(group, wanted))
  var shifts = wanted.map(shift => @scale.mul_int(shift))
  proof nothing_is_balanced_yet(self, groups, start, numbers(shifts))
  for done, row in @rows {
    // Each pivot brings its own row to 0, and no other row counts it.
    invariant shifts.size == wanted.size and @has_balanced(groups, start, numbers(shifts), done)

    spec before = numbers(shifts)
    shifts[row.pivot] = shifts[row.pivot].sub(row.combine(drifts))
    proof combining_totals(row, groups, drifts, start)
    proof one_pivot_makes_up(self, groups, start, before, numbers(shifts), done)
  }

  shifts
}

fn drift_of(group: [Shop], shifts: [Int]) -> Int {
  claim result == total(group, Numbers { values: shifts })

  group.sum(shop => shifts[shop])
}

// Either multiples of the totals that give a shop's figure, or shifts that move it and no total.
pub type Evidence = isolated_by(List<Integer>) | moved_by(List<Integer>)

pub fn Elimination.evidence_on(self, shop: Shop, groups: [Group], shop_count: Size) -> Evidence {
  proved require @is_of(groups), shop < shop_count
  claim match result {
    :isolated_by(multiples) => isolates(shop, groups, numbers(multiples), shop_count)
    :moved_by(shifts) => numbers(shifts).at(shop) != 0 and are_unseen(numbers(shifts), groups)
  }

  row = @rows.first_where(row => row.pivot == shop)
    else return :moved_by(@balanced(groups, shift_of_one(shop, shop_count)))

  // A pivot has to make up for any other shop that its row counts.
  multiples = List.filled_by(groups.size, i => row.multiple(i))
  proof linearity.same_multiples(groups, numbers(multiples), numbers(row.multiples))
  for other, weight in secrecy.weights_of(groups, multiples, shop_count) {
    if other == shop or weight.is_zero() { continue }
    wanted = shift_of_one(other, shop_count)
    proof linearity.same_figures(groups, Numbers { values: wanted }, only(other))
    return :moved_by(@balanced(groups, wanted))
  }

  :isolated_by(multiples)
}

fn shift_of_one(moved: Shop, shop_count: Size) -> List<Int> {
  proved require moved < shop_count
  claim every shop: Shop { Numbers { values: result }.at(shop) == only(moved).at(shop) }

  List.filled_by(shop_count, shop => if shop == moved { 1 } else { 0 })
}

// Combines these totals, one for each group, with the row's multiples.
fn Row.combine(self, totals: [Int]) -> Integer {
  claim result.value() == @dot(totals, @multiples.size)

  var sum = Integer.from_int(0)
  for i, multiple in @multiples {
    invariant sum.value() == @dot(totals, i)

    if totals[i] != 0 and not multiple.is_zero() { sum = sum.add(multiple.mul_int(totals[i])) }
  }

  sum
}

fn Row.multiple(self, group: Size) -> Integer {
  claim result.value() == numbers(@multiples).at(group)

  @multiples.get(group) else Integer.from_int(0)
}

fn divide_exactly(dividend: Integer, divisor: Integer) -> Integer? {
  claim if result is some(quotient) {
    divisor.value() * quotient.value() == dividend.value()
  } else {
    divisor.value() != 1
  }

  division = try dividend.div_rem_truncated(divisor)
  if division.remainder.is_zero() { division.quotient } else { none }
}

fn cannot_happen() -> never {
  proved require false

  panic("1 divides everything")
}
