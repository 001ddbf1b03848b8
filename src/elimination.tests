import random

fn eliminate(groups: [Group], shop_count: Size) -> Elimination {
  var elimination = Elimination()
  for count in 1..=groups.size {
    elimination = elimination.extended(groups[..count], shop_count)
  }

  elimination
}

fn isolated_shops(elimination: Elimination, groups: [Group], shop_count: Size) -> List<Shop> {
  List.filled_by(shop_count, shop => Shop(shop)).filter(shop => {
    match elimination.evidence_on(shop, groups, shop_count) {
      :isolated_by(multiples) => {
        expect secrecy.multiples_isolate(shop, groups, multiples, shop_count)
        true
      }
      :moved_by(shifts) => {
        expect not shifts[shop].is_zero() and secrecy.shifts_change_no_total(groups, shifts)
        false
      }
    }
  })
}

test "a division that doesn't come out even is left out" {
  // Each triangle has a determinant of 2, so all the numbers of two of them can be halved.
  triangles: List<Group> = [[0, 1], [1, 2], [0, 2, 6], [3, 4], [4, 5], [3, 5, 7]]
  whole = eliminate(triangles, 8)
  (zero, one, two) = (Integer.from_int(0), Integer.from_int(1), Integer.from_int(2))
  rows = whole.rows.map(row => row.mixed(one, whole.rows[5], zero, two) else panic("it's even"))
  halved = Elimination { rows, scale: two }
  expect whole.scale == Integer.from_int(4)

  groups = triangles + [[0]]
  extended = halved.extended(groups, 8)
  expect extended.scale.abs() == two
  expect isolated_shops(extended, groups, 8) == [0, 1, 2, 6]
}

test "a shop that's in a group twice counts twice" {
  groups: List<Group> = [[0, 1, 2], [0, 0, 1, 1, 3], [3, 4]]
  expect isolated_shops(eliminate(groups, 5), groups, 5) == []

  with_last = groups + [[0, 0, 1, 1]]
  expect isolated_shops(eliminate(with_last, 5), with_last, 5) == [2, 3, 4]
}

// If a division were left out, the numbers' size would double from then on with each group.
test "the scale stays within Hadamard's bound on a determinant" (seed: u32) {
  var rng = random.new(seed)
  shops: Group = List.filled_by(32, shop => shop)
  groups = List.filled_by(16, _ => shops.filter(_ => rng.below(2) == 0))
  expect eliminate(groups, 32).scale.magnitude.bit_length() <= 33
}
