import ./model

// Admits every group but the last, and returns the verdict on that one.
fn verdict_on_last(shop_count: Size, groups: [Group]) -> Verdict {
  var audit = Audit(shop_count)
  for group in groups[..groups.size - 1] { expect audit.admit(group) == :admitted }
  audit.admit(groups[groups.size - 1])
}

test "a group of one, and a group that differs from another by one, expose that shop" {
  expect verdict_on_last(3, [[1]]) == :exposes(1)
  expect verdict_on_last(3, [[0, 1], [0, 1, 2]]) == :exposes(2)
  expect verdict_on_last(3, [[0, 1, 2], [1, 2]]) == :exposes(0)
}

test "a group can expose a shop that isn't in it, by way of several others" {
  expect verdict_on_last(5, [[0, 1, 2, 3, 4], [0, 1], [2, 3]]) == :exposes(4)
}

test "a combination may need halves, or any other fraction" {
  expect verdict_on_last(3, [[0, 1], [1, 2], [0, 2]]) == :exposes(0)
  expect verdict_on_last(4, [[0, 1, 2], [0, 3], [1, 3], [2, 3]]) == :exposes(0)
}

test "a group that adds nothing to what's known is admitted" {
  expect verdict_on_last(2, [[0, 1], [0, 1]]) == :admitted
  expect verdict_on_last(2, [[0, 1], []]) == :admitted
  expect verdict_on_last(4, [[0, 1], [2, 3], [0, 2], [1, 3], [0, 1, 2, 3]]) == :admitted
}

fn compare_with_model(shop_count: Size, groups: [Group]) {
  var audit = Audit(shop_count), admitted = List<Group>()
  for group in groups {
    var proposed = copy admitted
    proposed.push(group)
    match model.exposed_shops(proposed, shop_count).first() {
      some(shop) => expect audit.admit(group) == :exposes(shop)
      none => {
        expect audit.admit(group) == :admitted
        admitted = proposed
      }
    }

    expect audit.groups == admitted
  }
}

test "agrees with the model on every four groups of four shops" {
  for bits in 0..(1 << 16) {
    compare_with_model(4, [0, 4, 8, 12].map(at => model.shops_in((bits >> at) & 15)))
  }
}

test "agrees with the model on groups of eight shops" (masks: model.Masks) {
  compare_with_model(8, masks.map(bits => model.shops_in(bits)))
}

test "agrees with the model however unlucky the draw is" (masks: model.Masks, bits: u8) {
  drawn = List.filled_by(8, shop => (Int(bits) >> shop) & 1)
  var audit = Audit(8)
  for mask in masks {
    groups = audit.groups + [model.shops_in(mask)]
    exposed = find_exposed(groups, audit.elimination.extended(groups, 8), drawn)
    expect exposed == model.exposed_shops(groups, 8).first()
    _ = audit.admit(model.shops_in(mask))
  }
}

test "a shop that the draw doesn't move isn't taken for exposed, or for safe" {
  chain: List<Group> = [[0, 1], [1, 2]]
  var audit = Audit(4)
  for group in chain { expect audit.admit(group) == :admitted }
  expect find_exposed(chain, audit.elimination, [0, 0, 0, 0]) is none

  with_last = chain + [[3]]
  expect find_exposed(with_last, audit.elimination.extended(with_last, 4), [0, 0, 0, 0]) == 3
}

// The shifts that the audit drew for its newest group.
fn Audit.drawn(self) -> List<Int> { draw_shifts(@seed, @shop_count) }

// Admits groups in which shops 8 to 17 each have to make up the difference between these two sets
// of shops. Returns how many shops are then left in doubt, each of which costs a whole check.
fn doubts_from(edit audit: Audit, one: Group, other: Group) -> Int {
  shared: Group = [18]
  expect audit.admit(shared + one) == :admitted
  for shop in 8..18 {
    own: Group = [shop]
    expect audit.admit(own + shared + other) == :admitted
  }

  audit.elimination.balanced(audit.groups, audit.drawn()).count(shift => shift.is_zero())
}

test "groups that were picked to cancel the draw from seed 0 leave no shop in doubt" {
  var audit = Audit(10_000)
  one: Group = [1440, 1575, 6004, 7309, 7499, 9331, 9681, 9851]
  other: Group = [322, 1502, 2273, 3608, 5376, 6932, 8052, 9248]
  expect doubts_from(edit audit, one, other) == 0
}

// The shifts of `added`, less those of `subtracted`, come to `amount`.
data Difference { amount: Int, added: Group, subtracted: Group }

// Finds two sets of shops, from 20 up, whose shifts have the same sum. Subtracting each number from
// the next larger one makes them far smaller, so a few passes of that reach 0.
fn canceling_sets(drawn: [Int]) -> (Group, Group) {
  var left = List<Difference>()
  for shop in 20..drawn.size {
    left.push(Difference { amount: drawn[shop], added: [shop], subtracted: [] })
  }

  loop {
    left.sort_by(it => it.amount)
    if left[0].amount == 0 { return (left[0].added, left[0].subtracted) }
    left = List.filled_by(left.size / 2, i => {
      (low, high) = (left[2 * i], left[2 * i + 1])
      Difference {
        amount: high.amount - low.amount,
        added: high.added + low.subtracted,
        subtracted: high.subtracted + low.added,
      }
    })
  }
}

test "knowing the draw so far doesn't let an analyst pick groups that leave a shop in doubt" {
  var rng = random.new(each(0..8)), audit = Audit(10_000)
  for _ in 0..rng.below(4) { _ = audit.admit(model.shops_in(rng.below(256))) }

  (one, other) = canceling_sets(audit.drawn())
  expect doubts_from(edit audit, one, other) == 0
}

test "stays exact when its numbers outgrow 128 bits" {
  // With random groups, nothing is exposed until there are as many groups as shops.
  var rng = random.new(7), audit = Audit(100)
  for count in 1..=100 {
    var group = List<Shop>()
    for shop in 0..100 {
      if rng.below(2) == 0 { group.push(shop) }
    }

    expect audit.admit(group) == if count < 100 { :admitted } else { :exposes(0) }
  }

  shifts = audit.elimination.balanced(audit.groups, audit.drawn())
  expect shifts.all(shift => shift.magnitude.bit_length() > 128)
}
