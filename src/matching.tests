import ./model
import ./values { max_cents, max_shops }

const earlier: List<Cents?> = [1, 20, 300, 4000, 50_000, 600_000, 7_000_000, 80_000_000]
const doubled: List<Cents?> = [2, 40, 600, 8000, 100_000, 1_200_000, 14_000_000, 160_000_000]

fn outcomes_of(panels: [Group], sums: [Group] = [], earlier_sums: [Group] = []) -> List<Outcome> {
  var audit = Audit(8)
  audit.admit_again(sums)
  tally_panels(panels, doubled, edit audit, earlier, earlier_sums)
}

test "a safe panel is summed whole, an empty one is 0, and one of a single shop is withheld" {
  expect outcomes_of([[0, 1, 2], [], [5]]) == [:matched(642, 321, 3), :matched(0, 0, 0), :withheld]
}

test "a panel that would expose a shop in either round loses its last shop, or its last two" {
  panel: Group = [0, 1, 2, 3]
  wider: Group = [0, 1, 2, 3, 4]
  expect outcomes_of([panel], sums: [wider]) == [:matched(642, 321, 3)]
  expect outcomes_of([panel], earlier_sums: [wider]) == [:matched(642, 321, 3)]
  expect outcomes_of([panel], [panel], [wider]) == [:matched(42, 21, 2)]
}

test "a panel never loses three shops, and is never cut below two" {
  expect outcomes_of([[0, 1, 2, 3, 4]], [[0, 1, 2, 3, 4]], [[0, 1, 2, 3]]) == [:withheld]
  expect outcomes_of([[0, 1]], earlier_sums: [[0, 1, 2]]) == [:withheld]
}

test "a try that only one round refused doesn't count against a later panel in the other" {
  // Had [0, 1] counted in the round that allowed it, [1, 3] and [0, 3] would expose all three.
  panels: List<Group> = [[0, 1], [1, 3], [0, 3]]
  expected: List<Outcome> = [:withheld, :matched(8040, 4020, 2), :matched(8002, 4001, 2)]
  expect outcomes_of(panels, sums: [[0, 1, 2]]) == expected
  expect outcomes_of(panels, earlier_sums: [[0, 1, 2]]) == expected
}

test "the largest sums are exact" {
  everyone: Group = List.filled_by(max_shops, shop => shop)
  figures = List<Cents?>.filled(max_shops, max_cents)
  var audit = Audit(max_shops)
  expect tally_panels([everyone], figures, edit audit, figures, [])
    == [:matched(10_000_000_000_000_000, 10_000_000_000_000_000, 10_000)]
}

type FewMasks = List<u8> where it.size <= 4

fn safe_groups(masks: FewMasks) -> List<Group> {
  var groups = List<Group>()
  for mask in masks {
    if model.is_safe(groups + [model.shops_in(mask)], 8) { groups.push(model.shops_in(mask)) }
  }

  groups
}

test "agrees with the model, whatever has been released of each round" (
  masks: model.Masks,
  released: FewMasks,
  released_earlier: FewMasks,
) {
  panels: List<Group> = masks.map(bits => model.shops_in(bits))
  var sums = safe_groups(released), earlier_sums = safe_groups(released_earlier)
  outcomes = outcomes_of(panels, sums, earlier_sums)
  for i, outcome in outcomes {
    shops = model.first_safe_try(panels[i], sums, earlier_sums, 8) else {
      expect outcome == :withheld
      continue
    }

    cents = shops.sum(shop => Int(earlier[shop] else never))
    expect outcome == :matched(2 * cents, cents, shops.size)
    sums.push(shops)
    earlier_sums.push(shops)
  }
}
