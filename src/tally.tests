import ./model
import ./values { max_cents, max_shops }

fn outcomes_of(groups: [Group], figures: [Cents?]) -> List<Outcome> {
  var audit = Audit(figures.size)
  tally(groups, figures, edit audit)
}

test "when every shop reports, each group gets its sum" {
  expect outcomes_of([[0, 1, 2], [2, 3]], [1, 20, 300, 4000]) == [:total(321, 3), :total(4300, 2)]
}

test "a group that's down to one shop is withheld, and one that's down to none is 0" {
  expect outcomes_of([[0, 1], [1, 2], [3, 4]], [5, none, none, 0, 7])
    == [:withheld, :total(0, 0), :total(7, 2)]
}

test "when a missing shop makes two groups differ by one, the earlier gets its total" {
  figures: List<Cents?> = [1, 20, 300, none]
  expect outcomes_of([[0, 1, 2, 3], [0, 1]], figures) == [:total(321, 3), :withheld]
  expect outcomes_of([[0, 1], [0, 1, 2, 3]], figures) == [:total(21, 2), :withheld]
}

test "a withheld group doesn't block a later one" {
  expect outcomes_of([[0, 1], [0, 1, 2, 4], [2, 3]], [1, 20, 300, 4000, none])
    == [:total(21, 2), :withheld, :total(4300, 2)]
}

test "the largest total is exact" {
  everyone: Group = List.filled_by(max_shops, shop => shop)
  expect outcomes_of([everyone], List<Cents?>.filled(max_shops, max_cents))
    == [:total(10_000_000_000_000_000, 10_000)]
}

test "agrees with the model, whoever is missing" (masks: model.Masks, figures: [Cents?; 8]) {
  groups: List<Group> = masks.map(bits => model.shops_in(bits))
  var known = List<Group>()
  for i, outcome in outcomes_of(groups, figures) {
    var present = List<Shop>(), sum = 0
    for shop in groups[i] {
      sum += figures[shop] else continue
      present.push(shop)
    }

    known.push(present)
    if model.exposed_shops(known, 8).is_empty() {
      expect outcome == :total(sum, present.size)
    } else {
      expect outcome == :withheld
      _ = known.pop()
    }
  }
}
