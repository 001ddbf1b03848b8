fn integers(values: [Int]) -> List<Integer> { values.map(value => Integer.from_int(value)) }

const chain: List<Group> = [[0, 1], [1, 2]]
const triangle: List<Group> = [[0, 1], [1, 2], [0, 2]]

test "shifts mustn't change any total" {
  expect shifts_change_no_total(chain, integers([5, -5, 5, 9]))
  expect shifts_change_no_total(chain, integers([5, -5, 5, 0]))
  expect not shifts_change_no_total(chain, integers([5, -5, 4, 9]))
  expect not shifts_change_no_total(triangle, integers([5, -5, 5, 9]))
}

test "multiples have to cancel every shop but the one" {
  expect weights_of(triangle, integers([1, -1, 1]), 4) == integers([2, 0, 0, 0])
  expect multiples_isolate(0, triangle, integers([1, -1, 1]), 4)
  expect not multiples_isolate(1, triangle, integers([1, -1, 1]), 4)
  expect not multiples_isolate(0, triangle, integers([1, -1, 0]), 4)
  expect not multiples_isolate(0, triangle, integers([0, 0, 0]), 4)
}
