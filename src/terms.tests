test "the first year's installments wait for the cliff" {
  tranche = Tranche { shares: 4800, months: 48, cliff: 12 }
  expect [0, 11, 12, 13, 47, 48, 49].map(served => tranche.scheduled(served))
    == [0, 0, 1200, 1300, 4700, 4800, 4800]
}

test "fractions of a share are carried to later installments" {
  tranche = Tranche { shares: 10, months: 12, every: 3 }
  expect [2, 3, 5, 6, 9, 12].map(served => tranche.scheduled(served)) == [0, 2, 2, 5, 7, 10]
}

test "the last installment may come after a shorter interval" {
  tranche = Tranche { shares: 100, months: 10, every: 4 }
  expect [4, 8, 9, 10].map(served => tranche.scheduled(served)) == [40, 80, 80, 100]
}

test "a tranche with no months vests all at once, at its cliff" {
  expect Tranche { shares: 7, months: 0 }.scheduled(0) == 7
  expect Tranche { shares: 7, months: 0, cliff: 6 }.scheduled(5) == 0
  expect Tranche { shares: 7, months: 0, cliff: 6 }.scheduled(6) == 7
}

test "the largest grant doesn't overflow" {
  expect Tranche { shares: Int.max_value(), months: 48 }.scheduled(24) == Int.max_value() / 2
}
