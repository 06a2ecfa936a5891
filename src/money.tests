test "a share is rounded down to the cent" {
  expect share_of(1000, 1.8) == 18
  expect share_of(1234.99, 1.8) == 22.22  // 22.22982
  expect share_of(0.01, 99.99) == 0
}

test "the largest rent can take every year's largest allowance at once" {
  expect share_of(max_amount, 10_000_000) == max_amount * 100_000
}

test "a rise is rounded up to a hundredth of a percent" {
  expect percent_of_rise(1000, 1018) == 1.8
  expect percent_of_rise(1000, 1018.01) == 1.81
  expect percent_of_rise(1000, 1000) == 0
}
