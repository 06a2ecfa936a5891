fn three_years() -> Bank {
  var bank = Bank.new()
  bank.grant(2020, 2)
  bank.grant(2021, 0)
  bank.grant(2022, 3.5)
  bank
}

test "the oldest allowance is spent first, and the rest of one stays saved" {
  var bank = three_years()
  expect bank.spend(2.5) == [Draw { year: 2020, percent: 2 }, Draw { year: 2022, percent: 0.5 }]
  expect bank.available() == 3
  expect bank.spend(3) == [Draw { year: 2022, percent: 3 }]
  expect bank.available() == 0
}

test "only the unused part of an old allowance is lost" {
  var bank = three_years()
  _ = bank.spend(0.5)
  bank.forfeit_before(2022)
  expect bank.entries[0] == Entry { year: 2020, granted: 2, used: 0.5, lost: 1.5 }
  expect bank.spend(3.5) == [Draw { year: 2022, percent: 3.5 }]
}
