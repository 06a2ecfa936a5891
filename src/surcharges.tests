import ./samples { improvement, month }

fn Surcharges.collect_half_year(edit self, cap: Money? = none, frozen: [Int] = []) -> List<Money> {
  var amounts = List<Money>()
  for each_month in month("2021-01").through(month("2021-06")) {
    amounts.push(@collect(each_month, cap, is_frozen: frozen.has(each_month.month)))
  }

  amounts
}

test "the last installment is only what's left" {
  var surcharges = Surcharges.new([improvement("2021-02", total: 100.01, monthly: 50)])
  expect surcharges.collect_half_year() == [0, 50, 50, 0.01, 0, 0]
}

test "under a cap, the oldest goes first and the rest run for longer" {
  var surcharges = Surcharges.new([
    improvement("2021-02", total: 70, monthly: 30),
    improvement("2021-01", total: 120, monthly: 40),
  ])
  expect surcharges.collect_half_year(cap: 50) == [40, 50, 50, 30, 20, 0]
}

test "in a freeze a surcharge goes on, but another can't start or take its place" {
  var surcharges = Surcharges.new([
    improvement("2021-01", total: 80, monthly: 40),
    improvement("2021-02", total: 70, monthly: 30),
  ])
  expect surcharges.collect_half_year(frozen: [2, 3]) == [40, 40, 0, 30, 30, 10]
}

test "a surcharge that's written off collects no more" {
  var surcharges = Surcharges.new([
    improvement("2020-12", total: 80, monthly: 40),
    improvement("2021-01", total: 70, monthly: 30),
  ])
  surcharges.write_off_before(month("2021-01"))
  expect surcharges.collect_half_year() == [30, 30, 10, 0, 0, 0]
}

test "a surcharge that was recovered isn't written off" {
  var surcharges = Surcharges.new([improvement("2021-01", total: 80, monthly: 40)])
  _ = surcharges.collect_half_year()
  surcharges.write_off_before(month("2021-07"))
  expect not surcharges.accounts[0].is_written_off
}
