test "a block waits for the ones drawn before it, and a repeat isn't counted" {
  var stratum = Stratum(Extent { blocks: 3, rows: 3 })
  stratum.draw()
  stratum.draw()
  stratum.hold(1, Tally.of([20]))
  stratum.hold(1, Tally.of([999]))
  stratum.hold(2, Tally.of([999]))
  expect not stratum.count_next()
  expect [0, 1, 2].map(rank => stratum.awaits(rank)) == [true, false, false]

  stratum.hold(0, Tally.of([1]))
  expect stratum.count_next() and stratum.counted.cents == 1
  stratum.hold(0, Tally.of([999]))
  expect stratum.count_next() and stratum.counted.cents == 21
  expect not stratum.count_next()
}
