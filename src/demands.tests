test "the least rate is exact, for a microsecond and for more bytes than an Int holds" {
  start = Moment.epoch()
  expect least_rate([], start) == 0
  expect least_rate([Demand { by: start + 60s, bytes: 120 }], start) == 2
  expect least_rate([Demand { by: start + 60s - 1us, bytes: 120 }], start) == 3
  expect least_rate([Demand { by: start + 1us, bytes: 1 << 70 }], start) == (1 << 70) * 1_000_000
}
