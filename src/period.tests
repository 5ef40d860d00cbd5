const noon = Moment.from_seconds(1_799_236_800)

test "a period has its start and not its end" {
  hour = Period { from: noon, to: noon + 1h }
  times = [noon - 1us, noon, noon + 1h - 1us, noon + 1h]
  expect times.map(time => hour.has(time)) == [false, true, true, false]
  expect times.all(time => Period { from: none, to: none }.has(time))
}

test "a period may end at the horizon, and has to end after it begins" {
  Period { from: noon - 1us, to: noon }.check(noon)
  Period { from: noon, to: none }.check(noon)
  expect Period { from: noon, to: noon - each(0s, 1us) }.check(noon) fails EmptyPeriod {}
}

test "a bound after the horizon is refused for that, even if the period is also empty" {
  other = each(none, some(noon))
  expect Period { from: noon + 1us, to: other }.check(noon) fails AfterHorizon { .. }
  expect Period { from: other, to: noon + 1us }.check(noon) fails AfterHorizon { .. }
}

test "a length is written in exact seconds" {
  expect length_text(0) == "0s"
  expect length_text(1) == "0.000001s"
  expect length_text(250_000) == "0.25s"
  expect length_text(10_010_100) == "10.0101s"
  expect length_text(5_400_000_000) == "5400s"
  expect length_text(100_000_000_000_000_000_001) == "100000000000000.000001s"
}
