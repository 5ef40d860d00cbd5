const noon = Moment.from_seconds(1_799_236_800)

fn line_for(retention: Retention, at: Moment?) -> Text {
  Observation { bay: "A1", state: :filled, retention, at }.to_event(0, noon, noon, 24h).line()
}

test "retention runs from the sensor's time, or else from when the observation was sent" {
  expect line_for(90m, none)
    == "2027-01-06T12:00:00.000Z A1 filled expires 2027-01-06T13:30:00.000Z"
  expect line_for(90m, noon - 1h)
    == "2027-01-06T11:00:00.000Z A1 filled expires 2027-01-06T12:30:00.000Z"
}

test "a sensor's clock may be ahead, up to the largest leap" {
  expect line_for(1h, noon + 24h).starts_with("2027-01-07T12:00:00.000Z")
  expect line_for(1h, noon + 24h + 1us) fails :far_ahead
}

test "a time that couldn't be printed is refused" {
  expect line_for(last_time - noon, none).ends_with("9999-12-31T23:59:59.999999Z")
  expect line_for(last_time - noon + 1us, none) fails :unwritable_time
  expect line_for(1h, first_time).starts_with("0000-01-01T00:00:00.000Z")
  expect line_for(1h, first_time - 1us) fails :unwritable_time
}

test "a bay's name is one word" {
  expect is_word(each("A1", "L2-017", "Süd/4"))
  expect not is_word(each("", "A 1", "A\n", "\u{1b}[2J"))
}
