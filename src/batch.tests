test "a line is an observation, with or without a time" {
  expect parse_observation(" A1\tfilled  30d ")
    == Observation { bay: "A1", state: :filled, retention: 720h }
  expect parse_observation("B2 emptied 1h30m 1970-01-01T01:00:00+01:00")
    == Observation { bay: "B2", state: :emptied, retention: 90m, at: Moment.epoch() }
}

test "each mistake is named" {
  expect parse_observation([0xff]) fails :not_utf8
  expect parse_observation(
    each("A1 filled", "A1 filled 1h 2027-01-06 08:00:00Z")
  ) fails :wrong_shape
  expect parse_observation("A\u{1b} filled 1h") fails :bad_bay
  expect parse_observation("A1 parked 1h") fails :bad_state
  expect parse_observation("A1 filled {each("0s", "-1h", "5", "99999999y")}") fails :bad_retention
  expect parse_observation("A1 filled 1h 2027-02-30T00:00:00Z") fails :bad_time
}

test "a damaged line is read or refused, without a panic" (position: u8, byte: u8) {
  var line = copy "B2 emptied 1h30m 2027-01-06T08:00:00Z".bytes
  line[Int(position) % line.size] = byte
  _ = parse_observation(line) catch _ { return }
}
