test "a horizon is read back from its file's name" (horizon: Moment) {
  expect parse_file_name(file_name(horizon)) == horizon
}

test "the name counts microseconds, and has just one spelling" {
  expect file_name(Moment.from_seconds(2) + 1us) == "horizon.2000001"
  name = each("horizon.", "horizon.+5", "horizon.05", "horizon.-0", "horizon.5.bak", ".horizon.5")
  expect parse_file_name(name) is none
}
