test "a mark is read back from its file's name" (mark: Mark) {
  expect parse_file_name(file_name(mark)) == mark
}

test "the name counts microseconds, and has just one spelling" {
  time = Moment.from_seconds(2) + 1us
  expect file_name(Mark { time, restores: 1, receipt: Receipt { events: 3, fingerprint: 45 } })
    == "horizon.2000001.1.3.45.crc-64c2b630.mark"
  expect file_name(Mark {
    time,
    receipt: Receipt { events: 3, fingerprint: 45 },
    origin: Origin { folder: 3 },
  }) == "horizon.2000001.0.3.45.6.crc-f1b53644.mark"

  expect file_name(Mark { time, is_checked: false }) == "horizon.2000001"
  name = each("horizon.", "horizon.+5", "horizon.05", "horizon.-0", "horizon.5.bak", ".horizon.5")
  expect parse_file_name(name) is none and not is_changed_mark(name)
}

test "a name with one character changed, added or dropped is known for a changed mark" (
  time: Moment,
  restores: Size,
  receipt: Receipt,
  origin: Origin?,
  other: Char,
) {
  name = file_name(Mark { time, restores, receipt, origin })
  for at in prefix.size..name.size {
    for middle in ["{other}", "{other}{Char(name[at])}", "", "0", "9", "a", "A", ".", "-"] {
      changed = "{name[..at]}{middle}{name[at + 1..]}"
      expect changed.starts_with(name) or is_changed_mark(changed)
    }
  }
}

test "a mark's copy under a longer name is neither a mark nor damage" (mark: Mark) {
  name = "{file_name(mark)}{each(".bak", "~")}"
  expect parse_file_name(name) is none and not is_changed_mark(name)
}
