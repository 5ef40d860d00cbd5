test "a mark is read back from its file's name" (mark: Mark) {
  expect parse_file_name(file_name(mark)) == mark
}

test "the name counts microseconds, and has just one spelling" {
  time = Moment.from_seconds(2) + 1us
  expect file_name(Mark {
    time,
    restores: 1,
    receipt: Receipt { events: 3, fingerprint: 45 },
    generation: :second,
  }) == "horizon.2000001.1.3.45.crc-64c2b630.mark"

  expect file_name(Mark {
    time,
    receipt: Receipt { events: 3, fingerprint: 45 },
    generation: :third(Origin { folder: 3 }),
  }) == "horizon.2000001.0.3.45.6.crc-f1b53644.mark"

  expect file_name(Mark { time, generation: :first }) == "horizon.2000001"
  name = each("horizon.", "horizon.+5", "horizon.05", "horizon.-0", "horizon.5.bak", ".horizon.5")
  expect parse_file_name(name) is none and not is_changed_mark(name)
}

test "a name has 0 for no fingerprint, and an odd origin in a copy" {
  old_mark = Mark { time: Moment.epoch(), receipt: Receipt { events: 3 }, generation: :second }
  expect numbers(old_mark) == "0.0.3.0"
  own = Mark { ..old_mark, generation: :third(Origin { folder: 4 }) }
  expect numbers(own.flagged_if_copy(4)) == "0.0.3.0.8"
  expect numbers(own.flagged_if_copy(5)) == "0.0.3.0.9"
}

test "a name with one character changed, added or dropped is known for a changed mark" (
  time: Moment,
  restores: Size,
  receipt: Receipt,
  origin: Origin?,
  other: Char,
) {
  generation: Generation = if origin is some(given) { :third(given) } else { :second }
  name = file_name(Mark { time, restores, receipt, generation })
  for at in prefix.size..name.size {
    for middle in ["{other}", "{other}{Char(name[at])}", "", "0", "9", "a", "A", ".", "-"] {
      changed = "{name[..at]}{middle}{name[at + 1..]}"
      expect changed.starts_with(name) or is_changed_mark(changed)
    }
  }
}

test "a mark's copy under a longer name is neither a mark nor damage" (mark: Mark) {
  name = "{file_name(mark)}{each(".bak", "~")}"
  expect parse_file_name(name) is none and not is_changed_mark(name)
}
