import system { FakeDisk }

with Fs, Disk, FileInfo, FileControl = FakeDisk.new()

const end = Moment.from_seconds(3600)
const file = "db/buckets/3600"

fn add(extent: Extent, id: Size, bay: Bay) -> Extent {
  make_folder("db")
  added = Event { id, bay, state: :filled, at: Moment.epoch(), expires: end }
  append("db", end, extent, bytes.encode(added))
}

fn ids(extent: Extent, bay: Bay?) -> List<Size> {
  events_of("db", end, extent, bay).map(found => found.id)
}

test "a bucket gives back each bay's events, or all of them" {
  extent = add(add(add(Extent {}, 0, "A1"), 1, "A10"), 2, "A1")
  expect ids(extent, "A1") == [0, 2]
  expect ids(extent, "A10") == [1]
  expect ids(extent, "a1") == []
  expect ids(extent, none) == [0, 1, 2]
}

test "what wasn't committed is ignored, and then written over" {
  committed = add(Extent {}, 0, "A1")
  _ = add(committed, 1, "A1-with-a-long-name")
  expect ids(committed, "A1-with-a-long-name") == []

  next = add(committed, 2, "A1")
  expect ids(next, "A1") == [0, 2]
  expect io.read(file).size == next.size
}

test "a bucket that's changed, cut or lost is neither read nor added to" {
  extent = add(Extent {}, 0, "A1")
  var contents = io.read(file)
  at = each(0..contents.size)
  match each("change", "cut", "lose") {
    "change" => {
      contents[at] ^= 1
      io.save(file, contents)
    }
    "cut" => io.save(file, contents[..at])
    else => io.remove(file)
  }

  expect ids(extent, "A1") fails Damaged { .. }
  expect add(extent, 1, "A1") fails Damaged { .. }
}

test "records that match their checksum but aren't events are reported" {
  extent = append("db", end, add(Extent {}, 0, "A1"), [0xff])
  expect ids(extent, "A1") fails Damaged { .. }
}

test "only files that are named as buckets are taken for them" {
  _ = add(Extent {}, 0, "A1")
  names = ["03600", "+3600", "3600.bak", "-3600", "3601", "-1", "{Int.max_value()}"]
  for name in names { io.save("db/buckets/{name}", "") }
  expect on_disk("db") == [Moment.from_seconds(-3600), end]
}
