// A bucket is a file of the events that expire in one hour, one after another: buckets/END, where
// END is the end of that hour in seconds since 1970.
import bytes
import crc
import io
import ./event { Bay, Event }
import ./expiry

// The part of a bucket that has been committed. Anything after it was left by an add that didn't
// finish, and so an unfinished add can always be told from damage.
pub data Extent { size: Size = 0, checksum: u32 = 0 }

// Whether the extent is the one that commits exactly these bytes.
spec fn Extent.describes(self, records: [u8]) -> Bool {
  records.size == @size and crc.crc32c_of(0, records) == @checksum
}

pub proof fn a_changed_byte_is_noticed(extent: Extent, records: [u8], at: Int, byte: u8) {
  require extent.describes(records), 0 <= at < records.size, byte != records[at]
  claim not extent.describes(records.with_item_at(at, byte))
}

// The bytes that these events are kept as.
pub spec fn encoded(events: [Event]) -> [u8] { events.flat_map(each => bytes.written(each)) }

// The events of one bay, or all of them if it's none.
spec fn of_bay(events: [Event], bay: Bay?) -> [Event] {
  events.filter(each => bay is none or bay == each.bay)
}

// A file of the store is missing, or isn't what was saved.
pub data Damaged { file: Text }

fn file_name(end: Moment) -> Text { "{end.seconds()}" }

fn parse_file_name(name: Str) -> Moment? {
  claim if result is some(end) { expiry.bucket_end(end) == end }

  seconds = try name.to_int()
  if seconds % expiry.bucket_width.seconds() != 0 { return none }
  end = try Moment.checked_from_seconds(seconds)
  if file_name(end) == name { end } else { none }
}

// So two buckets never share a file, and a purge never takes one for another.
pub proof fn a_bucket_is_known_by_its_name(expires: Moment) {
  require expires <= event.last_time  // A later expiry is refused.
  claim parse_file_name(file_name(expiry.bucket_end(expires))) == expiry.bucket_end(expires)
}

fn buckets_folder(folder: Path) -> Path { "{folder}/buckets" }

fn path(folder: Path, end: Moment) -> Path { "{folder}/buckets/{file_name(end)}" }

fn damaged(end: Moment) -> Damaged { Damaged { file: "buckets/{file_name(end)}" } }

pub fn make_folder(folder: Path) { io.make_folders(buckets_folder(folder)) }

// Returns the ends of the buckets that have files, committed or not.
pub fn on_disk(folder: Path) -> List<Moment> {
  claim if succeeds {
    every end in result { expiry.bucket_end(end) == end }
  }

  names = io.list_names(buckets_folder(folder)) catch io.Error { reason: :missing, .. } {
    return []
  }

  names.filter_map(parse_file_name)
}

fn read_committed(folder: Path, end: Moment, extent: Extent) -> List<u8> {
  claim if succeeds {
    result.size == extent.size and crc.crc32c(0, result) == extent.checksum
  }

  // It returns the start of that bucket's file, and never calls a sound one damaged.
  claim never uses files except [files.read]
  claim every contents: List<u8> {
    if io.holds(path(folder, end).display(), contents) {
      if succeeds {
        result.is_prefix_of(contents)
      } else {
        io.open failed _
          or io.File.read_exact failed _
          or not extent.describes(contents.first_items(extent.size))
      }
    }
  }

  file = io.open(path(folder, end)) catch io.Error { reason: :missing, .. } { fail damaged(end) }
  records = file.read_exact(0, extent.size) else fail damaged(end)
  if crc.crc32c(0, records) != extent.checksum { fail damaged(end) }
  records
}

// Returns the events of a bay or of all, or none if the records can't be decoded.
fn decode_events(records: [u8], bay: Bay?) -> List<Event>? {
  claim if result is some(events) {
    every found in events { found.is_in(bay) }
  }

  claim every stored: List<Event> {
    if records == encoded(stored) { result == of_bay(stored, bay) }
  }

  var events = List<Event>(), at = 0
  spec var count = 0
  while at < records.size {
    invariant every stored: List<Event> {
      if records == encoded(stored) {
        count <= stored.size
          and at == encoded(stored[..count]).size
          and events == of_bay(stored[..count], bay)
      }
    }

    // `count` events have been read, so the next one's bytes start at `at`.
    prove every stored: List<Event> {
      if records == encoded(stored) {
        count < stored.size
          and encoded(stored[..count + 1]).size == at + bytes.written(stored[count]).size
          and appears_at(records, bytes.written(stored[count]), at)
      }
    }

    found = try bytes.try_decode_at<Event>(records, edit at)
    if found.is_in(bay) { events.push(found) }
    spec count += 1
  }

  events
}

// Returns the events in this bucket of a bay or of all, expired or not.
pub fn events_of(folder: Path, end: Moment, extent: Extent, bay: Bay?) -> List<Event> {
  claim if succeeds {
    every found in result { found.is_in(bay) }
  }

  // If the bucket holds some events, these are all of the bay's, in the order they were added.
  claim if succeeds { read_committed(folder, end, extent) returned _ }
  claim every read_committed(_, _, _) returned records {
    every stored: List<Event> {
      if records == encoded(stored) { succeeds and result == of_bay(stored, bay) }
    }
  }

  decode_events(read_committed(folder, end, extent), bay) else fail damaged(end)
}

// Writes encoded events durably after `extent`, and returns the extent that would commit them.
pub fn append(folder: Path, end: Moment, extent: Extent, records: [u8]) -> Extent {
  claim if succeeds {
    io.Appender.sync returned _ and result.size == extent.size + records.size
  }

  claim before io.Appender.cut_to(_, size) { size == extent.size }

  // What it syncs is that bucket's file, which holds the committed part and then the records.
  claim if succeeds {
    any io.Appender.sync(log) returned _ {
      log.file.name == path(folder, end).display()
        and log.added == records
        and log.size == extent.size + records.size
    }
  }

  claim after io.Appender.sync(_) returned _ {
    io.Appender.add never called and io.Appender.cut_to never called
  }

  claim never uses files except [
    files.read,
    io.open_appender,
    io.Appender.cut_to,
    io.Appender.add,
    io.Appender.sync,
  ]

  // The longer bucket will pass its check, and a damaged one isn't added to.
  claim every committed: List<u8> {
    if succeeds and extent.describes(committed) { result.describes(committed + records) }
  }

  claim before io.open_appender(_, _, _, _) {
    extent.size == 0 or read_committed(folder, end, extent) returned _
  }

  // One checksum covers the bucket, so what's added to a damaged one could never be read.
  if extent.size > 0 { _ = read_committed(folder, end, extent) }

  var log = io.open_appender(path(folder, end))
  log.cut_to(extent.size)
  log.add(records)
  log.sync()
  Extent { size: log.size, checksum: crc.crc32c(extent.checksum, records) }
}

// Frees what an unfinished add left after `extent`.
pub fn trim(folder: Path, end: Moment, extent: Extent) {
  claim before io.open_to_write(opened, _, _) { identical(opened, path(folder, end)) }
  claim before io.File.resize(_, size) { size == extent.size }
  claim never uses files except [files.read, io.open_to_write, io.File.resize, io.File.sync]

  if io.stat(path(folder, end)) is some(found) and found.size > extent.size {
    file = io.open_to_write(path(folder, end), create: false)
    file.resize(extent.size)
    file.sync()
  }
}

// A removal isn't durable until `sync_removals`.
pub fn remove(folder: Path, end: Moment) {
  claim before io.remove(removed, _) { identical(removed, path(folder, end)) }
  claim if succeeds { io.remove returned _ }
  claim never uses files except [io.remove]

  io.remove(path(folder, end), durable: false)
}

pub fn sync_removals(folder: Path) {
  claim if succeeds { io.sync(buckets_folder(folder)) returned _ }

  io.sync(buckets_folder(folder))
}
