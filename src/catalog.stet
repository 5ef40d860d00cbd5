// The catalog says how much of each bucket is committed. Saving it is what makes an add happen.
import bytes { Bytes }
import crc
import file_changes
import io
import sha256
import ./bucket { Damaged, Extent }
import ./expiry

// Buckets are listed by their ends. A spent one may still be listed after its file has been purged.
pub data Catalog {
  next_id: Size = 0,
  buckets: Map<Moment, Extent> = Map(),
  // the fingerprint from before each of the latest adds, oldest first
  recent_adds: List<Size> = [],
}

pub Catalog is Bytes { is_saved = true }

// A crash leaves the receipt at most one add behind. The rest are for a receipt from a backup.
const remembered_adds = 99

pub type Fingerprint = Size where it > 0

// This is worked out from the whole catalog, so one from any generation of this program has it,
// without being saved again. A CRC wouldn't do, since it cancels out the CRCs that it's taken over.
fn Catalog.fingerprint(self) -> Fingerprint {
  var fields = List<u8>()
  fields.put_le64(u64(@next_id))
  fields.put_le64(u64(@buckets.size))
  for end, extent in @buckets {
    fields.put_le64(u64.wrap(end.micros()))  // A time before 1970 is negative.
    fields.put_le64(u64(extent.size))
    fields.put_le32(extent.checksum)
  }

  for earlier in @recent_adds { fields.put_le64(u64(earlier)) }
  first_bytes = sha256.sha256(fields).be64(0) else panic("a digest has 32 bytes")
  Int(first_bytes >> 8) + 1
}

// What's kept outside the catalog, in the horizon's name, to tell if it's swapped for another. A
// count alone would pass a catalog that has as many events, but not the same ones.
//
// The second generation (see horizon_name.stet) took the last of `recent_adds` for the fingerprint.
// The first kept no `recent_adds`, so such a receipt for one of its catalogs has none.
pub data Receipt { events: Size = 0, fingerprint: Fingerprint? = none }

pub fn Catalog.receipt(self) -> Receipt {
  claim result.events == @next_id and @honors(result)

  // Whichever build wrote the catalog, no other passes for it by its count of events alone.
  claim result.fingerprint is not none

  Receipt { events: @next_id, fingerprint: @fingerprint() }
}

// Whether this is the catalog that gave the receipt, or one that later adds made from it.
pub fn Catalog.honors(self, receipt: Receipt) -> Bool {
  if receipt.events == 0 { return true }

  // If the receipt has no fingerprint, each add that's remembered came after it, and brought at
  // least one event.
  fingerprint = receipt.fingerprint else return receipt.events + @recent_adds.size <= @next_id
  receipt.events <= @next_id and (@recent_adds.has(fingerprint) or fingerprint == @fingerprint())
}

// Call this before the add changes any bucket's entry, while the fingerprint is still the old one.
pub fn Catalog.count_add(edit self, events: Size) {
  claim @next_id == old @next_id + events and identical(@buckets, old @buckets)

  // An add that's killed before its receipt is saved doesn't make the catalog look wrong, and once
  // it's saved, the catalog from before the add is refused.
  claim (old self).receipt().fingerprint is some(earlier) and @recent_adds.has(earlier)
  claim @honors((old self).receipt())
  claim if events > 0 { not (old self).honors(@receipt()) }

  @recent_adds = @recent_adds.last_items(remembered_adds - 1) + [@fingerprint()]
  @next_id += events
}

pub fn Catalog.committed(self, end: Moment) -> Extent {
  claim if @buckets.get(end) is some(listed) {
    result == listed
  } else {
    result.size == 0 and result.checksum == 0
  }

  @buckets.get(end) else Extent {}
}

pub fn Catalog.drop_spent(edit self, horizon: Moment) {
  claim every end: Moment {
    @buckets.get(end) == if end > horizon { (old @buckets).get(end) } else { none }
  }

  @buckets.retain((end, _) => not expiry.is_spent(end, horizon))
}

pub fn damaged() -> Damaged { Damaged { file: "catalog" } }

fn path(folder: Path) -> Path { "{folder}/catalog" }

pub fn exists(folder: Path) -> Bool { io.exists(path(folder)) }

// The file is a checksum, and then the catalog.
spec fn passes_check(contents: [u8]) -> Bool {
  contents.size >= 4 and little_endian(contents[..4]) == crc.crc32c_of(0, contents[4..])
}

spec fn is_file_for(contents: [u8], catalog: Catalog) -> Bool {
  passes_check(contents) and bytes.spells(contents[4..], catalog)
}

pub fn save(folder: Path, catalog: Catalog) {
  claim if succeeds { io.save returned _ }
  claim before io.save(to, contents, durable) {
    to == path(folder) and is_file_for(contents, catalog) and durable
  }

  claim never uses files except [io.save]

  body = bytes.encode(catalog)
  io.save(path(folder), concat([crc.crc32c(0, body).le_bytes(), body]))
}

// Makes the catalog durable, as it may not be after an add that was killed, or if it was copied in.
pub fn sync(folder: Path) {
  claim if succeeds {
    io.sync(path(folder)) returned _ and io.sync(folder) returned _
  }

  io.sync(path(folder))
  io.sync(folder)
}

// A save that's killed leaves its temporary file behind.
pub fn remove_unfinished_saves(folder: Path) {
  claim never uses files except [file_changes.remove_temps, io.sync]

  if file_changes.remove_temps(folder) > 0 { io.sync(folder) }
}

pub fn load(folder: Path) -> Catalog {
  claim if succeeds { io.read returned _ }
  claim every io.read(from, _) returned contents {
    from == path(folder) and (passes_check(contents) or fails Damaged(_)) and every saved: Catalog {
      if is_file_for(contents, saved) { succeeds and result == saved }
    }
  }

  contents = io.read(path(folder))
  checksum = contents.le32(0) else fail damaged()
  body = contents[4..]
  if crc.crc32c(0, body) != checksum { fail damaged() }
  bytes.try_decode<Catalog>(body) else fail damaged()
}
