// The catalog says how much of each bucket is committed. Saving it is what makes an add happen.
import bytes { Bytes }
import crc
import file_changes
import io
import ./bucket { Damaged, Extent }
import ./expiry

// Buckets are listed by their ends. A spent one may still be listed after its file has been purged.
pub data Catalog { next_id: Size = 0, buckets: Map<Moment, Extent> = Map() }

pub Catalog is Bytes { is_saved = true }

pub fn Catalog.committed(self, end: Moment) -> Extent {
  claim if @buckets.get(end) is some(listed) {
    result == listed
  } else {
    result.size == 0 and result.checksum == 0
  }

  @buckets.get(end) else Extent {}
}

pub fn Catalog.drop_spent(edit self, horizon: Moment) {
  claim every end: Moment {
    @buckets.get(end) == if end > horizon { (old @buckets).get(end) } else { none }
  }

  @buckets.retain((end, _) => not expiry.is_spent(end, horizon))
}

pub fn damaged() -> Damaged { Damaged { file: "catalog" } }

pub fn exists(folder: Path) -> Bool { io.exists("{folder}/catalog") }

// The file is a checksum, and then the catalog.
pub fn save(folder: Path, catalog: Catalog) {
  body = bytes.encode(catalog)
  io.save("{folder}/catalog", concat([crc.crc32c(0, body).le_bytes(), body]))
}

// A save that's killed leaves its temporary file behind.
pub fn remove_unfinished_saves(folder: Path) {
  if file_changes.remove_temps(folder) > 0 { io.sync(folder) }
}

pub fn load(folder: Path) -> Catalog {
  contents = io.read("{folder}/catalog")
  checksum = contents.le32(0) else fail damaged()
  body = contents[4..]
  if crc.crc32c(0, body) != checksum { fail damaged() }
  bytes.try_decode<Catalog>(body) else fail damaged()
}
