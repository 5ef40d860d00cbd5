// Keeps the horizon on disk, with the catalog's receipt, as the name of an empty file:
// horizon.MICROSECONDS.RESTORES.EVENTS.FINGERPRINT.ORIGIN.crc-CHECKSUM.mark.
//
// A rename moves it in one step, which can't be torn and needs no free space. So a purge, which has
// to move the horizon before it can delete anything, still works on a full disk.
import crc
import io
import ./bucket { Damaged }
import ./catalog { Catalog, Receipt }

// What the file's name says. Earlier builds wrote no origin, and the first wrote just
// horizon.MICROSECONDS, which is unchecked.
pub data Mark {
  time: Moment,
  restores: Size = 0,  // how often an older catalog has been accepted
  receipt: Receipt = Receipt {},
  origin: Origin? = none,
  is_checked: Bool = true,
} where is_checked or (restores == 0 and receipt == Receipt {} and origin is none)

// Tells a store from its copies, as nothing that's kept in its files could.
pub type FolderId = u32

pub fn folder_id(folder: Path) -> FolderId {
  found = io.stat(folder) else fail io.error(folder, :missing)
  crc.crc32c(0, "{found.device} {found.inode}")
}

// The folder in which a mark's receipt was given. A copy's mark was last moved in another.
pub data Origin { folder: FolderId, is_copy: Bool = false }

fn Origin.number(self) -> Int {
  2 * Int(@folder) + if @is_copy { 1 } else { 0 }
}

fn origin_of(number: Int?) -> Origin? {
  claim every origin: Origin {
    if number == origin.number() { result == origin }
  }

  given = try number
  Origin { folder: try u32.of(given / 2), is_copy: given % 2 == 1 }
}

pub fn Mark.moved_to(self, time: Moment, here: FolderId) -> Mark {
  origin = @origin.map(was => Origin { folder: was.folder, is_copy: was.folder != here })
  Mark { ..self, time, origin, is_checked: true }
}

// This rises with each add and each restore, though a restore lowers the count of events.
fn Mark.progress(self) -> (Size, Size) { (@restores, @receipt.events) }

pub fn Mark.was_added_to(self) -> Bool { @restores > 0 or @receipt.events > 0 }

const prefix = "horizon."

fn numbers(mark: Mark) -> Text {
  "{prefix}{mark.time.micros()}.{mark.restores}.{mark.receipt.events}.{mark.receipt.fingerprint}"
}

fn checksum(text: Str) -> Text { "crc-{Int(crc.crc32c(0, text)).hex(8)}.mark" }

fn ending(mark: Mark) -> Text {
  origin = mark.origin?.number() else return checksum(numbers(mark))
  "{origin}.{checksum("{numbers(mark)}.{origin}")}"
}

fn file_name(mark: Mark) -> Text {
  if mark.is_checked { "{numbers(mark)}.{ending(mark)}" } else { "{prefix}{mark.time.micros()}" }
}

fn path(folder: Path, mark: Mark) -> Path { "{folder}/{file_name(mark)}" }

// Returns the number before the first dot, and what's after that dot.
fn first_number(fields: Str) -> (Int?, Str) {
  claim every number: Int, after: Text {
    if fields == "{number}.{after}" { result.0 == number and result.1 == after }
  }

  (first, rest) = fields.cut('.')
  (first.to_int(), rest else "")
}

proof fn a_checked_name_lists_its_numbers(mark: Mark) {
  require mark.is_checked

  spec fourth = "{mark.receipt.fingerprint}.{ending(mark)}"
  spec third = "{mark.receipt.events}.{fourth}"
  spec second = "{mark.restores}.{third}"
  spec first = "{mark.time.micros()}.{second}"
  claim file_name(mark).strip_prefix(prefix) == first
  claim first_number(first).0 == mark.time.micros() and first_number(first).1 == second
  claim first_number(second).0 == mark.restores and first_number(second).1 == third
  claim first_number(third).0 == mark.receipt.events and first_number(third).1 == fourth
  claim first_number(fourth).0 == mark.receipt.fingerprint
    and first_number(fourth).1 == ending(mark)
  claim first_number(ending(mark)).0 == mark.origin?.number()
}

fn parse_file_name(name: Str) -> Mark? {
  claim every mark: Mark { (result == mark) == (name == file_name(mark)) }

  (micros, after_time) = first_number(try name.strip_prefix(prefix))
  (restores, after_restores) = first_number(after_time)
  (events, after_events) = first_number(after_restores)
  (fingerprint, after_fingerprint) = first_number(after_events)
  (origin, _) = first_number(after_fingerprint)
  prove every mark: Mark {
    if mark.is_checked and name == file_name(mark) {
      micros == mark.time.micros()
        and restores == mark.restores
        and events == mark.receipt.events
        and fingerprint == mark.receipt.fingerprint
        and origin == mark.origin?.number()
    }
  } by {
    a_checked_name_lists_its_numbers(mark)
  }

  time = try Moment.checked_from_micros(try micros)
  mark = if restores is some(count) {
    receipt = Receipt { events: try Size.of(try events), fingerprint: try Size.of(try fingerprint) }
    Mark { time, restores: try Size.of(count), receipt, origin: origin_of(origin) }
  } else {
    Mark { time, is_checked: false }
  }

  if file_name(mark) == name { mark } else { none }
}

// A checked name has two labels, so that one is left whichever character changes. Other files, such
// as a mark's copy with .bak added, are left alone.
fn is_changed_mark(name: Str) -> Bool {
  name.starts_with(prefix)
    and (name.ends_with(".mark") or (name.contains(".crc-") and not name.contains(".mark")))
    and parse_file_name(name) is none
}

// Copying a backup over the store can leave an older mark beside the current one, so there may be
// several. If any was changed it may have been the latest, so none are used.
pub fn load(folder: Path) -> List<Mark> {
  claim if succeeds {
    any io.list_names(listed) returned names {
      identical(listed, folder)
        and not names.any(name => is_changed_mark(name))
        and every mark: Mark { result.has(mark) == names.has(file_name(mark)) }
    }
  }

  names = io.list_names(folder)
  if names.first_where(name => is_changed_mark(name)) is some(file) { fail Damaged { file } }
  names.filter_map(parse_file_name)
}

pub type Marks = List<Mark> where it.size > 0

pub fn latest(marks: Marks) -> Mark {
  claim marks.has(result) and every other in marks { other.time <= result.time }

  marks.max_by(mark => mark.time) else panic("there's a mark")
}

// Returns the mark with the newest receipt. A backup that was read later has a later time, but
// mustn't take the place of this.
pub fn most_advanced(marks: Marks) -> Mark {
  claim marks.has(result)
  claim every other in marks {
    (other.restores, other.receipt.events) <= (result.restores, result.receipt.events)
  }

  marks.max_by(mark => mark.progress()) else panic("there's a mark")
}

// Whether this has moved on from the other mark, whose add the catalog may then have forgotten or
// given up. However many events or restores it counts, a mark that was copied in says nothing of
// the adds that were made here, or in any folder but its own.
pub fn Mark.supersedes(self, other: Mark, here: FolderId) -> Bool {
  speaks_for_other = @origin == Origin { folder: here }
    or other.origin is none
    or (other.origin?.folder != here and other.origin?.folder == @origin?.folder)
  speaks_for_other and @time >= other.time and @progress() > other.progress()
}

pub fn is_older_catalog(listed: Catalog, marks: Marks, here: FolderId) -> Bool {
  spec owed = most_advanced(marks).receipt
  claim if not result { owed.events <= listed.next_id }
  claim if not result and owed.events > 0 and owed.fingerprint != 0 {
    owed.fingerprint == listed.receipt().fingerprint or listed.recent_adds.has(owed.fingerprint)
  }

  claim if marks.all(mark => listed.honors(mark.receipt)) { not result }

  // Whatever marks lie beside it, the events that one counts can only be lost by a restore.
  claim every mark in marks {
    if listed.next_id < mark.receipt.events {
      result or marks.any(other => other.restores > mark.restores)
    }
  }

  // Nothing that's copied in from elsewhere can give up an add that was acknowledged here.
  claim every own in marks {
    if own.origin?.folder == here and not listed.honors(own.receipt) {
      result or marks.any(other => other != own and other.origin == Origin { folder: here })
    }
  }

  newest = most_advanced(marks)
  marks.any(mark => not listed.honors(mark.receipt) and not newest.supersedes(mark, here))
}

// Returns the mark to go on with, once this catalog has been accepted. The receipt is behind after
// an add that was killed, and in a store that an earlier build wrote.
pub fn accepting(listed: Catalog, marks: Marks, here: FolderId, time: Moment) -> Mark {
  (owed, receipt, origin) = (most_advanced(marks), listed.receipt(), Origin { folder: here })
  if is_older_catalog(listed, marks, here) {
    return Mark { time, restores: owed.restores + 1, receipt, origin }
  }

  if receipt == owed.receipt { return owed.moved_to(time, here) }
  Mark { time, restores: owed.restores, receipt, origin }
}

pub fn create(folder: Path, mark: Mark) {
  claim if succeeds { io.save_new(path(folder, mark), _, _) returned _ }
  claim io.save_new.calls.size <= 1
  claim never uses files except [io.save_new]

  io.save_new(path(folder, mark), [])
}

// When this returns, `to` survives a power cut.
pub fn advance(folder: Path, from: Mark, to: Mark) {
  proved require from.time <= to.time and to.is_checked
  claim if succeeds {
    io.rename(path(folder, from), path(folder, to), true) returned _
      or (to == from and io.sync(folder) returned _)
  }

  // Nothing else is done to the mark, so it's never moved back or left missing.
  claim before io.rename(source, target, _) {
    identical(source, path(folder, from)) and identical(target, path(folder, to))
  }

  claim never uses files except [io.rename, io.sync]

  if to != from {
    io.rename(path(folder, from), path(folder, to))
  } else {
    // The run that moved it here may have been killed before it synced.
    io.sync(folder)
  }
}

// An older mark that stayed would pass for the horizon if the current one were lost.
pub fn remove_older(folder: Path, current: Mark) {
  claim before io.remove(removed, _) {
    any mark: Mark {
      mark != current and mark.time <= current.time and identical(removed, path(folder, mark))
    }
  }

  claim never uses files except [files.read, io.remove, io.sync]

  older = load(folder).filter(mark => mark != current and mark.time <= current.time)
  for mark in older { io.remove(path(folder, mark), durable: false) }
  if not older.is_empty() { io.sync(folder) }
}
