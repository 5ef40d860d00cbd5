// Spells the name of the horizon's file, and reads it back:
// horizon.MICROSECONDS.RESTORES.EVENTS.FINGERPRINT.ORIGIN.crc-CHECKSUM.mark.
import crc
import ./catalog { Receipt }

// What the file's name says. Earlier builds wrote no origin, and the first wrote just
// horizon.MICROSECONDS, which is unchecked.
pub data Mark {
  time: Moment,
  restores: Size = 0,  // how often an older catalog has been accepted
  receipt: Receipt = Receipt {},
  origin: Origin? = none,
  is_checked: Bool = true,
} where is_checked or (restores == 0 and receipt == Receipt {} and origin is none)

// Tells a store from its copies, as nothing that's kept in its files could.
pub type FolderId = u32

// The folder in which a mark's receipt was given. A copy's mark was last moved in another.
pub data Origin { folder: FolderId, is_copy: Bool = false }

fn Origin.number(self) -> Int {
  2 * Int(@folder) + if @is_copy { 1 } else { 0 }
}

fn origin_of(number: Int?) -> Origin? {
  claim every origin: Origin {
    if number == origin.number() { result == origin }
  }

  given = try number
  Origin { folder: try u32.of(given / 2), is_copy: given % 2 == 1 }
}

pub fn Mark.moved_to(self, time: Moment, here: FolderId) -> Mark {
  origin = @origin.map(was => Origin { folder: was.folder, is_copy: was.folder != here })
  Mark { ..self, time, origin, is_checked: true }
}

pub fn Mark.was_added_to(self) -> Bool { @restores > 0 or @receipt.events > 0 }

const prefix = "horizon."

fn numbers(mark: Mark) -> Text {
  "{prefix}{mark.time.micros()}.{mark.restores}.{mark.receipt.events}.{mark.receipt.fingerprint}"
}

fn checksum(text: Str) -> Text { "crc-{Int(crc.crc32c(0, text)).hex(8)}.mark" }

fn ending(mark: Mark) -> Text {
  origin = mark.origin?.number() else return checksum(numbers(mark))
  "{origin}.{checksum("{numbers(mark)}.{origin}")}"
}

pub fn file_name(mark: Mark) -> Text {
  if mark.is_checked { "{numbers(mark)}.{ending(mark)}" } else { "{prefix}{mark.time.micros()}" }
}

// Returns the number before the first dot, and what's after that dot.
fn first_number(fields: Str) -> (Int?, Str) {
  claim every number: Int, after: Text {
    if fields == "{number}.{after}" { result.0 == number and result.1 == after }
  }

  (first, rest) = fields.cut('.')
  (first.to_int(), rest else "")
}

proof fn a_checked_name_lists_its_numbers(mark: Mark) {
  require mark.is_checked

  spec fourth = "{mark.receipt.fingerprint}.{ending(mark)}"
  spec third = "{mark.receipt.events}.{fourth}"
  spec second = "{mark.restores}.{third}"
  spec first = "{mark.time.micros()}.{second}"
  claim file_name(mark).strip_prefix(prefix) == first
  claim first_number(first).0 == mark.time.micros() and first_number(first).1 == second
  claim first_number(second).0 == mark.restores and first_number(second).1 == third
  claim first_number(third).0 == mark.receipt.events and first_number(third).1 == fourth
  claim first_number(fourth).0 == mark.receipt.fingerprint
    and first_number(fourth).1 == ending(mark)
  claim first_number(ending(mark)).0 == mark.origin?.number()
}

pub fn parse_file_name(name: Str) -> Mark? {
  claim every mark: Mark { (result == mark) == (name == file_name(mark)) }

  (micros, after_time) = first_number(try name.strip_prefix(prefix))
  (restores, after_restores) = first_number(after_time)
  (events, after_events) = first_number(after_restores)
  (fingerprint, after_fingerprint) = first_number(after_events)
  (origin, _) = first_number(after_fingerprint)
  prove every mark: Mark {
    if mark.is_checked and name == file_name(mark) {
      micros == mark.time.micros()
        and restores == mark.restores
        and events == mark.receipt.events
        and fingerprint == mark.receipt.fingerprint
        and origin == mark.origin?.number()
    }
  } by {
    a_checked_name_lists_its_numbers(mark)
  }

  time = try Moment.checked_from_micros(try micros)
  mark = if restores is some(count) {
    receipt = Receipt { events: try Size.of(try events), fingerprint: try Size.of(try fingerprint) }
    Mark { time, restores: try Size.of(count), receipt, origin: origin_of(origin) }
  } else {
    Mark { time, is_checked: false }
  }

  if file_name(mark) == name { mark } else { none }
}

// A checked name has two labels, so that one is left whichever character changes. Other files, such
// as a mark's copy with .bak added, are left alone.
pub fn is_changed_mark(name: Str) -> Bool {
  name.starts_with(prefix)
    and (name.ends_with(".mark") or (name.contains(".crc-") and not name.contains(".mark")))
    and parse_file_name(name) is none
}
