// Spells the name of the horizon's file, and reads it back.
import crc
import ./catalog { Fingerprint, Receipt }

// Three generations of this program have each added to the name, and all three forms are read:
//
//     first   horizon.MICROSECONDS
//     second  horizon.MICROSECONDS.RESTORES.EVENTS.FINGERPRINT.crc-CHECKSUM.mark
//     third   horizon.MICROSECONDS.RESTORES.EVENTS.FINGERPRINT.ORIGIN.crc-CHECKSUM.mark
//
// The first is also what an operator makes by hand. The second is still written for an old store
// until its receipt changes, since nothing says where that receipt was given.
pub type Generation = first | second | third(Origin)

// What the file's name says.
pub data Mark {
  time: Moment,
  restores: Size = 0,  // how often `restored` has given up adds
  receipt: Receipt = Receipt {},
  generation: Generation,
} where generation is not :first or (restores == 0 and receipt == Receipt {})

// Tells a store from its copies, as nothing that's kept in its files could.
pub type FolderId = u32

pub data Origin {
  folder: FolderId,       // where the mark's receipt was given
  is_copy: Bool = false,  // whether the mark was last moved in some other folder
}

pub fn Mark.origin(self) -> Origin? {
  if @generation is :third(origin) { origin } else { none }
}

pub fn Mark.was_added_to(self) -> Bool { @restores > 0 or @receipt.events > 0 }

pub fn Mark.with_checksum(self) -> Mark {
  if @generation is :first { Mark { ..self, generation: :second } } else { self }
}

// Reading a backup moves its mark too. The flag keeps that mark from passing for the store's own
// if the backup is then copied over the store.
pub fn Mark.flagged_if_copy(self, here: FolderId) -> Mark {
  origin = @origin() else return self
  Mark { ..self, generation: :third(Origin { ..origin, is_copy: origin.folder != here }) }
}

// The name has just one field for the origin, so `is_copy` goes in its lowest bit. Giving that a
// field of its own would make a fourth generation.
fn Origin.number(self) -> Int {
  2 * Int(@folder) + if @is_copy { 1 } else { 0 }
}

fn origin_of(number: Int?) -> Origin? {
  claim every origin: Origin {
    if number == origin.number() { result == origin }
  }

  given = try number
  Origin { folder: try u32.of(given / 2), is_copy: given % 2 == 1 }
}

// No fingerprint is 0, so that's how a name says that there's none.
fn fingerprint_number(receipt: Receipt) -> Size { receipt.fingerprint else 0 }

const prefix = "horizon."

// Returns all that's between the prefix and the checksum.
fn numbers(mark: Mark) -> Text {
  micros = mark.time.micros()
  (events, fingerprint) = (mark.receipt.events, fingerprint_number(mark.receipt))
  match mark.generation {
    :first => "{micros}"
    :second => "{micros}.{mark.restores}.{events}.{fingerprint}"
    :third(origin) => "{micros}.{mark.restores}.{events}.{fingerprint}.{origin.number()}"
  }
}

fn checksum(text: Str) -> Text { "crc-{Int(crc.crc32c(0, text)).hex(8)}.mark" }

pub fn file_name(mark: Mark) -> Text {
  stem = "{prefix}{numbers(mark)}"
  if mark.generation is :first { stem } else { "{stem}.{checksum(stem)}" }
}

// Returns the number before the first dot, and what's after that dot.
fn first_number(fields: Str) -> (Int?, Str) {
  claim every number: Int, after: Text {
    if fields == "{number}.{after}" { result.0 == number and result.1 == after }
  }

  (first, rest) = fields.cut('.')
  (first.to_int(), rest else "")
}

proof fn a_checked_name_lists_its_numbers(mark: Mark) {
  require mark.generation is not :first

  // Each of these is the rest of the name, from one field on.
  spec from_checksum = checksum("{prefix}{numbers(mark)}")
  spec from_origin = if mark.origin() is some(origin) {
    "{origin.number()}.{from_checksum}"
  } else {
    from_checksum
  }

  spec from_fingerprint = "{fingerprint_number(mark.receipt)}.{from_origin}"
  spec from_events = "{mark.receipt.events}.{from_fingerprint}"
  spec from_restores = "{mark.restores}.{from_events}"
  spec from_time = "{mark.time.micros()}.{from_restores}"
  claim file_name(mark).strip_prefix(prefix) == from_time
  claim first_number(from_time).0 == mark.time.micros()
    and first_number(from_time).1 == from_restores
  claim first_number(from_restores).0 == mark.restores
    and first_number(from_restores).1 == from_events
  claim first_number(from_events).0 == mark.receipt.events
    and first_number(from_events).1 == from_fingerprint
  claim first_number(from_fingerprint).0 == fingerprint_number(mark.receipt)
    and first_number(from_fingerprint).1 == from_origin
  claim first_number(from_origin).0 == mark.origin()?.number()
}

pub fn parse_file_name(name: Str) -> Mark? {
  claim every mark: Mark { (result == mark) == (name == file_name(mark)) }

  (micros, after_time) = first_number(try name.strip_prefix(prefix))
  (restores, after_restores) = first_number(after_time)
  (events, after_events) = first_number(after_restores)
  (fingerprint, after_fingerprint) = first_number(after_events)
  (origin, _) = first_number(after_fingerprint)
  prove every mark: Mark {
    if mark.generation is not :first and name == file_name(mark) {
      micros == mark.time.micros()
        and restores == mark.restores
        and events == mark.receipt.events
        and fingerprint == fingerprint_number(mark.receipt)
        and origin == mark.origin()?.number()
    }
  } by {
    a_checked_name_lists_its_numbers(mark)
  }

  time = try Moment.checked_from_micros(try micros)
  mark = if restores is some(count) {
    receipt = Receipt {
      events: try Size.of(try events),
      fingerprint: Fingerprint.of(try fingerprint),
    }

    generation: Generation = if origin_of(origin) is some(given) { :third(given) } else { :second }
    Mark { time, restores: try Size.of(count), receipt, generation }
  } else {
    Mark { time, generation: :first }
  }

  if file_name(mark) == name { mark } else { none }
}

// A name with a checksum has two labels, so that one is left whichever character changes. Other
// files, such as a mark's copy with .bak added, are left alone.
pub fn is_changed_mark(name: Str) -> Bool {
  name.starts_with(prefix)
    and (name.ends_with(".mark") or (name.contains(".crc-") and not name.contains(".mark")))
    and parse_file_name(name) is none
}
