// Judges a catalog by the receipts in the horizon's marks, and picks the mark to go on with.
import ./catalog { Catalog }
import ./horizon { Marks }
import ./horizon_name { FolderId, Generation, Mark, Origin }

// The catalog is sound, but lacks an add that was acknowledged.
pub data CatalogLacksAdds {}

// This rises with each add and each restore, though a restore lowers the count of events.
fn progress(mark: Mark) -> (Size, Size) { (mark.restores, mark.receipt.events) }

// Returns the mark with the newest receipt. A backup that was read later has a later time, but
// mustn't take the place of this.
pub fn most_advanced(marks: Marks) -> Mark {
  claim marks.has(result)
  claim every other in marks {
    (other.restores, other.receipt.events) <= (result.restores, result.receipt.events)
  }

  marks.max_by(progress) else panic("there's a mark")
}

// However many events or restores it counts, a mark that was copied in says nothing of the adds
// that were made here, or in any folder but its own.
fn speaks_for(mark: Mark, other: Mark, here: FolderId) -> Bool {
  is_the_stores_own = mark.origin() == Origin { folder: here }
  other_names_no_folder = other.origin() is none
  both_name_one_other_folder =
    other.origin()?.folder != here and other.origin()?.folder == mark.origin()?.folder
  is_the_stores_own or other_names_no_folder or both_name_one_other_folder
}

// Whether a mark has moved on from the other, whose add the catalog may then have forgotten or
// given up.
pub fn supersedes(mark: Mark, other: Mark, here: FolderId) -> Bool {
  speaks_for(mark, other, here) and mark.time >= other.time and progress(mark) > progress(other)
}

// Whether a mark asks for an add that the catalog can't show it has. The catalog may be an older
// one of this store's, or another store's of any age.
pub fn lacks_adds(listed: Catalog, marks: Marks, here: FolderId) -> Bool {
  spec owed = most_advanced(marks).receipt
  claim if not result { owed.events <= listed.next_id }
  claim if not result and owed.events > 0 and owed.fingerprint is some(fingerprint) {
    listed.receipt().fingerprint == fingerprint or listed.recent_adds.has(fingerprint)
  }

  claim if marks.all(mark => listed.honors(mark.receipt)) { not result }

  // Whatever marks lie beside it, the events that one counts can only be lost by a restore.
  claim every mark in marks {
    if listed.next_id < mark.receipt.events {
      result or marks.any(other => other.restores > mark.restores)
    }
  }

  // Nothing that's copied in from elsewhere can give up an add that was acknowledged here.
  claim every own in marks {
    if own.origin()?.folder == here and not listed.honors(own.receipt) {
      result or marks.any(other => other != own and other.origin() == Origin { folder: here })
    }
  }

  newest = most_advanced(marks)
  marks.any(mark => not listed.honors(mark.receipt) and not supersedes(newest, mark, here))
}

// What a command finds of the store's catalog. A complete one has every add that the marks ask for.
pub type Verdict = complete(Catalog) | lacks_adds(Catalog) | damaged

pub fn Verdict.into_catalog(take self) -> Catalog? {
  match take self {
    :complete(listed) | :lacks_adds(listed) => listed
    :damaged => none
  }
}

// Returns the mark that moves the horizon to `time`. A catalog that lacks adds is accepted by it,
// which counts as a restore.
pub fn next_mark(verdict: Verdict, marks: Marks, here: FolderId, time: Moment) -> Mark {
  newest = most_advanced(marks)
  generation = Generation.third(Origin { folder: here })
  match verdict {
    :complete(listed) => {
      // The receipt is behind after an add that was killed, or if the first or second
      // generation of this program wrote it.
      receipt = listed.receipt()
      if receipt == newest.receipt { return carried_forward(newest, here, time) }
      Mark { time, restores: newest.restores, receipt, generation }
    }
    :lacks_adds(listed) => Mark {
      time,
      restores: newest.restores + 1,
      receipt: listed.receipt(),
      generation,
    }
    :damaged => carried_forward(horizon.latest(marks), here, time)
  }
}

// The mark keeps its receipt, and so keeps the folder in which that was given.
fn carried_forward(mark: Mark, here: FolderId, time: Moment) -> Mark {
  Mark { ..mark, time }.with_checksum().flagged_if_copy(here)
}
