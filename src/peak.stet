// Finds when the garage was fullest.
import ./timeline { Timeline }

pub data Peak { bays: Int, at: Moment }

// At this time, the count of bays that are known to be filled goes up or down by one.
data Change { at: Moment, bays: Int }

fn changes_of(bay: Timeline) -> List<Change> {
  var changes = List<Change>()
  for stretch in bay.stretches {
    if stretch.occupancy != :filled { continue }
    changes.push(Change { at: stretch.start, bays: 1 })
    if stretch.end is some(end) { changes.push(Change { at: end, bays: -1 }) }
  }

  changes
}

// Returns the most bays that are known to be filled at once, at the earliest such time from `from`
// up to but not including `to`.
pub fn find(timelines: [Timeline], from: Moment, to: Moment) -> Peak {
  require from < to

  var changes = timelines.flat_map(changes_of)
  changes.sort_by_int(change => change.at.micros())

  var peak = Peak { bays: 0, at: from }, filled = 0
  for index, change in changes {
    filled += change.bays

    // A count only stands once all the changes up to its time have been made.
    at = max(change.at, from)
    if changes.get(index + 1) is some(next) and next.at <= at { continue }
    if at < to and filled > peak.bays { peak = Peak { bays: filled, at } }
  }

  peak
}
