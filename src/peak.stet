// Finds when the garage was fullest.
import ./timeline { Timeline }

pub data Peak { bays: Int, at: Moment }

// At this time, the count of bays that are known to be filled goes up or down by one.
data Change { at: Moment, bays: Int }

spec fn count_after(changes: [Change], time: Moment) -> Int {
  changes.sum(change => if change.at <= time { change.bays } else { 0 })
}

// The count of filled bays that `bays` gives for this time.
spec fn filled_at(timelines: [Timeline], time: Moment) -> Int {
  timelines.count(each => each.occupancy_at(time) == :filled)
}

fn changes_of(bay: Timeline) -> List<Change> {
  claim every time: Moment {
    count_after(result, time) == if bay.occupancy_at(time) == :filled { 1 } else { 0 }
  }

  var changes = List<Change>()
  for index, stretch in bay.stretches {
    invariant every time: Moment {
      count_after(changes, time)
        == if bay.occupancy_at(time) == :filled
            and (index == bay.stretches.size or time < bay.stretches[index].start) {
              1
            } else {
              0
            }
    }

    if stretch.occupancy != :filled { continue }
    changes.push(Change { at: stretch.start, bays: 1 })
    if stretch.end is some(end) { changes.push(Change { at: end, bays: -1 }) }
  }

  changes
}

spec fn is_in_order(changes: [Change]) -> Bool { changes.sorted((a, b) => a.at < b.at) }

fn changes_in_order(timelines: [Timeline]) -> List<Change> {
  claim is_in_order(result)
  claim every time: Moment { count_after(result, time) == filled_at(timelines, time) }

  var changes = List<Change>()
  for each in timelines { changes.append(changes_of(each)) }

  changes.sort_by_int(change => change.at.micros())
  changes
}

// From one change up to the next, the count is the sum of those so far.
proof fn count_between(changes: [Change], made: Int, time: Moment) {
  require is_in_order(changes), 0 <= made <= changes.size
  claim if (made == 0 or changes[made - 1].at <= time)
      and (made == changes.size or time < changes[made].at) {
    count_after(changes, time) == changes[..made].sum(change => change.bays)
  }
}

// Returns the most bays that are known to be filled at once, at the earliest such time from `from`
// up to but not including `to`.
pub fn find(timelines: [Timeline], from: Moment, to: Moment) -> Peak {
  require from < to
  claim from <= result.at < to and filled_at(timelines, result.at) == result.bays
  claim every time: Moment {
    if from <= time < to { filled_at(timelines, time) <= result.bays }
  }

  claim every time: Moment {
    if from <= time < result.at { filled_at(timelines, time) < result.bays }
  }

  changes = changes_in_order(timelines)
  var peak = Peak { bays: 0, at: from }, filled = 0

  for index, change in changes {
    invariant filled == changes[..index].sum(each => each.bays)

    invariant every time: Moment {
      if from <= time < to and (index == changes.size or time < changes[index].at) {
        count_after(changes, time) <= peak.bays
      }
    }

    filled += change.bays
    prove every time: Moment {
      if change.at <= time and (index + 1 == changes.size or time < changes[index + 1].at) {
        count_after(changes, time) == filled
      }
    } by {
      count_between(changes, index + 1, time)
    }

    // A count only stands once all the changes up to its time have been made.
    at = max(change.at, from)
    if changes.get(index + 1) is some(next) and next.at <= at { continue }
    if at < to and filled > peak.bays { peak = Peak { bays: filled, at } }
  }

  peak
}
