// The report `use`: how each bay spent a period, and how full the garage got.
import ./peak
import ./period { Period }
import ./timeline { Occupancy, Stretch, Timeline }

// Times are in microseconds. An Int would only hold 2,000 bays' sum for about 146 years.
data Usage { stays: Size = 0, filled: i128 = 0, empty: i128 = 0, unknown: i128 = 0 }

fn Usage.plus(self, other: Usage) -> Usage {
  Usage {
    stays: @stays + other.stays,
    filled: @filled + other.filled,
    empty: @empty + other.empty,
    unknown: @unknown + other.unknown,
  }
}

fn Usage.text(self) -> Text {
  filled = period.length_text(@filled)
  empty = period.length_text(@empty)
  unknown = period.length_text(@unknown)
  "stays {@stays} filled {filled} empty {empty} unknown {unknown}"
}

// Returns how many microseconds of the period are before `time`.
fn part_before(time: Moment, from: Moment, to: Moment) -> Int {
  (max(from, min(time, to)) - from).micros()
}

// How many microseconds of the period come between two times.
spec fn overlap(start: Int, end: Int, from: Moment, to: Moment) -> Int {
  max(0, min(end, to.micros()) - max(start, from.micros()))
}

spec fn time_spent(stretches: [Stretch], occupancy: Occupancy, from: Moment, to: Moment) -> Int {
  stretches.sum(each => if each.occupancy == occupancy {
    overlap(each.start.micros(), (each.end else to).micros(), from, to)
  } else {
    0
  })
}

fn of_bay(bay: Timeline, from: Moment, to: Moment) -> Usage {
  require from < to
  claim result.stays == bay.stays_in(Period { from, to }).size
  claim result.filled == time_spent(bay.stretches, :filled, from, to)
  claim result.empty == time_spent(bay.stretches, :empty, from, to)
  claim result.unknown
    == time_spent(bay.stretches, :unknown, from, to)
      + overlap(from.micros(), bay.stretches[0].start.micros(), from, to)

  // No time is lost or counted twice.
  claim result.filled >= 0 and result.empty >= 0 and result.unknown >= 0
  claim result.filled + result.empty + result.unknown == to.micros() - from.micros()

  var usage = Usage {
    stays: bay.stays_in(Period { from, to }).size,
    unknown: part_before(bay.stretches[0].start, from, to),
  }

  for index, stretch in bay.stretches {
    invariant usage.filled + usage.empty + usage.unknown
      == overlap(from.micros(), (bay.stretches.get(index)?.start else to).micros(), from, to)

    length = part_before(stretch.end else to, from, to) - part_before(stretch.start, from, to)
    match stretch.occupancy {
      :filled => usage.filled += length
      :empty => usage.empty += length
      :unknown => usage.unknown += length
    }
  }

  usage
}

pub proof fn splitting_a_period_changes_no_sum(
  bay: Timeline,
  from: Moment,
  cut: Moment,
  to: Moment,
) {
  require from < cut < to
  claim of_bay(bay, from, cut).plus(of_bay(bay, cut, to)) == of_bay(bay, from, to)
}

// So `use` and `bays` agree, since any period can be split into microseconds.
pub proof fn a_microsecond_is_spent_as_bays_says(bay: Timeline, from: Moment, to: Moment) {
  require to - from == 1us
  claim (of_bay(bay, from, to).filled == 1) == (bay.occupancy_at(from) == :filled)
  claim (of_bay(bay, from, to).empty == 1) == (bay.occupancy_at(from) == :empty)
}

fn of_all(timelines: [Timeline], from: Moment, to: Moment) -> Usage {
  require from < to
  claim result.stays == timelines.sum(each => each.stays_in(Period { from, to }).size)
  claim result.filled == timelines.sum(each => time_spent(each.stretches, :filled, from, to))
  claim result.empty == timelines.sum(each => time_spent(each.stretches, :empty, from, to))
  claim result.filled + result.empty + result.unknown
    == timelines.size * (to.micros() - from.micros())

  var total = Usage {}
  for index, each in timelines {
    invariant total.stays == timelines[..index].sum(bay => bay.stays_in(Period { from, to }).size)

    total = total.plus(of_bay(each, from, to))
  }

  total
}

pub fn lines(timelines: [Timeline], from: Moment, to: Moment) -> List<Text> {
  require from < to

  fullest = peak.find(timelines, from, to)
  timelines.map(each => "{each.bay} {of_bay(each, from, to).text()}")
    + ["all bays: {of_all(timelines, from, to).text()}", "peak {fullest.bays} at {fullest.at}"]
}
