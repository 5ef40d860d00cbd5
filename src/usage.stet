// The report `use`: how each bay spent a period, and how full the garage got.
import ./peak
import ./period { Period }
import ./timeline { Occupancy, Stretch, Timeline }

// Times are in microseconds. An Int would only hold 2,000 bays' sum for about 146 years.
data Usage { stays: Size = 0, filled: i128 = 0, empty: i128 = 0, unknown: i128 = 0 }

fn Usage.plus(self, other: Usage) -> Usage {
  Usage {
    stays: @stays + other.stays,
    filled: @filled + other.filled,
    empty: @empty + other.empty,
    unknown: @unknown + other.unknown,
  }
}

fn Usage.text(self) -> Text {
  filled = period.length_text(@filled)
  empty = period.length_text(@empty)
  unknown = period.length_text(@unknown)
  "stays {@stays} filled {filled} empty {empty} unknown {unknown}"
}

// Returns how many microseconds of the period are before `time`.
fn part_before(time: Moment, from: Moment, to: Moment) -> Int {
  (max(from, min(time, to)) - from).micros()
}

fn of_bay(bay: Timeline, from: Moment, to: Moment) -> Usage {
  var usage = Usage {
    stays: bay.stays_in(Period { from, to }).size,
    unknown: part_before(bay.stretches[0].start, from, to),
  }

  for stretch in bay.stretches {
    length = part_before(stretch.end else to, from, to) - part_before(stretch.start, from, to)
    match stretch.occupancy {
      :filled => usage.filled += length
      :empty => usage.empty += length
      :unknown => usage.unknown += length
    }
  }

  usage
}

pub fn lines(timelines: [Timeline], from: Moment, to: Moment) -> List<Text> {
  require from < to

  var printed = List<Text>(), total = Usage {}
  for each in timelines {
    usage = of_bay(each, from, to)
    printed.push("{each.bay} {usage.text()}")
    total = total.plus(usage)
  }

  fullest = peak.find(timelines, from, to)
  printed + ["all bays: {total.text()}", "peak {fullest.bays} at {fullest.at}"]
}
