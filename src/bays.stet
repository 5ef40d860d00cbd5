// The report `bays`: each bay's state at one time.
import ./timeline { Occupancy, Timeline }

fn bay_line(bay: Timeline, time: Moment) -> Text {
  if bay.stretch_at(time) is some(stretch) and stretch.occupancy != :unknown {
    "{bay.bay} {stretch.occupancy.name} since {stretch.start}"
  } else {
    "{bay.bay} unknown"
  }
}

fn count(timelines: [Timeline], occupancy: Occupancy, time: Moment) -> Size {
  timelines.count(each => each.occupancy_at(time) == occupancy)
}

pub proof fn each_bay_is_counted_once(timelines: [Timeline], time: Moment) {
  claim count(timelines, :filled, time)
      + count(timelines, :empty, time)
      + count(timelines, :unknown, time)
    == timelines.size
}

pub fn lines(timelines: [Timeline], time: Moment) -> List<Text> {
  counts = Occupancy.all.map(each => "{count(timelines, each, time)} {each.name}")
  timelines.map(each => bay_line(each, time)) + [counts.join(", ")]
}
