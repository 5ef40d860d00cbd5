// The report `stays`: each stay that begins in a period.
import ./event { Bay }
import ./period { Period }
import ./timeline { Stretch, Timeline }

data Stay { bay: Bay, stretch: Stretch }

// The timelines are in order of name, and the sort keeps that order for stays that begin together.
fn beginning_in(timelines: [Timeline], asked: Period) -> List<Stay> {
  var stays =
    timelines.flat_map(each => each.stays_in(asked).map(stretch => Stay { bay: each.bay, stretch }))
  stays.sort_by_int(stay => stay.stretch.start.micros())
  stays
}

fn Stay.line(self) -> Text {
  start = @stretch.start
  end = @stretch.end else return "{@bay} {start} ongoing"
  if @stretch.occupancy == :unknown { return "{@bay} {start} unknown" }
  "{@bay} {start} {end} {period.length_text((end - start).micros())}"
}

pub fn lines(timelines: [Timeline], asked: Period) -> List<Text> {
  beginning_in(timelines, asked).map(stay => stay.line())
}
