// The report `stays`: each stay that begins in a period.
import ./event { Bay }
import ./period { Period }
import ./timeline { Stretch, Timeline }

data Stay { bay: Bay, stretch: Stretch }

fn beginning_in(timelines: [Timeline], asked: Period) -> List<Stay> {
  claim is_permutation(result, timelines.flat_map(each => each.stays_in(asked)
    .map(stretch => Stay { bay: each.bay, stretch })))

  claim every i in 1..result.size {
    (result[i - 1].stretch.start, result[i - 1].bay) <= (result[i].stretch.start, result[i].bay)
  }

  claim result.size == timelines.sum(each => each.stays_in(asked).size)

  var stays =
    timelines.flat_map(each => each.stays_in(asked).map(stretch => Stay { bay: each.bay, stretch }))
  stays.sort_by(stay => (stay.stretch.start, stay.bay[..]))
  stays
}

fn Stay.line(self) -> Text {
  start = @stretch.start
  end = @stretch.end else return "{@bay} {start} ongoing"
  if @stretch.occupancy == :unknown { return "{@bay} {start} unknown" }
  "{@bay} {start} {end} {period.length_text((end - start).micros())}"
}

pub fn lines(timelines: [Timeline], asked: Period) -> List<Text> {
  claim result.size == timelines.sum(each => each.stays_in(asked).size)

  beginning_in(timelines, asked).map(stay => stay.line())
}
