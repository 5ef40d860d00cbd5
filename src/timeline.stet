// What a bay's events say about it over time. All three reports are made from these timelines.
import ./event { Bay, Event, State, is_in_time_order }
import ./period { Period }

pub type Occupancy = filled | empty | unknown

// It lasts from `start` up to but not including `end`, or is ongoing if that's none.
pub data Stretch { start: Moment, end: Moment?, began: State, occupancy: Occupancy }

pub fn Stretch.has(self, time: Moment) -> Bool {
  claim result == (@start <= time and (@end is none or (@end else time) > time))

  @start <= time and (if @end is some(end) { time < end } else { true })
}

// If the next event has the same state, one between them was lost or has expired.
table occupancy_between(began: State, next: State?) -> Occupancy {
  :filled  | some(:filled)  => :unknown
  :emptied | some(:emptied) => :unknown
  :filled  | _              => :filled
  :emptied | _              => :empty
}

// The stretch that one of a bay's events begins, even if it ends at once.
spec fn begun_by(events: [Event], index: Int) -> Stretch? {
  first = try events.get(index)
  occupancy: Occupancy = if first.state is :filled { :filled } else { :empty }
  next = events.get(index + 1)
    else return Stretch { start: first.at, end: none, began: first.state, occupancy }

  Stretch {
    start: first.at,
    end: next.at,
    began: first.state,
    occupancy: if next.state == first.state { :unknown } else { occupancy },
  }
}

// The stretches that the first `count` events begin, but for those that end at once.
spec fn begun_by_first(events: [Event], count: Int) -> [Stretch] {
  if count <= 0 { return [] }
  earlier = begun_by_first(events, count - 1)
  if begun_by(events, count - 1) is some(stretch) and stretch.end != stretch.start {
    earlier + [stretch]
  } else {
    earlier
  }
}

// Whether each stretch takes some time and ends as the next begins, and the last ends at `end`.
// None of them may contradict the event that began it.
pub spec fn run_up_to(stretches: [Stretch], end: Moment?) -> Bool {
  every i, stretch in stretches {
    stretch.end == (if i + 1 < stretches.size { some(stretches[i + 1].start) } else { end })
      and (if stretch.end is some(time) { stretch.start < time })
      and stretch.occupancy != (if stretch.began is :filled { Occupancy.empty } else { :filled })
  }
}

proof fn stretches_are_apart(stretches: [Stretch]) {
  require run_up_to(stretches, none)
  claim every j in 0..stretches.size {
    every i in 0..j {
      stretches[i].end is some(end) and stretches[i].start < end <= stretches[j].start
    }
  }

  if stretches.size > 0 { stretches_are_apart(stretches[1..]) }
}

proof fn stretches_leave_no_gap(stretches: [Stretch], time: Moment) {
  require run_up_to(stretches, none)
  claim if stretches.size > 0 and stretches[0].start <= time {
    any stretch in stretches { stretch.has(time) }
  }

  if stretches.size > 0 { stretches_leave_no_gap(stretches[1..], time) }
}

// The events are one bay's, in history's order.
fn stretches_of(events: [Event]) -> List<Stretch> {
  proved require is_in_time_order(events)
  claim result == begun_by_first(events, events.size)
  claim run_up_to(result, none) and result.is_empty() == events.is_empty()

  var stretches = List<Stretch>()
  for index, each in events {
    invariant run_up_to(stretches, events.get(index)?.at)

    next = events.get(index + 1)
    if next?.at == each.at { continue }
    occupancy = occupancy_between(each.state, next?.state)
    stretches.push(Stretch { start: each.at, end: next?.at, began: each.state, occupancy })
  }

  stretches
}

pub type Timeline { pub readonly bay: Bay, pub readonly stretches: List<Stretch> }
  // From the bay's first event on, there's no gap and no overlap.
  claim not @stretches.is_empty() and run_up_to(@stretches, none)

// The stretches that a bay's events up to the horizon begin.
pub spec fn stretches_for(bay: Bay, events: [Event], horizon: Moment) -> [Stretch] {
  own = events.filter(each => each.at <= horizon).filter(each => each.bay == bay)
  begun_by_first(own, own.size)
}

spec fn is_in_name_order(timelines: [Timeline]) -> Bool {
  every i in 0..timelines.size {
    every j in 0..i { timelines[j].bay < timelines[i].bay }
  }
}

// Returns a timeline for each bay that has an event at or before the horizon, by name. The events
// are in history's order.
pub fn of_bays(events: [Event], horizon: Moment) -> List<Timeline> {
  proved require is_in_time_order(events)
  claim every made in result { made.stretches == stretches_for(made.bay, events, horizon) }
  claim every each in events {
    each.at > horizon or result.any(made => made.bay == each.bay)
  }

  claim is_in_name_order(result)

  by_bay = events.filter(each => each.at <= horizon).group_by(each => each.bay)
  var timelines = List<Timeline>()
  for bay, own in by_bay {
    invariant every made in timelines { made.stretches == stretches_for(made.bay, events, horizon) }

    timelines.push(Timeline { bay, stretches: stretches_of(own) })
  }

  timelines.sort_by(each => each.bay[..])
  timelines
}

// This is none before the bay's first event.
pub fn Timeline.stretch_at(self, time: Moment) -> Stretch? {
  claim (result is none) == (time < @stretches[0].start)
  claim if result is some(found) { @stretches.has(found) and found.has(time) }
  claim every stretch in @stretches { stretch.has(time) == (result == stretch) }

  proof stretches_are_apart(@stretches)
  proof stretches_leave_no_gap(@stretches, time)
  @stretches.first_where(stretch => stretch.has(time))
}

pub fn Timeline.occupancy_at(self, time: Moment) -> Occupancy {
  claim if time < @stretches[0].start { result == :unknown }
  claim every stretch in @stretches {
    if stretch.has(time) { result == stretch.occupancy }
  }

  @stretch_at(time)?.occupancy else :unknown
}

// Returns the stays that begin in the period. A stay's occupancy may be unknown.
pub fn Timeline.stays_in(self, asked: Period) -> List<Stretch> {
  claim result == @stretches.filter(each => each.began is :filled and asked.has(each.start))

  @stretches.filter(stretch => stretch.began == :filled and asked.has(stretch.start))
}

// So `bays` and `stays` agree: a bay is filled just during its stays, but for the unknown ones.
pub proof fn a_bay_is_filled_just_during_its_stays(bay: Timeline, time: Moment) {
  claim (bay.occupancy_at(time) == :filled) == bay.stays_in(Period { from: none, to: none })
    .any(stay => stay.has(time) and stay.occupancy != :unknown)
}
