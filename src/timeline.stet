// What a bay's events say about it over time. All three reports are made from these timelines.
import ./event { Bay, Event, State }
import ./period { Period }

pub type Occupancy = filled | empty | unknown

// It lasts from `start` up to but not including `end`, or is ongoing if that's none.
pub data Stretch { start: Moment, end: Moment?, began: State, occupancy: Occupancy }

pub fn Stretch.has(self, time: Moment) -> Bool {
  @start <= time and (if @end is some(end) { time < end } else { true })
}

// If the next event has the same state, one between them was lost or has expired.
table occupancy_between(began: State, next: State?) -> Occupancy {
  :filled  | some(:filled)  => :unknown
  :emptied | some(:emptied) => :unknown
  :filled  | _              => :filled
  :emptied | _              => :empty
}

// The events are one bay's, in history's order.
fn stretches_of(events: [Event]) -> List<Stretch> {
  var stretches = List<Stretch>()
  for index, each in events {
    next = events.get(index + 1)
    if next?.at == each.at { continue }
    occupancy = occupancy_between(each.state, next?.state)
    stretches.push(Stretch { start: each.at, end: next?.at, began: each.state, occupancy })
  }

  stretches
}

pub type Timeline { pub readonly bay: Bay, pub readonly stretches: List<Stretch> }

// Returns a timeline for each bay that has an event at or before the horizon, by name. The events
// are in history's order.
pub fn of_bays(events: [Event], horizon: Moment) -> List<Timeline> {
  by_bay = events.filter(each => each.at <= horizon).group_by(each => each.bay)
  var timelines = by_bay.map((bay, own) => Timeline { bay, stretches: stretches_of(own) })
  timelines.sort_by(each => each.bay[..])
  timelines
}

// This is none before the bay's first event.
pub fn Timeline.stretch_at(self, time: Moment) -> Stretch? {
  @stretches.first_where(stretch => stretch.has(time))
}

pub fn Timeline.occupancy_at(self, time: Moment) -> Occupancy {
  @stretch_at(time)?.occupancy else :unknown
}

// Returns the stays that begin in the period. A stay's occupancy may be unknown.
pub fn Timeline.stays_in(self, asked: Period) -> List<Stretch> {
  @stretches.filter(stretch => stretch.began == :filled and asked.has(stretch.start))
}
