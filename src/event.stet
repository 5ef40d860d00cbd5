// What a sensor observes, and the event that the store makes of it.
import bytes { Bytes }
import ./expiry { MaxLeap }

// A bay's name is one word, so that a line of input or output can't be misread.
pub type Bay = Text where is_word(it), "has to be one word, with no control characters"
pub type State = filled | emptied
pub type Retention = Duration where it > 0s, "has to be longer than 0s"

// An observation with no time of its own is taken to have happened when it was sent.
pub data Observation { bay: Bay, state: State, retention: Retention, at: Moment? = none }

// Ids rise in the order that events are added, which settles the order of those at the same time.
pub data Event { id: Size, bay: Bay, state: State, at: Moment, expires: Moment }

pub Event is Bytes { is_saved = true }

pub table Refusal | message: LogLine {
  far_ahead       | "the event's time is too far ahead of the horizon. If it's right, raise --max-leap"
  unwritable_time | "the event's time and expiry have to be in the years 0 to 9999"
}

// These are the ends of what RFC 3339 can write.
const first_time = Moment.from_seconds(-62_167_219_200)
pub const last_time = Moment.from_seconds(253_402_300_800) - 1us

fn is_word(text: Str) -> Bool {
  not text.is_empty() and text.bytes.all(byte => byte > ' ' and byte != 0x7f)
}

// A sensor's clock can leap too, and its event would then be kept for as much too long.
pub fn Observation.to_event(
  self,
  id: Size,
  sent_at: Moment,
  horizon: Moment,
  max_leap: MaxLeap,
) -> Event {
  spec happened = (@at else sent_at).micros()
  claim fails
    == (happened - horizon.micros() > max_leap.micros()
      or happened < first_time.micros()
      or happened + @retention.micros() > last_time.micros())
  claim if succeeds {
    result.id == id
      and result.bay == @bay
      and result.state == @state
      and result.at.micros() == happened
      and result.expires.micros() == happened + @retention.micros()
  }

  // Whatever the sensor's clock says, no event can be kept indefinitely.
  claim if succeeds {
    result.expires.micros() <= horizon.micros() + max_leap.micros() + @retention.micros()
  }

  at = @at else sent_at
  if expiry.is_leap(horizon, at, max_leap) { fail Refusal.far_ahead }
  if at < first_time or @retention > last_time - at { fail Refusal.unwritable_time }
  Event { id, bay: @bay, state: @state, at, expires: at + @retention }
}

pub spec fn is_in_time_order(events: [Event]) -> Bool {
  every i in 0..events.size {
    every j in i..events.size { events[i].at <= events[j].at }
  }
}

// A lookup that names no bay is for all of them.
pub fn Event.is_in(self, bay: Bay?) -> Bool {
  claim result == (bay is none or bay == @bay)

  if bay is some(name) { name == @bay } else { true }
}

// Whether the retention period has begun by `time`, and isn't over yet.
pub fn Event.covers(self, time: Moment) -> Bool { @at <= time < @expires }

pub fn Event.line(self) -> Text { "{@at} {@bay} {@state.name} expires {@expires}" }

pub proof fn an_event_reads_back(event: Event) {
  claim bytes.try_decode<Event>(bytes.encode(event)) == event
}
