// The times that a report may be asked about.

pub data AfterHorizon { time: Moment, horizon: Moment }

// Nothing is known yet about a time after the horizon. A time that's left out is never refused.
pub fn check_time(asked: Moment?, horizon: Moment) {
  claim fails == (asked is some(time) and time.micros() > horizon.micros())

  if asked is some(time) and time > horizon { fail AfterHorizon { time, horizon } }
}

// A period includes `from` and excludes `to`. A bound that's left out sets no limit.
pub data Period { from: Moment?, to: Moment? }
pub data EmptyPeriod {}

pub fn Period.check(self, horizon: Moment) {
  claim fails AfterHorizon(_) == ((@from else horizon) > horizon or (@to else horizon) > horizon)
  claim if not fails AfterHorizon(_) {
    fails == (@from is some(from) and @to is some(to) and to.micros() - from.micros() < 1)
  }

  check_time(@from, horizon)
  check_time(@to, horizon)
  if @from is some(from) and @to is some(to) and to <= from { fail EmptyPeriod {} }
}

pub fn Period.has(self, time: Moment) -> Bool {
  claim result == ((@from else time) <= time and (@to is none or (@to else time) > time))

  (if @from is some(from) { from <= time } else { true })
    and (if @to is some(to) { time < to } else { true })
}

// Writes microseconds as exact seconds. A sum over many bays can be too long for a Duration.
pub fn length_text(micros: i128) -> Text {
  require micros >= 0

  (seconds, fraction) = (micros / 1_000_000, Int(micros % 1_000_000))
  if fraction == 0 { return "{seconds}s" }
  var digits = fraction.zero_pad(6)
  while digits.ends_with("0") { _ = digits.pop() }
  "{seconds}.{digits}s"
}
