// The times that a report may be asked about.

pub data AfterHorizon { time: Moment, horizon: Moment }

// Nothing is known yet about a time after the horizon. A time that's left out is never refused.
pub fn check_time(asked: Moment?, horizon: Moment) {
  if asked is some(time) and time > horizon { fail AfterHorizon { time, horizon } }
}
