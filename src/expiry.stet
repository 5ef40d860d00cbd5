// The rules about time: how the horizon moves, what it hides, and which buckets can go.

pub const bucket_width = 1h

// How far ahead of the horizon a clock may be and still be believed.
pub type MaxLeap = Duration where it >= 0s, "can't be negative"

pub data ClockLeap { horizon: Moment, clock: Moment }

pub fn is_leap(horizon: Moment, clock: Moment, max_leap: MaxLeap) -> Bool {
  claim result == (clock.micros() - horizon.micros() > max_leap.micros())

  clock - horizon > max_leap
}

// Returns the horizon of a command that reads `clock`. The horizon can never be moved back, so a
// leap is refused before anything acts on it.
pub fn next_horizon(horizon: Moment, clock: Moment, max_leap: MaxLeap) -> Moment {
  claim fails == (clock.micros() - horizon.micros() > max_leap.micros())
  claim if succeeds {
    result >= horizon and result >= clock and (result == horizon or result == clock)
  }

  // Whatever the clock says, nothing comes back, and nothing far from its expiry is lost.
  claim every expires: Moment {
    if succeeds and not is_visible(expires, horizon) { not is_visible(expires, result) }
  }

  claim every expires: Moment {
    if succeeds and expires.micros() > horizon.micros() + max_leap.micros() {
      is_visible(expires, result)
    }
  }

  if is_leap(horizon, clock, max_leap) { fail ClockLeap { horizon, clock } }
  max(horizon, clock)
}

pub fn is_visible(expires: Moment, horizon: Moment) -> Bool { expires > horizon }

// A bucket is known by its end, which is the latest expiry that it can hold.
pub fn bucket_end(expires: Moment) -> Moment {
  claim expires <= result and result - expires < 1h

  expires.round_up(bucket_width)
}

// A spent bucket holds only expired events, so it needn't be read and may be deleted.
pub fn is_spent(end: Moment, horizon: Moment) -> Bool { end <= horizon }

pub proof fn an_event_is_visible_until_the_horizon_reaches_it(expires: Moment, horizon: Moment) {
  claim is_visible(expires, horizon) == (expires.micros() - horizon.micros() >= 1)
}

pub proof fn a_spent_bucket_holds_nothing_visible(expires: Moment, horizon: Moment) {
  claim if is_spent(bucket_end(expires), horizon) { not is_visible(expires, horizon) }
}

pub proof fn a_bucket_is_spent_within_an_hour(expires: Moment, horizon: Moment) {
  claim if horizon - expires >= 1h { is_spent(bucket_end(expires), horizon) }
}
