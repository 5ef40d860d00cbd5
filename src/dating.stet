// Dates the events that have no time of their own, by when their command was sent.

// `time` is the clock's, which may be set. `monotonic` only measures how much time has passed.
pub data Reading { time: Moment, monotonic: MonotonicTime }

pub fn read_clock() -> Reading { Reading { monotonic: Clock.monotonic(), time: Clock.now() } }

// The two aren't read at quite the same instant, so they can differ by this much with no one having
// set the clock.
const slack = 100ms

// Returns when a command was sent, given the readings from then and from its turn at the store.
pub fn time_sent(sent_clock: Reading, turn_clock: Reading, horizon: Moment) -> Moment {
  require sent_clock.monotonic <= turn_clock.monotonic and turn_clock.time <= horizon

  spec waited = turn_clock.monotonic - sent_clock.monotonic
  spec set_by = turn_clock.time - sent_clock.time - waited
  claim result <= horizon
  claim if turn_clock.time < horizon { result == horizon }

  // With a right clock, the wait makes no difference. One that's put right corrects the time too.
  claim if sent_clock.time <= turn_clock.time
      and turn_clock.time == horizon
      and -100ms <= set_by <= 100ms {
    result == sent_clock.time
  }

  claim if turn_clock.time == horizon { -100ms <= result - (turn_clock.time - waited) <= 100ms }

  // Whatever the clock did, no more of a retention is used up than the wait and a tenth of a
  // second.
  claim horizon - result <= waited + 100ms

  if turn_clock.time < horizon { return horizon }
  counted_back = turn_clock.time - (turn_clock.monotonic - sent_clock.monotonic)
  was_clock_set =
    not (counted_back - slack <= sent_clock.time <= min(counted_back + slack, turn_clock.time))
  if was_clock_set { counted_back } else { sent_clock.time }
}
