// Dates the events that have no time of their own, by when their command was sent.

// `time` is the clock's, which may be set. `monotonic` only measures how much time has passed.
pub data Reading { time: Moment, monotonic: MonotonicTime }

pub fn read_clock() -> Reading { Reading { monotonic: Clock.monotonic(), time: Clock.now() } }

// The two aren't read at quite the same instant, so they can differ by this much with no one having
// set the clock.
const slack = 100ms

// Returns when a command was sent, given the readings from then and from its turn at the store.
pub fn time_sent(sent: Reading, turn: Reading, horizon: Moment) -> Moment {
  require sent.monotonic <= turn.monotonic and turn.time <= horizon

  spec elapsed = (turn.monotonic - sent.monotonic).micros()
  spec set_by = turn.time.micros() - sent.time.micros() - elapsed
  claim result <= horizon
  claim if turn.time < horizon { result == horizon }

  // With a right clock, the wait makes no difference. One that's put right corrects the time too.
  claim if sent.time <= turn.time and turn.time == horizon and set_by.abs() <= 100_000 {
    result == sent.time
  }

  claim if turn.time == horizon {
    -100ms <= result - (turn.time - (turn.monotonic - sent.monotonic)) <= 100ms
  }

  // Whatever the clock did, no more of a retention is used up than the wait and a tenth of a
  // second.
  claim horizon.micros() - result.micros() <= elapsed + 100_000

  if turn.time < horizon { return horizon }
  counted_back = turn.time - (turn.monotonic - sent.monotonic)
  was_clock_set = not (counted_back - slack <= sent.time <= min(counted_back + slack, turn.time))
  if was_clock_set { counted_back } else { sent.time }
}
