// Turns observations into events, and sorts those into the buckets that they belong in.
import bytes
import ./bucket
import ./event { Event, Refusal, Observation }
import ./expiry { MaxLeap }

// The observation at `index` can't be stored, so none were.
pub data Refused { index: Size, reason: Refusal }

// `records` has the bytes to add to each bucket, by its end.
pub data Filed { events: List<Event>, records: Map<Moment, List<u8>> }

spec fn happened(observation: Observation, sent_at: Moment) -> Int {
  (observation.at else sent_at).micros()
}

spec fn unexpired(observations: [Observation], sent_at: Moment, horizon: Moment) -> [Observation] {
  observations.filter(
    observation => happened(observation, sent_at) + observation.retention.micros()
      > horizon.micros()
  )
}

// Whether there's one event for each observation, in order, that says what it said.
spec fn are_made_from(
  events: [Event],
  observations: [Observation],
  first_id: Size,
  sent_at: Moment,
) -> Bool {
  events.size == observations.size and every i, made in events {
    made.id == first_id + i
      and made.bay == observations[i].bay
      and made.state == observations[i].state
      and made.at.micros() == happened(observations[i], sent_at)
      and made.expires.micros() == made.at.micros() + observations[i].retention.micros()
  }
}

pub spec fn belonging_in(end: Moment, events: [Event]) -> [Event] {
  events.filter(each => expiry.bucket_end(each.expires) == end)
}

// Whether each bucket's records are exactly the events that belong in it.
spec fn are_filed(events: [Event], records: Map<Moment, List<u8>>) -> Bool {
  every end: Moment {
    if records.get(end) is some(encoded) {
      encoded == bucket.encoded(belonging_in(end, events))
        and not belonging_in(end, events).is_empty()
    } else {
      belonging_in(end, events).is_empty()
    }
  }
}

// Observations that have already expired are left out.
pub fn file_observations(
  observations: [Observation],
  first_id: Size,
  sent_at: Moment,
  horizon: Moment,
  max_leap: MaxLeap,
) -> Filed {
  claim if succeeds {
    are_made_from(result.events, unexpired(observations, sent_at, horizon), first_id, sent_at)
  }

  claim if succeeds { are_filed(result.events, result.records) }

  // No event goes where a purge could delete it before it expires.
  claim if succeeds {
    every each in result.events {
      any end, _ in result.records {
        belonging_in(end, result.events).has(each) and horizon < each.expires <= end
      }
    }
  }

  claim fails == Observation.to_event failed _

  var events = List<Event>(), records = Map<Moment, List<u8>>()
  for index, observation in observations {
    invariant are_made_from(
      events,
      unexpired(observations[..index], sent_at, horizon),
      first_id,
      sent_at,
    )
    invariant are_filed(events, records)
    invariant every each in events { each.expires > horizon }

    added = observation.to_event(first_id + events.size, sent_at, horizon, max_leap) catch reason {
      fail Refused { index, reason }
    }

    if not expiry.is_visible(added.expires, horizon) { continue }
    bytes.encode_to(added, edit records.get_or_insert(expiry.bucket_end(added.expires), []))
    events.push(added)
  }

  Filed { events, records }
}
