// The generated inputs that several subjects' tests share.
import /src/event { State }

pub type Quarters = Int where -12 <= it <= 12  // quarters of an hour
pub type PositiveQuarters = Quarters where it > 0
pub type ModelBay = a | b

pub type Years = Int where 1 <= it <= 5000

// The retention is a number of years more than its quarters.
pub data ModelObservation {
  bay: ModelBay,
  state: State,
  quarters: PositiveQuarters,
  years: Years?,
  offset: Quarters?,
}

pub type ModelObservations = List<ModelObservation> where it.size <= 4

pub fn ModelObservation.retention(self) -> Duration {
  15m * @quarters + 365 * 24h * (@years else 0)
}

// Returns the words that `add` and `load` take. An offset counts from `latest`.
pub fn ModelObservation.words(self, latest: Moment, before_time: Str) -> Text {
  at = @offset.map(quarters => "{before_time}{latest + 15m * quarters}") else ""
  "{@bay.name} {@state.name} {@retention().seconds()}s {at}"
}
