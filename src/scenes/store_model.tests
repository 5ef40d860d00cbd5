// Compares the store with a plain list, over random commands, clock changes and power cuts.
import server/scenarios { move_clock, power_loss, run_command }
import /src/event { State }
import ./helpers/disk { names_in }
import ./helpers/generated { ModelBay, ModelObservation, ModelObservations, Quarters, Years }
import ./helpers/stores { with_stopped_clock }

type Step =
  | add(ModelObservation)
  | load(ModelObservations)
  | history(ModelBay)
  | history_as_of(ModelBay, Quarters, Years?)  // TIME is this far from the horizon.
  | purge
  | set_clock(Quarters)
  | power_cut

data ModelEvent { bay: ModelBay, state: State, at: Moment, expires: Moment }

fn ModelEvent.line(self) -> Text { "{@at} {@bay.name} {@state.name} expires {@expires}\n" }

// The model is one list, which is never purged, and the latest time that a command accepted.
fn model_history(events: [ModelEvent], bay: ModelBay, latest: Moment) -> Text {
  visible = events.filter(each => each.bay == bay and each.expires > latest)
  visible.sorted_by(each => each.at).map(each => each.line()).join("")
}

fn model_history_as_of(events: [ModelEvent], bay: ModelBay, latest: Moment, time: Moment) -> Text {
  model_history(events.filter(each => not (each.at > time or each.expires <= time)), bay, latest)
}

// After a purge, there's a file for each hour that isn't over and in which a stored event expires.
fn model_bucket_names(stored: [ModelEvent], latest: Moment) -> Set<Text> {
  ends = stored.map(each => each.expires.micros().ceil_div(3_600_000_000) * 3600)
  Set.of(ends.filter(end => end > latest.seconds()).map(end => "{end}"))
}

test "the store matches a plain list" (steps: List<Step>) with scenarios {
  set_time_limit(120s)

  // With the clock stopped, expiries often tie with the horizon.
  with_stopped_clock(start => {
    var events = List<ModelEvent>(), stored = List<ModelEvent>(), clock = start, latest = start
    for step in steps + [:history(:a), :history(:b), :purge, :history(:a), :history(:b)] {
      var observations = List<ModelObservation>(), input = "", as_of = latest
      arguments = match step {
        :set_clock(quarters) => {
          move_clock(15m * quarters)
          clock += 15m * quarters
          continue
        }
        :power_cut => {
          power_loss()
          continue
        }
        :add(observation) => {
          observations = [observation]
          "add {observation.words(latest, "--at ")}"
        }
        :load(lines) => {
          observations = lines
          input = lines.map(observation => "{observation.words(latest, "")}\n").join("")
          "load"
        }
        :history(bay) => "history {bay.name}"
        :history_as_of(bay, quarters, years) => {
          as_of = latest + 15m * quarters + 365 * 24h * (years else 0)
          "history {bay.name} --as-of {as_of}"
        }
        :purge => "purge"
      }

      done = run_command("db --max-leap 180m {arguments}", input: input)
      expect done.exit_code == if clock - latest > 180m { 3 } else { 0 }
      if done.exit_code == 3 { continue }
      before = latest
      latest = max(latest, clock)
      for observation in observations {
        at = observation.offset.map(quarters => before + 15m * quarters) else latest
        added = ModelEvent {
          bay: observation.bay,
          state: observation.state,
          at,
          expires: at + observation.retention(),
        }

        events.push(added)
        if added.expires > latest { stored.push(added) }
      }

      if step is :history(bay) { expect done.stdout == model_history(events, bay, latest) }
      if step is :history_as_of(bay, _, _) {
        expect done.stdout == model_history_as_of(events, bay, latest, as_of)
      }

      if step is :purge {
        expect Set.of(names_in("db/buckets")) == model_bucket_names(stored, latest)
      }
    }
  })
}
