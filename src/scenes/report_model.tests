// Compares the three reports with a model that shares no code with them.
import server/scenarios { move_clock, power_loss, run_command }
import /src/bays
import /src/event { Bay, State }
import /src/period { Period }
import /src/stays
import /src/timeline
import /src/usage
import ./helpers/commands { output }
import ./helpers/generated { ModelBay }
import ./helpers/stores { with_stopped_clock }

// The model of the reports counts time in ticks, which are quarters of an hour from the first
// horizon. There are so few that events often tie with each other, a bound or the horizon.
type Tick = Int where -4 <= it <= 4
type Ticks = Int where 1 <= it <= 12

data Sensed { bay: ModelBay, state: State, at: Tick, retention: Ticks }
data ModelGarage { events: List<Sensed>, start: Moment, horizon: Int }

fn ModelGarage.time(self, tick: Int) -> Moment { @start + 15m * tick }

fn ModelGarage.used(self, bay: ModelBay) -> List<Sensed> {
  @events
    .filter(each => each.bay == bay and each.at <= @horizon < each.at + each.retention)
    .sorted_by(each => each.at)
}

fn ModelGarage.listed(self) -> List<ModelBay> {
  ModelBay.all.filter(bay => not @used(bay).is_empty())
}

// Returns the bay's last event up to a tick, and its first one after that.
fn ModelGarage.around(self, bay: ModelBay, tick: Int) -> (Sensed?, Sensed?) {
  used = @used(bay)
  (used.last_where(each => each.at <= tick), used.first_where(each => each.at > tick))
}

fn ModelGarage.state(self, bay: ModelBay, tick: Int) -> Text {
  (some(latest), next) = @around(bay, tick) else return "unknown"
  if next?.state == latest.state { return "unknown" }
  if latest.state is :filled { "filled" } else { "empty" }
}

fn ModelGarage.count(self, state: Str, tick: Int) -> Int {
  @listed().count(bay => @state(bay, tick) == state)
}

fn ModelGarage.bays(self, tick: Int) -> Text {
  var text = ""
  for bay in @listed() {
    text.add("{bay.name} {@state(bay, tick)}")
    if @state(bay, tick) != "unknown" and @around(bay, tick).0 is some(latest) {
      text.add(" since {@time(latest.at)}")
    }

    text.add("\n")
  }

  text
    + "{@count("filled", tick)} filled, {@count("empty", tick)} empty, {@count("unknown", tick)} unknown\n"
}

fn ModelGarage.stays(self, among: [ModelBay], from: Int, to: Int) -> Text {
  var text = ""
  for tick in from..to {
    for bay in among {
      (some(latest), next) = @around(bay, tick) else continue
      if latest.at != tick or latest.state is :emptied { continue }
      ending = match next {
        none => "ongoing"
        some(Sensed { state: :filled, .. }) => "unknown"
        some(left) => "{@time(left.at)} {900 * (left.at - tick)}s"
      }

      text.add("{bay.name} {@time(tick)} {ending}\n")
    }
  }

  text
}

fn ModelGarage.usage(self, among: [ModelBay], from: Int, to: Int) -> Text {
  var text = "stays {@stays(among, from, to).count("\n")}"
  for state in ["filled", "empty", "unknown"] {
    var seconds = 0
    for tick in from..to {
      seconds += 900 * among.count(bay => @state(bay, tick) == state)
    }

    text.add(" {state} {seconds}s")
  }

  text
}

fn ModelGarage.use(self, from: Int, to: Int) -> Text {
  var fullest = from
  for tick in from..to {
    if @count("filled", tick) > @count("filled", fullest) { fullest = tick }
  }

  @listed().map(bay => "{bay.name} {@usage([bay], from, to)}\n").join("")
    + "all bays: {@usage(@listed(), from, to)}\n"
    + "peak {@count("filled", fullest)} at {@time(fullest)}\n"
}

fn ModelGarage.option(self, name: Str, asked: Tick?) -> Text {
  asked.map(tick => "--{name} {@time(tick)}") else ""
}

// Expects a report, or else that it's refused.
fn expect_report(arguments: Str, report: Text?) {
  done = run_command("db {arguments}")
  expect done.exit_code == if report is none { 2 } else { 0 }
  expect done.stdout == (report else "")
}

fn ModelGarage.expect_reports(self, bay: ModelBay?, from: Tick?, to: Tick?) {
  at = from else @horizon
  expect_report("bays {@option("at", from)}", if at <= @horizon { @bays(at) } else { none })

  bounds = "{@option("from", from)} {@option("to", to)}"
  is_allowed = at <= @horizon and (to else @horizon) <= @horizon and (from else -9) < (to else 9)
  among = @listed().filter(each => bay is none or bay == each)
  expect_report(
    "stays {bay?.name else ""} {bounds}",
    if is_allowed { @stays(among, from else -9, to else 9) } else { none },
  )
  expect_report(
    "use {bounds}",
    if is_allowed and at < (to else @horizon) { @use(at, to else @horizon) } else { none },
  )
}

test "the reports match a model that looks at each tick, and never at an expired event" (
  events: List<Sensed>,
  bay: ModelBay?,
  from: Tick?,
  to: Tick?,
  later: Tick,
) with scenarios {
  set_time_limit(120s)
  with_stopped_clock(start => {
    var garage = ModelGarage { events, start, horizon: 0 }
    lines = events.map(
      each => "{each.bay.name} {each.state.name} {15 * each.retention}m {garage.time(each.at)}\n"
    )
    _ = output("load", lines.join(""))
    garage.expect_reports(bay, from, to)

    move_clock(15m * later)
    garage.horizon = max(0, later)
    garage.expect_reports(none, -4, none)

    // Only the reports have moved the horizon, and neither a rollback nor a purge changes them.
    power_loss()
    move_clock(-2h)
    garage.expect_reports(bay, from, to)
    _ = output("purge")
    garage.expect_reports(none, none, none)
    garage.expect_reports(bay, from, to)
  })
}

fn as_printed(lines: [Text]) -> Text { lines.map(line => "{line}\n").join("") }

// With no machine to simulate, this gets through far more inputs than the test above.
test "the reports' lines match that model" (events: List<Sensed>, one: Tick, other: Tick) {
  garage = ModelGarage { events, start: Moment.epoch(), horizon: 5 }
  visible = events
    .filter(each => each.at + each.retention > garage.horizon)
    .sorted_by(each => each.at)
    .map(each => event.Event {
      id: 0,
      bay: Bay.of(each.bay.name) else panic("it's one word"),
      state: each.state,
      at: garage.time(each.at),
      expires: garage.time(each.at + each.retention),
    })

  timelines = timeline.of_bays(visible, garage.time(garage.horizon))
  (from, to) = (min(one, other), max(one, other) + 1)
  (start, end) = (garage.time(from), garage.time(to))
  expect as_printed(bays.lines(timelines, start)) == garage.bays(from)
  expect as_printed(stays.lines(timelines, Period { from: start, to: end }))
    == garage.stays(garage.listed(), from, to)
  expect as_printed(usage.lines(timelines, start, end)) == garage.use(from, to)
}
