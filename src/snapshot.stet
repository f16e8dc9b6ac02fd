// Makes a request's forecast, from all that the database had at one moment.
import error
import sql { Row }
import server/db { Tx }
import server/http
import server/slots
import ./access
import ./forecast { Forecast, Observed, Period }
import ./hours { Hour }
import ./network { Catchment, Network, Rain }
import ./routing { Volume }

// In a flood everyone asks at once. Only a few forecasts are made at a time, which bounds their
// memory and leaves the other database connections for observers' reports.
pub const max_at_once = 4
const longest_wait = 60s

// For routes that call `report`. With a time limit, a request that's waiting for its turn doesn't
// use one of the slots that short requests need.
pub const route_options = http.Options { time_limit: longest_wait, cpu: 2s }

// Gives `show` the forecast, and whatever else `fetch` read at the same moment. Accounts that are
// waiting take turns, so one that asks for many can't hold up the others.
pub fn report<T: Owned, R: Copy + Owned>(
  request: http.Request,
  period: Period,
  fetch: fn(edit Tx) -> T fails error.Error,
  show: pure fn(Forecast, T) -> R fails error.Error,
) -> R {
  slots.run_when_free("forecasts", () => max_at_once, longest_wait, () => {
    (fetched, data) = db.snapshot(tx => (fetch(edit tx), load(edit tx, period)))
    request.compute(() => {
      show(Forecast.of(data.network, data.observed, data.now, period), fetched)
    })
  }) else fail error.unavailable("too many forecasts are waiting")
}

type Snapshot { network: Network, observed: Map<Int, Observed>, now: Hour }

// A row for each catchment is much quicker to read than a row for each report, and smaller.
data RainRow is Row { catchment_id: Int, hours: List<Moment>, rain: List<Rain> }
data SpaceRow is Row { catchment_id: Int, hours: List<Moment>, space: List<Volume> }
data ReleaseRow is Row { catchment_id: Int, hours: List<Moment>, m3: List<Volume> }

fn load(edit tx: Tx, period: Period) -> Snapshot {
  now = Hour.current()
  entered = tx.all<Catchment>("select * from {access.catchments()} order by id")
  network = Network.of(entered) catch _ { panic("each change to the network was checked") }
  ids = entered.map(each => each.id)
  since = forecast.first_hour(network, now, period).start()

  var observed = Map<Int, Observed>()
  for row in tx.all<RainRow>("""
    select catchment_id, array_agg(hour_ending) as hours, array_agg(mm) as rain
    from {access.readings()}
    where catchment_id = any({ids}) and hour_ending >= {since}
    group by catchment_id
    """) {
    observed[row.catchment_id] = Observed { rain: with_hours(row.hours, row.rain) }
  }

  for row in tx.all<SpaceRow>("""
    select catchment_id, array_agg(as_of) as hours, array_agg(space_m3) as space
    from {access.space_figures()}
    where catchment_id = any({ids}) and as_of >= {since}
    group by catchment_id
    """) {
    edit reports = observed.get_or_insert(row.catchment_id, Observed {})
    reports.space = with_hours(row.hours, row.space)
  }

  for row in tx.all<ReleaseRow>("""
    select catchment_id, array_agg(hour) as hours, array_agg(m3) as m3
    from {access.releases()}
    where catchment_id = any({ids}) and hour >= {since}
    group by catchment_id
    """) {
    edit reports = observed.get_or_insert(row.catchment_id, Observed {})
    reports.releases = with_hours(row.hours, row.m3)
  }

  Snapshot { network, observed, now }
}

fn with_hours<T: Plain>(moments: [Moment], values: [T]) -> List<(Hour, T)> {
  List.filled_by(moments.size, at => (Hour.containing(moments[at]), values[at]))
}
