// Reads all that a forecast needs, as the database had it at one moment.
import sql { Row }
import server/db { Tx }
import ./access
import ./forecast { Forecast, Observed }
import ./hours { Hour }
import ./network { Catchment, Network, Rain }
import ./routing { Volume }

pub type Snapshot { network: Network, observed: Map<Int, Observed>, now: Hour }

// A row for each catchment is much quicker to read than a row for each reading.
data RainRow is Row { catchment_id: Int, hours: List<Moment>, rain: List<Rain> }
data SpaceRow is Row { catchment_id: Int, as_of: Moment, space_m3: Volume }

pub fn load(edit tx: Tx) -> Snapshot {
  now = Hour.current()
  entered = tx.all<Catchment>("select * from {access.catchments()} order by id")
  network = Network.of(entered) catch _ { panic("each change to the network was checked") }
  since = forecast.first_hour(network, now).start()

  var observed = Map<Int, Observed>()
  for row in tx.all<RainRow>("""
    select catchment_id, array_agg(hour_ending) as hours, array_agg(mm) as rain
    from {access.readings()}
    where catchment_id = any({entered.map(each => each.id)}) and hour_ending >= {since}
    group by catchment_id
    """) {
    rain = List.filled_by(row.hours.size, at => (Hour.containing(row.hours[at]), row.rain[at]))
    observed[row.catchment_id] = Observed { rain }
  }

  for row in tx.all<SpaceRow>("select * from {access.space_figures()} where as_of >= {since}") {
    edit reports = observed.get_or_insert(row.catchment_id, Observed {})
    reports.space.push((Hour.containing(row.as_of), row.space_m3))
  }

  Snapshot { network, observed, now }
}

pub fn Snapshot.forecast(self) -> Forecast { Forecast.of(@network, @observed, @now) }
