// Small basins for tests, whether written out or generated.
import random
import ./forecast { Forecast, Observed, Period }
import ./hours { Hour }
import ./network { Catchment, Network, Rain, Settings }
import ./routing { TravelHours, Volume }

pub const now = Hour { number: 500_000 }

// Each tenth of a millimeter on it makes one cubic meter.
pub fn catchment(id: Int, downstream_id: Int? = none, hours: TravelHours = 1) -> Catchment {
  travel_hours: TravelHours? = if downstream_id is none { none } else { hours }
  Catchment {
    id,
    settings: Settings {
      name: "{id}",
      area_km2: 0.01,
      runoff_share: 1,
      downstream_id,
      travel_hours,
    },
  }
}

pub fn rain_making(m3: Int) -> Rain { network.Millimeters.units(m3) }

// Readings for the latest hours, oldest first, each given as the cubic meters that it makes.
pub fn recent(volumes: [Int]) -> Observed {
  Observed {
    rain: List.filled_by(
      volumes.size,
      at => (now.plus(at + 1 - volumes.size), rain_making(volumes[at])),
    ),
  }
}

pub fn forecast_of(
  catchments: [Catchment],
  observed: [(Int, Observed)],
  period: Period = :from_now,
) -> Forecast {
  Forecast.of(Network.of(catchments), Map.of_pairs(observed), now, period)
}

pub fn place_of(forecast: Forecast, id: Int) -> Size {
  forecast.network.place_of(id) else panic("no such catchment")
}

pub fn coming_flow(forecast: Forecast, id: Int) -> List<Volume> {
  copy forecast.river.stretches[place_of(forecast, id)].outflow[forecast.now..]
}

// ## Generated basins

// Its catchments are numbered from 1, as the server numbers them.
pub data Basin { catchments: List<Catchment>, observed: Map<Int, Observed> }

// Readings go further back than any of these basins' forecasts do.
pub const oldest_age = 600

// Up to seven catchments, each flowing into an earlier one or the sea. They differ in area, share
// and surge threshold, and have showers, a few missing readings, and reservoir figures that are
// recent, old or expired. Some of those say that it's full. In most basins, some catchments have
// releases too.
pub fn random_basin(seed: u32) -> Basin {
  var rng = random.new(seed), catchments = List<Catchment>(), observed = Map<Int, Observed>()
  for id in 1..=1 + rng.below(7) {
    downstream_id: Int? = if id == 1 or rng.below(8) == 0 { none } else { 1 + rng.below(id - 1) }
    var added = catchment(id, downstream_id, 1 + rng.below(6))
    added.settings.area_km2 = network.SquareKm.units(1 + rng.below(3))
    added.settings.runoff_share = network.Fraction.units(rng.below(1_001))
    added.settings.surge_above_m3_per_hour = rng.below(3)
    catchments.push(added)

    var reports = Observed {}
    gap_odds = [5, 60, 5_000][rng.below(3)]
    for age in 0..=oldest_age {
      if rng.below(gap_odds) == 0 { continue }
      reports.rain.push(
        (now.plus(-age), rain_making(if rng.below(3) == 0 { 0 } else { rng.below(20) }))
      )
    }

    for youngest in [0, 4, 12, 165, 171, 331] {
      if rng.below(4) > 0 { continue }
      age = youngest + rng.below(if youngest >= 165 { 6 } else { 4 })
      space = if rng.below(5) == 0 { 0 } else { rng.below(20 * age + 40) }
      reports.space.push((now.plus(-age), space))
    }

    observed[id] = reports
  }

  rng.shuffle(edit catchments)
  if rng.below(4) > 0 {
    for _, edit reports in observed {
      if rng.below(2) == 0 { reports.releases = random_releases(edit rng) }
    }
  }

  Basin { catchments, observed }
}

// Short runs of hours, up to 20 hours from now. Most are near the hours that may have figures.
fn random_releases(edit rng: random.Rng) -> List<(Hour, Volume)> {
  var releases = List<(Hour, Volume)>()
  for earliest in [-oldest_age, -345, -337, -176, -170, -164, -100, -16, -10, -4, 2, 15] {
    if rng.below(3) > 0 { continue }
    (from, m3) = (earliest + rng.below(4), 1 + rng.below([10, 100][rng.below(2)]))
    for hour in from..=from + rng.below(3) { releases.push((now.plus(hour), m3)) }
  }

  releases
}

pub fn Basin.forecast(self, period: Period = :from_now) -> Forecast {
  Forecast.of(Network.of(@catchments), @observed, now, period)
}

// The same basin, but about half of its catchments have reservoirs that are measured regularly, as
// far back as the readings go. Some are measured too seldom, so their figures lapse.
pub fn Basin.with_regular_figures(self, seed: u32) -> Basin {
  var basin = copy self, rng = random.new(~seed)
  for _, edit reports in basin.observed {
    reports.space.clear()
    if rng.below(2) == 0 { continue }
    interval = [24, 168, 169, 200][rng.below(4)]
    var age = rng.below(interval)
    while age <= oldest_age {
      reports.space.push((now.plus(-age), rng.below(20 * interval)))
      age += interval
    }
  }

  basin
}

// Up to four catchments in a row, two of which have reservoirs with weekly figures. Each has about
// enough room for a week's inflow, so what the lower one keeps hangs on what the upper one did.
pub fn two_dams(seed: u32) -> Basin {
  var rng = random.new(seed), catchments = List<Catchment>(), observed = Map<Int, Observed>()
  count = 2 + rng.below(3)
  lower = 1 + rng.below(count - 1)
  upper = lower + 1 + rng.below(count - lower)
  for id in 1..=count {
    catchments.push(catchment(id, if id == 1 { none } else { id - 1 }, 1 + rng.below(6)))
    var reports = recent(List.filled_by(oldest_age + 1, _ => rng.below(20)))
    if id == lower or id == upper {
      sources = if id == lower { upper - lower } else { count + 1 - upper }
      for age in rng.below(168)..=oldest_age by 168 {
        reports.space.push((now.plus(-age), sources * (1_400 + rng.below(800))))
      }

      if rng.below(2) == 0 { reports.releases = random_releases(edit rng) }
    }

    observed[id] = reports
  }

  Basin { catchments, observed }
}

// The most reservoirs that any water passes on its way to the foot of this catchment.
pub fn Basin.reservoirs_in_a_row(self, id: Int) -> Int {
  reports = @observed.get(id) else panic("each has observations")
  above = @catchments
    .filter(each => each.settings.downstream_id == id)
    .map(each => @reservoirs_in_a_row(each.id))
  (above.max() else 0) + if reports.space.is_empty() { 0 } else { 1 }
}

// The same basin, with each area, reservoir and release that many times as large.
pub fn Basin.enlarged(self, factor: Int) -> Basin {
  var basin = copy self
  for edit each in basin.catchments { each.settings.area_km2 *= factor }
  for _, edit reports in basin.observed {
    for edit figure in reports.space { figure.1 *= factor }
    for edit release in reports.releases { release.1 *= factor }
  }

  basin
}
