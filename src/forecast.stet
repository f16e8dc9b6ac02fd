// The river as it follows from all that's been observed, from some days ago until the last of the
// rain that has fallen, and of the planned releases, has left it. It's worked out afresh for each
// request, so a late reading or a correction counts at once.
import ./hours { Hour, Span }
import ./network { Network, Rain, Settings }
import ./routing { River, Stretch, Supply, Volume }

// This long after a reservoir's figure it lapses, and the reservoir is taken to be full from then
// on.
const figure_lifetime_hours = 7 * 24

// The hours whose flows are wanted from a forecast. It follows all the water that could have left
// the network `look_back_hours` ago, or since. That's two figures' lifetimes before the first of
// those hours, which is enough for water that has passed two reservoirs, even if each figure was
// about to lapse.
pub table Period  | look_back_hours: Size {
  from_now        | 2 * figure_lifetime_hours
  from_a_week_ago | 7 * 24 + 2 * figure_lifetime_hours
}

// What's been reported for one catchment, in any order. A reading goes by the hour that it ends
// at, and that's also the hour in which its runoff enters the river. Only the hours that release
// some water are in `releases`.
pub data Observed {
  rain: List<(Hour, Rain)> = [],
  space: List<(Hour, Volume)> = [],
  releases: List<(Hour, Volume)> = [],
}

// One catchment's observations, for each of the forecast's hours. An hour in which no figure counts
// has one of 0, so that it begins full whatever came before.
pub data Timeline { rain: List<Rain?>, space: List<Volume?> }

// Its hours are counted from `start`, and its lists are in the network's order.
pub type Forecast {
  pub readonly network: Network,
  pub readonly period: Period,
  pub readonly start: Hour,
  pub readonly now: Size,
  pub readonly timelines: List<Timeline>,
  pub readonly river: River,
}
  claim @river.stretches.size == @network.links.size and @timelines.size == @network.links.size

  // It reaches back to all the rain that's still on its way, and forward until that has arrived.
  claim @network.longest_journey <= @now and @now + @network.longest_journey < @river.hours

  // It also lasts until each release has arrived.
  claim every stretch in @river.stretches {
    every hour, m3 in stretch.release { m3 == 0 or hour + @network.longest_journey < @river.hours }
  }

  claim every timeline in @timelines {
    timeline.rain.size == @river.hours and timeline.space.size == @river.hours
  }

  claim every place, stretch in @river.stretches { stretch.link == @network.links[place] }

  // Each stretch carries its own catchment's rain, and its reservoir goes by its own figures.
  claim every place, stretch in @river.stretches {
    is_runoff_of(stretch.runoff, @timelines[place].rain, @network.catchments[place].settings)
  }

  claim every place, stretch in @river.stretches { stretch.spills_by(@timelines[place].space) }

  claim every timeline in @timelines { timeline.is_current(@now) }

// Rain times area times share, to the nearest cubic meter. A missing reading adds no water.
pub spec fn exact_runoff(reading: Rain?, settings: Settings) -> Int {
  rain = reading else return 0
  liters = rain.units * settings.area_km2.units * settings.runoff_share.units
  (liters + 500) / 1_000
}

pub spec fn is_runoff_of(volumes: [Volume], rain: [Rain?], settings: Settings) -> Bool {
  volumes.size == rain.size
    and every hour, m3 in volumes { m3 == exact_runoff(rain[hour], settings) }
}

// Nothing in it is from the future, or out of date.
pub spec fn Timeline.is_current(self, now: Int) -> Bool {
  (every hour, reading in @rain { reading is none or hour <= now }) and are_current(@space, now)
}

// No figure gives space from the future, and up to now none has counted for over seven days.
pub spec fn are_current(figures: [Volume?], now: Int) -> Bool {
  every hour, figure in figures {
    if figure is none {
      any earlier in max(min(hour, now) - 168, 0)..hour { figures[earlier] is not none }
    } else {
      hour <= now or figure == 0
    }
  }
}

// The series has a report for each hour from `first` to `last` that has one, and nothing else.
pub spec fn holds_reports<T: Exact>(
  series: [T?],
  reports: [(Hour, T)],
  start: Hour,
  first: Int,
  last: Int,
) -> Bool {
  (every position, entry in series {
    if entry is some(value) {
      first <= position <= last and any report in reports {
        report.0.number == start.number + position and report.1 == value
      }
    }
  })
    and every report in reports {
      if first <= report.0.number - start.number <= last {
        series.get(report.0.number - start.number) is some(some(_))
      }
    }
}

// The same for a reservoir, but an hour has a 0 if there's no report for it or the 168 before it.
// The hours after `last` go by the reports that count then.
pub spec fn holds_figures(
  series: [Volume?],
  reports: [(Hour, Volume)],
  start: Hour,
  first: Int,
  last: Int,
) -> Bool {
  every position, entry in series {
    number = start.number + position
    if first <= position <= last and (any report in reports { report.0.number == number }) {
      any report in reports { report.0.number == number and entry == report.1 }
    } else if any report in reports {
      max(first, min(position, last) - 168) <= report.0.number - start.number <= min(position, last)
    } {
      entry is none
    } else {
      entry == 0
    }
  }
}

// Each hour of the series has its own release, or 0 if none was entered.
pub spec fn holds_releases(series: [Volume], reports: [(Hour, Volume)], start: Hour) -> Bool {
  every position, m3 in series {
    number = start.number + position
    if any report in reports { report.0.number == number } {
      any report in reports { report.0.number == number and m3 == report.1 }
    } else {
      m3 == 0
    }
  }
}

// The last release in the network is that many hours after `now`. It's 0 if none is planned.
pub spec fn is_last_release(
  ahead: Int,
  network: Network,
  observed: Map<Int, Observed>,
  now: Hour,
) -> Bool {
  ahead >= 0
    and (every catchment in network.catchments {
      every report in reports_for(observed, catchment.id).releases {
        report.0.number <= now.number + ahead
      }
    })
    and (ahead == 0 or any catchment in network.catchments {
      any report in reports_for(observed, catchment.id).releases {
        report.0.number == now.number + ahead
      }
    })
}

pub spec fn reports_for(observed: Map<Int, Observed>, id: Int) -> Observed {
  observed.get(id) else Observed {}
}

// Water from before this hour had passed each reservoir before the oldest of its figures that's
// used. So starting with an empty river never credits a reservoir with space that it didn't have.
pub fn first_hour(network: Network, now: Hour, period: Period) -> Hour {
  now.plus(-(period.look_back_hours + network.longest_journey))
}

// `observed` is by catchment id. A missing reading adds no water, so each flow is a lower bound.
pub fn Forecast.of(
  take network: Network,
  observed: Map<Int, Observed>,
  now: Hour,
  period: Period,
) -> Forecast {
  spec look_back = match period {
    :from_now => 336
    :from_a_week_ago => 504
  }

  claim result.network == network and result.period == period
  claim result.start.number + result.now == now.number
  claim result.now == look_back + network.longest_journey
  claim is_last_release(
    result.river.hours - (result.now + network.longest_journey + 1),
    network,
    observed,
    now,
  )
  claim every place, timeline in result.timelines {
    reports = reports_for(observed, network.catchments[place].id)
    oldest = result.now - look_back - network.hours_to_outlet[place]
    holds_reports(timeline.rain, reports.rain, result.start, 0, result.now)
      and holds_figures(timeline.space, reports.space, result.start, oldest, result.now)
  }

  claim every place, stretch in result.river.stretches {
    reports = reports_for(observed, network.catchments[place].id)
    holds_releases(stretch.release, reports.releases, result.start)
  }

  start = first_hour(network, now, period)
  past = now.since(start)
  hours = past + hours_to_last_release(network, observed, now) + network.longest_journey + 1

  nothing = Observed {}
  var timelines = List<Timeline>(), supplies = List<Supply>()
  for place, catchment in network.catchments {
    invariant timelines.size == place and supplies.size == place
    invariant every done, supply in supplies { supply.link == network.links[done] }
    invariant every done, supply in supplies { supply.space == timelines[done].space }

    reports = observed.get(catchment.id) else nothing
    oldest_figure = past - period.look_back_hours - network.hours_to_outlet[place]
    timeline = Timeline {
      rain: by_hour(reports.rain, start, 0, past, hours),
      space: figures_by_hour(reports.space, start, oldest_figure, past, hours),
    }

    supplies.push(Supply {
      link: network.links[place],
      runoff: hourly_runoff(timeline.rain, catchment.settings),
      space: timeline.space,
      release: releases_by_hour(reports.releases, start, hours),
    })

    timelines.push(timeline)
  }

  Forecast { network, period, start, now: past, timelines, river: routing.route(supplies, hours) }
}

fn hours_to_last_release(network: Network, observed: Map<Int, Observed>, now: Hour) -> Size {
  claim is_last_release(result, network, observed, now)

  var ahead = 0
  for catchment in network.catchments {
    reports = observed.get(catchment.id) else continue
    for (hour, _) in reports.releases { ahead = max(ahead, hour.since(now)) }
  }

  ahead
}

// Puts each report in its hour, counted from `start`, unless that's outside `first..=last`.
fn by_hour<T: Plain>(
  reports: [(Hour, T)],
  start: Hour,
  first: Size,
  last: Size,
  hours: Size,
) -> List<T?> {
  require last < hours
  claim result.size == hours and holds_reports(result, reports, start, first, last)

  var series: List<T?> = List.filled(hours, none)
  for (hour, value) in reports {
    position = hour.since(start)
    if first <= position <= last { series[position] = value }
  }

  series
}

// A figure that counts at `last` doesn't lapse, so the hours to come go by it.
fn figures_by_hour(
  reports: [(Hour, Volume)],
  start: Hour,
  first: Size,
  last: Size,
  hours: Size,
) -> List<Volume?> {
  require last < hours
  claim result.size == hours and holds_figures(result, reports, start, first, last)
  claim are_current(result, last)

  var series = by_hour(reports, start, first, last, hours)
  spec reported = series
  var latest: Size? = none
  for hour in 0..hours {
    invariant if latest is some(at) { at < hour and reported[at] is not none }
    invariant every since in (latest else -1) + 1..hour { reported[since] is none }

    if series[hour] is not none { latest = hour }
    counts = latest is some(at) and min(hour, last) - at <= figure_lifetime_hours
    if not counts { series[hour] = 0 }
  }

  series
}

fn releases_by_hour(reports: [(Hour, Volume)], start: Hour, hours: Size) -> List<Volume> {
  claim result.size == hours and holds_releases(result, reports, start)

  var series: List<Volume> = List.filled(hours, 0)
  for (hour, m3) in reports {
    position = hour.since(start)
    if 0 <= position < hours { series[position] = m3 }
  }

  series
}

fn hourly_runoff(readings: [Rain?], settings: Settings) -> List<Volume> {
  claim is_runoff_of(result, readings, settings)

  readings.map(reading => if reading is some(rain) { runoff(rain, settings) } else { 0 })
}

// A tenth of a millimeter on a hundredth of a square kilometer is one cubic meter. This is the only
// place where water is rounded, which is to the nearest cubic meter.
fn runoff(rain: Rain, settings: Settings) -> Volume {
  spec liters = rain.units * settings.area_km2.units * settings.runoff_share.units
  claim result * 1_000 - 500 <= liters < result * 1_000 + 500
  claim result == exact_runoff(rain, settings)

  fallen = rain.units * settings.area_km2.units
  (fallen * settings.runoff_share.units + 500) / 1_000
}

pub fn Forecast.hour_at(self, position: Int) -> Hour { @start.plus(position) }

// The current hour and those that follow it, up to `most` hours in all.
pub fn Forecast.ahead(self, most: Size?) -> Span {
  Span { from: @now, until: min(@now + (most else @river.hours), @river.hours) }
}

// No journey is so long that the forecast starts too late for it, or ends too soon.
pub proof fn covers_every_journey(forecast: Forecast, from: Int, to: Int) {
  require 0 <= from < forecast.timelines.size, 0 <= to < forecast.timelines.size
  claim if forecast.river.journey(from, to) is some(hours) {
    hours <= forecast.now and forecast.now + hours < forecast.river.hours
  }

  journey_is_on_way_to_outlet(forecast, from, to)
}

proof fn journey_is_on_way_to_outlet(forecast: Forecast, from: Int, to: Int) {
  require 0 <= from < forecast.timelines.size, 0 <= to < forecast.timelines.size
  claim if forecast.river.journey(from, to) is some(hours) {
    hours == forecast.network.hours_to_outlet[from] - forecast.network.hours_to_outlet[to]
  }

  decreases forecast.timelines.size - from

  if forecast.river.stretches[from].link is some(link) {
    journey_is_on_way_to_outlet(forecast, link.to, to)
  }
}
