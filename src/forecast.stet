// The river as it follows from all that's been observed, from some days ago until the last of the
// rain that has fallen has left it. It's worked out afresh for each request, so a late reading or
// a correction counts at once.
import ./hours { Hour, Span }
import ./network { Network, Rain, Settings }
import ./routing { River, Supply, Volume }

// After this long a reservoir's figure is ignored, which counts the reservoir as full.
pub const figure_lifetime_hours = 7 * 24

// What's been reported for one catchment, in any order. A reading goes by the hour that it ends
// at, and that's also the hour in which its runoff enters the river.
pub data Observed { rain: List<(Hour, Rain)> = [], space: List<(Hour, Volume)> = [] }

// One catchment's observations, for each of the forecast's hours.
pub data Timeline { rain: List<Rain?>, space: List<Volume?> }

// Its hours are counted from `start`, and its lists are in the network's order.
pub type Forecast {
  pub readonly network: Network,
  pub readonly start: Hour,
  pub readonly now: Size,
  pub readonly timelines: List<Timeline>,
  pub readonly river: River,
}
  claim @river.stretches.size == @network.links.size and @timelines.size == @network.links.size

  // It reaches back to all the rain that's still on its way, and forward until that has arrived.
  claim @network.longest_journey <= @now and @now + @network.longest_journey < @river.hours

  claim every timeline in @timelines {
    timeline.rain.size == @river.hours and timeline.space.size == @river.hours
  }

  claim every place, stretch in @river.stretches { stretch.link == @network.links[place] }

// Rain from before this hour had left the river, or was stored, before the oldest figure that still
// counts. So starting with an empty river changes no flow from now on.
pub fn first_hour(network: Network, now: Hour) -> Hour {
  now.plus(-(figure_lifetime_hours + network.longest_journey))
}

// `observed` is by catchment id. A missing reading adds no water, so each flow is a lower bound.
pub fn Forecast.of(take network: Network, observed: Map<Int, Observed>, now: Hour) -> Forecast {
  start = first_hour(network, now)
  past = now.since(start)
  hours = past + network.longest_journey + 1

  var timelines = List<Timeline>(), supplies = List<Supply>()
  for place, catchment in network.catchments {
    invariant timelines.size == place and supplies.size == place
    invariant every timeline in timelines {
      timeline.rain.size == hours and timeline.space.size == hours
    }

    invariant every done, supply in supplies { supply.link == network.links[done] }

    var timeline = Timeline { rain: List.filled(hours, none), space: List.filled(hours, none) }
    if observed.get(catchment.id) is some(reports) {
      for (hour, rain) in reports.rain {
        if 0 <= hour.since(start) <= past { timeline.rain[hour.since(start)] = rain }
      }

      for (hour, space) in reports.space {
        if 0 <= now.since(hour) <= figure_lifetime_hours {
          timeline.space[hour.since(start)] = space
        }
      }
    }

    supplies.push(Supply {
      link: network.links[place],
      runoff: timeline.rain.map(reading => if reading is some(rain) {
        runoff(rain, catchment.settings)
      } else {
        0
      }),
      space: timeline.space,
    })

    timelines.push(timeline)
  }

  Forecast { network, start, now: past, timelines, river: routing.route(supplies, hours) }
}

// A tenth of a millimeter on a hundredth of a square kilometer is one cubic meter. This is the only
// place where water is rounded, which is to the nearest cubic meter.
fn runoff(rain: Rain, settings: Settings) -> Volume {
  spec liters = rain.units * settings.area_km2.units * settings.runoff_share.units
  claim result * 1_000 - 500 <= liters < result * 1_000 + 500

  fallen = rain.units * settings.area_km2.units
  (fallen * settings.runoff_share.units + 500) / 1_000
}

pub fn Forecast.hour_at(self, position: Int) -> Hour { @start.plus(position) }

// The current hour, and all that follow it.
pub fn Forecast.ahead(self) -> Span { Span { from: @now, until: @river.hours } }

// No journey is so long that the forecast starts too late for it, or ends too soon.
pub proof fn covers_every_journey(forecast: Forecast, from: Int, to: Int) {
  require 0 <= from < forecast.timelines.size, 0 <= to < forecast.timelines.size
  claim if forecast.river.journey(from, to) is some(hours) {
    hours <= forecast.now and forecast.now + hours < forecast.river.hours
  }

  journey_is_on_way_to_outlet(forecast, from, to)
}

proof fn journey_is_on_way_to_outlet(forecast: Forecast, from: Int, to: Int) {
  require 0 <= from < forecast.timelines.size, 0 <= to < forecast.timelines.size
  claim if forecast.river.journey(from, to) is some(hours) {
    hours == forecast.network.hours_to_outlet[from] - forecast.network.hours_to_outlet[to]
  }

  decreases forecast.timelines.size - from

  if forecast.river.stretches[from].link is some(link) {
    journey_is_on_way_to_outlet(forecast, link.to, to)
  }
}
