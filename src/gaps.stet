// Finds the missing readings that the forecast for a place depends on.
import ./forecast { Forecast }
import ./routing { Stretch, Volume, free_space }

part proofs/gaps

// The hours for which one catchment has no reading.
pub data Gap { place: Size, hours: List<Int> }

pub spec fn is_missing(forecast: Forecast, place: Int, hour: Int) -> Bool {
  not (forecast.timelines.get(place) is some(timeline) and timeline.rain.get(hour) is some(some(_)))
}

// The rain of that reading would pass `place` now or later, if no reservoir kept it.
pub spec fn is_on_its_way(forecast: Forecast, from: Int, hour: Int, place: Int) -> Bool {
  hour <= forecast.now
    and forecast.river.journey(from, place) is some(journey)
    and hour + journey >= forecast.now
}

// The hour of the latest figure at or before `hour`, if that left any space to use up. After a
// figure of 0 it's the hour of the first release, and if there's been none it's `hour` itself.
pub spec fn filling_since(figures: [Volume?], release: [Volume], hour: Int) -> Int {
  claim result <= hour

  if not (0 <= hour < figures.size and hour < release.size) { return hour }
  latest = figures[..hour + 1].find_last_where(figure => figure is not none) else 0
  if figures[latest] is some(space) and space > 0 { return latest }
  hours_full = release[latest..hour].find_where(m3 => m3 > 0) else return hour
  latest + hours_full
}

// The first hour whose inflow at `from` can change what passes `place` from now on, or none if its
// water doesn't go there. Each link on the way adds its travel time, and each reservoir with space
// goes back to when it got that. `nothing_else_matters` shows that this is far enough.
pub spec fn needed_from(forecast: Forecast, from: Int, place: Int) -> Int? {
  // It goes back at least the whole journey, for just the catchments that have one.
  claim if result is some(first) {
    forecast.river.journey(from, place) is some(journey) and first + journey <= forecast.now
  }

  claim if result is none and 0 <= from < forecast.timelines.size {
    forecast.river.journey(from, place) is none
  }

  decreases forecast.timelines.size - from

  timeline = forecast.timelines.get(from) else return none
  stretch = forecast.river.stretches[from]
  if from == place {
    return filling_since(timeline.space, stretch.release, forecast.now)
  }

  link = stretch.link else return none
  below = needed_from(forecast, link.to, place) else return none
  filling_since(timeline.space, stretch.release, below - link.hours)
}

// This is the rule for which missing readings count. That reading is due, the forecast for `place`
// depends on it, and it hasn't been reported.
pub spec fn is_awaited(forecast: Forecast, from: Int, hour: Int, place: Int) -> Bool {
  needed_from(forecast, from, place) is some(first)
    and first <= hour <= forecast.now
    and is_missing(forecast, from, hour)
}

pub spec fn awaits_a_reading(forecast: Forecast, place: Int) -> Bool {
  any from in 0..forecast.timelines.size {
    any hour in 0..=forecast.now { is_awaited(forecast, from, hour, place) }
  }
}

// The gaps have every reading that the place awaits, and no other. None of them is empty.
pub spec fn lists_awaited(forecast: Forecast, gaps: [Gap], place: Int) -> Bool {
  (every from in 0..forecast.timelines.size {
    every hour in 0..=forecast.now {
      if is_awaited(forecast, from, hour, place) {
        any gap in gaps { gap.place == from and gap.hours.has(hour) }
      }
    }
  })
    and every gap in gaps {
      not gap.hours.is_empty()
        and every hour in gap.hours { 0 <= hour and is_awaited(forecast, gap.place, hour, place) }
    }
}

// Lists the gaps at `place` and upstream of it, whose rain could still be on its way there, or
// could have used up the space of a reservoir on the way.
pub fn gaps_above(forecast: Forecast, place: Size) -> List<Gap> {
  require place < forecast.timelines.size
  claim lists_awaited(forecast, result, place)
  claim result.is_empty() == not awaits_a_reading(forecast, place)

  first_hours = first_hours_needed(forecast, place)
  var gaps = List<Gap>()
  for from, needed in first_hours {
    first = needed else continue
    hours = missing_hours(forecast, from, first)
    if not hours.is_empty() { gaps.push(Gap { place: from, hours }) }
  }

  gaps
}

fn missing_hours(forecast: Forecast, place: Size, first: Int) -> List<Int> {
  claim every hour in result { hour <= forecast.now and is_missing(forecast, place, hour) }
  claim every hour in result { 0 <= hour and first <= hour }
  claim every hour in first..=forecast.now {
    if is_missing(forecast, place, hour) { result.has(hour) }
  }

  rain = forecast.timelines[place].rain
  var hours = List<Int>()
  for hour in first..forecast.now + 1 {
    if rain[hour] is none { hours.push(hour) }
  }

  hours
}

// For each catchment, gives the first hour whose inflow can change what passes `place` from now on.
// That's none if its water doesn't go there.
fn first_hours_needed(forecast: Forecast, place: Size) -> List<Int?> {
  require place < forecast.timelines.size
  claim result.size == forecast.timelines.size
  claim every from, first in result { first == needed_from(forecast, from, place) }

  var first_hours: List<Int?> = List.filled(forecast.timelines.size, none)
  first_hours[place] = known_since(
    forecast.timelines[place].space,
    forecast.river.stretches[place].release,
    forecast.now,
  )
  for from in reverse 0..place {
    invariant every left in 0..from { first_hours[left] is none }

    stretch = forecast.river.stretches[from]
    if stretch.link is some(link) and first_hours[link.to] is some(below) {
      first_hours[from] =
        known_since(forecast.timelines[from].space, stretch.release, below - link.hours)
    }
  }

  first_hours
}

// What leaves a reservoir in an hour depends on all that has come in since its last figure. If that
// said that it was full, it stayed so until its first release.
fn known_since(figures: [Volume?], release: [Volume], hour: Size) -> Int {
  proved require release.size == figures.size
  claim result <= hour
  claim result == filling_since(figures, release, hour)

  latest = figures[..hour + 1].find_last_where(figure => figure is not none) else 0
  if figures[latest] is some(space) and space > 0 { return latest }
  hours_full = release[latest..hour].find_where(m3 => m3 > 0) else return hour
  latest + hours_full
}

// The gaps that any place's forecast depends on. An outlet's include those of each place above it.
pub fn all_gaps(forecast: Forecast) -> List<Gap> {
  claim result.is_empty()
    == every place in 0..forecast.timelines.size { not awaits_a_reading(forecast, place) }

  var gaps = List<Gap>()
  for place, link in forecast.network.links {
    invariant gaps.is_empty() == every done in 0..place {
      forecast.network.links[done] is not none or not awaits_a_reading(forecast, done)
    }

    if link is none { gaps.append(gaps_above(forecast, place)) }
  }

  prove if gaps.is_empty() {
    every place in 0..forecast.timelines.size { not awaits_a_reading(forecast, place) }
  } by {
    outlets_await_everything(forecast, 0)
  }

  gaps
}

// ## What a missing reading could change

// `fuller` is what the forecast becomes if some of its missing readings turn up, whatever they say.
pub spec fn fills_in(fuller: Forecast, forecast: Forecast) -> Bool {
  has_same_river(fuller, forecast) and every place, timeline in forecast.timelines {
    every hour, reading in timeline.rain {
      reading is none or fuller.timelines[place].rain[hour] == reading
    }
  }
}

// The two differ only in their rain.
pub spec fn has_same_river(a: Forecast, b: Forecast) -> Bool {
  a.network == b.network
    and a.now == b.now
    and a.river.hours == b.river.hours
    and every place, timeline in a.timelines {
      timeline.space == b.timelines[place].space
        and a.river.stretches[place].release == b.river.stretches[place].release
    }
}

// Each flow is a lower bound: a reading that turns up never lowers it.
pub proof fn missing_rain_only_adds(forecast: Forecast, fuller: Forecast, place: Int) {
  require 0 <= place < forecast.timelines.size, fills_in(fuller, forecast)
  claim flows_no_higher(forecast, fuller, place)

  less_rain_means_less_flow(forecast, fuller, place)
}

// If a place awaits no reading, then no missing reading, however old, could change its flow.
pub proof fn nothing_else_matters(forecast: Forecast, fuller: Forecast, place: Int) {
  require 0 <= place < forecast.timelines.size, fills_in(fuller, forecast)
  require not awaits_a_reading(forecast, place)
  claim every hour in forecast.now..forecast.river.hours {
    fuller.river.stretches[place].outflow[hour] == forecast.river.stretches[place].outflow[hour]
  }

  missing_rain_only_adds(forecast, fuller, place)
  prove every from in 0..forecast.timelines.size {
    needed_from(fuller, from, place) == needed_from(forecast, from, place)
  }

  less_rain_means_less_flow(fuller, forecast, place)
}

// Some reservoir on the way, counting both ends, has a figure that gives it space, or a release
// whose space carries into the next hour.
spec fn passes_space(forecast: Forecast, from: Int, place: Int) -> Bool {
  decreases forecast.timelines.size - from

  timeline = forecast.timelines.get(from) else return false
  if timeline.space.any(figure => figure is some(m3) and m3 > 0) { return true }
  stretch = forecast.river.stretches[from]
  if any hour, m3 in stretch.release { m3 > 0 and timeline.space.get(hour + 1) is some(none) } {
    return true
  }

  link = stretch.link else return false
  from != place and passes_space(forecast, link.to, place)
}

// A reading whose rain has gone by is only awaited if there was some space for it to use up.
pub proof fn only_space_prolongs_a_gap(forecast: Forecast, from: Int, place: Int) {
  claim if needed_from(forecast, from, place) is some(first) {
    is_on_its_way(forecast, from, first, place) or passes_space(forecast, from, place)
  }

  decreases forecast.timelines.size - from

  if forecast.river.stretches.get(from) is some(stretch) and stretch.link is some(link) {
    only_space_prolongs_a_gap(forecast, link.to, place)
  }
}

pub spec fn flows_no_higher(low: Forecast, high: Forecast, place: Int) -> Bool {
  every hour in low.now..low.river.hours {
    low.river.stretches[place].outflow[hour] <= high.river.stretches[place].outflow[hour]
  }
}
