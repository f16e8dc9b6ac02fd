// Finds the missing readings that the forecast for a place depends on.
import ./forecast { Forecast }
import ./routing { Volume }

// The hours for which one catchment has no reading.
pub data Gap { place: Size, hours: List<Int> }

pub spec fn is_missing(forecast: Forecast, place: Int, hour: Int) -> Bool {
  not (forecast.timelines.get(place) is some(timeline) and timeline.rain.get(hour) is some(some(_)))
}

// The rain of that reading would pass `place` now or later, if no reservoir kept it.
pub spec fn is_on_its_way(forecast: Forecast, from: Int, hour: Int, place: Int) -> Bool {
  hour <= forecast.now
    and forecast.river.journey(from, place) is some(journey)
    and hour + journey >= forecast.now
}

// Lists the gaps at `place` and upstream of it, whose rain could still be on its way there, or
// could have used up the space of a reservoir on the way.
pub fn gaps_above(forecast: Forecast, place: Size) -> List<Gap> {
  require place < forecast.timelines.size
  claim every from in 0..forecast.timelines.size {
    every hour in 0..=forecast.now {
      if is_on_its_way(forecast, from, hour, place) and is_missing(forecast, from, hour) {
        any gap in result { gap.place == from and gap.hours.has(hour) }
      }
    }
  }

  claim every gap in result { is_real(forecast, gap, place) }

  first_hours = first_hours_needed(forecast, place)
  var gaps = List<Gap>()
  for from, needed in first_hours {
    first = needed else continue
    hours = missing_hours(forecast, from, first)
    if not hours.is_empty() { gaps.push(Gap { place: from, hours }) }
  }

  gaps
}

// The gap is at or above `place`, and lists only readings that are due and missing.
pub spec fn is_real(forecast: Forecast, gap: Gap, place: Int) -> Bool {
  forecast.river.journey(gap.place, place) is not none
    and gap.hours.size > 0
    and every hour in gap.hours {
      hour <= forecast.now and is_missing(forecast, gap.place, hour)
    }
}

fn missing_hours(forecast: Forecast, place: Size, first: Int) -> List<Int> {
  claim every hour in result { hour <= forecast.now and is_missing(forecast, place, hour) }
  claim every hour in first..=forecast.now {
    if is_missing(forecast, place, hour) { result.has(hour) }
  }

  rain = forecast.timelines[place].rain
  var hours = List<Int>()
  for hour in first..forecast.now + 1 {
    if rain[hour] is none { hours.push(hour) }
  }

  hours
}

// For each catchment, gives the first hour whose inflow can change what passes `place` from now on.
// That's none if its water doesn't go there.
fn first_hours_needed(forecast: Forecast, place: Size) -> List<Int?> {
  require place < forecast.timelines.size
  claim result.size == forecast.timelines.size
  claim every from, first in result { covers_journey(forecast, from, place, first) }

  var first_hours: List<Int?> = List.filled(forecast.timelines.size, none)
  first_hours[place] = known_since(forecast.timelines[place].space, forecast.now)
  for from in reverse 0..place {
    invariant every left in 0..from { first_hours[left] is none }

    if forecast.river.stretches[from].link is some(link) and first_hours[link.to] is some(below) {
      first_hours[from] = known_since(forecast.timelines[from].space, below - link.hours)
    }
  }

  first_hours
}

spec fn covers_journey(forecast: Forecast, from: Int, place: Int, first: Int?) -> Bool {
  journey = forecast.river.journey(from, place) else return first is none
  first is some(hour) and hour + journey <= forecast.now
}

// What leaves a reservoir in an hour depends on all that has come in since its last figure.
fn known_since(figures: [Volume?], hour: Int) -> Int {
  claim result <= hour

  figures[..hour + 1].find_last_where(figure => figure is not none) else hour
}

// The gaps that any place's forecast depends on. An outlet's include those of each place above it.
pub fn all_gaps(forecast: Forecast) -> List<Gap> {
  var gaps = List<Gap>()
  for place, link in forecast.network.links {
    if link is none { gaps.append(gaps_above(forecast, place)) }
  }

  gaps
}
