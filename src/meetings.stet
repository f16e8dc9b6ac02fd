// Finds where and when surges from separate tributaries arrive together.
import ./forecast { Forecast }
import ./hours { Span }
import ./routing { Volume }
import ./sources { Origin }

// In each of these hours, surges from two or more tributaries reach the place.
pub data Meeting { place: Size, span: Span }

// A catchment that flows straight into another.
data Tributary { place: Size, travel_hours: Int, threshold: Volume }

// Gives every meeting from now on, soonest first.
pub fn find_all(forecast: Forecast) -> List<Meeting> {
  var found = List<Meeting>()
  for place in 0..forecast.timelines.size {
    joining = tributaries(forecast, place)
    together = forecast.ahead()
      .hours()
      .filter(hour => joining.count(each => each.surges(forecast, hour)) >= 2)
    for span in hours.spans(together) { found.push(Meeting { place, span }) }
  }

  found.sorted_by(meeting => (meeting.span.from, forecast.network.catchments[meeting.place].id))
}

fn tributaries(forecast: Forecast, below: Size) -> List<Tributary> {
  var found = List<Tributary>()
  for place, link in forecast.network.links[..below] {
    if link is some(next) and next.to == below {
      threshold = forecast.network.catchments[place].settings.surge_above_m3_per_hour
      found.push(Tributary { place, travel_hours: next.hours, threshold })
    }
  }

  found
}

fn Tributary.delivers(self, forecast: Forecast, hour: Int) -> Volume {
  forecast.river.stretches[@place].outflow[hour - @travel_hours]
}

fn Tributary.surges(self, forecast: Forecast, hour: Int) -> Bool {
  @delivers(forecast, hour) > @threshold
}

// All that one tributary brings during a meeting, and where it fell.
pub data Surge { place: Size, m3: Volume, origins: List<Origin> }

pub fn surges_in(forecast: Forecast, meeting: Meeting) -> List<Surge> {
  during = meeting.span.hours()
  branches = branches_into(forecast, meeting.place)
  by_branch = sources.sources_of(forecast.river, meeting.place, :inflow, during)
    .group_by(origin => branches[origin.place])

  tributaries(forecast, meeting.place)
    .filter(each => during.any(hour => each.surges(forecast, hour)))
    .map(each => Surge {
      place: each.place,
      m3: during.sum(hour => each.delivers(forecast, hour)),
      origins: by_branch.get(each.place) else panic("a tributary is in its own branch"),
    })
}

// For each catchment above a place, gives the tributary by which its water gets there.
fn branches_into(forecast: Forecast, below: Size) -> List<Size?> {
  var branches: List<Size?> = List.filled(forecast.timelines.size, none)
  for place in reverse 0..below {
    link = forecast.network.links[place] else continue
    branches[place] = if link.to == below { place } else { branches[link.to] }
  }

  branches
}
