// Finds where and when surges from separate tributaries arrive together.
import ./forecast { Forecast }
import ./hours { Span, is_rising }
import ./routing { Volume }
import ./sources { Origin, branch_of }

// In each of these hours, surges from two or more tributaries reach the place.
pub data Meeting { place: Size, span: Span }

// A catchment that flows straight into another.
data Tributary { place: Size, travel_hours: Int, threshold: Volume }

// The catchment `from` flows straight into `place`, and what it brings in that hour is a surge.
pub spec fn brings_surge(forecast: Forecast, from: Int, place: Int, hour: Int) -> Bool {
  forecast.river.stretches.get(from) is some(stretch)
    and stretch.delivery(place, hour)
      > forecast.network.catchments[from].settings.surge_above_m3_per_hour
}

pub spec fn surges_meet(forecast: Forecast, place: Int, hour: Int) -> Bool {
  forecast.now <= hour < forecast.river.hours
    and range_list(0, place).count(from => brings_surge(forecast, from, place, hour)) >= 2
}

// Surges meet in each of its hours, and not in the hour before or the hour after.
pub spec fn Meeting.is_real(self, forecast: Forecast) -> Bool {
  @place < forecast.timelines.size
    and @span.from < @span.until
    and (every hour in @span.from..@span.until { surges_meet(forecast, @place, hour) })
    and not surges_meet(forecast, @place, @span.from - 1)
    and not surges_meet(forecast, @place, @span.until)
}

pub spec fn has_every_meeting(found: [Meeting], forecast: Forecast, place: Int) -> Bool {
  every hour in forecast.now..forecast.river.hours {
    if surges_meet(forecast, place, hour) {
      any meeting in found {
        meeting.place == place and meeting.span.from <= hour < meeting.span.until
      }
    }
  }
}

// Gives every meeting from now on, soonest first.
pub fn find_all(forecast: Forecast) -> List<Meeting> {
  claim every meeting in result { meeting.is_real(forecast) }
  claim every place in 0..forecast.timelines.size { has_every_meeting(result, forecast, place) }
  claim every later, meeting in result {
    every earlier in result[..later] { earlier.span.from <= meeting.span.from }
  }

  var found = List<Meeting>()
  for place in 0..forecast.timelines.size {
    invariant every done in 0..place { has_every_meeting(found, forecast, done) }

    found.append(find_at(forecast, place))
  }

  found.sorted_by(meeting => (meeting.span.from, forecast.network.catchments[meeting.place].id))
}

fn find_at(forecast: Forecast, place: Size) -> List<Meeting> {
  require place < forecast.timelines.size
  claim every meeting in result { meeting.is_real(forecast) }
  claim has_every_meeting(result, forecast, place)

  hours.spans(meeting_hours(forecast, place)).map(span => Meeting { place, span })
}

fn meeting_hours(forecast: Forecast, place: Size) -> List<Int> {
  require place < forecast.timelines.size
  claim is_rising(result)
  claim every hour in result { surges_meet(forecast, place, hour) }
  claim every hour in forecast.now..forecast.river.hours {
    if surges_meet(forecast, place, hour) { result.has(hour) }
  }

  joining = tributaries(forecast, place)
  var together = List<Int>()
  for hour in forecast.now..forecast.river.hours {
    var surging = 0
    for at, tributary in joining {
      invariant surging
        == joining[..at].count(each => brings_surge(forecast, each.place, place, hour))

      if tributary.surges(forecast, hour) { surging += 1 }
    }

    if surging >= 2 { together.push(hour) }
  }

  together
}

fn tributaries(forecast: Forecast, below: Size) -> List<Tributary> {
  require below < forecast.timelines.size
  claim every each in result { each.joins(forecast, below) }
  claim every hour in 0..forecast.river.hours {
    result.count(each => brings_surge(forecast, each.place, below, hour))
      == range_list(0, below).count(from => brings_surge(forecast, from, below, hour))
  }

  var found = List<Tributary>()
  for place, link in forecast.network.links[..below] {
    invariant every hour in 0..forecast.river.hours {
      found.count(each => brings_surge(forecast, each.place, below, hour))
        == range_list(0, place).count(from => brings_surge(forecast, from, below, hour))
    }

    if link is some(next) and next.to == below {
      threshold = forecast.network.catchments[place].settings.surge_above_m3_per_hour
      found.push(Tributary { place, travel_hours: next.hours, threshold })
    }
  }

  found
}

spec fn Tributary.joins(self, forecast: Forecast, below: Int) -> Bool {
  forecast.network.links.get(@place) is some(some(link))
    and link.to == below
    and link.hours == @travel_hours
    and @threshold == forecast.network.catchments[@place].settings.surge_above_m3_per_hour
}

fn Tributary.delivers(self, forecast: Forecast, hour: Int) -> Volume {
  forecast.river.stretches[@place].outflow[hour - @travel_hours]
}

fn Tributary.surges(self, forecast: Forecast, hour: Int) -> Bool {
  @delivers(forecast, hour) > @threshold
}

// All that one tributary brings during a meeting, and where it began.
pub data Surge { place: Size, m3: Volume, origins: List<Origin> }

// It's all that its tributary brings to `place` in those hours. Its origins are all in that
// tributary's branch, and add up to it.
pub spec fn Surge.adds_up(self, forecast: Forecast, place: Int, during: [Int]) -> Bool {
  @place < forecast.timelines.size
    and @m3 == during.sum(hour => forecast.river.stretches[@place].delivery(place, hour))
    and @m3 == @origins.sum(origin => origin.m3)
    and every origin in @origins { branch_of(forecast.river, origin.place, place) == @place }
}

pub fn surges_in(forecast: Forecast, meeting: Meeting) -> List<Surge> {
  claim every surge in result {
    surge.adds_up(forecast, meeting.place, range_list(meeting.span.from, meeting.span.until))
  }

  during = meeting.span.hours()
  branches = branches_into(forecast, meeting.place)
  origins = sources.sources_of(forecast.river, meeting.place, :inflow, during)
  by_branch = origins.group_by(origin => branches[origin.place])

  var surges = List<Surge>()
  for tributary in tributaries(forecast, meeting.place) {
    invariant every surge in surges { surge.adds_up(forecast, meeting.place, during) }

    if not during.any(hour => tributary.surges(forecast, hour)) { continue }
    branch = by_branch.get(tributary.place) else panic("a tributary is in its own branch")
    prove branch == origins.filter(origin => branches[origin.place] == tributary.place)
    prove branch.sum(origin => origin.m3)
      == sources.by_way_of(origins, forecast.river, tributary.place, meeting.place)
    surges.push(Surge {
      place: tributary.place,
      m3: during.sum(hour => tributary.delivers(forecast, hour)),
      origins: branch,
    })
  }

  surges
}

// For each catchment above a place, gives the tributary by which its water gets there.
fn branches_into(forecast: Forecast, below: Size) -> List<Size?> {
  claim result.size == forecast.timelines.size
  claim every from, branch in result { branch == branch_of(forecast.river, from, below) }

  var branches: List<Size?> = List.filled(forecast.timelines.size, none)
  for place in reverse 0..below {
    invariant every from, branch in branches {
      branch == if from < place { none } else { branch_of(forecast.river, from, below) }
    }

    link = forecast.network.links[place] else continue
    branches[place] = if link.to == below { place } else { branches[link.to] }
  }

  branches
}
