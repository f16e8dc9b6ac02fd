// Forecasts for the river as a whole, which everyone who's signed in may read.
import error
import json { Json }
import server/http { SignedIn }
import server/verbs { Verbs }
import ./forecast { Forecast }
import ./gaps { awaits_a_reading }
import ./hours { Hour }
import ./meetings { Meeting }
import ./routing { Volume }
import ./snapshot
import ./views { Flow, MissingReadings, Named, Source, position }

pub fn add_routes(edit router: http.Router<Text>) {
  router.read("GET /water-balance", show_balance)
  router.read("GET /missing-readings", list_missing)
  router.read("GET /meetings", list_meetings)
}

data When is http.Query { at: Hour? = none }

data WaterBalance is Json {
  since: Hour,
  at: Hour,
  runoff_m3: Int,
  carried_over_m3: Int,  // The part of the runoff that was already traveling at `since`.
  released_m3: Int,
  stored_m3: Int,  // What reservoirs kept less what they released, so it may be negative.
  traveling_m3: Int,
  discharged_m3: Int,
}

fn show_balance(_: SignedIn<Text>, request: http.Request, when: When) -> WaterBalance {
  snapshot.report(
    request,
    :from_a_week_ago,
    _ => (),
    (forecast, _) => water_balance(forecast, when.at),
  )
}

const balance_hours = 7 * 24

// Accounts for the water that has been in the river in the last week. By default it's at the end of
// the current hour, when the latest readings have entered the river.
fn water_balance(forecast: Forecast, wanted: Hour?) -> WaterBalance {
  // One that looks back less far could miss a reservoir's figure, and call stored water discharged.
  require forecast.period is :from_a_week_ago
  claim if succeeds {
    result.runoff_m3 == result.stored_m3 + result.traveling_m3 + result.discharged_m3
  }

  claim if succeeds {
    position(forecast, result.since) == forecast.now - 168
      and if wanted is some(hour) {
        result.at == hour
      } else {
        position(forecast, result.at) == forecast.now + 1
      }
  }

  claim if succeeds {
    from = position(forecast, result.since)
    until = min(position(forecast, result.at), forecast.river.hours)
    stretches = forecast.river.stretches
    result.carried_over_m3 == stretches.sum(stretch => stretch.traveling_after(from))
      and result.traveling_m3 == stretches.sum(stretch => stretch.traveling_after(until))
      and result.released_m3
        == stretches.sum(stretch => routing.total_before(stretch.release, until))
          - stretches.sum(stretch => routing.total_before(stretch.release, from))
      and result.stored_m3
        == stretches.sum(stretch => stretch.stored_after(until))
          - stretches.sum(stretch => stretch.stored_after(from))
      and result.discharged_m3
        == stretches.sum(stretch => stretch.discharged_after(until))
          - stretches.sum(stretch => stretch.discharged_after(from))
      and result.runoff_m3 - result.carried_over_m3
        == stretches.sum(stretch => routing.total_before(stretch.runoff, until))
          - stretches.sum(stretch => routing.total_before(stretch.runoff, from))
  }

  claim fails == (wanted is some(hour) and position(forecast, hour) < forecast.now)

  at = wanted else forecast.hour_at(forecast.now + 1)
  hours = at.since(forecast.start)
  if hours < forecast.now {
    fail error.bad_request("that hour is over", code: "past_hour")
  }

  since = forecast.now - balance_hours
  opening = forecast.river.balance_after(since)

  // Nothing moves after the forecast's last hour.
  closing = forecast.river.balance_after(min(hours, forecast.river.hours))
  WaterBalance {
    since: forecast.hour_at(since),
    at,
    runoff_m3: opening.traveling + closing.runoff - opening.runoff,
    carried_over_m3: opening.traveling,
    released_m3: closing.released - opening.released,
    stored_m3: closing.stored - opening.stored,
    traveling_m3: closing.traveling,
    discharged_m3: closing.discharged - opening.discharged,
  }
}

data Missing is Json { as_of: Hour, missing_readings: List<MissingReadings> }

fn list_missing(_: SignedIn<Text>, request: http.Request) -> Missing {
  snapshot.report(
    request,
    :from_now,
    _ => (),
    (forecast, _) => Missing {
      as_of: forecast.hour_at(forecast.now),
      missing_readings: views.missing_readings(forecast, gaps.all_gaps(forecast)),
    },
  )
}

// A meeting may list every catchment, so a page of them is short.
type PageSize = Int where 1 <= it <= 50
data WhichMeetings is http.Query { catchment_id: Int? = none, skip: Size = 0, limit: PageSize = 20 }

data ShownSurge is Json { tributary: Named, m3: Volume, fed_by: List<Source> }

data ShownMeeting is Json {
  catchment: Named,
  from: Hour,
  until: Hour,
  is_incomplete: Bool,
  peak_inflow: Flow,
  surges: List<ShownSurge>,
}

// If it's incomplete, there may be meetings that it doesn't know of.
data Meetings is Json { as_of: Hour, is_incomplete: Bool, total: Int, items: List<ShownMeeting> }

fn list_meetings(_: SignedIn<Text>, request: http.Request, which: WhichMeetings) -> Meetings {
  snapshot.report(request, :from_now, _ => (), (forecast, _) => page_of_meetings(forecast, which))
}

fn page_of_meetings(forecast: Forecast, which: WhichMeetings) -> Meetings {
  claim if succeeds and which.catchment_id is none {
    result.is_incomplete
      == any place in 0..forecast.timelines.size { awaits_a_reading(forecast, place) }
  }

  var found = meetings.find_all(forecast)
  missing = if which.catchment_id is some(id) {
    place = error.found(forecast.network.place_of(id))
    found.retain(meeting => meeting.place == place)
    gaps.gaps_above(forecast, place)
  } else {
    gaps.all_gaps(forecast)
  }

  page = found[min(which.skip, found.size)..].first_items(which.limit)
  Meetings {
    as_of: forecast.hour_at(forecast.now),
    is_incomplete: not missing.is_empty(),
    total: found.size,
    items: page.map(meeting => show_meeting(forecast, meeting)),
  }
}

fn show_meeting(forecast: Forecast, meeting: Meeting) -> ShownMeeting {
  require meeting.place < forecast.timelines.size
  claim result.catchment.id == forecast.network.catchments[meeting.place].id
  claim position(forecast, result.from) == meeting.span.from
  claim position(forecast, result.until) == meeting.span.until
  claim result.is_incomplete == awaits_a_reading(forecast, meeting.place)

  // Surges meet above the catchment's reservoir.
  spec arriving = forecast.river.stretches[meeting.place].inflow
  claim result.peak_inflow.is_peak_of(forecast, arriving, meeting.span.from, meeting.span.until)
  claim every surge in result.surges { surge.fed_by.sum(source => source.m3) == surge.m3 }

  surges = meetings.surges_in(forecast, meeting).map(surge => ShownSurge {
    tributary: views.catchment(forecast, surge.place),
    m3: surge.m3,
    fed_by: views.ranked(forecast, surge.origins),
  })

  ShownMeeting {
    catchment: views.catchment(forecast, meeting.place),
    from: forecast.hour_at(meeting.span.from),
    until: forecast.hour_at(meeting.span.until),
    is_incomplete: not gaps.gaps_above(forecast, meeting.place).is_empty(),
    peak_inflow: views.peak(forecast, forecast.river.stretches[meeting.place].inflow, meeting.span),
    surges: surges.sorted_by(surge => (-surge.m3, surge.tributary.id)),
  }
}
