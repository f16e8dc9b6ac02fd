// What district officers are shown about their towns.
import error
import format
import json { Json }
import server/db
import server/http { MaybeStaff }
import server/verbs { Verbs }
import ./access
import ./forecast { Forecast }
import ./gaps
import ./hours { Hour }
import ./outlook { Outlook, Status, lacks_a_reading, will_pass, will_stand }
import ./replies { Paging }
import ./snapshot
import ./sources
import ./towns { ShownTown, Town }
import ./views { Flow, MissingReadings, Source }

pub fn add_routes(edit router: http.Router<Text>) {
  router.read("GET /outlook", list_outlooks)
  router.read("GET /towns/:id/outlook", show_outlook)
}

data Spell is Json { from: Hour, until: Hour, peak: Flow }

data Summary is Json {
  town: ShownTown,
  status: Status,
  is_incomplete: Bool,
  peak: Flow,
  over_level: List<Spell>,
}

data Overview is Json { as_of: Hour, items: List<Summary>, next: Text? }

fn list_outlooks(user: MaybeStaff<Text>, request: http.Request, paging: Paging) -> Overview {
  snapshot.report(
    request,
    tx => tx.page<Town>(access.visible_towns(user), "id", paging.page()),
    overview,
  )
}

fn overview(forecast: Forecast, page: db.Page<Town>) -> Overview {
  items = page.items.map(town => summarize(forecast, town, place_of(forecast, town)).0)
  Overview { as_of: forecast.hour_at(forecast.now), items, next: page.next }
}

data Detail is Json {
  as_of: Hour,
  summary: format.Flat<Summary>,
  contributors: List<Source>,
  missing_readings: List<MissingReadings>,
  flow: List<Flow>,
}

fn show_outlook(user: MaybeStaff<Text>, request: http.Request, id: Int) -> Detail {
  snapshot.report(request, tx => error.found(tx.find<Town>(access.visible_towns(user), id)), detail)
}

fn detail(forecast: Forecast, town: Town) -> Detail {
  place = place_of(forecast, town)
  (summary, assessed) = summarize(forecast, town, place)
  Detail {
    as_of: forecast.hour_at(forecast.now),
    summary: format.Flat { value: summary },
    contributors: contributors(forecast, place, assessed),
    missing_readings: views.missing_readings(forecast, assessed.gaps),
    flow: views.coming_flow(forecast, place),
  }
}

// In a warning, what matters is the water of the hours over the level. Otherwise it's all that's
// still to come.
fn contributors(forecast: Forecast, place: Size, assessed: Outlook) -> List<Source> {
  ahead = forecast.ahead().hours()
  counted = if assessed.hours_over.is_empty() { ahead } else { assessed.hours_over }
  views.ranked(forecast, sources.sources_of(forecast.river, place, :outflow, counted))
}

fn place_of(forecast: Forecast, town: Town) -> Size {
  claim forecast.network.catchments[result].id == town.settings.catchment_id

  forecast.network.place_of(town.settings.catchment_id)
    else panic("a foreign key keeps each town's catchment")
}

// Both routes send this Summary as it is, so the claims are about what an officer reads.
fn summarize(forecast: Forecast, town: Town, place: Size) -> (Summary, Outlook) {
  require place < forecast.timelines.size
  proved require forecast.network.catchments[place].id == town.settings.catchment_id
  claim if lacks_a_reading(forecast, place) {
    result.0.is_incomplete and result.0.status is not :all_clear
  }

  claim (result.0.status is :warning) == will_pass(forecast, place, town.settings.level_m3_per_hour)
  claim (result.0.status is :all_clear)
    == (result.0.status is not :warning and not result.0.is_incomplete)
  claim if result.0.is_incomplete {
    any gap in result.1.gaps { gaps.is_real(forecast, gap, place) }
  }

  claim result.0.is_incomplete == gaps.awaits_a_reading(forecast, place)
  claim will_stand(result.0.status, forecast, place, town.settings.level_m3_per_hour)

  assessed = outlook.assess(forecast, place, town.settings.level_m3_per_hour)
  flow = forecast.river.stretches[place].outflow
  summary = Summary {
    town: town.shown(),
    status: assessed.status,
    is_incomplete: not assessed.gaps.is_empty(),
    peak: views.peak(forecast, flow, forecast.ahead()),
    over_level: hours.spans(assessed.hours_over).map(span => Spell {
      from: forecast.hour_at(span.from),
      until: forecast.hour_at(span.until),
      peak: views.peak(forecast, flow, span),
    }),
  }

  (summary, assessed)
}
