// What district officers are shown about their towns.
import error
import format
import json { Json }
import server/db
import server/http { MaybeStaff }
import server/verbs { Verbs }
import ./access
import ./forecast { Forecast }
import ./gaps
import ./hours { Hour, Span }
import ./outlook { Outlook, Status, are_hours_over, lacks_a_reading, will_pass, will_stand }
import ./replies { Paging }
import ./routing { Volume }
import ./snapshot
import ./sources
import ./towns { ShownTown, Town }
import ./views { Flow, MissingReadings, Source, position }

pub fn add_routes(edit router: http.Router<Text>) {
  router.read("GET /outlook", list_outlooks)
  router.read("GET /towns/:id/outlook", show_outlook)
}

data Spell is Json { from: Hour, until: Hour, peak: Flow }

data Summary is Json {
  town: ShownTown,
  status: Status,
  is_incomplete: Bool,
  peak: Flow,
  over_level: List<Spell>,
}

data Overview is Json { as_of: Hour, items: List<Summary>, next: Text? }

fn list_outlooks(user: MaybeStaff<Text>, request: http.Request, paging: Paging) -> Overview {
  snapshot.report(
    request,
    tx => tx.page<Town>(access.visible_towns(user), "id", paging.page()),
    overview,
  )
}

fn overview(forecast: Forecast, page: db.Page<Town>) -> Overview {
  items = page.items.map(town => summarize(forecast, town, place_of(forecast, town)).0)
  Overview { as_of: forecast.hour_at(forecast.now), items, next: page.next }
}

data Detail is Json {
  as_of: Hour,
  summary: format.Flat<Summary>,
  contributors: List<Source>,
  missing_readings: List<MissingReadings>,
  flow: List<Flow>,
}

fn show_outlook(user: MaybeStaff<Text>, request: http.Request, id: Int) -> Detail {
  snapshot.report(request, tx => error.found(tx.find<Town>(access.visible_towns(user), id)), detail)
}

fn detail(forecast: Forecast, town: Town) -> Detail {
  claim views.is_coming_flow(result.flow, forecast, place_of(forecast, town))

  place = place_of(forecast, town)
  (summary, assessed) = summarize(forecast, town, place)
  Detail {
    as_of: forecast.hour_at(forecast.now),
    summary: format.Flat { value: summary },
    contributors: contributors(forecast, place, assessed),
    missing_readings: views.missing_readings(forecast, assessed.gaps),
    flow: views.coming_flow(forecast, place),
  }
}

// In a warning, what matters is the water of the hours over the level. Otherwise it's all that's
// still to come.
fn contributors(forecast: Forecast, place: Size, assessed: Outlook) -> List<Source> {
  ahead = forecast.ahead().hours()
  counted = if assessed.hours_over.is_empty() { ahead } else { assessed.hours_over }
  views.ranked(forecast, sources.sources_of(forecast.river, place, :outflow, counted))
}

fn place_of(forecast: Forecast, town: Town) -> Size {
  claim forecast.network.catchments[result].id == town.settings.catchment_id

  forecast.network.place_of(town.settings.catchment_id)
    else panic("a foreign key keeps each town's catchment")
}

// Both routes send this Summary as it is, so the claims are about what an officer reads.
fn summarize(forecast: Forecast, town: Town, place: Size) -> (Summary, Outlook) {
  require place < forecast.timelines.size
  proved require forecast.network.catchments[place].id == town.settings.catchment_id
  claim if lacks_a_reading(forecast, place) {
    result.0.is_incomplete and result.0.status is not :all_clear
  }

  claim (result.0.status is :warning) == will_pass(forecast, place, town.settings.level_m3_per_hour)
  claim (result.0.status is :all_clear)
    == (result.0.status is not :warning and not result.0.is_incomplete)
  claim if result.0.is_incomplete {
    any gap in result.1.gaps { gaps.is_real(forecast, gap, place) }
  }

  claim result.0.is_incomplete == gaps.awaits_a_reading(forecast, place)
  claim will_stand(result.0.status, forecast, place, town.settings.level_m3_per_hour)

  // A town is below its catchment's reservoir.
  spec passing = forecast.river.stretches[place].outflow
  claim result.0.peak.is_peak_of(forecast, passing, forecast.now, forecast.river.hours)
  claim are_spells(result.0.over_level, forecast, passing, town.settings.level_m3_per_hour)
  claim are_hours_over(result.1.hours_over, passing, forecast.now, town.settings.level_m3_per_hour)

  assessed = outlook.assess(forecast, place, town.settings.level_m3_per_hour)
  flow = forecast.river.stretches[place].outflow
  spans = hours.spans(assessed.hours_over)
  prove every span in spans { forecast.now <= span.from and span.until <= flow.size } by {
    prove assessed.hours_over.has(span.from) and assessed.hours_over.has(span.until - 1)
  }

  summary = Summary {
    town: town.shown(),
    status: assessed.status,
    is_incomplete: not assessed.gaps.is_empty(),
    peak: views.peak(forecast, flow, forecast.ahead()),
    over_level: spells_of(forecast, flow, spans),
  }

  (summary, assessed)
}

fn spells_of(forecast: Forecast, flow: [Volume], spans: [Span]) -> List<Spell> {
  claim result.size == spans.size
  claim every at, spell in result {
    position(forecast, spell.from) == spans[at].from
      and position(forecast, spell.until) == spans[at].until
      and spell.peak.is_peak_of(forecast, flow, spans[at].from, spans[at].until)
  }

  spans.map(span => Spell {
    from: forecast.hour_at(span.from),
    until: forecast.hour_at(span.until),
    peak: views.peak(forecast, flow, span),
  })
}

// The spells have every hour to come that's over the level, and no other. They're in order, with a
// break between any two, and each has its own peak.
spec fn are_spells(spells: [Spell], forecast: Forecast, flow: [Volume], level: Int) -> Bool {
  (every spell in spells { spell.is_over(forecast, flow, level) })
    and (every later, spell in spells {
      every earlier in spells[..later] { earlier.until.number < spell.from.number }
    })
    and every hour in forecast.now..flow.size {
      flow[hour] <= level or any spell in spells {
        position(forecast, spell.from) <= hour < position(forecast, spell.until)
      }
    }
}

spec fn Spell.is_over(self, forecast: Forecast, flow: [Volume], level: Int) -> Bool {
  (from, until) = (position(forecast, @from), position(forecast, @until))
  forecast.now <= from
    and @peak.is_peak_of(forecast, flow, from, until)
    and every hour in from..until { flow[hour] > level }
}
