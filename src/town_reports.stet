// What district officers are shown about their towns.
import error
import format
import json { Json }
import server/db
import server/http { MaybeStaff }
import server/verbs { Verbs }
import ./access
import ./forecast { Forecast }
import ./gaps
import ./hours { Hour }
import ./outlook { Outlook, Status, lacks_a_reading, over_level, will_pass, will_stand }
import ./replies { Paging }
import ./routing { Volume }
import ./snapshot
import ./sources
import ./towns { ShownTown, Town }
import ./views { Flow, MissingReadings, Source, position }

pub fn add_routes(edit router: http.Router<Text>) {
  router.read("GET /outlook", list_outlooks)
  router.read("GET /towns/:id/outlook", show_outlook)
}

data Spell is Json { from: Hour, until: Hour, peak: Flow }

data Summary is Json {
  town: ShownTown,
  status: Status,
  is_incomplete: Bool,
  peak: Flow,
  over_level: List<Spell>,
}

// It's about that town, and goes by the town's own catchment and level.
spec fn Summary.is_for(self, town: Town, forecast: Forecast) -> Bool {
  place = forecast.network.place_of(town.settings.catchment_id) else return false
  @town.id == town.id
    and @town.settings.value == town.settings
    and (@status is :warning) == will_pass(forecast, place, town.settings.level_m3_per_hour)
    and @is_incomplete == gaps.awaits_a_reading(forecast, place)
    and not (@is_incomplete and @status is :all_clear)
}

data Overview is Json { as_of: Hour, items: List<Summary>, next: Text? }

fn list_outlooks(user: MaybeStaff<Text>, request: http.Request, paging: Paging) -> Overview {
  snapshot.report(
    request,
    tx => tx.page<Town>(access.visible_towns(user), "id", paging.page()),
    overview,
  )
}

fn overview(forecast: Forecast, page: db.Page<Town>) -> Overview {
  claim result.items.size == page.items.size
  claim every at, summary in result.items { summary.is_for(page.items[at], forecast) }

  items = page.items.map(town => summarize(forecast, town, place_of(forecast, town)).0)
  Overview { as_of: forecast.hour_at(forecast.now), items, next: page.next }
}

data Detail is Json {
  as_of: Hour,
  summary: format.Flat<Summary>,
  contributors: List<Source>,
  missing_readings: List<MissingReadings>,
  flow: List<Flow>,
}

fn show_outlook(user: MaybeStaff<Text>, request: http.Request, id: Int) -> Detail {
  snapshot.report(request, tx => error.found(tx.find<Town>(access.visible_towns(user), id)), detail)
}

fn detail(forecast: Forecast, town: Town) -> Detail {
  claim result.summary.value.is_for(town, forecast)
  claim if forecast.network.place_of(town.settings.catchment_id) is some(at) {
    passing = forecast.river.stretches[at].outflow
    views.is_coming_flow(result.flow, forecast, at)
      and result.contributors.sum(source => source.m3)
        == water_to_share(passing, forecast.now, town.settings.level_m3_per_hour)
  }

  place = place_of(forecast, town)
  (summary, assessed) = summarize(forecast, town, place)
  Detail {
    as_of: forecast.hour_at(forecast.now),
    summary: format.Flat { value: summary },
    contributors: contributors(forecast, place, assessed),
    missing_readings: views.missing_readings(forecast, assessed.gaps),
    flow: views.coming_flow(forecast, place),
  }
}

// In a warning, what matters is the water of the hours over the level. Otherwise it's all that's
// still to come.
spec fn water_to_share(flow: [Volume], now: Size, level: Int) -> Int {
  over = over_level(flow, now, level)
  counted = if over.is_empty() { range_list(now, flow.size) } else { over }
  counted.sum(hour => flow.get(hour) else 0)
}

fn contributors(forecast: Forecast, place: Size, assessed: Outlook) -> List<Source> {
  ahead = forecast.ahead().hours()
  counted = if assessed.hours_over.is_empty() { ahead } else { assessed.hours_over }
  views.ranked(forecast, sources.sources_of(forecast.river, place, :outflow, counted))
}

fn place_of(forecast: Forecast, town: Town) -> Size {
  claim forecast.network.catchments[result].id == town.settings.catchment_id

  forecast.network.place_of(town.settings.catchment_id)
    else panic("a foreign key keeps each town's catchment")
}

// Both routes send this Summary as it is, so the claims are about what an officer reads.
fn summarize(forecast: Forecast, town: Town, place: Size) -> (Summary, Outlook) {
  require place < forecast.timelines.size
  proved require forecast.network.catchments[place].id == town.settings.catchment_id
  claim if lacks_a_reading(forecast, place) {
    result.0.is_incomplete and result.0.status is not :all_clear
  }

  claim (result.0.status is :warning) == will_pass(forecast, place, town.settings.level_m3_per_hour)
  claim (result.0.status is :all_clear)
    == (result.0.status is not :warning and not result.0.is_incomplete)
  claim if result.0.is_incomplete {
    any gap in result.1.gaps { gaps.is_real(forecast, gap, place) }
  }

  claim result.0.is_incomplete == gaps.awaits_a_reading(forecast, place)
  claim will_stand(result.0.status, forecast, place, town.settings.level_m3_per_hour)

  // A town is below its catchment's reservoir.
  spec passing = forecast.river.stretches[place].outflow
  claim result.0.peak.is_peak_of(forecast, passing, forecast.now, forecast.river.hours)
  claim result.1.hours_over == over_level(passing, forecast.now, town.settings.level_m3_per_hour)
  claim are_spells(result.0.over_level, forecast, passing, result.1.hours_over)

  assessed = outlook.assess(forecast, place, town.settings.level_m3_per_hour)
  flow = forecast.river.stretches[place].outflow
  summary = Summary {
    town: town.shown(),
    status: assessed.status,
    is_incomplete: not assessed.gaps.is_empty(),
    peak: views.peak(forecast, flow, forecast.ahead()),
    over_level: spells_of(forecast, flow, assessed.hours_over),
  }

  (summary, assessed)
}

fn spells_of(forecast: Forecast, flow: [Volume], hours_over: [Int]) -> List<Spell> {
  proved require hours.is_rising(hours_over)
  claim are_spells(result, forecast, flow, hours_over)

  hours.spans(hours_over).map(span => Spell {
    from: forecast.hour_at(span.from),
    until: forecast.hour_at(span.until),
    peak: views.peak(forecast, flow, span),
  })
}

// The spells have all of these hours and no other. They're in order, with a break between any two,
// and each has its own peak.
spec fn are_spells(spells: [Spell], forecast: Forecast, flow: [Volume], hours_over: [Int]) -> Bool {
  (every spell in spells {
    (from, until) = (position(forecast, spell.from), position(forecast, spell.until))
    spell.peak.is_peak_of(forecast, flow, from, until)
      and every hour in from..until { hours_over.has(hour) }
  })
    and (every hour in hours_over {
      any spell in spells {
        position(forecast, spell.from) <= hour < position(forecast, spell.until)
      }
    })
    and every later, spell in spells {
      every earlier in spells[..later] { earlier.until.number < spell.from.number }
    }
}
