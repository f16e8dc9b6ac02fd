// What district officers are shown about their towns.
import error
import format
import json { Json }
import server/db
import server/http { MaybeStaff }
import server/verbs { Verbs }
import ./access
import ./forecast { Forecast }
import ./gaps { Gap }
import ./hours { Hour, Span }
import ./outlook { Status, hours_over_level, will_pass, will_stand }
import ./replies { Paging }
import ./routing { Volume }
import ./snapshot
import ./sources
import ./towns { ShownTown, Town }
import ./views { Flow, MissingReadings, Source, position }

pub fn add_routes(edit router: http.Router<Text>) {
  router.read("GET /outlook", list_outlooks)
  router.read("GET /towns/:id/outlook", show_outlook)
}

type HourCount = Int where 1 <= it <= 1_000

// How many hours to show, beginning with the current one. It never changes a town's status or its
// missing readings, since an all clear mustn't hide what comes after those hours.
data Horizon { hours: HourCount? = none }
Horizon is http.Query { null_is_none = false }

// The first of the forecast's hours that isn't shown.
spec fn Horizon.end(self, forecast: Forecast) -> Int {
  count = @hours else return forecast.river.hours
  if forecast.now + count < forecast.river.hours {
    forecast.now + count
  } else {
    forecast.river.hours
  }
}

// ## What both routes say of a town

data Summary is Json {
  town: ShownTown,
  status: Status,
  is_incomplete: Bool,
  peak: Flow,
  over_level: List<Spell>,
  next_over_level: Spell?,  // The first that begins after the hours shown.
}

// It's about that town, and its status goes by the town's own catchment and level.
spec fn Summary.is_for(self, town: Town, forecast: Forecast) -> Bool {
  place = forecast.network.place_of(town.settings.catchment_id) else return false
  level = town.settings.level_m3_per_hour
  @town.id == town.id
    and @town.settings.value == town.settings
    and (@status is :warning) == will_pass(forecast, place, level)
    and @is_incomplete == gaps.awaits_a_reading(forecast, place)
    and (@status is :all_clear) == (@status is not :warning and not @is_incomplete)
    and will_stand(@status, forecast, place, level)
    and @heeds_missing_rain(forecast, place)
    and @says_when()
}

// SPEC.md's promise: missing rain that would still be on its way rules out an all clear. The exact
// rule, `awaits_a_reading`, implies it. But that retraces the code's steps back through reservoirs,
// and so could share a slip with it, while this goes by travel times alone.
spec fn Summary.heeds_missing_rain(self, forecast: Forecast, place: Int) -> Bool {
  every from in 0..forecast.timelines.size {
    every hour in 0..=forecast.now {
      if gaps.is_missing(forecast, from, hour) and gaps.is_on_its_way(forecast, from, hour, place) {
        @is_incomplete and @status is not :all_clear
      }
    }
  }
}

// A warning always comes with a time, and there's never a time without a warning.
spec fn Summary.says_when(self) -> Bool {
  (@status is :warning) == (not @over_level.is_empty() or @next_over_level is not none)
}

// Its peak is of the hours from now until `end`, and its spells are those that begin in them, and
// the next.
spec fn Summary.covers(self, town: Town, forecast: Forecast, end: Int) -> Bool {
  place = forecast.network.place_of(town.settings.catchment_id) else return false
  passing = forecast.river.stretches[place].outflow  // A town is below its catchment's reservoir.
  hours_over = hours_over_level(passing, forecast.now, town.settings.level_m3_per_hour)
  @peak.is_peak_of(forecast, passing, forecast.now, end)
    and are_spells(@over_level, forecast, passing, hours_over, end)
    and is_next_spell(@next_over_level, forecast, passing, hours_over, end)
}

// A town's summary, with what was worked out on the way that its details need too.
data Assessment {
  summary: Summary,
  place: Size,
  shown: Span,
  hours_over: List<Int>,  // All of those to come, whether or not they're shown.
  gaps: List<Gap>,
}

// Both routes send this summary as it is, so the claims are about what an officer reads.
fn assess_town(forecast: Forecast, town: Town, horizon: Horizon) -> Assessment {
  claim result.summary.is_for(town, forecast)
  claim result.summary.covers(town, forecast, horizon.end(forecast))

  place = forecast.network.place_of(town.settings.catchment_id)
    else panic("a foreign key keeps each town's catchment")
  found = outlook.assess(forecast, place, town.settings.level_m3_per_hour)
  flow = forecast.river.stretches[place].outflow
  shown = forecast.ahead(horizon.hours)
  spells = spells_of(forecast, flow, found.hours_over, shown.until)
  summary = Summary {
    town: town.shown(),
    status: found.status,
    is_incomplete: not found.gaps.is_empty(),
    peak: views.peak(forecast, flow, shown),
    over_level: spells.shown,
    next_over_level: spells.next,
  }

  Assessment { summary, place, shown, hours_over: found.hours_over, gaps: found.gaps }
}

// ## Every town in brief

data Overview is Json { as_of: Hour, items: List<Summary>, next: Text? }

fn list_outlooks(
  user: MaybeStaff<Text>,
  request: http.Request,
  paging: Paging,
  horizon: Horizon,
) -> Overview {
  snapshot.report(
    request,
    :from_now,
    tx => tx.page<Town>(access.visible_towns(user), "id", paging.page()),
    (forecast, page) => overview(forecast, page, horizon),
  )
}

fn overview(forecast: Forecast, page: db.Page<Town>, horizon: Horizon) -> Overview {
  claim result.items.size == page.items.size
  claim every at, summary in result.items { summary.is_for(page.items[at], forecast) }
  claim every at, summary in result.items {
    summary.covers(page.items[at], forecast, horizon.end(forecast))
  }

  items = page.items.map(town => assess_town(forecast, town, horizon).summary)
  Overview { as_of: forecast.hour_at(forecast.now), items, next: page.next }
}

// ## One town in detail

data Detail is Json {
  as_of: Hour,
  summary: format.Flat<Summary>,
  contributors: List<Source>,
  missing_readings: List<MissingReadings>,
  flow: List<Flow>,
}

fn show_outlook(
  user: MaybeStaff<Text>,
  request: http.Request,
  id: Int,
  horizon: Horizon,
) -> Detail {
  snapshot.report(
    request,
    :from_now,
    tx => error.found(tx.find<Town>(access.visible_towns(user), id)),
    (forecast, town) => detail(forecast, town, horizon),
  )
}

fn detail(forecast: Forecast, town: Town, horizon: Horizon) -> Detail {
  claim result.summary.value.is_for(town, forecast)
  claim result.summary.value.covers(town, forecast, horizon.end(forecast))
  claim if forecast.network.place_of(town.settings.catchment_id) is some(at) {
    passing = forecast.river.stretches[at].outflow
    end = horizon.end(forecast)
    views.is_coming_flow(result.flow, forecast, at, end)
      and result.contributors.sum(source => source.m3)
        == water_to_share(passing, forecast.now, end, town.settings.level_m3_per_hour)
  }

  // However few hours are shown, one that's over the level is never shown without a warning and a
  // spell.
  claim every flow in result.flow {
    if flow.m3 > town.settings.level_m3_per_hour {
      result.summary.value.status is :warning and any spell in result.summary.value.over_level {
        spell.from.number <= flow.hour.number < spell.until.number
      }
    }
  }

  assessed = assess_town(forecast, town, horizon)
  Detail {
    as_of: forecast.hour_at(forecast.now),
    contributors: contributors(forecast, assessed),
    missing_readings: views.missing_readings(forecast, assessed.gaps),
    flow: views.coming_flow(forecast, assessed.place, assessed.shown.until),
    summary: format.Flat { value: assessed.summary },
  }
}

// Of the hours `now..end`, what matters is the water of those over the level. If none is, it's the
// water of them all.
spec fn water_to_share(flow: [Volume], now: Size, end: Int, level: Int) -> Int {
  over = hours_over_level(flow, now, level).filter(hour => hour < end)
  counted = if over.is_empty() { range_list(now, end) } else { over }
  counted.sum(hour => flow.get(hour) else 0)
}

fn contributors(forecast: Forecast, assessed: Assessment) -> List<Source> {
  over = assessed.hours_over.filter(hour => hour < assessed.shown.until)
  counted = if over.is_empty() { assessed.shown.hours() } else { over }
  views.ranked(forecast, sources.sources_of(forecast.river, assessed.place, :outflow, counted))
}

// ## Spells

// A run of hours in which a town's flow is over its level.
data Spell is Json { from: Hour, until: Hour, peak: Flow }

// Those that begin in the hours shown, and the first that begins after them.
data Spells { shown: List<Spell>, next: Spell? }

fn spells_of(forecast: Forecast, flow: [Volume], hours_over: [Int], end: Int) -> Spells {
  proved require hours.is_rising(hours_over)
  claim are_spells(result.shown, forecast, flow, hours_over, end)
  claim is_next_spell(result.next, forecast, flow, hours_over, end)

  runs = hours.spans(hours_over)
  Spells {
    shown: runs.filter(run => run.from < end).map(run => spell_of(forecast, flow, run)),
    next: runs.first_where(run => run.from >= end).map(run => spell_of(forecast, flow, run)),
  }
}

fn spell_of(forecast: Forecast, flow: [Volume], span: Span) -> Spell {
  Spell {
    from: forecast.hour_at(span.from),
    until: forecast.hour_at(span.until),
    peak: views.peak(forecast, flow, span),
  }
}

// The spells have only these hours, and all of them that are before `end`. Each begins before
// `end`, runs on for as long as the hours do, and has its own peak. They're in order, with a break
// between any two.
spec fn are_spells(
  spells: [Spell],
  forecast: Forecast,
  flow: [Volume],
  hours_over: [Int],
  end: Int,
) -> Bool {
  (every spell in spells {
    (from, until) = (position(forecast, spell.from), position(forecast, spell.until))
    from < end
      and not hours_over.has(until)
      and spell.peak.is_peak_of(forecast, flow, from, until)
      and every hour in from..until { hours_over.has(hour) }
  })
    and (every hour in hours_over {
      hour >= end or any spell in spells {
        position(forecast, spell.from) <= hour < position(forecast, spell.until)
      }
    })
    and every later, spell in spells {
      every earlier in spells[..later] { earlier.until.number < spell.from.number }
    }
}

// It's the whole of the first run of these hours that begins at `end` or later, with its own peak.
// It's none only if no run does.
spec fn is_next_spell(
  next: Spell?,
  forecast: Forecast,
  flow: [Volume],
  hours_over: [Int],
  end: Int,
) -> Bool {
  spell = next else return every hour in hours_over { hour < end or hours_over.has(hour - 1) }
  (from, until) = (position(forecast, spell.from), position(forecast, spell.until))
  end <= from
    and not hours_over.has(from - 1)
    and not hours_over.has(until)
    and spell.peak.is_peak_of(forecast, flow, from, until)
    and (every hour in from..until { hours_over.has(hour) })
    and every hour in hours_over { hour < end or from <= hour or hours_over.has(hour - 1) }
}
