// A plain model of a basin, which shares no code with the forecast. It follows each parcel of
// water, an hour at a time, and starts before the oldest reading. Catchments go by their ids, and
// hours are counted from now.
import ./forecast { Observed }
import ./network { Catchment, Rain, Settings }
import ./samples { Basin, now }

// All the water has left any generated basin by then.
pub const last_hour = 60

// A catchment's rain or its dam.
pub type Source = rain(Int) | dam(Int)

// One catchment in one hour. `mix` says how much of the outflow is from each source, unrounded.
pub data Passage { runoff: Int, inflow: Int, release: Int, outflow: Int, mix: Map<Source, F64> }

data Parcel { to: Int, due: Int, m3: Int, mix: Map<Source, F64> }

pub type Model { basin: Basin, passages: Map<(Int, Int), Passage> }

pub fn of(basin: Basin) -> Model {
  var parcels = List<Parcel>(), space = Map<Int, Int>(), passages = Map<(Int, Int), Passage>()
  for hour in -samples.oldest_age..=last_hour {
    for each in basin.catchments {
      reports = basin.observed.get(each.id) else panic("each has observations")
      if figure_for(reports, hour) is some((entered, figure)) {
        if entered == hour { space[each.id] = figure }
      } else {
        space[each.id] = 0
      }

      var runoff = 0
      for (at, rain) in reports.rain {
        if at == now.plus(hour) { runoff = runoff_of(rain, each.settings) }
      }

      var inflow = runoff, mix = Map.of_pairs([(Source.rain(each.id), F64(runoff))])
      for parcel in parcels {
        if parcel.to != each.id or parcel.due != hour { continue }
        inflow += parcel.m3
        for origin, m3 in parcel.mix { mix[origin] = m3 }
      }

      release = release_in(reports, hour)
      room = (space.get(each.id) else 0) + release
      space[each.id] = max(room - inflow, 0)
      spill = max(inflow - room, 0)
      if inflow > 0 {
        for _, edit m3 in mix { m3 *= F64(spill) / F64(inflow) }
      }

      mix[Source.dam(each.id)] = F64(release)
      outflow = release + spill
      if each.settings.downstream_id is some(to) and each.settings.travel_hours is some(travel) {
        parcels.push(Parcel { to, due: hour + travel, m3: outflow, mix })
      }

      passages[(each.id, hour)] = Passage { runoff, inflow, release, outflow, mix }
    }

    parcels.retain(parcel => parcel.due > hour)
  }

  Model { basin, passages }
}

fn release_in(reports: Observed, hour: Int) -> Int {
  reports.releases.sum(((at, m3)) => if at == now.plus(hour) { m3 } else { 0 })
}

// The hour and the space of the figure that counts in an hour. Hours to come go by this one's.
fn figure_for(reports: Observed, hour: Int) -> (Int, Int)? {
  last = min(hour, 0)
  reports.space
    .map(((at, m3)) => (at.since(now), Int(m3)))
    .filter(((entered, _)) => last - 168 <= entered <= last)
    .max()
}

// A square kilometer is a million square meters, and a millimeter on each of those is a liter.
fn runoff_of(rain: Rain, settings: Settings) -> Int {
  square_meters = settings.area_km2.units * 10_000
  liters = square_meters * rain.units / 10 * settings.runoff_share.units / 1_000
  liters / 1_000 + if liters % 1_000 >= 500 { 1 } else { 0 }
}

pub fn Model.at(self, id: Int, hour: Int) -> read Passage {
  @passages.get((id, hour)) else panic("the model has no such catchment or hour")
}

// ## The water balance

// What fell, was released, was stored and left in the hours `since..until`, and what's traveling
// after them.
pub data Balance {
  fallen: Int = 0,
  released: Int = 0,
  stored: Int = 0,
  traveling: Int = 0,
  discharged: Int = 0,
}

pub fn Model.balance(self, since: Int, until: Int) -> Balance {
  var balance = Balance {}
  for each in @basin.catchments {
    for hour in since..until {
      passage = @at(each.id, hour)
      balance.fallen += passage.runoff
      balance.released += passage.release
      balance.stored += passage.inflow - passage.outflow
      if each.settings.downstream_id is none { balance.discharged += passage.outflow }
    }

    travel = each.settings.travel_hours else continue
    for hour in until - travel..until { balance.traveling += @at(each.id, hour).outflow }
  }

  balance
}

// ## A town's next few hours

pub data Peak { hour: Int, m3: Int }
pub data Spell { from: Int, until: Int, peak: Peak }

// `shared` is the water that the contributors share out.
pub data Outlook { peak: Peak, spells: List<Spell>, next_spell: Spell?, shared: Int }

pub fn Model.outlook(self, id: Int, level: Int, count: Int) -> Outlook {
  flow = List.filled_by(last_hour + 1, hour => @at(id, hour).outflow)
  var spells = List<Spell>()
  for from in 0..=last_hour {
    if flow[from] <= level or (from > 0 and flow[from - 1] > level) { continue }
    var until = from
    while flow[until] > level { until += 1 }
    spells.push(Spell { from, until, peak: peak_of(flow, from, until) })
  }

  over = flow[..count].filter(m3 => m3 > level)
  shared = if over.is_empty() { flow[..count].sum() } else { over.sum() }
  Outlook {
    peak: peak_of(flow, 0, count),
    spells: spells.filter(spell => spell.from < count),
    next_spell: spells.first_where(spell => spell.from >= count),
    shared,
  }
}

fn peak_of(flow: [Int], from: Int, until: Int) -> Peak {
  var highest = from
  for hour in from..until {
    if flow[hour] > flow[highest] { highest = hour }
  }

  Peak { hour: highest, m3: flow[highest] }
}

// ## Meetings

// The catchments that flow straight into this one, each with its travel time.
fn Model.tributaries(self, id: Int) -> List<(Catchment, Int)> {
  @basin.catchments.filter_map(each => {
    if each.settings.downstream_id == id { (each, try each.settings.travel_hours) } else { none }
  })
}

fn Model.surging(self, id: Int, hour: Int) -> List<Int> {
  @tributaries(id)
    .filter(
      ((each, travel)) => @at(each.id, hour - travel).outflow
        > each.settings.surge_above_m3_per_hour
    )
    .map(((each, _)) => each.id)
}

// Its surges are each a tributary and all that it brings, largest first.
pub data Meeting {
  id: Int,
  from: Int,
  until: Int,
  is_incomplete: Bool,
  peak: Int,
  surges: List<(Int, Int)>,
}

pub fn Model.meetings(self) -> List<Meeting> {
  var found = List<Meeting>()
  for from in 0..=last_hour {
    for id in 1..=@basin.catchments.size {
      if @surging(id, from).size < 2 or (from > 0 and @surging(id, from - 1).size >= 2) { continue }

      var during = List<Int>()
      while @surging(id, from + during.size).size >= 2 { during.push(from + during.size) }
      surges = @tributaries(id)
        .filter(((each, _)) => during.any(hour => @surging(id, hour).has(each.id)))
        .map(((each, travel)) => (each.id, during.sum(hour => @at(each.id, hour - travel).outflow)))

      found.push(Meeting {
        id,
        from,
        until: from + during.size,
        is_incomplete: not @awaited(id).is_empty(),
        peak: during.map(hour => @at(id, hour).inflow).max() else 0,
        surges: surges.sorted_by(((tributary, m3)) => (-m3, tributary)),
      })
    }
  }

  found
}

// ## Missing readings

// Gives the catchment and hour of each missing reading that could change what leaves `id` from the
// hour `since` on.
pub fn Model.awaited(self, id: Int, since: Int = 0) -> List<(Int, Int)> {
  reports = @basin.observed.get(id) else panic("each has observations")
  var first = since
  if figure_for(reports, since) is some((entered, m3)) {
    for hour in reverse entered..since {
      if m3 > 0 or release_in(reports, hour) > 0 { first = hour }
    }
  }

  var missing = List<(Int, Int)>()
  for hour in first..=0 {
    if not reports.rain.any(((at, _)) => at == now.plus(hour)) { missing.push((id, hour)) }
  }

  for (each, travel) in @tributaries(id) { missing.append(@awaited(each.id, first - travel)) }
  missing.sorted()
}
