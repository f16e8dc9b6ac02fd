// Enters generated basins, and compares the server's answers with those of src/model.tests.
import json
import random
import /src/forecast { Observed }
import /src/main { with_server }
import /src/model { Model }
import /src/samples { Basin }
import ./helpers/answers {
  hourly_flow, hours_from_now, latest_readings, listed_balance, listed_gaps, listed_hours,
  listed_meetings, listed_next_spell, listed_peak, listed_sources, listed_spells, town_outlook,
}
import ./helpers/requests { add_district, add_town, admin, hour, release, report, set_space }

with main

// Each catchment gets a town with its own id.
fn enter(basin: Basin, level: Int) {
  district = add_district("Cuttack")
  for each in basin.catchments.sorted_by(each => each.id) {
    id = admin().post("/catchments", json.encode(each.settings)).int_at("id")
    expect id == each.id and add_town("Town", district, id, level) == id

    reports = basin.observed.get(each.id) else panic("each has observations")
    readings = reports.rain.map(((at, mm)) => (at.since(samples.now), "{mm}"))
    expect report(admin(), id, readings.map(reading => (reading.0, reading.1[..]))).status() == 204
    for (at, space) in reports.space {
      expect set_space(id, at.since(samples.now), space).status() == 204
    }

    for (at, m3) in reports.releases {
      expect release(id, at.since(samples.now), at.since(samples.now) + 1, m3).status() == 204
    }
  }
}

fn compare_outlook(plain: Model, id: Int, level: Int) {
  outlook = town_outlook(id)
  (shown, awaited) = (hourly_flow(outlook), plain.awaited(id))
  flow = List.filled_by(model.last_hour + 1, offset => plain.at(id, offset).outflow)
  expect shown + List.filled(flow.size - shown.size, 0) == flow
  expect listed_gaps(outlook) == awaited

  over = flow.filter(m3 => m3 > level)
  status = if not over.is_empty() {
    "warning"
  } else if awaited.is_empty() {
    "all_clear"
  } else {
    "incomplete"
  }

  expect outlook.text_at("status") == status
  expect outlook.json_at("is_incomplete") == "{not awaited.is_empty()}"
  expect flow.max() == outlook.int_at("peak.m3")
  expect listed_sources(outlook).sum(source => source.m3)
    == if over.is_empty() { flow.sum() } else { over.sum() }
}

fn compare_next_hours(plain: Model, id: Int, level: Int, count: Int) {
  (whole, outlook) = (town_outlook(id), town_outlook(id, hours: count))
  expect plain.outlook(id, level, count) == model.Outlook {
    peak: listed_peak(outlook),
    spells: listed_spells(outlook),
    next_spell: listed_next_spell(outlook),
    shared: listed_sources(outlook).sum(source => source.m3),
  }

  expect listed_next_spell(whole) is none
  expect hourly_flow(outlook) == hourly_flow(whole).first_items(count)
  expect listed_hours(outlook) == listed_hours(whole).first_items(count)
  if count >= whole.int_at("flow.size") { expect outlook.body == whole.body }
  for field in ["as_of", "town", "status", "is_incomplete", "missing_readings"] {
    expect outlook.json_at(field) == whole.json_at(field)
  }
}

fn compare_meetings(plain: Model) {
  (page, expected) = (admin().get("/meetings?limit=50"), plain.meetings())
  expect page.int_at("total") == expected.size
  expect listed_meetings(page) == expected.first_items(50)
}

fn compare_balance(plain: Model) {
  reply = admin().get("/water-balance")
  shown = listed_balance(reply)
  expect shown.carried_over == plain.balance(-168, -168).traveling
  expect plain.balance(hours_from_now(reply, "since"), 1) == model.Balance {
    fallen: shown.runoff - shown.carried_over,
    released: shown.released,
    stored: shown.stored,
    traveling: shown.traveling,
    discharged: shown.discharged,
  }
}

type Level = Int where 0 <= it <= 60
type FewHours = Int where 1 <= it <= 20

test "every forecast that the server sends is the plain model's" (
  seed: u32,
  level: Level,
  few: FewHours,
) {
  set_time_limit(120s)
  basin = samples.random_basin(seed)
  (plain, ids) = (model.of(basin), basin.catchments.map(each => each.id))
  with_server(() => {
    enter(basin, level)
    for id in ids {
      compare_outlook(plain, id, level)
      for count in [Int(few), model.last_hour] { compare_next_hours(plain, id, level, count) }
    }

    awaited = Set.of(ids.flat_map(id => plain.awaited(id))).keys().sorted()
    expect listed_gaps(admin().get("/missing-readings")) == awaited
    for path in ["/outlook", "/towns/1/outlook", "/meetings", "/missing-readings"] {
      expect admin().get(path).text_at("as_of") == hour(0)
    }

    compare_meetings(plain)
    compare_balance(plain)
  })
}

test "the server's balance is the plain model's through any two reservoirs in a row" (seed: u32) {
  set_time_limit(120s)
  basin = samples.two_dams(seed)
  with_server(() => {
    enter(basin, 0)
    compare_balance(model.of(basin))
  })
}

// In one report, withdraws some of a catchment's readings and corrects others, mostly recent ones.
// `reports` is left as if only the last word on each hour had ever been sent.
fn revise_readings(id: Int, edit reports: Observed, edit rng: random.Rng) {
  ages = Set.of(List.filled_by(1 + rng.below(4), _ => rng.below([4, 12, 200][rng.below(3)])))
  var sent = List<(Int, Text)>()
  for age in ages {
    reports.rain.retain(((at, _)) => at != samples.now.plus(-age))
    if rng.below(3) == 0 {
      mm = samples.rain_making(rng.below(20))
      reports.rain.push((samples.now.plus(-age), mm))
      sent.push((-age, "{mm}"))
    } else {
      sent.push((-age, "null"))
    }
  }

  expect report(admin(), id, sent.map(reading => (reading.0, reading.1[..]))).status() == 204
}

test "a withdrawn reading counts exactly as one that was never reported" (seed: u32, level: Level) {
  set_time_limit(120s)
  with_server(() => {
    var basin = samples.random_basin(seed), rng = random.new(~seed)
    enter(basin, level)
    for id, edit reports in basin.observed {
      for _ in 0..rng.below(3) { revise_readings(id, edit reports, edit rng) }
      latest = reports.rain.map(((at, mm)) => (at.since(samples.now), "{mm}")).sorted().reversed()
      expect latest_readings(id, 20) == latest.first_items(20)
    }

    plain = model.of(basin)
    for each in basin.catchments { compare_outlook(plain, each.id, level) }
    compare_meetings(plain)
    compare_balance(plain)
  })
}
