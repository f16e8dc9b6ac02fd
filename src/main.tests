// These tests run the real server beside an empty database, on a simulated network and clock.
import json
import random
import sql
import server/db { Schema }
import server/test_db
import ./forecast { Observed }
import ./model { Model, Peak, Spell }
import ./samples { Basin }
import ./scenes/helpers/answers {
  Source, hourly_flow, hours_from_now, items, latest_readings, listed_balance, listed_gaps,
  listed_hours, listed_next_spell, listed_peak, listed_sources, listed_spells, listed_status,
  town_outlook,
}
import ./scenes/helpers/requests { add_district, add_town, admin, hour, release, report, set_space }
import ./scenes/helpers/rivers { dam_id, hill_id, plain_id, side_id, with_dam }

with main

pub fn with_server(scene: fn()) { test_db.run(main, database.Migrations.steps, scene) }

test "a token that an older build issued to the first admin is dropped" {
  issued: Sql = "update account set token_hash = 'hash' where id = 1"
  test_db.run(main, database.Migrations.steps[..8], inserts: [issued], () => {
    expect test_db.rows("select id from account where token_hash is not null").is_empty()
  })
}

// ## Just the next few hours

fn first_hours(count: Int) -> List<Int> { List.filled_by(count, at => at) }

// The spells that `add_rain_tonight_and_a_later_release` brings.
const tonight = Spell { from: 1, until: 2, peak: Peak { hour: 1, m3: 500_000 } }
const next_week = Spell { from: 103, until: 113, peak: Peak { hour: 103, m3: 600_000 } }

fn add_rain_tonight_and_a_later_release() {
  expect report(admin(), side_id, [(0, "10")]).status() == 204
  expect release(dam_id, 100, 110, 600_000).status() == 204
}

test "a large release next week doesn't hide tonight's water" {
  with_dam(() => {
    add_rain_tonight_and_a_later_release()
    whole = town_outlook()
    expect listed_peak(whole) == Peak { hour: 103, m3: 600_000 }
      and listed_hours(whole) == first_hours(115)
    expect listed_spells(whole) == [tonight, next_week]

    for count in [24, 103] {
      outlook = town_outlook(hours: count)
      expect listed_status(outlook) == :warning and listed_hours(outlook) == first_hours(count)
      expect listed_peak(outlook) == Peak { hour: 1, m3: 500_000 }
      expect listed_spells(outlook) == [tonight]
      expect listed_sources(outlook) == [Source { id: side_id, m3: 500_000 }]
    }
  })
}

test "a spell that begins in the hours is shown whole, but only its water in them is shared out" {
  with_dam(() => {
    add_rain_tonight_and_a_later_release()
    outlook = town_outlook(hours: 105)
    expect listed_hours(outlook) == first_hours(105)
    expect listed_peak(outlook) == Peak { hour: 103, m3: 600_000 }
    expect listed_spells(outlook) == [tonight, next_week]
    expect listed_sources(outlook) == [
      Source { id: dam_id, m3: 1_200_000, released: 1_200_000 },
      Source { id: side_id, m3: 500_000 },
    ]
  })
}

test "a spell that's under way keeps its own peak, even if that's after the hours" {
  with_dam(() => {
    _ = release(dam_id, -5, 0, 450_000)
    _ = release(dam_id, 0, 2, 700_000)
    outlook = town_outlook(hours: 2)
    expect listed_status(outlook) == :warning
    expect listed_peak(outlook) == Peak { hour: 0, m3: 450_000 }
    expect listed_spells(outlook)
      == [Spell { from: 0, until: 5, peak: Peak { hour: 3, m3: 700_000 } }]
    expect listed_sources(outlook) == [Source { id: dam_id, m3: 900_000, released: 900_000 }]
  })
}

test "if none of the hours is over the level, the water of them all is shared out" {
  with_dam(() => {
    _ = report(admin(), side_id, [(0, "2")])
    _ = report(admin(), hill_id, [(0, "6")])
    (one, five, whole) = (town_outlook(hours: 1), town_outlook(hours: 5), town_outlook())
    for outlook in [one, five, whole] { expect listed_status(outlook) == :all_clear }

    expect listed_hours(one) == [0]
    expect listed_peak(one) == Peak { hour: 0, m3: 0 }
    expect listed_sources(one).is_empty()
    expect listed_peak(five) == Peak { hour: 1, m3: 100_000 }
    expect listed_sources(five) == [Source { id: side_id, m3: 100_000 }]
    expect listed_peak(whole) == Peak { hour: 5, m3: 300_000 }
    expect listed_sources(whole)
      == [Source { id: hill_id, m3: 300_000 }, Source { id: side_id, m3: 100_000 }]
    for count in [6, 1_000] { expect town_outlook(hours: count).body == whole.body }
  })
}

test "a town is still warned if its level is only passed after the hours" {
  with_dam(() => {
    _ = report(admin(), side_id, [(0, "2")])
    _ = release(dam_id, 21, 22, 600_000)
    outlook = town_outlook(hours: 24)
    expect listed_status(outlook) == :warning and listed_spells(outlook).is_empty()
    expect listed_peak(outlook) == Peak { hour: 1, m3: 100_000 }
    expect listed_sources(outlook) == [Source { id: side_id, m3: 100_000 }]
  })
}

test "a town is told of the first spell that begins after the hours" {
  with_dam(() => {
    _ = report(admin(), hill_id, [(0, "12")])
    _ = release(dam_id, 100, 110, 700_000)
    rain = Spell { from: 5, until: 6, peak: Peak { hour: 5, m3: 600_000 } }
    released = Spell { from: 103, until: 113, peak: Peak { hour: 103, m3: 700_000 } }

    outlook = town_outlook(hours: 5)
    expect listed_status(outlook) == :warning
    expect listed_peak(outlook) == Peak { hour: 0, m3: 0 }
    expect listed_spells(outlook).is_empty() and listed_next_spell(outlook) == rain
    for longer in [town_outlook(hours: 6), town_outlook(hours: 103)] {
      expect listed_spells(longer) == [rain] and listed_next_spell(longer) == released
    }

    for whole in [town_outlook(hours: 104), town_outlook()] {
      expect listed_spells(whole) == [rain, released] and listed_next_spell(whole) is none
    }
  })
}

test "a later flow that only equals the level is no spell" {
  with_dam(() => {
    _ = report(admin(), hill_id, [(0, "8")])
    outlook = town_outlook(hours: 1)
    expect listed_status(outlook) == :all_clear and listed_next_spell(outlook) is none
  })
}

test "a missing reading makes a town incomplete, whether its rain is due in the hours or after" {
  // The first one's rain would pass the town in hour 0, and the others' in hours 1 and 5.
  (id, at) = each((side_id, -1), (side_id, 0), (hill_id, 0))
  with_dam([(id, at)], () => {
    outlook = town_outlook(hours: 1)
    expect listed_status(outlook) == :incomplete
    expect listed_gaps(outlook) == [(id, at)]
  })
}

test "the hours apply to every town, on each page" {
  with_dam(() => {
    add_rain_tonight_and_a_later_release()
    for _ in 0..200 { _ = add_town("Town", 1, plain_id, 400_000) }
    first = admin().get("/outlook?hours=24")
    last = admin().get("/outlook?after={first.text_at("next")}&hours=24")
    expect first.int_at("items.size") == 200 and last.int_at("items.size") == 1
    expect last.int_at("items.0.town.id") == 201
    for page in [first, last] {
      for town in items(page, "items") {
        expect listed_peak(page, "{town}.peak") == Peak { hour: 1, m3: 500_000 }
      }
    }
  })
}

test "hours that aren't a whole number from 1 to 1,000 are refused" {
  with_dam(() => {
    for bad in ["0", "-1", "1.5", "1001", "soon", "", "1e1", "99999999999999999999", "1&hours=2"] {
      expect admin().get("/towns/1/outlook?hours={bad}").status() == 400
      expect admin().get("/outlook?hours={bad}").status() == 400
    }
  })
}

// ## The server against the plain model

// Each catchment gets a town with its own id.
fn enter(basin: Basin, level: Int) {
  district = add_district("Cuttack")
  for each in basin.catchments.sorted_by(each => each.id) {
    id = admin().post("/catchments", json.encode(each.settings)).int_at("id")
    expect id == each.id and add_town("Town", district, id, level) == id

    reports = basin.observed.get(each.id) else panic("each has observations")
    readings = reports.rain.map(((at, mm)) => (at.since(samples.now), "{mm}"))
    expect report(admin(), id, readings.map(reading => (reading.0, reading.1[..]))).status() == 204
    for (at, space) in reports.space {
      expect set_space(id, at.since(samples.now), space).status() == 204
    }

    for (at, m3) in reports.releases {
      expect release(id, at.since(samples.now), at.since(samples.now) + 1, m3).status() == 204
    }
  }
}

fn compare_outlook(plain: Model, id: Int, level: Int) {
  outlook = town_outlook(id)
  (shown, awaited) = (hourly_flow(outlook), plain.awaited(id))
  flow = List.filled_by(model.last_hour + 1, offset => plain.at(id, offset).outflow)
  expect shown + List.filled(flow.size - shown.size, 0) == flow
  expect listed_gaps(outlook) == awaited

  over = flow.filter(m3 => m3 > level)
  status = if not over.is_empty() {
    "warning"
  } else if awaited.is_empty() {
    "all_clear"
  } else {
    "incomplete"
  }

  expect outlook.text_at("status") == status
  expect outlook.json_at("is_incomplete") == "{not awaited.is_empty()}"
  expect flow.max() == outlook.int_at("peak.m3")
  expect items(outlook, "contributors").sum(source => outlook.int_at("{source}.m3"))
    == if over.is_empty() { flow.sum() } else { over.sum() }
}

fn compare_next_hours(plain: Model, id: Int, level: Int, count: Int) {
  (whole, outlook) = (town_outlook(id), town_outlook(id, hours: count))
  expect plain.outlook(id, level, count) == model.Outlook {
    peak: listed_peak(outlook),
    spells: listed_spells(outlook),
    next_spell: listed_next_spell(outlook),
    shared: listed_sources(outlook).sum(source => source.m3),
  }

  expect listed_next_spell(whole) is none
  expect hourly_flow(outlook) == hourly_flow(whole).first_items(count)
  expect listed_hours(outlook) == listed_hours(whole).first_items(count)
  if count >= whole.int_at("flow.size") { expect outlook.body == whole.body }
  for field in ["as_of", "town", "status", "is_incomplete", "missing_readings"] {
    expect outlook.json_at(field) == whole.json_at(field)
  }
}

fn compare_meetings(plain: Model) {
  (listed, expected) = (admin().get("/meetings?limit=50"), plain.meetings())
  expect listed.int_at("total") == expected.size
  for at, meeting in expected.first_items(50) {
    path = "items.{at}"
    expect listed.json_at("{path}.is_incomplete") == "{not plain.awaited(meeting.id).is_empty()}"
    expect meeting == model.Meeting {
      id: listed.int_at("{path}.catchment.id"),
      from: hours_from_now(listed, "{path}.from"),
      until: hours_from_now(listed, "{path}.until"),
      peak: listed.int_at("{path}.peak_inflow.m3"),
      surges: items(listed, "{path}.surges").map(surge => {
        (listed.int_at("{surge}.tributary.id"), listed.int_at("{surge}.m3"))
      }),
    }
  }
}

fn compare_balance(plain: Model) {
  reply = admin().get("/water-balance")
  shown = listed_balance(reply)
  expect shown.carried_over == plain.balance(-168, -168).traveling
  expect plain.balance(hours_from_now(reply, "since"), 1) == model.Balance {
    fallen: shown.runoff - shown.carried_over,
    released: shown.released,
    stored: shown.stored,
    traveling: shown.traveling,
    discharged: shown.discharged,
  }
}

type Level = Int where 0 <= it <= 60
type FewHours = Int where 1 <= it <= 20

test "every forecast that the server sends is the plain model's" (
  seed: u32,
  level: Level,
  few: FewHours,
) {
  set_time_limit(120s)
  basin = samples.random_basin(seed)
  (plain, ids) = (model.of(basin), basin.catchments.map(each => each.id))
  with_server(() => {
    enter(basin, level)
    for id in ids {
      compare_outlook(plain, id, level)
      for count in [Int(few), model.last_hour] { compare_next_hours(plain, id, level, count) }
    }

    awaited = Set.of(ids.flat_map(id => plain.awaited(id))).keys().sorted()
    expect listed_gaps(admin().get("/missing-readings")) == awaited
    for path in ["/outlook", "/towns/1/outlook", "/meetings", "/missing-readings"] {
      expect admin().get(path).text_at("as_of") == hour(0)
    }

    compare_meetings(plain)
    compare_balance(plain)
  })
}

test "the server's balance is the plain model's through any two reservoirs in a row" (seed: u32) {
  set_time_limit(120s)
  basin = samples.two_dams(seed)
  with_server(() => {
    enter(basin, 0)
    compare_balance(model.of(basin))
  })
}

// In one report, withdraws some of a catchment's readings and corrects others, mostly recent ones.
// `reports` is left as if only the last word on each hour had ever been sent.
fn revise_readings(id: Int, edit reports: Observed, edit rng: random.Rng) {
  ages = Set.of(List.filled_by(1 + rng.below(4), _ => rng.below([4, 12, 200][rng.below(3)])))
  var sent = List<(Int, Text)>()
  for age in ages {
    reports.rain.retain(((at, _)) => at != samples.now.plus(-age))
    if rng.below(3) == 0 {
      mm = samples.rain_making(rng.below(20))
      reports.rain.push((samples.now.plus(-age), mm))
      sent.push((-age, "{mm}"))
    } else {
      sent.push((-age, "null"))
    }
  }

  expect report(admin(), id, sent.map(reading => (reading.0, reading.1[..]))).status() == 204
}

test "a withdrawn reading counts exactly as one that was never reported" (seed: u32, level: Level) {
  set_time_limit(120s)
  with_server(() => {
    var basin = samples.random_basin(seed), rng = random.new(~seed)
    enter(basin, level)
    for id, edit reports in basin.observed {
      for _ in 0..rng.below(3) { revise_readings(id, edit reports, edit rng) }
      latest = reports.rain.map(((at, mm)) => (at.since(samples.now), "{mm}")).sorted().reversed()
      expect latest_readings(id, 20) == latest.first_items(20)
    }

    plain = model.of(basin)
    for each in basin.catchments { compare_outlook(plain, each.id, level) }
    compare_meetings(plain)
    compare_balance(plain)
  })
}
