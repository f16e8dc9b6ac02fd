// These tests run the real server beside an empty database, on a simulated network and clock.
import json
import random
import sql
import tasks
import server/db { Schema }
import server/scenarios { set_peer, wait }
import server/test_db
import ./forecast { Observed }
import ./model { Model, Peak, Spell }
import ./samples { Basin }
import ./scenes/helpers/answers {
  Balance, Source, balance, hourly_flow, hours_from_now, items, latest_readings, listed_balance,
  listed_gaps, listed_hours, listed_next_spell, listed_peak, listed_sources, listed_spells,
  listed_status, town_outlook,
}
import ./scenes/helpers/requests {
  add_catchment, add_district, add_observer, add_town, admin, hour, link, release, report,
  set_space,
}
import ./scenes/helpers/rivers { add_valley, dam_id, hill_id, plain_id, side_id, with_dam }

with main

pub fn with_server(scene: fn()) { test_db.run(main, database.Migrations.steps, scene) }

test "a token that an older build issued to the first admin is dropped" {
  issued: Sql = "update account set token_hash = 'hash' where id = 1"
  test_db.run(main, database.Migrations.steps[..8], inserts: [issued], () => {
    expect test_db.rows("select id from account where token_hash is not null").is_empty()
  })
}

// ## Missing readings

test "missing readings are listed by catchment until they're reported" {
  with_server(() => {
    delta = add_catchment("Delta")
    hills = add_catchment("Hills", (delta, 4))
    _ = report(admin(), delta, [(0, "0")])
    _ = report(admin(), hills, [(-1, "0")])

    listed = admin().get("/missing-readings")
    expect listed.int_at("missing_readings.size") == 1
    expect listed.json_at("missing_readings.0.catchment") == `{"id":2,"name":"Hills"}`
    expect listed.text_at("missing_readings.0.outages.0.first_hour_ending") == hour(-4)
    expect listed.text_at("missing_readings.0.outages.0.last_hour_ending") == hour(-2)
    expect listed.text_at("missing_readings.0.outages.1.first_hour_ending") == hour(0)

    _ = report(admin(), hills, [(-4, "0"), (-3, "0"), (-2, "0"), (0, "0")])
    expect admin().get("/missing-readings").int_at("missing_readings.size") == 0
  })
}

// ## Outlooks

test "two surges that are each harmless bring a warning when they arrive together" {
  with_server(() => {
    valley = add_valley()
    _ = report(admin(), valley.east, [(-3, "6"), (0, "6")])
    expect valley.status() == :all_clear
    expect valley.outlook().text_at("peak.hour") == hour(2)

    _ = report(admin(), valley.west, [(0, "4")])
    expect valley.status() == :warning
    outlook = valley.outlook()
    expect outlook.int_at("over_level.size") == 1
    expect outlook.text_at("over_level.0.from") == hour(2)
    expect outlook.text_at("over_level.0.until") == hour(3)
    expect outlook.int_at("over_level.0.peak.m3") == 500_000
    expect hourly_flow(outlook) == [0, 0, 500_000, 0, 0, 300_000]

    _ = set_space(valley.west, 0, 100_000)
    expect valley.status() == :all_clear
  })
}

test "a town is shown what gets past its own reservoir, and each spell has its own peak" {
  with_server(() => {
    valley = add_valley()
    _ = report(admin(), valley.east, [(-4, "20"), (-3, "9"), (-1, "12"), (0, "10")])
    _ = set_space(valley.delta, 0, 500_000)
    expect valley.status() == :warning

    outlook = valley.outlook()
    expect hourly_flow(outlook) == [0, 500_000, 450_000, 0, 600_000, 500_000]
    expect outlook.text_at("peak.hour") == hour(4) and outlook.int_at("peak.m3") == 600_000
    spells = List.filled_by(outlook.int_at("over_level.size"), at => {
      ["from", "until", "peak.hour", "peak.m3"].map(
        field => outlook.text_at("over_level.{at}.{field}")
      )
    })

    expect spells == [[hour(1), hour(3), hour(1), "500000"], [hour(4), hour(6), hour(4), "600000"]]
  })
}

test "water that a reservoir kept doesn't come back when its figure is a week old" {
  with_server(() => {
    valley = add_valley()
    _ = report(admin(), valley.east, List.filled_by(169, age => (-age, "0")))
    for as_of in [-168, 0] { _ = set_space(valley.east, as_of, 9_000_000) }
    _ = report(admin(), valley.east, [(-2, "10")])
    expect valley.status() == :all_clear

    wait(1h)
    for id in [valley.east, valley.west, valley.delta] { _ = report(admin(), id, [(1, "0")]) }
    expect valley.status() == :all_clear
    expect balance() == Balance { runoff: 500_000, stored: 500_000 }
  })
}

test "an old gap rules out an all clear for as long as it could have filled a reservoir" {
  with_server(() => {
    valley = add_valley()
    _ = set_space(valley.west, -6, 500_000)
    _ = report(admin(), valley.west, [(0, "9")])
    expect valley.status() == :incomplete
    expect valley.outlook().text_at("missing_readings.0.outages.0.last_hour_ending") == hour(-6)

    _ = report(admin(), valley.west, [(-6, "10")])
    expect valley.status() == :warning
    _ = report(admin(), valley.west, [(-6, "0")])
    expect valley.status() == :all_clear
  })
}

test "an old gap doesn't count above a reservoir that was reported full" {
  with_server(() => {
    valley = add_valley()
    _ = set_space(valley.west, -50, 0)
    expect valley.status() == :all_clear
    _ = set_space(valley.west, -50, 1)
    expect valley.status() == :incomplete
  })
}

test "contributors are ranked by the hours over the level, or else by all the water to come" {
  with_server(() => {
    valley = add_valley()
    _ = report(admin(), valley.east, [(-3, "2"), (0, "7")])
    _ = report(admin(), valley.west, [(0, "6")])
    expect valley.outlook().json_at("contributors")
      == `[{"catchment":{"id":2,"name":"East"},"m3":450000,"released_m3":0},{"catchment":{"id":3,"name":"West"},"m3":300000,"released_m3":0}]`

    _ = report(admin(), valley.west, [(0, "6.2")])
    expect valley.outlook().json_at("contributors")
      == `[{"catchment":{"id":3,"name":"West"},"m3":310000,"released_m3":0},{"catchment":{"id":2,"name":"East"},"m3":100000,"released_m3":0}]`
  })
}

test "an all clear ends with its hour, and comes back when every observer has reported" {
  with_server(() => {
    valley = add_valley()
    expect valley.status() == :all_clear

    wait(30m)
    expect valley.status() == :incomplete
    for id in [valley.delta, valley.west] { _ = report(admin(), id, [(1, "0")]) }
    expect valley.status() == :incomplete
    expect valley.outlook().int_at("missing_readings.size") == 1
    expect valley.outlook().text_at("missing_readings.0.catchment.name") == "East"

    _ = report(admin(), valley.west, [(1, "9")])
    expect valley.status() == :incomplete_warning
    for id in [valley.east, valley.west] { _ = report(admin(), id, [(1, "0")]) }
    expect valley.status() == :all_clear
  })
}

test "a silent catchment only makes a town incomplete once it's linked upstream" {
  with_server(() => {
    (valley, silent) = (add_valley(), add_catchment("Silent"))
    expect valley.status() == :all_clear
    _ = link(silent, valley.east)
    expect valley.status() == :incomplete
  })
}

test "outlooks that are asked for during a report show all of it or none" {
  with_server(() => {
    valley = add_valley()
    path = "/towns/{valley.town}/outlook"
    replies = tasks.map_index(6, i => {
      if i == 3 {
        report(admin(), valley.east, [(-1, "9"), (0, "9")])
      } else {
        valley.officer.get(path)
      }
    })

    expect replies[3].status() == 204 and valley.status() == :warning
    for i in [0, 1, 2, 4, 5] {
      expect [replies[i].int_at("flow.4.m3"), replies[i].int_at("flow.5.m3")] is [0, 0]
        | [450_000, 450_000]
    }
  })
}

test "there's no outlook while the database is down" {
  with_server(() => {
    valley = add_valley()
    expect valley.status() == :all_clear
    set_peer("sql", :down)
    expect admin().get("/outlook").status() == 503
  })
}

test "forecasts that are stuck or refused show nothing old, and give their turns back" {
  with_server(() => {
    valley = add_valley()
    expect valley.status() == :all_clear
    set_peer("sql", :stall)
    statuses = tasks.map_index(20, _ => admin().get("/outlook").status())
    expect statuses.all(status => status is 503 | 504)

    set_peer("sql", :ok)
    for _ in 0..=snapshot.max_at_once { expect admin().get("/towns/99/outlook").status() == 404 }
    expect valley.status() == :all_clear
  })
}

test "an officer doesn't wait behind all that another account has asked for" {
  with_server(() => {
    valley = add_valley()
    omar = add_observer("omar", valley.east).client
    path = "/towns/{valley.town}/outlook"
    set_peer("sql", :slow(100ms))
    waits = tasks.map_index(61, i => {
      if i == 60 { wait(2s) }
      began = Clock.monotonic()
      reply = if i == 60 { valley.officer.get(path) } else { omar.get("/meetings") }
      expect reply.status() == 200
      Clock.monotonic() - began
    })

    // Omar's last has waited for the 59 others, which take 15 turns.
    expect waits[60] < (waits.max() else 0s) / 4
  })
}

// ## Meetings

test "a meeting says when the surges arrive, and which catchments feed each" {
  with_server(() => {
    valley = add_valley()
    peak = add_catchment("Peak", (valley.east, 1))
    _ = report(admin(), peak, [(-4, "5")])
    _ = report(admin(), valley.east, [(-3, "1")])
    _ = report(admin(), valley.west, [(0, "4")])

    listed = valley.officer.get("/meetings")
    expect listed.int_at("total") == 1 and listed.text_at("items.0.catchment.name") == "Delta"
    expect listed.text_at("items.0.from") == hour(2) and listed.text_at("items.0.until") == hour(3)
    expect listed.int_at("items.0.peak_inflow.m3") == 500_000
    expect listed.json_at("is_incomplete") == "true"
      and listed.json_at("items.0.is_incomplete") == "true"
    expect listed.text_at("items.0.surges.0.tributary.name") == "East"
    expect listed.json_at("items.0.surges.0.fed_by")
      == `[{"catchment":{"id":4,"name":"Peak"},"m3":250000,"released_m3":0},{"catchment":{"id":2,"name":"East"},"m3":50000,"released_m3":0}]`
    expect listed.int_at("items.0.surges.1.m3") == 200_000

    _ = report(admin(), valley.west, [(0, "7")])
    expect admin().get("/meetings").text_at("items.0.surges.0.tributary.name") == "West"
    _ = report(admin(), valley.west, [(0, "4")])

    expect admin().get("/meetings?skip=5").int_at("items.size") == 0
    expect admin().get("/meetings?catchment_id={valley.delta}").int_at("total") == 1
    expect admin().get("/meetings?catchment_id=99").status() == 404
    on_west = admin().get("/meetings?catchment_id={valley.west}")
    expect on_west.int_at("total") == 0 and on_west.json_at("is_incomplete") == "false"

    _ = admin().patch("/catchments/{valley.west}", `{"surge_above_m3_per_hour": 200000}`)
    expect admin().get("/meetings").int_at("total") == 0
  })
}

// Gives each listed meeting's catchment, start and whether it's incomplete.
fn listed_meetings(query: Str) -> List<(Int, Text, Bool)> {
  listed = admin().get("/meetings{query}")
  List.filled_by(
    listed.int_at("items.size"),
    at => (
      listed.int_at("items.{at}.catchment.id"),
      listed.text_at("items.{at}.from"),
      listed.json_at("items.{at}.is_incomplete") == "true",
    ),
  )
}

test "the soonest meeting is on the first page, and only its own gaps make it incomplete" {
  with_server(() => {
    (valley, bay) = (add_valley(), add_catchment("Bay"))
    _ = report(admin(), valley.east, [(-3, "1")])
    _ = report(admin(), valley.west, [(0, "1")])

    // The bay comes later by id, but its surges meet sooner. Its own rain isn't reported.
    for name in ["North", "South"] {
      _ = report(admin(), add_catchment(name, (bay, 1)), [(-1, "0"), (0, "1")])
    }

    expect listed_meetings("?limit=1") == [(bay, hour(1), true)]
    expect listed_meetings("?skip=1") == [(valley.delta, hour(2), false)]
    expect listed_meetings("?catchment_id={valley.delta}") == [(valley.delta, hour(2), false)]
    expect admin().get("/meetings?skip=1").json_at("is_incomplete") == "true"

    _ = report(admin(), bay, [(0, "0")])
    expect listed_meetings("") == [(bay, hour(1), false), (valley.delta, hour(2), false)]
    expect admin().get("/meetings").json_at("is_incomplete") == "false"
  })
}

// ## Just the next few hours

fn first_hours(count: Int) -> List<Int> { List.filled_by(count, at => at) }

// The spells that `add_rain_tonight_and_a_later_release` brings.
const tonight = Spell { from: 1, until: 2, peak: Peak { hour: 1, m3: 500_000 } }
const next_week = Spell { from: 103, until: 113, peak: Peak { hour: 103, m3: 600_000 } }

fn add_rain_tonight_and_a_later_release() {
  expect report(admin(), side_id, [(0, "10")]).status() == 204
  expect release(dam_id, 100, 110, 600_000).status() == 204
}

test "a large release next week doesn't hide tonight's water" {
  with_dam(() => {
    add_rain_tonight_and_a_later_release()
    whole = town_outlook()
    expect listed_peak(whole) == Peak { hour: 103, m3: 600_000 }
      and listed_hours(whole) == first_hours(115)
    expect listed_spells(whole) == [tonight, next_week]

    for count in [24, 103] {
      outlook = town_outlook(hours: count)
      expect listed_status(outlook) == :warning and listed_hours(outlook) == first_hours(count)
      expect listed_peak(outlook) == Peak { hour: 1, m3: 500_000 }
      expect listed_spells(outlook) == [tonight]
      expect listed_sources(outlook) == [Source { id: side_id, m3: 500_000 }]
    }
  })
}

test "a spell that begins in the hours is shown whole, but only its water in them is shared out" {
  with_dam(() => {
    add_rain_tonight_and_a_later_release()
    outlook = town_outlook(hours: 105)
    expect listed_hours(outlook) == first_hours(105)
    expect listed_peak(outlook) == Peak { hour: 103, m3: 600_000 }
    expect listed_spells(outlook) == [tonight, next_week]
    expect listed_sources(outlook) == [
      Source { id: dam_id, m3: 1_200_000, released: 1_200_000 },
      Source { id: side_id, m3: 500_000 },
    ]
  })
}

test "a spell that's under way keeps its own peak, even if that's after the hours" {
  with_dam(() => {
    _ = release(dam_id, -5, 0, 450_000)
    _ = release(dam_id, 0, 2, 700_000)
    outlook = town_outlook(hours: 2)
    expect listed_status(outlook) == :warning
    expect listed_peak(outlook) == Peak { hour: 0, m3: 450_000 }
    expect listed_spells(outlook)
      == [Spell { from: 0, until: 5, peak: Peak { hour: 3, m3: 700_000 } }]
    expect listed_sources(outlook) == [Source { id: dam_id, m3: 900_000, released: 900_000 }]
  })
}

test "if none of the hours is over the level, the water of them all is shared out" {
  with_dam(() => {
    _ = report(admin(), side_id, [(0, "2")])
    _ = report(admin(), hill_id, [(0, "6")])
    (one, five, whole) = (town_outlook(hours: 1), town_outlook(hours: 5), town_outlook())
    for outlook in [one, five, whole] { expect listed_status(outlook) == :all_clear }

    expect listed_hours(one) == [0]
    expect listed_peak(one) == Peak { hour: 0, m3: 0 }
    expect listed_sources(one).is_empty()
    expect listed_peak(five) == Peak { hour: 1, m3: 100_000 }
    expect listed_sources(five) == [Source { id: side_id, m3: 100_000 }]
    expect listed_peak(whole) == Peak { hour: 5, m3: 300_000 }
    expect listed_sources(whole)
      == [Source { id: hill_id, m3: 300_000 }, Source { id: side_id, m3: 100_000 }]
    for count in [6, 1_000] { expect town_outlook(hours: count).body == whole.body }
  })
}

test "a town is still warned if its level is only passed after the hours" {
  with_dam(() => {
    _ = report(admin(), side_id, [(0, "2")])
    _ = release(dam_id, 21, 22, 600_000)
    outlook = town_outlook(hours: 24)
    expect listed_status(outlook) == :warning and listed_spells(outlook).is_empty()
    expect listed_peak(outlook) == Peak { hour: 1, m3: 100_000 }
    expect listed_sources(outlook) == [Source { id: side_id, m3: 100_000 }]
  })
}

test "a town is told of the first spell that begins after the hours" {
  with_dam(() => {
    _ = report(admin(), hill_id, [(0, "12")])
    _ = release(dam_id, 100, 110, 700_000)
    rain = Spell { from: 5, until: 6, peak: Peak { hour: 5, m3: 600_000 } }
    released = Spell { from: 103, until: 113, peak: Peak { hour: 103, m3: 700_000 } }

    outlook = town_outlook(hours: 5)
    expect listed_status(outlook) == :warning
    expect listed_peak(outlook) == Peak { hour: 0, m3: 0 }
    expect listed_spells(outlook).is_empty() and listed_next_spell(outlook) == rain
    for longer in [town_outlook(hours: 6), town_outlook(hours: 103)] {
      expect listed_spells(longer) == [rain] and listed_next_spell(longer) == released
    }

    for whole in [town_outlook(hours: 104), town_outlook()] {
      expect listed_spells(whole) == [rain, released] and listed_next_spell(whole) is none
    }
  })
}

test "a later flow that only equals the level is no spell" {
  with_dam(() => {
    _ = report(admin(), hill_id, [(0, "8")])
    outlook = town_outlook(hours: 1)
    expect listed_status(outlook) == :all_clear and listed_next_spell(outlook) is none
  })
}

test "a missing reading makes a town incomplete, whether its rain is due in the hours or after" {
  // The first one's rain would pass the town in hour 0, and the others' in hours 1 and 5.
  (id, at) = each((side_id, -1), (side_id, 0), (hill_id, 0))
  with_dam([(id, at)], () => {
    outlook = town_outlook(hours: 1)
    expect listed_status(outlook) == :incomplete
    expect listed_gaps(outlook) == [(id, at)]
  })
}

test "the hours apply to every town, on each page" {
  with_dam(() => {
    add_rain_tonight_and_a_later_release()
    for _ in 0..200 { _ = add_town("Town", 1, plain_id, 400_000) }
    first = admin().get("/outlook?hours=24")
    last = admin().get("/outlook?after={first.text_at("next")}&hours=24")
    expect first.int_at("items.size") == 200 and last.int_at("items.size") == 1
    expect last.int_at("items.0.town.id") == 201
    for page in [first, last] {
      for town in items(page, "items") {
        expect listed_peak(page, "{town}.peak") == Peak { hour: 1, m3: 500_000 }
      }
    }
  })
}

test "hours that aren't a whole number from 1 to 1,000 are refused" {
  with_dam(() => {
    for bad in ["0", "-1", "1.5", "1001", "soon", "", "1e1", "99999999999999999999", "1&hours=2"] {
      expect admin().get("/towns/1/outlook?hours={bad}").status() == 400
      expect admin().get("/outlook?hours={bad}").status() == 400
    }
  })
}

// ## The server against the plain model

// Each catchment gets a town with its own id.
fn enter(basin: Basin, level: Int) {
  district = add_district("Cuttack")
  for each in basin.catchments.sorted_by(each => each.id) {
    id = admin().post("/catchments", json.encode(each.settings)).int_at("id")
    expect id == each.id and add_town("Town", district, id, level) == id

    reports = basin.observed.get(each.id) else panic("each has observations")
    readings = reports.rain.map(((at, mm)) => (at.since(samples.now), "{mm}"))
    expect report(admin(), id, readings.map(reading => (reading.0, reading.1[..]))).status() == 204
    for (at, space) in reports.space {
      expect set_space(id, at.since(samples.now), space).status() == 204
    }

    for (at, m3) in reports.releases {
      expect release(id, at.since(samples.now), at.since(samples.now) + 1, m3).status() == 204
    }
  }
}

fn compare_outlook(plain: Model, id: Int, level: Int) {
  outlook = town_outlook(id)
  (shown, awaited) = (hourly_flow(outlook), plain.awaited(id))
  flow = List.filled_by(model.last_hour + 1, offset => plain.at(id, offset).outflow)
  expect shown + List.filled(flow.size - shown.size, 0) == flow
  expect listed_gaps(outlook) == awaited

  over = flow.filter(m3 => m3 > level)
  status = if not over.is_empty() {
    "warning"
  } else if awaited.is_empty() {
    "all_clear"
  } else {
    "incomplete"
  }

  expect outlook.text_at("status") == status
  expect outlook.json_at("is_incomplete") == "{not awaited.is_empty()}"
  expect flow.max() == outlook.int_at("peak.m3")
  expect items(outlook, "contributors").sum(source => outlook.int_at("{source}.m3"))
    == if over.is_empty() { flow.sum() } else { over.sum() }
}

fn compare_next_hours(plain: Model, id: Int, level: Int, count: Int) {
  (whole, outlook) = (town_outlook(id), town_outlook(id, hours: count))
  expect plain.outlook(id, level, count) == model.Outlook {
    peak: listed_peak(outlook),
    spells: listed_spells(outlook),
    next_spell: listed_next_spell(outlook),
    shared: listed_sources(outlook).sum(source => source.m3),
  }

  expect listed_next_spell(whole) is none
  expect hourly_flow(outlook) == hourly_flow(whole).first_items(count)
  expect listed_hours(outlook) == listed_hours(whole).first_items(count)
  if count >= whole.int_at("flow.size") { expect outlook.body == whole.body }
  for field in ["as_of", "town", "status", "is_incomplete", "missing_readings"] {
    expect outlook.json_at(field) == whole.json_at(field)
  }
}

fn compare_meetings(plain: Model) {
  (listed, expected) = (admin().get("/meetings?limit=50"), plain.meetings())
  expect listed.int_at("total") == expected.size
  for at, meeting in expected.first_items(50) {
    path = "items.{at}"
    expect listed.json_at("{path}.is_incomplete") == "{not plain.awaited(meeting.id).is_empty()}"
    expect meeting == model.Meeting {
      id: listed.int_at("{path}.catchment.id"),
      from: hours_from_now(listed, "{path}.from"),
      until: hours_from_now(listed, "{path}.until"),
      peak: listed.int_at("{path}.peak_inflow.m3"),
      surges: items(listed, "{path}.surges").map(surge => {
        (listed.int_at("{surge}.tributary.id"), listed.int_at("{surge}.m3"))
      }),
    }
  }
}

fn compare_balance(plain: Model) {
  reply = admin().get("/water-balance")
  shown = listed_balance(reply)
  expect shown.carried_over == plain.balance(-168, -168).traveling
  expect plain.balance(hours_from_now(reply, "since"), 1) == model.Balance {
    fallen: shown.runoff - shown.carried_over,
    released: shown.released,
    stored: shown.stored,
    traveling: shown.traveling,
    discharged: shown.discharged,
  }
}

type Level = Int where 0 <= it <= 60
type FewHours = Int where 1 <= it <= 20

test "every forecast that the server sends is the plain model's" (
  seed: u32,
  level: Level,
  few: FewHours,
) {
  set_time_limit(120s)
  basin = samples.random_basin(seed)
  (plain, ids) = (model.of(basin), basin.catchments.map(each => each.id))
  with_server(() => {
    enter(basin, level)
    for id in ids {
      compare_outlook(plain, id, level)
      for count in [Int(few), model.last_hour] { compare_next_hours(plain, id, level, count) }
    }

    awaited = Set.of(ids.flat_map(id => plain.awaited(id))).keys().sorted()
    expect listed_gaps(admin().get("/missing-readings")) == awaited
    for path in ["/outlook", "/towns/1/outlook", "/meetings", "/missing-readings"] {
      expect admin().get(path).text_at("as_of") == hour(0)
    }

    compare_meetings(plain)
    compare_balance(plain)
  })
}

test "the server's balance is the plain model's through any two reservoirs in a row" (seed: u32) {
  set_time_limit(120s)
  basin = samples.two_dams(seed)
  with_server(() => {
    enter(basin, 0)
    compare_balance(model.of(basin))
  })
}

// In one report, withdraws some of a catchment's readings and corrects others, mostly recent ones.
// `reports` is left as if only the last word on each hour had ever been sent.
fn revise_readings(id: Int, edit reports: Observed, edit rng: random.Rng) {
  ages = Set.of(List.filled_by(1 + rng.below(4), _ => rng.below([4, 12, 200][rng.below(3)])))
  var sent = List<(Int, Text)>()
  for age in ages {
    reports.rain.retain(((at, _)) => at != samples.now.plus(-age))
    if rng.below(3) == 0 {
      mm = samples.rain_making(rng.below(20))
      reports.rain.push((samples.now.plus(-age), mm))
      sent.push((-age, "{mm}"))
    } else {
      sent.push((-age, "null"))
    }
  }

  expect report(admin(), id, sent.map(reading => (reading.0, reading.1[..]))).status() == 204
}

test "a withdrawn reading counts exactly as one that was never reported" (seed: u32, level: Level) {
  set_time_limit(120s)
  with_server(() => {
    var basin = samples.random_basin(seed), rng = random.new(~seed)
    enter(basin, level)
    for id, edit reports in basin.observed {
      for _ in 0..rng.below(3) { revise_readings(id, edit reports, edit rng) }
      latest = reports.rain.map(((at, mm)) => (at.since(samples.now), "{mm}")).sorted().reversed()
      expect latest_readings(id, 20) == latest.first_items(20)
    }

    plain = model.of(basin)
    for each in basin.catchments { compare_outlook(plain, each.id, level) }
    compare_meetings(plain)
    compare_balance(plain)
  })
}
