// Reservoirs' figures, and what their dams release.
import json
import tasks
import server/scenarios { TestClient, kill, start }
import server/test_db
import /src/main { with_server }
import /src/model { Meeting, Peak, Spell }
import ./helpers/answers {
  Balance, Source, balance, hourly_flow, hours_from_now, items, listed_gaps, listed_meetings,
  listed_sources, listed_spells, town_outlook, town_status,
}
import ./helpers/requests {
  add_catchment, add_district, add_observer, add_person, admin, hour, release, release_json, report,
  set_space,
}
import ./helpers/rivers { dam_id, hill_id, plain_id, side_id, with_dam }

with main

// ## Entering figures

test "a reservoir's figures are kept by the hour, and a second one replaces the first" {
  with_server(() => {
    id = add_catchment("Dam")
    path = "/catchments/{id}/reservoir-space"
    expect set_space(id, -24, 900).status() == 204 and set_space(id, 0, 1).status() == 204
    expect set_space(id, 0, 500).status() == 204
    expect set_space(id, 1, 5).text_at("code") == "future_hour"
    expect set_space(id, 0, -1).status() == 400 and set_space(99, 0, 1).status() == 404

    listed = admin().get(path)
    expect listed.int_at("items.size") == 2 and listed.int_at("items.1.space_m3") == 900
    expect listed.json_at("items.0") == `{"as_of":"2027-03-01T14:00:00+05:30","space_m3":500}`
  })
}

test "a figure may be 366 days old, and no older" {
  with_dam(() => {
    expect set_space(hill_id, -8_784, 1).status() == 204
    refusal = set_space(hill_id, -8_785, 1)
    expect refusal.status() == 400 and refusal.text_at("code") == "old_hour"
  })
}

// ## Entering releases

// Gives each hour and its cubic meters, from all of the list's pages.
fn listed_releases(id: Int, by: TestClient = admin()) -> List<(Int, Int)> {
  var listed = List<(Int, Int)>(), after = ""
  loop {
    page = by.get("/catchments/{id}/releases?after={after}")
    for item in items(page, "items") {
      listed.push((hours_from_now(page, "{item}.hour"), page.int_at("{item}.m3")))
    }

    after = json.parse(page.body).at("next").opt_text() else return listed
  }
}

test "a release replaces what its hours had, and 0 cancels, through a restart" {
  with_server(() => {
    (dam, other) = (add_catchment("Dam"), add_catchment("Other"))
    hema = add_person("hema", :hydrologist).client
    expect release(other, 2, 3, 7).status() == 204
    for (from, until, m3) in [(0, 4, 100), (1, 2, 300), (2, 3, 0)] {
      expect release(dam, from, until, m3, hema).status() == 204
    }

    expect listed_releases(dam) == [(3, 100), (1, 300), (0, 100)]
    expect admin().get("/catchments/{dam}/releases?limit=1").json_at("items")
      == `[{"hour":"2027-03-01T17:00:00+05:30","m3":100}]`

    kill()
    start([])
    officer = add_person("dev", :officer, add_district("Puri")).client
    for client in [officer, add_observer("omar", dam).client] {
      expect release(dam, 0, 1, 5, client).status() == 403
      expect listed_releases(dam, client) == [(3, 100), (1, 300), (0, 100)]
    }

    expect release(99, 0, 1, 5).status() == 404 and release(99, 0, 1, 0).status() == 404
    expect admin().get("/catchments/99/releases").status() == 404

    expect admin().delete("/catchments/{dam}").status() == 204
    expect test_db.rows("select hour from release").size == 1
    expect listed_releases(other) == [(2, 7)]
  })
}

test "a release that's past any limit changes nothing, and one that's at the limits is saved" {
  with_server(() => {
    dam = add_catchment("Dam")
    _ = release(dam, -1, 3, 9)
    for (from, until) in [(2, 2), (3, 2), (160, 169), (-745, 0), (-8_785, -8_784)] {
      for m3 in [0, 5] { expect release(dam, from, until, m3).status() == 400 }
    }

    for bad in [
      release_json("2027-03-01T14:30:00+05:30", hour(2), "5"),
      release_json(hour(0), "2027-03-01T15:30:00+05:30", "5"),
      release_json("0001-01-01T00:30:00Z", "9999-12-31T23:30:00Z", "5"),
      release_json(hour(0), hour(2), "-1"),
      release_json(hour(0), hour(2), "1.5"),
      release_json(hour(0), hour(2), "1000000001"),
      release_json(hour(0), hour(2), "null"),
    ] {
      expect admin().post("/catchments/{dam}/releases", bad).status() == 400
    }

    expect listed_releases(dam) == [(2, 9), (1, 9), (0, 9), (-1, 9)]
    expect release(dam, -576, 168, 1_000_000_000).status() == 204
    expect release(dam, -8_784, -8_783, 1).status() == 204
    expect listed_releases(dam)
      == List.filled_by(744, at => (167 - at, 1_000_000_000)) + [(-8_784, 1)]
  })
}

test "releases that are entered and canceled at once are each saved whole" {
  set_time_limit(120s)
  with_server(() => {
    dam = add_catchment("Dam")
    _ = release(dam, 1, 2, 9)
    statuses = simulate(only: [], () => tasks.map_index(3, m3 => release(dam, 0, 3, m3).status()))
    expect statuses == [204, 204, 204]
    expect listed_releases(dam).map(((_, m3)) => m3) is [] | [1, 1, 1] | [2, 2, 2]
  })
}

// ## Releases on their way down

test "a release alone warns the town below, and is taken out of what's stored" {
  with_dam(() => {
    _ = release(dam_id, 0, 2, 500_000)
    expect town_status() == :warning
    expect listed_spells(town_outlook())
      == [Spell { from: 3, until: 5, peak: Peak { hour: 3, m3: 500_000 } }]
    expect hourly_flow(town_outlook()) == [0, 0, 0, 500_000, 500_000, 0, 0]
    expect listed_sources(town_outlook())
      == [Source { id: dam_id, m3: 1_000_000, released: 1_000_000 }]
    expect balance() == Balance { released: 500_000, stored: -500_000, traveling: 500_000 }
    expect balance(at: 10)
      == Balance { released: 1_000_000, stored: -1_000_000, discharged: 1_000_000 }
  })
}

test "the forecast reaches as far as a planned release, until that's canceled" {
  with_dam(() => {
    _ = release(dam_id, 167, 168, 500_000)
    expect town_status() == :warning
    expect listed_spells(town_outlook())
      == [Spell { from: 170, until: 171, peak: Peak { hour: 170, m3: 500_000 } }]
    expect hourly_flow(town_outlook()).size == 173
    expect town_outlook().text_at("flow.172.hour") == hour(172)

    _ = release(dam_id, 167, 168, 0)
    expect town_status() == :all_clear and hourly_flow(town_outlook()) == [0, 0, 0, 0, 0, 0]
  })
}

test "a release makes room for a flood that's on its way" {
  with_dam(() => {
    _ = set_space(dam_id, 0, 100_000)
    _ = report(admin(), hill_id, [(0, "12")])
    expect town_status() == :warning and hourly_flow(town_outlook()) == [0, 0, 0, 0, 0, 500_000]

    _ = release(dam_id, 0, 2, 150_000)
    expect town_status() == :all_clear
    expect hourly_flow(town_outlook()) == [0, 0, 0, 150_000, 150_000, 200_000, 0]
    expect listed_sources(town_outlook()) == [
      Source { id: dam_id, m3: 300_000, released: 300_000 },
      Source { id: hill_id, m3: 200_000 },
    ]
    expect balance(at: 10)
      == Balance { runoff: 600_000, released: 300_000, stored: 100_000, discharged: 500_000 }
  })
}

test "with no figure that counts, a release only makes room in its own hour" {
  with_dam(() => {
    _ = report(admin(), hill_id, [(0, "12")])
    _ = release(dam_id, 0, 3, 150_000)
    without_figure = town_outlook()
    expect town_status() == :warning
    expect hourly_flow(without_figure) == [0, 0, 0, 150_000, 150_000, 600_000, 0, 0]
    expect listed_sources(without_figure) == [
      Source { id: hill_id, m3: 450_000 },
      Source { id: dam_id, m3: 150_000, released: 150_000 },
    ]

    _ = set_space(dam_id, -169, 0)
    expect town_outlook().body == without_figure.body
    _ = set_space(dam_id, -168, 0)
    expect hourly_flow(town_outlook()) == [0, 0, 0, 150_000, 150_000, 300_000, 0, 0]
  })
}

test "a release from a full reservoir makes the readings since then count" {
  with_dam([(hill_id, -13), (hill_id, -12)], () => {
    _ = set_space(dam_id, -20, 0)
    expect town_status() == :all_clear

    _ = release(dam_id, -10, -9, 1_000)
    expect town_status() == :incomplete
    for reply in [town_outlook(), admin().get("/missing-readings")] {
      expect listed_gaps(reply) == [(hill_id, -12)]
    }
  })
}

test "a release is a surge like any other, and a lower reservoir holds back its share" {
  with_dam(() => {
    _ = report(admin(), side_id, [(0, "6")])
    _ = release(dam_id, -2, -1, 200_000)
    listed = admin().get("/meetings")
    expect listed.int_at("total") == 1
    expect listed_meetings(listed) == [
      Meeting {
        id: plain_id,
        from: 1,
        until: 2,
        is_incomplete: false,
        peak: 500_000,
        surges: [(side_id, 300_000), (dam_id, 200_000)],
      },
    ]

    expect listed_sources(listed, "items.0.surges.0.fed_by")
      == [Source { id: side_id, m3: 300_000 }]
    expect listed_sources(listed, "items.0.surges.1.fed_by")
      == [Source { id: dam_id, m3: 200_000, released: 200_000 }]
    expect town_status() == :warning

    _ = set_space(plain_id, 0, 250_000)
    expect town_status() == :all_clear and hourly_flow(town_outlook())[1] == 250_000
    expect listed_sources(town_outlook()) == [
      Source { id: side_id, m3: 150_000 },
      Source { id: dam_id, m3: 100_000, released: 100_000 },
    ]
  })
}

test "a dam with the largest figure can release, and has one entry for that and its own rain" {
  with_dam(() => {
    expect set_space(dam_id, -1, Int.max_value()).status() == 204
    _ = release(dam_id, -1, 1, 1_000)
    _ = set_space(dam_id, 0, 0)
    _ = report(admin(), dam_id, [(0, "1")])
    expect listed_sources(town_outlook()) == [Source { id: dam_id, m3: 51_000, released: 2_000 }]
  })
}
