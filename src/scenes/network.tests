// Entering and editing the catchments and their towns.
import tasks
import /src/main { with_server }
import /src/model { Peak, Spell }
import ./helpers/answers {
  Balance, balance, items, listed_peak, listed_spells, town_outlook, town_status,
}
import ./helpers/requests {
  add_catchment, add_district, add_observer, add_person, add_town, admin, catchment_json, link,
  report, set_space, town_json,
}
import ./helpers/rivers { dam_id, hill_id, side_id, with_dam }

with main

// ## Entering the network

test "a hydrologist adds, changes and removes catchments" {
  with_server(() => {
    hema = add_person("hema", :hydrologist).client
    delta = hema.post("/catchments", catchment_json("Delta")).int_at("id")
    hills = hema.post("/catchments", catchment_json("Hills", (delta, 6))).int_at("id")
    expect hema.patch("/catchments/{hills}", `{"runoff_share": 0.625}`).status() == 204
    expect hema.get("/catchments/{hills}").body
      == `{"id":2,"name":"Hills","area_km2":100.00,"runoff_share":0.625,"downstream_id":1,"travel_hours":6,"surge_above_m3_per_hour":0}`

    expect hema.delete("/catchments/{delta}").status() == 409
    unlink = `{"downstream_id": null, "travel_hours": null}`
    expect hema.patch("/catchments/{hills}", unlink).status() == 204
    expect hema.delete("/catchments/{delta}").status() == 204
    expect hema.get("/catchments").int_at("items.size") == 1
  })
}

test "a change that makes no sense as a river is refused" {
  with_server(() => {
    delta = add_catchment("Delta")
    hills = add_catchment("Hills", (delta, 300))
    expect link(delta, hills).text_at("code") == "circle"
    expect link(delta, delta).text_at("code") == "circle"
    expect link(delta, 99).text_at("code") == "unknown_downstream"
    expect admin().post("/catchments", catchment_json("Lost", (0, 1))).text_at("code")
      == "unknown_downstream"
    expect link(delta, add_catchment("Coast"), 37).text_at("code") == "journey_too_long"

    for bad in [
      `{"travel_hours": 0}`,
      `{"travel_hours": null}`,
      `{"runoff_share": 1.001}`,
      `{"area_km2": 0}`,
      `{"area_km2": 1.234}`,
      `{"name": " "}`,
      `{"id": 7}`,
    ] {
      expect admin().patch("/catchments/{hills}", bad).status() == 400
    }
  })
}

test "two links that are made at once can't close a circle" {
  with_server(() => {
    ids = [add_catchment("East"), add_catchment("West")]
    statuses = tasks.map_index(2, i => link(ids[i], ids[1 - i]).status())
    expect statuses.sorted() == [204, 409]
  })
}

test "of three links that would close a circle together, one is refused in any order" {
  set_time_limit(120s)
  with_server(() => {
    ids = ["East", "West", "North"].map(name => add_catchment(name))
    statuses =
      simulate(only: [], () => tasks.map_index(3, i => link(ids[i], ids[(i + 1) % 3]).status()))
    expect statuses.sorted() == [204, 204, 409]
    expect admin().get("/water-balance").status() == 200
  })
}

test "a town and an officer need a real district, and a town keeps its catchment" {
  with_server(() => {
    (puri, delta) = (add_district("Puri"), add_catchment("Delta"))
    expect admin().post("/districts", `{"name": "Puri"}`).status() == 409
    expect admin().post("/towns", town_json("Gop", 9, delta, 1)).text_at("field") == "district_id"
    expect admin().post("/towns", town_json("Gop", puri, 9, 1)).text_at("field") == "catchment_id"
    for bad in [
      `{"name": "dev", "role": "officer"}`,
      `{"name": "dev", "role": "officer", "district_id": 9}`,
      `{"name": "omar", "role": "observer", "district_id": 1}`,
    ] {
      expect admin().post("/accounts", bad).status() == 400
    }

    gop = add_town("Gop", puri, delta, 1)
    expect admin().delete("/catchments/{delta}").status() == 409
    expect admin().delete("/towns/{gop}").status() == 204
    expect admin().delete("/catchments/{delta}").status() == 204
  })
}

// ## Edits while water is on its way

test "deleting a catchment deletes its rain, its figures and its place on an observer's list" {
  with_dam(() => {
    _ = report(admin(), hill_id, [(-3, "12")])
    _ = set_space(hill_id, -10, 0)
    assigned = "/accounts/{add_observer("omar", hill_id).id}/catchments"
    expect admin().put("{assigned}/{side_id}", "").status() == 204
    expect town_status() == :warning
    expect listed_peak(town_outlook()) == Peak { hour: 2, m3: 600_000 }

    hill = "/catchments/{hill_id}"
    expect admin().delete(hill).status() == 204
    expect town_status() == :all_clear and listed_peak(town_outlook()).m3 == 0
    expect balance() == Balance {}

    left = admin().get(assigned)
    expect items(left, "items").map(item => left.int_at("{item}.catchment_id")) == [side_id]
    expect admin().get("{hill}/rainfall").status() == 404
    expect admin().get("{hill}/reservoir-space").status() == 404
    expect admin().delete(hill).status() == 404
  })
}

test "a new travel time applies to water that has already set off" {
  with_dam(() => {
    _ = report(admin(), hill_id, [(-3, "12")])
    expect admin().patch("/catchments/{dam_id}", `{"travel_hours": 1}`).status() == 204
    expect town_status() == :warning
    expect listed_spells(town_outlook())
      == [Spell { from: 0, until: 1, peak: Peak { hour: 0, m3: 600_000 } }]

    expect admin().patch("/catchments/{hill_id}", `{"travel_hours": 1}`).status() == 204
    expect town_status() == :all_clear and listed_peak(town_outlook()).m3 == 0
    expect balance() == Balance { runoff: 600_000, discharged: 600_000 }
  })
}

test "a new share or area applies to all of the rain, even what a reservoir has kept" {
  halved = each(`{"runoff_share": 0.25}`, `{"area_km2": 50}`)
  with_dam(() => {
    _ = set_space(dam_id, -100, 1_000_000)
    _ = report(admin(), hill_id, [(-50, "20"), (0, "20")])
    expect town_status() == :warning
    expect listed_peak(town_outlook()) == Peak { hour: 5, m3: 1_000_000 }

    expect admin().patch("/catchments/{hill_id}", halved).status() == 204
    expect town_status() == :all_clear
    expect listed_peak(town_outlook()) == Peak { hour: 0, m3: 0 }

    _ = set_space(dam_id, 0, 0)
    expect town_status() == :warning
    expect listed_peak(town_outlook()) == Peak { hour: 5, m3: 500_000 }
  })
}

test "through a new share, a spill that's on its way needs a figure from before it left" {
  with_dam(() => {
    _ = set_space(dam_id, -100, 1_000_000)
    _ = report(admin(), hill_id, [(-50, "20"), (-3, "20")])
    expect town_status() == :warning
    expect listed_peak(town_outlook()) == Peak { hour: 2, m3: 1_000_000 }

    _ = set_space(dam_id, 0, 0)
    expect admin().patch("/catchments/{hill_id}", `{"runoff_share": 0.25}`).status() == 204
    expect town_status() == :all_clear

    _ = set_space(dam_id, -3, 0)
    expect town_status() == :warning
    expect listed_peak(town_outlook()) == Peak { hour: 2, m3: 500_000 }
  })
}

test "a figure for the hour in which a spill left keeps its warning through a new share" {
  with_dam(() => {
    _ = set_space(dam_id, -100, 1_000_000)
    _ = report(admin(), hill_id, [(-50, "20"), (-3, "20")])
    for as_of in [-1, 0] { _ = set_space(dam_id, as_of, 0) }
    expect town_status() == :warning
    expect listed_peak(town_outlook()) == Peak { hour: 2, m3: 1_000_000 }

    expect admin().patch("/catchments/{hill_id}", `{"runoff_share": 0.25}`).status() == 204
    expect town_status() == :warning
    expect listed_peak(town_outlook()) == Peak { hour: 2, m3: 500_000 }
  })
}
