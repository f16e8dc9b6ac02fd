// Reporting, correcting and withdrawing readings.
import tasks
import server/scenarios { kill, start }
import /src/main { with_server }
import /src/model { Peak, Spell }
import ./helpers/answers {
  Balance, balance, latest_readings, listed_gaps, listed_spells, listed_status, town_outlook,
  town_status,
}
import ./helpers/requests {
  add_catchment, add_observer, add_person, admin, hour, no_mm, report, set_space,
}
import ./helpers/rivers { dam_id, hill_id, with_dam }

with main

// ## Reporting rain

test "an observer reports and corrects rain, only while the catchment is theirs" {
  with_server(() => {
    (hills, plain) = (add_catchment("Hills"), add_catchment("Plain"))
    omar = add_observer("omar", hills)
    expect admin().get("/accounts/{omar.id}/catchments").int_at("items.0.catchment_id") == hills
    expect report(omar.client, hills, [(-1, "3"), (0, "125")]).status() == 204
    expect report(omar.client, hills, [(0, "12.5")]).status() == 204
    expect report(omar.client, plain, [(0, "1")]).status() == 403
    expect report(omar.client, 99, [(0, "1")]).status() == 404

    expect admin().delete("/accounts/{omar.id}/catchments/{hills}").status() == 204
    expect report(omar.client, hills, [(0, "0")]).status() == 403

    listed = omar.client.get("/catchments/{hills}/rainfall?limit=1")
    expect listed.json_at("items")
      == `[{"hour_ending":"2027-03-01T14:00:00+05:30","mm":12.5,"reported_by":2}]`
    rest = omar.client.get("/catchments/{hills}/rainfall?after={listed.text_at("next")}")
    expect rest.text_at("items.0.hour_ending") == hour(-1)
  })
}

test "a report with one bad reading saves none" {
  with_server(() => {
    id = add_catchment("Hills")
    expect report(admin(), id, [(0, "1"), (1, "1")]).text_at("code") == "future_hour"
    expect report(admin(), id, [(0, "1"), (-9_000, "1")]).text_at("code") == "old_hour"
    expect report(admin(), id, [(0, "1"), (0, "2")]).text_at("code") == "repeated_hour"
    for mm in ["-0.1", "1000.1", "0.05", `"null"`] {
      expect report(admin(), id, [(0, "1"), (-1, mm)]).status() == 400
    }

    expect admin().get("/catchments/{id}/rainfall").int_at("items.size") == 0
  })
}

test "a reading or a withdrawal may be 366 days old, and no older" {
  with_dam(() => {
    for mm in ["1", "null"] {
      expect report(admin(), hill_id, [(-8_784, mm)]).status() == 204
      refusal = report(admin(), hill_id, [(-8_785, mm)])
      expect refusal.status() == 400 and refusal.text_at("code") == "old_hour"
    }
  })
}

test "a report is refused for a missing mm, then its catchment, then its sender, then its hours" {
  with_dam(() => {
    officer = add_person("dev", :officer, 1).client
    for id in [hill_id, 99] {
      refusal = report(officer, id, [(0, no_mm)])
      expect refusal.status() == 400 and refusal.text_at("field") == "readings[0].mm"
    }

    expect report(officer, 99, [(1, "1")]).status() == 404
    expect report(officer, hill_id, [(1, "1")]).status() == 403

    repeated = report(admin(), hill_id, [(1, "1"), (1, "2")])
    expect repeated.status() == 400 and repeated.text_at("code") == "future_hour"
    unfinished = report(admin(), hill_id, [(1, "1"), (0, no_mm)])
    expect unfinished.status() == 400 and unfinished.text_at("field") == "readings[1].mm"
  })
}

test "a report may have 744 readings and no more, even if it's indented" {
  with_server(() => {
    id = add_catchment("Hills")
    for (count, status) in [(744, 204), (745, 400)] {
      readings = List.filled_by(count, age => """
        \{
            "hour_ending": "{hour(-age)}",
            "mm": 1000.0
        }
        """)
      body = "\{\"readings\": [\n{readings.join(",\n")}]}".replace("\n", "\r\n        ")
      expect admin().post("/catchments/{id}/rainfall", body).status() == status
    }
  })
}

test "of two reports for the same hours at once, one is kept whole" {
  with_server(() => {
    id = add_catchment("Hills")
    observers = [add_observer("omar", id), add_observer("usha", id)]
    statuses = tasks.map_index(2, i => {
      report(observers[i].client, id, [(-i, "{i}"), (i - 1, "{i}")]).status()
    })

    expect statuses == [204, 204]
    listed = admin().get("/catchments/{id}/rainfall")
    expect listed.int_at("items.size") == 2
    expect listed.int_at("items.0.reported_by") == listed.int_at("items.1.reported_by")
  })
}

// ## Withdrawing a reading

test "a withdrawn reading is missing until it's reported again, through a restart" {
  with_dam(() => {
    omar = add_observer("omar", hill_id).client
    _ = report(omar, hill_id, [(0, "12")])
    expect town_status() == :warning

    for _ in 0..2 {
      expect report(omar, hill_id, [(0, "null")]).status() == 204
      expect town_status() == :incomplete and listed_spells(town_outlook()).is_empty()
      for reply in [town_outlook(), admin().get("/missing-readings")] {
        expect listed_gaps(reply) == [(hill_id, 0)]
      }

      expect latest_readings(hill_id, 1) == [(-1, "0.0")] and balance() == Balance {}
    }

    withdrawn = town_outlook()
    kill()
    start([])
    expect town_outlook().body == withdrawn.body

    _ = report(omar, hill_id, [(0, "12")])
    expect town_status() == :warning
  })
}

test "one report may give a reading and withdraw another" {
  with_dam(() => {
    expect report(admin(), hill_id, [(-1, "12"), (0, "null")]).status() == 204
    outlook = town_outlook()
    expect listed_status(outlook) == :incomplete_warning
    expect listed_spells(outlook)
      == [Spell { from: 4, until: 5, peak: Peak { hour: 4, m3: 600_000 } }]
    expect listed_gaps(outlook) == [(hill_id, 0)]
  })
}

test "a report that's refused withdraws nothing" {
  with_dam(() => {
    _ = report(admin(), hill_id, [(0, "12")])
    refusal = report(admin(), hill_id, [(0, no_mm)])
    expect refusal.status() == 400 and refusal.text_at("field") == "readings[0].mm"

    others: List<(Int, Str)> = [
      (-1, "1000.1"),
      (1, "null"),
      (-8_785, "null"),
      (0, "5"),
      (0, "null"),
    ]
    for other in others {
      expect report(admin(), hill_id, [(0, "null"), other]).status() == 400
    }

    expect report(admin(), hill_id, List.filled_by(745, age => (-age, "null"))).status() == 400

    for client in [add_person("dev", :officer, 1).client, add_observer("usha", dam_id).client] {
      expect report(client, hill_id, [(0, "null")]).status() == 403
    }

    expect latest_readings(hill_id, 2) == [(0, "12.0"), (-1, "0.0")]
  })
}

test "a withdrawal leaves other catchments' readings alone" {
  with_dam(() => {
    expect report(admin(), hill_id, List.filled_by(744, age => (-age, "null"))).status() == 204
    expect latest_readings(hill_id, 1).is_empty() and latest_readings(dam_id, 1) == [(0, "0.0")]
  })
}

test "of reports that each withdraw what the others give, at once, one is kept whole" {
  set_time_limit(120s)
  with_server(() => {
    id = add_catchment("Hills")
    if each(false, true) { _ = report(admin(), id, [(0, "9"), (-1, "9"), (-2, "9")]) }
    statuses = simulate(only: [], () => tasks.map_index(3, own => {
      report(admin(), id, List.filled_by(3, age => (-age, if age == own { "1" } else { "null" })))
        .status()
    }))

    expect statuses == [204, 204, 204]
    expect latest_readings(id, 3).map(((_, mm)) => mm) == ["1.0"]
  })
}

test "withdrawing any reading never turns a warning into an all clear" {
  // Hill's first storm fills Dam, so its second passes the town. Neither is enough alone.
  at = each(-50, 0)
  with_dam(() => {
    _ = set_space(dam_id, -100, 1_000_000)
    _ = report(admin(), hill_id, [(-50, "20"), (0, "20")])
    expect town_status() == :warning
    expect report(admin(), hill_id, [(at, "null")]).status() == 204
    expect town_status() == :incomplete and listed_gaps(town_outlook()) == [(hill_id, at)]
  })
}
