// Where and when surges meet.
import /src/main { with_server }
import /src/model { Meeting, Peak, Spell }
import ./helpers/answers {
  Source, listed_meetings, listed_sources, listed_spells, listed_status, town_outlook,
}
import ./helpers/requests { add_catchment, admin, hour, release, report }
import ./helpers/rivers { add_valley, dam_id, hill_id, plain_id, side_id, with_dam }

with main

test "a meeting says when the surges arrive, and which catchments feed each" {
  with_server(() => {
    valley = add_valley()
    peak = add_catchment("Peak", (valley.east, 1))
    _ = report(admin(), peak, [(-4, "5")])
    _ = report(admin(), valley.east, [(-3, "1")])
    _ = report(admin(), valley.west, [(0, "4")])

    listed = valley.officer.get("/meetings")
    expect listed.int_at("total") == 1 and listed.text_at("items.0.catchment.name") == "Delta"
    expect listed.text_at("items.0.from") == hour(2) and listed.text_at("items.0.until") == hour(3)
    expect listed.int_at("items.0.peak_inflow.m3") == 500_000
    expect listed.json_at("is_incomplete") == "true"
      and listed.json_at("items.0.is_incomplete") == "true"
    expect listed.text_at("items.0.surges.0.tributary.name") == "East"
    expect listed.json_at("items.0.surges.0.fed_by")
      == `[{"catchment":{"id":4,"name":"Peak"},"m3":250000,"released_m3":0},{"catchment":{"id":2,"name":"East"},"m3":50000,"released_m3":0}]`
    expect listed.int_at("items.0.surges.1.m3") == 200_000

    _ = report(admin(), valley.west, [(0, "7")])
    expect admin().get("/meetings").text_at("items.0.surges.0.tributary.name") == "West"
    _ = report(admin(), valley.west, [(0, "4")])

    expect admin().get("/meetings?skip=5").int_at("items.size") == 0
    expect admin().get("/meetings?catchment_id={valley.delta}").int_at("total") == 1
    expect admin().get("/meetings?catchment_id=99").status() == 404
    on_west = admin().get("/meetings?catchment_id={valley.west}")
    expect on_west.int_at("total") == 0 and on_west.json_at("is_incomplete") == "false"

    _ = admin().patch("/catchments/{valley.west}", `{"surge_above_m3_per_hour": 200000}`)
    expect admin().get("/meetings").int_at("total") == 0
  })
}

// Gives each listed meeting's catchment, start and whether it's incomplete.
fn meeting_starts(query: Str) -> List<(Int, Int, Bool)> {
  listed_meetings(admin().get("/meetings{query}"))
    .map(meeting => (meeting.id, meeting.from, meeting.is_incomplete))
}

test "the soonest meeting is on the first page, and only its own gaps make it incomplete" {
  with_server(() => {
    (valley, bay) = (add_valley(), add_catchment("Bay"))
    _ = report(admin(), valley.east, [(-3, "1")])
    _ = report(admin(), valley.west, [(0, "1")])

    // The bay comes later by id, but its surges meet sooner. Its own rain isn't reported.
    for name in ["North", "South"] {
      _ = report(admin(), add_catchment(name, (bay, 1)), [(-1, "0"), (0, "1")])
    }

    expect meeting_starts("?limit=1") == [(bay, 1, true)]
    expect meeting_starts("?skip=1") == [(valley.delta, 2, false)]
    expect meeting_starts("?catchment_id={valley.delta}") == [(valley.delta, 2, false)]
    expect admin().get("/meetings?skip=1").json_at("is_incomplete") == "true"

    _ = report(admin(), bay, [(0, "0")])
    expect meeting_starts("") == [(bay, 1, false), (valley.delta, 2, false)]
    expect admin().get("/meetings").json_at("is_incomplete") == "false"
  })
}

test "equal contributors and equal surges are listed by id" {
  with_dam(() => {
    _ = report(admin(), side_id, [(0, "5")])
    _ = report(admin(), hill_id, [(-4, "5")])
    outlook = town_outlook()
    expect listed_status(outlook) == :warning
    expect listed_spells(outlook)
      == [Spell { from: 1, until: 2, peak: Peak { hour: 1, m3: 500_000 } }]
    expect listed_sources(outlook)
      == [Source { id: hill_id, m3: 250_000 }, Source { id: side_id, m3: 250_000 }]
    expect listed_meetings(admin().get("/meetings")) == [
      Meeting {
        id: plain_id,
        from: 1,
        until: 2,
        is_incomplete: false,
        peak: 500_000,
        surges: [(dam_id, 250_000), (side_id, 250_000)],
      },
    ]
  })
}

test "a page has 20 meetings, unless from 1 to 50 are asked for" {
  with_dam(() => {
    for at in 0..=40 by 2 {
      _ = release(dam_id, at, at + 1, 1)
      _ = release(side_id, at + 2, at + 3, 1)
    }

    all = listed_meetings(admin().get("/meetings?limit=50"))
    expect all.map(meeting => (meeting.from, meeting.until))
      == List.filled_by(21, at => (3 + 2 * at, 4 + 2 * at))

    first_page = admin().get("/meetings")
    expect first_page.int_at("total") == 21 and listed_meetings(first_page) == all[..20]
    expect listed_meetings(admin().get("/meetings?skip=20")) == all[20..]
    for bad in ["limit=0", "limit=51", "skip=-1"] {
      expect admin().get("/meetings?{bad}").status() == 400
    }
  })
}
