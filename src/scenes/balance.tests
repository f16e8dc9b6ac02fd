// The water balance.
import server/scenarios { kill, start, wait }
import /src/main { with_server }
import /src/model { Peak, Spell }
import ./helpers/answers {
  Balance, balance, listed_balance, listed_spells, town_outlook, town_status,
}
import ./helpers/requests { add_catchment, admin, hour, report, set_space }
import ./helpers/rivers { dam_id, hill_id, plain_id, with_dam }

with main

test "a storm is followed from a reservoir to the sea, through a restart" {
  with_server(() => {
    expect balance() == Balance {}
    dam = add_catchment("Dam", (add_catchment("Delta"), 3))
    _ = set_space(dam, -1, 120_000)
    _ = report(admin(), dam, [(-1, "2"), (0, "8")])

    on_its_way = Balance { runoff: 500_000, stored: 120_000, traveling: 380_000 }
    at_sea = Balance { runoff: 500_000, stored: 120_000, discharged: 380_000 }
    expect balance() == on_its_way
    expect balance(at: 3) == on_its_way
    expect balance(at: 4) == at_sea
    expect listed_balance(admin().get("/water-balance?at=9999-12-31T23:30:00Z")) == at_sea
    expect admin().get("/water-balance?at={hour(-1).percent_encode()}").status() == 400

    kill()
    wait(3h)
    start([])
    expect balance() == at_sea
  })
}

test "nothing is discharged from a reservoir that has always had room" {
  with_server(() => {
    dam = add_catchment("Dam", (add_catchment("Delta"), 3))
    _ = report(admin(), dam, List.filled_by(400, age => (-age, "1")))
    for day in 0..20 { _ = set_space(dam, -24 * day - 1, 9_000_000) }
    shown = balance()
    expect shown.discharged == 0 and shown.traveling == 0
    expect shown.stored == shown.runoff and shown.runoff > 0
  })
}

// ## Through reservoirs in a row

test "rain that two reservoirs in a row each had room for is stored" {
  with_dam(() => {
    _ = set_space(dam_id, -400, 100_000_000)
    _ = report(admin(), dam_id, [(-290, "20")])
    _ = set_space(plain_id, -300, 1_000_000)
    _ = report(admin(), plain_id, [(-150, "20")])
    expect balance() == Balance { runoff: 1_000_000, stored: 1_000_000 }
    expect admin().get("/water-balance").text_at("since") == hour(-168)
  })
}

test "the balance reaches the oldest rain and figure that can count through two reservoirs" {
  // Each figure is in its last hour. If Hill's storm fills Upper, a shower a week later gets past
  // that and fills Lower, whose own rain is then still traveling as the balance begins.
  (storm, carried_over) = each(("20", 500_000), ("0", 0))
  with_server(() => {
    lower = add_catchment("Lower", (add_catchment("Delta"), 4))
    upper = add_catchment("Upper", (lower, 1))
    _ = report(admin(), add_catchment("Hill", (upper, 2)), [(-511, storm)])
    _ = set_space(upper, -509, 1_000_000)
    _ = report(admin(), upper, [(-341, "20")])
    _ = set_space(lower, -340, 1_000_000)
    _ = report(admin(), lower, [(-172, "10")])
    expect balance().carried_over == carried_over
  })
}

test "through three reservoirs, the balance reaches a figure that the outlook doesn't" {
  with_dam(() => {
    _ = set_space(hill_id, -400, 100_000_000)
    _ = set_space(dam_id, -300, 1_000_000)
    _ = set_space(plain_id, -150, 1_000_000)
    for (id, at) in [(hill_id, -290), (dam_id, -140), (plain_id, 0)] {
      _ = report(admin(), id, [(at, "20")])
    }

    expect town_status() == :warning
    expect listed_spells(town_outlook())
      == [Spell { from: 0, until: 1, peak: Peak { hour: 0, m3: 1_000_000 } }]
    expect balance() == Balance { runoff: 2_000_000, stored: 2_000_000 }
  })
}
