// A town's flow, its warning and its contributors.
import tasks
import server/scenarios { set_peer, wait }
import /src/main { with_server }
import /src/model { Peak, Spell }
import /src/snapshot
import ./helpers/answers { Balance, balance, hourly_flow, listed_peak, listed_spells }
import ./helpers/requests { add_observer, admin, hour, report, set_space }
import ./helpers/rivers { add_valley }

with main

test "two surges that are each harmless bring a warning when they arrive together" {
  with_server(() => {
    valley = add_valley()
    _ = report(admin(), valley.east, [(-3, "6"), (0, "6")])
    expect valley.status() == :all_clear
    expect valley.outlook().text_at("peak.hour") == hour(2)

    _ = report(admin(), valley.west, [(0, "4")])
    expect valley.status() == :warning
    outlook = valley.outlook()
    expect outlook.int_at("over_level.size") == 1
    expect outlook.text_at("over_level.0.from") == hour(2)
    expect outlook.text_at("over_level.0.until") == hour(3)
    expect outlook.int_at("over_level.0.peak.m3") == 500_000
    expect hourly_flow(outlook) == [0, 0, 500_000, 0, 0, 300_000]

    _ = set_space(valley.west, 0, 100_000)
    expect valley.status() == :all_clear
  })
}

test "a town is shown what gets past its own reservoir, and each spell has its own peak" {
  with_server(() => {
    valley = add_valley()
    _ = report(admin(), valley.east, [(-4, "20"), (-3, "9"), (-1, "12"), (0, "10")])
    _ = set_space(valley.delta, 0, 500_000)
    expect valley.status() == :warning

    outlook = valley.outlook()
    expect hourly_flow(outlook) == [0, 500_000, 450_000, 0, 600_000, 500_000]
    expect listed_peak(outlook) == Peak { hour: 4, m3: 600_000 }
    expect listed_spells(outlook) == [
      Spell { from: 1, until: 3, peak: Peak { hour: 1, m3: 500_000 } },
      Spell { from: 4, until: 6, peak: Peak { hour: 4, m3: 600_000 } },
    ]
  })
}

test "water that a reservoir kept doesn't come back when its figure is a week old" {
  with_server(() => {
    valley = add_valley()
    _ = report(admin(), valley.east, List.filled_by(169, age => (-age, "0")))
    for as_of in [-168, 0] { _ = set_space(valley.east, as_of, 9_000_000) }
    _ = report(admin(), valley.east, [(-2, "10")])
    expect valley.status() == :all_clear

    wait(1h)
    for id in [valley.east, valley.west, valley.delta] { _ = report(admin(), id, [(1, "0")]) }
    expect valley.status() == :all_clear
    expect balance() == Balance { runoff: 500_000, stored: 500_000 }
  })
}

test "contributors are ranked by the hours over the level, or else by all the water to come" {
  with_server(() => {
    valley = add_valley()
    _ = report(admin(), valley.east, [(-3, "2"), (0, "7")])
    _ = report(admin(), valley.west, [(0, "6")])
    expect valley.outlook().json_at("contributors")
      == `[{"catchment":{"id":2,"name":"East"},"m3":450000,"released_m3":0},{"catchment":{"id":3,"name":"West"},"m3":300000,"released_m3":0}]`

    _ = report(admin(), valley.west, [(0, "6.2")])
    expect valley.outlook().json_at("contributors")
      == `[{"catchment":{"id":3,"name":"West"},"m3":310000,"released_m3":0},{"catchment":{"id":2,"name":"East"},"m3":100000,"released_m3":0}]`
  })
}

// ## When the server is busy, or the database is failing

test "outlooks that are asked for during a report show all of it or none" {
  with_server(() => {
    valley = add_valley()
    path = "/towns/{valley.town}/outlook"
    replies = tasks.map_index(6, i => {
      if i == 3 {
        report(admin(), valley.east, [(-1, "9"), (0, "9")])
      } else {
        valley.officer.get(path)
      }
    })

    expect replies[3].status() == 204 and valley.status() == :warning
    for i in [0, 1, 2, 4, 5] {
      expect [replies[i].int_at("flow.4.m3"), replies[i].int_at("flow.5.m3")] is [0, 0]
        | [450_000, 450_000]
    }
  })
}

test "there's no outlook while the database is down" {
  with_server(() => {
    valley = add_valley()
    expect valley.status() == :all_clear
    set_peer("sql", :down)
    expect admin().get("/outlook").status() == 503
  })
}

test "forecasts that are stuck or refused show nothing old, and give their turns back" {
  with_server(() => {
    valley = add_valley()
    expect valley.status() == :all_clear
    set_peer("sql", :stall)
    statuses = tasks.map_index(20, _ => admin().get("/outlook").status())
    expect statuses.all(status => status is 503 | 504)

    set_peer("sql", :ok)
    for _ in 0..=snapshot.max_at_once { expect admin().get("/towns/99/outlook").status() == 404 }
    expect valley.status() == :all_clear
  })
}

test "an officer doesn't wait behind all that another account has asked for" {
  with_server(() => {
    valley = add_valley()
    omar = add_observer("omar", valley.east).client
    path = "/towns/{valley.town}/outlook"
    set_peer("sql", :slow(100ms))
    waits = tasks.map_index(61, i => {
      if i == 60 { wait(2s) }
      began = Clock.monotonic()
      reply = if i == 60 { valley.officer.get(path) } else { omar.get("/meetings") }
      expect reply.status() == 200
      Clock.monotonic() - began
    })

    // Omar's last has waited for the 59 others, which take 15 turns.
    expect waits[60] < (waits.max() else 0s) / 4
  })
}
