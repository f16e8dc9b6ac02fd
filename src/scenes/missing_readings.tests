// Which readings are listed as missing, and when they make a town incomplete.
import server/scenarios { wait }
import /src/main { with_server }
import ./helpers/requests { add_catchment, admin, hour, link, report, set_space }
import ./helpers/rivers { add_valley }

with main

test "missing readings are listed by catchment until they're reported" {
  with_server(() => {
    delta = add_catchment("Delta")
    hills = add_catchment("Hills", (delta, 4))
    _ = report(admin(), delta, [(0, "0")])
    _ = report(admin(), hills, [(-1, "0")])

    listed = admin().get("/missing-readings")
    expect listed.int_at("missing_readings.size") == 1
    expect listed.json_at("missing_readings.0.catchment") == `{"id":2,"name":"Hills"}`
    expect listed.text_at("missing_readings.0.outages.0.first_hour_ending") == hour(-4)
    expect listed.text_at("missing_readings.0.outages.0.last_hour_ending") == hour(-2)
    expect listed.text_at("missing_readings.0.outages.1.first_hour_ending") == hour(0)

    _ = report(admin(), hills, [(-4, "0"), (-3, "0"), (-2, "0"), (0, "0")])
    expect admin().get("/missing-readings").int_at("missing_readings.size") == 0
  })
}

test "an all clear ends with its hour, and comes back when every observer has reported" {
  with_server(() => {
    valley = add_valley()
    expect valley.status() == :all_clear

    wait(30m)
    expect valley.status() == :incomplete
    for id in [valley.delta, valley.west] { _ = report(admin(), id, [(1, "0")]) }
    expect valley.status() == :incomplete
    expect valley.outlook().int_at("missing_readings.size") == 1
    expect valley.outlook().text_at("missing_readings.0.catchment.name") == "East"

    _ = report(admin(), valley.west, [(1, "9")])
    expect valley.status() == :incomplete_warning
    for id in [valley.east, valley.west] { _ = report(admin(), id, [(1, "0")]) }
    expect valley.status() == :all_clear
  })
}

test "a silent catchment only makes a town incomplete once it's linked upstream" {
  with_server(() => {
    (valley, silent) = (add_valley(), add_catchment("Silent"))
    expect valley.status() == :all_clear
    _ = link(silent, valley.east)
    expect valley.status() == :incomplete
  })
}

test "an old gap rules out an all clear for as long as it could have filled a reservoir" {
  with_server(() => {
    valley = add_valley()
    _ = set_space(valley.west, -6, 500_000)
    _ = report(admin(), valley.west, [(0, "9")])
    expect valley.status() == :incomplete
    expect valley.outlook().text_at("missing_readings.0.outages.0.last_hour_ending") == hour(-6)

    _ = report(admin(), valley.west, [(-6, "10")])
    expect valley.status() == :warning
    _ = report(admin(), valley.west, [(-6, "0")])
    expect valley.status() == :all_clear
  })
}

test "an old gap doesn't count above a reservoir that was reported full" {
  with_server(() => {
    valley = add_valley()
    _ = set_space(valley.west, -50, 0)
    expect valley.status() == :all_clear
    _ = set_space(valley.west, -50, 1)
    expect valley.status() == :incomplete
  })
}
