import ./model
import ./samples { catchment, coming_flow, forecast_of, now, recent }

test "runoff is rain times area times share, to the nearest cubic meter" {
  settings = Settings { name: "a", area_km2: 250.5, runoff_share: 0.4 }
  expect runoff(12.5, settings) == 1_252_500
  expect runoff(0.1, Settings { ..settings, area_km2: 0.01, runoff_share: 0.499 }) == 0
  expect runoff(0.1, Settings { ..settings, area_km2: 0.01, runoff_share: 0.5 }) == 1
  expect runoff(1_000, Settings { ..settings, area_km2: 100_000, runoff_share: 1 })
    == 100_000_000_000
}

test "each catchment's rain runs off by its own area and share" {
  var plain = catchment(1), hills = catchment(2, 1, 1)
  plain.settings = Settings { ..plain.settings, area_km2: 80, runoff_share: 0.3 }
  hills.settings = Settings { ..hills.settings, area_km2: 5, runoff_share: 0.9 }
  shower = Observed { rain: [(now, 2)] }
  expect coming_flow(forecast_of([plain, hills], [(1, shower), (2, shower)]), 1) == [48_000, 9_000]
}

test "a forecast lasts until the latest rain has left the river" {
  forecast = forecast_of(
    [catchment(1), catchment(2, 1, 3)],
    [(1, recent([7, 1])), (2, recent([10, 20, 30, 40, 50]))],
  )
  expect coming_flow(forecast, 1) == [21, 30, 40, 50]
  expect forecast.hour_at(forecast.now) == now
}

test "a reservoir's figure counts for seven days" {
  for (age, flow) in [(168, 0), (169, 50)] {
    observed = Observed { ..recent([50]), space: [(now.plus(-age), 1_000)] }
    expect coming_flow(forecast_of([catchment(1)], [(1, observed)]), 1) == [flow]
  }
}

test "each hour in which no figure counts begins full, and hours to come go by the current one" {
  figure = [(now.plus(1), Volume(5))]
  counting = figures_by_hour(figure, now, 0, 169, 172)
  expect counting[..2] == [0, 5] and counting[2..].all(space => space is none)
  expect figures_by_hour(figure, now, 0, 170, 172)[169..] == [none, 0, 0]
}

test "a figure that has lapsed still counts for its own hours" {
  dam = Observed { ..recent([10, 20, 30, 40]), space: [(now.plus(-170), 1_000)] }
  forecast = forecast_of([catchment(1), catchment(2, 1, 3)], [(2, dam)])
  expect coming_flow(forecast, 1) == [0, 0, 30, 40]
}

test "water stays in a reservoir that's the longest journey above a town" {
  dam = Observed {
    rain: [(now.plus(-336), samples.rain_making(50))],
    space: [(now.plus(-504), 30)],
  }

  expect coming_flow(forecast_of([catchment(1), catchment(2, 1, 336)], [(2, dam)]), 1)[0] == 20
}

test "rain from the forecast's first hour can still count, by way of two reservoirs" {
  // The flood fills the upper one, so a shower a week later gets past it and fills the lower one.
  hills = Observed { rain: [(now.plus(-339), samples.rain_making(60))] }
  upper = Observed {
    rain: [(now.plus(-169), samples.rain_making(60))],
    space: [(now.plus(-337), 60)],
  }

  lower = Observed { ..recent([50]), space: [(now.plus(-168), 60)] }
  river = [catchment(1), catchment(2, 1, 1), catchment(3, 2, 2)]
  expect coming_flow(forecast_of(river, [(1, lower), (2, upper), (3, hills)]), 1)[0] == 50
  expect coming_flow(forecast_of(river, [(1, lower), (2, upper)]), 1)[0] == 0
}

test "the oldest rain that can reach a reservoir after its figure takes up space" {
  dam = Observed { ..recent([50]), space: [(now.plus(-168), 60)] }
  hills = Observed { rain: [(now.plus(-170), samples.rain_making(25))] }
  forecast = forecast_of([catchment(1), catchment(2, 1, 2)], [(1, dam), (2, hills)])
  expect coming_flow(forecast, 1) == [15, 0, 0]
}

test "a forecast lasts until the last release in the network has left the river" {
  river = [catchment(1), catchment(2, 1, 2), catchment(3)]
  past = Observed { releases: [(now.plus(-1), 7), (now.plus(-9_000), 9)] }
  expect coming_flow(forecast_of(river, [(2, past)]), 1) == [0, 7, 0]

  planned = Observed { releases: [(now.plus(2), 5), (now.plus(1), 4)] }
  expect coming_flow(forecast_of(river, [(2, planned)]), 1) == [0, 0, 0, 4, 5]
  expect coming_flow(forecast_of(river, [(2, past), (3, planned)]), 1) == [0, 7, 0, 0, 0]
}

test "a release's space only lasts while a figure counts, and doesn't renew it" {
  for (age, flow) in [(168, 20), (169, 50)] {
    dam = Observed { ..recent([50]), space: [(now.plus(-age), 0)], releases: [(now.plus(-1), 30)] }
    expect coming_flow(forecast_of([catchment(1)], [(1, dam)]), 1) == [flow]
  }
}

test "every flow from now on is the plain model's" (seed: u32) {
  basin = samples.random_basin(seed)
  (forecast, plain) = (basin.forecast(), model.of(basin))
  for each in basin.catchments {
    flows = coming_flow(forecast, each.id)
    for hour in 0..=model.last_hour {
      expect plain.at(each.id, hour).outflow == (flows.get(hour) else 0)
    }
  }
}

test "with regular figures, no flow is too low, and through two reservoirs it's exact" (seed: u32) {
  basin = samples.random_basin(seed).with_regular_figures(seed)
  (forecast, plain) = (basin.forecast(), model.of(basin))
  for each in basin.catchments {
    flows = coming_flow(forecast, each.id)
    for hour in 0..=model.last_hour {
      (shown, exact) = (flows.get(hour) else 0, plain.at(each.id, hour).outflow)
      expect shown >= exact
      if basin.reservoirs_in_a_row(each.id) <= 2 { expect shown == exact }
    }
  }
}

test "in the end, no water is traveling" (seed: u32) {
  river = samples.random_basin(seed).forecast().river
  expect river.balance_after(river.hours).traveling == 0
}
