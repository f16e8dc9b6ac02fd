import ./samples { catchment, coming_flow, forecast_of, now, recent }

test "runoff is rain times area times share, to the nearest cubic meter" {
  settings = Settings { name: "a", area_km2: 250.5, runoff_share: 0.4 }
  expect runoff(12.5, settings) == 1_252_500
  expect runoff(0.1, Settings { ..settings, area_km2: 0.01, runoff_share: 0.499 }) == 0
  expect runoff(0.1, Settings { ..settings, area_km2: 0.01, runoff_share: 0.5 }) == 1
  expect runoff(1_000, Settings { ..settings, area_km2: 100_000, runoff_share: 1 })
    == 100_000_000_000
}

test "each catchment's rain runs off by its own area and share" {
  var plain = catchment(1), hills = catchment(2, 1, 1)
  plain.settings = Settings { ..plain.settings, area_km2: 80, runoff_share: 0.3 }
  hills.settings = Settings { ..hills.settings, area_km2: 5, runoff_share: 0.9 }
  shower = Observed { rain: [(now, 2)] }
  expect coming_flow(forecast_of([plain, hills], [(1, shower), (2, shower)]), 1) == [48_000, 9_000]
}

test "a forecast lasts until the latest rain has left the river" {
  forecast = forecast_of(
    [catchment(1), catchment(2, 1, 3)],
    [(1, recent([7, 1])), (2, recent([10, 20, 30, 40, 50]))],
  )
  expect coming_flow(forecast, 1) == [21, 30, 40, 50]
  expect forecast.hour_at(forecast.now) == now
}

test "a reservoir's figure counts for seven days" {
  for (age, flow) in [(168, 0), (169, 50)] {
    observed = Observed { ..recent([50]), space: [(now.plus(-age), 1_000)] }
    expect coming_flow(forecast_of([catchment(1)], [(1, observed)]), 1) == [flow]
  }
}

test "the oldest rain that can reach a reservoir after its figure takes up space" {
  dam = Observed { ..recent([50]), space: [(now.plus(-168), 60)] }
  hills = Observed { rain: [(now.plus(-170), samples.rain_making(25))] }
  forecast = forecast_of([catchment(1), catchment(2, 1, 2)], [(1, dam), (2, hills)])
  expect coming_flow(forecast, 1) == [15, 0, 0]
}

// ## A plain model
// It follows each parcel of water, an hour at a time, and starts before the oldest reading.

data Parcel { to: Int, due: Int, m3: Int }

// A square kilometer is a million square meters, and a millimeter on each of those is a liter.
fn model_runoff(rain: Rain, settings: Settings) -> Int {
  square_meters = settings.area_km2.units * 10_000
  liters = square_meters * rain.units / 10 * settings.runoff_share.units / 1_000
  liters / 1_000 + if liters % 1_000 >= 500 { 1 } else { 0 }
}

// Gives what leaves each catchment, by its id and the hours from now.
fn model_flows(basin: samples.Basin, last_hour: Int) -> Map<(Int, Int), Int> {
  var parcels = List<Parcel>(), space = Map<Int, Int>(), flows = Map<(Int, Int), Int>()
  for hour in -samples.oldest_age..=last_hour {
    for each in basin.catchments {
      reports = basin.observed.get(each.id) else panic("each has observations")
      for (at, figure) in reports.space {
        if at == now.plus(hour) and hour >= -168 { space[each.id] = figure }
      }

      var water = parcels.sum(p => if p.to == each.id and p.due == hour { p.m3 } else { 0 })
      for (at, rain) in reports.rain {
        if at == now.plus(hour) { water += model_runoff(rain, each.settings) }
      }

      room = space.get(each.id) else 0
      space[each.id] = max(room - water, 0)
      water = max(water - room, 0)
      flows[(each.id, hour)] = water
      if each.settings.downstream_id is some(to) and each.settings.travel_hours is some(travel) {
        parcels.push(Parcel { to, due: hour + travel, m3: water })
      }
    }

    parcels.retain(parcel => parcel.due > hour)
  }

  flows
}

test "every flow from now on is the plain model's" (seed: u32) {
  basin = samples.random_basin(seed)
  (forecast, model) = (basin.forecast(), model_flows(basin, 40))
  for each in basin.catchments {
    flows = coming_flow(forecast, each.id)
    for hour in 0..=40 {
      expect model.get((each.id, hour)) == (flows.get(hour) else 0)
    }
  }
}

test "in the end, no water is traveling" (seed: u32) {
  river = samples.random_basin(seed).forecast().river
  expect river.balance_after(river.hours).traveling == 0
}
