import ./forecast { Observed }
import ./model
import ./samples { catchment, coming_flow, forecast_of, now, place_of, recent }

// Gives each gap's catchment id, and how many hours ago its readings were due.
fn gaps_for(forecast: Forecast, id: Int) -> List<(Int, List<Int>)> {
  gaps_above(forecast, place_of(forecast, id))
    .map(
      gap => (forecast.network.catchments[gap.place].id, gap.hours.map(hour => forecast.now - hour))
    )
    .sorted()
}

test "a reading is needed until its water would have passed, and only downstream" {
  forecast =
    forecast_of([catchment(1), catchment(2, 1, 3), catchment(3, 1, 1)], [(2, recent([0, 0]))])
  expect gaps_for(forecast, 1) == [(1, [0]), (2, [3, 2]), (3, [1, 0])]
  expect gaps_for(forecast, 2).is_empty()
}

test "above a reservoir, readings are needed back to its latest figure" {
  dam = Observed { ..recent([0, 0]), space: [(now.plus(-9), 5), (now.plus(-2), 5)] }
  forecast = forecast_of([catchment(1), catchment(2, 1, 1)], [(1, dam), (2, recent([0, 0]))])
  expect gaps_for(forecast, 1) == [(1, [2]), (2, [3, 2])]
}

test "after a figure of 0, readings are needed from the first release under it" {
  // Each has the hours of the releases, and the ages of the readings that are then needed.
  cases: List<(List<Int>, List<Int>)> = [
    ([-5], [1]),
    ([-4], [4, 3, 2, 1]),
    ([-5, -3, -2], [3, 2, 1]),
    ([0, 1], [1]),
  ]
  for (releases, needed) in cases {
    dam = Observed {
      ..recent([0]),
      space: [(now.plus(-9), 5), (now.plus(-4), 0)],
      releases: releases.map(hour => (now.plus(hour), Volume(1))),
    }

    expect gaps_for(
      forecast_of([catchment(1), catchment(2, 1, 1)], [(1, recent([0])), (2, dam)]),
      1,
    ) == [(2, needed)]
  }
}

test "a release with no figure that counts keeps no old gap alive" {
  dam = Observed { ..recent([0]), space: [(now.plus(-169), 0)], releases: [(now.plus(-1), 5)] }
  expect gaps_for(forecast_of([catchment(1)], [(1, dam)]), 1).is_empty()
}

test "the gaps are the plain model's" (seed: u32) {
  basin = samples.random_basin(seed)
  (forecast, plain) = (basin.forecast(), model.of(basin))
  for town in basin.catchments {
    listed = gaps_for(forecast, town.id).flat_map(((id, ages)) => ages.map(age => (id, -age)))
    expect listed == plain.awaited(town.id)
  }
}

test "a cloudburst in every missing hour that isn't listed would change nothing" (seed: u32) {
  basin = samples.random_basin(seed)
  forecast = basin.forecast()
  for town in basin.catchments {
    listed = Map.of_pairs(gaps_for(forecast, town.id))
    var flooded = copy basin
    for each in basin.catchments {
      edit reports = flooded.observed.get_or_insert(each.id, Observed {})
      known = Set.of(reports.rain.map(((hour, _)) => now.since(hour)))
      for age in 0..=samples.oldest_age {
        is_listed = listed.get(each.id) is some(ages) and ages.has(age)
        if not known.has(age) and not is_listed { reports.rain.push((now.plus(-age), 1_000)) }
      }
    }

    expect coming_flow(flooded.forecast(), town.id) == coming_flow(forecast, town.id)
  }
}

test "the whole river's gaps include every place's" (seed: u32) {
  forecast = samples.random_basin(seed).forecast()
  all = all_gaps(forecast)
  for place in 0..forecast.timelines.size {
    for gap in gaps_above(forecast, place) {
      expect all.any(
        wider => wider.place == gap.place and gap.hours.all(hour => wider.hours.has(hour))
      )
    }
  }
}
