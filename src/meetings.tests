import ./samples { catchment, forecast_of, recent }

// Gives each meeting's catchment id, and its start and end in hours from now.
fn times(forecast: Forecast) -> List<(Int, Int, Int)> {
  find_all(forecast).map(
    meeting => (
      forecast.network.catchments[meeting.place].id,
      meeting.span.from - forecast.now,
      meeting.span.until - forecast.now,
    )
  )
}

test "surges meet only in the hours when both arrive" {
  fork = [catchment(1), catchment(2, 1, 5), catchment(3, 1, 4)]
  expect times(forecast_of(fork, [(2, recent([9])), (3, recent([9]))])).is_empty()
  expect times(forecast_of(fork, [(2, recent([9, 0])), (3, recent([9]))])) == [(1, 4, 5)]
  expect times(forecast_of(fork, [(2, recent([9, 9, 9, 0, 9, 9])), (3, recent([9, 9, 9, 9, 9]))]))
    == [(1, 0, 3), (1, 4, 5)]
}

test "a flow at its threshold isn't a surge, and nor is a place's own rain" {
  var east = catchment(2, 1)
  east.settings.surge_above_m3_per_hour = 9
  fork = [catchment(1), east, catchment(3, 1)]
  observed = [(1, recent([50])), (2, recent([9, 10])), (3, recent([1, 1]))]
  expect times(forecast_of(fork, observed)) == [(1, 1, 2)]
}

test "a surge's origins are in its branch, and add up to it" (seed: u32) {
  forecast = samples.random_basin(seed).forecast()
  for meeting in find_all(forecast) {
    surges = surges_in(forecast, meeting)
    expect surges.size >= 2
    for surge in surges {
      expect surge.m3 > 0 and surge.origins.sum(origin => origin.m3) == surge.m3
      for origin in surge.origins {
        var place = origin.place
        while place != surge.place {
          place = (forecast.network.links[place] else panic("it isn't upstream")).to
        }
      }
    }
  }
}
