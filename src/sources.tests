import ./model
import ./routing { Link, Supply }
import ./samples

fn volumes(river: River, place: Size, side: Side, hours: [Int]) -> List<Volume> {
  sources_of(river, place, side, hours).map(origin => origin.m3)
}

test "a filling reservoir holds back the same share of each source" {
  river = routing.route(
    [
      Supply {
        link: Link { to: 2, hours: 1 },
        runoff: [600, 0],
        space: [none, none],
        release: [0, 0],
      },
      Supply {
        link: Link { to: 2, hours: 1 },
        runoff: [300, 0],
        space: [none, none],
        release: [0, 0],
      },
      Supply { link: none, runoff: [0, 100], space: [500, none], release: [0, 0] },
    ],
    2,
  )
  expect volumes(river, 2, :inflow, [1]) == [600, 300, 100]
  expect volumes(river, 2, :outflow, [0, 1]) == [300, 150, 50]
}

test "a release is its dam's, and a lower reservoir holds it back like any other source" {
  river = routing.route(
    [
      Supply {
        link: Link { to: 1, hours: 1 },
        runoff: [800, 0, 0],
        space: [0, 0, 0],
        release: [0, 0, 0],
      },
      Supply {
        link: Link { to: 2, hours: 1 },
        runoff: [0, 200, 0],
        space: [0, 100, 0],
        release: [0, 400, 0],
      },
      Supply { link: none, runoff: [0, 0, 100], space: [0, 0, 450], release: [0, 0, 50] },
    ],
    3,
  )

  expect sources_of(river, 2, :inflow, [2]).map(origin => (origin.m3, origin.released))
    == [(400, 0), (500, 400), (100, 0)]
  expect sources_of(river, 2, :outflow, [2]).map(origin => (origin.m3, origin.released))
    == [(200, 0), (250, 200), (100, 50)]
}

test "shares of a huge flow don't overflow" {
  huge = 100_000_000_000_000
  river = routing.route(
    [
      Supply {
        link: Link { to: 1, hours: 1 },
        runoff: [huge, 0],
        space: [none, none],
        release: [0, 0],
      },
      Supply { link: none, runoff: [0, huge], space: [none, 2], release: [0, 0] },
    ],
    2,
  )
  expect volumes(river, 1, :outflow, [1]) == [huge - 1, huge - 1]
}

fn travel_time(river: River, from: Size, to: Size) -> Int? {
  if from == to { return 0 }
  link = try river.stretches[from].link
  link.hours + try travel_time(river, link.to, to)
}

test "no catchment is named for more runoff or release than it could have sent" (seed: u32) {
  forecast = samples.random_basin(seed).forecast()
  river = forecast.river
  for place in 0..river.stretches.size {
    for hour in forecast.now..river.hours {
      for from, origin in sources_of(river, place, :outflow, [hour]) {
        (stretch, journey) = (river.stretches[from], travel_time(river, from, place))
        runoff = journey.map(hours => stretch.runoff[hour - hours]) else 0
        release = journey.map(hours => stretch.release[hour - hours]) else 0
        expect 0 <= origin.m3 - origin.released <= runoff and origin.released <= release
      }
    }
  }
}

// Each tributary's share is rounded down, which can move a cubic meter for each catchment. The
// basin is enlarged so that any other mistake is far more than that.
test "each catchment is credited with its share of the plain model's water" (seed: u32) {
  basin = samples.random_basin(seed).enlarged(1_000)
  (forecast, plain) = (basin.forecast(), model.of(basin))
  for town in basin.catchments {
    place = samples.place_of(forecast, town.id)
    for hour in forecast.now..forecast.river.hours {
      mix = plain.at(town.id, hour - forecast.now).mix
      for from, origin in sources_of(forecast.river, place, :outflow, [hour]) {
        id = forecast.network.catchments[from].id
        fallen = mix.get(model.Source.rain(id)) else 0.0
        released = mix.get(model.Source.dam(id)) else 0.0
        expect (F64(origin.m3) - (fallen + released)).abs() < F64(basin.catchments.size)
        expect (F64(origin.released) - released).abs() < F64(basin.catchments.size)
      }
    }
  }
}
