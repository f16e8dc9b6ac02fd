import ./samples { catchment, forecast_of, place_of, recent }

// The town is two hours below the only rain, and its level is 10.
fn status_after(upstream: [Int]) -> Status {
  forecast =
    forecast_of([catchment(1), catchment(2, 1, 2)], [(1, recent([0])), (2, recent(upstream))])
  assess(forecast, place_of(forecast, 1), 10).status
}

test "a flow has to go above the level, now or later" {
  expect status_after([10, 10, 10]) == :all_clear
  expect status_after([11, 0, 0]) == :warning
  expect status_after([0, 0, 11]) == :warning
  expect status_after([99, 0, 0, 0]) == :all_clear
}

test "a missing reading rules out an all clear, but not a warning" {
  expect status_after([]) == :incomplete
  expect status_after([0, 0]) == :incomplete
  expect status_after([0, 11]) == :warning
}
