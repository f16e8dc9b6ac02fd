import ./forecast { Observed }
import ./model
import ./samples { catchment, now, rain_making }

test "older rain is in the balance if it was still traveling a week ago" {
  hills = Observed {
    rain: [(-179, 1), (-178, 20), (-169, 300), (-168, 4_000)].map(
      ((hour, m3)) => (now.plus(hour), rain_making(m3))
    ),
  }

  forecast =
    samples.forecast_of([catchment(1), catchment(2, 1, 10)], [(2, hills)], :from_a_week_ago)
  shown = water_balance(forecast, none)
  expect shown.since == now.plus(-168) and shown.carried_over_m3 == 320
  expect shown.runoff_m3 == 4_320 and shown.discharged_m3 == 4_320
}

test "the balance has all the water where the plain model has it" (seed: u32, ahead: u8) {
  basin = each(samples.random_basin(seed).with_regular_figures(seed), samples.two_dams(seed))
  (forecast, plain) = (basin.forecast(:from_a_week_ago), model.of(basin))
  until = Int(ahead) % (model.last_hour + 1)
  shown = water_balance(forecast, now.plus(until))
  exact = plain.balance(shown.since.since(now), until)
  expect shown.runoff_m3 - shown.carried_over_m3 == exact.fallen
  expect shown.released_m3 == exact.released

  // Only the figures for two reservoirs in a row are sure to go back far enough.
  expect shown.traveling_m3 >= exact.traveling and shown.discharged_m3 >= exact.discharged
  if basin.catchments.all(each => basin.reservoirs_in_a_row(each.id) <= 2) {
    expect shown.carried_over_m3 == plain.balance(-168, -168).traveling
    expect shown.stored_m3 == exact.stored
    expect shown.traveling_m3 == exact.traveling and shown.discharged_m3 == exact.discharged
  }
}
