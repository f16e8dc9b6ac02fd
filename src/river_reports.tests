import ./model
import ./samples { now }

test "the balance has all the water where the plain model has it" (seed: u32, ahead: u8) {
  basin = samples.random_basin(seed).with_regular_figures(seed)
  (forecast, plain) = (basin.forecast(), model.of(basin))
  until = Int(ahead) % (model.last_hour + 1)
  shown = water_balance(forecast, now.plus(until))
  exact = plain.balance(shown.since.since(now), until)

  // Only the figures for one reservoir in a row are sure to go back far enough.
  expect shown.traveling_m3 >= exact.traveling and shown.discharged_m3 >= exact.discharged
  if basin.catchments.all(each => basin.reservoirs_in_a_row(each.id) <= 1) {
    expect shown.stored_m3 == exact.stored
    expect shown.traveling_m3 == exact.traveling and shown.discharged_m3 == exact.discharged
  }
}
