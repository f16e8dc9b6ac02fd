import ./samples { catchment }

test "upstream catchments come first, whatever their ids" {
  network = Network.of([catchment(1), catchment(2, 3, 5), catchment(3, 1, 7)])
  expect network.catchments.map(each => each.id) == [2, 3, 1]
  expect network.links == [Link { to: 1, hours: 5 }, Link { to: 2, hours: 7 }, none]
}

expect Network.of([]).catchments.is_empty()
expect Network.of([catchment(1, 1)]) fails Flaw.circle
expect Network.of([catchment(1, 2), catchment(2, 3), catchment(3, 2)]) fails Flaw.circle
expect Network.of([catchment(1, 9)]) fails Flaw.unknown_downstream

test "a journey may take 14 days, and no more" {
  expect Network.of([catchment(1), catchment(2, 1, 300), catchment(3, 2, 36)]).links.size == 3
  expect Network.of([
    catchment(1),
    catchment(2, 1, 300),
    catchment(3, 2, 37),
  ]) fails Flaw.journey_too_long
}

test "there may be 2,000 catchments, and no more" {
  catchments = List.filled_by(2_001, id => catchment(id))
  expect Network.of(catchments[..2_000]).links.size == 2_000
  expect Network.of(catchments) fails Flaw.too_many_catchments
}
