fn without_reservoir(link: Link?, runoff: List<Volume>) -> Supply {
  Supply { link, space: runoff.map(_ => none), runoff }
}

test "tributaries are added where they meet, each after its own travel time" {
  river = route(
    [
      without_reservoir(Link { to: 2, hours: 3 }, [10, 0, 0, 0, 0]),
      without_reservoir(Link { to: 2, hours: 1 }, [0, 5, 7, 0, 0]),
      without_reservoir(none, [1, 0, 0, 100, 0]),
    ],
    5,
  )
  expect river.stretches[2].outflow == [1, 0, 5, 117, 0]
}

test "a reservoir is full until its first figure, and each figure replaces its space" {
  runoff: List<Volume> = [10, 10, 10, 10, 10, 10]
  river = route([Supply { link: none, runoff, space: [none, 15, none, none, 99, 0] }], 6)
  expect river.stretches[0].outflow == [10, 0, 5, 10, 0, 10]
}

test "water is stored or traveling until it's discharged" {
  river = route(
    [
      Supply { link: Link { to: 1, hours: 2 }, runoff: [100, 0, 0], space: [30, none, none] },
      without_reservoir(none, [5, 0, 0]),
    ],
    3,
  )
  expect river.balance_after(0) == Balance { runoff: 0, stored: 0, traveling: 0, discharged: 0 }
  expect river.balance_after(1) == Balance { runoff: 105, stored: 30, traveling: 70, discharged: 5 }
  expect river.balance_after(2) == river.balance_after(1)
  expect river.balance_after(3) == Balance { runoff: 105, stored: 30, traveling: 0, discharged: 75 }
}
