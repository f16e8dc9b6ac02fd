fn without_reservoir(link: Link?, runoff: List<Volume>) -> Supply {
  Supply { link, space: runoff.map(_ => none), runoff }
}

test "tributaries are added where they meet, each after its own travel time" {
  river = route(
    [
      without_reservoir(Link { to: 2, hours: 3 }, [10, 0, 0, 0, 0]),
      without_reservoir(Link { to: 2, hours: 1 }, [0, 5, 7, 0, 0]),
      without_reservoir(none, [1, 0, 0, 100, 0]),
    ],
    5,
  )
  expect river.stretches[2].outflow == [1, 0, 5, 117, 0]
}

test "a reservoir is full until its first figure, and each figure replaces its space" {
  runoff: List<Volume> = [10, 10, 10, 10, 10, 10]
  river = route([Supply { link: none, runoff, space: [none, 15, none, none, 99, 0] }], 6)
  expect river.stretches[0].outflow == [10, 0, 5, 10, 0, 10]
}
