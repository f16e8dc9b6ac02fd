fn without_reservoir(link: Link?, runoff: List<Volume>) -> Supply {
  Supply { link, space: runoff.map(_ => none), release: runoff.map(_ => 0), runoff }
}

test "tributaries are added where they meet, each after its own travel time" {
  river = route(
    [
      without_reservoir(Link { to: 2, hours: 3 }, [10, 0, 0, 0, 0]),
      without_reservoir(Link { to: 2, hours: 1 }, [0, 5, 7, 0, 0]),
      without_reservoir(none, [1, 0, 0, 100, 0]),
    ],
    5,
  )
  expect river.stretches[2].outflow == [1, 0, 5, 117, 0]
}

test "a reservoir is full until its first figure, and each figure replaces its space" {
  runoff: List<Volume> = [10, 10, 10, 10, 10, 10]
  river =
    route([Supply { ..without_reservoir(none, runoff), space: [none, 15, none, none, 99, 0] }], 6)
  expect river.stretches[0].outflow == [10, 0, 5, 10, 0, 10]
}

test "water is stored or traveling until it's discharged" {
  river = route(
    [
      Supply {
        link: Link { to: 1, hours: 2 },
        runoff: [100, 0, 0],
        space: [30, none, none],
        release: [0, 0, 0],
      },
      without_reservoir(none, [5, 0, 0]),
    ],
    3,
  )
  expect river.balance_after(0)
    == Balance { runoff: 0, released: 0, stored: 0, traveling: 0, discharged: 0 }
  expect river.balance_after(1)
    == Balance { runoff: 105, released: 0, stored: 30, traveling: 70, discharged: 5 }
  expect river.balance_after(2) == river.balance_after(1)
  expect river.balance_after(3)
    == Balance { runoff: 105, released: 0, stored: 30, traveling: 0, discharged: 75 }
}

test "a release leaves first, and its space is kept until it's used or a figure replaces it" {
  dam = Supply {
    link: none,
    runoff: [10, 0, 30, 0, 10, 10],
    space: [0, none, none, none, 2, none],
    release: [4, 20, 0, 50, 3, 0],
  }

  river = route([dam], 6)
  expect river.stretches[0].outflow == [10, 20, 10, 50, 8, 10]
  expect river.balance_after(6)
    == Balance { runoff: 60, released: 77, stored: -48, traveling: 0, discharged: 108 }
}

test "a release adds to the largest figure" {
  dam = Supply {
    link: none,
    runoff: [0, Int.max_value(), 8],
    space: [Int.max_value(), none, none],
    release: [5, 0, 0],
  }

  expect route([dam], 3).stretches[0].outflow == [5, 0, 3]
}
