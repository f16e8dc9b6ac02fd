part of gaps

spec fn is_no_higher_from(low: [Volume], high: [Volume], first: Int) -> Bool {
  low.size == high.size and every hour, m3 in low { hour < first or m3 <= high[hour] }
}

// In the hours that `place` depends on, `low` has no more runoff than `high`.
spec fn is_no_wetter(low: Forecast, high: Forecast, place: Int) -> Bool {
  every from, stretch in low.river.stretches {
    if needed_from(low, from, place) is some(first) {
      is_no_higher_from(stretch.runoff, high.river.stretches[from].runoff, first)
    }
  }
}

proof fn less_rain_means_less_flow(low: Forecast, high: Forecast, place: Int) {
  require 0 <= place < low.timelines.size, has_same_river(low, high), is_no_wetter(low, high, place)
  claim flows_no_higher(low, high, place)

  less_rain_means_less_inflow(low, high, place, place)
  less_spills(
    low.river.stretches[place],
    high.river.stretches[place],
    low.timelines[place].space,
    low.now,
  )
}

// This works downstream, from each catchment's tributaries to the catchment.
proof fn less_rain_means_less_inflow(low: Forecast, high: Forecast, place: Int, at: Int) {
  require 0 <= at < low.timelines.size, has_same_river(low, high), is_no_wetter(low, high, place)
  require needed_from(low, at, place) is not none
  claim is_no_higher_from(
    low.river.stretches[at].inflow,
    high.river.stretches[at].inflow,
    needed_from(low, at, place) else 0,
  )
  decreases (at, at + 1)

  first = needed_from(low, at, place) else 0
  prove every hour in 0..low.river.hours {
    if first <= hour {
      low.river.stretches[at].inflow[hour] <= high.river.stretches[at].inflow[hour]
    }
  } by {
    less_is_delivered(low, high, place, at, hour, at)
  }
}

// The first `count` stretches bring no more to the catchment `to`, in an hour that's needed.
proof fn less_is_delivered(
  low: Forecast,
  high: Forecast,
  place: Int,
  to: Int,
  hour: Int,
  count: Int,
) {
  require 0 <= count <= to < low.timelines.size
  require has_same_river(low, high), is_no_wetter(low, high, place)
  require needed_from(low, to, place) is some(first) and first <= hour
  claim low.river.stretches[..count].sum(above => above.delivery(to, hour))
    <= high.river.stretches[..count].sum(above => above.delivery(to, hour))
  decreases (to, count)

  if count > 0 {
    last = count - 1
    less_is_delivered(low, high, place, to, hour, last)
    if low.river.stretches[last].link is some(link) and link.to == to {
      less_rain_means_less_inflow(low, high, place, last)
      less_spills(
        low.river.stretches[last],
        high.river.stretches[last],
        low.timelines[last].space,
        (needed_from(low, to, place) else 0) - link.hours,
      )
    }
  }
}

// A reservoir that has had no more water since its last figure lets no more through.
proof fn less_spills(low: Stretch, high: Stretch, figures: [Volume?], since: Int) {
  require low.spills_by(figures), high.spills_by(figures), figures.size == low.inflow.size
  require low.release == high.release
  require is_no_higher_from(low.inflow, high.inflow, filling_since(figures, low.release, since))
  claim is_no_higher_from(low.outflow, high.outflow, since)

  // Earlier rain can't matter after a figure of 0, as the reservoir is full until its first
  // release.
  first = filling_since(figures, low.release, since)
  if 0 <= first < figures.size and figures[first] is none {
    latest = figures[..since + 1].find_last_where(figure => figure is not none) else 0
    stays_full(high.inflow, figures, high.release, latest, first)
  }

  prove every hour in 0..figures.size {
    if since <= hour { low.outflow[hour] <= high.outflow[hour] }
  } by {
    more_space_is_left(
      low.inflow,
      high.inflow,
      figures,
      low.release,
      filling_since(figures, low.release, since),
      hour,
    )
  }
}

proof fn stays_full(
  inflow: [Volume],
  figures: [Volume?],
  release: [Volume],
  first: Int,
  hour: Int,
) {
  require figures.size == inflow.size, 0 <= first <= hour < figures.size
  require figures[first] == 0 or (first == 0 and figures[first] is none)
  require every later in first + 1..=hour { figures[later] is none }
  require release.size == inflow.size, every earlier in first..hour { release[earlier] == 0 }
  claim free_space(inflow, figures, release, hour) == 0
  decreases hour

  if hour > first { stays_full(inflow, figures, release, first, hour - 1) }
}

proof fn more_space_is_left(
  low: [Volume],
  high: [Volume],
  figures: [Volume?],
  release: [Volume],
  first: Int,
  hour: Int,
) {
  require figures.size == low.size, is_no_higher_from(low, high, first)
  require first <= hour < figures.size
  require first < 0 or figures[first] is not none or free_space(high, figures, release, first) == 0
  claim free_space(low, figures, release, hour) >= free_space(high, figures, release, hour)
  decreases hour + 1

  if hour > first and hour > 0 {
    more_space_is_left(low, high, figures, release, first, hour - 1)
  }
}

// If no outlet awaits a reading, then nor does any place from `first` on.
proof fn outlets_await_everything(forecast: Forecast, first: Int) {
  require 0 <= first <= forecast.timelines.size
  require every place, link in forecast.network.links {
    link is not none or not awaits_a_reading(forecast, place)
  }

  claim every place in first..forecast.timelines.size { not awaits_a_reading(forecast, place) }
  decreases forecast.timelines.size - first

  if first < forecast.timelines.size {
    outlets_await_everything(forecast, first + 1)
    if forecast.river.stretches[first].link is some(link) {
      prove every from in 0..forecast.timelines.size {
        every hour in 0..=forecast.now {
          if is_awaited(forecast, from, hour, first) { is_awaited(forecast, from, hour, link.to) }
        }
      } by {
        needs_more_downstream(forecast, from, first, link.to)
      }
    }
  }
}

proof fn needs_more_downstream(forecast: Forecast, from: Int, place: Int, next: Int) {
  require 0 <= from < forecast.timelines.size, 0 <= place < forecast.timelines.size
  require forecast.river.stretches[place].link is some(link) and link.to == next
  claim if needed_from(forecast, from, place) is some(first) {
    needed_from(forecast, from, next) is some(earlier) and earlier <= first
  }

  decreases forecast.timelines.size - from

  if forecast.river.stretches[from].link is some(link) {
    needs_more_downstream(forecast, link.to, place, next)
  }
}
