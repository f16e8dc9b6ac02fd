// Traces water back to the catchments that it fell on. When a reservoir lets only part of an hour's
// inflow through, each source has the same share of that part as it had of the whole.
import ./routing { River, Stretch, Volume }

part proofs/sources

// Of the `pool` of water that entered the stretch at `place` in `hour`, `m3` is what's being
// traced.
data Part { place: Size, hour: Int = 0, m3: Volume = 0, pool: Volume = 0 }

// Which of a stretch's two flows to trace. They differ by what its reservoir keeps.
pub type Side = inflow | outflow

pub fn flow_at(stretch: Stretch, side: Side, hour: Int) -> Volume {
  match side {
    :inflow => stretch.inflow[hour]
    :outflow => stretch.outflow[hour]
  }
}

// Some water that began as this catchment's runoff.
pub data Origin { place: Size, m3: Volume }

// The runoff of `from` that would reach `place` in that hour, if no reservoir kept any.
pub spec fn could_send(river: River, from: Int, place: Int, hour: Int) -> Int {
  journey = river.journey(from, place) else return 0
  stretch = river.stretches.get(from) else return 0
  stretch.runoff.get(hour - journey) else 0
}

// The tributary of `place` by which the water of `from` gets there.
pub spec fn branch_of(river: River, from: Int, place: Int) -> Int? {
  claim if result is some(tributary) { from <= tributary < place }
  decreases river.stretches.size - from

  stretch = river.stretches.get(from) else return none
  link = stretch.link else return none
  if link.to == place { from } else { branch_of(river, link.to, place) }
}

// How much of the origins' water comes to `place` by that tributary.
pub spec fn by_way_of(origins: [Origin], river: River, tributary: Int, place: Int) -> Int {
  origins.sum(origin => if branch_of(river, origin.place, place) == tributary {
    origin.m3
  } else {
    0
  })
}

// For each catchment, gives how much of the flow at `place` in these hours is its own runoff.
pub fn sources_of(river: River, place: Size, side: Side, hours: [Int]) -> List<Origin> {
  require place < river.stretches.size, every hour in hours { 0 <= hour < river.hours }
  claim result.size == river.stretches.size
  claim result.sum(origin => origin.m3)
    == hours.sum(hour => flow_at(river.stretches[place], side, hour))
  claim every from, origin in result {
    origin.place == from and origin.m3 <= hours.sum(hour => could_send(river, from, place, hour))
  }

  claim if side is :inflow {
    every tributary in 0..place {
      by_way_of(result, river, tributary, place)
        == hours.sum(hour => river.stretches[tributary].delivery(place, hour))
    }
  }

  var totals = List.filled_by(river.stretches.size, from => Origin { place: from, m3: 0 })
  for at, hour in hours {
    invariant every from, origin in totals {
      origin.place == from
        and origin.m3 <= hours[..at].sum(done => could_send(river, from, place, done))
    }

    invariant if side is :inflow {
      every tributary in 0..place {
        by_way_of(totals, river, tributary, place)
          == hours[..at].sum(done => river.stretches[tributary].delivery(place, done))
      }
    }

    spec before = totals
    parts = trace_back(river, place, hour, flow_at(river.stretches[place], side, hour))
    for from, part in parts {
      invariant totals.sum(origin => origin.m3)
        == before.sum(origin => origin.m3) + parts[..from].sum(each => each.m3)

      invariant every tributary in 0..place {
        by_way_of(totals, river, tributary, place)
          == by_way_of(before, river, tributary, place)
            + traced_to(parts[..from], river, tributary, place)
      }

      totals[from].m3 += part.m3
    }
  }

  totals
}

// Works upstream. Each tributary takes its share out of the part below it, and what's left of a
// part when all have done so is that catchment's own runoff.
fn trace_back(river: River, place: Size, hour: Int, m3: Volume) -> List<Part> {
  require place < river.stretches.size
  proved require 0 <= hour < river.hours and m3 <= river.stretches[place].inflow[hour]
  claim result.size == river.stretches.size and result.sum(part => part.m3) == m3
  claim every from, part in result {
    part.place == from and part.m3 <= could_send(river, from, place, hour)
  }

  claim if m3 == river.stretches[place].inflow[hour] {
    every tributary in 0..place {
      traced_to(result, river, tributary, place) == river.stretches[tributary].delivery(place, hour)
    }
  }

  spec is_whole = m3 == river.stretches[place].inflow[hour]
  var parts = List.filled_by(river.stretches.size, from => Part { place: from })
  parts[place] = Part { place, hour, m3, pool: river.stretches[place].inflow[hour] }
  for from in reverse 0..place {
    // Water only moves from one part to another.
    invariant parts.size == river.stretches.size and parts.sum(part => part.m3) == m3
    invariant every left in 0..from { parts[left].m3 == 0 }
    invariant every at, part in parts { part.place == at }
    invariant every part in parts { part.m3 == 0 or part.is_on_course(river, place, hour, from) }
    invariant parts[place].hour == hour
    invariant if is_whole {
      parts[place].m3 == parts[place].pool and parts[place].is_on_course(river, place, hour, from)
    }

    invariant if is_whole {
      every tributary in 0..place {
        traced_to(parts, river, tributary, place)
          == if tributary < from { 0 } else { river.stretches[tributary].delivery(place, hour) }
      }
    }

    stretch = river.stretches[from]
    link = stretch.link else continue
    below = parts[link.to]
    left_at = below.hour - link.hours
    if below.m3 == 0 or left_at < 0 { continue }

    delivered = stretch.outflow[left_at]
    share = share_of(below.m3, delivered, below.pool)
    parts[link.to] = Part { ..below, m3: below.m3 - share, pool: below.pool - delivered }
    parts[from] = Part { place: from, hour: left_at, m3: share, pool: stretch.inflow[left_at] }
  }

  parts
}

// How much of `m3` is owed to a tributary that `delivered` some of the pool.
fn share_of(m3: Volume, delivered: Volume, pool: Volume) -> Volume {
  proved require 0 < m3 <= pool and delivered <= pool
  claim result * pool <= m3 * delivered < (result + 1) * pool
  claim result <= m3 and result <= delivered and m3 - result <= pool - delivered

  m3.mul_div(delivered, pool, :floor) else panic("a part is within its pool")
}
