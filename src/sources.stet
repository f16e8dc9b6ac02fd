// Traces water back to the catchments that it fell on, or whose dams released it. When a reservoir
// spills only part of an hour's inflow, each source has the same share of that part as it had of
// the whole.
import ./routing { River, Stretch, Volume }

part proofs/sources

// `m3` is what's being traced at `place` in `hour`. Some was `released` there, and the rest is out
// of the `pool` of water that entered the stretch.
data Part { place: Size, hour: Int = 0, m3: Volume = 0, released: Volume = 0, pool: Volume = 0 }

// Which of a stretch's two flows to trace. They differ by what its reservoir keeps and releases.
pub type Side = inflow | outflow

pub fn flow_at(stretch: Stretch, side: Side, hour: Int) -> Volume {
  match side {
    :inflow => stretch.inflow[hour]
    :outflow => stretch.outflow[hour]
  }
}

// Some water that began in this catchment. Its dam `released` part of that, and the rest is runoff.
pub data Origin { place: Size, m3: Volume, released: Volume }

// The runoff of `from` that would reach `place` in that hour, if no reservoir kept any.
pub spec fn could_send(river: River, from: Int, place: Int, hour: Int) -> Int {
  journey = river.journey(from, place) else return 0
  stretch = river.stretches.get(from) else return 0
  stretch.runoff.get(hour - journey) else 0
}

// The same for what the dam at `from` released.
pub spec fn could_release(river: River, from: Int, place: Int, hour: Int) -> Int {
  journey = river.journey(from, place) else return 0
  stretch = river.stretches.get(from) else return 0
  stretch.release.get(hour - journey) else 0
}

// The tributary of `place` by which the water of `from` gets there.
pub spec fn branch_of(river: River, from: Int, place: Int) -> Int? {
  claim if result is some(tributary) { from <= tributary < place }
  decreases river.stretches.size - from

  stretch = river.stretches.get(from) else return none
  link = stretch.link else return none
  if link.to == place { from } else { branch_of(river, link.to, place) }
}

// How much of the origins' water comes to `place` by that tributary.
pub spec fn by_way_of(origins: [Origin], river: River, tributary: Int, place: Int) -> Int {
  origins.sum(origin => if branch_of(river, origin.place, place) == tributary {
    origin.m3
  } else {
    0
  })
}

// For each catchment, gives how much of the flow at `place` in these hours began there.
pub fn sources_of(river: River, place: Size, side: Side, hours: [Int]) -> List<Origin> {
  require place < river.stretches.size, every hour in hours { 0 <= hour < river.hours }
  claim result.size == river.stretches.size
  claim result.sum(origin => origin.m3)
    == hours.sum(hour => flow_at(river.stretches[place], side, hour))
  claim every from, origin in result {
    origin.place == from
      and 0
        <= origin.m3 - origin.released
        <= hours.sum(hour => could_send(river, from, place, hour))
      and origin.released <= hours.sum(hour => could_release(river, from, place, hour))
  }

  claim if side is :inflow {
    every tributary in 0..place {
      by_way_of(result, river, tributary, place)
        == hours.sum(hour => river.stretches[tributary].delivery(place, hour))
    }
  }

  var totals =
    List.filled_by(river.stretches.size, from => Origin { place: from, m3: 0, released: 0 })
  for at, hour in hours {
    invariant every from, origin in totals {
      origin.place == from
        and 0
          <= origin.m3 - origin.released
          <= hours[..at].sum(done => could_send(river, from, place, done))
        and origin.released <= hours[..at].sum(done => could_release(river, from, place, done))
    }

    invariant if side is :inflow {
      every tributary in 0..place {
        by_way_of(totals, river, tributary, place)
          == hours[..at].sum(done => river.stretches[tributary].delivery(place, done))
      }
    }

    spec before = totals
    parts = trace_back(river, place, side, hour)
    for from, part in parts {
      invariant totals.sum(origin => origin.m3)
        == before.sum(origin => origin.m3) + parts[..from].sum(each => each.m3)

      invariant every tributary in 0..place {
        by_way_of(totals, river, tributary, place)
          == by_way_of(before, river, tributary, place)
            + traced_to(parts[..from], river, tributary, place)
      }

      totals[from].m3 += part.m3
      totals[from].released += part.released
    }
  }

  totals
}

// Works upstream. Each tributary takes its share out of the part below it, and what's left of a
// part when all have done so is that catchment's own runoff and release.
fn trace_back(river: River, place: Size, side: Side, hour: Int) -> List<Part> {
  require place < river.stretches.size
  proved require 0 <= hour < river.hours
  spec m3 = flow_at(river.stretches[place], side, hour)
  claim result.size == river.stretches.size and result.sum(part => part.m3) == m3
  claim every from, part in result {
    part.place == from
      and 0 <= part.m3 - part.released <= could_send(river, from, place, hour)
      and part.released <= could_release(river, from, place, hour)
  }

  claim if side is :inflow {
    every tributary in 0..place {
      traced_to(result, river, tributary, place) == river.stretches[tributary].delivery(place, hour)
    }
  }

  var parts = List.filled_by(river.stretches.size, from => Part { place: from })
  last = river.stretches[place]
  parts[place] = match side {
    :inflow => Part { place, hour, m3: last.inflow[hour], pool: last.inflow[hour] }
    :outflow => part_of_outflow(last, place, hour, last.outflow[hour])
  }

  for from in reverse 0..place {
    // Water only moves from one part to another.
    invariant parts.size == river.stretches.size and parts.sum(part => part.m3) == m3
    invariant every left in 0..from { parts[left].m3 == 0 }
    invariant every at, part in parts { part.place == at and part.released <= part.m3 }
    invariant every part in parts {
      part.m3 == part.released or part.is_on_course(river, place, hour, from)
    }

    invariant every at, part in parts { part.released <= could_release(river, at, place, hour) }
    invariant parts[place].hour == hour
    invariant if side is :inflow {
      parts[place].m3 == parts[place].pool
        and parts[place].released == 0
        and parts[place].is_on_course(river, place, hour, from)
    }

    invariant if side is :inflow {
      every tributary in 0..place {
        traced_to(parts, river, tributary, place)
          == if tributary < from { 0 } else { river.stretches[tributary].delivery(place, hour) }
      }
    }

    stretch = river.stretches[from]
    link = stretch.link else continue
    below = parts[link.to]
    left_at = below.hour - link.hours
    from_pool = below.m3 - below.released
    if from_pool == 0 or left_at < 0 { continue }

    delivered = stretch.outflow[left_at]
    share = share_of(from_pool, delivered, below.pool)
    parts[link.to] = Part { ..below, m3: below.m3 - share, pool: below.pool - delivered }
    parts[from] = part_of_outflow(stretch, from, left_at, share)
  }

  parts
}

// Any part of an hour's outflow has the same share of the release as the whole has.
fn part_of_outflow(stretch: Stretch, place: Size, hour: Int, m3: Volume) -> Part {
  proved require stretch.spans(stretch.inflow.size) and 0 <= hour < stretch.inflow.size
  proved require m3 <= stretch.outflow[hour] and stretch.release[hour] <= stretch.outflow[hour]
  claim result.place == place
    and result.hour == hour
    and result.m3 == m3
    and result.pool == stretch.inflow[hour]
  claim result.released <= m3 and result.released <= stretch.release[hour]
  claim m3 - result.released <= stretch.outflow[hour] - stretch.release[hour]

  release = stretch.release[hour]
  released = if m3 == 0 or release == 0 { 0 } else { share_of(m3, release, stretch.outflow[hour]) }
  Part { place, hour, m3, released, pool: stretch.inflow[hour] }
}

// How much of `m3` is owed to a source that `delivered` some of the pool.
fn share_of(m3: Volume, delivered: Volume, pool: Volume) -> Volume {
  proved require 0 < m3 <= pool and delivered <= pool
  claim result * pool <= m3 * delivered < (result + 1) * pool
  claim result <= m3 and result <= delivered and m3 - result <= pool - delivered

  m3.mul_div(delivered, pool, :floor) else panic("a part is within its pool")
}
