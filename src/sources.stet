// Traces water back to the catchments that it fell on. When a reservoir lets only part of an hour's
// inflow through, each source has the same share of that part as it had of the whole.
import ./routing { River, Stretch, Volume }

// Of the `pool` of water that entered a stretch in `hour`, `m3` is what's being traced.
data Part { hour: Int = 0, m3: Volume = 0, pool: Volume = 0 }

// Which of a stretch's two flows to trace. They differ by what its reservoir keeps.
pub type Side = inflow | outflow

pub fn flow_at(stretch: Stretch, side: Side, hour: Int) -> Volume {
  match side {
    :inflow => stretch.inflow[hour]
    :outflow => stretch.outflow[hour]
  }
}

// Some water that began as this catchment's runoff.
pub data Origin { place: Size, m3: Volume }

// For each catchment, gives how much of the flow at `place` in these hours is its own runoff.
pub fn sources_of(river: River, place: Size, side: Side, hours: [Int]) -> List<Origin> {
  require place < river.stretches.size, every hour in hours { 0 <= hour < river.hours }
  claim result.size == river.stretches.size
  claim result.sum(origin => origin.m3)
    == hours.sum(hour => flow_at(river.stretches[place], side, hour))

  var totals = List.filled_by(river.stretches.size, from => Origin { place: from, m3: 0 })
  for hour in hours {
    spec before = totals.sum(origin => origin.m3)
    parts = trace_back(river, place, hour, flow_at(river.stretches[place], side, hour))
    for from, part in parts {
      invariant totals.sum(origin => origin.m3) == before + parts[..from].sum(each => each.m3)

      totals[from].m3 += part.m3
    }
  }

  totals
}

// Works upstream. Each tributary takes its share out of the part below it, and what's left of a
// part when all have done so is that catchment's own runoff.
fn trace_back(river: River, place: Size, hour: Int, m3: Volume) -> List<Part> {
  require place < river.stretches.size
  claim result.size == river.stretches.size and result.sum(part => part.m3) == m3

  var parts = List.filled(river.stretches.size, Part {})
  parts[place] = Part { hour, m3, pool: river.stretches[place].inflow[hour] }
  for from in reverse 0..place {
    // Water only moves from one part to another.
    invariant parts.size == river.stretches.size and parts.sum(part => part.m3) == m3
    invariant every left in 0..from { parts[left].m3 == 0 }

    stretch = river.stretches[from]
    link = stretch.link else continue
    below = parts[link.to]
    left_at = below.hour - link.hours
    if below.m3 == 0 or left_at < 0 { continue }

    delivered = stretch.outflow[left_at]
    share = below.m3.mul_div(delivered, below.pool, :floor) else panic("a part is within its pool")
    parts[link.to] = Part { hour: below.hour, m3: below.m3 - share, pool: below.pool - delivered }
    parts[from] = Part { hour: left_at, m3: share, pool: stretch.inflow[left_at] }
  }

  parts
}
