part of routing

// What this stretch's link delivers in an hour.
spec fn Stretch.arrival(self, hour: Int) -> Int {
  if @link is some(link) { @delivery(link.to, hour) } else { 0 }
}

spec fn value_at(series: [Volume], hour: Int) -> Int { series.get(hour) else 0 }

// What has entered a stretch and hasn't reached another: it's stored, traveling or discharged.
spec fn Stretch.held_after(self, hours: Int) -> Int {
  total_before(@inflow, hours)
    - if @link is some(link) { total_before(@outflow, hours - link.hours) } else { 0 }
}

// In any hour, the first `count` stretches take in their runoff and what's delivered to them.
proof fn inflows_add_up(river: River, hour: Int, count: Int) {
  require 0 <= hour < river.hours, 0 <= count <= river.stretches.size
  claim river.stretches[..count].sum(s => value_at(s.inflow, hour))
    == river.stretches[..count].sum(s => value_at(s.runoff, hour))
      + river.stretches.sum(s => if s.link is some(link) and link.to < count {
        s.arrival(hour)
      } else {
        0
      })

  decreases count

  if count > 0 {
    inflows_add_up(river, hour, count - 1)
    last = count - 1
    prove river.stretches.sum(s => s.delivery(last, hour))
      == river.stretches[..last].sum(s => s.delivery(last, hour))
  }
}

proof fn all_water_is_somewhere(river: River, hours: Int) {
  require 0 <= hours <= river.hours
  claim river.stretches.sum(s => total_before(s.runoff, hours))
    == river.stretches.sum(s => s.held_after(hours))
  decreases hours

  if hours > 0 {
    last = hours - 1
    all_water_is_somewhere(river, last)
    inflows_add_up(river, last, river.stretches.size)
    runoff_grows(river, last)
  }
}

proof fn runoff_grows(river: River, hour: Int) {
  require 0 <= hour < river.hours
  claim river.stretches.sum(s => total_before(s.runoff, hour + 1))
    == river.stretches.sum(s => total_before(s.runoff, hour))
      + river.stretches.sum(s => value_at(s.runoff, hour))
}

// Each of the first `count` stretches is dry in the hour whose water would reach `place` at `hour`.
proof fn dry_above(river: River, place: Int, hour: Int, count: Int) {
  require 0 <= place < river.stretches.size, 0 <= hour < river.hours, 0 <= count <= place + 1
  require every from, stretch in river.stretches {
    if river.journey(from, place) is some(hours) and hours <= hour {
      stretch.runoff[hour - hours] == 0 and stretch.release[hour - hours] == 0
    }
  }

  claim every from in 0..count {
    if river.journey(from, place) is some(hours) and hours <= hour {
      river.stretches[from].inflow[hour - hours] == 0
    }
  }

  decreases count

  if count > 0 {
    last = count - 1
    dry_above(river, place, hour, last)
  }
}
