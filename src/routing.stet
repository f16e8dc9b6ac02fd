// Moves water down a river, hour by hour. Nothing here knows about ids or dates: a catchment is a
// position in a list that has upstream ones first, and an hour is a position in each series.

part proofs/routing

// Whole cubic meters.
pub type Volume = Int where 0 <= it

pub type TravelHours = Int where 1 <= it <= 336

// What leaves a catchment in one hour arrives at `to` that many `hours` later.
pub data Link { to: Size, hours: TravelHours }

// What's known of one catchment. It has no link if its water leaves the network.
pub data Supply {
  link: Link?,
  runoff: List<Volume>,
  space: List<Volume?>,  // The reservoir's free space, in each hour that begins with a figure.
}

// One catchment's stretch of river. Its reservoir keeps the difference between the two flows.
pub data Stretch { link: Link?, runoff: List<Volume>, inflow: List<Volume>, outflow: List<Volume> }

// What this stretch brings to the catchment `to` in an hour.
pub spec fn Stretch.delivery(self, to: Int, hour: Int) -> Int {
  if @link is some(link) and link.to == to and 0 <= hour - link.hours < @outflow.size {
    @outflow[hour - link.hours]
  } else {
    0
  }
}

pub spec fn Stretch.spans(self, hours: Int) -> Bool {
  @runoff.size == hours and @inflow.size == hours and @outflow.size == hours
}

pub type River { pub readonly hours: Size, pub readonly stretches: List<Stretch> }
  claim every stretch in @stretches { stretch.spans(@hours) }
  claim every at, stretch in @stretches {
    if stretch.link is some(link) { at < link.to < @stretches.size }
  }

  // A stretch gets its own runoff, and what left each tributary exactly one travel time ago.
  claim every at, stretch in @stretches {
    every hour in 0..@hours {
      stretch.inflow[hour]
        == stretch.runoff[hour] + @stretches[..at].sum(above => above.delivery(at, hour))
    }
  }

  // No more leaves a stretch in an hour than came into it.
  claim every stretch in @stretches {
    every hour in 0..@hours { stretch.outflow[hour] <= stretch.inflow[hour] }
  }

// The river is empty when hour 0 begins.
pub fn route(supplies: [Supply], hours: Size) -> River {
  require every supply in supplies { supply.runoff.size == hours and supply.space.size == hours }
  require every at, supply in supplies {
    if supply.link is some(link) { at < link.to < supplies.size }
  }

  claim result.hours == hours and result.stretches.size == supplies.size
  claim every at, stretch in result.stretches { follows(stretch, supplies[at]) }

  var stretches = List<Stretch>()
  for at, supply in supplies {
    invariant stretches.size == at

    inflow = gather(supply.runoff, stretches, at)
    outflow = spill(inflow, supply.space)
    stretches.push(Stretch { link: supply.link, runoff: supply.runoff, inflow, outflow })
  }

  River { hours, stretches }
}

pub spec fn follows(stretch: Stretch, supply: Supply) -> Bool {
  stretch.link == supply.link
    and stretch.runoff == supply.runoff
    and stretch.spills_by(supply.space)
}

// Its reservoir, which has these figures, lets through just what doesn't fit.
pub spec fn Stretch.spills_by(self, figures: [Volume?]) -> Bool {
  @outflow.size == @inflow.size and every hour, out in @outflow {
    out == max(@inflow[hour] - free_space(@inflow, figures, hour), 0)
  }
}

// Adds the tributaries of the catchment `to` to its own runoff.
fn gather(runoff: [Volume], upstream: [Stretch], to: Size) -> List<Volume> {
  proved require every stretch in upstream { stretch.outflow.size == runoff.size }
  claim result.size == runoff.size
  claim every hour, total in result {
    total == runoff[hour] + upstream.sum(above => above.delivery(to, hour))
  }

  var inflow = copy runoff
  for stretch in upstream {
    if stretch.link is some(link) and link.to == to {
      add_delayed(edit inflow, stretch.outflow, link.hours)
    }
  }

  inflow
}

fn add_delayed(edit inflow: [Volume], sent: [Volume], delay: TravelHours) {
  proved require sent.size == inflow.size
  claim every hour, total in inflow {
    total == (old inflow)[hour] + if hour >= delay { sent[hour - delay] } else { 0 }
  }

  for hour in delay..inflow.size { inflow[hour] += sent[hour - delay] }
}

// A reservoir's space as an hour begins. It has none until its first figure.
pub spec fn free_space(inflow: [Volume], figures: [Volume?], hour: Int) -> Int {
  claim result >= 0

  if not (0 <= hour < figures.size and hour < inflow.size) { return 0 }
  if figures[hour] is some(figure) { return figure }
  if hour == 0 { return 0 }
  max(free_space(inflow, figures, hour - 1) - inflow[hour - 1], 0)
}

// What gets past a reservoir, which keeps all that it has room for.
fn spill(inflow: [Volume], figures: [Volume?]) -> List<Volume> {
  proved require figures.size == inflow.size
  claim result.size == inflow.size
  claim every hour, out in result {
    out == max(inflow[hour] - free_space(inflow, figures, hour), 0)
  }

  var outflow = List<Volume>(), space = 0
  for hour, arriving in inflow {
    invariant space
      == if hour == 0 {
        0
      } else {
        max(free_space(inflow, figures, hour - 1) - inflow[hour - 1], 0)
      }

    if figures[hour] is some(figure) { space = figure }
    kept = min(arriving, space)
    space -= kept
    outflow.push(arriving - kept)
  }

  outflow
}

// ## Accounting for the water

// Where all of the runoff so far is.
pub data Balance { runoff: Int, stored: Int, traveling: Int, discharged: Int }

// Each of the four amounts is measured where it is, and none is worked out from the others.
pub fn River.balance_after(self, hours: Size) -> Balance {
  require hours <= @hours
  claim result.runoff == result.stored + result.traveling + result.discharged
  claim result.runoff == @stretches.sum(stretch => total_before(stretch.runoff, hours))
  claim result.stored == @stretches.sum(stretch => stretch.stored_after(hours))
  claim result.traveling == @stretches.sum(stretch => stretch.traveling_after(hours))
  claim result.discharged == @stretches.sum(stretch => stretch.discharged_after(hours))
  claim result.stored >= 0 and result.traveling >= 0 and result.discharged >= 0

  var runoff = 0, stored = 0, traveling = 0, discharged = 0
  for at, stretch in @stretches {
    invariant runoff == @stretches[..at].sum(each => total_before(each.runoff, hours))
    invariant stored == @stretches[..at].sum(each => each.stored_after(hours))
    invariant traveling == @stretches[..at].sum(each => each.traveling_after(hours))
    invariant stored + traveling + discharged
      == @stretches[..at].sum(each => each.held_after(hours))

    balance = stretch.balance_after(hours)
    runoff += balance.runoff
    stored += balance.stored
    traveling += balance.traveling
    discharged += balance.discharged
  }

  proof all_water_is_somewhere(self, hours)
  Balance { runoff, stored, traveling, discharged }
}

// A stretch's own figures don't add up, since it also holds water from upstream.
fn Stretch.balance_after(self, hours: Size) -> Balance {
  proved require @spans(@inflow.size) and hours <= @inflow.size
  proved require every hour, out in @outflow { out <= @inflow[hour] }
  claim result.runoff == total_before(@runoff, hours)
  claim result.stored == @stored_after(hours)
  claim result.traveling == @traveling_after(hours)
  claim result.discharged == @discharged_after(hours)
  claim result.stored + result.traveling + result.discharged == @held_after(hours)
  claim result.stored >= 0 and result.traveling >= 0 and result.discharged >= 0

  sent = @outflow[..hours]
  Balance {
    runoff: @runoff[..hours].sum(),
    stored: @inflow[..hours].sum() - sent.sum(),
    traveling: if @link is some(link) { sent.last_items(link.hours).sum() } else { 0 },
    discharged: if @link is none { sent.sum() } else { 0 },
  }
}

pub spec fn total_before(series: [Volume], hours: Int) -> Int {
  if 0 <= hours <= series.size { series[..hours].sum() } else { 0 }
}

// It came in and didn't leave.
pub spec fn Stretch.stored_after(self, hours: Int) -> Int {
  total_before(@inflow, hours) - total_before(@outflow, hours)
}

// It left less than a travel time ago.
pub spec fn Stretch.traveling_after(self, hours: Int) -> Int {
  link = @link else return 0
  total_before(@outflow, hours) - total_before(@outflow, hours - link.hours)
}

// It left the network.
pub spec fn Stretch.discharged_after(self, hours: Int) -> Int {
  if @link is none { total_before(@outflow, hours) } else { 0 }
}

// ## Travel times

// The travel times from one catchment to another, added up, or none if its water never gets there.
pub spec fn River.journey(self, from: Int, to: Int) -> Int? {
  claim if result is some(hours) { hours >= 0 and from <= to }
  decreases @stretches.size - from

  if from == to { return 0 }
  stretch = @stretches.get(from) else return none
  link = stretch.link else return none
  if link.to <= from { return none }
  rest = @journey(link.to, to) else return none
  link.hours + rest
}

// Water never arrives too soon: a place is dry unless some runoff upstream began its journey just
// long enough ago to be there.
pub proof fn dry_until_water_can_arrive(river: River, place: Int, hour: Int) {
  require 0 <= place < river.stretches.size, 0 <= hour < river.hours
  require every from, stretch in river.stretches {
    if river.journey(from, place) is some(hours) and hours <= hour {
      stretch.runoff[hour - hours] == 0
    }
  }

  claim river.stretches[place].inflow[hour] == 0 and river.stretches[place].outflow[hour] == 0

  dry_above(river, place, hour, place + 1)
}
