// Moves water down a river, hour by hour. Nothing here knows about ids or dates: a catchment is a
// position in a list that has upstream ones first, and an hour is a position in each series.

part proofs/routing

// Whole cubic meters.
pub type Volume = Int where 0 <= it

pub type TravelHours = Int where 1 <= it <= 336

// What leaves a catchment in one hour arrives at `to` that many `hours` later.
pub data Link { to: Size, hours: TravelHours }

// What's known of one catchment. It has no link if its water leaves the network.
pub data Supply {
  link: Link?,
  runoff: List<Volume>,
  space: List<Volume?>,   // The reservoir's free space, in each hour that begins with a figure.
  release: List<Volume>,  // What its dam lets out.
}

// One catchment's stretch of river. Its reservoir gains or loses the difference between the two
// flows.
pub data Stretch {
  link: Link?,
  runoff: List<Volume>,
  inflow: List<Volume>,
  release: List<Volume>,
  outflow: List<Volume>,  // The release and the spill together.
}

// What this stretch brings to the catchment `to` in an hour.
pub spec fn Stretch.delivery(self, to: Int, hour: Int) -> Int {
  if @link is some(link) and link.to == to and 0 <= hour - link.hours < @outflow.size {
    @outflow[hour - link.hours]
  } else {
    0
  }
}

pub spec fn Stretch.spans(self, hours: Int) -> Bool {
  @runoff.size == hours
    and @inflow.size == hours
    and @release.size == hours
    and @outflow.size == hours
}

pub type River { pub readonly hours: Size, pub readonly stretches: List<Stretch> }
  claim every stretch in @stretches { stretch.spans(@hours) }
  claim every at, stretch in @stretches {
    if stretch.link is some(link) { at < link.to < @stretches.size }
  }

  // A stretch gets its own runoff, and what left each tributary exactly one travel time ago.
  claim every at, stretch in @stretches {
    every hour in 0..@hours {
      stretch.inflow[hour]
        == stretch.runoff[hour] + @stretches[..at].sum(above => above.delivery(at, hour))
    }
  }

  // All of an hour's release leaves in that hour, and no more leaves with it than came in.
  claim every stretch in @stretches {
    every hour in 0..@hours {
      0 <= stretch.outflow[hour] - stretch.release[hour] <= stretch.inflow[hour]
    }
  }

// The river is empty when hour 0 begins. It takes the supplies, since their series are too large to
// copy.
pub fn route(take supplies: List<Supply>, hours: Size) -> River {
  require every supply in supplies {
    supply.runoff.size == hours and supply.space.size == hours and supply.release.size == hours
  }

  require every at, supply in supplies {
    if supply.link is some(link) { at < link.to < supplies.size }
  }

  claim result.hours == hours and result.stretches.size == (old supplies).size
  claim every at, stretch in result.stretches { follows(stretch, (old supplies)[at]) }

  var stretches = List<Stretch>()
  for at, supply in take supplies {
    invariant stretches.size == at

    inflow = gather(supply.runoff, stretches, at)
    outflow = let_through(inflow, supply.space, supply.release)
    stretches.push(Stretch {
      link: supply.link,
      runoff: supply.runoff,
      inflow,
      release: supply.release,
      outflow,
    })
  }

  River { hours, stretches }
}

pub spec fn follows(stretch: Stretch, supply: Supply) -> Bool {
  stretch.link == supply.link
    and stretch.runoff == supply.runoff
    and stretch.release == supply.release
    and stretch.spills_by(supply.space)
}

// Its reservoir, which has these figures, lets out its release, and just what doesn't then fit.
pub spec fn Stretch.spills_by(self, figures: [Volume?]) -> Bool {
  @outflow.size == @inflow.size and @release.size == @inflow.size and every hour, out in @outflow {
    room = free_space(@inflow, figures, @release, hour) + @release[hour]
    out == @release[hour] + max(@inflow[hour] - room, 0)
  }
}

// Adds the tributaries of the catchment `to` to its own runoff.
fn gather(runoff: [Volume], upstream: [Stretch], to: Size) -> List<Volume> {
  proved require every stretch in upstream { stretch.outflow.size == runoff.size }
  claim result.size == runoff.size
  claim every hour, total in result {
    total == runoff[hour] + upstream.sum(above => above.delivery(to, hour))
  }

  var inflow = copy runoff
  for stretch in upstream {
    if stretch.link is some(link) and link.to == to {
      add_delayed(edit inflow, stretch.outflow, link.hours)
    }
  }

  inflow
}

fn add_delayed(edit inflow: [Volume], sent: [Volume], delay: TravelHours) {
  proved require sent.size == inflow.size
  claim every hour, total in inflow {
    total == (old inflow)[hour] + if hour >= delay { sent[hour - delay] } else { 0 }
  }

  for hour in delay..inflow.size { inflow[hour] += sent[hour - delay] }
}

// A reservoir's space as an hour begins, before that hour's release.
pub spec fn free_space(inflow: [Volume], figures: [Volume?], release: [Volume], hour: Int) -> Int {
  claim result >= 0

  if not (0 <= hour < figures.size and hour < inflow.size and hour < release.size) { return 0 }
  if figures[hour] is some(figure) { return figure }
  if hour == 0 { return 0 }
  max(free_space(inflow, figures, release, hour - 1) + release[hour - 1] - inflow[hour - 1], 0)
}

// What gets past a reservoir. Its release leaves first, and then it keeps all that it has room for.
fn let_through(inflow: [Volume], figures: [Volume?], release: [Volume]) -> List<Volume> {
  proved require figures.size == inflow.size and release.size == inflow.size
  claim result.size == inflow.size
  claim every hour, out in result {
    room = free_space(inflow, figures, release, hour) + release[hour]
    out == release[hour] + max(inflow[hour] - room, 0)
  }

  // A figure may be as large as any Int, and releases add to it.
  var outflow = List<Volume>(), space: i128 = 0
  for hour, arriving in inflow {
    invariant space
      == if hour == 0 {
        0
      } else {
        max(
          free_space(inflow, figures, release, hour - 1) + release[hour - 1] - inflow[hour - 1],
          0,
        )
      }

    if figures[hour] is some(figure) { space = figure }
    space += release[hour]
    kept = if space < arriving { Int(space) } else { arriving }
    space -= kept
    outflow.push(release[hour] + (arriving - kept))
  }

  outflow
}

// Until a figure replaces it, the space grows by all that leaves and shrinks by all that comes in.
// So each cubic meter that's released makes exactly that much space, which is only used once.
pub proof fn space_is_what_has_left(stretch: Stretch, figures: [Volume?], from: Int, until: Int) {
  require stretch.spills_by(figures), figures.size == stretch.inflow.size
  require 0 <= from <= until < figures.size,
    every hour in from + 1..=until { figures[hour] is none }
  claim free_space(stretch.inflow, figures, stretch.release, until)
    == free_space(stretch.inflow, figures, stretch.release, from)
      + stretch.outflow[from..until].sum()
      - stretch.inflow[from..until].sum()
  decreases until

  if from < until { space_is_what_has_left(stretch, figures, from, until - 1) }
}

// ## Accounting for the water

// Where all of the runoff so far is. What's `released` has been taken out of what's `stored`.
pub data Balance { runoff: Int, released: Int, stored: Int, traveling: Int, discharged: Int }

// Each of the amounts is measured where it is, and none is worked out from the others.
pub fn River.balance_after(self, hours: Size) -> Balance {
  require hours <= @hours
  claim result.runoff == result.stored + result.traveling + result.discharged
  claim result.runoff == @stretches.sum(stretch => total_before(stretch.runoff, hours))
  claim result.released == @stretches.sum(stretch => total_before(stretch.release, hours))
  claim result.stored == @stretches.sum(stretch => stretch.stored_after(hours))
  claim result.traveling == @stretches.sum(stretch => stretch.traveling_after(hours))
  claim result.discharged == @stretches.sum(stretch => stretch.discharged_after(hours))
  claim result.stored + result.released >= 0 and result.traveling >= 0 and result.discharged >= 0

  var runoff = 0, released = 0, stored = 0, traveling = 0, discharged = 0
  for at, stretch in @stretches {
    invariant runoff == @stretches[..at].sum(each => total_before(each.runoff, hours))
    invariant released == @stretches[..at].sum(each => total_before(each.release, hours))
    invariant stored == @stretches[..at].sum(each => each.stored_after(hours))
    invariant traveling == @stretches[..at].sum(each => each.traveling_after(hours))
    invariant stored + traveling + discharged
      == @stretches[..at].sum(each => each.held_after(hours))

    balance = stretch.balance_after(hours)
    runoff += balance.runoff
    released += balance.released
    stored += balance.stored
    traveling += balance.traveling
    discharged += balance.discharged
  }

  proof all_water_is_somewhere(self, hours)
  Balance { runoff, released, stored, traveling, discharged }
}

// A stretch's own figures don't add up, since it also holds water from upstream.
fn Stretch.balance_after(self, hours: Size) -> Balance {
  proved require @spans(@inflow.size) and hours <= @inflow.size
  proved require every hour, out in @outflow { out <= @inflow[hour] + @release[hour] }
  claim result.runoff == total_before(@runoff, hours)
  claim result.released == total_before(@release, hours)
  claim result.stored == @stored_after(hours)
  claim result.traveling == @traveling_after(hours)
  claim result.discharged == @discharged_after(hours)
  claim result.stored + result.traveling + result.discharged == @held_after(hours)
  claim result.stored + result.released >= 0 and result.traveling >= 0 and result.discharged >= 0

  sent = @outflow[..hours]
  Balance {
    runoff: @runoff[..hours].sum(),
    released: @release[..hours].sum(),
    stored: @inflow[..hours].sum() - sent.sum(),
    traveling: if @link is some(link) { sent.last_items(link.hours).sum() } else { 0 },
    discharged: if @link is none { sent.sum() } else { 0 },
  }
}

pub spec fn total_before(series: [Volume], hours: Int) -> Int {
  if 0 <= hours <= series.size { series[..hours].sum() } else { 0 }
}

// What came in, less what left.
pub spec fn Stretch.stored_after(self, hours: Int) -> Int {
  total_before(@inflow, hours) - total_before(@outflow, hours)
}

// It left less than a travel time ago.
pub spec fn Stretch.traveling_after(self, hours: Int) -> Int {
  link = @link else return 0
  total_before(@outflow, hours) - total_before(@outflow, hours - link.hours)
}

// It left the network.
pub spec fn Stretch.discharged_after(self, hours: Int) -> Int {
  if @link is none { total_before(@outflow, hours) } else { 0 }
}

// ## Travel times

// The travel times from one catchment to another, added up, or none if its water never gets there.
pub spec fn River.journey(self, from: Int, to: Int) -> Int? {
  claim if result is some(hours) { hours >= 0 and from <= to }
  decreases @stretches.size - from

  if from == to { return 0 }
  stretch = @stretches.get(from) else return none
  link = stretch.link else return none
  if link.to <= from { return none }
  rest = @journey(link.to, to) else return none
  link.hours + rest
}

// Water never arrives too soon: a place is dry unless some runoff or release upstream began its
// journey just long enough ago to be there.
pub proof fn dry_until_water_can_arrive(river: River, place: Int, hour: Int) {
  require 0 <= place < river.stretches.size, 0 <= hour < river.hours
  require every from, stretch in river.stretches {
    if river.journey(from, place) is some(hours) and hours <= hour {
      stretch.runoff[hour - hours] == 0 and stretch.release[hour - hours] == 0
    }
  }

  claim river.stretches[place].inflow[hour] == 0 and river.stretches[place].outflow[hour] == 0

  dry_above(river, place, hour, place + 1)
}
