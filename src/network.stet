// The catchments that hydrologists have entered, as a river that water can be routed down.
import graph
import json { Json }
import sql { Row }
import ./replies { Name }
import ./routing { Link, TravelHours, Volume }

// These two bound the work of a forecast.
pub const max_catchments = 2_000
pub const max_journey_hours = 14 * 24

pub type SquareKm = Decimal(2)
pub type Area = SquareKm where 0.01 <= it <= 100_000
pub type Fraction = Decimal(3)
pub type Share = Fraction where 0 <= it <= 1

// One hour's rain. The most that has ever been measured is about 400 mm.
pub type Millimeters = Decimal(1)
pub type Rain = Millimeters where 0 <= it <= 1_000

// All that a hydrologist sets for a catchment.
pub data Settings {
  name: Name,
  area_km2: Area,
  runoff_share: Share,
  downstream_id: Int? = none,
  travel_hours: TravelHours? = none,
  surge_above_m3_per_hour: Volume = 0,  // What leaves the catchment is a surge if it's more.
}
  where (downstream_id is none) == (travel_hours is none),
    "must have both downstream_id and travel_hours, or neither"

pub Settings is Json { writes_null = true }
pub Settings is Row

pub data Catchment is Row { id: Int, settings: Settings }

pub type Flaw = too_many_catchments | unknown_downstream | circle | journey_too_long

// A catchment's position in each list is its *place*.
pub type Network {
  pub readonly catchments: List<Catchment>,
  pub readonly links: List<Link?>,
  pub readonly hours_to_outlet: List<Size>,
  pub readonly longest_journey: Size,
}
  claim @links.size == @catchments.size and @hours_to_outlet.size == @catchments.size
  claim every hours in @hours_to_outlet { hours <= @longest_journey }

  // Each link leads further down the list, so no river flows in a circle.
  claim every place, link in @links {
    if link is some(next) { place < next.to < @links.size }
  }

  claim every place, link in @links {
    is_as_entered(link, @catchments[place].settings, @catchments)
  }

  claim every place, link in @links {
    if link is some(next) {
      @hours_to_outlet[place] == next.hours + @hours_to_outlet[next.to]
    }
  }

pub spec fn is_as_entered(link: Link?, settings: Settings, catchments: [Catchment]) -> Bool {
  next = link else return settings.downstream_id is none
  settings.travel_hours == next.hours
    and catchments.get(next.to) is some(below)
    and settings.downstream_id == below.id
}

// Fails with a Flaw. The catchments may be in any order, and their ids have to differ.
pub fn Network.of(entered: [Catchment]) -> Network {
  if entered.size > max_catchments { fail Flaw.too_many_catchments }

  catchments = upstream_first(entered)
  var links = List<Link?>()
  for place in 0..catchments.size {
    invariant links.size == place
    invariant every done, link in links {
      is_as_entered(link, catchments[done].settings, catchments)
        and if link is some(next) { done < next.to < catchments.size }
    }

    links.push(link_from(catchments, place))
  }

  hours_to_outlet = add_up_travel_times(links)
  longest_journey = hours_to_outlet.max() else 0
  if longest_journey > max_journey_hours { fail Flaw.journey_too_long }
  Network { catchments, links, hours_to_outlet, longest_journey }
}

pub fn Network.place_of(self, id: Int) -> Size? { @catchments.find_where(each => each.id == id) }

fn upstream_first(entered: [Catchment]) -> List<Catchment> {
  by_id = Map.of(entered, catchment => (catchment.id, catchment))
  var tributaries = List<(Int, Int)>()
  for catchment in entered {
    below = catchment.settings.downstream_id else continue
    if not by_id.has(below) { fail Flaw.unknown_downstream }
    tributaries.push((below, catchment.id))
  }

  :sorted(ids) = graph.dependency_order(by_id.keys(), tributaries) else fail Flaw.circle
  ids.map(id => by_id.get(id) else panic("sorting adds no ids"))
}

fn link_from(catchments: [Catchment], place: Size) -> Link? {
  settings = catchments[place].settings
  id = try settings.downstream_id
  to = catchments.find_where(below => below.id == id) else panic("sorting loses no ids")
  if to <= place {
    panic("a catchment is sorted before the one that it flows into")
  }

  Link { to, hours: try settings.travel_hours }
}

fn add_up_travel_times(links: [Link?]) -> List<Size> {
  proved require every place, link in links {
    if link is some(next) { place < next.to < links.size }
  }

  claim result.size == links.size
  claim every place, link in links {
    if link is some(next) { result[place] == next.hours + result[next.to] }
  }

  var totals: List<Size> = List.filled(links.size, 0)
  for place in reverse 0..links.size {
    if links[place] is some(next) { totals[place] = next.hours + totals[next.to] }
  }

  totals
}
