// Decides what a town is told: a warning, an all clear, or that too little is known.
import json { Json }
import ./forecast { Forecast }
import ./gaps { Gap, awaits_a_reading, fills_in }
import ./hours { is_rising }
import ./routing { Volume }

pub type Status = warning | incomplete | all_clear
pub Status is Json

// A missing reading can only mean more water, so it never holds a warning back.
table status_for(passes_level: Bool, is_incomplete: Bool) -> Status {
  true  | _     => :warning
  false | true  => :incomplete
  false | false => :all_clear
}

pub data Outlook { status: Status, hours_over: List<Int>, gaps: List<Gap> }

pub spec fn will_pass(forecast: Forecast, place: Int, level: Int) -> Bool {
  any hour in forecast.now..forecast.river.hours {
    forecast.river.stretches[place].outflow[hour] > level
  }
}

// No missing reading, whatever it turns out to say, makes an all clear or a warning a false one.
pub spec fn will_stand(status: Status, forecast: Forecast, place: Int, level: Int) -> Bool {
  every fuller: Forecast {
    if fills_in(fuller, forecast) {
      status is :incomplete or (status is :warning) == will_pass(fuller, place, level)
    }
  }
}

pub fn assess(forecast: Forecast, place: Size, level: Volume) -> Outlook {
  require place < forecast.timelines.size
  claim (result.status is :warning) == will_pass(forecast, place, level)
  claim (result.status is :all_clear)
    == (not will_pass(forecast, place, level) and result.gaps.is_empty())
  claim gaps.lists_awaited(forecast, result.gaps, place)
  claim result.gaps.is_empty() == not awaits_a_reading(forecast, place)
  claim will_stand(result.status, forecast, place, level)
  claim result.hours_over
    == hours_over_level(forecast.river.stretches[place].outflow, forecast.now, level)
  claim is_rising(result.hours_over)

  hours_over = hours_above(forecast.river.stretches[place].outflow, forecast.now, level)
  missing = gaps.gaps_above(forecast, place)
  status = status_for(not hours_over.is_empty(), not missing.is_empty())
  prove every fuller: Forecast {
    if fills_in(fuller, forecast) {
      status is :incomplete or (status is :warning) == will_pass(fuller, place, level)
    }
  } by {
    gaps.missing_rain_only_adds(forecast, fuller, place)
    if missing.is_empty() { gaps.nothing_else_matters(forecast, fuller, place) }
  }

  Outlook { status, hours_over, gaps: missing }
}

// The hours from `first` on whose flow is above the level.
pub spec fn hours_over_level(flow: [Volume], first: Size, level: Int) -> [Int] {
  range_list(first, flow.size).filter(hour => (flow.get(hour) else 0) > level)
}

fn hours_above(flow: [Volume], first: Size, level: Volume) -> List<Int> {
  claim result == hours_over_level(flow, first, level) and is_rising(result)
  claim every hour in result { first <= hour < flow.size and flow[hour] > level }
  claim every hour in first..flow.size {
    if flow[hour] > level { result.has(hour) }
  }

  var hours = List<Int>()
  for hour in first..flow.size {
    if flow[hour] > level { hours.push(hour) }
  }

  hours
}
